// Compares the whole server with a plain model of who is alerted, written from SPEC.md.
import json
import server/scenarios { TestClient, checkpoint, kill, wait }
import ./helpers { add_member, edit_search, mount_tom, save_search, with_server }

with scenarios

type Member = ann | bo
type County = north | coast | valley

// No search can tell whether a county `is_sloppy`, but correcting it is a change.
data Entry { county: County, is_sloppy: Bool, is_on_air: Bool }

table Wish      | filter: Str {
  north         | `county = "North"`
  not_valley    | `not county in ("valley ")`
  live_on_coast | `county = "coast" and status = " ON_AIR"`
}

fn Wish.is_met_by(self, entry: Entry) -> Bool {
  match self {
    :north => entry.county == :north
    :not_valley => entry.county != :valley
    :live_on_coast => entry.county == :coast and entry.is_on_air
  }
}

type Action =
  | save(Member, Wish)
  | edit_oldest(Member, Wish)
  | delete_oldest(Member)
  | add(Entry)
  | edit_latest(Entry)
  | restart

type Actions = List<Action> where it.size <= 16

data Saved { id: Int, member: Member, wish: Wish }

// `alerts` has the ids of the searches that matched, for each change that a member is to hear of.
type Model {
  searches: List<Saved> = [],
  entries: List<Entry> = [],
  alerts: List<(Member, List<Int>)> = [],
}

fn Model.alert(edit self, versions: [Entry]) {
  for member in Member.all {
    ids = @searches
      .filter(
        saved => saved.member == member and versions.any(entry => saved.wish.is_met_by(entry))
      )
      .map(saved => saved.id)
    if not ids.is_empty() { @alerts.push((member, ids)) }
  }
}

fn body_of(entry: Entry) -> Text {
  status = if entry.is_on_air { "on_air" } else { "off_air" }
  county = if entry.is_sloppy {
    " {entry.county.name.upper_ascii()} "
  } else {
    copy entry.county.name
  }

  mount_tom.replace(`"North"`, "\"{county}\",\"status\":\"{status}\"")
}

fn act(edit model: Model, clients: [TestClient], action: Action) {
  match action {
    :save(member, wish) => {
      id = save_search(clients[Int(member)], wish.filter).int_at("id")
      model.searches.push(Saved { id, member, wish })
    }
    :edit_oldest(member, wish) => {
      edit oldest = model.searches.first() else return
      body = json.object().put("filter", wish.filter).finish()
      status = edit_search(clients[Int(member)], body, oldest.id).status()
      expect status == if oldest.member == member { 200 } else { 404 }
      if oldest.member == member { oldest.wish = wish }
    }
    :delete_oldest(member) => {
      oldest = model.searches.first() else return
      status = clients[Int(member)].delete("/searches/{oldest.id}").status()
      expect status == if oldest.member == member { 204 } else { 404 }
      if oldest.member == member { _ = model.searches.remove(0) }
    }
    :add(entry) => {
      expect clients[0].post("/repeaters", body_of(entry)).status() == 201
      model.entries.push(entry)
      model.alert([entry])
    }
    :edit_latest(after) => {
      before = model.entries.pop() else return
      model.entries.push(after)
      expect clients[1].patch("/repeaters/{model.entries.size}", body_of(after)).status() == 200
      if after != before { model.alert([before, after]) }
    }
    :restart => {
      kill()
      scenarios.start([])
    }
  }
}

fn check_against_model(actions: [Action]) {
  with_server(() => {
    (clients, since) = (Member.all.map(member => add_member(member.name)), checkpoint())
    var model = Model {}
    for action in actions {
      act(edit model, clients, action)
      wait(1s)
    }

    for member in Member.all {
      owed = model.alerts.filter(alert => alert.0 == member).map(alert => copy alert.1)
      shown = json.parse(clients[Int(member)].get("/alerts").body)
      expect shown.at("items").items().map(item => item.at("search_ids").decode<List<Int>>())
        == owed.reversed()
      expect since.outgoing_calls("MAIL {member.name}@example.com").size == owed.size
    }
  })
}

// It starts with a search and an entry, so that even a few actions can lead to an alert.
test "members get the alerts and the emails that a plain model says" (
  wish: Wish,
  entry: Entry,
  actions: Actions,
) {
  set_time_limit(5m)
  check_against_model([Action.save(:ann, wish), :add(entry)] + actions)
}
