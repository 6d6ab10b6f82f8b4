// Staff can have the emails that failed tried again.
import json
import tasks
import server/scenarios { TestClient, checkpoint, kill, move_clock, set_peer, wait }
import ./helpers { add_member, admin, finish_jobs, mount_tom, save_search, send_sql, with_server }

with scenarios

// Oldest first.
fn deliveries(member: TestClient) -> List<Text> {
  json.parse(member.get("/alerts").body)
    .at("items")
    .items()
    .map(item => copy item.at("delivery").text())
    .reversed()
}

fn retry(staff: TestClient) -> Int { staff.post("/alerts/retry", "").int_at("retried") }

// It lets the emails be tried.
fn add_entry(member: TestClient, location: Str) {
  expect member.post("/repeaters", mount_tom.replace("Mount Tom", location)).status() == 201
  wait(3s)
}

test "a refused email can be retried, and goes to the member's present address, if it's still wanted" {
  with_server(() => {
    (ann, bob, cy, since) = (add_member("ann"), add_member("bob"), add_member("cy"), checkpoint())
    for member in [ann, bob, cy] { _ = save_search(member, "true") }
    set_peer("smtp", :status(550))
    add_entry(ann, "Hill")
    expect [ann, bob, cy].all(member => deliveries(member) == ["failed"])
    failed = ann.get("/alerts").body

    set_peer("smtp", :ok)
    _ = admin().put("/accounts/3/email", `{"email":"bob@example.org"}`)
    _ = cy.delete("/searches/3")
    expect ann.post("/alerts/retry", "").status() == 403 and ann.get("/alerts").body == failed

    retried = admin().post("/alerts/retry", "")
    expect retried.status() == 200 and retried.body == `{"retried":3}`
    wait(3s)
    expect ann.get("/alerts").body == failed.replace("failed", "sent")
    expect deliveries(bob) == ["sent"] and deliveries(cy) == ["canceled"]

    expect retry(admin()) == 0
    wait(3s)
    expect since.outgoing_calls("MAIL ann@example.com").size == 1
    expect since.outgoing_calls("MAIL bob@example.org").size == 1
    expect since.outgoing_calls("MAIL").size == 2
  })
}

test "two staff who retry at once only send the failed email of the last week, and only once" {
  with_server(() => {
    ann = add_member("ann")
    staff = [admin(), add_member("sam", role: "staff")]
    _ = save_search(ann, "true")
    set_peer("smtp", :status(550))
    add_entry(ann, "Old")
    move_clock(2 * 24h)
    add_entry(ann, "Recent")
    set_peer("smtp", :drop)
    add_entry(ann, "Dropped")
    set_peer("smtp", :ok)
    add_entry(ann, "Taken")
    move_clock(6 * 24h)
    expect deliveries(ann) == ["failed", "failed", "unconfirmed", "sent"]

    since = checkpoint()
    expect simulate(only: [], () => tasks.map_index(2, i => retry(staff[i]))).sum() == 1
    wait(5s)
    expect since.outgoing_calls("MAIL").map(email => email.header("subject"))
      == ["Repeater added: 146.940 MHz at Recent"]
    expect deliveries(ann) == ["failed", "sent", "unconfirmed", "sent"]
  })
}

test "a retry takes a change that's just under a week old, and not one that's just over" {
  (age, count) = each((7 * 24h - 1m, 1), (7 * 24h, 0))
  with_server(() => {
    ann = add_member("ann")
    _ = save_search(ann, "true")
    set_peer("smtp", :status(550))
    add_entry(ann, "Hill")
    move_clock(age)
    expect retry(admin()) == count
  })
}

test "whatever fails during retries, the email is sent once, or is shown as unconfirmed" {
  set_time_limit(10m)
  with_server(() => {
    (ann, since) = (add_member("ann"), checkpoint())
    _ = save_search(ann, "true")
    set_peer("smtp", :status(550))
    add_entry(ann, "Hill")
    set_peer("smtp", :ok)

    simulate(() => {
      _ = tasks.map_index(2, _ => admin().post("/alerts/retry", ""))
      wait(2s)
    })

    expect retry(admin()) <= 1
    finish_jobs()

    count = since.outgoing_calls("MAIL").size
    expect (deliveries(ann) == ["sent"] and count == 1)
      or (deliveries(ann) == ["unconfirmed"] and count <= 1)
  })
}

test "a retry that's repeated with the same key is made once" {
  with_server(() => {
    ann = add_member("ann")
    _ = save_search(ann, "true")
    set_peer("smtp", :status(550))
    add_entry(ann, "Hill")

    keyed = admin().with_header("idempotency-key", "k")
    expect simulate(only: [], () => tasks.map_index(2, _ => retry(keyed))) == [1, 1]
    wait(3s)
    set_peer("smtp", :ok)
    expect retry(keyed) == 1
    wait(3s)
    expect deliveries(ann) == ["failed"]
    expect keyed.post("/repeaters", mount_tom).text_at("code") == "key_reused"
  })
}

test "a retry that's cut short can be asked again under its key, and takes what's left" {
  with_server(() => {
    (ann, since) = (add_member("ann"), checkpoint())
    _ = save_search(ann, "true")
    set_peer("smtp", :status(550))
    add_entry(ann, "Hill")
    set_peer("smtp", :ok)

    // The database then refuses its write, once it has its key.
    keyed = admin().with_header("idempotency-key", "k")
    send_sql("alter table alert add constraint stuck check (delivery <> 'waiting')")
    expect keyed.post("/alerts/retry", "").status() == 400
    send_sql("alter table alert drop constraint stuck")

    expect retry(keyed) == 1
    wait(3s)
    expect deliveries(ann) == ["sent"] and since.outgoing_calls("MAIL").size == 1
  })
}

// ## Any history of changes and retries, against a plain model

// What the relay does with each email for now.
type Relay = takes | refuses | hangs_up

type Action =
  | change(Relay)
  | retry_at_once(Relay, staff: Crowd)
  | four_days_pass
  | ann_deletes_her_search
  | restart

type Crowd = Int where 1 <= it <= 3
type Actions = List<Action> where it.size <= 8

data Owed { member: Size, location: Text, days_old: Int = 0, delivery: Text }

fn set_relay(relay: Relay) -> Str {
  from constants

  (answer, delivery) = match relay {
    :takes => (scenarios.PeerResponse.ok, "sent")
    :refuses => (:status(550), "failed")
    :hangs_up => (:drop, "unconfirmed")
  }

  set_peer("smtp", answer)
  delivery
}

fn check_against_model(actions: [Action]) {
  with_server(() => {
    (names, since) = (["ann", "bob"], checkpoint())
    members = names.map(name => add_member(name))
    for member in members { _ = save_search(member, "true") }

    var alerts = List<Owed>(), has_search = [true, true]
    for at, action in actions {
      match action {
        :change(relay) => {
          delivery = set_relay(relay)
          add_entry(members[0], "Hill {at}")
          for member in 0..2 {
            if has_search[member] {
              alerts.push(Owed { member, location: "Hill {at}", delivery })
            }
          }
        }
        :retry_at_once(relay, staff) => {
          delivery = set_relay(relay)
          var count = 0
          for edit alert in alerts {
            if alert.delivery != "failed" or alert.days_old >= 7 { continue }
            alert.delivery = if has_search[alert.member] { delivery } else { "canceled" }
            count += 1
          }

          // An email that's refused again at once may be counted by each of them.
          counts = tasks.map_index(staff, _ => retry(admin()))
          expect if relay == :refuses {
            count <= counts.sum() <= count * staff
          } else {
            counts.sum() == count
          }

          wait(3s)
        }
        :four_days_pass => {
          move_clock(4 * 24h)
          for edit alert in alerts { alert.days_old += 4 }
        }
        :ann_deletes_her_search => {
          _ = members[0].delete("/searches/1")
          has_search[0] = false
        }
        :restart => {
          kill()
          scenarios.start([])
        }
      }

      for member, name in names {
        own = alerts.filter(alert => alert.member == member)
        expect deliveries(members[member]) == own.map(alert => copy alert.delivery)
        expect since.outgoing_calls("MAIL {name}@example.com")
            .map(email => email.header("subject"))
            .sorted()
          == own
            .filter(alert => alert.delivery is "sent" | "unconfirmed")
            .map(alert => "Repeater added: 146.940 MHz at {alert.location}")
            .sorted()
      }
    }
  })
}

// It starts with a refusal and ends with a retry, so that even a few actions are tried with those.
test "however staff retry, each email of the last week that was refused arrives, and none twice" (
  actions: Actions,
) {
  set_time_limit(5m)
  check_against_model([Action.change(:refuses)] + actions + [:retry_at_once(:takes, 2)])
}
