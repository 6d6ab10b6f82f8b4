// Searches and sorts ignore capitals and stray spaces.
import server/scenarios { Reply, TestClient, checkpoint, wait }
import ./helpers { add_member, entries_in, harbor, listing, save_search, with_server }
import ./repeater { Repeater }

with scenarios

fn counties(page: Reply) -> List<Text> { entries_in(page).map(entry => "{entry.county}") }

// Follows `next` through pages of one entry.
fn one_by_one(member: TestClient, sort: Str) -> List<Repeater> {
  var entries = List<Repeater>(), after = ""
  loop {
    page = member.get("/repeaters?sort={sort}&limit=1&after={after}")
    entries.append(entries_in(page))
    if not page.contains(`"next":"`) { return entries }
    after = page.text_at("next")
  }
}

test "capitals and stray spaces don't hide an entry, which is still shown as it was typed" {
  with_server(() => {
    (ann, bob, since) = (add_member("ann"), add_member("bob"), checkpoint())
    filter = `mode = "DMR" and band = "70CM" and county in ("North ", "Coast")`
    expect save_search(ann, filter).text_at("filter") == filter
    for county in ["north", " COAST", "Northeast"] {
      _ = bob.post("/repeaters", harbor.replace("Coast", county))
      wait(3s)
    }

    expect counties(ann.get("/searches/1/repeaters")) == ["north", " COAST"]
    expect since.outgoing_calls("MAIL ann@example.com").size == 2

    expect bob.patch("/repeaters/1", `{"county":"North"}`).text_at("county") == "North"
    wait(3s)
    expect since.outgoing_calls("MAIL ann@example.com").flat_map(
      email => email.body.lines().filter_map(line => copy try line.strip_prefix("County: "))
    ) == ["north", " COAST", "North (was north)"]
  })
}

test "sorts ignore them too, and `contains` keeps the spaces of its own text" {
  with_server(() => {
    ann = add_member("ann")
    for (county, location) in [(" Dale", "Bald Hill"), ("Coast", "Churchill"), ("banks", " Hill")] {
      _ = ann.post("/repeaters", harbor.replace("Coast", county).replace("Harbor Light", location))
    }

    expect counties(ann.get("/repeaters?sort=county")) == ["banks", "Coast", " Dale"]
    expect one_by_one(ann, "county") == entries_in(ann.get("/repeaters?sort=county"))
    expect counties(ann.get(listing(`county != "coast"`))) == [" Dale", "banks"]
    expect entries_in(ann.get(listing(`location contains " hill"`)))
        .map(entry => "{entry.location}")
      == ["Bald Hill"]
  })
}
