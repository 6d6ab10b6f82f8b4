// An entry's latitude and longitude.
import tasks
import server/scenarios { TestClient, checkpoint, wait }
import ./helpers {
  add_member, harbor, harbor_at, harbor_with, ids_in, listing, save_search, send_sql, with_server,
}

with scenarios

fn position_of(member: TestClient, id: Int) -> Text {
  entry = member.get("/repeaters/{id}")
  "{entry.json_at("latitude")}, {entry.json_at("longitude")}"
}

test "a position is rounded to six places, and an edit that rounds to the same alerts nobody" {
  with_server(() => {
    (ann, since) = (add_member("ann"), checkpoint())
    added = ann.post("/repeaters", harbor_at("45.1234565", "-122.9999996"))
    expect position_of(ann, 1) == "45.123457, -123.000000"
    expect ann.get("/repeaters/1").body == added.body

    _ = save_search(ann, "latitude = 45.123457 and longitude = -123")
    for patch in [`{"latitude":45.1234571}`, `{"latitude":45.12345749999999999999999}`] {
      same = ann.patch("/repeaters/1", patch)
      expect same.status() == 200 and same.body == added.body
    }

    wait(3s)
    expect since.outgoing_calls("MAIL").is_empty()

    expect ann.patch("/repeaters/1", `{"latitude":45.1234575}`).status() == 200
    wait(3s)
    [email] = since.outgoing_calls("MAIL") else panic("there should be one email")
    expect email.body.lines().has("Latitude: 45.123458 (was 45.123457)")
    expect email.body.lines().has("Longitude: -123")
  })
}

test "a coordinate that's out of range, or isn't a JSON number, gets 400 with its field" {
  with_server(() => {
    ann = add_member("ann")
    added = ann.post("/repeaters", harbor_at("-90", "180"))
    for (field, limit) in [("latitude", 90), ("longitude", 180)] {
      beyond = ["{limit}.0000001", "-{limit}.000000000000000000001", "1e400"]
      for bad in beyond[..] + [`"45.5"`, "true", "[1]", `{"rounded":1}`] {
        member = "\"{field}\":{bad}"
        for reply in [
          ann.post("/repeaters", harbor_with(member)),
          ann.patch("/repeaters/1", "\{{member}}"),
        ] {
          expect (bad, reply.status(), reply.text_at("field")) == (bad, 400, field)
        }
      }
    }

    expect ann.get("/repeaters").json_at("items") == "[{added.body}]"
  })
}

test "a write that would leave one coordinate gets 422, and two nulls remove a position" {
  with_server(() => {
    ann = add_member("ann")
    for half in [`"latitude":45.5`, `"longitude":0`, `"latitude":null,"longitude":-123`] {
      refused = ann.post("/repeaters", harbor_with(half))
      expect refused.status() == 422 and refused.text_at("code") == "incomplete_position"
    }

    _ = ann.post("/repeaters", harbor_at("45.5", "-123"))
    expect ann.patch("/repeaters/1", `{"latitude":null}`).status() == 422
    expect ann.patch("/repeaters/1", `{"longitude":null}`).status() == 422
    expect ann.patch("/repeaters/1", `{"tone":"CC1"}`).status() == 200
    expect position_of(ann, 1) == "45.500000, -123.000000"

    expect ann.patch("/repeaters/1", `{"latitude":null,"longitude":null}`).status() == 200
    expect ann.patch("/repeaters/1", `{"latitude":0}`).status() == 422
    expect position_of(ann, 1) == "null, null"

    // Nor does the database take one.
    expect send_sql("update repeater set latitude = 1") fails _
    expect send_sql("update repeater set longitude = 1") fails _
    send_sql("update repeater set latitude = 1, longitude = 1")
  })
}

test "two edits at once can't leave one coordinate together" {
  with_server(() => {
    members = [add_member("ann"), add_member("bo")]
    _ = members[0].post("/repeaters", harbor_at("45.5", "-123"))

    // Either is fine alone.
    patches = [`{"latitude":46}`, `{"latitude":null,"longitude":null}`]
    statuses = simulate(only: [], () => {
      tasks.map_index(2, i => members[i].patch("/repeaters/1", patches[i]).status())
    })

    expect statuses[0] is 200 | 422 and statuses[1] == 200
    expect position_of(members[0], 1) == "null, null"
  })
}

test "a search or a sort can name a coordinate" {
  with_server(() => {
    ann = add_member("ann")
    for body in [
      harbor_at("45.5", "-122.5"),
      harbor,
      harbor_at("45.6", "-123"),
      harbor_at("45.4", "-123"),
    ] {
      _ = ann.post("/repeaters", body)
    }

    expect ids_in(ann.get(listing("latitude >= 45.5"))) == [1, 3]
    expect ids_in(ann.get(listing("longitude = null"))) == [2]
    expect ids_in(ann.get(listing("true", sort: "longitude,latitude"))) == [4, 3, 1, 2]
  })
}
