// Editing a saved search.
import json
import tasks
import server/scenarios { TestClient, anonymous, checkpoint, wait }
import ./helpers {
  add_member, admin, edit_search, emails_for_edit, harbor_at, ids_and_distances_in, ids_in,
  save_search, send_sql, with_server,
}

with scenarios

fn first_search(member: TestClient) -> Text { member.get("/searches").json_at("items.0") }

test "an edited search keeps its id, and from then on runs and alerts as edited" {
  with_server(() => {
    (ann, bob, since) = (add_member("ann"), add_member("bob"), checkpoint())
    for latitude in ["45.6", "44.6"] { _ = bob.post("/repeaters", harbor_at(latitude, "-123")) }
    _ = save_search(ann, "distance_mi <= 30", near: "CN85")
    expect ids_and_distances_in(ann.get("/searches/1/repeaters")) == ([1], ["6.9"])

    moved = edit_search(ann, `{"near":"CN84"}`)
    expect moved.status() == 200 and moved.body == first_search(ann)
    expect moved.body == `{"id":1,"name":"Home","filter":"distance_mi <= 30","near":"CN84"}`
    expect ids_and_distances_in(ann.get("/searches/1/repeaters")) == ([2], ["6.9"])
    wait(3s)
    expect since.outgoing_calls("MAIL").is_empty()

    expect emails_for_edit(bob, 1, `{"tone":"CC1"}`) == []
    expect emails_for_edit(bob, 2, `{"tone":"CC1"}`) == ["- Home (6.9 mi)"]
    expect ann.get("/alerts").json_at("items.0.search_ids") == "[1]"

    expect edit_search(ann, `{"name":"New house","filter":"distance_mi <= 80"}`).body
      == `{"id":1,"name":"New house","filter":"distance_mi <= 80","near":"CN84"}`
    expect ids_and_distances_in(ann.get("/searches/1/repeaters")) == ([1, 2], ["76.0", "6.9"])
    expect emails_for_edit(bob, 1, `{"tone":"CC2"}`) == ["- New house (76.0 mi)"]
  })
}

test "a point can be removed or added, and the search keeps its place in my list" {
  with_server(() => {
    ann = add_member("ann")
    _ = ann.post("/repeaters", harbor_at("45.6", "-123"))
    _ = save_search(ann, "true", name: "All", near: "CN85")
    other = save_search(ann, "split").body

    pointless: Str = `{"id":1,"name":"All","filter":"true","near":null}`
    for body in [`{"near":null}`, `{}`, `{"name":"All","filter":"true","near":null}`] {
      reply = edit_search(ann, body)
      expect reply.status() == 200 and reply.body == pointless
      expect ann.get("/searches").json_at("items") == "[{pointless},{other}]"
    }

    found = ann.get("/searches/1/repeaters")
    expect ids_in(found) == [1] and not found.contains("distance_mi")

    expect edit_search(ann, `{"near":"cn84","filter":"distance_mi > 30"}`).text_at("near") == "cn84"
    expect ids_and_distances_in(ann.get("/searches/1/repeaters")) == ([1], ["76.0"])

    // It's the same point, typed in another way.
    _ = edit_search(ann, `{"near":"44.5, -123"}`)
    expect ann.get("/searches").text_at("items.0.near") == "44.5, -123"
  })
}

test "a refused edit leaves my search as it was" {
  with_server(() => {
    ann = add_member("ann")
    _ = ann.post("/repeaters", harbor_at("45.6", "-123"))
    saved = save_search(ann, "distance_mi <= 30", near: "CN85").body
    for (body, field) in [
      (`{"name":"X","filter":"trustee = 1"}`, "trustee"),
      (`{"name":"X","filter":"mode = \"c4fm\""}`, "mode"),
      (`{"name":"X","near":"CN8"}`, "near"),
      (`{"name":"X","near":null}`, "distance_mi"),
      (`{"near":null,"filter":"distance_mi < 5"}`, "distance_mi"),
      (`{"name":null}`, "name"),
      (`{"filter":null}`, "filter"),
      (`{"id":7}`, "id"),
      (`{"near":"CN84","member_id":1}`, "member_id"),
    ] {
      reply = edit_search(ann, body)
      expect (body, reply.status(), reply.text_at("field")) == (body, 400, field)
    }

    for body in ["", "null", "[]", `{"name":"X"`] { expect edit_search(ann, body).status() == 400 }
    expect first_search(ann) == saved
      and ids_and_distances_in(ann.get("/searches/1/repeaters")) == ([1], ["6.9"])
  })
}

test "a bad value gets the same 400 as in a new search" {
  with_server(() => {
    ann = add_member("ann")
    saved = save_search(ann, "true").body
    for (field, value) in [
      ("name", json.quote("")),
      ("name", json.quote("a\nb")),
      ("name", json.quote("a".repeat(201))),
      ("name", "7"),
      ("filter", json.quote("")),
      ("filter", json.quote("true".pad_end(2_001))),
      ("filter", json.quote(`band = "2m`)),
      ("filter", json.quote("split = 1")),
      ("filter", json.quote("output_hz = 146.94")),
      ("filter", json.quote("distance_mi < 30")),
      ("filter", json.quote("county = \"a\0b\"")),
      ("near", json.quote("")),
      ("near", json.quote("91,0")),
      ("near", "45.5"),
    ] {
      given = "\"{field}\":{value}"
      rest = [("name", `"name":"X"`), ("filter", `"filter":"true"`)]
        .filter(member => member.0 != field)
        .map(member => member.1)
        .join(",")
      refusal = ann.post("/searches", "\{{given},{rest}}")
      reply = edit_search(ann, "\{{given}}")
      expect reply.status() == 400 and (given, reply.body) == (given, refusal.body)
    }

    expect first_search(ann) == saved
  })
}

test "a search that's unknown, deleted or another member's gets the same 404, even for staff" {
  body = each(`{"name":"X"}`, `{}`, `{"near":null}`, `{"name":null}`)
  with_server(() => {
    ann = add_member("ann")
    saved = save_search(ann, "distance_mi <= 30", near: "CN85").body
    unknown = edit_search(ann, body, id: 999_999)
    expect unknown.status() == 404
    for other in [add_member("bob"), admin(), add_member("cy", role: "staff")] {
      reply = edit_search(other, body)
      expect reply.status() == 404 and reply.body == unknown.body
    }

    expect edit_search(anonymous(), body).status() == 401
    expect first_search(ann) == saved

    _ = ann.delete("/searches/1")
    gone = edit_search(ann, body)
    expect gone.status() == 404 and gone.body == unknown.body
  })
}

test "one of my 100 searches can be renamed or moved, even if it has an impossible value" {
  with_server(() => {
    (ann, filter) = (add_member("ann"), `mode = "c4fm"`)
    send_sql("""
      insert into saved_search (member_id, name, filter)
      select 2, 'Old', case n when 1 then {filter} else 'true' end from generate_series(1, 100) n
      """)
    for body in [`{"name":"Fusion"}`, `{"near":"CN85"}`, `{"near":null}`, `{}`] {
      expect edit_search(ann, body).status() == 200
    }

    expect first_search(ann) == `{"id":1,"name":"Fusion","filter":"mode = \"c4fm\"","near":null}`
    expect edit_search(ann, `{"filter":"mode = \"c4fm\""}`).status() == 400
    expect ann.get("/searches?limit=100").int_at("items.size") == 100
    expect save_search(ann, "true").status() == 409
  })
}

test "a search that can no longer be read can be renamed or mended, but not just moved" {
  with_server(() => {
    ann = add_member("ann")
    send_sql("insert into saved_search (member_id, name, filter) values (2, 'Old', 'power > 5')")
    expect [`{}`, `{"name":"X"}`, `{"near":"CN85"}`, `{"filter":"true"}`].map(
      body => edit_search(ann, body).status()
    ) == [200, 200, 400, 200]
  })
}

test "nor can it be given other coordinates for the same place, though they can be retyped" {
  with_server(() => {
    ann = add_member("ann")
    _ = save_search(ann, "true", near: "0,180")
    send_sql("update saved_search set filter = 'power > 5'")
    expect edit_search(ann, `{"near":"0.0, 180"}`).status() == 200
    expect edit_search(ann, `{"near":"0,-180"}`).status() == 400
  })
}

test "an edit that's repeated with the same key is made once" {
  body = each(`{"name":"First"}`, `{"name":"First","near":"CN84"}`)
  with_server(() => {
    ann = add_member("ann")
    _ = save_search(ann, "true")
    keyed = ann.with_header("idempotency-key", "k")
    first = edit_search(keyed, body)
    latest = edit_search(ann, `{"name":"Second"}`).body

    repeat = edit_search(keyed, body)
    expect repeat.status() == 200 and repeat.body == first.body
    expect edit_search(keyed, `{"name":"Third"}`).text_at("code") == "key_reused"
    expect first_search(ann) == latest

    _ = ann.delete("/searches/1")
    expect edit_search(keyed, body).status() == 409
  })
}

// Sends them at once, in many orders, and returns their statuses.
fn race(member: TestClient, bodies: [Str]) -> List<Int> {
  simulate(only: [], () => {
    tasks.map_index(bodies.size, i => edit_search(member, bodies[i]).status())
  })
}

test "two edits of different fields at the same moment both take effect" {
  (bodies, expected) = each(
    ([`{"name":"X"}`, `{"near":"CN84"}`], `{"id":1,"name":"X","filter":"true","near":"CN84"}`),
    ([`{"name":"X"}`, `{"filter":"split"}`], `{"id":1,"name":"X","filter":"split","near":"CN85"}`),
    (
      [`{"filter":"split"}`, `{"near":null}`],
      `{"id":1,"name":"Home","filter":"split","near":null}`,
    ),
  )
  with_server(() => {
    ann = add_member("ann")
    _ = save_search(ann, "true", near: "CN85")
    expect race(ann, bodies) == [200, 200] and first_search(ann) == expected
  })
}

test "two edits at the same moment can't leave a distance with no point" {
  with_server(() => {
    ann = add_member("ann")
    _ = save_search(ann, "true", near: "CN85")

    // Either is fine alone.
    statuses = race(ann, [`{"near":null}`, `{"filter":"distance_mi < 30"}`])
    expect statuses.sorted() == [200, 400]
    expect first_search(ann)
      == if statuses[0] == 200 {
        `{"id":1,"name":"Home","filter":"true","near":null}`
      } else {
        `{"id":1,"name":"Home","filter":"distance_mi < 30","near":"CN85"}`
      }
  })
}
