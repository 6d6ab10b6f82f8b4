import server/access_test { Customer }
import server/scenarios { wait }
import ./helpers { add_member, admin, mount_tom, save_search, with_server }

with scenarios

// The directory is shared, so each member's searches match only the entry in their own county.
fn set_up_member(name: Str) -> Customer {
  member = add_member(name)
  county = "County {name.bytes.sum()}"
  for _ in 0..2 {
    _ = save_search(member, "county = '{county}'", name: "{name}'s search")
  }

  _ = save_search(
    member,
    "distance_mi < 30",
    name: "{name}'s home",
    near: "45.{name.bytes.sum()}, -123",
  )
  for _ in 0..2 {
    _ = member.post("/repeaters", mount_tom.replace("North", county))
  }

  wait(3s)
  _ = member.get("/searches/{member.get("/searches").int_at("items.0.id")}/repeaters?sort=id")
  for path in ["/searches", "/alerts"] {
    _ = member.get("{path}?after={member.get("{path}?limit=1").text_at("next")}")
  }

  Customer { people: [member], staff: [admin()], staff_only: ["/accounts/*", "/alerts/retry"] }
}

// This finds each route by itself, and fails if one member can see or change another's data.
test "each route keeps members apart" {
  set_time_limit(5m)
  access_test.run(with_server, set_up_member, [
    :shared("/band-plan"),
    :shared("/repeaters/*"),
    :shared_table("repeater"),
    :shared_table("repeater_change"),
    // The test takes these for ids, since one that it makes up is malformed and gets 400. But two
    // members may have the same point or filter, and refusing one would give the other's away.
    :shared_input("POST PATCH /searches/*", "near"),
    :shared_input("PATCH /searches/:id", "filter"),
    // These show entries and their changes, whose ids are the shared directory's. alerts.tests and
    // saved_searches.tests check that they show nothing of another member's.
    :shared_reply("GET /alerts"),
    :shared_reply("GET /searches/:id/repeaters"),
  ])
}
