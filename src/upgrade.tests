// What was stored before entries had callsigns and positions.
import sql
import server/scenarios { checkpoint, wait }
import ./helpers { admin, edit_search, search_lines, with_old_database, with_token }

with scenarios

// These are the migrations before "add_repeater_callsign".
const old_step_count = 12

fn with_old_rows(scene: fn()) {
  inserts: [Sql] = [
    "insert into account (name, email, role) values ('ann', 'ann@example.com', 'member')",
    `insert into saved_search (member_id, name, filter) values (2, 'Old', 'band = "70cm"')`,
    """
      insert into repeater (band, output_hz, input_hz, offset_hz, split, location, county, mode, status)
      values ('70cm', 442100000, 447100000, 5000000, false, 'Hill', 'Coast', 'dmr', 'on_air')
      """,
    "insert into repeater_change (after, last_search_id) select to_jsonb(repeater), 1 from repeater",
    "insert into alert (member_id, change_id, search_ids, delivery) values (2, 1, array[1], 'failed')",
  ]
  with_old_database(old_step_count, inserts, scene)
}

test "a stored entry, search and failed alert keep working, with null for what's new" {
  with_old_rows(() => {
    ann = with_token("ann", admin().post("/accounts/2/token", "").text_at("token"))
    since = checkpoint()
    entry = ann.get("/repeaters/1").body
    expect entry.ends_with(`"on_air","callsign":null,"latitude":null,"longitude":null}`)
    expect ann.get("/alerts").json_at("items.0.after") == entry
    expect ann.get("/searches/1/repeaters").json_at("items.0") == entry
    expect ann.get("/searches").json_at("items.0.near") == "null"

    for retried in [1, 0] {
      expect admin().post("/alerts/retry", "").int_at("retried") == retried
      wait(3s)
      expect search_lines(since, "ann") == ["- Old"]
    }

    expect ann.patch("/repeaters/1", `{"latitude":45.6,"longitude":-123}`).status() == 200
    wait(3s)
    expect search_lines(since, "ann") == ["- Old", "- Old"]
    expect ann.get("/alerts").json_at("items.0.before") == entry
  })
}

test "a stored search can be edited, and its failed alert still has no distance" {
  with_old_rows(() => {
    ann = with_token("ann", admin().post("/accounts/2/token", "").text_at("token"))
    since = checkpoint()
    expect edit_search(ann, `{"near":"CN85"}`).status() == 200
    expect admin().post("/alerts/retry", "").int_at("retried") == 1
    wait(3s)
    _ = ann.patch("/repeaters/1", `{"tone":"CC1"}`)
    wait(3s)
    expect search_lines(since, "ann") == ["- Old", "- Old (unknown)"]
  })
}
