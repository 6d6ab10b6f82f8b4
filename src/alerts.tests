import json
import tasks
import server/scenarios { TestClient, checkpoint, wait }
import server/test_db
import ./helpers {
  add_member, changes_heard, harbor, mount_tom, save_search, send_sql, with_server,
}

with scenarios

test "an alert has the entry before and after, and each search that matched" {
  with_server(() => {
    ann = add_member("ann")
    for filter in [`band = "2m"`, `mode = "dmr"`, `status = "on_air"`] {
      _ = save_search(ann, filter)
    }

    added = ann.post("/repeaters", mount_tom)
    edited = ann.patch("/repeaters/1", `{"status":"off_air"}`)
    expect changes_heard(ann) == [2, 1]

    alerts = ann.get("/alerts")
    expect alerts.json_at("items.1.before") == "null"
      and alerts.json_at("items.1.after") == added.body
    expect alerts.json_at("items.0.before") == added.body
    expect alerts.json_at("items.0.after") == edited.body
    expect alerts.json_at("items.0.search_ids") == "[1,3]"
  })
}

test "edits in quick succession are each judged by their own before and after" {
  with_server(() => {
    (ann, bo, cy) = (add_member("ann"), add_member("bo"), add_member("cy"))
    _ = save_search(ann, `county = "North"`)
    _ = save_search(bo, `county = "Coast"`)
    _ = save_search(cy, `county = "Desert"`)
    _ = cy.post("/repeaters", mount_tom)
    for county in ["Coast", "Valley", "Hills"] {
      _ = cy.patch("/repeaters/1", json.object().put("county", county).finish())
    }

    expect changes_heard(ann) == [2, 1] and changes_heard(bo) == [3, 2] and changes_heard(cy) == []
  })
}

test "edits at the same time follow one another, and each is alerted once" {
  with_server(() => {
    members = [add_member("ann"), add_member("bo")]
    _ = members[0].post("/repeaters", mount_tom)
    _ = save_search(members[0], "true")
    patches = [`{"tone":"100.0"}`, `{"status":"off_air"}`]
    simulate(only: [], () => {
      expect tasks.map_index(2, i => members[i].patch("/repeaters/1", patches[i]).status())
        == [200, 200]
    })

    expect changes_heard(members[0]).size == 2
    alerts = members[0].get("/alerts")
    expect alerts.json_at("items.0.before") == alerts.json_at("items.1.after")
    expect alerts.json_at("items.0.after") == members[0].get("/repeaters/1").body
  })
}

test "a refused write, a repeated request and an edit that changes nothing alert nobody" {
  with_server(() => {
    ann = add_member("ann")
    _ = save_search(ann, "true")
    for _ in 0..2 {
      _ = ann.with_header("idempotency-key", "k").post("/repeaters", mount_tom)
    }

    expect ann.patch("/repeaters/1", `{"offset_hz":1}`).status() == 422
    expect ann.patch("/repeaters/1", `{"county":"North"}`).status() == 200
    expect changes_heard(ann) == [1]
  })
}

test "a search hears nothing of a change that was made before it was saved" {
  with_server(() => {
    (ann, bo) = (add_member("ann"), add_member("bo"))
    _ = save_search(ann, "true")

    // This stalls the job, by making it fail until the second search has been saved.
    send_sql("alter table alert add constraint stalled check (false)")
    _ = ann.post("/repeaters", mount_tom)
    _ = save_search(bo, "true")
    expect changes_heard(ann) == []
    send_sql("alter table alert drop constraint stalled")

    wait(10s)
    _ = ann.post("/repeaters", harbor)
    expect changes_heard(ann) == [2, 1] and changes_heard(bo) == [2]
  })
}

test "every member is alerted, however many batches that takes" {
  count = each(25, 26, 60)
  with_server(() => {
    send_sql("""
      insert into account (name, email, role)
      select 'member', 'member@example.com', 'member' from generate_series(1, {count})
      """)
    send_sql("""
      insert into saved_search (member_id, name, filter)
      select id, 'All', 'true' from account, generate_series(1, 2) n where id > 1 order by n, id desc
      """)
    _ = add_member("ann").post("/repeaters", mount_tom)
    wait(5s)
    expect test_db.rows("select 1 from alert where cardinality(search_ids) = 2").size == count
  })
}

test "a stored search that's no longer valid doesn't silence the others" {
  with_server(() => {
    (ann, bo, since) = (add_member("ann"), add_member("bo"), checkpoint())
    send_sql("insert into saved_search (member_id, name, filter) values (2, 'Old', 'power > 5')")
    _ = save_search(bo, "true")
    _ = ann.post("/repeaters", mount_tom)
    expect changes_heard(ann) == [] and changes_heard(bo) == [1]
    expect since.was_logged("saved search 1 is no longer valid")
  })
}

test "the database refuses a second alert to one member for one change" {
  with_server(() => {
    ann = add_member("ann")
    _ = save_search(ann, "true")
    _ = ann.post("/repeaters", mount_tom)
    expect changes_heard(ann) == [1]
    expect send_sql("insert into alert select * from alert") fails _
  })
}
