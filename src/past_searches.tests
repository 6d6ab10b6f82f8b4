// A search that's edited between a change and its alert.
import tasks
import server/scenarios { Reply, TestClient, checkpoint, kill, set_peer, wait }
import server/test_db
import ./helpers {
  Spot, add_member, admin, changes_heard, distances_in, edit_search, finish_jobs, harbor, harbor_at,
  move_to, save_search, search_lines, send_sql, with_server,
}

with scenarios

// These are 6.9 miles from the centers of CN85 and CN84.
fn add_north(member: TestClient) { _ = member.post("/repeaters", harbor_at("45.6", "-123")) }
fn add_south(member: TestClient) { _ = member.post("/repeaters", harbor_at("44.6", "-123")) }

// No change is judged until `f` has returned, since the job can't read it.
fn with_alerts_held(f: fn()) {
  send_sql("alter table repeater_change alter column made_at set default 'infinity'")
  f()
  expect test_db.rows("select 1 from alert").is_empty()
  send_sql("update repeater_change set made_at = now()")
}

test "each change is judged by my search as it was then, however late that is" {
  set_time_limit(2m)
  is_restarted = each(false, true)
  with_server(() => {
    (ann, since) = (add_member("ann"), checkpoint())
    _ = save_search(ann, "distance_mi <= 30", near: "CN85")
    with_alerts_held(() => {
      add_north(ann)
      add_south(ann)
      for body in [`{"filter":"false"}`, `{"filter":"distance_mi <= 30","near":"CN84"}`] {
        expect edit_search(ann, body).status() == 200
      }

      add_north(ann)
      add_south(ann)
      _ = edit_search(ann, `{"filter":"distance_mi > 30"}`)
      add_north(ann)
      add_south(ann)
      _ = edit_search(ann, `{"filter":"latitude < 45","near":null}`)
      add_north(ann)
      add_south(ann)
      _ = edit_search(ann, `{"filter":"false","near":"FN31"}`)
      add_south(ann)
      if is_restarted {
        kill()
        scenarios.start([])
      }
    })

    finish_jobs()
    expect changes_heard(ann) == [8, 5, 4, 1]
    expect search_lines(since, "ann").sorted()
      == ["- Home"]
        + ["6.9", "6.9", "76.0"].map(miles => "- Home ({miles} mi, from its earlier point)")
  })
}

test "a late or retried email has my search's new name, and the distance at which it matched" {
  is_retried = each(false, true)
  body = each(`{"name":"Moved","near":"CN84"}`, `{"name":"Moved","filter":"false","near":null}`)
  with_server(() => {
    (ann, since) = (add_member("ann"), checkpoint())
    _ = save_search(ann, "distance_mi <= 30", near: "CN85")
    set_peer("smtp", if is_retried { :status(550) } else { :down })
    add_north(ann)
    wait(3s)

    expect edit_search(ann, body).status() == 200
    set_peer("smtp", :ok)
    expect admin().post("/alerts/retry", "").int_at("retried") == if is_retried { 1 } else { 0 }
    finish_jobs()
    expect search_lines(since, "ann") == ["- Moved (6.9 mi, from its earlier point)"]
  })
}

fn retry_emails() {
  set_peer("smtp", :ok)
  _ = admin().post("/alerts/retry", "")
  wait(3s)
}

test "a late email says when its distances are from a point that my search no longer has" {
  with_server(() => {
    (ann, bob, since) = (add_member("ann"), add_member("bob"), checkpoint())
    _ = save_search(ann, "distance_mi <= 30", near: "CN85")
    set_peer("smtp", :status(550))
    add_north(bob)
    _ = bob.patch("/repeaters/1", `{"latitude":46.5}`)
    wait(3s)
    _ = edit_search(ann, `{"name":"New house","near":"CN84"}`)
    retry_emails()
    expect search_lines(since, "ann").sorted() == [
      "- New house (6.9 mi, from its earlier point)",
      "- New house (69.1 mi, was 6.9 mi, from its earlier point)",
    ]

    add_south(bob)
    wait(3s)
    expect search_lines(since, "ann")[2..] == ["- New house (6.9 mi)"]
  })
}

test "it doesn't say so of a point that's retyped or put back, or of a search that had none" {
  with_server(() => {
    (cy, bob, since) = (add_member("cy"), add_member("bob"), checkpoint())
    for name in ["Same", "Back", "Gone"] { _ = save_search(cy, "true", name, near: "CN85") }
    _ = save_search(cy, "true", "None")
    set_peer("smtp", :status(550))
    add_north(bob)
    wait(3s)
    for (id, near) in [
      (1, `"45.5, -123"`),
      (2, `"CN84"`),
      (2, `"CN85"`),
      (3, "null"),
      (4, `"CN85"`),
    ] {
      expect edit_search(cy, "\{\"near\":{near}}", id).status() == 200
    }

    retry_emails()
    expect search_lines(since, "cy")
      == ["- Same (6.9 mi)\n- Back (6.9 mi)\n- Gone (6.9 mi, from its earlier point)\n- None"]
  })
}

test "an unknown distance says so too" {
  with_server(() => {
    (ann, since) = (add_member("ann"), checkpoint())
    id = save_search(ann, "true", near: Spot.home.near).int_at("id")
    set_peer("smtp", :status(550))
    _ = ann.post("/repeaters", harbor)
    wait(3s)
    move_to(ann, id, :beyond)
    retry_emails()
    expect search_lines(since, "ann") == ["- Home (unknown, from its earlier point)"]
  })
}

// The line for a search that listed an entry as `shown`, from one spot, and is now at another.
fn line_for(shown: Reply, from: Spot, now: Spot) -> Text {
  if from == :nowhere { return "- Home" }
  remark = if from.place == now.place { "" } else { ", from its earlier point" }
  "- Home ({distances_in(shown)[0]} mi{remark})"
}

fn latest_entry(member: TestClient, search_id: Int) -> Reply {
  member.get("/searches/{search_id}/repeaters?sort=-id&limit=1")
}

test "wherever a search moves from and to, a distance is from its point, or says that it isn't" {
  with_server(() => {
    (ann, since) = (add_member("ann"), checkpoint())
    moves = Spot.all.flat_map(from => {
      Spot.all.map(to => (save_search(ann, "true", near: from.near).int_at("id"), from, to))
    })

    set_peer("smtp", :status(550))
    add_north(ann)
    wait(3s)

    var expected = List<Text>()
    for (id, from, to) in moves {
      expected.push(line_for(latest_entry(ann, id), from, to))
      move_to(ann, id, to)
    }

    retry_emails()
    expect search_lines(since, "ann") == [expected.join("\n")]
  })
}

// An entry may be added after each move.
type History = [(Spot, Bool); 5]

test "so it is however often the search moves among the changes" (history: History) {
  set_time_limit(5m)
  with_server(() => {
    (ann, since) = (add_member("ann"), checkpoint())
    id = save_search(ann, "true", near: Spot.home.near).int_at("id")
    set_peer("smtp", :status(550))
    add_north(ann)

    last = history[4].0
    var expected: List<Text> = [line_for(latest_entry(ann, id), :home, last)]
    for (spot, is_changed) in history {
      move_to(ann, id, spot)
      if not is_changed { continue }
      add_north(ann)
      expected.push(line_for(latest_entry(ann, id), spot, last))
    }

    wait(3s)
    retry_emails()
    expect search_lines(since, "ann").sorted() == expected.sorted()
  })
}

test "a change at the same moment as an edit goes wholly by the old search or the new one" {
  with_server(() => {
    (ann, bo, since) = (add_member("ann"), add_member("bo"), checkpoint())
    _ = save_search(ann, "distance_mi <= 30", near: "CN85")
    simulate(only: [], () => {
      _ = tasks.map_index(2, i => if i == 0 {
        add_north(bo)
      } else {
        expect edit_search(ann, `{"filter":"distance_mi > 30","near":"CN84"}`).status() == 200
      })

      wait(3s)
    })

    // The old filter with the new point wouldn't match, nor would the new with the old. An email
    // by the old search may go before the edit, or after it.
    expect search_lines(since, "ann") is ["- Home (6.9 mi)"]
      | ["- Home (6.9 mi, from its earlier point)"]
      | ["- Home (76.0 mi)"]
  })
}

test "a past point is only kept for an edit that replaces it, and goes with its search or member" {
  with_server(() => {
    (ann, bo) = (add_member("ann"), add_member("bo"))
    for member in [ann, bo] { _ = save_search(member, "distance_mi < 0", near: "CN85") }
    add_north(ann)
    for body in [`{}`, `{"name":"X"}`, `{"near":"cn85"}`, `{"near":null}`] {
      _ = edit_search(ann, body)
    }

    expect test_db.rows("select 1 from past_search").is_empty()

    for body in [`{"near":"CN84"}`, `{"near":"CN83"}`] {
      _ = edit_search(ann, body)
      _ = edit_search(bo, body, id: 2)
    }

    expect test_db.rows("select 1 from past_search").size == 2
    expect ann.delete("/searches/1").status() == 204
    expect test_db.rows("select 1 from past_search").size == 1
    expect admin().delete("/accounts/3").status() == 204
    expect test_db.rows("select 1 from past_search").is_empty()
  })
}
