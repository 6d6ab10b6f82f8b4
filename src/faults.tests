import sim { FaultKind }
import server/scenarios { checkpoint, wait }
import ./helpers { add_member, finish_jobs, mount_tom, save_search, with_server }

with scenarios

// A change that two of Ann's searches match is made, found and emailed while things fail.
fn check_one_alert(kinds: [FaultKind]) {
  with_server(() => {
    (ann, bo, since) = (add_member("ann"), add_member("bo"), checkpoint())
    for filter in [`band = "2m"`, `county = "North"`] { _ = save_search(ann, filter) }
    _ = save_search(bo, `band = "70cm"`)

    editor = bo.with_header("idempotency-key", "k")
    simulate(only: kinds, () => {
      _ = editor.post("/repeaters", mount_tom)
      wait(2s)
    })

    expect editor.post("/repeaters", mount_tom).status() == 201
    finish_jobs()

    alerts = ann.get("/alerts")
    count = since.outgoing_calls("MAIL ann@example.com").size
    expect alerts.int_at("items.size") == 1 and since.outgoing_calls("MAIL").size == count
    match alerts.text_at("items.0.delivery") {
      "unconfirmed" => expect count <= 1
      else => expect alerts.text_at("items.0.delivery") == "sent" and count == 1
    }
  })
}

test "whatever fails, nobody gets two emails, and one is only lost if it's shown as unconfirmed" {
  set_time_limit(10m)
  check_one_alert(FaultKind.all)
}

// The gate only has time for some of that test's faults. With a test for each kind, it tries them
// all. If it calls one of these partly tested, split that one again.

test "one alert, when a request is lost" {
  set_time_limit(10m)
  check_one_alert([:lost_request])
}

test "one alert, when a reply is lost" {
  set_time_limit(10m)
  check_one_alert([:lost_reply])
}

test "one alert, when a message is cut short" {
  set_time_limit(10m)
  check_one_alert([:cut_short])
}

test "one alert, when something is slow" {
  set_time_limit(10m)
  check_one_alert([:slow])
}

test "one alert, through an outage" {
  set_time_limit(10m)
  check_one_alert([:outage])
}

test "one alert, when the date jumps" {
  set_time_limit(10m)
  check_one_alert([:clock_jump])
}

test "one alert, through a crash" {
  set_time_limit(10m)
  check_one_alert([:crash])
}

test "one alert, through a power loss" {
  set_time_limit(10m)
  check_one_alert([:power_loss])
}

test "one alert, when work is canceled" {
  set_time_limit(10m)
  check_one_alert([:cancel])
}

test "one alert, when a task panics" {
  set_time_limit(10m)
  check_one_alert([:task_panic])
}
