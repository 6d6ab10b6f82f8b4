// Staff can have the emails that failed tried again.
import json
import tasks
import server/scenarios { TestClient, checkpoint, move_clock, set_peer, wait }
import ./helpers { add_member, admin, mount_tom, save_search, with_server }

with scenarios

// Oldest first.
fn deliveries(member: TestClient) -> List<Text> {
  json.parse(member.get("/alerts").body)
    .at("items")
    .items()
    .map(item => copy item.at("delivery").text())
    .reversed()
}

fn retry(staff: TestClient) -> Int { staff.post("/alerts/retry", "").int_at("retried") }

// It lets the emails be tried.
fn add_entry(member: TestClient, location: Str) {
  expect member.post("/repeaters", mount_tom.replace("Mount Tom", location)).status() == 201
  wait(3s)
}

test "a refused email can be retried, and goes to the member's present address, if it's still wanted" {
  with_server(() => {
    (ann, bob, cy, since) = (add_member("ann"), add_member("bob"), add_member("cy"), checkpoint())
    for member in [ann, bob, cy] { _ = save_search(member, "true") }
    set_peer("smtp", :status(550))
    add_entry(ann, "Hill")
    expect [ann, bob, cy].all(member => deliveries(member) == ["failed"])
    failed = ann.get("/alerts").body

    set_peer("smtp", :ok)
    _ = admin().put("/accounts/3/email", `{"email":"bob@example.org"}`)
    _ = cy.delete("/searches/3")
    expect ann.post("/alerts/retry", "").status() == 403 and ann.get("/alerts").body == failed

    retried = admin().post("/alerts/retry", "")
    expect retried.status() == 200 and retried.body == `{"retried":3}`
    wait(3s)
    expect ann.get("/alerts").body == failed.replace("failed", "sent")
    expect deliveries(bob) == ["sent"] and deliveries(cy) == ["canceled"]

    expect retry(admin()) == 0
    wait(3s)
    expect since.outgoing_calls("MAIL ann@example.com").size == 1
    expect since.outgoing_calls("MAIL bob@example.org").size == 1
    expect since.outgoing_calls("MAIL").size == 2
  })
}

test "two staff who retry at once only send the failed email of the last week, and only once" {
  with_server(() => {
    ann = add_member("ann")
    staff = [admin(), add_member("sam", role: "staff")]
    _ = save_search(ann, "true")
    set_peer("smtp", :status(550))
    add_entry(ann, "Old")
    move_clock(2 * 24h)
    add_entry(ann, "Recent")
    set_peer("smtp", :drop)
    add_entry(ann, "Dropped")
    set_peer("smtp", :ok)
    add_entry(ann, "Taken")
    move_clock(6 * 24h)
    expect deliveries(ann) == ["failed", "failed", "unconfirmed", "sent"]

    since = checkpoint()
    expect simulate(only: [], () => tasks.map_index(2, i => retry(staff[i]))).sum() == 1
    wait(5s)
    expect since.outgoing_calls("MAIL").map(email => email.header("subject"))
      == ["Repeater added: 146.940 MHz at Recent"]
    expect deliveries(ann) == ["failed", "sent", "unconfirmed", "sent"]
  })
}
