import server/scenarios {
  Checkpoint, TestClient, becomes_true, checkpoint, last_as_reply, close, kill, mail_relay_address,
  listen_at, write, Peers, PeerRequest, FakeResponse, move_clock, set_peer, wait,
}
import server/test_db
import ./helpers {
  add_member, admin, harbor, harbor_at, job_count, mount_tom, save_search, search_lines, send_sql,
  with_relay, with_server,
}

with scenarios

fn subjects(since: Checkpoint, address: Str) -> List<Text> {
  since.outgoing_calls("MAIL {address}").map(call => call.header("subject"))
}

fn ends_as(member: TestClient, delivery: Str) -> Bool {
  becomes_true(15m, () => member.get("/alerts").contains("\"delivery\":\"{delivery}\""))
}

test "a member gets one email when an entry is added, changed or taken off the air" {
  with_server(() => {
    (ann, bo, since) = (add_member("ann"), add_member("bo"), checkpoint())
    _ = save_search(ann, `band = "70cm" and mode = "dmr" and county in ("North", "Coast")`, "DMR")
    _ = save_search(ann, `status = "on_air" and county = "Coast"`, "By the sea")
    _ = save_search(bo, `band = "6m"`, "Six")

    _ = bo.post("/repeaters", harbor)
    _ = bo.post("/repeaters", mount_tom)
    for patch in [`{"tone":"CC1"}`, `{"status":"off_air"}`] {
      wait(3s)
      _ = bo.patch("/repeaters/1", patch)
    }

    wait(30s)
    expect subjects(since, "ann@example.com") == [
      "Repeater added: 442.100 MHz at Harbor Light",
      "Repeater changed: 442.100 MHz at Harbor Light",
      "Repeater taken off the air: 442.100 MHz at Harbor Light",
    ]
    expect since.outgoing_calls("MAIL").size == 3
    expect last_as_reply(since.outgoing_calls("MAIL")).body
        .lines()
        .filter(line => line.starts_with("- "))
      == ["- DMR", "- By the sea"]
    expect ann.get("/alerts").text_at("items.0.delivery") == "sent"
  })
}

test "two members who share an address each get their own email" {
  with_server(() => {
    (ann, bob, since) = (add_member("ann"), add_member("bob"), checkpoint())
    for id in [2, 3] {
      expect admin().put("/accounts/{id}/email", `{"email":"family@example.com"}`).status() == 204
    }

    _ = save_search(ann, "true", "Hers")
    _ = save_search(bob, "true", "His")
    _ = bob.post("/repeaters", harbor)
    wait(3s)
    expect search_lines(since, "family").sorted() == ["- Hers", "- His"]
  })
}

test "the longest location, in any script, can be sent" {
  location =
    each("x", "📡", "=?").repeat(100).repeat(2).char_list()[..200].map(char => "{char}").join("")
  with_server(() => {
    (ann, since) = (add_member("ann"), checkpoint())
    _ = save_search(ann, "true", name: location)
    _ = ann.post("/repeaters", mount_tom.replace("Mount Tom", location))
    expect ends_as(ann, "sent")
    expect subjects(since, "ann@example.com") == ["Repeater added: 146.940 MHz at {location}"]
  })
}

test "an email waits out the relay's outage, and goes to the member's address by then" {
  with_server(() => {
    (ann, since) = (add_member("ann"), checkpoint())
    _ = save_search(ann, "true")
    set_peer("smtp", :down)
    expect ann.post("/repeaters", mount_tom).status() == 201
    wait(20s)
    expect ann.get("/alerts").text_at("items.0.delivery") == "waiting"

    _ = admin().put("/accounts/2/email", `{"email":"ann@example.org"}`)
    set_peer("smtp", :ok)
    expect ends_as(ann, "sent")
    expect subjects(since, "ann@example.org").size == 1 and since.outgoing_calls("MAIL").size == 1
  })
}

test "an email that's waiting isn't sent once its searches or its member are gone" {
  with_server(() => {
    (ann, bo, cy, since) = (add_member("ann"), add_member("bo"), add_member("cy"), checkpoint())
    for member in [ann, bo, cy, cy] { _ = save_search(member, "true") }
    set_peer("smtp", :down)
    _ = ann.post("/repeaters", mount_tom)
    wait(3s)

    expect ann.delete("/searches/1").status() == 204
    expect admin().delete("/accounts/3").status() == 204
    expect cy.delete("/searches/3").status() == 204
    set_peer("smtp", :ok)
    expect ends_as(ann, "canceled") and ends_as(cy, "sent")
    wait(30s)
    expect subjects(since, "cy@example.com").size == 1 and since.outgoing_calls("MAIL").size == 1
  })
}

test "the server can log in to its relay" {
  relay = mail_relay_address("smtp")
  with_relay(relay, is_local: false, () => {
    kill()
    scenarios.start(["SMTP_LOGIN=alerts:secret@{relay.cut(':').0}"])
    ann = add_member("ann")
    _ = save_search(ann, "true")
    _ = ann.post("/repeaters", mount_tom)
    expect ends_as(ann, "sent")
  })
}

test "an email is given up after a week" {
  with_server(() => {
    ann = add_member("ann")
    _ = save_search(ann, "true")
    set_peer("smtp", :down)
    _ = ann.post("/repeaters", mount_tom)
    wait(3s)
    move_clock(6 * 24h)
    wait(1m)
    expect ann.get("/alerts").text_at("items.0.delivery") == "waiting"
    move_clock(24h)
    expect ends_as(ann, "failed")
  })
}

test "an email that the relay defers is sent later, and one that it refuses isn't" {
  (status, delivery, count) = each((451, "sent", 1), (550, "failed", 0))
  with_server(() => {
    (ann, since) = (add_member("ann"), checkpoint())
    _ = save_search(ann, "true")
    set_peer("smtp", :status(status))
    _ = ann.post("/repeaters", mount_tom)
    wait(5s)

    set_peer("smtp", :ok)
    move_clock(5m)
    expect ends_as(ann, delivery) and since.outgoing_calls("MAIL").size == count
  })
}

// What a relay says before it asks for an email's text.
const opening: List<Text> = ["220 ready", "250 hello", "250 sender", "250 recipient"]

fn say(answers: [Text]) {
  for answer in answers { _ = write("relay", "{answer}\r\n", 10s) }
}

// Plays a relay by hand, up to where it would ask for an email's text.
fn accept_recipient() {
  listen_at("relay", 2525)
  say(opening)
}

// Asks for the text, and returns it with no answer given.
fn read_email() -> Text {
  write("relay", "354 go on\r\n", 2s).map(reply => copy reply.body).join("")
}

test "an email that's deferred after the relay has read all of it is offered again" {
  with_relay("127.0.0.1:2525", is_local: true, () => {
    ann = add_member("ann")
    _ = save_search(ann, "true")
    _ = ann.post("/repeaters", mount_tom)
    for (answer, delivery) in [("451 try later", "waiting"), ("250 taken", "sent")] {
      accept_recipient()
      expect read_email().ends_with("\r\n.\r\n")
      expect ann.get("/alerts").text_at("items.0.delivery") == "unconfirmed"
      _ = write("relay", "{answer}\r\n", 2s)
      close("relay")
      expect ends_as(ann, delivery)
      move_clock(5m)
    }
  })
}

test "an email that's refused as spam is still waiting, so a retry has nothing to take" {
  with_relay("127.0.0.1:2525", is_local: true, () => {
    ann = add_member("ann")
    _ = save_search(ann, "true")
    _ = ann.post("/repeaters", harbor)
    accept_recipient()
    expect read_email().ends_with("\r\n.\r\n")
    say(["554 5.7.1 spam"])
    close("relay")
    wait(30s)
    expect ann.get("/alerts").text_at("items.0.delivery") == "waiting"
    expect admin().post("/alerts/retry", "").body == `{"retried":0}`
  })
}

test "a retry leaves alone an email that's being completed, and takes it once it's refused" {
  with_relay("127.0.0.1:2525", is_local: true, () => {
    ann = add_member("ann")
    _ = save_search(ann, "true")
    _ = ann.post("/repeaters", mount_tom)
    for (answer, delivery, count) in [
      ("552 5.3.4 too large", "failed", 1),
      ("250 taken", "sent", 0),
    ] {
      accept_recipient()
      expect read_email().ends_with("\r\n.\r\n")
      expect admin().post("/alerts/retry", "").int_at("retried") == 0
      say([copy answer])
      close("relay")
      expect ends_as(ann, delivery)
      expect admin().post("/alerts/retry", "").int_at("retried") == count
    }
  })
}

test "an email isn't completed if its member is removed as it's being sent" {
  with_relay("127.0.0.1:2525", is_local: true, () => {
    ann = add_member("ann")
    _ = save_search(ann, "true")
    _ = ann.post("/repeaters", mount_tom)
    accept_recipient()
    expect admin().delete("/accounts/2").status() == 204
    email = read_email()
    expect email.contains("ann@example.com") and not email.ends_with("\r\n.\r\n")
  })
}

test "an email isn't completed to an address that was replaced as it was being sent" {
  with_relay("127.0.0.1:2525", is_local: true, () => {
    ann = add_member("ann")
    _ = save_search(ann, "true")
    _ = ann.post("/repeaters", mount_tom)
    accept_recipient()
    expect admin().put("/accounts/2/email", `{"email":"ann@example.org"}`).status() == 204
    email = read_email()
    expect email.contains("ann@example.com") and not email.ends_with("\r\n.\r\n")
  })
}

// Plays the rest of a relay's part, and returns the email if the server completes it.
fn take_email() -> Text? {
  email = read_email()
  is_complete = email.ends_with("\r\n.\r\n")
  if is_complete { say(["250 taken"]) }
  close("relay")
  if is_complete { email } else { none }
}

test "an email is sent through a relay that takes half a minute to greet" {
  with_relay("127.0.0.1:2525", is_local: true, () => {
    ann = add_member("ann")
    _ = save_search(ann, "true")
    listen_at("relay", 2525)
    _ = ann.post("/repeaters", mount_tom)
    _ = write("relay", "", 2s)
    wait(30s)
    say(opening)
    expect take_email() is not none and ends_as(ann, "sent")
  })
}

// RFC 5321 gives a relay five minutes for an answer, and ten for the last.
test "one try sends an email, whichever of the relay's answers are slow" {
  set_time_limit(5m)
  delays: List<Duration> = each(
    [290s, 0s, 0s, 0s, 0s, 0s],
    [0s, 290s, 0s, 0s, 0s, 0s],
    [0s, 0s, 290s, 0s, 0s, 0s],
    [0s, 0s, 0s, 290s, 0s, 0s],
    [0s, 0s, 0s, 0s, 290s, 0s],
    [0s, 0s, 0s, 0s, 0s, 590s],
    [1m, 1m, 1m, 1m, 1m, 1m],
  )
  with_relay("127.0.0.1:2525", is_local: true, () => {
    (ann, since) = (add_member("ann"), checkpoint())
    _ = save_search(ann, "true")
    listen_at("relay", 2525)
    _ = ann.post("/repeaters", mount_tom)
    _ = write("relay", "", 2s)
    for at, answer in opening + ["354 go on", "250 taken"] {
      wait(delays[at])
      say([copy answer])
    }

    close("relay")
    wait(2s)
    expect ann.get("/alerts").text_at("items.0.delivery") == "sent"
    expect not since.was_logged("will be retried")
  })
}

type Meanwhile = nothing | new_address | one_search_deleted | both_deleted | member_removed

test "whatever changes during a try, an email has the address and searches of when it's completed" {
  set_time_limit(5m)
  (meanwhile, said) = (each(Meanwhile.all), each(1..=opening.size))
  with_relay("127.0.0.1:2525", is_local: true, () => {
    ann = add_member("ann")
    for name in ["Home", "Work"] { _ = save_search(ann, "true", name) }
    _ = ann.post("/repeaters", mount_tom)
    listen_at("relay", 2525)
    say(opening[..said])

    var address: Text = "ann@example.com", names: List<Str> = ["- Home", "- Work"]
    match meanwhile {
      :nothing => {}
      :new_address => {
        _ = admin().put("/accounts/2/email", `{"email":"ann@example.org"}`)
        address = "ann@example.org"
      }
      :one_search_deleted => {
        _ = ann.delete("/searches/1")
        names = ["- Work"]
      }
      :both_deleted => {
        for id in 1..=2 { _ = ann.delete("/searches/{id}") }
        names = []
      }
      :member_removed => {
        _ = admin().delete("/accounts/2")
        names = []
      }
    }

    say(opening[said..])
    var taken = take_email()
    wait(2s)  // so that a try that was dropped has been put off before the clock moves
    move_clock(5m)
    if taken is none and not names.is_empty() {
      accept_recipient()
      taken = take_email()
    }

    expect (taken is none) == names.is_empty()
    if taken is some(email) {
      expect email.contains(address)
        and email.lines().filter(line => line.starts_with("- ")) == names
    }

    expect becomes_true(10s, () => job_count() == 0)
  })
}

test "a search that's moved during a try isn't shown with its old point's distance as its own" {
  with_relay("127.0.0.1:2525", is_local: true, () => {
    ann = add_member("ann")
    _ = save_search(ann, "true", near: "CN85")
    _ = ann.post("/repeaters", harbor_at("45.6", "-123"))
    accept_recipient()
    _ = ann.patch("/searches/1", `{"near":"CN84"}`)
    expect take_email() is none

    wait(2s)
    move_clock(5m)
    accept_recipient()
    expect take_email() is some(email) and email.contains("- Home (6.9 mi, from its earlier point)")
  })
}

test "an email isn't completed until its mark has been saved" {
  with_server(() => {
    (ann, since) = (add_member("ann"), checkpoint())
    _ = save_search(ann, "true")
    send_sql("alter table alert add constraint stalled check (mark is null)")
    _ = ann.post("/repeaters", mount_tom)
    wait(10s)
    expect since.outgoing_calls("MAIL").is_empty()

    send_sql("alter table alert drop constraint stalled")
    move_clock(5m)
    expect ends_as(ann, "sent") and since.outgoing_calls("MAIL").size == 1
  })
}

test "an email that the relay may have taken is never sent again" {
  is_killed = each(false, true)
  with_server(() => {
    (ann, since) = (add_member("ann"), checkpoint())
    _ = save_search(ann, "true")
    set_peer("smtp", if is_killed { :stall } else { :drop })
    _ = ann.post("/repeaters", mount_tom)
    expect becomes_true(10s, () => since.outgoing_calls("MAIL").size == 1)
    set_peer("smtp", :ok)
    if is_killed {
      kill()
      scenarios.start([])
    }

    expect becomes_true(2m, () => job_count() == 0)
    expect since.outgoing_calls("MAIL").size == 1
    expect ann.get("/alerts").text_at("items.0.delivery") == "unconfirmed"
  })
}

test "of three tries at the same time, only one completes its email" {
  with_server(() => {
    (ann, since) = (add_member("ann"), checkpoint())
    _ = ann.post("/repeaters", mount_tom)
    _ = save_search(ann, "true")
    send_sql("insert into alert (member_id, change_id, search_ids) values (2, 1, array[1])")
    with db.Pool = db.new_pool(), Db = test_db.of_scene() {
      db.transaction(tx => for _ in 0..3 { start(edit tx, member_id: 2, change_id: 1) })
    }

    simulate(only: [], () => wait(2s))

    // The other two got as far as asking for the mark, and so have put off their jobs.
    expect job_count() == 2
    move_clock(5m)
    expect becomes_true(1m, () => job_count() == 0)
    expect ends_as(ann, "sent") and since.outgoing_calls("MAIL").size == 1
  })
}

test "an alert outlasts a kill, before or after its email was first tried" {
  was_tried = each(false, true)
  with_server(() => {
    (ann, since) = (add_member("ann"), checkpoint())
    _ = save_search(ann, "true")
    if was_tried { set_peer("smtp", :down) }
    _ = ann.post("/repeaters", mount_tom)
    if was_tried { wait(5s) }
    kill()
    set_peer("smtp", :ok)
    scenarios.start([])
    expect ends_as(ann, "sent") and since.outgoing_calls("MAIL").size == 1
  })
}

test "an email that the relay refuses is logged, with the relay's reason" {
  with_server(() => {
    (ann, since) = (add_member("ann"), checkpoint())
    _ = save_search(ann, "true")
    set_peer("smtp", :status(550))
    _ = ann.post("/repeaters", mount_tom)
    expect ends_as(ann, "failed")
    expect since.log_lines().any(line => line.contains("member 2") and line.contains("550"))
  })
}

type Mishap = refused | deferred | still_deferred_after_a_week | hung_up | server_killed

test "each way of not sending an email is logged, without the member's address" {
  mishap = each(Mishap.all)
  with_relay("127.0.0.1:2525", is_local: true, () => {
    (ann, since) = (add_member("ann"), checkpoint())
    _ = save_search(ann, "true")
    _ = ann.post("/repeaters", mount_tom)
    accept_recipient()
    expect read_email().ends_with("\r\n.\r\n")
    match mishap {
      :refused => say(["552 5.3.4 too large for <ann@example.com>"])
      :deferred => say(["451 4.3.0 <ann@example.com> try later"])
      :still_deferred_after_a_week => {
        move_clock(7 * 24h)
        say(["451 4.3.0 <ann@example.com> try later"])
      }
      :hung_up => {}
      :server_killed => {
        kill()
        scenarios.start([])
      }
    }

    close("relay")
    (delivery, logged) = match mishap {
      :refused => ("failed", ["552", "has failed"][..])
      :deferred => ("waiting", ["451"][..])
      :still_deferred_after_a_week => ("failed", ["451", "has failed"][..])
      :hung_up | :server_killed => ("unconfirmed", ["is unconfirmed"][..])
    }

    wait(30s)
    expect ann.get("/alerts").text_at("items.0.delivery") == delivery
    lines = since.log_lines().filter(line => line.contains("member 2 about change 1"))
    for words in logged { expect lines.any(line => line.contains(words)) }
    expect not since.was_logged("ann@example.com")
  })
}

test "a relay that quotes the email as it refuses it doesn't get a distance into the log" {
  code = each("451", "554")
  with_relay("127.0.0.1:2525", is_local: true, () => {
    (ann, since) = (add_member("ann"), checkpoint())
    _ = save_search(ann, "true", near: "CN85")
    _ = ann.post("/repeaters", harbor_at("-45.5", "57"))
    accept_recipient()
    expect read_email().contains("- Home (12436.9 mi)")
    say(["{code} 12436.9 mi looks like spam: - Home (12436.9 mi)"])
    close("relay")
    wait(30s)
    expect since.was_logged(code) and not since.was_logged("12436.9")
  })
}
