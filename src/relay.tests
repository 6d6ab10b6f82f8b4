// Scenes that play the mail relay by hand, so that they can act between any two of its answers.
import server/scenarios {
  Checkpoint, TestClient, becomes_true, checkpoint, close, kill, listen_at, move_clock, wait, write,
}
import ./helpers {
  add_member, admin, ends_as, harbor, harbor_at, job_count, mount_tom, save_search, with_relay,
}

with scenarios

const relay_port = 2525

// Ann has a search under each of those names, and the entry has just been added, which they all
// match. The scene gets her, and a checkpoint from before she saved them.
fn with_email_due(
  entry: Str = mount_tom,
  names: [Str] = ["Home"],
  near: Str? = none,
  scene: fn(TestClient, Checkpoint),
) {
  with_relay("127.0.0.1:{relay_port}", is_local: true, () => {
    (ann, since) = (add_member("ann"), checkpoint())
    for name in names { _ = save_search(ann, "true", name, near) }
    _ = ann.post("/repeaters", entry)
    scene(ann, since)
  })
}

// What a relay says before it asks for an email's text.
const opening: List<Text> = ["220 ready", "250 hello", "250 sender", "250 recipient"]

fn say(answers: [Text]) {
  for answer in answers { _ = write("relay", "{answer}\r\n", 10s) }
}

// Plays a relay by hand, up to where it would ask for an email's text.
fn accept_recipient() {
  listen_at("relay", relay_port)
  say(opening)
}

// Asks for the text, and returns it with no answer given.
fn read_email() -> Text {
  write("relay", "354 go on\r\n", 2s).map(reply => copy reply.body).join("")
}

// Plays the rest of a relay's part, and returns the email if the server completes it.
fn take_email() -> Text? {
  email = read_email()
  is_complete = email.ends_with("\r\n.\r\n")
  if is_complete { say(["250 taken"]) }
  close("relay")
  if is_complete { email } else { none }
}

test "an email that's deferred after the relay has read all of it is offered again" {
  with_email_due((ann, _) => {
    for (answer, delivery) in [("451 try later", "waiting"), ("250 taken", "sent")] {
      accept_recipient()
      expect read_email().ends_with("\r\n.\r\n")
      expect ann.get("/alerts").text_at("items.0.delivery") == "unconfirmed"
      _ = write("relay", "{answer}\r\n", 2s)
      close("relay")
      expect ends_as(ann, delivery)
      move_clock(5m)
    }
  })
}

test "an email that's refused as spam is still waiting, so a retry has nothing to take" {
  with_email_due(entry: harbor, (ann, _) => {
    accept_recipient()
    expect read_email().ends_with("\r\n.\r\n")
    say(["554 5.7.1 spam"])
    close("relay")
    wait(30s)
    expect ann.get("/alerts").text_at("items.0.delivery") == "waiting"
    expect admin().post("/alerts/retry", "").body == `{"retried":0}`
  })
}

test "a retry leaves alone an email that's being completed, and takes it once it's refused" {
  with_email_due((ann, _) => {
    for (answer, delivery, count) in [
      ("552 5.3.4 too large", "failed", 1),
      ("250 taken", "sent", 0),
    ] {
      accept_recipient()
      expect read_email().ends_with("\r\n.\r\n")
      expect admin().post("/alerts/retry", "").int_at("retried") == 0
      say([copy answer])
      close("relay")
      expect ends_as(ann, delivery)
      expect admin().post("/alerts/retry", "").int_at("retried") == count
    }
  })
}

test "an email isn't completed if its member is removed as it's being sent" {
  with_email_due((_, _) => {
    accept_recipient()
    expect admin().delete("/accounts/2").status() == 204
    email = read_email()
    expect email.contains("ann@example.com") and not email.ends_with("\r\n.\r\n")
  })
}

test "an email isn't completed to an address that was replaced as it was being sent" {
  with_email_due((_, _) => {
    accept_recipient()
    expect admin().put("/accounts/2/email", `{"email":"ann@example.org"}`).status() == 204
    email = read_email()
    expect email.contains("ann@example.com") and not email.ends_with("\r\n.\r\n")
  })
}

test "an email is sent through a relay that takes half a minute to greet" {
  with_email_due((ann, _) => {
    listen_at("relay", relay_port)
    _ = write("relay", "", 2s)
    wait(30s)
    say(opening)
    expect take_email() is not none and ends_as(ann, "sent")
  })
}

// RFC 5321 gives a relay five minutes for an answer, and ten for the last.
test "one try sends an email, whichever of the relay's answers are slow" {
  set_time_limit(5m)
  delays: List<Duration> = each(
    [290s, 0s, 0s, 0s, 0s, 0s],
    [0s, 290s, 0s, 0s, 0s, 0s],
    [0s, 0s, 290s, 0s, 0s, 0s],
    [0s, 0s, 0s, 290s, 0s, 0s],
    [0s, 0s, 0s, 0s, 290s, 0s],
    [0s, 0s, 0s, 0s, 0s, 590s],
    [1m, 1m, 1m, 1m, 1m, 1m],
  )
  with_email_due((ann, since) => {
    listen_at("relay", relay_port)
    _ = write("relay", "", 2s)
    for at, answer in opening + ["354 go on", "250 taken"] {
      wait(delays[at])
      say([copy answer])
    }

    close("relay")
    wait(2s)
    expect ann.get("/alerts").text_at("items.0.delivery") == "sent"
    expect not since.was_logged("will be retried")
  })
}

type Meanwhile = nothing | new_address | one_search_deleted | both_deleted | member_removed

test "whatever changes during a try, an email has the address and searches of when it's completed" {
  set_time_limit(5m)
  (meanwhile, said) = (each(Meanwhile.all), each(1..=opening.size))
  with_email_due(names: ["Home", "Work"], (ann, _) => {
    listen_at("relay", relay_port)
    say(opening[..said])

    var address: Text = "ann@example.com", names: List<Str> = ["- Home", "- Work"]
    match meanwhile {
      :nothing => {}
      :new_address => {
        _ = admin().put("/accounts/2/email", `{"email":"ann@example.org"}`)
        address = "ann@example.org"
      }
      :one_search_deleted => {
        _ = ann.delete("/searches/1")
        names = ["- Work"]
      }
      :both_deleted => {
        for id in 1..=2 { _ = ann.delete("/searches/{id}") }
        names = []
      }
      :member_removed => {
        _ = admin().delete("/accounts/2")
        names = []
      }
    }

    say(opening[said..])
    var taken = take_email()
    wait(2s)  // so that a try that was dropped has been put off before the clock moves
    move_clock(5m)
    if taken is none and not names.is_empty() {
      accept_recipient()
      taken = take_email()
    }

    expect (taken is none) == names.is_empty()
    if taken is some(email) {
      expect email.contains(address)
        and email.lines().filter(line => line.starts_with("- ")) == names
    }

    expect becomes_true(10s, () => job_count() == 0)
  })
}

test "a search that's moved during a try isn't shown with its old point's distance as its own" {
  with_email_due(entry: harbor_at("45.6", "-123"), near: "CN85", (ann, _) => {
    accept_recipient()
    _ = ann.patch("/searches/1", `{"near":"CN84"}`)
    expect take_email() is none

    wait(2s)
    move_clock(5m)
    accept_recipient()
    expect take_email() is some(email) and email.contains("- Home (6.9 mi, from its earlier point)")
  })
}

type Mishap = refused | deferred | still_deferred_after_a_week | hung_up | server_killed

test "each way of not sending an email is logged, without the member's address" {
  mishap = each(Mishap.all)
  with_email_due((ann, since) => {
    accept_recipient()
    expect read_email().ends_with("\r\n.\r\n")
    match mishap {
      :refused => say(["552 5.3.4 too large for <ann@example.com>"])
      :deferred => say(["451 4.3.0 <ann@example.com> try later"])
      :still_deferred_after_a_week => {
        move_clock(7 * 24h)
        say(["451 4.3.0 <ann@example.com> try later"])
      }
      :hung_up => {}
      :server_killed => {
        kill()
        scenarios.start([])
      }
    }

    close("relay")
    (delivery, logged) = match mishap {
      :refused => ("failed", ["552", "has failed"][..])
      :deferred => ("waiting", ["451"][..])
      :still_deferred_after_a_week => ("failed", ["451", "has failed"][..])
      :hung_up | :server_killed => ("unconfirmed", ["is unconfirmed"][..])
    }

    wait(30s)
    expect ann.get("/alerts").text_at("items.0.delivery") == delivery
    lines = since.log_lines().filter(line => line.contains("member 2 about change 1"))
    for words in logged { expect lines.any(line => line.contains(words)) }
    expect not since.was_logged("ann@example.com")
  })
}

test "a relay that quotes the email as it refuses it doesn't get a distance into the log" {
  code = each("451", "554")
  with_email_due(entry: harbor_at("-45.5", "57"), near: "CN85", (ann, since) => {
    accept_recipient()
    expect read_email().contains("- Home (12436.9 mi)")
    say(["{code} 12436.9 mi looks like spam: - Home (12436.9 mi)"])
    close("relay")
    wait(30s)
    expect since.was_logged(code) and not since.was_logged("12436.9")
  })
}
