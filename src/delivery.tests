import server/scenarios {
  Checkpoint, becomes_true, checkpoint, kill, last_as_reply, mail_relay_address, move_clock,
  set_peer, wait,
}
import server/test_db
import ./helpers {
  add_member, admin, ends_as, harbor, job_count, mount_tom, save_search, search_lines, send_sql,
  with_relay, with_server,
}

with scenarios

fn subjects(since: Checkpoint, address: Str) -> List<Text> {
  since.outgoing_calls("MAIL {address}").map(call => call.header("subject"))
}

test "a member gets one email when an entry is added, changed or taken off the air" {
  with_server(() => {
    (ann, bo, since) = (add_member("ann"), add_member("bo"), checkpoint())
    _ = save_search(ann, `band = "70cm" and mode = "dmr" and county in ("North", "Coast")`, "DMR")
    _ = save_search(ann, `status = "on_air" and county = "Coast"`, "By the sea")
    _ = save_search(bo, `band = "6m"`, "Six")

    _ = bo.post("/repeaters", harbor)
    _ = bo.post("/repeaters", mount_tom)
    for patch in [`{"tone":"CC1"}`, `{"status":"off_air"}`] {
      wait(3s)
      _ = bo.patch("/repeaters/1", patch)
    }

    wait(30s)
    expect subjects(since, "ann@example.com") == [
      "Repeater added: 442.100 MHz at Harbor Light",
      "Repeater changed: 442.100 MHz at Harbor Light",
      "Repeater taken off the air: 442.100 MHz at Harbor Light",
    ]
    expect since.outgoing_calls("MAIL").size == 3
    expect last_as_reply(since.outgoing_calls("MAIL")).body
        .lines()
        .filter(line => line.starts_with("- "))
      == ["- DMR", "- By the sea"]
    expect ann.get("/alerts").text_at("items.0.delivery") == "sent"
  })
}

test "two members who share an address each get their own email" {
  with_server(() => {
    (ann, bob, since) = (add_member("ann"), add_member("bob"), checkpoint())
    for id in [2, 3] {
      expect admin().put("/accounts/{id}/email", `{"email":"family@example.com"}`).status() == 204
    }

    _ = save_search(ann, "true", "Hers")
    _ = save_search(bob, "true", "His")
    _ = bob.post("/repeaters", harbor)
    wait(3s)
    expect search_lines(since, "family").sorted() == ["- Hers", "- His"]
  })
}

test "the longest location, in any script, can be sent" {
  location =
    each("x", "📡", "=?").repeat(100).repeat(2).char_list()[..200].map(char => "{char}").join("")
  with_server(() => {
    (ann, since) = (add_member("ann"), checkpoint())
    _ = save_search(ann, "true", name: location)
    _ = ann.post("/repeaters", mount_tom.replace("Mount Tom", location))
    expect ends_as(ann, "sent")
    expect subjects(since, "ann@example.com") == ["Repeater added: 146.940 MHz at {location}"]
  })
}

test "an email waits out the relay's outage, and goes to the member's address by then" {
  with_server(() => {
    (ann, since) = (add_member("ann"), checkpoint())
    _ = save_search(ann, "true")
    set_peer("smtp", :down)
    expect ann.post("/repeaters", mount_tom).status() == 201
    wait(20s)
    expect ann.get("/alerts").text_at("items.0.delivery") == "waiting"

    _ = admin().put("/accounts/2/email", `{"email":"ann@example.org"}`)
    set_peer("smtp", :ok)
    expect ends_as(ann, "sent")
    expect subjects(since, "ann@example.org").size == 1 and since.outgoing_calls("MAIL").size == 1
  })
}

test "an email that's waiting isn't sent once its searches or its member are gone" {
  with_server(() => {
    (ann, bo, cy, since) = (add_member("ann"), add_member("bo"), add_member("cy"), checkpoint())
    for member in [ann, bo, cy, cy] { _ = save_search(member, "true") }
    set_peer("smtp", :down)
    _ = ann.post("/repeaters", mount_tom)
    wait(3s)

    expect ann.delete("/searches/1").status() == 204
    expect admin().delete("/accounts/3").status() == 204
    expect cy.delete("/searches/3").status() == 204
    set_peer("smtp", :ok)
    expect ends_as(ann, "canceled") and ends_as(cy, "sent")
    wait(30s)
    expect subjects(since, "cy@example.com").size == 1 and since.outgoing_calls("MAIL").size == 1
  })
}

test "the server can log in to its relay" {
  relay = mail_relay_address("smtp")
  with_relay(relay, is_local: false, () => {
    kill()
    scenarios.start(["SMTP_LOGIN=alerts:secret@{relay.cut(':').0}"])
    ann = add_member("ann")
    _ = save_search(ann, "true")
    _ = ann.post("/repeaters", mount_tom)
    expect ends_as(ann, "sent")
  })
}

test "an email is given up after a week" {
  with_server(() => {
    ann = add_member("ann")
    _ = save_search(ann, "true")
    set_peer("smtp", :down)
    _ = ann.post("/repeaters", mount_tom)
    wait(3s)
    move_clock(6 * 24h)
    wait(1m)
    expect ann.get("/alerts").text_at("items.0.delivery") == "waiting"
    move_clock(24h)
    expect ends_as(ann, "failed")
  })
}

test "an email that the relay defers is sent later, and one that it refuses isn't" {
  (status, delivery, count) = each((451, "sent", 1), (550, "failed", 0))
  with_server(() => {
    (ann, since) = (add_member("ann"), checkpoint())
    _ = save_search(ann, "true")
    set_peer("smtp", :status(status))
    _ = ann.post("/repeaters", mount_tom)
    wait(5s)

    set_peer("smtp", :ok)
    move_clock(5m)
    expect ends_as(ann, delivery) and since.outgoing_calls("MAIL").size == count
  })
}

test "an email isn't completed until its mark has been saved" {
  with_server(() => {
    (ann, since) = (add_member("ann"), checkpoint())
    _ = save_search(ann, "true")
    send_sql("alter table alert add constraint stalled check (mark is null)")
    _ = ann.post("/repeaters", mount_tom)
    wait(10s)
    expect since.outgoing_calls("MAIL").is_empty()

    send_sql("alter table alert drop constraint stalled")
    move_clock(5m)
    expect ends_as(ann, "sent") and since.outgoing_calls("MAIL").size == 1
  })
}

test "an email that the relay may have taken is never sent again" {
  is_killed = each(false, true)
  with_server(() => {
    (ann, since) = (add_member("ann"), checkpoint())
    _ = save_search(ann, "true")
    set_peer("smtp", if is_killed { :stall } else { :drop })
    _ = ann.post("/repeaters", mount_tom)
    expect becomes_true(10s, () => since.outgoing_calls("MAIL").size == 1)
    set_peer("smtp", :ok)
    if is_killed {
      kill()
      scenarios.start([])
    }

    expect becomes_true(2m, () => job_count() == 0)
    expect since.outgoing_calls("MAIL").size == 1
    expect ann.get("/alerts").text_at("items.0.delivery") == "unconfirmed"
  })
}

test "of three tries at the same time, only one completes its email" {
  with_server(() => {
    (ann, since) = (add_member("ann"), checkpoint())
    _ = ann.post("/repeaters", mount_tom)
    _ = save_search(ann, "true")
    send_sql("insert into alert (member_id, change_id, search_ids) values (2, 1, array[1])")
    with db.Pool = db.new_pool(), Db = test_db.of_scene() {
      db.transaction(tx => for _ in 0..3 { start(edit tx, member_id: 2, change_id: 1) })
    }

    simulate(only: [], () => wait(2s))

    // The other two got as far as asking for the mark, and so have put off their jobs.
    expect job_count() == 2
    move_clock(5m)
    expect becomes_true(1m, () => job_count() == 0)
    expect ends_as(ann, "sent") and since.outgoing_calls("MAIL").size == 1
  })
}

test "an alert outlasts a kill, before or after its email was first tried" {
  was_tried = each(false, true)
  with_server(() => {
    (ann, since) = (add_member("ann"), checkpoint())
    _ = save_search(ann, "true")
    if was_tried { set_peer("smtp", :down) }
    _ = ann.post("/repeaters", mount_tom)
    if was_tried { wait(5s) }
    kill()
    set_peer("smtp", :ok)
    scenarios.start([])
    expect ends_as(ann, "sent") and since.outgoing_calls("MAIL").size == 1
  })
}

test "an email that the relay refuses is logged, with the relay's reason" {
  with_server(() => {
    (ann, since) = (add_member("ann"), checkpoint())
    _ = save_search(ann, "true")
    set_peer("smtp", :status(550))
    _ = ann.post("/repeaters", mount_tom)
    expect ends_as(ann, "failed")
    expect since.log_lines().any(line => line.contains("member 2") and line.contains("550"))
  })
}
