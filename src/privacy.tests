// Each of these runs twice, with and without one of Ann's secrets. Bo and a stranger then try every
// route, and have to be sent the same bytes both times.
import server/scenarios { anonymous, checkpoint, set_peer, wait }
import server/two_worlds
import ./helpers {
  add_member, admin, edit_search, harbor, harbor_at, listing_near, mount_tom, save_search,
  with_relay, with_server,
}

with scenarios

const other_reads: List<Text> = [
  "/searches?limit=1",
  "/alerts?limit=1",
  "/searches/1/repeaters",
  "/searches/2/repeaters",
]

test "nobody else can tell what a member searches for, or which alerts they got" {
  set_time_limit(5m)
  two_worlds.run(with_server, worlds => {
    (ann, bo) = (add_member("ann"), add_member("bo"))
    _ = worlds.secretly_either(
      owner: ann,
      outsiders: [bo, anonymous()],
      () => save_search(ann, `county = "North"`, name: "Home"),
      () => save_search(ann, `mode = "dmr" or split`, name: "Digital"),
    )

    _ = save_search(bo, "true", name: "Home")
    for body in [mount_tom, harbor] { _ = bo.post("/repeaters", body) }
    wait(5s)
    worlds.also_get(other_reads)
  })
}

test "nobody else can tell that a member has a search, except by the id of their own next one" {
  set_time_limit(5m)
  two_worlds.run(with_server, except: ["POST /searches"], worlds => {
    (ann, bo) = (add_member("ann"), add_member("bo"))
    _ = save_search(bo, "true")
    _ = worlds.secretly(owner: ann, outsiders: [bo, anonymous()], () => save_search(ann, "true"))

    for body in [mount_tom, harbor] { _ = bo.post("/repeaters", body) }
    wait(5s)
    worlds.also_get(other_reads)
  })
}

test "nobody else can tell where a member's point is" {
  set_time_limit(5m)
  two_worlds.run(with_server, worlds => {
    (ann, bo) = (add_member("ann"), add_member("bo"))
    _ = worlds.secretly_either(
      owner: ann,
      outsiders: [bo, anonymous()],
      () => save_search(ann, "distance_mi <= 30", near: "CN85"),
      () => save_search(ann, "distance_mi <= 30", near: "41.7, -72.7"),
    )

    _ = save_search(bo, "true", near: "46,-123")
    _ = bo.post("/repeaters", harbor_at("45.6", "-123"))
    wait(5s)
    worlds.also_get(other_reads)
  })
}

// Those don't look at emails or the log.
test "a point only goes to the database, and a distance from it only in its own member's email" {
  with_server(() => {
    (ann, bo, since) = (add_member("ann"), add_member("bo"), checkpoint())
    for near in ["cn85Qx", "41.714775, -72.72726"] {
      for filter in ["true", "distance_mi <", "distance_mi = true", "power = 1"] {
        _ = save_search(ann, filter, near: near)
        _ = ann.get(listing_near(near, filter, sort: "distance_mi"))
      }

      expect save_search(ann, "true", near: "{near}x").status() == 400
      expect ann.get(listing_near("{near}x")).status() == 400
      expect edit_search(ann, "\{\"near\":\"{near}x\"}").status() == 400
      expect edit_search(bo, "\{\"near\":\"{near}\"}").status() == 404
    }

    for body in [`{"near":"41.714775, -72.72726"}`, `{"near":"cn85Qx"}`] {
      expect edit_search(ann, body).status() == 200
    }

    _ = save_search(bo, "true", near: "0,0")
    set_peer("smtp", :status(550))
    _ = bo.post("/repeaters", harbor_at("10", "20"))
    wait(3s)
    set_peer("smtp", :ok)
    expect admin().post("/alerts/retry", "").int_at("retried") == 2
    wait(3s)

    distances = [1, 2].map(id => ann.get("/searches/{id}/repeaters").json_at("items.0.distance_mi"))
    set_peer("sql", :down)
    expect ann.get(listing_near("cn85Qx")).status() == 503
    expect save_search(ann, "true", near: "41.714775, -72.72726").status() == 503
    expect edit_search(ann, `{"near":"cn85Qx"}`).status() == 503
    wait(5s)

    for text in ["cn85Qx", "CN85QX", "45.979167", "122.625", "41.714775", "72.72726"] {
      expect (text, since.places_reached(text).filter(place => place != :peer("sql"))) == (text, [])
    }

    for text in distances {
      expect since.places_reached(text) == [:mail("ann@example.com")]
    }
  })
}

test "an email that's printed to the log, and isn't sent, has no distances" {
  with_relay("log", is_local: each(false, true), () => {
    (ann, since) = (add_member("ann"), checkpoint())
    _ = save_search(ann, "distance_mi > 30", near: "CN85")
    _ = ann.post("/repeaters", harbor_at("-45.5", "57"))
    wait(3s)
    expect since.was_logged("- Home") and not since.was_logged("12436.9")
  })
}

test "nobody but staff can tell a member's address" {
  set_time_limit(5m)
  two_worlds.run(with_server, worlds => {
    (ann, bo) = (add_member("ann"), add_member("bo"))
    for member in [ann, bo] { _ = save_search(member, "true") }
    _ = worlds.secretly(owner: admin(), outsiders: [bo, anonymous()], () => {
      admin().put("/accounts/2/email", `{"email":"ann@example.org"}`)
    })

    _ = ann.post("/repeaters", mount_tom)
    wait(5s)
    worlds.also_get(other_reads)
  })
}
