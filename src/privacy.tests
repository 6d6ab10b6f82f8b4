// Each of these runs twice, with and without one of Ann's secrets. Bo and a stranger then try every
// route, and have to be sent the same bytes both times.
import server/scenarios { anonymous, wait }
import server/two_worlds
import ./helpers { add_member, admin, harbor, mount_tom, save_search, with_server }

with scenarios

const other_reads: List<Text> = [
  "/searches?limit=1",
  "/alerts?limit=1",
  "/searches/1/repeaters",
  "/searches/2/repeaters",
]

test "nobody else can tell what a member searches for, or which alerts they got" {
  set_time_limit(5m)
  two_worlds.run(with_server, worlds => {
    (ann, bo) = (add_member("ann"), add_member("bo"))
    _ = worlds.secretly_either(
      owner: ann,
      outsiders: [bo, anonymous()],
      () => save_search(ann, `county = "North"`, name: "Home"),
      () => save_search(ann, `mode = "dmr" or split`, name: "Digital"),
    )

    _ = save_search(bo, "true", name: "Home")
    for body in [mount_tom, harbor] { _ = bo.post("/repeaters", body) }
    wait(5s)
    worlds.also_get(other_reads)
  })
}

test "nobody else can tell that a member has a search, except by the id of their own next one" {
  set_time_limit(5m)
  two_worlds.run(with_server, except: ["POST /searches"], worlds => {
    (ann, bo) = (add_member("ann"), add_member("bo"))
    _ = save_search(bo, "true")
    _ = worlds.secretly(owner: ann, outsiders: [bo, anonymous()], () => save_search(ann, "true"))

    for body in [mount_tom, harbor] { _ = bo.post("/repeaters", body) }
    wait(5s)
    worlds.also_get(other_reads)
  })
}

test "nobody but staff can tell a member's address" {
  set_time_limit(5m)
  two_worlds.run(with_server, worlds => {
    (ann, bo) = (add_member("ann"), add_member("bo"))
    for member in [ann, bo] { _ = save_search(member, "true") }
    _ = worlds.secretly(owner: admin(), outsiders: [bo, anonymous()], () => {
      admin().put("/accounts/2/email", `{"email":"ann@example.org"}`)
    })

    _ = ann.post("/repeaters", mount_tom)
    wait(5s)
    worlds.also_get(other_reads)
  })
}
