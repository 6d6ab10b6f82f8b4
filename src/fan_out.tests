import server/db { Db }
import server/scenarios { checkpoint, wait }
import server/test_db
import ./helpers { add_member, admin, mount_tom, save_search, send_sql, with_server }

with scenarios

// This takes the job's two steps by hand, so that Ann can be removed between them.
test "removing a member who has just been chosen doesn't cost the others their alert" {
  with_server(() => {
    (ann, bo, since) = (add_member("ann"), add_member("bo"), checkpoint())
    _ = bo.post("/repeaters", mount_tom)
    wait(3s)
    for member in [ann, bo] { _ = save_search(member, "true") }
    send_sql("update repeater_change set last_search_id = 2")

    batch = Batch { change_id: 1, after_member_id: 0 }
    with db.Pool = db.new_pool(), Db = test_db.of_scene() {
      stale = find(batch)
      expect stale.members.keys() == [2, 3] and admin().delete("/accounts/2").status() == 204
      expect db.transaction(tx => save("1", edit tx, batch, stale)) fails _

      fresh = find(batch)
      db.transaction(tx => save("1", edit tx, batch, fresh))
    }

    wait(3s)
    expect since.outgoing_calls("MAIL bo@example.com").size == 1
    expect since.outgoing_calls("MAIL").size == 1
  })
}
