import server/scenarios { anonymous }
import ./helpers { add_member, admin, with_server }

with scenarios

test "only staff hand out tokens, and a new token ends the last one" {
  with_server(() => {
    ann = add_member("ann")
    expect ann.get("/repeaters").status() == 200 and anonymous().get("/repeaters").status() == 401
    expect ann.post("/accounts/2/token", "").status() == 403
    expect admin().post("/accounts/2/token", "").status() == 201
    expect ann.get("/repeaters").status() == 401
  })
}
