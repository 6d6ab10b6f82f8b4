import server/scenarios { anonymous }
import ./helpers { add_member, admin, with_server, with_token }

with scenarios

test "only staff hand out tokens, and a new token ends the last one" {
  with_server(() => {
    ann = add_member("ann")
    expect ann.get("/repeaters").status() == 200 and anonymous().get("/repeaters").status() == 401
    expect ann.post("/accounts/2/token", "").status() == 403
    expect admin().post("/accounts/2/token", "").status() == 201
    expect ann.get("/repeaters").status() == 401
  })
}

test "only staff see and change members' addresses" {
  with_server(() => {
    ann = add_member("ann")
    expect ann.get("/accounts").status() == 403
    expect ann.post("/accounts", `{"name":"eve","email":"eve@example.com","role":"staff"}`).status()
      == 403
    expect ann.put("/accounts/2/email", `{"email":"eve@example.com"}`).status() == 403
    expect admin().get("/accounts").text_at("items.1.email") == "ann@example.com"

    expect admin().put("/accounts/2/email", `{"email":"a@example.org, b@example.org"}`).status()
      == 400
    expect admin().put("/accounts/2/email", `{"email":"ann@example.org"}`).status() == 204
    expect admin().get("/accounts").text_at("items.1.email") == "ann@example.org"
  })
}

test "staff can remove any member but the admin" {
  with_server(() => {
    ann = add_member("ann")
    expect ann.delete("/accounts/2").status() == 403
    expect admin().delete("/accounts/1").status() == 409
    expect admin().delete("/accounts/2").status() == 204
    expect ann.get("/repeaters").status() == 401
  })
}

test "staff can't give themselves a token for the admin" {
  with_server(() => {
    _ = admin().post("/accounts", `{"name":"eve","email":"eve@example.com","role":"staff"}`)
    eve = with_token("eve", admin().post("/accounts/2/token", "").text_at("token"))
    asked = eve.post("/accounts/1/token", "")
    expect asked.status() == 409 and asked.text_at("code") == "is_admin"
  })
}
