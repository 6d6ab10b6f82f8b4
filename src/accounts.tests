import json
import server/scenarios { anonymous }
import ./helpers {
  add_member, admin, admin_token, send_sql, with_old_database, with_server, with_token,
}

with scenarios

test "only staff hand out tokens, and a new token ends the last one" {
  with_server(() => {
    ann = add_member("ann")
    expect ann.get("/repeaters").status() == 200 and anonymous().get("/repeaters").status() == 401
    expect ann.post("/accounts/2/token", "").status() == 403
    expect admin().post("/accounts/2/token", "").status() == 201
    expect ann.get("/repeaters").status() == 401
  })
}

test "only staff see and change members' addresses" {
  with_server(() => {
    ann = add_member("ann")
    expect ann.get("/accounts").status() == 403
    expect ann.post("/accounts", `{"name":"eve","email":"eve@example.com","role":"staff"}`).status()
      == 403
    expect ann.put("/accounts/2/email", `{"email":"eve@example.com"}`).status() == 403
    expect admin().get("/accounts").text_at("items.1.email") == "ann@example.com"

    expect admin().put("/accounts/2/email", `{"email":"a@example.org, b@example.org"}`).status()
      == 400
    expect admin().put("/accounts/2/email", `{"email":"ann@example.org"}`).status() == 204
    expect admin().get("/accounts").text_at("items.1.email") == "ann@example.org"
  })
}

test "staff can remove any member but the admin" {
  with_server(() => {
    ann = add_member("ann")
    expect ann.delete("/accounts/2").status() == 403
    expect admin().delete("/accounts/1").status() == 409
    expect admin().delete("/accounts/2").status() == 204
    expect ann.get("/repeaters").status() == 401
  })
}

test "staff can't give themselves a token for the admin" {
  with_server(() => {
    _ = admin().post("/accounts", `{"name":"eve","email":"eve@example.com","role":"staff"}`)
    eve = with_token("eve", admin().post("/accounts/2/token", "").text_at("token"))
    asked = eve.post("/accounts/1/token", "")
    expect asked.status() == 409 and asked.text_at("code") == "is_admin"
  })
}

test "each request for a token makes a new one, which outlasts the staff who made it" {
  with_server(() => {
    ann = add_member("ann")
    sam = add_member("sam", role: "staff").with_header("idempotency-key", "k")
    tokens = List.filled_by(2, _ => sam.post("/accounts/2/token", "").text_at("token"))
    expect tokens[0] != tokens[1]

    expect admin().delete("/accounts/3").status() == 204
    expect ann.get("/searches").status() == 401
    expect tokens.map(token => with_token("ann", token).get("/searches").status()) == [401, 200]

    expect admin().post("/accounts/3/token", "").status() == 404
    expect admin().put("/accounts/3/email", `{"email":"sam@example.org"}`).status() == 404
    expect admin().delete("/accounts/3").status() == 404
  })
}

// These are the migrations before "add_admin_token_check".
const old_step_count = 11

test "an upgrade ends a token that was stored for the admin, and the database takes no other" {
  inserts: Sql = """
    update account set token_hash = sha256('kept by eve');
    insert into account (name, role, token_hash) values ('ann', 'member', sha256('given to ann'))
    """
  with_old_database(old_step_count, [inserts], () => {
    expect with_token("eve", "kept by eve").get("/band-plan").status() == 401
    expect with_token("ann", "given to ann").get("/band-plan").status() == 200
    expect send_sql("update account set token_hash = sha256('another') where id = 1") fails _
  })
}

// Their ids are 1, 2 and 3.
type Holder = admin | staff | member
type KeyChange = ask_for_token(Holder) | remove(Holder) | change_admin_setting
type KeyChanges = List<KeyChange> where it.size <= 6

test "only an account's latest token works, and none once it's removed" (changes: KeyChanges) {
  set_time_limit(5m)
  with_server(() => {
    for role in ["staff", "member"] {
      account = json.object().put("name", role).put("email", "{role}@example.com").put("role", role)
      expect admin().post("/accounts", account.finish()).status() == 201
    }

    var setting: Text = admin_token, given: List<Text> = [admin_token]
    var latest = Map<Holder, Text>.of_pairs([(:admin, admin_token)])
    for at, change in changes {
      staff = with_token("admin", setting)
      match change {
        :ask_for_token(holder) => {
          reply = staff.post("/accounts/{Int(holder) + 1}/token", "")
          if reply.status() == 201 {
            latest[holder] = reply.text_at("token")
            given.push(reply.text_at("token"))
          }
        }
        :remove(holder) => if staff.delete("/accounts/{Int(holder) + 1}").status() == 204 {
          _ = latest.swap_remove(holder)
        }
        :change_admin_setting => {
          setting = "{admin_token}-{at}"
          scenarios.start(["ADMIN_TOKEN={setting}"])
          latest[:admin] = setting
          given.push(setting)
        }
      }

      for token in given {
        expect with_token("holder", token).get("/band-plan").status()
          == if latest.values().has(token) { 200 } else { 401 }
      }
    }
  })
}
