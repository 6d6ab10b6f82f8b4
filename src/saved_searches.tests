import tasks
import server/scenarios
import ./helpers { add_member, admin, harbor, mount_tom, save_search, send_sql, with_server }

with scenarios

test "a saved search runs over the directory, until it's deleted" {
  with_server(() => {
    ann = add_member("ann")
    filter = `band = "70cm" and mode = "dmr" and county in ("North", "Coast")`
    expect save_search(ann, filter).status() == 201
    expect ann.get("/searches").text_at("items.0.filter") == filter

    for body in [mount_tom, harbor] { _ = ann.post("/repeaters", body) }
    found = ann.get("/searches/1/repeaters")
    expect found.int_at("items.size") == 1 and found.text_at("items.0.location") == "Harbor Light"

    expect ann.delete("/searches/1").status() == 204
    expect ann.get("/searches/1/repeaters").status() == 404
  })
}

test "a search that names an unknown field, or that can't be run, isn't saved" {
  with_server(() => {
    ann = add_member("ann")
    unknown = save_search(ann, `band = "2m" or power > 50`)
    expect unknown.status() == 400 and unknown.text_at("code") == "unknown_field"
    expect unknown.text_at("field") == "power"

    for filter in [
      "",
      " ",
      `band = "2m`,
      `band = $mine`,
      `split = 1`,
      `false and output_hz contains "4"`,
      `mode in ("fm", 1)`,
      `1 = "1"`,
      `band.any()`,
      "county = \"a\0b\"",
      "(".repeat(900) + "split" + ")".repeat(900),
    ] {
      expect save_search(ann, filter).status() == 400
    }

    expect ann.get("/searches").int_at("items.size") == 0
  })
}

test "a member can't see, run or delete another's search" {
  with_server(() => {
    (ann, bo) = (add_member("ann"), add_member("bo"))
    _ = save_search(ann, "split")
    expect bo.get("/searches").int_at("items.size") == 0
    expect bo.get("/searches/1/repeaters").status() == 404
    expect bo.delete("/searches/1").status() == 404
    expect ann.get("/searches").int_at("items.size") == 1
  })
}

test "the admin needs an address before saving a search" {
  with_server(() => {
    expect save_search(admin(), "split").text_at("code") == "no_email"
    _ = admin().put("/accounts/1/email", `{"email":"admin@example.com"}`)
    expect save_search(admin(), "split").status() == 201
  })
}

test "of two searches saved at once, only one gets a member's last place" {
  with_server(() => {
    ann = add_member("ann")
    send_sql("""
      insert into saved_search (member_id, name, filter)
      select 2, 'Splits', 'split' from generate_series(1, 99)
      """)
    expect tasks.map_index(2, _ => save_search(ann, "split").status()).sorted() == [201, 409]
    expect save_search(add_member("bo"), "split").status() == 201
  })
}
