import server/scenarios
import ./helpers { add_member, mount_tom, send_sql, with_server }

with scenarios

test "the database only stores an input that is the output plus the offset" {
  with_server(() => {
    send_sql("""
      insert into repeater (output_hz, input_hz, offset_hz, split, location, county, mode, status)
      values (146940000, 146340000, -600000, false, 'Mount Tom', 'North', 'fm', 'on_air')
      """)
    expect send_sql("update repeater set offset_hz = 600000") fails _
    expect add_member("ann").get("/repeaters").int_at("items.0.offset_hz") == -600_000
  })
}

test "members can read the band plan" {
  with_server(() => {
    expect add_member("ann").get("/band-plan").json_at("6")
      == `{"band":"2m","low_hz":147000000,"high_hz":147390000,"offset_hz":600000}`
  })
}

test "an entry is stored with its input and its band, for every member to see" {
  with_server(() => {
    added = add_member("ann").post("/repeaters", mount_tom)
    expect added.status() == 201
    expect added.body
      == `{"id":1,"band":"2m","output_hz":146940000,"input_hz":146340000,`
        + `"offset_hz":-600000,"split":false,"tone":"88.5","location":"Mount Tom","county":"North",`
        + `"mode":"fm","status":"on_air"}`

    bo = add_member("bo")
    expect bo.get("/repeaters/1").body == added.body and bo.get("/repeaters/2").status() == 404
  })
}

test "an entry that breaks the band plan is refused, unless it's marked split" {
  with_server(() => {
    ann = add_member("ann")
    refused = ann.post("/repeaters", mount_tom.replace("-600000", "600000"))
    expect refused.status() == 422 and refused.text_at("code") == "nonstandard_offset"
    expect refused.contains("-600000 Hz")
    expect ann.post("/repeaters", mount_tom.replace("146940", "146520")).text_at("code")
      == "no_segment"
    expect ann.post("/repeaters", mount_tom.replace("-600000", `-146940000,"split":true`))
        .text_at("code")
      == "impossible_input"
    expect ann.get("/repeaters").int_at("items.size") == 0

    split = ann.post("/repeaters", mount_tom.replace("-600000", `600000,"split":true`))
    expect split.int_at("input_hz") == 147_540_000
  })
}

test "a malformed entry gets 400" {
  with_server(() => {
    ann = add_member("ann")
    for (good, bad) in [
      ("146940000", "146.94"),
      ("146940000", "9223372036854775807"),
      ("-600000", `-600000,"input_hz":1`),
      (`"fm"`, `"smoke"`),
      ("Mount Tom", `Tom\r\nBcc: eve@example.com`),
    ] {
      expect ann.post("/repeaters", mount_tom.replace(good, bad)).status() == 400
    }
  })
}
