import server/scenarios
import ./helpers { add_member, send_sql, with_server }

with scenarios

test "the database only stores an input that is the output plus the offset" {
  with_server(() => {
    send_sql("""
      insert into repeater (output_hz, input_hz, offset_hz, split, location, county, mode, status)
      values (146940000, 146340000, -600000, false, 'Mount Tom', 'North', 'fm', 'on_air')
      """)
    expect send_sql("update repeater set offset_hz = 600000") fails _
    expect add_member("ann").get("/repeaters").int_at("items.0.offset_hz") == -600_000
  })
}

test "members can read the band plan" {
  with_server(() => {
    expect add_member("ann").get("/band-plan").json_at("6")
      == `{"band":"2m","low_hz":147000000,"high_hz":147390000,"offset_hz":600000}`
  })
}
