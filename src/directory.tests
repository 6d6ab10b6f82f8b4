// Adding and editing entries. listing.tests has searches of them.
import tasks
import server/scenarios { checkpoint, wait }
import server/test_db
import ./band_plan { Segment }
import ./helpers {
  add_member, harbor, harbor_with, ids_in, listing, mount_tom, save_search, send_sql, with_server,
}

with scenarios

test "the database only stores an input that is the output plus the offset" {
  with_server(() => {
    send_sql("""
      insert into repeater (output_hz, input_hz, offset_hz, split, location, county, mode, status)
      values (146940000, 146340000, -600000, false, 'Mount Tom', 'North', 'fm', 'on_air')
      """)
    expect send_sql("update repeater set offset_hz = 600000") fails _
    expect add_member("ann").get("/repeaters").int_at("items.0.offset_hz") == -600_000
  })
}

fn database_takes(output_hz: Int, offset_hz: Int, split: Bool) -> Bool {
  send_sql("""
    insert into repeater (output_hz, input_hz, offset_hz, split, location, county, mode, status)
    values ({output_hz}, {output_hz + offset_hz}, {offset_hz}, {split}, 'Hill', 'North', 'fm', 'on_air')
    """) catch e {
    expect e.cause == :constraint("offset_is_standard_or_split")
    return false
  }

  true
}

test "the database only stores a nonstandard offset if it's marked split" {
  with_server(() => {
    for segment in Segment.all {
      standard = segment.offset_hz
      for output_hz in [segment.low_hz, segment.high_hz] {
        expect database_takes(output_hz, standard, split: false)
        expect database_takes(output_hz, -standard, split: true)
        for offset_hz in [standard - 1, standard + 1, -standard] {
          expect not database_takes(output_hz, offset_hz, split: false)
        }
      }

      for output_hz in [segment.low_hz - 1, segment.high_hz + 1] {
        expect not database_takes(output_hz, standard, split: false)
        expect database_takes(output_hz, standard, split: true)
      }
    }

    expect send_sql("update repeater set split = false") fails _

    // It has no other segments.
    [[some(definition)]] = test_db.rows("""
      select pg_get_constraintdef(oid) from pg_constraint where conname = 'offset_is_standard_or_split'
      """)
      else panic("there's no such constraint")
    expect definition.count("WHEN") == Segment.all.size
  })
}

test "an entry at either end of any segment is accepted" {
  with_server(() => {
    ann = add_member("ann")
    for segment in Segment.all {
      for output_hz in [segment.low_hz, segment.high_hz] {
        body =
          mount_tom.replace("146940000", "{output_hz}").replace("-600000", "{segment.offset_hz}")
        stored = ann.get("/repeaters/{ann.post("/repeaters", body).int_at("id")}")
        expect stored.int_at("input_hz") == output_hz + segment.offset_hz
        expect stored.text_at("band") == segment.band.title
      }
    }
  })
}

test "members can read the band plan" {
  with_server(() => {
    expect add_member("ann").get("/band-plan").json_at("6")
      == `{"band":"2m","low_hz":147000000,"high_hz":147390000,"offset_hz":600000}`
  })
}

test "an entry is stored with its input and its band, for every member to see" {
  with_server(() => {
    added = add_member("ann").post("/repeaters", mount_tom)
    expect added.status() == 201
    expect added.body
      == `{"id":1,"band":"2m","output_hz":146940000,"input_hz":146340000,`
        + `"offset_hz":-600000,"split":false,"tone":"88.5","location":"Mount Tom","county":"North",`
        + `"mode":"fm","status":"on_air","callsign":null,"latitude":null,"longitude":null}`

    bo = add_member("bo")
    expect bo.get("/repeaters/1").body == added.body and bo.get("/repeaters/2").status() == 404
  })
}

test "an entry that breaks the band plan is refused, unless it's marked split" {
  with_server(() => {
    ann = add_member("ann")
    refused = ann.post("/repeaters", mount_tom.replace("-600000", "600000"))
    expect refused.status() == 422 and refused.text_at("code") == "nonstandard_offset"
    expect refused.contains("-600000 Hz")
    expect ann.post("/repeaters", mount_tom.replace("146940", "146520")).text_at("code")
      == "no_segment"
    expect ann.post("/repeaters", mount_tom.replace("-600000", `-146940000,"split":true`))
        .text_at("code")
      == "impossible_input"
    expect ann.get("/repeaters").int_at("items.size") == 0

    split = ann.post("/repeaters", mount_tom.replace("-600000", `600000,"split":true`))
    expect split.int_at("input_hz") == 147_540_000
  })
}

fn split_entry(output_hz: Int, offset_hz: Int) -> Text {
  harbor.replace(
    `442100000,"offset_hz":5000000`,
    "{output_hz},\"offset_hz\":{offset_hz},\"split\":true",
  )
}

fn says_hertz(reply: scenarios.Reply) -> Bool {
  reply.status() == 422 and reply.contains("frequencies are in hertz")
}

test "an output or an input below 28 MHz is refused, even for a split" {
  with_server(() => {
    ann = add_member("ann")
    expect says_hertz(ann.post("/repeaters", split_entry(442_100, 5_000)))
    expect says_hertz(ann.post("/repeaters", split_entry(27_999_999, 1)))
    expect says_hertz(ann.post("/repeaters", split_entry(29_000_000, -1_000_001)))
    expect ann.get("/repeaters").int_at("items.size") == 0

    expect ann.post("/repeaters", split_entry(29_000_000, -1_000_000)).status() == 201
    expect says_hertz(ann.patch("/repeaters/1", `{"output_hz":28999999}`))
    expect ann.patch("/repeaters/1", `{"output_hz":28000000,"offset_hz":0}`).status() == 200

    crossband = ann.post("/repeaters", split_entry(2_441_500_000, -1_188_500_000))
    expect crossband.status() == 201 and crossband.json_at("band") == "null"
  })
}

test "a low frequency that's wrong in another way too keeps that status and code" {
  with_server(() => {
    ann = add_member("ann")
    for (body, code) in [
      (harbor.replace("442100000", "442100"), "no_segment"),
      (harbor.replace("5000000", "-442000000"), "nonstandard_offset"),
      (split_entry(442_100, -5_000_000), "impossible_input"),
    ] {
      reply = ann.post("/repeaters", body)
      expect says_hertz(reply) and reply.text_at("code") == code
    }

    expect ann.post("/repeaters", split_entry(0, 5_000)).status() == 400
  })
}

test "half of a position is only the refusal if the frequencies are right" {
  with_server(() => {
    ann = add_member("ann")
    hertz = "The output or the input is below 28000000, and frequencies are in hertz."
    for (body, code, is_about_hertz) in [
      (split_entry(27_999_999, 1), "frequency_too_low", true),
      (harbor.replace("442100000", "442100"), "no_segment", true),
      (harbor.replace("5000000", "600000"), "nonstandard_offset", false),
      (copy harbor, "incomplete_position", false),
    ] {
      reply = ann.post("/repeaters", body.replace("}", `,"latitude":45}`))
      expect (reply.status(), reply.text_at("code")) == (422, code)
      expect reply.contains(hertz) == is_about_hertz
    }
  })
}

test "an entry that was stored below 28 MHz can be read, and an edit has to bring it into range" {
  with_server(() => {
    (ann, since) = (add_member("ann"), checkpoint())
    filter = `mode in ("DMR", "c4fm")`
    send_sql("insert into saved_search (member_id, name, filter) values (2, 'Old', {filter})")
    send_sql("""
      insert into repeater (output_hz, input_hz, offset_hz, split, location, county, mode, status)
      values (442100, 447100, 5000, true, 'Hill', 'North', 'dmr', 'on_air')
      """)
    stored = ann.get("/repeaters/1").body
    expect ann.get("/searches/1/repeaters").json_at("items.0") == stored

    for patch in [`{"tone":"CC1"}`, `{"status":"off_air"}`, `{"county":"north"}`] {
      expect says_hertz(ann.patch("/repeaters/1", patch))
    }

    for no_change in ["\{}", `{"output_hz":442100,"tone":null}`] {
      expect ann.patch("/repeaters/1", no_change).body == stored
    }

    expect ann.patch("/repeaters/1", `{"output_hz":442100000,"offset_hz":5000000}`).status() == 200
    wait(3s)
    expect since.outgoing_calls("MAIL ann@example.com").size == 1
    expect ann.get("/alerts").int_at("items.0.before.output_hz") == 442_100
  })
}

test "a malformed entry gets 400" {
  with_server(() => {
    ann = add_member("ann")
    for (good, bad) in [
      ("146940000", "146.94"),
      ("146940000", "9223372036854775807"),
      ("-600000", `-600000,"input_hz":1`),
      (`"fm"`, `"smoke"`),
      ("Mount Tom", `Tom\r\nBcc: eve@example.com`),
    ] {
      expect ann.post("/repeaters", mount_tom.replace(good, bad)).status() == 400
    }
  })
}

test "a callsign is stored as typed, may be shared, and is edited like any other field" {
  with_server(() => {
    (ann, since) = (add_member("ann"), checkpoint())
    for callsign in ["K7A", "w7abc/R", "w7abc/R", "VE7ABC-10/mm"] {
      id = ann.post("/repeaters", harbor_with("\"callsign\":\"{callsign}\"")).int_at("id")
      expect ann.get("/repeaters/{id}").text_at("callsign") == callsign
    }

    expect ids_in(ann.get(listing(`callsign = "W7ABC/r"`))) == [2, 3]
    _ = save_search(ann, `callsign = "k7a"`)
    expect ann.patch("/repeaters/1", `{"tone":"CC1"}`).text_at("callsign") == "K7A"
    wait(3s)
    expect ann.patch("/repeaters/1", `{"callsign":null,"latitude":null,"longitude":null}`)
        .json_at("callsign")
      == "null"
    wait(3s)
    expect since.outgoing_calls("MAIL").map(email => email.header("subject")) == [
      "Repeater changed: K7A 442.100 MHz at Harbor Light",
      "Repeater changed: 442.100 MHz at Harbor Light",
    ]
  })
}

test "any other callsign gets 400, which names the field" {
  with_server(() => {
    ann = add_member("ann")
    _ = ann.post("/repeaters", harbor)
    for bad in [
      `""`,
      `"K7"`,
      `"VE7ABC-10/mmm"`,
      `"W7 ABC"`,
      `"W7ABC "`,
      `"W7_A"`,
      `"WØABC"`,
      "1234",
    ] {
      member = "\"callsign\":{bad}"
      for reply in [
        ann.post("/repeaters", harbor_with(member)),
        ann.patch("/repeaters/1", "\{{member}}"),
      ] {
        expect (bad, reply.status(), reply.text_at("field")) == (bad, 400, "callsign")
      }
    }
  })
}

test "any member can edit an entry, and its input and band follow" {
  with_server(() => {
    (ann, bo) = (add_member("ann"), add_member("bo"))
    _ = ann.post("/repeaters", mount_tom)
    other = ann.post("/repeaters", harbor)
    moved = bo.patch("/repeaters/1", `{"output_hz":447000000,"offset_hz":-5000000,"tone":null}`)
    expect moved.body
      == `{"id":1,"band":"70cm","output_hz":447000000,"input_hz":442000000,`
        + `"offset_hz":-5000000,"split":false,"tone":null,"location":"Mount Tom","county":"North",`
        + `"mode":"fm","status":"on_air","callsign":null,"latitude":null,"longitude":null}`
    expect ann.get("/repeaters/1").body == moved.body and ann.get("/repeaters/2").body == other.body
    expect bo.patch("/repeaters/3", `{"status":"off_air"}`).status() == 404
  })
}

test "an edit can't leave an entry outside the band plan" {
  with_server(() => {
    ann = add_member("ann")
    added = ann.post("/repeaters", mount_tom)
    expect ann.patch("/repeaters/1", `{"output_hz":147060000}`).status() == 422
    expect ann.patch("/repeaters/1", `{"offset_hz":1000000}`).status() == 422
    expect ann.get("/repeaters/1").body == added.body

    expect ann.patch("/repeaters/1", `{"offset_hz":1000000,"split":true}`).status() == 200
    expect ann.patch("/repeaters/1", `{"status":"off_air"}`).json_at("split") == "true"
    expect ann.patch("/repeaters/1", `{"split":false}`).status() == 422
  })
}

test "two edits at once can't break the band plan together" {
  with_server(() => {
    members = [add_member("ann"), add_member("bo")]
    _ = members[0].post("/repeaters", mount_tom.replace("-600000", `-600000,"split":true`))

    // Either is fine alone.
    patches = [`{"split":false}`, `{"offset_hz":1000000}`]
    statuses = simulate(only: [], () => {
      tasks.map_index(2, i => members[i].patch("/repeaters/1", patches[i]).status())
    })

    expect statuses.sorted() == [200, 422]

    stored = members[0].get("/repeaters/1")
    expect (stored.json_at("split") == "true") == (stored.int_at("offset_hz") == 1_000_000)
  })
}
