import server/scenarios { TestClient, checkpoint, wait }
import ./helpers {
  add_member, entries_in, harbor, listing, mount_tom, save_search, send_sql, with_server,
}

with scenarios

test "a search with an impossible value gets 400, which names the field and says what it may be" {
  with_server(() => {
    ann = add_member("ann")
    for (filter, field, advice) in [
      (`band = "70 cm"`, "band", "10m, 6m, 2m, 1.25m, 70cm, 33cm, 23cm"),
      (`not ("off air" = status)`, "status", "planned, on_air, off_air"),
      (`mode in ("dmr", "c4fm")`, "mode", "fm, dmr, dstar, fusion, p25, nxdn, m17, atv, other"),
      (`output_hz = 146.94`, "output_hz", "frequencies are in hertz"),
      (`output_hz >= 440 and output_hz <= 450`, "output_hz", "frequencies are in hertz"),
      (`split = true or input_hz > 27999999`, "input_hz", "frequencies are in hertz"),
    ] {
      for reply in [save_search(ann, filter), ann.get(listing(filter))] {
        expect (filter, reply.status()) == (filter, 400)
        expect reply.text_at("field") == field and reply.contains(advice)
      }
    }

    expect ann.get("/searches").int_at("items.size") == 0
  })
}

test "any other search is saved, even if it can't match" {
  with_server(() => {
    ann = add_member("ann")
    for filter in [
      `output_hz >= 28000000`,
      `band = null`,
      `band starts_with "7"`,
      `status != " OFF_AIR"`,
      `offset_hz = -600`,
      `county = "Nowhere"`,
      `mode = "fm" and mode = "dmr"`,
    ] {
      expect (filter, save_search(ann, filter).status()) == (filter, 201)
    }
  })
}

test "one that was saved before can still be listed and run, and goes on alerting" {
  with_server(() => {
    (ann, since) = (add_member("ann"), checkpoint())
    filter = `mode in ("DMR", "c4fm") and output_hz > 440`
    send_sql("insert into saved_search (member_id, name, filter) values (2, 'Old', {filter})")
    for body in [harbor, mount_tom] { _ = ann.post("/repeaters", body) }
    wait(3s)
    expect ann.get("/searches").text_at("items.0.filter") == filter
    expect entries_in(ann.get("/searches/1/repeaters")).map(entry => entry.mode) == [:dmr]
    expect since.outgoing_calls("MAIL").size == 1
  })
}

// ## Every comparison, against a plain model of which are refused

// Each value as a search writes it, and the fields of which it's a possible value.
const texts: List<(Text, List<Text>)> = [
  (`"dmr"`, ["mode"]),
  (`" OTHER "`, ["mode"]),
  (`"Planned"`, ["status"]),
  (`"1.25M  "`, ["band"]),
  (`"cm70"`, []),
  (`"on air"`, []),
  (`"f_"`, []),
  (`"null"`, []),
  (`""`, []),
]

const low_numbers: List<Text> = [
  "146.94", "0", "-442100000", "27999999", "27999999.99999999999999999999", "2.7e7", "-1e30",
]

const high_numbers: List<Text> = ["28000000", "28000000.0", "2.8e7", "28000000.5", "1e30"]

// The `@` is the comparison.
const places: List<Text> = [
  "@",
  "not @",
  "true or @",
  "@ and false",
  "split and (id = 1 or not (split or @)) and id > 0",
]

const equalities: List<Text> = ["=", "!=", "in", "not in"]
const orders: List<Text> = ["<", "<=", ">", ">="]

fn comparisons(field: Str, operator: Str, value: Str, good_value: Str) -> List<Text> {
  if operator.ends_with("in") {
    return ["{field} {operator} ({value})", "{field} {operator} ({good_value}, {value})"]
  }

  ["{field} {operator} {value}", "{value} {operator} {field}"]
}

// Tries it in every place as a filter, and in one as a saved search.
fn check(member: TestClient, comparison: Str, field: Str, is_impossible: Bool) {
  var replies = places.map(place => member.get(listing(place.replace("@", comparison))))
  saved = save_search(member, comparison)
  if saved.status() == 201 { _ = member.delete("/searches/{saved.int_at("id")}") }
  replies.push(saved)

  for reply in replies {
    if is_impossible {
      expect (comparison, reply.status(), reply.text_at("field")) == (comparison, 400, field)
    } else {
      expect (comparison, reply.status() is 200 | 201) == (comparison, true)
    }
  }
}

test "text is refused just where a mode, a status or a band is to equal what it can't be" {
  set_time_limit(5m)
  (field, good_value) =
    each(("mode", `"fm"`), ("status", `"on_air"`), ("band", `"2m"`), ("county", `"North"`))
  with_server(() => {
    ann = add_member("ann")
    for operator in equalities + orders + ["contains", "starts_with", "like", "not like"] {
      for (value, possible_for) in texts {
        is_impossible =
          field != "county" and equalities.has(operator) and not possible_for.has(field)
        for text in comparisons(field, operator, value, good_value) {
          check(ann, text, field, is_impossible)
        }
      }
    }
  })
}

test "a number is refused just where it's too low for the output or the input that it meets" {
  set_time_limit(5m)
  field = each("output_hz", "input_hz", "offset_hz", "id")
  with_server(() => {
    ann = add_member("ann")
    for operator in equalities + orders {
      for value in low_numbers + high_numbers {
        is_impossible = field is "output_hz" | "input_hz" and low_numbers.has(value)
        for text in comparisons(field, operator, value, "146940000") {
          check(ann, text, field, is_impossible)
        }
      }
    }
  })
}

test "every mode, status and band can be searched for, and fields can be compared with each other" {
  with_server(() => {
    ann = add_member("ann")
    for mode in Mode.all { check(ann, "mode = '{mode.name}'", "mode", false) }
    for status in Status.all { check(ann, "status = '{status.name}'", "status", false) }
    for band in Band.all { check(ann, "band = '{band.title}'", "band", false) }
    check(ann, "mode = status or output_hz > offset_hz or input_hz = null", "", false)
  })
}
