// Searching, sorting and paging the directory.
import json
import server/scenarios
import ./fields { Field }
import ./helpers {
  add_member, entries_in, harbor, harbor_with, listing, mount_tom, send_sql, with_server,
}
import ./repeater { Repeater }
import ./search

with scenarios

fn listed(client: scenarios.TestClient, filter: Str, sort: Str = "") -> List<Repeater> {
  entries_in(client.get(listing(filter, sort)))
}

test "a search finds the same entries in SQL as it does in memory" {
  with_server(() => {
    ann = add_member("ann")
    outside = mount_tom.replace("146940000", `70400000,"split":true,"status":"off_air"`)
    for body in [mount_tom, harbor, outside.replace("North", "Île")] {
      _ = ann.post("/repeaters", body)
    }

    entries = listed(ann, "")
    cases: List<(Str, List<Int>)> = [
      (`band = "70cm" and mode = "dmr" and county in ("North", "Coast")`, [2]),
      (`id != 2`, [1, 3]),
      (`band = null`, [3]),
      (`band != "2m"`, [2, 3]),
      (`output_hz > 146940000`, [2]),
      (`input_hz = 146340000`, [1]),
      (`input_hz > output_hz`, [2]),
      (`offset_hz < -599999.5`, [1, 3]),
      (`split`, [3]),
      (`tone not in ("88.5")`, [2]),
      (`tone < "9"`, [1, 3]),
      (`location contains "TOM"`, [1, 3]),
      (`location like "h_rbor%"`, [2]),
      (`county = "north"`, [1]),
      (`county > "Z"`, [3]),
      (`county starts_with "î"`, [3]),
      (`county starts_with "i"`, []),
      (`mode = "fm" and not status = "off_air"`, [1]),
    ]
    for (text, ids) in cases {
      expect listed(ann, text).map(entry => entry.id.value) == ids
      parsed = search.parse(text, origin: none)
      for entry in entries {
        expect parsed.keyed_filter.matches(fields.record_of(entry)) == ids.has(entry.id.value)
      }
    }
  })
}

// A search that's saved but can't be decided in memory would show entries and never alert anyone.
test "every comparison that's accepted is decided in memory, as it is in SQL" {
  set_time_limit(5m)
  field = each(Field.all)
  with_server(() => {
    ann = add_member("ann")
    outside = mount_tom.replace("146940000", `70400000,"split":true,"status":"off_air"`)
    placed = harbor_with(`"callsign":"2m-fm","latitude":2,"longitude":-0.000001`)
    for body in [
      mount_tom,
      harbor,
      placed,
      outside.replace("North", `Î_%\\`).replace("88.5", "mount%"),
    ] {
      _ = ann.post("/repeaters", body)
    }

    entries = listed(ann, "")
    numbers = ["2", "-600000", "146940000.0", "-599999.5", "9223372036854775807", "1e30"]
    texts = [`""`, `"2m"`, `"FM"`, `"on_air"`, `"88.5"`, `"mount%"`, `"_"`, `"%\\"`, `"î"`, `"Î_"`]
    others = ["null", "true", "2026-12-17"]
    values: List<Str> = numbers[..] + texts + others
    var tests = values.flat_map(value => ["in ({value})", "not in ({value}, null)"])
    for operator in ["=", "!=", "<", "<=", ">", ">=", "contains", "starts_with", "like"] {
      for other in values + Field.all.map(other => other.name) { tests.push("{operator} {other}") }
    }

    // They're stored directly, since a search that's already saved may have an impossible value.
    searches = tests.map(test_text => "{field.name} {test_text}")
    send_sql("""
      insert into saved_search (member_id, name, filter) select 2, 'Old', unnest({searches}::text[])
      """)

    var accepted = 0
    for at, text in searches {
      reply = ann.get("/searches/{at + 1}/repeaters")
      if reply.status() == 400 { continue }

      accepted += 1
      found = json.parse(reply.body).at("items").decode<List<Repeater>>()
      parsed = search.parse(text, origin: none)
      for entry in entries {
        expect (text, parsed.keyed_filter.matches(fields.record_of(entry)))
          == (text, some(found.has(entry)))
      }
    }

    expect accepted >= 10
  })
}

test "a list can be sorted and paged, and a bad filter gets 400" {
  with_server(() => {
    ann = add_member("ann")
    for body in [mount_tom, harbor] { _ = ann.post("/repeaters", body) }
    expect listed(ann, "", sort: "-output_hz").map(entry => entry.id.value) == [2, 1]
    next = ann.get("/repeaters?limit=1").text_at("next")
    expect ann.get("/repeaters?after={next}").int_at("items.0.id") == 2

    expect ann.get("/repeaters?filter=power").text_at("field") == "power"
    expect ann.get("/repeaters?filter=tone%3D88.5").status() == 400
    expect ann.get("/repeaters?sort=power").status() == 400
  })
}
