import server/scenarios
import ./helpers { add_member, listing, save_search, with_server }

with scenarios

test "a search with an impossible value gets 400, which names the field and says what it may be" {
  with_server(() => {
    ann = add_member("ann")
    for (filter, field, advice) in [
      (`band = "70 cm"`, "band", "10m, 6m, 2m, 1.25m, 70cm, 33cm, 23cm"),
      (`not ("off air" = status)`, "status", "planned, on_air, off_air"),
      (`mode in ("dmr", "c4fm")`, "mode", "fm, dmr, dstar, fusion, p25, nxdn, m17, atv, other"),
      (`output_hz = 146.94`, "output_hz", "frequencies are in hertz"),
      (`output_hz >= 440 and output_hz <= 450`, "output_hz", "frequencies are in hertz"),
      (`split = true or input_hz > 27999999`, "input_hz", "frequencies are in hertz"),
    ] {
      for reply in [save_search(ann, filter), ann.get(listing(filter))] {
        expect (filter, reply.status()) == (filter, 400)
        expect reply.text_at("field") == field and reply.contains(advice)
      }
    }

    expect ann.get("/searches").int_at("items.size") == 0
  })
}

test "any other search is saved, even if it can't match" {
  with_server(() => {
    ann = add_member("ann")
    for filter in [
      `output_hz >= 28000000`,
      `band = null`,
      `band starts_with "7"`,
      `status != " OFF_AIR"`,
      `offset_hz = -600`,
      `county = "Nowhere"`,
      `mode = "fm" and mode = "dmr"`,
    ] {
      expect (filter, save_search(ann, filter).status()) == (filter, 201)
    }
  })
}
