import json { AsText }

const on_air: Str = `{"id":7,"band":"2m","output_hz":146940000,"input_hz":146340000,"offset_hz":-600000,"split":false,"tone":"88.5","location":"Mount Tom","county":"North","mode":"fm","status":"on_air"}`

fn change_of(before: Str?, after: Str) -> Change {
  Change {
    id: 1,
    made_at: Moment.from_seconds(1_800_000_000),
    before: if before is some(text) { AsText(json.decode<Repeater>(text)) } else { none },
    after: AsText(json.decode<Repeater>(after)),
    last_search_id: 1,
  }
}

test "the subject says what happened" {
  off_air = on_air.replace("on_air", "off_air")
  expect subject(change_of(none, on_air)) == "Repeater added: 146.940 MHz at Mount Tom"
  expect subject(change_of(on_air, off_air)).starts_with("Repeater taken off the air: ")
  expect subject(change_of(off_air, on_air)).starts_with("Repeater changed: ")
  expect subject(change_of(off_air, off_air.replace("88.5", "100.0")))
    .starts_with("Repeater changed: ")
}

test "the subject has the callsign from after the change, if there is one" {
  named = on_air.replace("}", `,"callsign":"w7abc/R"}`)
  expect subject(change_of(on_air, named)) == "Repeater changed: w7abc/R 146.940 MHz at Mount Tom"
  expect subject(change_of(named, on_air)) == "Repeater changed: 146.940 MHz at Mount Tom"
  expect body(change_of(named, on_air), [], hides_distances: false)
    .contains("\nCallsign: none (was w7abc/R)\n")
}

test "the body has the whole entry, what changed, and the searches that matched" {
  after = on_air.replace(`"88.5"`, "null").replace("on_air", "off_air")
  searches = [Matched { name: "Home" }, Matched { name: "2m FM" }]
  expect body(change_of(on_air, after), searches, hides_distances: false) == """
    A repeater was taken off the air on Fri, 15 Jan 2027 08:00:00 GMT.

    Entry: 7
    Band: 2m
    Output: 146.940 MHz
    Input: 146.340 MHz
    Offset: -0.600 MHz
    Split: no
    Tone: none (was 88.5)
    Location: Mount Tom
    County: North
    Mode: fm
    Status: off air (was on air)
    Callsign: none
    Latitude: none
    Longitude: none

    It matched these saved searches of yours, before or after the change:
    - Home
    - 2m FM

    To stop these emails, delete those searches.

    """
}

test "a distance has the one before it only if an edit altered it" {
  (added, edited) = (change_of(none, on_air), change_of(on_air, on_air.replace("88.5", "100.0")))
  expect how_far(added, Distances { after_mi: 0 }) == "0.0 mi"
  expect how_far(added, Distances {}) == "unknown"
  expect how_far(edited, Distances {}) == "unknown"
  expect how_far(edited, Distances { before_mi: 30, after_mi: 30 }) == "30.0 mi"
  expect how_far(edited, Distances { before_mi: 6.9, after_mi: 12436.9 })
    == "12436.9 mi, was 6.9 mi"
}

test "a line whose distances are hidden doesn't mention its earlier point" {
  moved = Matched { name: "Home", distances: Distances { after_mi: 6.9 }, has_same_point: false }
  expect body(change_of(none, on_air), [moved], hides_distances: true).contains("\n- Home\n")
}

expect megahertz(927_012_500) == "927.0125 MHz"
expect megahertz(5_000_000) == "5.000 MHz"
expect megahertz(1) == "0.000001 MHz"

expect coordinate(-120) == "-120" and coordinate(0) == "0" and coordinate(-0.00001) == "-0.00001"
