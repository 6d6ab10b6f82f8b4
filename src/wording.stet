// What an alert's email says.
import json { Json }
import time
import ./changes { Change }
import ./degrees { Degrees }
import ./distance { Distances, Miles }
import ./fields { Field }
import ./repeater { Repeater }

pub fn subject(change: Change) -> Text {
  entry = change.after.value
  callsign = if entry.callsign is some(known) { "{known} " } else { "" }
  "Repeater {event(change)}: {callsign}{megahertz(entry.output_hz)} at {entry.location}"
}

// A search that matched, and has no `distances` if it had no point then.
pub data Matched is Json {
  name: Text,
  distances: Distances? = none,
  has_same_point: Bool = true,  // It still has the point that those were measured from.
}

pub fn body(change: Change, searches: [Matched], hides_distances: Bool) -> Text {
  var text = "A repeater was {event(change)} on {time.format_http(change.made_at)}.\n\n"
  for field in Field.all {
    now = shown(field, change.after.value)
    was = change.before.map(before => shown(field, before.value))
    text.add("{label(field)}: {now}")
    if was is some(earlier) and earlier != now { text.add(" (was {earlier})") }
    text.add("\n")
  }

  text.add("\nIt matched these saved searches of yours, before or after the change:\n")
  for search in searches {
    text.add("- {search.name}")
    if not hides_distances and search.distances is some(distances) {
      remark = if search.has_same_point { "" } else { ", from its earlier point" }
      text.add(" ({how_far(change, distances)}{remark})")
    }

    text.add("\n")
  }

  text + "\nTo stop these emails, delete those searches.\n"
}

fn how_far(change: Change, distances: Distances) -> Text {
  now = miles(distances.after_mi)
  if change.before is none or distances.before_mi == distances.after_mi { return now }
  "{now}, was {miles(distances.before_mi)}"
}

fn miles(number: Miles?) -> Text {
  if number is some(known) { "{known} mi" } else { "unknown" }
}

fn event(change: Change) -> Str {
  before = change.before else return "added"
  is_newly_off = change.after.value.status == :off_air and before.value.status != :off_air
  if is_newly_off { "taken off the air" } else { "changed" }
}

table label(field: Field) -> Str {
  :id        => "Entry"
  :band      => "Band"
  :output_hz => "Output"
  :input_hz  => "Input"
  :offset_hz => "Offset"
  :split     => "Split"
  :tone      => "Tone"
  :location  => "Location"
  :county    => "County"
  :mode      => "Mode"
  :status    => "Status"
  :callsign  => "Callsign"
  :latitude  => "Latitude"
  :longitude => "Longitude"
}

fn shown(field: Field, entry: Repeater) -> Text {
  match field {
    :id => "{entry.id.value}"
    :band => copy entry.band else "none"
    :output_hz => megahertz(entry.output_hz)
    :input_hz => megahertz(entry.input_hz)
    :offset_hz => "{if entry.offset_hz < 0 { "-" } else { "+" }}{megahertz(entry.offset_hz.abs())}"
    :split => if entry.split { "yes" } else { "no" }
    :tone => copy entry.tone else "none"
    :location => copy entry.location
    :county => copy entry.county
    :mode => copy entry.mode.name
    :status => entry.status.name.replace("_", " ")
    :callsign => copy entry.callsign else "none"
    :latitude => coordinate(entry.latitude)
    :longitude => coordinate(entry.longitude)
  }
}

fn coordinate(degrees: Degrees?) -> Text {
  if degrees is some(known) { known.text().without_trailing_zeros() } else { "none" }
}

// It has three places, as a radio shows, and more if they're needed to be exact.
fn megahertz(hz: Size) -> Text {
  var places = (hz % 1_000_000).zero_pad(6)
  while places.size > 3 and places.ends_with("0") { _ = places.pop() }
  "{hz / 1_000_000}.{places} MHz"
}
