// An entry in the directory.
import json { Json }
import sql { Row }
import server/row_ids { Id }
import ./access { Repeaters }
import ./band_plan { Frequency, Offset }
import ./degrees { GivenLatitude, GivenLongitude, Latitude, Longitude }
import ./line { Line }

pub type Mode = fm | dmr | dstar | fusion | p25 | nxdn | m17 | atv | other
pub Mode is Json, Row

pub type Status = planned | on_air | off_air
pub Status is Json, Row

pub type Callsign = Text
  where 3 <= it.size <= 12 and it.bytes.all(byte => is_callsign_byte(byte)),
    "must be 3 to 12 ASCII letters, digits, slashes or hyphens"

fn is_callsign_byte(byte: u8) -> Bool { byte is 'A'..='Z' | 'a'..='z' | '0'..='9' | '/' | '-' }

// What a member writes. The band and the input frequency follow from it.
pub data Details is Json {
  output_hz: Frequency,
  offset_hz: Offset,
  split: Bool = false,
  tone: Line? = none,  // as the radio names it, such as "88.5", "D023" or "CC1"
  location: Line,
  county: Line,
  mode: Mode,
  status: Status = :on_air,
  callsign: Callsign? = none,
  latitude: GivenLatitude? = none,
  longitude: GivenLongitude? = none,
}

// An entry as it's stored and shown. Each change keeps copies as JSON, so a new field needs a
// default.
pub data Repeater {
  id: Id<Repeaters>,
  band: Text?,
  output_hz: Frequency,
  input_hz: Frequency,
  offset_hz: Offset,
  split: Bool,
  tone: Line?,
  location: Line,
  county: Line,
  mode: Mode,
  status: Status,
  callsign: Callsign? = none,
  latitude: Latitude? = none,
  longitude: Longitude? = none,
}

pub Repeater is Json {
  writes_null = true
  is_saved = true
}

pub Repeater is Row

pub fn Repeater.details(self) -> Details {
  Details {
    output_hz: @output_hz,
    offset_hz: @offset_hz,
    split: @split,
    tone: @tone,
    location: @location,
    county: @county,
    mode: @mode,
    status: @status,
    callsign: @callsign,
    latitude: @latitude.map(rounded => GivenLatitude { rounded }),
    longitude: @longitude.map(rounded => GivenLongitude { rounded }),
  }
}
