// An entry in the directory.
import json { Json }
import sql { Row }
import server/row_ids { Id }
import ./access { Repeaters }
import ./band_plan { Frequency, Offset }
import ./line { Line }

pub type Mode = fm | dmr | dstar | fusion | p25 | nxdn | m17 | atv | other
pub Mode is Json, Row

pub type Status = planned | on_air | off_air
pub Status is Json, Row

// What a member writes. The band and the input frequency follow from it.
pub data Details is Json {
  output_hz: Frequency,
  offset_hz: Offset,
  split: Bool = false,
  tone: Line? = none,  // as the radio names it, such as "88.5", "D023" or "CC1"
  location: Line,
  county: Line,
  mode: Mode,
  status: Status = :on_air,
}

// An entry as it's stored and shown. Each change keeps copies as JSON, so a new field needs a
// default.
pub data Repeater {
  id: Id<Repeaters>,
  band: Text?,
  output_hz: Frequency,
  input_hz: Frequency,
  offset_hz: Offset,
  split: Bool,
  tone: Line?,
  location: Line,
  county: Line,
  mode: Mode,
  status: Status,
}

pub Repeater is Json {
  writes_null = true
  is_saved = true
}

pub Repeater is Row

pub fn Repeater.details(self) -> Details {
  Details {
    output_hz: @output_hz,
    offset_hz: @offset_hz,
    split: @split,
    tone: @tone,
    location: @location,
    county: @county,
    mode: @mode,
    status: @status,
  }
}
