// An entry in the directory.
import json { Json }
import sql { Row }
import server/row_ids { Id }
import ./access { Repeaters }

pub type Mode = fm | dmr | dstar | fusion | p25 | nxdn | m17 | atv | other
pub Mode is Json, Row

pub type Status = planned | on_air | off_air
pub Status is Json, Row

// An entry as it's stored and shown.
pub data Repeater {
  id: Id<Repeaters>,
  band: Text?,
  output_hz: Int,
  input_hz: Int,
  offset_hz: Int,
  split: Bool,
  tone: Text?,
  location: Text,
  county: Text,
  mode: Mode,
  status: Status,
}

pub Repeater is Json { writes_null = true }
pub Repeater is Row
