// The directory's fields, as a search names them. Each is both a column, for running a search as
// SQL, and a value, for testing one entry in memory. The two have to agree.
import filters { Value }
import server/db_query
import ./access { Repeaters }
import ./repeater { Repeater }

pub type Field =
  | id
  | band
  | output_hz
  | input_hz
  | offset_hz
  | split
  | tone
  | location
  | county
  | mode
  | status

pub fn Field.column(self) -> db_query.FieldOf<Repeaters> {
  from constants

  match self {
    :id => db_query.column("id", :int)
    :band => db_query.column("band", :text)
    :output_hz => db_query.column("output_hz", :int)
    :input_hz => db_query.column("input_hz", :int)
    :offset_hz => db_query.column("offset_hz", :int)
    :split => db_query.column("split", :bool)
    :tone => db_query.column("tone", :text)
    :location => db_query.column("location", :text)
    :county => db_query.column("county", :text)
    :mode => db_query.column("mode", :text)
    :status => db_query.column("status", :text)
  }
}

pub fn Field.value_in(self, entry: Repeater) -> Value {
  match self {
    :id => :int(entry.id.value)
    :band => if entry.band is some(band) { :text(band) } else { :null }
    :output_hz => :int(entry.output_hz)
    :input_hz => :int(entry.input_hz)
    :offset_hz => :int(entry.offset_hz)
    :split => :bool(entry.split)
    :tone => if entry.tone is some(tone) { :text(tone) } else { :null }
    :location => :text(entry.location)
    :county => :text(entry.county)
    :mode => :text(entry.mode.name)
    :status => :text(entry.status.name)
  }
}

// Under each name that a search may use, the record has the entry's value of that name.
pub spec fn is_record_of(record: filters.Record, entry: Repeater) -> Bool {
  has_int(record, "id", entry.id.value)
    and has_text(record, "band", entry.band)
    and has_int(record, "output_hz", entry.output_hz)
    and has_int(record, "input_hz", entry.input_hz)
    and has_int(record, "offset_hz", entry.offset_hz)
    and record.get("split") is some(:bool(split))
    and split == entry.split
    and has_text(record, "tone", entry.tone)
    and has_text(record, "location", entry.location)
    and has_text(record, "county", entry.county)
    and has_text(record, "mode", entry.mode.name)
    and has_text(record, "status", entry.status.name)
}

spec fn has_int(record: filters.Record, name: Str, value: Int) -> Bool {
  record.get(name) is some(:int(found)) and found == value
}

spec fn has_text(record: filters.Record, name: Str, value: Str?) -> Bool {
  match value {
    some(text) => record.get(name) is some(:text(found)) and found == text
    none => record.get(name) is some(:null)
  }
}

pub fn record_of(entry: Repeater) -> filters.Record {
  claim is_record_of(result, entry)
  claim every field: Field { result.has(field.name) }

  var record = filters.Record()
  for at, field in Field.all {
    invariant every done in Field.all[..at] {
      identical(record.get(done.name), some(done.value_in(entry)))
    }

    record[copy field.name] = field.value_in(entry)
  }

  record
}
