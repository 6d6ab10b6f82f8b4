// The directory's fields, as a search names them. Each is both a column, for running a search as
// SQL, and a value, for testing one entry in memory. The two have to agree.
import filters { Value }
import server/db_query
import ./access { Repeaters }
import ./repeater { Repeater }

pub type Field =
  | id
  | band
  | output_hz
  | input_hz
  | offset_hz
  | split
  | tone
  | location
  | county
  | mode
  | status

pub fn Field.column(self) -> db_query.FieldOf<Repeaters> {
  from constants

  match self {
    :id => db_query.column("id", :int)
    :band => db_query.column("band", :text)
    :output_hz => db_query.column("output_hz", :int)
    :input_hz => db_query.column("input_hz", :int)
    :offset_hz => db_query.column("offset_hz", :int)
    :split => db_query.column("split", :bool)
    :tone => db_query.column("tone", :text)
    :location => db_query.column("location", :text)
    :county => db_query.column("county", :text)
    :mode => db_query.column("mode", :text)
    :status => db_query.column("status", :text)
  }
}

pub fn Field.value_in(self, entry: Repeater) -> Value {
  match self {
    :id => :int(entry.id.value)
    :band => if entry.band is some(band) { :text(band) } else { :null }
    :output_hz => :int(entry.output_hz)
    :input_hz => :int(entry.input_hz)
    :offset_hz => :int(entry.offset_hz)
    :split => :bool(entry.split)
    :tone => if entry.tone is some(tone) { :text(tone) } else { :null }
    :location => :text(entry.location)
    :county => :text(entry.county)
    :mode => :text(entry.mode.name)
    :status => :text(entry.status.name)
  }
}

pub fn record_of(entry: Repeater) -> filters.Record {
  Map.of(Field.all, field => (copy field.name, field.value_in(entry)))
}
