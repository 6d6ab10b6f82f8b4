// The directory's fields, as a search names them. Each is both a column, for running a search as
// SQL, and a value, for testing one entry in memory. The two have to agree.
import decimal { Unbounded }
import filters { Value }
import sql { Row }
import server/db_query
import ./distance { Measured, Miles }
import ./repeater { Repeater }
import ./spelling { key_of, key_of_typed, respelled }

pub type Field =
  | id
  | band
  | output_hz
  | input_hz
  | offset_hz
  | split
  | tone
  | location
  | county
  | mode
  | status
  | callsign
  | latitude
  | longitude

// An entry, and the key of each of its texts.
pub data Keyed is Row {
  measured: Measured,
  band_key: Text?,
  tone_key: Text?,
  location_key: Text,
  county_key: Text,
  mode_key: Text,
  status_key: Text,
  callsign_key: Text?,
}

// The keys sort in the database's own order, which may put "île" before "north". Four fields are
// always ASCII, so they need no respelling. With `offset 0`, the other three are keyed once,
// however often they're named.
pub fn keyed(entries: sql.Rows<Measured>) -> sql.Rows<Keyed> {
  """
    select *,
      lower(btrim(band) collate "C") collate "default" as band_key,
      lower(btrim(mode) collate "C") collate "default" as mode_key,
      lower(btrim(status) collate "C") collate "default" as status_key,
      lower(btrim(callsign) collate "C") collate "default" as callsign_key
    from (select * from {entries}) entry, lateral (
      select
        (select {key_of_typed} from (values (entry.tone)) given (typed))
          collate "default" as tone_key,
        (select {key_of_typed} from (values (entry.location)) given (typed))
          collate "default" as location_key,
        (select {key_of_typed} from (values (entry.county)) given (typed))
          collate "default" as county_key
      offset 0) keys
    """
}

// The distance isn't a Field, since it depends on the search as well as the entry.
pub fn columns() -> List<db_query.FieldOf<Keyed>> {
  from constants

  Field.all.map(field => field.column()) + [db_query.column("distance_mi", :decimal)]
}

fn Field.column(self) -> db_query.FieldOf<Keyed> {
  from constants

  match self {
    :id => db_query.column("id", :int)
    :band => text_column("band", "band_key")
    :output_hz => db_query.column("output_hz", :int)
    :input_hz => db_query.column("input_hz", :int)
    :offset_hz => db_query.column("offset_hz", :int)
    :split => db_query.column("split", :bool)
    :tone => text_column("tone", "tone_key")
    :location => text_column("location", "location_key")
    :county => text_column("county", "county_key")
    :mode => text_column("mode", "mode_key")
    :status => text_column("status", "status_key")
    :callsign => text_column("callsign", "callsign_key")
    :latitude => db_query.column("latitude", :decimal)
    :longitude => db_query.column("longitude", :decimal)
  }
}

fn text_column(name: sql.ColumnOf<Keyed>, key: sql.ColumnOf<Keyed>) -> db_query.FieldOf<Keyed> {
  db_query.column(name, :text).compared_by(db_query.column(key, :text), as_given)
}

// A search's values are keys already, apart from those whose spaces count.
fn as_given(value: Value) -> Value { copy value }

pub fn Field.value_in(self, entry: Repeater) -> Value {
  match self {
    :id => :int(entry.id.value)
    :band => if entry.band is some(band) { :text(key_of(band)) } else { :null }
    :output_hz => :int(entry.output_hz)
    :input_hz => :int(entry.input_hz)
    :offset_hz => :int(entry.offset_hz)
    :split => :bool(entry.split)
    :tone => if entry.tone is some(tone) { :text(key_of(tone)) } else { :null }
    :location => :text(key_of(entry.location))
    :county => :text(key_of(entry.county))
    :mode => :text(key_of(entry.mode.name))
    :status => :text(key_of(entry.status.name))
    :callsign => if entry.callsign is some(callsign) { :text(key_of(callsign)) } else { :null }
    :latitude => decimal_value(entry.latitude)
    :longitude => decimal_value(entry.longitude)
  }
}

fn decimal_value<D: Decimal>(number: D?) -> Value {
  if number is some(known) { :decimal(Unbounded.of(known)) } else { :null }
}

// Under each name that a search may use, the record has the entry's value of that name. A text is
// respelled there, and has no ASCII capitals, and no spaces at its ends.
pub spec fn is_record_of(record: filters.Record, entry: Repeater) -> Bool {
  has_int(record, "id", entry.id.value)
    and has_text(record, "band", entry.band)
    and has_int(record, "output_hz", entry.output_hz)
    and has_int(record, "input_hz", entry.input_hz)
    and has_int(record, "offset_hz", entry.offset_hz)
    and record.get("split") is some(:bool(split))
    and split == entry.split
    and has_text(record, "tone", entry.tone)
    and has_text(record, "location", entry.location)
    and has_text(record, "county", entry.county)
    and has_text(record, "mode", entry.mode.name)
    and has_text(record, "status", entry.status.name)
    and has_text(record, "callsign", entry.callsign)
    and has_decimal(record, "latitude", entry.latitude)
    and has_decimal(record, "longitude", entry.longitude)
}

spec fn has_decimal<D: Decimal>(record: filters.Record, name: Str, value: D?) -> Bool {
  match value {
    some(number) => record.get(name) is some(:decimal(found)) and found == Unbounded.of(number)
    none => record.get(name) is some(:null)
  }
}

spec fn has_int(record: filters.Record, name: Str, value: Int) -> Bool {
  record.get(name) is some(:int(found)) and found == value
}

spec fn has_text(record: filters.Record, name: Str, value: Str?) -> Bool {
  match value {
    some(text) =>
      record.get(name) is some(:text(found)) and found == trimmed_and_lowered(respelled(text))
    none => record.get(name) is some(:null)
  }
}

// It's opaque so that the proof of `record_of` needn't look inside the respelled text that it's
// given. It doesn't call `key_of`, since that's what it checks.
spec fn trimmed_and_lowered(text: Str) -> Text {
  opaque

  text.trim_chars(" ").lower_ascii()
}

pub fn record_of(entry: Repeater) -> filters.Record {
  claim is_record_of(result, entry)
  claim every field: Field { result.has(field.name) }

  var record = filters.Record()
  for at, field in Field.all {
    invariant every done in Field.all[..at] {
      identical(record.get(done.name), some(done.value_in(entry)))
    }

    record[copy field.name] = field.value_in(entry)
  }

  record
}

// The record as one search sees it, at that search's own distance.
pub fn with_distance(take record: filters.Record, miles: Miles?) -> filters.Record {
  claim has_decimal(result, "distance_mi", miles)
  claim every name: Text {
    if name != "distance_mi" { identical(result.get(name), (old record).get(name)) }
  }

  record[copy distance.name] = decimal_value(miles)
  record
}
