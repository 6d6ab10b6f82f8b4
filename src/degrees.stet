// Latitudes and longitudes, in degrees north and east. They're read from their digits and never
// through a float, which could carry one into its range or across a half.
import decimal
import json

pub type Degrees = Decimal(6)
pub type Latitude = Degrees where -90 <= it <= 90
pub type Longitude = Degrees where -180 <= it <= 180

pub fn read_latitude(text: Str) -> Latitude? { Latitude.of(try read(text, limit: 90)) }

pub fn read_longitude(text: Str) -> Longitude? { Longitude.of(try read(text, limit: 180)) }

// Returns none unless it's a number from -limit to limit. Only then is it rounded, with halves away
// from zero.
fn read(text: Str, limit: u8) -> Degrees? {
  written = try decimal.split(text)
  (digits, last_power) = written.significant()

  // No digit after the seventh place can change how it's rounded.
  whole_size = digits.size + last_power
  kept_size = whole_size + 7
  if digits.is_empty() or kept_size <= 0 { return 0 }
  if whole_size > 3 { return none }

  kept =
    digits.first_bytes(kept_size).pad_end(kept_size, '0').to_int() else panic("those are digits")
  kept_limit = Int(limit) * 10_000_000
  if kept > kept_limit or (kept == kept_limit and digits.size > kept_size) { return none }

  rounded = Degrees.units((kept + 5) / 10)
  if written.is_negative { -rounded } else { rounded }
}

// ## In a request's body
// These take any JSON number in their range. A plain Decimal would refuse a seventh place.

pub data GivenLatitude { rounded: Latitude }

pub GivenLatitude is StandIn {
  As = json.Number
  rejection = "must be a number from -90 to 90"
  fn stand_in(self) -> json.Number { number_of(@rounded) }
  fn from_stand_in(take number: json.Number) -> GivenLatitude? {
    GivenLatitude { rounded: try read_latitude(number.source) }
  }
}

pub data GivenLongitude { rounded: Longitude }

pub GivenLongitude is StandIn {
  As = json.Number
  rejection = "must be a number from -180 to 180"
  fn stand_in(self) -> json.Number { number_of(@rounded) }
  fn from_stand_in(take number: json.Number) -> GivenLongitude? {
    GivenLongitude { rounded: try read_longitude(number.source) }
  }
}

fn number_of(degrees: Degrees) -> json.Number {
  json.Number.of(degrees.text()) else panic("a Decimal prints as a JSON number")
}
