// The place that a search measures from, which is usually a member's home.
import format
import sql
import ./degrees { Degrees, Latitude, Longitude }

pub data Point { latitude: Latitude, longitude: Longitude }

// Longitudes 180 and -180 are the same, and so are all longitudes at a pole.
pub fn is_same(first: Point?, second: Point?) -> Bool {
  (some(a), some(b)) = (first, second) else return first == second
  a.latitude == b.latitude
    and (a.longitude == b.longitude
      or a.latitude.abs() == 90
      or (a.longitude.abs() == 180 and b.longitude.abs() == 180))
}

// The same rule in SQL, for two rows named `earlier` and `later` that each have a StoredPoint's
// columns. It's null unless both have a point.
pub const is_same_in_sql: Sql = """
  earlier.near_latitude = later.near_latitude and (abs(earlier.near_latitude) = 90
    or mod(earlier.near_longitude - later.near_longitude, 360) = 0)
  """

// A saved search's point, if it has one. Its list and its alerts are both measured from this.
pub data StoredPoint is sql.Row { near_latitude: Latitude?, near_longitude: Longitude? }

pub fn StoredPoint.of(origin: Point?) -> StoredPoint {
  claim result.point() == origin

  StoredPoint { near_latitude: origin?.latitude, near_longitude: origin?.longitude }
}

pub fn StoredPoint.point(self) -> Point? {
  Point { latitude: try @near_latitude, longitude: try @near_longitude }
}

// A point as a member typed it. It can go in a reply or a row, but not in the log or an error.
pub type Near { text: Text }
  where read(text) is not none,
    "must be a latitude and a longitude, such as 45.5, -123, or a locator, such as CN85 or FN31pr"

pub Near is format.Confidential, sql.Row

pub fn Near.point(self) -> Point { read(@text) else panic("a Near always has a point") }

fn read(text: Str) -> Point? {
  (latitude, rest) = text.cut(',')
  longitude = rest else return center_of(text.upper_ascii())
  Point {
    latitude: try degrees.read_latitude(latitude.trim_chars(" ")),
    longitude: try degrees.read_longitude(longitude.trim_chars(" ")),
  }
}

// A Maidenhead locator has pairs of characters, each for a longitude and then a latitude. Its
// squares are two degrees wide and one high. Six places hold a center to a few inches.
fn center_of(locator: [u8]) -> Point? {
  if locator.size is not (4 | 6) { return none }
  east = try steps_from_middle(locator[0], locator[2], locator.get(4))
  north = try steps_from_middle(locator[1], locator[3], locator.get(5))
  Point {
    latitude: try Latitude.of(try Degrees.from_ratio(north, steps_per_square, :half_up)),
    longitude: try Longitude.of(try Degrees.from_ratio(2 * east, steps_per_square, :half_up)),
  }
}

// A square has 24 subsquares each way, whose centers are the odd steps.
const steps_per_square = 48

// How far the center is from the equator or the prime meridian, which are 90 squares in.
fn steps_from_middle(field: u8, square: u8, subsquare: u8?) -> Int? {
  if field is not 'A'..='R' or not square.is_digit() { return none }
  within = match subsquare {
    none => steps_per_square / 2
    some(letter) if letter is 'A'..='X' => 2 * Int(letter - 'A') + 1
    else => return none
  }

  (10 * Int(field - 'A') + Int(square - '0') - 90) * steps_per_square + within
}
