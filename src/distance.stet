// How far an entry is from a search's point.
//
// The database works that out, by one formula for lists and alerts alike. A second copy of it could
// round the other way at the very edge of someone's range.
import filters
import format { Flat }
import json { Json }
import sql { Row }
import ./access { PastSearches, Repeaters, Searches }
import ./changes { Change }
import ./past_searches { SearchAsOf }
import ./point { Point }
import ./repeater { Repeater }

pub type Miles = Decimal(1)

// What a filter or a sort calls it.
pub const name: Literal = "distance_mi"

pub fn is_named_in(sort: [filters.Sort]) -> Bool { sort.any(key => key.path == [name]) }

// The haversine formula, from (near_latitude, near_longitude) to (latitude, longitude) on a sphere
// of radius 3958.8 miles. `least` keeps a rounding error out of `asin`, and would skip a null.
const formula: Sql = """
  case when near_latitude is not null and latitude is not null then
    round((2 * 3958.8 * asin(least(1, sqrt(
      sind((latitude - near_latitude)::float8 / 2) ^ 2
      + cosd(near_latitude::float8) * cosd(latitude::float8)
        * sind((longitude - near_longitude)::float8 / 2) ^ 2))))::numeric, 1)
  end
  """

// The distance is none if the entry has no position, or if there's no point.
pub data Measured is Row { entry: Repeater, distance_mi: Miles? }

pub fn to_entries(entries: sql.Rows<Repeaters>, origin: Point?) -> sql.Rows<Measured> {
  at = origin else return "select *, null::numeric as distance_mi from {entries}"

  // With `offset 0`, an entry is measured once, however often a filter names its distance.
  """
    select * from {entries}, lateral (
      select {formula} as distance_mi
      from (values (
        {at.latitude}::numeric, {at.longitude}::numeric, repeater.latitude, repeater.longitude))
        ends (near_latitude, near_longitude, latitude, longitude)
      offset 0) measured
    """
}

// How far a change's entry is from one search's point. Each is none if the entry then had no
// position or didn't exist, or if the search has no point.
pub data Distances is Json, Row { before_mi: Miles? = none, after_mi: Miles? = none }

pub data MeasuredSearch is Row { search: SearchAsOf, distances: Distances }

// Each search has the filter and the point that it had when the change was made.
pub fn from_searches(
  searches: sql.Rows<Searches>,
  past: sql.Rows<PastSearches>,
  change: Change,
) -> sql.Rows<MeasuredSearch> {
  """
    select *,
      {to_entry(change.before?.value)} as before_mi,
      {to_entry(change.after.value)} as after_mi
    from (select * from {past_searches.as_of(searches, past, change.id)}) saved_search
    """
}

fn to_entry(entry: Repeater?) -> sql.Fragment<Distances> {
  """
    (select {formula}
      from (values (saved_search.near_latitude, saved_search.near_longitude,
        {entry?.latitude}::numeric, {entry?.longitude}::numeric))
        ends (near_latitude, near_longitude, latitude, longitude))
    """
}

// An entry in a list, which leaves out its distance if there's no point.
pub data Listed { entry: Flat<Repeater>, distance_mi: Miles?? }
pub Listed is Json
