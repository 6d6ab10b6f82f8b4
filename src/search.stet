// A search of the directory, such as `band = "70cm" and county in ("North", "Coast")`.
import error
import filters { Filter, Record }
import format { Flat }
import sql
import server/db { Page }
import server/db_query
import ./access { Repeaters }
import ./distance { Listed, Measured, Miles }
import ./fields { Field }
import ./impossible
import ./point { Point }
import ./spelling

pub type SearchText = Text where 1 <= it.char_count() <= 2_000

pub type Search {
  pub readonly typed_filter: Filter,  // As the member wrote it, which is what's checked.
  pub readonly keyed_filter: Filter,  // With keys for its quoted texts, which is what's run.
  pub readonly point: Point?,
}
  // It names nothing but the directory's own fields, and the distance if it has a point.
  claim @typed_filter.paths() is some(paths) and paths.all(path => may_name(path, @point))

fn may_name(path: [Text], origin: Point?) -> Bool {
  claim result
    == (path.size == 1
      and ((path[0] == "distance_mi" and origin is not none)
        or any field: Field { field.name == path[0] }))

  path is [name]
    and (Field.from_name(name) is not none or (name == distance.name and origin is not none))
}

// For a search that a member has just written. One that's already saved may have an impossible
// value, and still has to work.
pub fn parse_new(text: Str, origin: Point?) -> Search {
  claim if succeeds {
    any parse(read, given) returned parsed {
      read == text and given == origin and identical(parsed, result)
    }
      and any impossible.refuse_values(checked) returned _ {
        identical(checked, result.typed_filter)
      }
  }

  parsed = parse(text, origin)
  impossible.refuse_values(parsed.typed_filter)
  parsed
}

// Fails with a 400 that says what's wrong.
pub fn parse(text: Str, origin: Point?) -> Search {
  claim if succeeds {
    result.point == origin and any filters.parse(read, _) returned filter {
      read == text and identical(filter, result.typed_filter)
    }
  }

  of_filter(filters.parse(text), origin)
}

fn of_filter(take filter: Filter, origin: Point?) -> Search {
  claim succeeds
    == ((old filter).paths() is some(paths) and paths.all(path => may_name(path, origin)))
  claim if succeeds {
    identical(result.typed_filter, old filter) and result.point == origin
  }

  claim if succeeds {
    any spelling.with_keys(given) returned keyed {
      identical(given, old filter) and identical(keyed, result.keyed_filter)
    }
  }

  paths =
    filter.paths() else fail error.bad_request("The search is nested too deeply, or has a stray ^.")
  if paths.first_where(path => not may_name(path, origin)) is some(unknown) {
    fail unknown_field(unknown.join("."))
  }

  Search { keyed_filter: spelling.with_keys(filter), typed_filter: filter, point: origin }
}

fn unknown_field(name: Str) -> error.Error {
  reason: error.Sentence = if name == distance.name {
    "needs a point to measure from, which is given as `near`"
  } else {
    "isn't a field of the directory"
  }

  error.with_field(error.bad_request(reason, code: "unknown_field"), name)
}

// `miles` is how far the entry is from this search's point.
pub fn Search.matches(self, entry: Record, miles: Miles?) -> Bool {
  if @point is none { return @keyed_filter.matches(entry) == true }
  @keyed_filter.matches(fields.with_distance(entry, miles)) == true
}

// Fails with 400 if the search compares values of different kinds, or is too large to run.
pub fn Search.query(self, rows: sql.Rows<Repeaters>, sort: [filters.Sort] = []) -> db_query.Query {
  if @point is none and distance.is_named_in(sort) { fail unknown_field(distance.name) }

  db_query.build("repeaters", @keyed_filter, sort, _ => {
    db_query.table(
      fields.keyed(distance.to_entries(rows, @point)),
      fields.columns(),
      rule: filters.everything(),
    )
  })
}

// The reply for a page of that query.
pub fn Search.listed(self, take found: Page<Measured>) -> Page<Listed> {
  var items = List<Listed>()
  for row in take found.items {
    distance_mi = if @point is none { none } else { some(row.distance_mi) }
    items.push(Listed { entry: Flat(take row.entry), distance_mi })
  }

  Page { items, next: found.next }
}
