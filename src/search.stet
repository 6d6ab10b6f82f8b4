// A search of the directory, such as `band = "70cm" and county in ("North", "Coast")`.
import error
import filters { Filter, Record }
import sql
import server/db_query
import ./access { Repeaters }
import ./fields { Field }
import ./impossible
import ./spelling

pub type SearchText = Text where 1 <= it.char_count() <= 2_000

pub type Search {
  pub readonly written: Filter,
  pub readonly filter: Filter,  // What's run and tested, which has keys for its quoted texts.
}
  // It names nothing but the directory's own fields.
  claim @written.paths() is some(paths) and paths.all(path => is_field(path))

fn is_field(path: [Text]) -> Bool {
  claim result == (path.size == 1 and any field: Field { field.name == path[0] })

  path is [name] and Field.from_name(name) is not none
}

// For a search that a member has just written. One that's already saved may have an impossible
// value, and still has to work.
pub fn parse_new(text: Str) -> Search {
  claim if succeeds {
    any parse(read) returned parsed { read == text and identical(parsed, result) }
      and any impossible.refuse_values(checked) returned _ { identical(checked, result.written) }
  }

  parsed = parse(text)
  impossible.refuse_values(parsed.written)
  parsed
}

// Fails with a 400 that says what's wrong.
pub fn parse(text: Str) -> Search {
  claim if succeeds {
    any filters.parse(read, _) returned filter {
      read == text and identical(filter, result.written)
    }
  }

  of_filter(filters.parse(text))
}

fn of_filter(take filter: Filter) -> Search {
  claim succeeds == ((old filter).paths() is some(paths) and paths.all(path => is_field(path)))
  claim if succeeds { identical(result.written, old filter) }
  claim if succeeds {
    any spelling.with_keys(given) returned keyed {
      identical(given, old filter) and identical(keyed, result.filter)
    }
  }

  paths =
    filter.paths() else fail error.bad_request("The search is nested too deeply, or has a stray ^.")
  if paths.first_where(path => not is_field(path)) is some(unknown) {
    fail error.with_field(
      error.bad_request("isn't a field of the directory", code: "unknown_field"),
      unknown.join("."),
    )
  }

  Search { filter: spelling.with_keys(filter), written: filter }
}

pub fn Search.matches(self, entry: Record) -> Bool { @filter.matches(entry) == true }

// Fails with 400 if the search compares values of different kinds, or is too large to run.
pub fn Search.query(self, rows: sql.Rows<Repeaters>, sort: [filters.Sort] = []) -> db_query.Query {
  db_query.build("repeaters", @filter, sort, _ => {
    db_query.table(
      fields.keyed(rows),
      Field.all.map(field => field.column()),
      rule: filters.everything(),
    )
  })
}
