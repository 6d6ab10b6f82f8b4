// A place in a saved search's list by distance only holds for one point. So its `next` begins with
// a stamp that says which of the search's points that was. It says so by number, since even a hash
// of the point would give it away.
import error
import filters
import server/db { Page, PageRequest }
import ./distance { Measured }

// It's empty for a list in any other order, which can go on after a move.
pub type PageStamp { prefix: Text }

pub fn PageStamp.new(search_id: Int, moves: Int, sort: [filters.Sort]) -> PageStamp {
  PageStamp { prefix: if distance.is_named_in(sort) { "{search_id}.{moves}." } else { "" } }
}

pub fn PageStamp.added_to(self, take page: Page<Measured>) -> Page<Measured> {
  page.next = page.next.map(next => @prefix + next)
  page
}

// Fails with 400 if there's an `after` that doesn't have this stamp.
pub fn PageStamp.removed_from(self, wanted: PageRequest) -> PageRequest {
  after = wanted.after else return wanted
  PageRequest { ..wanted, after: copy (after.strip_prefix(@prefix) else fail moved()) }
}

fn moved() -> error.Error {
  refusal = error.bad_request(
    "isn't from a page that was measured from this search's present point, so start again",
    code: "point_moved",
  )
  error.with_field(refusal, "after")
}
