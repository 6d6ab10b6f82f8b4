// The routes for a member's saved searches.
import error
import filters
import json { Json }
import sql { OneOwner, Row }
import server/db { Db, Page, Tx }
import server/db_group
import server/http { Created, SignedIn }
import server/owned
import server/row
import server/row_ids { Id, Searchable }
import server/verbs { Verbs }
import ./access { Searches }
import ./distance { Listed, Measured }
import ./line { Line }
import ./page_stamp { PageStamp }
import ./past_searches
import ./point { Near, Point, StoredPoint }
import ./search { SearchText }

pub fn add_routes(edit router: http.Router<Text>) {
  router.read("GET /searches", list)
  router.change("POST /searches", save)
  router.change("PATCH /searches/:id", update)
  router.change("DELETE /searches/:id", delete)
  router.query("GET /searches/:id/repeaters", run)
}

// Every change is tested against every search, so one member's are limited.
const max_per_member = 100

// A search as it's stored. Its member is shown all but the last two fields.
data SavedSearch is Row, Searchable {
  id: Id<Searches>,
  name: Text,
  filter: Text,
  near: Near?,
  origin: StoredPoint = StoredPoint.of(none),  // the point that `near` was read as
  moves: Int = 0,                              // how many edits have changed that point
}

SavedSearch is Json {
  writes_null = true
  skip origin
  skip moves
}

fn list(member: SignedIn<Text>, paging: owned.Wanted<100>) -> Page<SavedSearch> {
  db.page<SavedSearch>(access.own_searches(member), "id", paging.page())
}

// Fails with 400 unless a member may save this filter with this point.
fn check_filter(member: SignedIn<Text>, filter: Str, origin: Point?) {
  // The query isn't run. Building it is what refuses a comparison that could never be decided, such
  // as `split = 1`.
  _ = search.parse_new(filter, origin).query(access.repeaters(member))
}

data NewSearch is Json { name: Line, filter: SearchText, near: Near? = none }

fn save(member: SignedIn<Text>, edit tx: Tx, new: NewSearch) -> Created<SavedSearch> {
  // What's stored is the text that was checked, and nothing else is written.
  claim before Tx.insert<Searches, OneOwner, SavedSearch>(_, _, stored) {
    stored.filter == new.filter
      and stored.name == new.name
      and stored.near == new.near
      and stored.origin.point() == new.near?.point()
      and search.parse(stored.filter, stored.origin.point()) returned _
      and search.parse_new(stored.filter, stored.origin.point()) returned _
  }

  claim if succeeds { Tx.insert<Searches, OneOwner, SavedSearch> called }
  claim never uses Db.write except [Tx.insert, db_group.next_id]

  origin = new.near?.point()
  check_filter(member, new.filter, origin)

  if tx.one<Int>("select id from {access.own_account(member)} where email is not null") is none {
    fail error.conflict("Your account has no email address to alert.", code: "no_email")
  }

  searches = access.editable_own_searches(member)
  if row.required(tx.one<Int>("select count(*) from {searches}")) >= max_per_member {
    fail error.conflict("You can save up to {max_per_member} searches.", code: "too_many_searches")
  }

  saved = SavedSearch {
    id: Id(db_group.next_id(edit tx, "saved_search (id)")),
    name: new.name,
    filter: new.filter,
    near: new.near,
    origin: StoredPoint.of(origin),
    moves: 0,
  }

  tx.insert(searches, saved)
  Created(saved)
}

// A field that's left out is none. Only `near` may be null, which is `some(none)`.
data Edit { name: Line? = none, filter: SearchText? = none, near: Near?? = none }
Edit is Json { null_is_none = false }

fn update(member: SignedIn<Text>, edit tx: Tx, id: Int, body: http.Later<Edit>) -> SavedSearch {
  // Nothing is written until the whole edit has been accepted, for the row as it is now.
  claim before overwrite(_, _, was, now) {
    last Tx.find<SavedSearch> returned some(found)
      and found == was
      and edited(_, was, _) returned now
  }

  claim if succeeds {
    any overwrite(_, _, _, now) returned _ { now == result }
  }

  claim never uses Db.write except [overwrite]

  before = error.found(tx.find<SavedSearch>(access.own_searches(member), id))
  after = edited(member, before, body.read())
  overwrite(edit tx, member, before, after)
  after
}

// Fails with 400 if the edit is refused.
fn edited(member: SignedIn<Text>, before: SavedSearch, given: Edit) -> SavedSearch {
  // A field that's given is taken, and one that's left out stays.
  claim if succeeds {
    result.id == before.id
      and result.name == (given.name else before.name)
      and result.filter == (given.filter else before.filter)
      and match given.near {
        some(near) => result.near == near and result.origin.point() == near?.point()
        none => result.near == before.near and result.origin.point() == before.origin.point()
      }
  }

  claim if succeeds and given.filter is not none {
    search.parse_new(result.filter, result.origin.point()) returned _
  }

  // No edit leaves a working search naming something that it can't have.
  claim if succeeds {
    search.parse(result.filter, result.origin.point()) returned _
      or (result.filter == before.filter and result.origin.point() == before.origin.point())
  }

  // The count of moves never comes back to an earlier one, and stays just if the point does.
  claim if succeeds {
    result.moves >= before.moves
      and (result.moves == before.moves)
        == point.is_same(result.origin.point(), before.origin.point())
  }

  // An old filter never stops a rename, and its impossible values don't stop a move.
  claim if given.filter is none and given.near is none { succeeds }
  claim if given.filter is none { search.parse_new never called }

  filter = given.filter else before.filter
  earlier = before.origin.point()
  origin = if given.near is some(near) { near?.point() } else { earlier }
  if given.filter is not none {
    check_filter(member, filter, origin)
  } else if origin != earlier {
    // No new coordinates are stored unless the filter can be read with them. One that's kept may
    // have an impossible value, but not a distance without a point.
    _ = search.parse(filter, origin)
  }

  // New coordinates may still be the same place, as longitudes 180 and -180 are. No distance
  // changes then, so it isn't a move, and a list by distance can go on.
  has_moved = not point.is_same(origin, earlier)
  SavedSearch {
    id: before.id,
    name: given.name else before.name,
    filter,
    near: given.near else before.near,
    origin: StoredPoint.of(origin),
    moves: before.moves + if has_moved { 1 } else { 0 },
  }
}

// This is only for `tx.save`, which can't be given a Confidential column, so `near` is written by
// itself. A plain update could write them all, but a proof can't see a statement's columns.
data WithoutNear is Row {
  id: Id<Searches>,
  name: Text,
  filter: Text,
  origin: StoredPoint,
  moves: Int,
}

fn SavedSearch.without_near(self) -> WithoutNear {
  WithoutNear { id: @id, name: @name, filter: @filter, origin: @origin, moves: @moves }
}

spec fn is_row_of(columns: WithoutNear, stored: SavedSearch) -> Bool {
  columns.id == stored.id
    and columns.name == stored.name
    and columns.filter == stored.filter
    and columns.origin == stored.origin
    and columns.moves == stored.moves
}

// `before` is the search as this transaction read it.
fn overwrite(edit tx: Tx, member: SignedIn<Text>, before: SavedSearch, after: SavedSearch) {
  claim if succeeds {
    any Tx.save<Searches, OneOwner, WithoutNear>(_, _, was, now) returned _ {
      is_row_of(was, before) and is_row_of(now, after)
    }
  }

  claim Tx.save<Searches, OneOwner, WithoutNear>.calls.size <= 1

  // A filter or a point is never replaced without being kept for the alerts that go by it.
  claim if succeeds {
    (after.filter == before.filter and after.origin == before.origin)
      or past_searches.keep(_, _, before.id, before.filter, before.origin) returned _
  }

  if after.filter != before.filter or after.origin != before.origin {
    past_searches.keep(edit tx, member, before.id, before.filter, before.origin)
  }

  searches = access.editable_own_searches(member)
  tx.save(searches, before.without_near(), after.without_near())
  if after.near != before.near {
    tx.must_change("update {searches} set near = {after.near} where id = {before.id}")
  }
}

fn delete(member: SignedIn<Text>, edit tx: Tx, id: Int) {
  tx.must_change("delete from {access.editable_own_searches(member)} where id = {id}")
}

data Order is http.Query { sort: Text = "" }

fn run(
  member: SignedIn<Text>,
  edit tx: Tx,
  id: Int,
  order: Order,
  paging: owned.Wanted<100>,
) -> Page<Listed> {
  saved = error.found(tx.find<SavedSearch>(access.own_searches(member), id))
  parsed = search.parse(saved.filter, saved.origin.point())
  sort = filters.parse_sort(order.sort)
  query = parsed.query(access.repeaters(member), sort)

  stamp = PageStamp(id, saved.moves, sort)
  found = query.page_in<Measured>(edit tx, stamp.removed_from(paging.page()))
  parsed.listed(stamp.added_to(found))
}
