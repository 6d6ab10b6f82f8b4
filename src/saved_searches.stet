// The routes for a member's saved searches. A saved search never changes, so to alter one, a member
// saves another and deletes the first.
import error
import filters
import json { Json }
import sql { Row }
import server/db { Page, Tx }
import server/http { Created, SignedIn }
import server/owned
import server/row
import server/row_ids { Id }
import server/verbs { Verbs }
import ./access { Searches }
import ./line { Line }
import ./repeater { Repeater }
import ./search { SearchText }

pub fn add_routes(edit router: http.Router<Text>) {
  router.read("GET /searches", list)
  router.change("POST /searches", save)
  router.change("DELETE /searches/:id", delete)
  router.query("GET /searches/:id/repeaters", run)
}

// Every change is tested against every search, so one member's are limited.
const max_per_member = 100

data SavedSearch is Json, Row { id: Id<Searches>, name: Text, filter: Text }

fn list(member: SignedIn<Text>, paging: owned.Wanted<100>) -> Page<SavedSearch> {
  db.page<SavedSearch>(access.own_searches(member), "id", paging.page())
}

data NewSearch is Json { name: Line, filter: SearchText }

fn save(member: SignedIn<Text>, edit tx: Tx, new: NewSearch) -> Created<SavedSearch> {
  claim if succeeds { search.parse(new.filter) returned _ }

  // Building the query also refuses a comparison that could never be decided, such as `split = 1`.
  _ = search.parse(new.filter).query(access.repeaters(member))

  if tx.one<Int>("select id from {access.own_account(member)} where email is not null") is none {
    fail error.conflict("Your account has no email address to alert.", code: "no_email")
  }

  searches = access.own_searches(member)
  if row.required(tx.one<Int>("select count(*) from {searches}")) >= max_per_member {
    fail error.conflict("You can save up to {max_per_member} searches.", code: "too_many_searches")
  }

  Created(
    row.required(
      tx.execute_one<SavedSearch>(
        "insert into {searches} (name, filter) values ({new.name}, {new.filter}) returning *"
      )
    )
  )
}

fn delete(member: SignedIn<Text>, edit tx: Tx, id: Int) {
  tx.must_change("delete from {access.own_searches(member)} where id = {id}")
}

data Order is http.Query { sort: Text = "" }

fn run(
  member: SignedIn<Text>,
  edit tx: Tx,
  id: Int,
  order: Order,
  paging: owned.Wanted<100>,
) -> Page<Repeater> {
  saved = error.found(tx.find<SavedSearch>(access.own_searches(member), id))
  search.parse(saved.filter)
    .query(access.repeaters(member), filters.parse_sort(order.sort)).page_in<Repeater>(
      edit tx,
      paging.page(),
    )
}
