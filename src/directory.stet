// The routes that read and edit the directory.
import error
import filters
import server/db { Page, Tx }
import server/http { Created, SignedIn }
import server/owned
import server/verbs { Verbs }
import ./access
import ./approval { approve }
import ./band_plan
import ./distance { Listed, Measured }
import ./edits
import ./point { Near }
import ./repeater { Details, Repeater }
import ./search { SearchText }

pub fn add_routes(edit router: http.Router<Text>) {
  router.read("GET /band-plan", (_: SignedIn<Text>) => band_plan.published())
  router.read("GET /repeaters", list)
  router.read("GET /repeaters/:id", show)
  router.change("POST /repeaters", add)
  router.change("PATCH /repeaters/:id", update)
}

data Listing is http.Query { filter: SearchText? = none, sort: Text = "" }

// This is apart, since an empty `near` is refused, whereas an empty `filter` counts as left out.
data Origin { near: Near? = none }
Origin is http.Query { null_is_none = false }

fn list(
  member: SignedIn<Text>,
  origin: Origin,
  listing: Listing,
  paging: owned.Wanted<100>,
) -> Page<Listed> {
  parsed = search.parse_new(listing.filter else "true", origin.near?.point())
  query = parsed.query(access.repeaters(member), filters.parse_sort(listing.sort))
  parsed.listed(query.page<Measured>(paging.page()))
}

fn show(member: SignedIn<Text>, id: Int) -> Repeater {
  error.found(db.find<Repeater>(access.repeaters(member), id))
}

fn add(member: SignedIn<Text>, edit tx: Tx, details: Details) -> Created<Repeater> {
  claim before edits.add(_, _, approved) { approved.details == details }

  Created(edits.add(edit tx, member, approve(details)))
}

// The whole entry is checked again, and not only the fields that were sent.
fn update(member: SignedIn<Text>, edit tx: Tx, id: Int, patch: http.Patch<Details>) -> Repeater {
  // Only the fields that differ from `was` are written, so it has to be the row as it is now.
  claim before edits.update(_, _, was, _) {
    last Tx.find<Repeater> returned some(found) and found == was
  }

  before = error.found(tx.find<Repeater>(access.repeaters(member), id))
  details = patch.applied_to(before.details())

  // An entry from before the limit on low frequencies only has to meet it if it's changed.
  if details == before.details() { return before }
  edits.update(edit tx, member, before, approve(details))
}
