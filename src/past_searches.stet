// The filters and points that searches had before they were edited.
//
// Alerts are worked out and emailed in the background, so a search may be edited between a change
// and its alert. The alert still goes by the search as it was when the change was made.
import sql { Row }
import server/db { Tx }
import server/http { SignedIn }
import server/row_ids { Id }
import ./access { PastSearches, Searches }
import ./changes
import ./point { StoredPoint }

data PastSearch is Row {
  search_id: Id<Searches>,
  last_change_id: Int,  // Changes with later ids were made after the edit.
  filter: Text,
  origin: StoredPoint,
}

// Call this in the transaction that replaces the filter or the point.
pub fn keep(
  edit tx: Tx,
  member: SignedIn<Text>,
  search_id: Id<Searches>,
  filter: Text,
  origin: StoredPoint,
) {
  past = PastSearch { search_id, last_change_id: changes.last_id(edit tx), filter, origin }

  // If there has been no change since the last edit, then none goes by what this one replaces.
  _ = tx.insert_all_new(
    access.editable_own_past_searches(member),
    "member_id, search_id, last_change_id",
    [past],
  )
}

pub data SearchAsOf is Row {
  id: Int,
  member_id: Int,
  name: Text,
  filter: Text,
  origin: StoredPoint,
}

// Each search has what the first edit after that change replaced, if there has been one. Its name
// is the latest, so that its member can find it in their list.
pub fn as_of(
  searches: sql.Rows<Searches>,
  past: sql.Rows<PastSearches>,
  change_id: Int,
) -> sql.Rows<SearchAsOf> {
  """
    select saved_search.id, saved_search.member_id, saved_search.name,
      coalesce(was."filter", saved_search."filter") as "filter",
      case when was.search_id is null then saved_search.near_latitude else was.near_latitude end
        as near_latitude,
      case when was.search_id is null then saved_search.near_longitude else was.near_longitude end
        as near_longitude
    from {searches} left join lateral (
      select * from {past}
      where past_search.member_id = saved_search.member_id
        and past_search.search_id = saved_search.id and past_search.last_change_id >= {change_id}
      order by past_search.last_change_id limit 1) was on true
    """
}
