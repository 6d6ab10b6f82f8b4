// A write to the directory, as it's kept for the alerts that follow it.
import json { AsText }
import sql { Row }
import server/db { Tx }
import server/row
import ./access
import ./repeater { Repeater }

// It has its own copies of the entry, which may have changed again by the time they're read.
pub data Change is Row {
  id: Int,
  made_at: Moment,
  before: AsText<Repeater>?,  // none if the entry was added
  after: AsText<Repeater>,
  last_search_id: Int,  // Searches with later ids were saved too late to hear of it.
}

// Returns the change's id.
pub fn record(edit tx: Tx, before: Repeater?, after: Repeater) -> Int {
  last_search_id = access.last_search_id(edit tx)
  row.required(tx.execute_one<Int>("""
    insert into {access.changes()} (before, after, last_search_id)
    values ({before.map(entry => AsText(copy entry))}, {AsText(copy after)}, {last_search_id})
    returning id
    """))
}

// Changes are never deleted, so any id that `record` returned is there.
pub fn get(id: Int) -> Change { row.required(db.find<Change>(access.changes(), id)) }
