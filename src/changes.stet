// A write to the directory, as it's kept for the alerts that follow it.
import json { AsText }
import sql { Everyone, Row }
import server/db { Tx }
import server/db_group
import server/row
import ./access { Changes }
import ./repeater { Repeater }

// It has its own copies of the entry, which may have changed again by the time they're read.
pub data Change is Row {
  id: Int,
  made_at: Moment,
  before: AsText<Repeater>?,  // none if the entry was added
  after: AsText<Repeater>,
  last_search_id: Int,  // Searches with later ids were saved too late to hear of it.
}

// The row that `record` adds. The database fills in its time.
data NewChange is Row {
  id: Int,
  before: AsText<Repeater>?,
  after: AsText<Repeater>,
  last_search_id: Int,
}

// Returns the change's id.
pub fn record(edit tx: Tx, before: Repeater?, after: Repeater) -> Int {
  claim if succeeds {
    any Tx.insert<Changes, Everyone, NewChange>(_, _, stored) returned _ {
      stored.id == result
        and stored.before?.value == before
        and stored.after.value == after
        and access.last_search_id returned stored.last_search_id
    }
  }

  claim Tx.insert<Changes, Everyone, NewChange>.calls.size <= 1

  change = NewChange {
    id: db_group.next_id(edit tx, "repeater_change (id)"),
    before: before.map(entry => AsText(copy entry)),
    after: AsText(copy after),
    last_search_id: access.last_search_id(edit tx),
  }

  tx.insert(access.changes(), change)
  change.id
}

// It's 0 if there has been no change.
pub fn last_id(edit tx: Tx) -> Int {
  row.required(tx.one<Int>("select coalesce(max(id), 0) from {access.changes()}"))
}

// Changes are never deleted, so any id that `record` returned is there.
pub fn get(id: Int) -> Change { row.required(db.find<Change>(access.changes(), id)) }
