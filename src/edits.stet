// Every write to the directory, each of which starts its alerts in the same transaction.
// package.stet keeps other modules from making one.
//
// Rows are written as whole records, since a proof can't tell which column gets which of a
// statement's values.
import sql { Everyone }
import server/db { Db, Tx }
import server/db_group
import server/http { SignedIn }
import server/row_ids { Id }
import ./access { Repeaters }
import ./approval { Approved, fits_plan, has_both_coordinates_or_neither }
import ./changes
import ./fan_out
import ./repeater { Repeater }

pub fn add(edit tx: Tx, member: SignedIn<Text>, entry: Approved) -> Repeater {
  claim if succeeds {
    result.details() == entry.details and insert(entry: result) called
  }

  added = entry.with_id(Id(db_group.next_id(edit tx, "repeater (id)")))
  insert(edit tx, member, added)
  added
}

// `before` is the entry as this transaction read it.
pub fn update(edit tx: Tx, member: SignedIn<Text>, before: Repeater, entry: Approved) -> Repeater {
  claim if succeeds { result.id == before.id and result.details() == entry.details }
  claim if succeeds and result != before { overwrite(before: before, after: result) called }
  claim if entry.with_id(before.id) == before { overwrite never called }

  after = entry.with_id(before.id)
  if after != before { overwrite(edit tx, member, before, after) }
  after
}

// ## The only two writes
// main.stet claims that nothing else can write to the table.

fn insert(edit tx: Tx, member: SignedIn<Text>, entry: Repeater) {
  proved require fits_plan(entry) and has_both_coordinates_or_neither(entry)
  claim before Tx.insert<Repeaters, Everyone, Repeater>(_, _, stored) { stored == entry }
  claim if succeeds { Tx.insert<Repeaters, Everyone, Repeater> called }
  claim never uses Db.write except [Tx.insert, announce]
  claim if succeeds {
    announce(_, none, entry) returned _ and announce.calls.size == 1
  }

  tx.insert(access.editable_repeaters(member), entry)
  announce(edit tx, none, entry)
}

fn overwrite(edit tx: Tx, member: SignedIn<Text>, before: Repeater, after: Repeater) {
  proved require fits_plan(after) and has_both_coordinates_or_neither(after)
  claim before Tx.save<Repeaters, Everyone, Repeater>(_, _, read, stored) {
    read == before and stored == after
  }

  claim if succeeds { Tx.save<Repeaters, Everyone, Repeater> called }
  claim never uses Db.write except [Tx.save, announce]
  claim if succeeds {
    announce(_, some(before), after) returned _ and announce.calls.size == 1
  }

  tx.save(access.editable_repeaters(member), before, after)
  announce(edit tx, before, after)
}

fn announce(edit tx: Tx, before: Repeater?, after: Repeater) {
  claim if succeeds {
    any changes.record(_, was, now) returned id {
      was == before and now == after and fan_out.start(_, id) called
    }
  }

  claim changes.record.calls.size <= 1 and fan_out.start.calls.size <= 1

  change_id = changes.record(edit tx, before, after)
  fan_out.start(edit tx, change_id)
}
