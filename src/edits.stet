// Every write to the directory, each of which starts its alerts in the same transaction.
// package.stet keeps other modules from making one.
import server/db { Tx }
import server/http { SignedIn }
import server/row
import ./access
import ./approval { Approved }
import ./changes
import ./fan_out
import ./repeater { Repeater }

pub fn add(edit tx: Tx, member: SignedIn<Text>, entry: Approved) -> Repeater {
  new = entry.details
  added = row.required(tx.execute_one<Repeater>("""
    insert into {access.editable_repeaters(member)}
      (band, output_hz, input_hz, offset_hz, split, tone, location, county, mode, status)
    values (
      {entry.band}, {new.output_hz}, {entry.input_hz}, {new.offset_hz}, {new.split}, {new.tone},
      {new.location}, {new.county}, {new.mode}, {new.status})
    returning *
    """))

  announce(edit tx, none, added)
  added
}

// `before` is the entry as this transaction read it.
pub fn update(edit tx: Tx, member: SignedIn<Text>, before: Repeater, entry: Approved) -> Repeater {
  new = entry.details
  after = row.required(tx.execute_one<Repeater>("""
    update {access.editable_repeaters(member)} set
      band = {entry.band}, output_hz = {new.output_hz}, input_hz = {entry.input_hz},
      offset_hz = {new.offset_hz}, split = {new.split}, tone = {new.tone},
      location = {new.location}, county = {new.county}, mode = {new.mode}, status = {new.status}
    where id = {before.id}
    returning *
    """))

  if after != before { announce(edit tx, before, after) }
  after
}

fn announce(edit tx: Tx, before: Repeater?, after: Repeater) {
  change_id = changes.record(edit tx, before, after)
  fan_out.start(edit tx, change_id)
}
