// Every write to the directory. package.stet keeps other modules from making one.
import server/db { Tx }
import server/http { SignedIn }
import server/row
import ./access
import ./approval { Approved }
import ./repeater { Repeater }

pub fn add(edit tx: Tx, member: SignedIn<Text>, entry: Approved) -> Repeater {
  new = entry.details
  row.required(tx.execute_one<Repeater>("""
    insert into {access.editable_repeaters(member)}
      (band, output_hz, input_hz, offset_hz, split, tone, location, county, mode, status)
    values (
      {entry.band}, {new.output_hz}, {entry.input_hz}, {new.offset_hz}, {new.split}, {new.tone},
      {new.location}, {new.county}, {new.mode}, {new.status})
    returning *
    """))
}
