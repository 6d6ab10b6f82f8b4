// The background job that turns a change into an alert for each member whom it concerns.
import json { Json }
import sql { Row }
import server/db { Tx }
import server/jobs
import server/jobs_sql { Queue }
import ./access
import ./changes { Change }
import ./delivery
import ./fields
import ./matching { Watch }
import ./search

// A job takes this many members, with all of their searches, and adds another job for the rest.
const members_per_batch = 25

data Batch { change_id: Int, after_member_id: Int }
Batch is Json { is_saved = true }

data Batches {}

Batches is jobs_sql.Queue<Text> {
  name = "fan_out"
  Value = Batch
}

// Call this in the transaction that records the change.
pub fn start(edit tx: Tx, change_id: Int) { add(edit tx, Batch { change_id, after_member_id: 0 }) }

fn add(edit tx: Tx, batch: Batch) { Batches {}.add(edit tx, "{batch.change_id}", batch) }

pub fn run() {
  options = jobs.Options { give_up: :not_ever, max_concurrent: 4 }
  Batches {}.run(:exact, (_: Text, job: jobs.Job<Batch>) => find(job.value), save, options)
}

data StoredSearch is Row { id: Int, member_id: Int, filter: Text }
data Found { members: Map<Int, List<Int>>, rest: Batch? }

fn find(batch: Batch) -> Found {
  change = changes.get(batch.change_id)
  stored = searches_for(change, batch.after_member_id)
  members = matching.members_to_alert(
    stored.filter_map(saved => watch_of(saved)),
    change.before.map(before => fields.record_of(before.value)),
    fields.record_of(change.after.value),
  )

  member_ids = Set.of(stored.map(saved => saved.member_id)).keys()
  if member_ids.size == members_per_batch and member_ids.max() is some(after_member_id) {
    return Found { members, rest: Batch { ..batch, after_member_id } }
  }

  Found { members, rest: none }
}

fn searches_for(change: Change, after_member_id: Int) -> List<StoredSearch> {
  searches = access.searches_for_job().where("id <= {change.last_search_id}")
  db.all<StoredSearch>("""
    select * from {searches}
    where member_id in (
      select distinct member_id from {searches}
      where member_id > {after_member_id} order by member_id limit {members_per_batch})
    order by id
    """)
}

// Each search was checked when it was saved. If a later release refuses one, as it would after
// dropping a field, that mustn't hold up everyone else's alerts.
fn watch_of(saved: StoredSearch) -> Watch? {
  parsed = search.parse(saved.filter) catch _ {
    Log.line("saved search {saved.id} is no longer valid, and alerts nobody")
    return none
  }

  Watch { search_id: saved.id, member_id: saved.member_id, search: parsed }
}

// If one of the members has just been removed, this fails, and the next try leaves them out.
fn save(_: Text, edit tx: Tx, batch: Batch, found: Found) {
  for member_id, search_ids in found.members {
    tx.execute("""
      insert into {access.alerts_for_job()} (member_id, change_id, search_ids)
      values ({member_id}, {batch.change_id}, {search_ids}::bigint[])
      """)
    delivery.start(edit tx, member_id, batch.change_id)
  }

  if found.rest is some(rest) { add(edit tx, rest) }
}
