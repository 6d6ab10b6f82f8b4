// The background job that turns a change into an alert for each member whom it concerns.
import cores
import error
import json { Json }
import sql { Everyone, Row }
import tasks
import server/db { Db, Tx }
import server/jobs
import server/jobs_sql { Queue }
import ./access { Alerts }
import ./changes { Change }
import ./delivery
import ./distance { MeasuredSearch }
import ./fields
import ./matching { Watch }
import ./search

// A job takes this many members, with all of their searches, and adds another job for the rest.
const members_per_batch = 25

// A batch that runs out of time does so on every try, so its members and all after them would never
// be alerted. The slowest one known, which is full of searches that use `like`, takes a minute.
const max_time_per_batch = 10m

data Batch { change_id: Int, after_member_id: Int }
Batch is Json { is_saved = true }

data Batches {}

Batches is jobs_sql.Queue<Text> {
  name = "fan_out"
  Value = Batch
}

// Call this in the transaction that records the change.
pub fn start(edit tx: Tx, change_id: Int) {
  // Ids start at 1, so the first batch skips nobody.
  claim any add(_, first) returned _ { first.change_id == change_id and first.after_member_id < 1 }

  add(edit tx, Batch { change_id, after_member_id: 0 })
}

fn add(edit tx: Tx, batch: Batch) {
  claim Queue.add called

  Batches {}.add(edit tx, "{batch.change_id}", batch)
}

pub fn run() {
  claim never uses Db.write except [add_alert]

  options = jobs.Options {
    give_up: :not_ever,
    max_concurrent: 4,
    try_timeout: max_time_per_batch,
    limits: tasks.Limits { cpu: :total(max_time_per_batch) },
  }

  Batches {}.run(:exact, (_: Text, job: jobs.Job<Batch>) => find(job.value), save, options)
}

data Found { members: Map<Int, List<Int>>, rest: Batch? }

fn find(batch: Batch) -> Found {
  // The searches that were loaded for this batch are judged by this change's own before and after.
  claim before matching.members_to_alert(watches, before, after) {
    any changes.get(id) returned change {
      id == batch.change_id
        and fields.is_record_of(after, change.after.value)
        and (before is none) == (change.before is none)
        and if before is some(record) and change.before is some(entry) {
          fields.is_record_of(record, entry.value)
        }
        and any searches_for(measured, after_member_id) returned stored {
          measured == change
            and after_member_id == batch.after_member_id
            and any watches_of(given) returned parsed {
              given == stored and identical(parsed, watches)
            }
        }
    }
  }

  claim if succeeds {
    any matching.members_to_alert returned chosen { identical(chosen, result.members) }
  }

  claim if succeeds {
    any searches_for returned stored { result.rest == rest_of(batch, stored) }
  }

  change = changes.get(batch.change_id)
  stored = searches_for(change, batch.after_member_id)
  watches = watches_of(stored)
  before = change.before.map(entry => fields.record_of(entry.value))
  after = fields.record_of(change.after.value)

  // This can be slow, so it's kept off the cores that serve requests.
  members = cores.compute(() => matching.members_to_alert(watches, before, after))
    else fail error.unavailable("the searches weren't all tested")

  Found { members, rest: rest_of(batch, stored) }
}

// A full batch is followed by another, which begins just after its last member.
fn rest_of(batch: Batch, stored: [MeasuredSearch]) -> Batch? {
  claim (result is none)
    == (Set.of(stored.map(saved => saved.search.member_id)).size < members_per_batch)
  claim if result is some(rest) {
    rest.change_id == batch.change_id
      and stored.any(saved => saved.search.member_id == rest.after_member_id)
      and stored.all(saved => saved.search.member_id <= rest.after_member_id)
  }

  member_ids = stored.map(saved => saved.search.member_id)
  if Set.of(member_ids).size < members_per_batch { return none }
  Batch { ..batch, after_member_id: try member_ids.max() }
}

fn searches_for(change: Change, after_member_id: Int) -> List<MeasuredSearch> {
  searches = access.searches_for_job().where("id <= {change.last_search_id}")
  measured = distance.from_searches(searches, access.past_searches_for_job(), change)

  // An edit that began before the change may still be under way. Only a transaction conflicts with
  // it, so that it's run again, and keeps what's judged here for the email.
  db.transaction(tx => tx.all<MeasuredSearch>("""
    select * from {measured}
    where member_id in (
      select distinct member_id from {searches}
      where member_id > {after_member_id} order by member_id limit {members_per_batch})
    order by id
    """))
}

// Each search was checked when it was saved. If a later release refuses one, as it would after
// dropping a field, that mustn't hold up everyone else's alerts.
fn watches_of(stored: [MeasuredSearch]) -> List<Watch> {
  claim every watch in result {
    any saved in stored { is_watch_of(watch, saved) }
  }

  claim every saved in stored {
    search.parse(saved.search.filter, saved.search.origin.point()) failed _
      or any watch in result { is_watch_of(watch, saved) }
  }

  var watches = List<Watch>()
  for saved in stored {
    parsed = search.parse(saved.search.filter, saved.search.origin.point()) catch _ {
      Log.line("saved search {saved.search.id} is no longer valid, and alerts nobody")
      continue
    }

    watches.push(Watch {
      search_id: saved.search.id,
      member_id: saved.search.member_id,
      search: parsed,
      distances: saved.distances,
    })
  }

  watches
}

spec fn is_watch_of(watch: Watch, saved: MeasuredSearch) -> Bool {
  watch.search_id == saved.search.id
    and watch.member_id == saved.search.member_id
    and watch.distances == saved.distances
    and any search.parse(text, origin) returned parsed {
      text == saved.search.filter
        and origin == saved.search.origin.point()
        and identical(parsed, watch.search)
    }
}

data NewAlert is Row { member_id: Int, change_id: Int, search_ids: List<Int> }

// If one of the members has just been removed, this fails, and the next try leaves them out.
fn save(_: Text, edit tx: Tx, batch: Batch, found: Found) {
  // The alerts that are saved are exactly the ones that were chosen, and each has its email
  // started.
  claim before add_alert(_, alert) {
    alert.change_id == batch.change_id and found.members.get(alert.member_id) == alert.search_ids
  }

  claim if succeeds {
    every member_id, _ in found.members {
      any add_alert(_, alert) returned _ { alert.member_id == member_id }
    }
  }

  claim if succeeds and found.rest is some(rest) { add(_, rest) called }

  for member_id, search_ids in found.members {
    add_alert(edit tx, NewAlert { member_id, change_id: batch.change_id, search_ids })
  }

  if found.rest is some(rest) { add(edit tx, rest) }
}

fn add_alert(edit tx: Tx, alert: NewAlert) {
  claim before Tx.insert<Alerts, Everyone, NewAlert>(_, _, stored) { stored == alert }
  claim if succeeds {
    Tx.insert<Alerts, Everyone, NewAlert> called
      and delivery.start(_, alert.member_id, alert.change_id) called
  }

  claim never uses Db.write except [Tx.insert]

  tx.insert(access.alerts_for_job(), alert)
  delivery.start(edit tx, alert.member_id, alert.change_id)
}
