// The route by which staff have the emails that failed tried again.
import error
import json { Json }
import sql { Everyone }
import server/db { Db, Tx }
import server/http { Staff }
import server/repeats
import server/row
import server/verbs
import ./access { Alerts }
import ./delivery { give_up_after }
import ./stored_alerts { AlertKey, StoredAlert }

const route = http.plan<http.Writes, Text, Staff<Text>>("POST /alerts/retry", [], http.Takes())

pub fn add_routes(edit router: http.Router<Text>) {
  // A retry takes every failed alert, and a million of them take minutes.
  router.with(http.Options { time_limit: forever }, slow => slow.writes(route, answer))
}

// ## The request

data Retried is Json { retried: Int }

// A retry is many transactions, so it can't be a `change`, and takes the steps for an idempotency
// key itself. A repeat only retries anything if the first request was cut short.
fn answer(call: http.Call<Staff<Text>>) -> http.Response {
  key = repeats.key_sent(call, asks_first: true)
  if not db.transaction(tx => hold_if_new(edit tx, key)) { return reply(call, key, none) }

  count = db.while_holding(key, () => db.beside_the_request(() => retry_failed(call.by)))
  reply(call, key, Retried { retried: count })
}

// Keeps `outcome` under the key, and sends it. A request whose key has been used has no outcome,
// and is answered from that key, as for any `change`.
fn reply(call: http.Call<Staff<Text>>, key: repeats.Key?, outcome: Retried?) -> http.Response {
  verbs.change_once<http.Router<Text>, Staff<Text>, (), Retried, error.Error>(
    call,
    key,
    :optional,
    (_, _) => outcome else fail error.unavailable("the key expired as its repeat was answered"),
  )
}

// `db.while_holding` renews the hold for as long as the retry runs. It's short so that, if this
// server dies, the same request can soon be taken up by another.
const key_hold_time = 5s

// Returns false if the key has been used. Otherwise a twin of this request now waits for it.
fn hold_if_new(edit tx: Tx, key: repeats.Key?) -> Bool {
  match tx.claim_key(key) {
    :first | :lapsed | :unsettled => tx.hold_key(key_hold_time)
    :same(_) | :different(_) => return false
    :running => fail repeats.still_running()
  }

  true
}

// ## Putting alerts back to waiting

// A transaction that takes long keeps conflicting with other writes, and is never saved.
const retries_per_transaction = 100

// A week's alerts may be too many to hold at once.
const keys_per_read = 10_000

// Puts each failed alert whose change is under a week old back to waiting. Returns their number.
//
// It goes through them once, in order, so it doesn't take one again that's refused meanwhile. If
// it's cut short, those that it hasn't reached are still failed.
fn retry_failed(staff: Staff<Text>) -> Int {
  claim never uses Db.write except [retry_batch]

  oldest = row.required(db.one<Moment>("select now() - {give_up_after}"))
  failed = access.alerts_for_staff(staff).where("""
    delivery = 'failed' and change_id in (
      select repeater_change.id from {access.changes()} where repeater_change.made_at > {oldest})
    """)

  var count = 0, last = AlertKey { member_id: 0, change_id: 0 }
  loop {
    keys = db.all<AlertKey>("""
      select member_id, change_id from {failed}
      where (member_id, change_id) > ({last.member_id}, {last.change_id})
      order by member_id, change_id limit {keys_per_read}
      """)
    last = keys.last() else return count
    for batch in keys.chunks(retries_per_transaction) {
      count += db.transaction(tx => retry_batch(edit tx, staff, batch))
    }
  }
}

// Returns how many of them were still failed, since another retry may have got there first.
fn retry_batch(edit tx: Tx, staff: Staff<Text>, keys: [AlertKey]) -> Int {
  claim never uses Db.write except [retry_alert]

  (member_ids, change_ids) = (keys.map(key => key.member_id), keys.map(key => key.change_id))
  alerts = tx.all<StoredAlert>("""
    select * from {access.alerts_for_staff(staff)}
    where delivery = 'failed' and (member_id, change_id) in (
      select * from unnest({member_ids}::int8[], {change_ids}::int8[]))
    order by member_id, change_id
    """)
  for alert in alerts { retry_alert(edit tx, staff, alert) }
  alerts.size
}

// `alert` is as this transaction read it.
fn retry_alert(edit tx: Tx, staff: Staff<Text>, alert: StoredAlert) {
  claim before Tx.save<Alerts, Everyone, StoredAlert>(_, _, was, now) {
    was == alert and now == StoredAlert { ..alert, progress: alert.progress.after(:retry) }
  }

  claim if succeeds {
    Tx.save<Alerts, Everyone, StoredAlert> called
      and delivery.start(_, alert.member_id, alert.change_id) called
  }

  claim never uses Db.write except [Tx.save]

  retried = StoredAlert { ..alert, progress: alert.progress.after(:retry) }
  tx.save(access.alerts_for_staff(staff), alert, retried)
  delivery.start(edit tx, alert.member_id, alert.change_id)
}
