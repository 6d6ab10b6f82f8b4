// The routes that show members their alerts, and let staff retry those that failed.
import error
import json { AsText, Json }
import sql { Row }
import server/db { Page, Tx }
import server/http { SignedIn, Staff }
import server/owned
import server/repeats
import server/verbs { Verbs }
import ./access
import ./delivery
import ./progress { Delivery }
import ./repeater { Repeater }

const retry_route =
  http.plan<http.Writes, Text, Staff<Text>>("POST /alerts/retry", [], http.Takes())

pub fn add_routes(edit router: http.Router<Text>) {
  router.read("GET /alerts", list)

  // A retry takes every failed alert, and a million of them take minutes.
  router.with(http.Options { time_limit: forever }, slow => slow.writes(retry_route, retry))
}

data Alert {
  change_id: Int,
  made_at: Moment,
  search_ids: List<Int>,
  delivery: Delivery,
  before: AsText<Repeater>?,
  after: AsText<Repeater>,
}

Alert is Json { writes_null = true }
Alert is Row

fn list(member: SignedIn<Text>, paging: owned.Wanted<100>) -> Page<Alert> {
  alerts: sql.Rows<Alert> = """
    select change_id, made_at, search_ids, delivery, before, after
    from {access.own_alerts(member)} join {access.changes()} on repeater_change.id = change_id
    """
  db.page<Alert>(alerts, "change_id desc", paging.page())
}

data Retried is Json { retried: Int }

// A retry is many transactions, so it can't be a `change`, and takes the steps for an idempotency
// key itself. A repeat only retries anything if the first request was cut short.
fn retry(call: http.Call<Staff<Text>>) -> http.Response {
  key = repeats.key_sent(call, asks_first: true)
  retried = if db.transaction(tx => hold_if_new(edit tx, key)) {
    db.while_holding(key, () => db.beside_the_request(() => delivery.retry_failed(call.by)))
  } else {
    0
  }

  // This keeps the reply under the key, or answers a repeat as any `change` does.
  verbs.change_once<http.Router<Text>, Staff<Text>, (), Retried, error.Error>(
    call,
    key,
    :optional,
    (_, _) => Retried { retried },
  )
}

// Returns false if the key has been used. Otherwise a twin of this request now waits for it.
fn hold_if_new(edit tx: Tx, key: repeats.Key?) -> Bool {
  match tx.claim_key(key) {
    :first | :lapsed | :unsettled => tx.hold_key(5s)
    :same(_) | :different(_) => return false
    :running => fail repeats.still_running()
  }

  true
}
