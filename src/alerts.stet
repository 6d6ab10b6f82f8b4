// The routes that show members their alerts, and let staff retry those that failed.
import json { AsText, Json }
import sql { Row }
import server/db { Page, Tx }
import server/http { SignedIn, Staff }
import server/owned
import server/verbs { Verbs }
import ./access
import ./delivery
import ./progress { Delivery }
import ./repeater { Repeater }

pub fn add_routes(edit router: http.Router<Text>) {
  router.read("GET /alerts", list)

  // A retry takes every failed alert in one transaction, and a million of them take minutes.
  router.with(http.Options { time_limit: 30m }, slow => slow.change("POST /alerts/retry", retry))
}

data Alert {
  change_id: Int,
  made_at: Moment,
  search_ids: List<Int>,
  delivery: Delivery,
  before: AsText<Repeater>?,
  after: AsText<Repeater>,
}

Alert is Json { writes_null = true }
Alert is Row

fn list(member: SignedIn<Text>, paging: owned.Wanted<100>) -> Page<Alert> {
  alerts: sql.Rows<Alert> = """
    select change_id, made_at, search_ids, delivery, before, after
    from {access.own_alerts(member)} join {access.changes()} on repeater_change.id = change_id
    """
  db.page<Alert>(alerts, "change_id desc", paging.page())
}

data Retried is Json { retried: Int }

fn retry(staff: Staff<Text>, edit tx: Tx) -> Retried {
  Retried { retried: delivery.retry_failed(edit tx, staff) }
}
