// The route that shows members their alerts.
import json { AsText, Json }
import sql { Row }
import server/db { Page }
import server/http { SignedIn }
import server/owned
import server/verbs { Verbs }
import ./access
import ./progress { Delivery }
import ./repeater { Repeater }

pub fn add_routes(edit router: http.Router<Text>) { router.read("GET /alerts", list) }

data Alert {
  change_id: Int,
  made_at: Moment,
  search_ids: List<Int>,
  delivery: Delivery,
  before: AsText<Repeater>?,
  after: AsText<Repeater>,
}

Alert is Json { writes_null = true }
Alert is Row

fn list(member: SignedIn<Text>, paging: owned.Wanted<100>) -> Page<Alert> {
  alerts: sql.Rows<Alert> = """
    select change_id, made_at, search_ids, delivery, before, after
    from {access.own_alerts(member)} join {access.changes()} on repeater_change.id = change_id
    """
  db.page<Alert>(alerts, "change_id desc", paging.page())
}
