// Loads what an alert's email is worded from, apart from its change.
import json { AsText }
import sql { Row }
import server/db { Tx }
import ./access
import ./changes { Change }
import ./distance
import ./point
import ./stored_alerts { AlertKey, alert_at }
import ./wording { Matched }

// The member's address, and the searches that matched and that they still have.
pub data Draft is Row { email: Text, searches: AsText<List<Matched>> }

// Returns none unless the alert is waiting. `change` is the alert's own, so the distances are the
// same however the entry or a search has moved since.
pub fn find(edit tx: Tx, key: AlertKey, change: Change) -> Draft? {
  searches = access.searches_for_job()
  measured = distance.from_searches(searches, access.past_searches_for_job(), change)
  tx.one<Draft>("""
    select account.email, to_jsonb(array(
      select jsonb_build_object('name', earlier.name, 'distances',
        case when earlier.near_latitude is not null then
          jsonb_build_object('before_mi', earlier.before_mi, 'after_mi', earlier.after_mi) end,
        'has_same_point', ({point.is_same_in_sql}) is true)
      from (select * from {measured}) earlier
        join (select * from {searches}) later on later.id = earlier.id
      where earlier.member_id = alert.member_id and earlier.id = any(alert.search_ids)
      order by earlier.id)) as searches
    from {alert_at(key)} join {access.accounts_for_job()} on account.id = alert.member_id
    where alert.delivery = 'waiting' and account.email is not null
    """)
}
