// An alert's row, and how a try of its email saves a step on it.
import json { Json }
import sql { Everyone, Row }
import server/db { Db, Tx }
import ./access { Alerts }
import ./progress { Progress, Step }

// The email job's queue holds these as JSON.
pub data AlertKey { member_id: Int, change_id: Int }
AlertKey is Json { is_saved = true }
AlertKey is Row

pub fn alert_at(key: AlertKey) -> sql.Writable<Alerts, Everyone> {
  access.alerts_for_job().where("member_id = {key.member_id} and change_id = {key.change_id}")
}

pub data StoredAlert { member_id: Int, change_id: Int, progress: Progress }
StoredAlert is Row { keyed_by = ["member_id", "change_id"] }

// Returns whether the step changed the alert. It can't if its member has been removed.
pub fn take_step(edit tx: Tx, key: AlertKey, step: Step) -> Bool {
  claim before Tx.save<Alerts, Everyone, StoredAlert>(_, _, was, now) {
    last Tx.one<StoredAlert> returned some(read)
      and was == read
      and now == StoredAlert { ..was, progress: was.progress.after(step) }
  }

  claim if succeeds {
    result == any Tx.save<Alerts, Everyone, StoredAlert>(_, _, was, now) returned _ { was != now }
  }

  claim never uses Db.write except [Tx.save]

  was = tx.one<StoredAlert>("select * from {alert_at(key)}") else return false
  now = StoredAlert { ..was, progress: was.progress.after(step) }
  tx.save(access.alerts_for_job(), was, now)
  now != was
}
