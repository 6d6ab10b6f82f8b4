// The background job that emails an alert, at most once.
//
// An alert is marked `unconfirmed` just before the relay gets the line that completes its email,
// and only a `waiting` alert can be marked. The mark is only undone by the try that made it, once
// that knows that the relay didn't take the email. So a crash or a lost reply at that moment may
// lose an email, but can't repeat one.
import codec
import json { Json }
import settings
import smtp
import sql { Row }
import server/config
import server/db { Tx }
import server/jobs
import server/jobs_sql { Queue }
import server/mail
import ./access { Alerts }
import ./changes
import ./wording

pub type Delivery =
  | waiting
  | unconfirmed  // The relay may have taken it.
  | sent
  | canceled  // Every search that matched was deleted first.
  | failed    // The relay refused it, or didn't take it in time.

pub Delivery is Json, Row

const give_up_after = 7 * 24h

// The wait after a relay has been given a whole email, and hasn't taken it.
const wait_after_deferral = 5m

pub type Mailer { relay: mail.Relay, sender: smtp.Address }

pub fn Mailer.from_settings() -> Mailer {
  sender = settings.parsed("MAIL_FROM", smtp.Address.parse, "an email address")
    else fail config.invalid("MAIL_FROM", "it isn't set")
  is_local = settings.bool("SMTP_LOCAL") else false  // Only a relay on this machine may skip TLS.
  var relay = if is_local { mail.relay_plain("SMTP") } else { mail.relay("SMTP") }
  if settings.has("SMTP_LOGIN") { relay = relay.with_login_from_env("SMTP_LOGIN") }
  Mailer { relay, sender }
}

data AlertKey { member_id: Int, change_id: Int }
AlertKey is Json { is_saved = true }

data Emails {}

Emails is jobs_sql.Queue<Text> {
  name = "emails"
  Value = AlertKey
}

// Call this in the transaction that adds the alert.
pub fn start(edit tx: Tx, member_id: Int, change_id: Int) {
  Emails {}.add(edit tx, "{member_id}", AlertKey { member_id, change_id })
}

pub fn run(mailer: Mailer) {
  // `send` gives up by itself, so that the alert can say so.
  options = jobs.Options { give_up: :not_ever }
  Emails {}.run(
    :one_peer,
    (_: Text, job: jobs.Job<AlertKey>) => send(mailer, job.value),
    save,
    options,
  )
}

fn alert_at(key: AlertKey) -> sql.Writable<Alerts, sql.Everyone> {
  access.alerts_for_job().where("member_id = {key.member_id} and change_id = {key.change_id}")
}

// What a try leaves to be saved. `mark` tells that try's mark from any other's.
type Outcome = nothing | ended(Delivery, mark: Text?) | deferred(mark: Text)

data Waiting is Row { email: Text, search_names: List<Text> }

fn find_waiting(key: AlertKey) -> Waiting? {
  db.one<Waiting>("""
    select account.email, array(
      select saved_search.name from {access.searches_for_job()}
      where saved_search.member_id = alert.member_id and saved_search.id = any(alert.search_ids)
      order by saved_search.id) as search_names
    from {alert_at(key)} join {access.accounts_for_job()} on account.id = alert.member_id
    where alert.delivery = 'waiting' and account.email is not null
    """)
}

fn send(mailer: Mailer, key: AlertKey) -> Outcome {
  waiting = find_waiting(key) else return :nothing
  if waiting.search_names.is_empty() { return :ended(:canceled, mark: none) }

  change = changes.get(key.change_id)
  address = smtp.Address.parse_international(waiting.email) else return :ended(:failed, mark: none)
  email = smtp.Mail {
    sender: smtp.Mailbox { name: "Repeater directory", address: mailer.sender },
    to: [smtp.Mailbox { name: "", address }],
    subject: wording.subject(change),
    text: wording.body(change, waiting.search_names),
  }

  mark = codec.hex(Random.bytes(16))
  var may_have_marked = false
  verdict = mail.try_send_smtp_if(mailer.relay, "", email, confirm: () => {
    may_have_marked = true
    try_to_mark(key, mark)
  })

  match verdict {
    :done(_) => :ended(:sent, mark)
    :give_up(_, _) => :ended(:failed, mark)
    :outcome_unknown(_) => :nothing
    :retry(e) | :busy(e) => {
      if Clock.now() - change.made_at >= give_up_after { return :ended(:failed, mark) }

      // Undoing a mark is left to `save`, which waits for the database if that's down.
      if may_have_marked { return :deferred(mark) }
      fail e
    }
  }
}

fn try_to_mark(key: AlertKey, mark: Str) -> Bool {
  db.transaction(tx => {
    tx.execute_and_count(
      "update {alert_at(key)} set delivery = 'unconfirmed', mark = {mark} where delivery = 'waiting'"
    ) == 1
  })
}

fn save(owner: Text, edit tx: Tx, key: AlertKey, outcome: Outcome) {
  match outcome {
    :nothing => {}
    :ended(delivery, mark) => tx.execute("""
      update {alert_at(key)} set delivery = {delivery}, mark = null
      where delivery = 'waiting' or mark = {mark}
      """)
    :deferred(mark) => {
      tx.execute("update {alert_at(key)} set delivery = 'waiting', mark = null where mark = {mark}")
      Emails {}.add(edit tx, owner, key, at: Clock.now() + wait_after_deferral)
    }
  }
}
