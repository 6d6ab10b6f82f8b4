// The background job that emails an alert, at most once. progress.stet says how.
import codec
import smtp
import server/db { Db, Tx }
import server/jobs
import server/jobs_sql { Queue }
import server/mail
import ./changes { Change }
import ./drafts { Draft }
import ./mailer { Mailer }
import ./progress { Delivery, Step }
import ./stored_alerts { AlertKey, alert_at, take_step }
import ./wording

// This counts from the alert's change.
pub const give_up_after = 7 * 24h

// The wait after a relay has been given a whole email, and hasn't taken it.
const wait_after_deferral = 5m

// These are SMTP's own. A try's default is 20 s for an answer, which a slow relay would never meet.
const smtp_time_limits = mail.Options {}

fn describe(key: AlertKey) -> LogLine {
  "the email to member {key.member_id} about change {key.change_id}"
}

data Emails {}

Emails is jobs_sql.Queue<Text> {
  name = "emails"
  Value = AlertKey
}

// Call this in the transaction that adds the alert.
pub fn start(edit tx: Tx, member_id: Int, change_id: Int) {
  claim Queue.add called

  Emails {}.add(edit tx, "{member_id}", AlertKey { member_id, change_id })
}

pub fn run(mailer: Mailer) {
  claim never uses network except [mail.try_send_smtp_if, Db]
  claim never uses Db.write except [take_step]

  // `send` gives up by itself, so that the alert can say so.
  options = jobs.Options { give_up: :not_ever, try_timeout: mail.try_timeout }
  Emails {}.run(
    :one_peer,
    (_: Text, job: jobs.Job<AlertKey>) => send(mailer, job.value, new_mark()),
    save,
    options,
  )
}

fn new_mark() -> Text { codec.hex(Random.bytes(16)) }

spec fn is_email_for(email: smtp.Mail, draft: Draft, change: Change, is_log: Bool) -> Bool {
  email.to is [only]
    and smtp.Address.parse_international(draft.email) == only.address
    and email.cc.is_empty()
    and email.bcc.is_empty()
    and wording.subject(change) returned email.subject
    and wording.body(change, draft.searches.value, is_log) returned email.text
}

// One try. It returns the step that's left to be saved, if any.
fn send(mailer: Mailer, key: AlertKey, mark: Text) -> Step? {
  // It offers one email, to this alert's member alone, about this change and their own searches.
  claim mail.try_send_smtp_if.calls.size <= 1
  claim before mail.try_send_smtp_if(_, _, email, _, _, _) {
    any drafts.find(_, asked, measured) returned found {
      asked == key and found is some(draft) and any changes.get(id) returned change {
        id == key.change_id
          and measured == change
          and is_email_for(email, draft, change, mailer.is_log)
      }
    }
  }

  // It only makes and undoes its own mark, and only undoes that if the relay didn't take the email.
  claim before take_step(_, marked, step) { marked == key and step == :mark(mark) }
  claim if succeeds and result is some(:defer(undone)) {
    undone == mark and mail.try_send_smtp_if returned (:retry(_) | :busy(_))
  }

  claim if succeeds and result is some(:end(:failed, some(undone))) {
    undone == mark and mail.try_send_smtp_if returned (:give_up(_, _) | :retry(_) | :busy(_))
  }

  claim if succeeds { result is not some(:retry) }
  claim if succeeds {
    (result is some(:end(:sent, _))) == (mail.try_send_smtp_if returned :done(_))
  }

  // The job only ends with nothing to save if no email is owed, or if the relay may have taken it.
  claim if succeeds and result is none {
    drafts.find returned none or mail.try_send_smtp_if returned :outcome_unknown(_)
  }

  claim if succeeds and result is some(:end(:canceled, _)) {
    any drafts.find returned found { found is some(draft) and draft.searches.value.is_empty() }
  }

  // It only gives up on an address that's unusable, on a refusal, or after a week.
  claim if succeeds and result is some(:end(:failed, _)) {
    smtp.Address.parse_international returned none
      or mail.try_send_smtp_if returned :give_up(_, _)
      or (mail.try_send_smtp_if returned (:retry(_) | :busy(_))
        and any changes.get returned change {
          any Clock.now returned now { now - change.made_at >= 7 * 24h }
        })
  }

  change = changes.get(key.change_id)
  draft = try db.snapshot(tx => drafts.find(edit tx, key, change))
  if draft.searches.value.is_empty() { return :end(:canceled, mark: none) }

  address = smtp.Address.parse_international(draft.email) else return :end(:failed, mark: none)
  email = smtp.Mail {
    sender: smtp.Mailbox { name: "Repeater directory", address: mailer.sender },
    to: [smtp.Mailbox { name: "", address }],
    subject: wording.subject(change),
    text: wording.body(change, draft.searches.value, hides_distances: mailer.is_log),
  }

  var may_have_marked = false
  verdict = mail.try_send_smtp_if(mailer.relay, "", email, smtp_time_limits, confirm: () => {
    // The relay only gets the last line once this try's mark has been committed.
    claim if succeeds and result {
      db.transaction<Bool> returned true
        and mark_if_current(_, key, change, draft, mark) returned true
    }

    may_have_marked = true
    db.transaction(tx => mark_if_current(edit tx, key, change, draft, mark))
  })

  if verdict is :give_up(e, _) | :outcome_unknown(e) | :retry(e) | :busy(e) {
    Log.line("a try of {describe(key)} ended: {e}")
  }

  match verdict {
    :done(_) => :end(:sent, mark)
    :give_up(_, _) => :end(:failed, mark)
    :outcome_unknown(_) => none
    :retry(e) | :busy(e) => {
      if Clock.now() - change.made_at >= give_up_after { return :end(:failed, mark) }

      // Undoing a mark is left to `save`, which waits for the database if that's down.
      if may_have_marked { return :defer(mark) }
      fail e
    }
  }
}

// The relay may have taken a while to get this far. If the member's address or searches have
// changed since the email was worded, it's dropped, and a later try words another.
fn mark_if_current(
  edit tx: Tx,
  key: AlertKey,
  change: Change,
  worded_from: Draft,
  mark: Text,
) -> Bool {
  claim if succeeds and result {
    drafts.find(_, key, change) returned some(worded_from)
      and take_step(_, key, :mark(mark)) returned true
  }

  drafts.find(edit tx, key, change) == worded_from and take_step(edit tx, key, :mark(mark))
}

fn save(owner: Text, edit tx: Tx, key: AlertKey, left: Step?) {
  claim before take_step(_, saved, step) { saved == key and left == step }
  claim if succeeds and left is not none { take_step called }
  claim if succeeds and left is some(:defer(_)) { Queue.add called }

  if left is some(step) { _ = take_step(edit tx, key, step) }
  match left {
    some(:defer(_)) => Emails {}.add(edit tx, owner, key, at: Clock.now() + wait_after_deferral)
    some(:end(:failed, _)) | none => log_if_undelivered(edit tx, key)
    else => {}
  }
}

// This goes by the stored alert, since the try that left it unconfirmed may have died.
fn log_if_undelivered(edit tx: Tx, key: AlertKey) {
  match tx.one<Delivery>("select delivery from {alert_at(key)}") {
    some(:failed) => tx.log_after_commit("{describe(key)} has failed, until staff retry it")
    some(:unconfirmed) =>
      tx.log_after_commit("{describe(key)} is unconfirmed, and may not have been sent")
    else => {}
  }
}
