// A shared directory of amateur radio repeaters, whose members are emailed when an entry that
// matches one of their saved searches changes. Any number of copies can share the database.
// NOTES.md lists the rules that must always hold.

import cores
import keys
import settings
import system
import server/config
import server/db { Db, Tx }
import server/http
import server/mail
import server/tables { OfMember, Shared }
import ./access { Role }
import ./accounts
import ./alerts
import ./changes
import ./database
import ./delivery
import ./directory
import ./edits
import ./fan_out
import ./mailer { Mailer }
import ./past_searches
import ./retry
import ./saved_searches
import ./search
import ./stored_alerts

// Every route and job writes entries through these two, which only take one that fits the band
// plan.
claim never uses access.editable_repeaters except [edits.insert, edits.overwrite]
claim never uses Shared.rows except [access.repeaters, access.editable_repeaters, access.changes]

// No change is recorded, and so nobody is alerted, without one of those writes.
claim never uses changes.record except [edits.insert, edits.overwrite]
claim never uses fan_out.start except [edits.insert, edits.overwrite]

// No other route stores a search, so none can skip the check of its fields.
claim never uses access.editable_own_searches except [
  saved_searches.save,
  saved_searches.overwrite,
  saved_searches.delete,
]

claim never uses saved_searches.overwrite except [saved_searches.update]
claim never uses access.editable_own_past_searches except [past_searches.keep]
claim never uses past_searches.keep except [saved_searches.overwrite]

claim never uses OfMember.writable except [
  access.editable_own_searches,
  access.editable_own_past_searches,
]

// Only a search that's already saved skips the check for impossible values.
claim never uses search.parse except [
  search.parse_new,
  saved_searches.edited,
  saved_searches.run,
  fan_out.watches_of,
]

// Only a try of the email job sends mail. Only that and a retry by staff move an alert on.
claim never uses mail.try_send_smtp_if except [delivery.send]
claim never uses stored_alerts.take_step except [delivery.send, delivery.save]
claim never uses access.alerts_for_staff except [retry.retry_failed]

// Apart from these, a statement only reaches the searches, alerts and account of whoever is signed
// in. `column` only tells the library which column has a table's ids.
claim never uses OfMember.whole except [
  access.sign_in,
  access.accounts_for_staff,
  access.alerts_for_staff,
  access.Searches.column,
  access.last_search_id,
  access.searches_for_job,
  access.past_searches_for_job,
  access.alerts_for_job,
  access.accounts_for_job,
]

// The last search's id is only noted on a change.
claim never uses access.last_search_id except [changes.record]

// No request reaches the jobs' rows.
claim never uses access.searches_for_job except [fan_out.run, delivery.run]
claim never uses access.past_searches_for_job except [fan_out.run, delivery.run]
claim never uses access.alerts_for_job except [fan_out.run, delivery.run]
claim never uses access.accounts_for_job except [delivery.run]

fn add_routes(edit router: http.Router<Text>, mailer: Mailer) {
  from mailer

  accounts.add_routes(edit router)
  directory.add_routes(edit router)
  saved_searches.add_routes(edit router)
  alerts.add_routes(edit router)
  retry.add_routes(edit router)
  router.background(fan_out.run)
  router.background(() => delivery.run(mailer))
  router.health("/healthz", () => true)
}

// HOSTS lists the names that the server answers to, and DATABASE_URL names the database.
fn main() {
  system.private_file_modes()  // so that this machine's other users can't read what it saves
  host = settings.host("HOST") else "127.0.0.1"
  port = settings.port("PORT") else 8080
  admin_token = Keys.get("ADMIN_TOKEN") else fail config.invalid("ADMIN_TOKEN", "it isn't set")
  if not keys.has_min_size(admin_token, 16) {
    fail config.invalid("ADMIN_TOKEN", "it's under 16 bytes, so it could be guessed")
  }

  http_config = http.Config { max_body: 65_536, staff_role: Int(Role.staff) }

  // Check the settings first, since a migration can't be undone.
  http_config.validate(host)
  _ = Mailer.from_settings()

  // Transactions behave as if they ran one at a time, across all copies of the server. So what a
  // handler has checked is still true when it commits.
  var opened = db.open_from_settings(db.all_serializable())
  opened.migrate<database.Migrations>()

  // Up to four cores serve requests. They share what's created above, and the database's
  // connections.
  cores.each(config.core_count(port), _ => {
    mailer = Mailer.from_settings()
    with Db = opened {
      http.serve(
        host,
        port,
        http_config,
        request => access.sign_in(request, admin_token),
        http.json_errors,
        router => add_routes(edit router, mailer),
      )
    }
  })
}
