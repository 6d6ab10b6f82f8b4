stet 55 sha384:26ddffcae810c9e652173bd82c143449b901fbec22662ef3d37be99e9c436ea6b13803723d2f2c6d0cbd96cded67af8a

// All that this program may access. If its code needs more, stet check says what to add.
limits src/main.stet
  may listen on ($HOST or 127.0.0.1):($PORT or 8080)
  may connect to $DATABASE_URL
  may connect to $SMTP

  // One file says which rows a statement can reach. Plain SQL can reach any (stet doc POSTGRES).
  only src/access may use server/tables
  only src/edits may use src/access.editable_repeaters
  only src/fan_out, src/stored_alerts may use src/access.alerts_for_job
  only src/delivery, src/drafts may use src/stored_alerts.alert_at
  only src/delivery may use src/stored_alerts.take_step, src/drafts.find
  only src/fan_out, src/drafts may use src/access.searches_for_job, src/access.past_searches_for_job
  only src/drafts may use src/access.accounts_for_job
  nobody may use db.unchecked

  // One file sends mail. The other only sets up the relay.
  only src/delivery, src/mailer may use server/mail
  only src/delivery may use server/mail except mail.relay, mail.relay_plain, mail.Relay.with_login_from_env
