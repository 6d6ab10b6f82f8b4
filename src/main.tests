import server/db { Schema }
import server/scenarios { checkpoint, wait }
import server/test_db

with scenarios

test "the server doesn't start without a long enough admin's token, or without a sender" {
  (given, at_fault): (List<Str>, Str) = each(
    (["ADMIN_TOKEN=0123456789abcde", "MAIL_FROM=alerts@example.com", "SMTP=log"], "ADMIN_TOKEN"),
    (["MAIL_FROM=alerts@example.com", "SMTP=log"], "ADMIN_TOKEN"),
    (["ADMIN_TOKEN=0123456789abcdef", "SMTP=log"], "MAIL_FROM"),
  )
  test_db.run(main, database.Migrations.steps, autostart: false, settings: given, () => {
    since = checkpoint()
    scenarios.start([])
    wait(1s)
    expect since.exit_codes() == [2] and since.was_logged(at_fault)
  })
}
