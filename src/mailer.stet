// The settings that say where emails go, and whom they come from.
import settings
import smtp
import server/config
import server/mail

pub type Mailer {
  pub readonly relay: mail.Relay,
  pub readonly sender: smtp.Address,
  pub readonly is_log: Bool,  // Emails are then printed to the log, which a distance mustn't reach.
}

pub fn Mailer.from_settings() -> Mailer {
  sender = settings.parsed("MAIL_FROM", smtp.Address.parse, "an email address")
    else fail config.invalid("MAIL_FROM", "it isn't set")
  is_local = settings.bool("SMTP_LOCAL") else false  // Only a relay on this machine may skip TLS.
  var relay = if is_local { mail.relay_plain("SMTP") } else { mail.relay("SMTP") }
  if settings.has("SMTP_LOGIN") { relay = relay.with_login_from_env("SMTP_LOGIN") }
  Mailer { relay, sender, is_log: settings.text("SMTP") == "log" }
}
