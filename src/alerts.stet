// Mails the managers about each mismatch. The mail has only a link, so that it can't tell a
// stranger whose key may have been copied.
import error
import json { Json }
import smtp
import server/backend { Tx }
import server/jobs
import server/mail
import server/members { Member }
import ./mail_settings { Mailer }
import ./roles
import ./state { database }

data Alert { manager_id: Text, pouch_id: Text }

Alert is Json { is_saved = true }

data Alerts {}

Alerts is jobs.Queue {
  name = "mismatch-alerts"
  Value = Alert
}

// Call this in the change that saves the mismatch, so that a crash can't lose the mail.
pub fn tell_managers(edit tx: Tx, pouch_id: Str) {
  managers = tx.members.list().items.filter(is_active_manager)
  for manager in managers {
    Alerts {}.add(edit tx, manager.id, Alert { manager_id: manager.id, pouch_id })
  }
}

fn is_active_manager(member: Member) -> Bool {
  roles.with_rank(member.role) is :manager and not member.disabled and not member.invited
}

// Runs until the server stops. account_mail.stet logs what's wrong with the settings.
pub fn send_queued() {
  (mailer, site_url) = (mail_settings.mailer(), mail_settings.site_url()) catch _ { return }

  // A relay's refusal may only mean a full mailbox. Disabling a manager ends the tries.
  options = jobs.Options { give_up: :not_ever }
  Alerts {}.run_calls(database, :one_peer, job => send(mailer, site_url, job.value), options)
}

fn send(mailer: Mailer, site_url: Href, alert: Alert) {
  manager = database.members().get(alert.manager_id) else return
  if not is_active_manager(manager) { return }

  address = smtp.Address.parse_international(manager.name)
    else fail jobs.give_up(error.other("a manager's address can't be mailed"))
  link: Href = "{site_url}/pouches/{alert.pouch_id}"
  message = smtp.Mail {
    sender: smtp.Mailbox { name: "Sealed Spare Keys", address: mailer.sender },
    to: [smtp.Mailbox { name: "", address }],
    subject: "A pouch doesn't match its log",
    text: "{link}\n\nThis pouch may have been opened without a record. Its history shows when.\n",
  }

  jobs.require_sent(mail.try_send_smtp(mailer.relay, "", message))
}
