// Mails the managers about each mismatch, and each due time that's missed. The mail has only a
// link, so that it can't tell a stranger whose key may have been copied.
import error
import json { Json }
import smtp
import server/backend { Tx }
import server/jobs
import server/mail
import server/members { Member }
import ./entries { Event }
import ./mail_settings { Mailer }
import ./roles
import ./state { EntryKey, State, database }

pub type Topic = mismatch | overdue

table Topic.wording(self) -> (Str, Str) {
  :mismatch => ("A pouch doesn't match its log", "This pouch may have been opened without a record. Its history shows when.")
  :overdue  => ("A key wasn't back in time", "This key wasn't back by its due time. Its history shows who took it.")
}

// A mail that was queued by a release from before loans has no topic, and is about a mismatch.
data Alert { manager_id: Text, pouch_id: Text, topic: Topic = :mismatch }

Alert is Json { is_saved = true }

data Alerts {}

Alerts is jobs.Queue {
  // This has overdue keys' mail too. Waiting mail is saved under the name, so a new one would leave
  // that unsent after an upgrade.
  name = "mismatch-alerts"
  Value = Alert
}

// Call this in the change that gives rise to the mail, so that a crash can't lose it.
pub fn tell_managers(edit tx: Tx, pouch_id: Str, topic: Topic) {
  managers = tx.members.list().items.filter(is_active_manager)
  for manager in managers {
    Alerts {}.add(edit tx, manager.id, Alert { manager_id: manager.id, pouch_id, topic })
  }
}

// Call this in the change that saves the entry. A due time that has already been missed is left for
// `report_missed`, which may not have got to it yet.
pub fn update_due_times(edit db: State, key: EntryKey, event: Event, now: Moment) {
  previous = (key.0, key.1 - 1)
  if db.due_times.get(previous) is some(due) and now < due { db.due_times.remove(previous) }
  if event.due() is some(due) { db.due_times.insert(key, due) }
}

// Runs until the server stops.
pub fn watch_due_times() {
  jobs.when_due(database, db => db.due_times.times(it => it.due), report_missed)
}

fn report_missed(edit db: State, edit tx: Tx, key: EntryKey) {
  // If the clock has just been set back, this is tried again.
  if db.due_times.get(key) is some(due) and due <= tx.now {
    db.due_times.remove(key)
    tell_managers(edit tx, key.0, :overdue)
  }
}

fn is_active_manager(member: Member) -> Bool {
  roles.with_rank(member.role) is :manager and not member.disabled and not member.invited
}

// Runs until the server stops. account_mail.stet logs what's wrong with the settings.
pub fn send_queued() {
  (mailer, site_url) = (mail_settings.mailer(), mail_settings.site_url()) catch _ { return }

  // A relay's refusal may only mean a full mailbox. Disabling a manager ends the tries.
  options = jobs.Options { give_up: :not_ever }
  Alerts {}.run_calls(database, :one_peer, job => send(mailer, site_url, job.value), options)
}

fn send(mailer: Mailer, site_url: Href, alert: Alert) {
  manager = database.members().get(alert.manager_id) else return
  if not is_active_manager(manager) { return }

  address = smtp.Address.parse_international(manager.name)
    else fail jobs.give_up(error.other("a manager's address can't be mailed"))
  link: Href = "{site_url}/pouches/{alert.pouch_id}"
  (subject, text) = alert.topic.wording()
  message = smtp.Mail {
    sender: smtp.Mailbox { name: "Sealed Spare Keys", address: mailer.sender },
    to: [smtp.Mailbox { name: "", address }],
    subject,
    text: "{link}\n\n{text}\n",
  }

  jobs.require_sent(mail.try_send_smtp(mailer.relay, "", message))
}
