# Sealed Spare Keys

A property office's log of the spare keys that it keeps in sealed pouches. Staff record the seal that they broke, their reason and the seal that they fitted. A checker goes along the hooks and types what she finds. When a number doesn't follow from the last entry, the app shows the period in which the pouch was opened unrecorded, and mails the managers, who add an explanation. A pouch that's found under a seal which the office didn't last fit on it is marked as needing a new one. Clients read their own keys' histories. There, they and the managers also get a one-line clue to a mismatch, such as that it may be a misreading.

A key that leaves the office is signed out to a named holder until a due time, and signed in again under a new seal. Meanwhile the round skips its pouch, and the office has it on a list of keys out. The managers are mailed if it isn't back in time.

Staff and checkers aren't shown the number that a pouch is under, so they have to read it from the seal. To keep it that way, take seals from the box out of order, so that one number doesn't suggest the next, and keep their numbers out of reasons, notes and holders' names, which the whole office reads.

[NOTES.md](NOTES.md) has any open questions, the roles and the other rules.

Every time comes from the server's clock, so keep it right. If it's set back, entries are still saved in order, with the clock's time, though after a step of only seconds the store repeats its last time instead. A mismatch whose period then runs backward says that its times can't be relied on. That's the only sign the app gives: a period that still runs forward is shown as usual, though a wrong clock may have moved it or changed its length. A clock that's ahead makes keys overdue early, and that mail isn't sent again when the real time comes.

## Starting it

    ADMIN_EMAIL=you@example.com ADMIN_PASSWORD=choose-a-password stet run --watch

Open http://127.0.0.1:8081 and sign in as that manager. On People, correct your name and invite a client, and then lodge a key. `stet run` prints each mail in place of sending it, so the invitations' links are there. Any manager can demote or disable another.

`stet test` runs the tests, and `stet prove` the proofs. The tests and `--watch` need Node 22.15 or later.

## What's proved
**What's saved.** These are proved for every mutation, and are checked again as each one runs (src/rules.stet):
- No entry fits a seal that has already been fitted or found on a pouch, however it's spelled. A log from the first release may have fitted both K100 and 0K100.
- An entry is saved as a mismatch exactly when it doesn't find, intact, the seal that the entry before it left, unless it signs in, extends, hands back or writes off a key that's out. The mismatch's period runs from that earlier entry to this one. A sign-out has just the mismatch that a check with the same reading would have (src/entries.stet).
- Those four entries are only saved while the key is out. The only other that's saved then is a check that found an intact seal, so there's no second holder.
- A due time is after its entry's time and at most 30 days ahead of it, and an extension's is later than the one before.
- Each due time is saved to be mailed about, just once. An entry that follows before that time cancels it, and nothing else removes it early. A late entry doesn't cancel it. That the mail then goes is only tested.
- No entry or note is edited or removed, and no entry follows the one that closes a log.
- Each entry and note has its author's name and the server's time, and comes from a role that may make it.
- Only a manager changes a name, and only staff and managers add or remove one.
- A pouch is never removed or moved to another client, and its entries and notes belong to that client.
- A closed pouch's details don't change. Any other's first entry gains a note for each detail that does. What the note says is only tested.
- A key is written off only straight after a check has found it missing, or by a manager while it's out. No opening or sign-out records its pouch as missing.
- A note is on an entry that exists, and an explanation is on a mismatch.

**What's sent.** These are claims on the queries themselves (src/history.stet, mismatches.stet and cabinet.stet):
- A pouch's history is given to its client and to the office, and is refused to anyone else.
- It has every saved entry, in order, with its author, time, kind, reason, seals, holder and due time. It shows a period wherever the rule above makes an entry a mismatch, and nowhere else. It marks an entry as late exactly when the key was overdue as it was made. Its notes are only tested.
- The list of mismatches has each one once, with the two entries that it lies between and their period, and has nothing else. Clients are refused it, and staff and checkers aren't. That managers get it is only tested, as is its order.
- The list of mismatches gives each the clue that the same person gets in its pouch's history, or none in both. A clue in a history only names a pouch that its reader may see, by the property that it has now, so a client's never names someone else's. Which clue a mismatch gets, and that it gets one at all, are only tested.
- A client's list of pouches has each of their own once, with its saved details, and no other. The office's has every pouch once. That this list isn't refused is only tested.
- The list of keys out has each pouch whose key is out once, and no other. Clients are refused it. That the office isn't is only tested, as is its order.
- In those lists, the round and a history, a pouch has a loan exactly when its last entry is a sign-out or an extension. The loan has that entry's due time, and the last sign-out's holder and author. The pouch isn't due a check. It's "Overdue" from the due time on, and "Out" or "Unexplained mismatch" before it, and no other pouch is "Overdue" or "Out". Which of the two before the due time is only tested.
- In the same places, a pouch is "Sealed" only if its last entry fitted a seal, or is a check that found the one last fitted on it, in either spelling, with no sign-out since that fitting. It's marked as needing a new seal exactly when its last entry is any other check that found a seal. Its status is then "Needs a new seal", which no other pouch has, or "Unexplained mismatch". Which of those two is only tested, as are the other statuses and the rest of each row.
- In a history or the list of mismatches, staff and checkers are only sent a seal that the same pouch's log has both fitted and broken, and never an open log's last known seal, unless a sign-out has broken a seal since. Nor are they sent any clue. This doesn't cover a number that someone wrote in a reason, a note, a holder's name or a pouch's details.

Those about entries rest on the logs being whole: every pouch has one, with no gaps, and each entry has been compared with the one before. Every mutation is proved to keep them so (src/invariants.stet).

**What an entry's author is told.** An opening, a check, a sign-out or a handover with a reading that's accepted returns a mismatch exactly when the reading that was sent isn't the seal that the last entry left, in either spelling (src/logbook.stet and loans.stet).

**Accounts.** Only a manager's call can disable an account, enable one, or withdraw a disabled invitation (src/people.stet), and nothing else in the app disables, enables or removes one (src/main.stet). That a manager's call works is only tested, and so is the refusal to send a disabled invitation again.

**What's typed.** Two typed numbers that are accepted give the same seal exactly when they differ only in case, spaces, hyphens and zeros at the start. A number is accepted exactly when 1 to 20 letters and digits are left, with a digit among them (share/seals.stet). Whether one with a tab or a line break is accepted isn't proved, and that the page's fields are read in this way is only tested.

The proofs cover what the app does, and not someone who edits its data folder or sets the machine's clock. They don't rule out a panic, and they take Stet's store and sign-in on trust.

## What's only checked as it runs
- A name is only removed along with its account.
- A new release doesn't start on saved logs that aren't whole.

## What's only tested
Besides what's named above:
- That a proper entry is accepted, and saved once and as it was sent, through races, lost replies and crashes.
- That an entry is refused if its pouch's log or details have changed since it was begun.
- That no query's time grows much faster than a log does, up to 16,000 entries (test/long_log.mjs).
- That no count or refusal tells a client about someone else's pouch. A clue that's withheld lets them infer that a seal found on their pouch was first logged elsewhere, but not where (see NOTES.md).
- That a clue leaves its mismatch's heading as it was, and doesn't make it count as explained.
- That no other reply tells staff or checkers which seal a pouch is under, and that a refused entry doesn't say whether its reading matched.
- The times in the period that's shown to whoever makes an entry, the seal that a mismatch says was expected, and the count of unexplained mismatches.
- The way from a reply to the screen, and everything else that the page shows, such as the warning about a clock that was set back.
- When a check is due, hooks, the checker's round, mail and everything else about accounts.

## Finding your way
- src/ is the server. Start with entries.stet, state.stet and rules.stet. access.stet says who may do what, and logbook.stet and loans.stet make the entries. clues.stet finds the clue to a mismatch. The _claims.stet files define the words in the claims about replies.
- site/ is the page, which starts in site/src/app.stet. share/ has the seal numbers, which both sides use.
- The .tests files are the tests. Those in src/scenes/ follow a job from start to end.

The page uses Stet's own tables, dialogs, menus, tabs, toasts, tooltips and combobox. The checker's round leaves out extra/data_table's grid, because a reading can't be taken back, and a grid saves on a paste or on leaving a cell.

## Putting it online
Stet's pages are experimental.

For a hosting service, run `stet release --verify --target x86_64-linux-gnu` and then `stet deploy docker`, which adds a Dockerfile and out/backup. Ship everything in out/, and give it these settings. `stet doc DEPLOY BACKUPS` has the rest.
- HOST=0.0.0.0 serves other machines, and PORT is 8080 by default. HOSTS lists the names that people call it by, separated by commas, such as notes.example.com or a router's nas.lan or nas.fritz.box. The server refuses any other, apart from an address or a local name such as localhost.
- STET_BEHIND_PROXY=https says that a proxy in front of it handles TLS. With no proxy, as on a local network, set it to `none`. Passwords and cookies then travel unencrypted.
- DATA is the folder that it saves in, which has to be on a disk that lasts. After the first start, set DATA_THERE=1, so that it won't start empty if that disk is missing. Back it up with `out/backup --from FOLDER --to NEW_FOLDER`, and never with cp.
- ADMIN_EMAIL and ADMIN_PASSWORD add a manager. Use an address that's yours, since its mail can reset the password. If no manager can sign in, a new address adds another.
- SMTP is the mail relay's HOST:PORT, and SMTP_LOGIN is user:password@HOST if it needs a login. MAIL_FROM is the sender's address, and SITE_URL is where a mail's links lead.

Once a key has been signed out, a release from before loans won't start on that data. Take a backup before you upgrade.
