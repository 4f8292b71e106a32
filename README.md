# Sealed Spare Keys

A property office's log of the spare keys that it keeps in sealed pouches. Staff record the seal that they broke, their reason and the seal that they fitted. A checker goes along the hooks and types what she finds. When a number doesn't follow from the last entry, the app shows the period in which the pouch was opened unrecorded, and mails the managers, who add an explanation. A pouch that's found under a seal which the office didn't last fit on it is marked as needing a new one. Clients read their own keys' histories. There, they and the managers also get a one-line clue to a mismatch, such as that it may be a misreading.

A key that leaves the office is signed out to a named holder until a due time, and signed in again under a new seal. Meanwhile the round skips its pouch, and the office has it on a list of keys out. The managers are mailed if it isn't back in time.

Staff and checkers aren't shown the number that a pouch is under, so they have to read it from the seal. To keep it that way, take seals from the box out of order, so that one number doesn't suggest the next, and keep their numbers out of reasons, notes and holders' names, which the whole office reads.

[NOTES.md](NOTES.md) has any open questions, the roles and the other rules.

Every time comes from the server's clock, so keep it right. If it's set back, entries are still saved in order, with the clock's time, though after a step of only seconds the store repeats its last time instead. A mismatch whose period then runs backward says that its times can't be relied on. That's the only sign the app gives: a period that still runs forward is shown as usual, though a wrong clock may have moved it or changed its length. A clock that's ahead makes keys overdue early, and that mail isn't sent again when the real time comes.

## Starting it

    ADMIN_EMAIL=you@example.com ADMIN_PASSWORD=choose-a-password stet run --watch

Open http://127.0.0.1:8081 and sign in as that manager. On People, correct your name and invite a client, and then lodge a key. `stet run` prints each mail in place of sending it, so the invitations' links are there. Any manager can demote or disable another.

`stet test` runs the tests, and `stet prove` the proofs. The tests and `--watch` need Node 22.15 or later.

## What's proved
The proofs are about what the server saves and sends, and not what the page then shows. They don't cover someone who edits the data folder or sets the machine's clock, they don't rule out a panic, and they take Stet's store and sign-in on trust. Where a rule names a role, it's the role that the person has then. That only a manager can give someone a role is only tested.

**What's saved.** Every change keeps to these rules, which are also checked as it runs (src/rules.stet):
- No entry fits a seal that has already been fitted or found on a pouch, however it's spelled. A log from the first release may have fitted both K100 and 0K100.
- An entry is saved as a mismatch exactly when it doesn't find, intact, the seal that the entry before it left. Its period runs from that earlier entry to this one. A sign-out is compared just as a check is (src/entries.stet).
- Four entries read no seal, and are never mismatches: signing in, extending, handing back or writing off a key that's out. The only other entry that a key can have while it's out is a check that found an intact seal, so there's no second holder.
- A due time is after its entry's time and at most 30 days ahead of it. An extension's is later than the one before.
- Each due time is saved as a reminder for the managers. Before that time, the pouch's next entry cancels it, and nothing else does. A late entry doesn't cancel it. That the mail then goes, and goes once, is only tested.
- No entry or note is edited or removed, and no entry follows the one that closes a log.
- Each entry and note has its author's name and the server's time, and comes from a role that may make it.
- Only a manager changes a person's name, and only staff and managers add or remove one.
- A pouch is never removed or moved to another client, and its entries and notes belong to that client.
- A closed pouch's details don't change. On any other pouch, each detail that changes adds a note to the first entry, and raises the pouch's count of corrections, which never falls. What the note says is only tested.
- A key is written off only straight after a check has found it missing, or by a manager while it's out. No opening or sign-out records its pouch as missing.
- A note is on an entry that exists, and an explanation is on a mismatch.

Every change also keeps the logs whole: each pouch has one, with no gaps, and each entry has been compared with the one before (src/invariants.stet). The rules below rest on that.

**Histories and mismatches** (src/history.stet and mismatches.stet):
- A pouch's history is given to its client and to the office, and is refused to anyone else.
- It has every saved entry, in order, with its author, time, kind, reason, seals, holder and due time. It has a period for each mismatch, and no other. An entry is marked as late exactly when the key was overdue as it was made. Its notes, its explanations and its "Seal on record" are only tested.
- The list of mismatches has each one once, with the two entries that it lies between and their period, and has nothing else. Clients are refused it, and staff and checkers aren't. That managers get it is only tested.
- In both, staff and checkers are only sent a seal's number once that pouch's log has fitted it and broken it. Even then it's hidden while it's again the last seal known to be on a pouch that's still held. This doesn't cover a number that someone wrote in a reason, a note, a holder's name or a pouch's details.
- Staff and checkers are sent no clues. A manager is sent the same clue in the list as in the history.
- A client or a manager is told that a mismatch may be a misreading exactly when its entry is a check that found a number, and the very next entry found the expected seal. The clue names that next entry. This goes by the seals as they were spelled, so a log from the first release counts K100 and 0K100 as different here.
- A clue only names a pouch that its reader may see, by the property that it has now. So a client's never names someone else's. Which of the other clues a mismatch gets, and that it gets one at all, are only tested.

**Lists of pouches** (src/cabinet.stet):
- A client's list has each of their own pouches once, with its saved details, and no other. The office's has every pouch once.
- The list of keys out has each pouch whose key is out once, and no other. Clients are refused it.
- That these lists aren't refused to the people who may read them is only tested, and so is that the checker's round leaves out no pouch.

**A pouch's status,** in those two lists, the round and its history (src/cabinet_claims.stet):
- It's shown as on loan exactly when its last entry is a sign-out or an extension. The loan has that entry's due time, and the last sign-out's holder and author. The pouch isn't due a check meanwhile.
- A key that's out is "Overdue" from its due time on. Before that it's "Out" or "Unexplained mismatch". No other pouch is "Overdue" or "Out".
- A pouch is "Sealed" only if its last entry fitted a seal, or is a check that found the seal last fitted on it, with no sign-out since that fitting.
- It's marked as needing a new seal exactly when its last entry is any other check that found a seal. Its status is then "Needs a new seal", which no other pouch has, or "Unexplained mismatch".
- That an unexplained mismatch shows in the status, in place of "Sealed", "Out" or "Needs a new seal", is only tested. So are the other statuses.

**What an entry's author is told.** When an entry with a reading is accepted, the reply reports a mismatch exactly when that reading isn't the seal that the last entry left, however it's spelled (src/logbook.stet and loans.stet).

**Overtaken entries.** The function that adds an entry to an existing log only does so if it's sent with the number of entries and the details that the pouch has now, and with its count of corrections if it gives one (src/logbook.stet). That every form's entry goes through it, with all three as they were when it was typed, is only tested.

**Accounts.** Only a manager can disable an account, enable one, or withdraw a disabled invitation (src/people.stet). Withdrawing an invitation is the only way that the app removes an account (src/main.stet). That a manager's attempt works is only tested, and so is the refusal to send a disabled invitation again.

**What's typed.** Case, spaces, hyphens and zeros at the start are set aside. A number is accepted exactly when 1 to 20 letters and digits are left, with a digit among them. Two accepted numbers are the same seal exactly when what's left is the same (share/seals.stet). Whether one with a tab or a line break is accepted isn't proved, and that the page's fields are read in this way is only tested.

## What's only checked as it runs
- A name is only removed along with its account.
- A new release doesn't start on saved logs that aren't whole.

## What's only tested
Besides what's named above:
- That a proper entry is accepted, and saved once and as it was sent, through races, lost replies and crashes.
- That no form saves what was typed before someone else's entry or correction, until its author has been told or has typed it afresh. Each form is tried through a long wait, a hidden tab, a failed or slow try, a link, a reload and the end of a session (src/scenes/overtaking/every_form.tests).
- That a history's strip has a mark where each mismatch and loan lies. Their places, widths and order are measured in Chromium at a phone's width, but not their colors.
- That no query's time grows much faster than a log does, up to 16,000 entries (test/long_log.mjs).
- That no count or refusal tells a client about someone else's pouch. A clue that's withheld lets them infer that a seal found on their pouch was first logged elsewhere, but not where (see NOTES.md).
- That a clue leaves its mismatch's heading as it was, and doesn't make it count as explained.
- That no other reply tells staff or checkers which seal a pouch is under, and that a refused entry doesn't say whether its reading matched.
- The times in the period that's shown to whoever makes an entry, the seal that a mismatch says was expected, and the count of unexplained mismatches.
- The way from a reply to the screen, and everything else that the page shows, such as the warning about a clock that was set back.
- The order of each list, and whatever isn't named above about a pouch in a list or a history, such as its client's name.
- When a check is due, hooks, the checker's round, mail and everything else about accounts.

## Finding your way
- src/ is the server. Start with entries.stet, state.stet and rules.stet. access.stet says who may do what, and logbook.stet and loans.stet make the entries. clues.stet finds the clue to a mismatch. The _claims.stet files define the words in the claims about replies.
- site/ is the page, which starts in site/src/app.stet. share/ has the seal numbers, which both sides use.
- The .tests files are the tests. Those in src/scenes/ follow a job from start to end.

The page uses Stet's own tables, dialogs, menus, tabs, toasts, tooltips and combobox. The checker's round leaves out extra/data_table's grid, because a reading can't be taken back, and a grid saves on a paste or on leaving a cell.

## Putting it online
Stet's pages are experimental.

For a hosting service, run `stet release --verify --target x86_64-linux-gnu` and then `stet deploy docker`, which adds a Dockerfile and out/backup. Ship everything in out/, and give it these settings. `stet doc DEPLOY BACKUPS` has the rest.
- HOST=0.0.0.0 serves other machines, and PORT is 8080 by default. HOSTS lists the names that people call it by, separated by commas, such as notes.example.com or a router's nas.lan or nas.fritz.box. The server refuses any other, apart from an address or a local name such as localhost.
- STET_BEHIND_PROXY=https says that a proxy in front of it handles TLS. With no proxy, as on a local network, set it to `none`. Passwords and cookies then travel unencrypted.
- DATA is the folder that it saves in, which has to be on a disk that lasts. After the first start, set DATA_THERE=1, so that it won't start empty if that disk is missing. Back it up with `out/backup --from FOLDER --to NEW_FOLDER`, and never with cp.
- ADMIN_EMAIL and ADMIN_PASSWORD add a manager. Use an address that's yours, since its mail can reset the password. If no manager can sign in, a new address adds another.
- SMTP is the mail relay's HOST:PORT, and SMTP_LOGIN is user:password@HOST if it needs a login. MAIL_FROM is the sender's address, and SITE_URL is where a mail's links lead.

Once a key has been signed out, a release from before loans won't start on that data. Nor will one from before corrections were counted, once a pouch's details have been corrected. Take a backup before you upgrade.
