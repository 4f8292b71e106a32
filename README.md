# Sealed Spare Keys

This is a web app for a property office that keeps its clients' spare keys in pouches, each closed with a numbered, single-use seal. It shows when a pouch was opened and nobody recorded it.

Staff who open a pouch record the seal that they broke, their reason and the seal that they fitted. A checker goes along the hooks and types the numbers that she finds. A number that doesn't follow from the last entry is a *mismatch*. The app then shows the period in which it arose, and mails the managers, who add an explanation. Clients sign in to read their own keys' histories. A key that leaves the office is signed out to a named holder, and the managers are mailed if it isn't back in time.

[NOTES.md](NOTES.md) has the roles and the detailed rules.

## Trying it
Start the server from this folder. It saves its data in data/, and prints each mail in place of sending it.

    ADMIN_EMAIL=you@example.com ADMIN_PASSWORD=choose-a-password stet run

A manager can do every job in the office, so you can play all of its parts.

1. Open http://127.0.0.1:8080, and sign in with that address and password.
2. On People, press "Invite someone". Enter the name Ann and the address ann@example.com, leave the role as "client", and press "Invite". The server prints her invitation.
3. On Cabinet, press "Lodge a key". Choose Ann, and enter the property 1 Elm Street, the hook A1 and the seal 100. Press "Lodge key", and then "Lodge it".
4. Suppose that someone opens the pouch, fits seal 107 and records nothing. On Check, type 107 beside A1 and press Enter. The row says "Mismatch", with the period.
5. Open the link in Ann's invitation, which is the quoted address with `/reset#` in it. Set the password `anns-own-password`, press "Sign in with it", and sign in as ann@example.com.
6. Her card says "Unexplained mismatch". Press 1 Elm Street, and she reads "Opened without a record", the times of the lodging and the check, and "Left under 100 and then found 107".

## Using it in an office
Staff and checkers aren't shown the number that a pouch is under, so they have to read it from the seal. To keep it that way, take seals from the box out of order, and keep their numbers out of reasons, notes and holders' names, which the whole office reads.

The first manager is called "Office manager" until you correct that on People. Any manager can demote or disable another.

Every time comes from the server's clock, so keep it right. If it's set back, entries are still saved in order, with the clock's time, though after a step of only seconds the store repeats its last time instead. The app only warns of a period that runs backward, so a wrong clock can move or shorten one unnoticed. A clock that's ahead makes keys overdue early, and that mail isn't sent again when the real time comes.

## Limits
- A handover on the wrong pouch, a wrong "Report a seal", and a mistyped address once a key is lodged can't be undone.
- Clients aren't mailed about their keys. Their card says "Sealed" once a breach is explained and resealed, and "Unexplained mismatch" for a key that's written off until that's explained.
- Staff can keep extending their own loan, and then hand the key back, with no mail to a manager.
- Inviting someone again gives them the role in the form, which starts at "client".
- In a log from the first release, a clue counts K100 and 0K100 as different seals. Such a log may also have fitted both.
- A mismatch's clue, which is a line on where the seal came from, is withheld from a client if it names someone else's pouch. They can infer from the gap that the seal was logged elsewhere, but not where.
- Nothing limits how much one person writes.

## What's proved
`stet prove` shows these for every input. They're about what the server saves and sends, and not what the page then shows. They take Stet's store and sign-in on trust, don't rule out a panic, and don't cover someone who edits the data folder or sets the clock.

- No entry fits a seal that has already been fitted or found, however its number is spelled. Case, spaces, hyphens and zeros at the start don't make a new seal.
- An entry that reads a seal is a mismatch exactly when it doesn't find, intact, the seal that the entry before it left. Its saved period runs from that earlier entry to this one, and its author is told that there's a mismatch.
- No entry or note is edited or removed, and no entry follows the one that closes a log. Each has its author's name and the server's time, and comes from a role that may make it.
- A pouch's history has every entry in order, and a period for each mismatch and no other. The office's list of mismatches has each one once.
- A client is given the histories of their own pouches and no others. Their list has just those pouches, and no clue names anyone else's. A pouch is never removed or moved to another client.
- In a history or the list of mismatches, staff and checkers get no clues, and no seal's number until that log has both fitted and broken it. This doesn't cover a number that someone wrote in a text.
- A pouch is "Sealed" only if its last entry fitted a seal, or found the one last fitted on it with no sign-out since. It's "Overdue" exactly when its key is out and its due time has come.
- A key is out with one holder at a time, each due time is at most 30 days ahead, and a sign-out hides no mismatch.
- A key is written off only straight after a check has found it missing, or by a manager while it's out.
- Each corrected detail of a pouch adds a note, and a closed pouch's details don't change.
- A mismatch is called a possible misreading exactly when it's a check that found a number, and the very next entry found the expected seal, as that was spelled.
- Only a manager changes a person's name, disables an account or undoes that.

The exact statements, and some smaller ones, are the rules in src/rules.stet and the `claim` lines in src/ and share/.

## What's only tested
`stet test --scripts` tries the rest on examples, on generated logs and against a plain model. That includes these:

- The page shows what the server sent, and sends what was typed. The marks on a history's strip are measured in Chromium, but their colors aren't.
- A proper entry is accepted, and is saved once and as it was sent, through races, lost replies and crashes.
- No form saves what was typed before someone else's entry or correction, until its author has been told or has typed it afresh.
- The managers are mailed once about each mismatch and each missed due time.
- No count, refusal or other reply tells a client about someone else's pouch, or tells staff or checkers which seal a pouch is under.
- Each list is given to the people who may read it, in the right order, and the checker's round leaves out no pouch.
- The other statuses and clues are right. So are the counts, the hooks, the notes and explanations in a history, and the times in the period that an entry's author is shown.
- Only a manager gives someone a role, which the proofs about roles rest on. Everything else about accounts is only tested too.
- No query's time grows much faster than a log does, up to 16,000 entries.

Two rules aren't proved, but are checked as the server runs. A name is only removed along with its account, and a new release doesn't start on saved logs that aren't whole.

## Putting it online
Stet's support for web pages is experimental.

For a hosting service, run `stet release --verify --target x86_64-linux-gnu` and then `stet deploy docker`, which adds a Dockerfile and out/backup. Ship everything in out/, and give it these settings. `stet doc DEPLOY BACKUPS` has the rest.
- HOST=0.0.0.0 serves other machines, and PORT is 8080 by default. HOSTS lists the names that people call it by, separated by commas, such as notes.example.com or a router's nas.lan or nas.fritz.box. The server refuses any other, apart from an address or a local name such as localhost.
- STET_BEHIND_PROXY=https says that a proxy in front of it handles TLS. With no proxy, as on a local network, set it to `none`. Passwords and cookies then travel unencrypted.
- DATA is the folder that it saves in, which has to be on a disk that lasts. After the first start, set DATA_THERE=1, so that it won't start empty if that disk is missing. Back it up with `out/backup --from FOLDER --to NEW_FOLDER`, and never with cp.
- ADMIN_EMAIL and ADMIN_PASSWORD add a manager. Use an address that's yours, since its mail can reset the password. If no manager can sign in, a new address adds another.
- SMTP is the mail relay's HOST:PORT, and SMTP_LOGIN is user:password@HOST if it needs a login. MAIL_FROM is the sender's address, and SITE_URL is where a mail's links lead.

Once a key has been signed out, a release from before loans won't start on that data. Nor will one from before corrections were counted, once a pouch's details have been corrected. Take a backup before you upgrade.

## Finding your way
- src/ is the server. Start with entries.stet, state.stet and rules.stet. access.stet says who may do what, and logbook.stet and loans.stet make the entries. The _claims.stet files define the words in the claims about replies.
- site/ is the page, which starts in site/src/app.stet. share/ has the seal numbers, which both sides use.
- The .tests files are the tests. Those in src/scenes/ follow a job from start to end.

`stet run --watch` serves the app at http://127.0.0.1:8081, and rebuilds it as you edit. That and the tests need Node 22.15 or later.

The page uses Stet's own tables, dialogs, menus, tabs, toasts, tooltips and combobox. The checker's round leaves out extra/data_table's grid, because a reading can't be taken back, and a grid saves on a paste or on leaving a cell.
