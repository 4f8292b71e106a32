# Sealed Spare Keys

A property office's log of the spare keys that it keeps in sealed pouches. Staff record the seal that they broke, their reason and the seal that they fitted. A checker goes along the hooks and types what she finds. When a number doesn't follow from the last entry, the app shows the period in which the pouch was opened unrecorded, and mails the managers, who add an explanation. Clients read their own keys' histories.

Staff and checkers aren't shown the number that a pouch is under, so they have to read it from the seal. [NOTES.md](NOTES.md) has the open questions, the roles and the other rules.

## Starting it

    ADMIN_EMAIL=you@example.com ADMIN_PASSWORD=choose-a-password stet run --watch

Open http://127.0.0.1:8081 and sign in as that manager. On People, correct your name and invite a client, and then lodge a key. `stet run` prints each mail in place of sending it, so the invitations' links are there. Any manager can demote or disable another.

`stet test` runs the tests, and `stet prove` the proofs. The tests and `--watch` need Node 22.15 or later.

## What's proved
These are proved for every mutation, and are checked again as each one runs (src/rules.stet):
- No two entries fit the same seal, and nobody fits a seal that has been found on a pouch.
- An entry is saved as a mismatch exactly when it doesn't find, intact, the seal that the entry before it left. The mismatch's period runs from that earlier entry to this one.
- No entry or note is edited or removed, and no entry follows the one that closes a log.
- Each entry and note has its author's name and the server's time, and comes from a role that may make it.
- A pouch is never removed or moved to another client, and its entries and notes belong to that client.

It's also proved that a client who asks for a history gets it only if the pouch is theirs, and that the one function through which exports look inside a pouch, an entry or a note shows a client only their own.

The proofs cover what the app does, and not someone who edits its data folder or sets the machine's clock. They take Stet's store and sign-in on trust.

## What's only tested
- That a proper entry is accepted, and saved once, through races, lost replies and crashes.
- That the different ways of typing a number give the same seal.
- That no list, count or refusal tells a client about someone else's pouch.
- That staff and checkers aren't sent a pouch's current seal in its history.
- The way from a saved mismatch to the screen, and everything else that the page shows.
- Due dates, hooks, clues, corrections, accounts and mail.

## Finding your way
- src/ is the server. Start with entries.stet, state.stet and rules.stet. access.stet says who may do what, and logbook.stet makes the entries.
- site/ is the page, which starts in site/src/app.stet. share/ has the seal numbers, which both sides use.
- The .tests files are the tests. Those in src/scenes/ follow a job from start to end.

The page uses Stet's own tables, dialogs, menus, tabs, toasts, tooltips and combobox. The checker's round leaves out extra/data_table's grid, because a reading can't be taken back, and a grid saves on a paste or on leaving a cell.

## Putting it online
Stet's pages are experimental.

For a hosting service, run `stet release --verify --target x86_64-linux-gnu` and then `stet deploy docker`, which adds a Dockerfile and out/backup. Ship everything in out/, and give it these settings. `stet doc DEPLOY BACKUPS` has the rest.
- HOST=0.0.0.0 serves other machines, and PORT is 8080 by default. HOSTS lists the names that people call it by, separated by commas, such as notes.example.com or a router's nas.lan or nas.fritz.box. The server refuses any other, apart from an address or a local name such as localhost.
- STET_BEHIND_PROXY=https says that a proxy in front of it handles TLS. With no proxy, as on a local network, set it to `none`. Passwords and cookies then travel unencrypted.
- DATA is the folder that it saves in, which has to be on a disk that lasts. After the first start, set DATA_THERE=1, so that it won't start empty if that disk is missing. Back it up with `out/backup --from FOLDER --to NEW_FOLDER`, and never with cp.
- ADMIN_EMAIL and ADMIN_PASSWORD add a manager. Use an address that's yours, since its mail can reset the password. If no manager can sign in, a new address adds another.
- SMTP is the mail relay's HOST:PORT, and SMTP_LOGIN is user:password@HOST if it needs a login. MAIL_FROM is the sender's address, and SITE_URL is where a mail's links lead.
