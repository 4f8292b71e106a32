# Reviews

## 2027-01-08, at 8796811

### Bugs, worst first

**1. The round saves a reading that an opening has overtaken, and so reports an opening that never happened.**

Input: A1 is lodged under 100, and A2 under 200.
1. The checker opens Check and types 100 for A1. She's called away before she presses Enter.
2. Staff record a proper opening of A1, breaking 100 and fitting 101.
3. More than ten minutes later she records 200 for A2. She then presses Record on A1, which still has her 100.

Right answer: A1's reading is refused, and she looks at the pouch again. NOTES.md says "An entry is refused if someone else has made one for that pouch, or corrected its details, since the person began theirs." It is refused if she waits only nine minutes, or doesn't record A2 first.

What it did: it saved the reading with no warning. The client's history now says for good "Opened without a record … Left under 101 and then found 100", and the manager is mailed. The seal on record is 100, though the pouch is under 101. Seen in the built program in Chromium, and in a scene.

A dropped connection leads there too. She enters A1 and A2 while offline, and both rows end with "The server can't be reached. Please try again." Staff then open A2. Twelve minutes later she presses Record on each in turn, and A2 gets the false mismatch.

To see it, give this line to `stet eval src/office.tests --scene play`:

    o = staff_the_office(); a = o.lodge("A1", "100"); b = o.lodge("A2", "200"); tab = o.chris.open_tab("/check"); tab.type("Seal on A1", "100"); _ = o.open(a, "100", "101"); wait(11m); tab.type("Seal on A2", "200"); tab.click("Record A2"); tab.click("Record A1"); wait(5s); tab.screen()

**2. After "Check again", the round doesn't show that a key has gone out.** This one is minor.

Input: the checker records A1, and presses "Check again" on it. Staff then sign its key out.

Right answer: the row says "Out". NOTES.md says "The round shows a key that's out as out, beside any worse status. It asks for no number".

What it did: the row went on asking for a number, with no "Out", though she hadn't asked to report a seal on a key that's out. Seen in a scene.

### For the owner to decide
Each of these was seen, and none breaks a written rule.
- **A clue can reassure a client when it shouldn't.** "…so this may be a misreading" is shown under "Went missing" once the pouch turns up. It's also shown where a check found 107, an opening then broke 107, and the old seal 100 was found later, though two people had read 107. Should it be kept for a check that the very next entry contradicts?
- **A client may never notice a breach.** Clients aren't mailed. Once the pouch is resealed and a manager has explained the mismatch, even as "Treated as a breach", their first screen just says "Sealed". Only the history tells them.
- **A slip into a neighbor's row leaves a client with no clue,** if that pouch is another client's. They read "Opened without a record" and the other client's current seal number. This is the open question in NOTES.md.
- **A mistyped email address can't be put right once a key is lodged.** Whoever gets the invitation can read the property and its history. The invitation can't be withdrawn, nor the pouch moved, so the office has to disable the account and close the log.
- **One wrong "Report a seal" ends a loan for good.** The key leaves the list of keys out, never becomes overdue and can't be signed in, though its holder still has it.
- **A clock that's set back can shorten a period with no warning.** Ten days after a lodging, the clock went back nine days and a check found another seal. The period was given as "1d". README.md names this gap.
- **Sending a colleague's invitation again can change their role.** The form starts at "client", so a manager who follows "To send a new link, invite them again" turns an invited manager into a client unless they choose the role again.
- **A manager can explain away their own mismatch,** as NOTES.md allows.

### What else was tried
None of this showed a bug, apart from a 58-letter word in a property running off the client's card on a phone.
- **The built server:** the office's queries, a history, a note and a check, as a stranger and as another client; a repeated call, and its key from another user; 30 callers racing for one seal or one pouch; two managers demoting each other; odd seals, hooks, names, addresses and due times.
- **Its data and mail:** a kill with 1,500 keys falling due, each of which was mailed once; a relay that refuses one of two managers; files cut short, a linked folder, and a second server on the same folder.
- **Size, in Chromium:** a round of 3,000 pouches loads in 5 s and takes 0.7 s a reading. Lists of 1,500 keys out and 1,500 mismatches are shown whole.
- **The page, in scenes:** Back with a form open; offline, late and lost calls; two people editing or explaining at once; being demoted or disabled with a page open; a round left open overnight; a due time in the hour that summer time skips; an invitation sent again after 90 days; searches; markup and Hebrew in texts; phone and print layouts.
