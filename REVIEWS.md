# Reviews

## 2027-01-08, at 8796811

### Bugs, worst first

**1. The round saves a reading that an opening has overtaken, and so reports an opening that never happened.**

Input: A1 is lodged under 100, and A2 under 200.
1. The checker opens Check and types 100 for A1. She's called away before she presses Enter.
2. Staff record a proper opening of A1, breaking 100 and fitting 101.
3. More than ten minutes later she records 200 for A2. She then presses Record on A1, which still has her 100.

Right answer: A1's reading is refused, and she looks at the pouch again. NOTES.md says "An entry is refused if someone else has made one for that pouch, or corrected its details, since the person began theirs." It is refused if she waits only nine minutes, or doesn't record A2 first.

What it did: it saved the reading with no warning. The client's history now says for good "Opened without a record … Left under 101 and then found 100", and the manager is mailed. The seal on record is 100, though the pouch is under 101. Seen in the built program in Chromium, and in a scene.

A dropped connection leads there too. She enters A1 and A2 while offline, and both rows end with "The server can't be reached. Please try again." Staff then open A2. Twelve minutes later she presses Record on each in turn, and A2 gets the false mismatch.

To see it, give this line to `stet eval src/office.tests --scene play`:

    o = staff_the_office(); a = o.lodge("A1", "100"); b = o.lodge("A2", "200"); tab = o.chris.open_tab("/check"); tab.type("Seal on A1", "100"); _ = o.open(a, "100", "101"); wait(11m); tab.type("Seal on A2", "200"); tab.click("Record A2"); tab.click("Record A1"); wait(5s); tab.screen()

**2. After "Check again", the round doesn't show that a key has gone out.** This one is minor.

Input: the checker records A1, and presses "Check again" on it. Staff then sign its key out.

Right answer: the row says "Out". NOTES.md says "The round shows a key that's out as out, beside any worse status. It asks for no number".

What it did: the row went on asking for a number, with no "Out", though she hadn't asked to report a seal on a key that's out. Seen in a scene.

### For the owner to decide
Each of these was seen, and none breaks a written rule.
- **A clue can reassure a client when it shouldn't.** "…so this may be a misreading" is shown under "Went missing" once the pouch turns up. It's also shown where a check found 107, an opening then broke 107, and the old seal 100 was found later, though two people had read 107. Should it be kept for a check that the very next entry contradicts?
- **A client may never notice a breach.** Clients aren't mailed. Once the pouch is resealed and a manager has explained the mismatch, even as "Treated as a breach", their first screen just says "Sealed". Only the history tells them.
- **A slip into a neighbor's row leaves a client with no clue,** if that pouch is another client's. They read "Opened without a record" and the other client's current seal number. This is the open question in NOTES.md.
- **A mistyped email address can't be put right once a key is lodged.** Whoever gets the invitation can read the property and its history. The invitation can't be withdrawn, nor the pouch moved, so the office has to disable the account and close the log.
- **One wrong "Report a seal" ends a loan for good.** The key leaves the list of keys out, never becomes overdue and can't be signed in, though its holder still has it.
- **A clock that's set back can shorten a period with no warning.** Ten days after a lodging, the clock went back nine days and a check found another seal. The period was given as "1d". README.md names this gap.
- **Sending a colleague's invitation again can change their role.** The form starts at "client", so a manager who follows "To send a new link, invite them again" turns an invited manager into a client unless they choose the role again.
- **A manager can explain away their own mismatch,** as NOTES.md allows.

### What else was tried
None of this showed a bug, apart from a 58-letter word in a property running off the client's card on a phone.
- **The built server:** the office's queries, a history, a note and a check, as a stranger and as another client; a repeated call, and its key from another user; 30 callers racing for one seal or one pouch; two managers demoting each other; odd seals, hooks, names, addresses and due times.
- **Its data and mail:** a kill with 1,500 keys falling due, each of which was mailed once; a relay that refuses one of two managers; files cut short, a linked folder, and a second server on the same folder.
- **Size, in Chromium:** a round of 3,000 pouches loads in 5 s and takes 0.7 s a reading. Lists of 1,500 keys out and 1,500 mismatches are shown whole.
- **The page, in scenes:** Back with a form open; offline, late and lost calls; two people editing or explaining at once; being demoted or disabled with a page open; a round left open overnight; a due time in the hour that summer time skips; an invitation sent again after 90 days; searches; markup and Hebrew in texts; phone and print layouts.

## 2027-01-08, a second review, at d777162

Bugs 1 and 2 haven't been mended, so the numbers go on from them.

### Bugs, worst first

**3. Coming back to the round puts an old reading back in its row, and it's then saved as a mismatch.** The harm is bug 1's, but this needs no wait and no other row.

Input: A1 is lodged under 100.
1. The checker types 100 for A1. Before she presses Enter, she follows a link, such as the property's or Cabinet.
2. Staff record a proper opening of A1, breaking 100 and fitting 101.
3. She returns by Back or by the Check link. A1's field has her 100 again, and she presses Record.

Right answer: the reading is refused, or isn't put back. NOTES.md says "An entry is refused if someone else has made one for that pouch, or corrected its details, since the person began theirs." It is refused if she only hides the tab meanwhile.

What it did: it saved the reading, with no word that the pouch had changed. The client's history says for good "Opened without a record … Left under 101 and then found 100", the manager is mailed, and the seal on record is 100. The same happened to a reading whose save had failed offline, and to one that was put back three hours after a sign-out and a sign-in. Seen in scenes, and with Back in the built program in Chromium.

To see it, give this line to `stet eval src/office.tests --scene play`:

    o = staff_the_office(); a = o.lodge("A1", "100"); tab = o.chris.open_tab("/check"); tab.type("Seal on A1", "100"); tab.click("Cabinet"); _ = o.open(a, "100", "101"); tab.back(); wait(3s); tab.click("Record A1"); wait(5s); tab.screen()

**4. After signing in again, an entry that has been overtaken is saved. This happens in staff's forms too.**

Input: A1 is lodged under 100.
1. The checker types 100 for A1, and her session ends. Every session does after 30 days, however busy, or when she changes her password on another device.
2. While "Your session has ended" is showing, staff record an opening of A1, breaking 100 and fitting 101.
3. She signs in there, and presses Record on A1.

Right answer: it's refused, by the same rule as bug 3.

What it did: it saved bug 3's false mismatch, with no warning. Seen in a scene, and in the built program in Chromium. In scenes, "Record an opening" and "Hand the key back" also saved one when they'd been filled in before the session ended, and the handover closed the log. README.md says only that the round can break this rule.

    o = staff_the_office(); a = o.lodge("A1", "100"); move_clock(24h * 30 - 1m); tab = o.chris.open_tab("/check"); tab.type("Seal on A1", "100"); wait(2m); _ = o.after(1m).open(a, "100", "101"); tab.type("Email", "chris@example.com"); tab.type("Password", "a-password"); tab.click("Sign in"); wait(5s); tab.click("Record A1"); wait(5s); tab.screen()

**5. A clue says that nobody fitted a seal which the log shows being fitted.** This one is minor, and needs a log from the first release.

Input: with the first release (553fa1c), lodge a key under 0K100, and record a check that finds K100. That release saves a mismatch. Start today's program on the same data, and read the history as its client or a manager.

Right answer: "The seal that was found had been on this pouch before, in entry 1." NOTES.md says that "0K100" is K100, and puts that clue first of the two.

What it did: it gave "Nobody recorded fitting the seal that was found.", though entry 1 fitted it. Seen in the replies of the built programs.

**6. On a phone, a history's strip leaves out a short loan, and goes blank on a long log.** This one is minor, since the entries below it are right.

Input: a year's history with one loan of a day, on a screen 390 pixels wide. Or three years of weekly checks that all match.

Right answer: the loan is marked, as NOTES.md says ("A history's strip marks a loan as 'Signed out'"), and the three years are drawn as "Seal unbroken".

What it did: the loan was a white line, like the one between any two entries, so the only color was "Seal unbroken". The three years were white, apart from the first week. Seen in Chromium's pictures of scenes.

### For the owner to decide
Each of these was seen, and none breaks a written rule.
- **Staff can keep a key out as long as they like, and no manager is mailed.** Sam signed a key out to himself and extended the loan twice, each time before it was due. After 12 weeks it had never been overdue or due a check. He then closed its log with "Hand back", though only a manager may write off a key that's out.
- **A handover on the wrong pouch closes its log for good,** even though the number that was typed didn't match. That key is still on its hook, but no longer counts as in the cabinet, and it can't be lodged again under the seal that's on it.
- **Writing off a missing key takes the news off the client's card.** It then says "Unexplained mismatch", and neither "Missing" nor "Written off".
- **An ordinary explanation gives the seal away.** A manager wrote "Typed 107 for 100", and the checker read it on the page that hides 100 from her. README.md warns of this, but the form says only that the client can read it.
- **A clock that runs ahead uses up the overdue mail.** It went six days ahead and was put right. The manager was mailed early, and not when the key really was overdue. README.md names this gap.

### What else was tried
None of this showed another bug.
- **Upgrades:** data from the first release and from the last one before loans, each with a mail still waiting, and then a loan on it; going back a release, with and without a loan.
- **Settings:** no mail settings, or only some; SITE_URL with a slash or a path; DATA_THERE with no data; ADMIN_EMAIL set to a disabled manager, a client, someone invited and a new address; repeated wrong passwords.
- **In Chromium:** a round typed at full speed, and before the script has come; printing 121 entries to PDF, and printing in dark mode; lodging a key with 3,000 clients to choose from; sorting by hook; odd addresses.
- **In scenes:** explaining again after the clock is set back, with and without a restart; a question left open while the pouch is checked, lent or returned; an opening sent again after an outage; lost, late and repeated invitations; spaces around a hook; tabs, dashes and wide digits in a seal; a due time in Arabic, Thai and German, in Nepal's time zone; the cabinet's search.

Backups and the Dockerfile weren't tried, because `stet deploy` needs a tool that wasn't installed.
