# Notes

## Open questions
None.

## Rules that always hold
1. No seal number is fitted twice, on the same pouch or on any other. Nor is one fitted that has ever been found on a pouch.
2. An entry is a mismatch unless it finds, intact, the very seal that the entry before it left on the pouch. The exceptions are a sign-in, an extension, and the handover or write-off of a key that's out, which read no seal and are never mismatches.
3. Every mismatch is reported as lying between that entry and the one before it.
4. Nobody can edit or remove an entry or a note, or slip an entry in between two others.
5. Each entry and note has the server's time, and the name that its author had then. Nobody can backdate one.
6. Clients see only their own pouches and loans. A pouch is never removed or moved to another client.
7. No entry follows the one that hands a key back or writes it off.
8. A key can be written off as lost only if its last entry is a check that found it missing, or by a manager while it's out.
9. A pouch's property, contents and hook can be corrected until its log is closed. Each change leaves a note on its first entry.
10. A pouch shows as "Sealed" only if the seal last known to be on it is the last one that the office recorded fitting there, and its key hasn't been signed out since.
11. A key is out with one named holder at a time, until an entry ends the loan. Meanwhile the only entries are a sign-in, an extension, a handover or a write-off with no reading, and a check that finds an intact seal. All but an extension end the loan.
12. A loan never hides or shortens a mismatch from before its sign-out.
13. A clue never changes a mismatch's heading or period, or whether it counts as explained. A manager reads the same clue in a pouch's history as on the Mismatches screen.
14. A mismatch has at most one clue, which is the first of these that applies. So a pouch that's found missing or unsealed has none, even once the expected seal turns up.
    - It may be a misreading. That's said only of a check's number that the very next entry contradicts, by finding the expected seal.
    - The seal that was found was first logged on another pouch.
    - It was first logged in an earlier entry on this pouch.
    - Nobody recorded fitting it.
15. What was typed before someone else's entry or correction on that pouch is never saved until its author has been told of the change or has typed it afresh. A correction counts even if it has been undone, and a note never does.
    - A form on the pouch's page is refused if there's been such a change since it was opened, or last refused for that. It keeps what was typed, and can be sent again.
    - In the round, the change empties that pouch's field, and its row says why. A number that's left for another screen is only put back if its pouch hasn't changed. A reading that's already on its way or being read back is refused, and so, once, is one that's begun just after a change.
16. However long the log, a history's strip shows where each mismatch lies. It marks each loan as "Signed out", however short it was, except where a mismatch lies. Marks that are too close to tell apart merge, and a mismatch's then comes first.
17. Each person can do only what their role allows:

| | Client | Staff | Checker | Manager |
|-|-|-|-|-|
| Read a pouch's history, with every reason, mismatch, note and explanation, and its author's name | their own | all | all | all |
| See the number of the seal that a pouch is under | their own | | | yes |
| Read a mismatch's clue | their own | | | yes |
| Lodge a key, open a pouch, correct its details, hand it back or write it off | | yes | | yes |
| Sign a key out or in, extend its loan, or hand it back while it's out | | yes | | yes |
| Write off a key that's out | | | | yes |
| See the list of keys out | | yes | yes | yes |
| Record a check | | | yes | yes |
| Add a note to an entry | | yes | yes | yes |
| Explain a mismatch, even one next to their own entry | | | | yes |
| Invite clients, and withdraw a client's invitation that isn't disabled | | yes | | yes |
| Disable an account, or undo that by enabling it or withdrawing its invitation | | | | yes |
| Invite colleagues, give roles, correct names | | | | yes |

## Other rules

### Seals and readings
- A seal number has 1 to 20 letters and digits, with at least one digit. Case, spaces, hyphens and zeros at the start don't count, so "00 41-7a" is the seal 417A, and "0K100" is K100. A seal that's already in the log as 0K100 goes on being shown that way.
- A reading is saved before anyone is told whether it matches, so nobody can try numbers or back away from a mismatch.
- The log goes on from what was found. So a mistyped check makes one mismatch, and the correct reading after it makes a second.
- A pouch that's found unsealed or missing is a mismatch, and so is each later entry up to the one that seals it again, finds a seal on it or signs its key out, since no seal vouches for that time.
- An opening is recorded when the pouch is sealed again, so a check that finds it unsealed meanwhile is a mismatch. One that a check has revealed can't be written up afterward, by rule 1, and gets a note instead.
- Staff and checkers are shown a number only once that pouch's log has recorded both fitting it and breaking it, and not while it's again the last one found there. A sign-out breaks a seal, and a sign-in fits one. So a seal that nobody recorded breaking stays hidden, even in a closed log. Staff can still learn that a number has been used, since fitting it is refused, though not on which pouch.

### Mismatches and clues
- Each mismatch is mailed to the managers, as a link. A mail is tried until the relay takes it, or they stop being an active manager.
- A period that's shorter than a minute has its length given as "less than a minute".
- Where a mismatch's later entry has the earlier time, every wording of its period has the two times as saved, no length, and "The server's clock was set back, so these times can't be relied on." Equal times don't get those words.
- Explaining a mismatch doesn't hide it. If it's between two numbers and is put down to mistyping, it's no longer called an opening. A manager can explain it again, and the latest explanation stands.
- A clue goes by the log and the pouches' details as they are now, and isn't an entry or a note. It's shown with its mismatch in the history and its printout, even once the mismatch is explained or the log is closed. It isn't in mail or on a client's cards.
- A client reads the clue that a manager does, unless it names someone else's pouch. They then get none for that mismatch.

### The cabinet and the round
- A hook holds one pouch at a time, whatever the case of its letters, though A2, A02 and "A 2" are three hooks. Handing a key back or writing it off frees its hook, and signing it out doesn't.
- A pouch is due a check 30 days after its last one, or after it was lodged if it has had none, but not while its key is out. A loan doesn't restart the 30 days.
- A pouch needs a new seal while its last entry is a check that found an intact seal, used or unknown, other than the one last fitted on it. If its key has been signed out since that fitting, any intact seal counts, even that one. No explanation ends the need. An opening, a sign-out or a handover does, as does a check that finds the seal that was last fitted, if there's been no sign-out since.
- Such a pouch's status is "Needs a new seal", though "Unexplained mismatch" comes first. Either way it counts under "Need attention", and its page tells the office, but not its client, to check it again or reseal it. After a loan, it only says to reseal it.
- The round says "Matches" only if today's last check matched, and the pouch has no unexplained mismatch and needs no new seal. Its count of mismatches is of the other pouches that were checked today, and never of one that wasn't.

### Loans
- A sign-out has the seal that was broken, the holder's name, a reason and a due time, and fits no seal. The name isn't blank, and has up to 100 characters. The reading is taken and compared as an opening's is, so it may be "no intact seal" but not "missing", and the key is out even if it's a mismatch.
- A due time is after the server's time, and at most 30 days of 24 hours ahead of it. It's typed and shown in the reader's time zone. An extension's is also later than the one that it replaces, which stays in the history.
- A check that finds an intact seal while the key is out is a mismatch, whatever the number. It's headed "Sealed without a record", whatever its explanation.
- A key that's out counts under "Keys held". It's overdue from its due time on, and then counts under "Need attention". Its status is "Overdue", or else "Unexplained mismatch", or else "Out". The pouch's page and the client's card give the holder and the due time with any of those.
- The managers are mailed a link once for each due time that's missed, even if the server was stopped then, or the key has come back before the mail could go. Nothing is sent if the loan was ended or extended before that time.
- An entry is marked "Late" if the key was overdue when it was made. That includes a check that ends the loan.
- The list of keys out has the earliest due first. Its search goes by the holder alone, and a printout has every key that the search leaves.
- The round shows a key that's out as out, beside any worse status. It asks for no number, skips it when moving on, and leaves it out of its counts, even if it was checked earlier that day. The checker can still report a seal on it. A field that she has asked for, by that or by "Check again", goes when the key goes out or comes back.

### Accounts
- Nobody joins without an invitation. A key can be lodged for a client who hasn't accepted theirs yet, and that invitation can then no longer be withdrawn.
- Inviting someone again sends them a new link, and is refused while their invitation is disabled. Staff have to give the same name as before, since only a manager corrects one.
