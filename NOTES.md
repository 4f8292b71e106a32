# Notes

## Open questions
- **Should the round's count of mismatches include pouches that haven't been checked today?** It doesn't, whether they need a new seal or have an unexplained mismatch, since it sits beside the number checked today. "Need attention" counts them all.

## Rules that always hold
1. No seal number is fitted twice, on the same pouch or on any other.
2. An entry is a mismatch unless it finds, intact, the very seal that the entry before it left on the pouch.
3. Every mismatch is reported as lying between that entry and the one before it.
4. Nobody can edit or remove an entry or a note, or slip an entry in between two others.
5. Each entry and note has the name of whoever made it and the server's time. Nobody can backdate one.
6. Clients see only their own pouches. A pouch is never removed or moved to another client.
7. No entry follows the one that hands a key back or writes it off.
8. A key can be written off as lost only if its last entry is a check that found it missing.
9. A pouch's property, contents and hook can be corrected until its log is closed. Each change leaves a note on its first entry.
10. A pouch shows as "Sealed" only if the seal last known to be on it is the last one that the office recorded fitting there.
11. Nobody but a manager can disable an account, or undo its disabling.
12. Each person can do only what their role allows:

| | Client | Staff | Checker | Manager |
|-|-|-|-|-|
| Read a pouch's history, mismatches and notes | their own | all | all | all |
| See the number of the seal that a pouch is under | their own | | | yes |
| Lodge a key, open a pouch, correct its details, hand it back or write it off | | yes | | yes |
| Record a check | | | yes | yes |
| Add a note to an entry | | yes | yes | yes |
| Explain a mismatch | | | | yes |
| Invite clients, and withdraw a client's invitation that isn't disabled | | yes | | yes |
| Disable or enable an account, or withdraw a disabled invitation | | | | yes |
| Invite colleagues, give roles, correct names | | | | yes |

## Other rules
- A seal number has 1 to 20 letters and digits, with at least one digit. Case, spaces, hyphens and zeros at the start don't count, so "00 41-7a" is the seal 417A, and "0K100" is K100. A seal that's already in the log as 0K100 goes on being shown that way.
- A number that was only ever found on a pouch can't be fitted either. So an opening that a check has revealed can't be written up afterward as if all were well. Add a note instead.
- A reading is saved before anyone is told whether it matches, so nobody can try numbers or back away from a mismatch.
- The log goes on from what was found. So a mistyped check makes one mismatch, and the correct reading after it makes a second.
- A pouch that's found unsealed or missing is a mismatch, and so is each later entry up to the one that seals it again or finds a seal on it, since no seal vouches for that time.
- An entry is saved with the server's time even if that's behind the log. Where a mismatch's later entry has the earlier time, every wording of its period has the two times as saved, no length, and "The server's clock was set back, so these times can't be relied on." Equal times don't get those words.
- An entry is refused if someone else has made one for that pouch, or corrected its details, since the person began theirs. They look at the pouch again, and send it again.
- A pouch needs a new seal while its last entry is a check that found an intact seal, used or unknown, other than the one last fitted on it. No explanation ends that. An opening or a handover does, as does a check that finds the seal that was last fitted.
- Such a pouch's status is "Needs a new seal", though "Unexplained mismatch" comes first. Either way it counts under "Need attention", and its page tells the office, but not its client, to check it again or reseal it.
- The round says "Matches" only if today's last check matched, and the pouch has no unexplained mismatch and needs no new seal. Its count of mismatches is of the other pouches that were checked today.
- Explaining a mismatch doesn't hide it. If it's between two numbers and is put down to mistyping, it's no longer called an opening. A manager can explain it again, and the latest explanation stands.
- Clients read every reason, note and explanation on their pouches, with its author's name.
- Each mismatch is mailed to the managers, as a link. A mail is tried until the relay takes it, or they stop being an active manager. Clients aren't mailed, and see it when they sign in.
- Staff and checkers aren't shown the seal that a pouch is under, and nothing more is done to hide it. Staff can learn that a number has been used, since fitting it is refused, though not on which pouch.
- Staff and checkers are shown a number only once that pouch's log has recorded both fitting it and breaking it, and not while it's again the last one found there. So a seal that nobody recorded breaking stays hidden, even in a closed log. They can still read a number that someone wrote in a reason or a note.
- A pouch is due a check 30 days after its last one, or after it was lodged if it has had none.
- A manager may open a pouch, check it and explain a mismatch next to their own entry.
- There's no limit on how much one person writes.
- An opening is recorded when the pouch is sealed again, so a check that finds it unsealed meanwhile is a mismatch. A key that's out will have a ticket of its own.
- An entry keeps the name that its author had at the time.
- A hook holds one pouch at a time, whatever the case of its letters, though A2, A02 and "A 2" are three hooks. Handing a key back frees its hook.
- Nobody joins without an invitation. A key can be lodged for a client who hasn't accepted theirs yet, and that invitation can then no longer be withdrawn.
- Inviting someone again sends them a new link, and is refused while their invitation is disabled. Staff have to give the same name as before, since only a manager corrects one.
