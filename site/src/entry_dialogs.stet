// The forms that record an opening, hand a key back or write it off.
import ../../src/cabinet { Summary }
import ../../src/entries { Handover, Opening, Remark }
import ../../src/loans
import ../../src/logbook
import ./entry_draft { dialog_draft }
import ./entry_fields { BrokenSealFields, LastReasonField, NewSealField, ReasonField, read_broken }
import ./entry_form { EntryForm }
import ./entry_wording { announce, announce_reading, deed, log_is_closed }
import ./seal_fields { read_seal }

pub view OpeningDialog(pouch: Summary, on.close) {
  live draft = dialog_draft(pouch, on.close: on.close())

  action record(broke: Text?, reason: Remark, fitted: Text) {
    skip if running

    opening = Opening { found: read_broken(broke), reason, fitted: read_seal(fitted, "fitted") }
    question = "You {deed(opening.found)} and fitted {opening.fitted}?"
    await @draft.send(question, seen => announce_reading(await Server.logbook.open(seen, opening)))
  }

  <EntryForm draft={@draft} label="Opening" title="Record an opening" on.submit={record(form)}>
    <BrokenSealFields/>
    <ReasonField/>
    <NewSealField/>
  </EntryForm>
}

pub view HandoverDialog(pouch: Summary, on.close) {
  live draft = dialog_draft(pouch, on.close: on.close())

  action record(broke: Text?, reason: Remark) {
    skip if running

    handover = Handover { found: read_broken(broke), reason }
    await @draft.send("You {deed(handover.found)} and handed the key back?", seen => {
      announce_reading(await Server.logbook.hand_back(seen, handover))
    })
  }

  <EntryForm draft={@draft} label="Handover" title="Hand the key back" on.submit={record(form)}>
    <BrokenSealFields/>
    <LastReasonField label="Who took it, and why"/>
  </EntryForm>
}

// The key was either out or found missing when this was opened. If that changes, it's still the
// entry that they began which is sent, and refused.
pub view WriteOffDialog(pouch: Summary, was_out: Bool, on.close) {
  live draft = dialog_draft(pouch, on.close: on.close())

  action record(reason: Remark) {
    skip if running

    await @draft.send("This key is lost for good?", seen => {
      if was_out {
        await Server.loans.write_off(seen, reason)
        announce(log_is_closed)
      } else {
        announce_reading(await Server.logbook.hand_back(seen, Handover { found: :missing, reason }))
      }
    })
  }

  title = "Write the key off as lost"
  label = if was_out { title } else { "Lost key" }

  <EntryForm draft={@draft} label={label} title={title} on.submit={record(form)}>
    <LastReasonField label="What's been done about it"/>
  </EntryForm>
}
