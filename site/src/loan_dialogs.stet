// The forms for a loan's entries. A key that's out is written off by entry_dialogs.WriteOffDialog.
import locale
import ../../src/cabinet { Summary }
import ../../src/entries { Extension, Holder, Remark, SignOut }
import ../../src/loans
import ./entry_draft { dialog_draft }
import ./entry_fields { BrokenSealFields, LastReasonField, NewSealField, ReasonField, read_broken }
import ./entry_form { EntryForm }
import ./entry_wording { announce, announce_reading, deed, log_is_closed }
import ./layout { Field }
import ./seal_fields { read_seal }

pub view SignKeyOutDialog(pouch: Summary, on.close) {
  live draft = dialog_draft(pouch, on.close: on.close())

  action record(broke: Text?, holder: Holder, reason: Remark, due: Moment) {
    skip if running

    loan = SignOut { found: read_broken(broke), holder, reason, due }
    question = "You {deed(loan.found)} and lent the key to {holder} until {locale.date_time(due)}?"
    await @draft.send(question, seen => announce_reading(await Server.loans.sign_out(seen, loan)))
  }

  <EntryForm draft={@draft} label="Sign-out" title="Sign the key out" on.submit={record(form)}>
    <BrokenSealFields/>
    <Field label="Who's taking it" name="holder" required autocomplete="off"/>
    <ReasonField/>
    <DueField label="Due back"/>
  </EntryForm>
}

pub view SignKeyInDialog(pouch: Summary, on.close) {
  live draft = dialog_draft(pouch, on.close: on.close())

  action record(fitted: Text) {
    skip if running

    seal = read_seal(fitted, "fitted")
    await @draft.send("The key is back, and you fitted {seal}?", seen => {
      await Server.loans.sign_in(seen, seal)
      announce("The key is signed in.")
    })
  }

  <EntryForm draft={@draft} label="Sign-in" title="Sign the key in" on.submit={record(form)}>
    <NewSealField/>
  </EntryForm>
}

pub view ExtensionDialog(pouch: Summary, on.close) {
  live draft = dialog_draft(pouch, on.close: on.close())

  action record(reason: Remark, due: Moment) {
    skip if running

    await @draft.send("The key can stay out until {locale.date_time(due)}?", seen => {
      await Server.loans.extend(seen, Extension { reason, due })
      announce("The loan is extended.")
    })
  }

  <EntryForm draft={@draft} label="Extension" title="Extend the loan" on.submit={record(form)}>
    if pouch.loan is some(loan) {
      <p>"It's with {loan.holder}, and due back {locale.date_time(loan.due)}."</p>
    }
    <Field label="Reason" name="reason" required autocomplete="off"/>
    <DueField label="New due time"/>
  </EntryForm>
}

// The client keeps a key that's out.
pub view LoanHandoverDialog(pouch: Summary, on.close) {
  live draft = dialog_draft(pouch, on.close: on.close())

  action record(reason: Remark) {
    skip if running

    await @draft.send("The client is keeping this key?", seen => {
      await Server.loans.hand_back(seen, reason)
      announce(log_is_closed)
    })
  }

  title = "Hand the key back"

  <EntryForm draft={@draft} label={title} title={title} on.submit={record(form)}>
    <LastReasonField label="Who's keeping it, and why"/>
  </EntryForm>
}

view DueField(label: Str) {
  <div>
    <label>
      {label}
      <input type="datetime-local" name="due" aria-label={label} required/>
      <small>"At most 30 days from now."</small>
    </label>
  </div>
}
