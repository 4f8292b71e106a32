// The forms for a loan's entries. Each reads the entry back before saving it.
import locale
import widgets/dialog
import widgets/toasts
import ../../src/cabinet { Summary }
import ../../src/entries { Extension, Holder, Remark, SignOut }
import ../../src/loans
import ./entry_dialogs {
  BrokenSealFields, Heading, NewSealField, ReasonField, announce, deed, read_back, read_broken,
}
import ./entry_draft { entry_draft }
import ./layout { Field, FormButtons }
import ./seal_fields { read_seal }

pub view SignOutDialog(pouch: Summary, on.close) {
  live draft = entry_draft(pouch)

  action record(broke: Text?, holder: Holder, reason: Remark, due: Moment) {
    skip if running

    loan = SignOut { found: read_broken(broke), holder, reason, due }
    question = "You {deed(loan.found)} and lent the key to {holder} until {locale.date_time(due)}?"
    if not await read_back(question) { return }
    await @draft.send(seen => announce(await Server.loans.sign_out(seen, loan)))
    await on.close()
  }

  <dialog.AlertDialog aria-label="Sign-out" on.close={on.close()}>
    <form on.submit={record(form)}>
      <Heading title="Sign the key out" pouch={pouch}/>
      <BrokenSealFields/>
      <Field label="Who's taking it" name="holder" required autocomplete="off"/>
      <ReasonField/>
      <DueField label="Due back"/>
      <FormButtons submit="Continue" on.cancel={on.close()}/>
    </form>
  </dialog.AlertDialog>
}

pub view SignInDialog(pouch: Summary, on.close) {
  live draft = entry_draft(pouch)

  action record(fitted: Text) {
    skip if running

    seal = read_seal(fitted, "fitted")
    if not await read_back("The key is back, and you fitted {seal}?") { return }
    await @draft.send(seen => await Server.loans.sign_in(seen, seal))
    toasts.show("Recorded. The key is signed in.", kind: :success)
    await on.close()
  }

  <dialog.AlertDialog aria-label="Sign-in" on.close={on.close()}>
    <form on.submit={record(form)}>
      <Heading title="Sign the key in" pouch={pouch}/>
      <NewSealField/>
      <FormButtons submit="Continue" on.cancel={on.close()}/>
    </form>
  </dialog.AlertDialog>
}

pub view ExtensionDialog(pouch: Summary, on.close) {
  live draft = entry_draft(pouch)

  action record(reason: Remark, due: Moment) {
    skip if running

    if not await read_back("The key can stay out until {locale.date_time(due)}?") { return }
    await @draft.send(seen => await Server.loans.extend(seen, Extension { reason, due }))
    toasts.show("Recorded. The loan is extended.", kind: :success)
    await on.close()
  }

  <dialog.AlertDialog aria-label="Extension" on.close={on.close()}>
    <form on.submit={record(form)}>
      <Heading title="Extend the loan" pouch={pouch}/>
      if pouch.loan is some(loan) {
        <p>"It's with {loan.holder}, and due back {locale.date_time(loan.due)}."</p>
      }
      <Field label="Reason" name="reason" required autocomplete="off"/>
      <DueField label="New due time"/>
      <FormButtons submit="Continue" on.cancel={on.close()}/>
    </form>
  </dialog.AlertDialog>
}

// The ways that a loan can end with the key not coming back.
pub table Closing | title: Str                  | prompt: Str                 | question: Str {
  kept            | "Hand the key back"         | "Who's keeping it, and why" | "The client is keeping this key?"
  lost            | "Write the key off as lost" | "What's been done about it" | "This key is lost for good?"
}

pub view ClosingDialog(pouch: Summary, closing: Closing, on.close) {
  live draft = entry_draft(pouch)

  action record(reason: Remark) {
    skip if running

    if not await read_back(closing.question) { return }
    await @draft.send(seen => match closing {
      :kept => await Server.loans.hand_back(seen, reason)
      :lost => await Server.loans.write_off(seen, reason)
    })

    toasts.show("Recorded. The log is closed.", kind: :success)
    await on.close()
  }

  <dialog.AlertDialog aria-label={closing.title} on.close={on.close()}>
    <form on.submit={record(form)}>
      <Heading title={closing.title} pouch={pouch}/>
      <Field label={closing.prompt} name="reason" required autocomplete="off"/>
      <p class="muted">"This closes the log. The client can still read it."</p>
      <FormButtons submit="Continue" on.cancel={on.close()}/>
    </form>
  </dialog.AlertDialog>
}

view DueField(label: Str) {
  <div>
    <label>
      {label}
      <input type="datetime-local" name="due" aria-label={label} required/>
      <small>"At most 30 days from now."</small>
    </label>
  </div>
}
