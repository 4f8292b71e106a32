// The forms for the entries that staff make. Each reads the entry back before saving it.
import widgets/dialog
import widgets/toasts
import ../../share/seals { Reading }
import ../../src/cabinet { Summary }
import ../../src/entries { Handover, Opening, Period, Remark }
import ../../src/logbook
import ./entry_draft { entry_draft }
import ./layout { Field, FormButtons }
import ./periods
import ./seal_fields { SealField, read_seal }

const usual_reasons: List<Text> = [
  "Viewing",
  "Repair or maintenance",
  "Inspection",
  "Client locked out",
  "Emergency access",
]

pub view OpeningDialog(pouch: Summary, on.close) {
  live draft = entry_draft(pouch)

  action record(broke: Text?, reason: Remark, fitted: Text) {
    skip if running

    opening = Opening { found: read_broken(broke), reason, fitted: read_seal(fitted, "fitted") }
    if not await read_back("You {deed(opening.found)} and fitted {opening.fitted}?") { return }
    await @draft.send(seen => announce(await Server.logbook.open(seen, opening)))
    await on.close()
  }

  <dialog.AlertDialog aria-label="Opening" on.close={on.close()}>
    <form on.submit={record(form)}>
      <Heading title="Record an opening" pouch={pouch}/>
      <BrokenSealFields/>
      <ReasonField/>
      <NewSealField/>
      <FormButtons submit="Continue" on.cancel={on.close()}/>
    </form>
  </dialog.AlertDialog>
}

pub view HandoverDialog(pouch: Summary, on.close) {
  live draft = entry_draft(pouch)

  action record(broke: Text?, reason: Remark) {
    skip if running

    handover = Handover { found: read_broken(broke), reason }
    if not await read_back("You {deed(handover.found)} and handed the key back?") { return }
    await @draft.send(seen => announce(await Server.logbook.hand_back(seen, handover)))
    await on.close()
  }

  <dialog.AlertDialog aria-label="Handover" on.close={on.close()}>
    <form on.submit={record(form)}>
      <Heading title="Hand the key back" pouch={pouch}/>
      <BrokenSealFields/>
      <Field label="Who took it, and why" name="reason" required autocomplete="off"/>
      <p class="muted">"This closes the log. The client can still read it."</p>
      <FormButtons submit="Continue" on.cancel={on.close()}/>
    </form>
  </dialog.AlertDialog>
}

pub view WriteOffDialog(pouch: Summary, on.close) {
  live draft = entry_draft(pouch)

  action record(reason: Remark) {
    skip if running

    if not await read_back("This key is lost for good?") { return }
    handover = Handover { found: :missing, reason }
    await @draft.send(seen => announce(await Server.logbook.hand_back(seen, handover)))
    await on.close()
  }

  <dialog.AlertDialog aria-label="Lost key" on.close={on.close()}>
    <form on.submit={record(form)}>
      <Heading title="Write the key off as lost" pouch={pouch}/>
      <Field label="What's been done about it" name="reason" required autocomplete="off"/>
      <p class="muted">"This closes the log. The client can still read it."</p>
      <FormButtons submit="Continue" on.cancel={on.close()}/>
    </form>
  </dialog.AlertDialog>
}

pub view Heading(title: Str, pouch: Summary) {
  <hgroup><h2>{title}</h2><p>"{pouch.details.property}, on hook {pouch.details.hook}"</p></hgroup>
}

pub view ReasonField() {
  <Field label="Reason" name="reason" required list="usual-reasons" autocomplete="off"/>
  <datalist id="usual-reasons">
    for reason in usual_reasons { <option value={reason}></option> }
  </datalist>
}

pub view NewSealField() {
  <SealField label="New seal" name="fitted" hint="Each number can only ever be fitted once."/>
}

pub view BrokenSealFields() {
  var was_unsealed = false

  <SealField
    label="Seal you broke"
    name="broke"
    hint="Read it from the seal itself."
    disabled={@was_unsealed}
    autofocus
  />
  <label><input type="checkbox" checked={edit @was_unsealed}/> "There was no intact seal"</label>
}

pub fn read_broken(typed: Text?) -> Reading {
  :intact(read_seal(typed else return :unsealed, "broke"))
}

pub fn deed(found: Reading) -> Text {
  if found is :intact(seal) { "broke seal {seal}" } else { "found no intact seal" }
}

pub fn read_back(question: Str) -> Bool {
  detail = "The client can read this entry, and nobody can change it afterward."
  await dialog.confirm(question, detail: detail, accept: "Record it", decline: "Go back")
}

pub fn announce(unrecorded: Period?) {
  match unrecorded {
    none => toasts.show("Recorded. The seal matched the log.", kind: :success)
    some(period) => toasts.show(
      "Recorded, with a mismatch {periods.describe(period, ending: ".")}",
      kind: :warning,
      duration: 15s,
    )
  }
}
