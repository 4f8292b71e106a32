// The fields that several entries' forms have.
import ../../share/seals { Reading }
import ./layout { Field }
import ./seal_fields { SealField, read_seal }

const usual_reasons: List<Text> = [
  "Viewing",
  "Repair or maintenance",
  "Inspection",
  "Client locked out",
  "Emergency access",
]

pub view ReasonField() {
  <Field label="Reason" name="reason" required list="usual-reasons" autocomplete="off"/>
  <datalist id="usual-reasons">
    for reason in usual_reasons { <option value={reason}></option> }
  </datalist>
}

// The reason for an entry that closes the log.
pub view LastReasonField(label: Str) {
  <Field label={label} name="reason" required autocomplete="off"/>
  <p class="muted">"This closes the log. The client can still read it."</p>
}

pub view NewSealField() {
  <SealField label="New seal" name="fitted" hint="Each number can only ever be fitted once."/>
}

pub view BrokenSealFields() {
  var was_unsealed = false

  <SealField
    label="Seal you broke"
    name="broke"
    hint="Read it from the seal itself."
    disabled={@was_unsealed}
    autofocus
  />
  <label><input type="checkbox" checked={edit @was_unsealed}/> "There was no intact seal"</label>
}

// The field is disabled, and so gives none, if there was no intact seal.
pub fn read_broken(typed: Text?) -> Reading {
  :intact(read_seal(typed else return :unsealed, "broke"))
}
