// The fields in which people type what they read on a pouch.
import calls
import ../../share/seals { Seal }

// The browser mustn't suggest a number, since each has to be read from the seal itself.
pub view SealInput(...input) {
  <input
    class="seal-input"
    required
    autocomplete="off"
    autocapitalize="characters"
    spellcheck="false"
    data-never-store=""
    ...
  />
}

pub view SealField(label: Str, hint: Str, ...SealInput) {
  <div><label>{label} <SealInput aria-label={label} .../> <small>{hint}</small></label></div>
}

pub fn read_seal(typed: Str, field: Str) -> Seal {
  seals.parse(typed) else fail calls.invalid(
    "Type the seal's number, with up to 20 letters and digits.",
    field: field,
  )
}
