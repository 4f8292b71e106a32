// The report of one period that no seal accounts for.
import icons { Icon }
import locale
import ../../src/account { Me }
import ../../src/clues { Clue }
import ../../src/entries { Verdict }
import ../../src/history { ShownEntry, ShownSeal }
import ./clue_line { ClueLine }
import ./marks { SealTag }
import ./note_views { Explain, NoteList }
import ./periods { clock_warning, length_of, runs_backward }

// The first row that matches wins.
table headline(verdict: Verdict?, was_out: Bool, expected: ShownSeal?, found: ShownSeal) -> Str {
  _               | true | _    | _                        => "Sealed without a record"
  _               | _    | none | _                        => "Under no known seal"
  _               | _    | _    | :missing                 => "Went missing"
  some(:mistyped) | _    | _    | :number(_) or :concealed => "The numbers didn't match"
  _               | _    | _    | _                        => "Opened without a record"
}

// An explanation can only reword a mismatch that's between two numbers.
pub proof fn verdicts_leave_the_facts(
  verdict: Verdict,
  was_out: Bool,
  expected: ShownSeal?,
  found: ShownSeal,
) {
  claim if was_out or expected is none or found is :unsealed | :missing {
    headline(verdict, was_out, expected, found) == headline(none, was_out, expected, found)
  }
}

// `entry` is the one that revealed the mismatch.
pub view MismatchCard(pouch_id: Text, entry: ShownEntry, me: Me, clue: Clue? = none) {
  mismatch = entry.mismatch else return
  found = entry.found else return
  period = mismatch.period

  title = headline(mismatch.verdict, entry.was_out, mismatch.expected, found)
  is_explained = mismatch.verdict is not none

  <div class="mismatch" class.explained={is_explained}>
    <div class="row">
      <h3>
        <Icon name={icons.triangle_alert}/>{title}
      </h3>
      if is_explained { <span class="badge">"Explained"</span> }
      if me.may.has(:explain_mismatches) {
        <div class="end">
          <Explain pouch_id={pouch_id} number={entry.number} is_explained={is_explained}/>
        </div>
      }
    </div>
    <p class="period">
      "Between " <strong>{locale.date_time(period.from)}</strong>
      " and " <strong>{locale.date_time(period.until)}</strong>
      if runs_backward(period) { ". {clock_warning}" } else { " ({length_of(period)})" }
    </p>
    if mismatch.expected is some(expected) {
      <p class="evidence">
        "Left under " <SealTag seal={expected}/> " and then found " <SealTag seal={found}/>
      </p>
    }
    if clue is some(hint) { <ClueLine clue={hint}/> }
    <NoteList list={entry.notes}/>
  </div>
}
