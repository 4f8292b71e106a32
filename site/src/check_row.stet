// One pouch in the checker's round: a field for its seal, or else what today's check found, or that
// its key is out.
import icons { Icon }
import widgets/menus
import ../../share/seals { Reading }
import ../../src/cabinet { Summary }
import ../../src/logbook
import ./entry_draft { round_draft }
import ./entry_wording { read_back }
import ./marks { HookTag, LastChecked, StandingBadge }
import ./periods
import ./seal_fields { SealInput, read_seal }

pub view CheckRow(pouch: Summary, is_done: Bool, on.sent) {
  var wants_field = false
  live hook = pouch.details.hook

  // "Check again" is for a key that's in, and "Report a seal" for one that's out.
  task hide_field {
    restart on pouch.loan?.holder

    @wants_field = false
  }

  fn show_field() {
    @wants_field = true
    Window.focus("seal-{pouch.id}")
  }

  <li>
    <HookTag hook={@hook}/>
    <div class="which">
      <a href="/pouches/{pouch.id}">{pouch.details.property}</a>
      <small class="muted">"Last checked: " <LastChecked pouch={pouch}/></small>
    </div>
    if pouch.loan is not none and not @wants_field {
      <div class="reading">
        <p class="outcome">
          <StandingBadge standing={:out}/>
          if pouch.standing is not :out { " " <StandingBadge standing={pouch.standing}/> }
        </p>
        <button class="ghost small" aria-label="Report a seal on {@hook}" on.click={show_field()}>
          "Report a seal"
        </button>
      </div>
    } else if is_done and not @wants_field {
      <div class="reading">
        <Outcome pouch={pouch}/>
        <button class="ghost small" aria-label="Check {@hook} again" on.click={show_field()}>
          "Check again"
        </button>
      </div>
    } else {
      <ReadingForm pouch={pouch} on.sent={on.sent()} on.saved={@wants_field = false}/>
    }
  </li>
}

// The log goes on from what was found, so a second reading of an unexpected seal matches the first.
pub fn has_mismatch(pouch: Summary) -> Bool {
  pouch.revealed_by_last_check is not none or pouch.standing is :unexplained | :needs_new_seal
}

view Outcome(pouch: Summary) {
  <p class="outcome">
    if pouch.revealed_by_last_check is some(period) {
      <span class="danger"><strong>"Mismatch"</strong> " {periods.describe(period)}"</span>
    } else if has_mismatch(pouch) {
      <StandingBadge standing={pouch.standing}/>
    } else {
      <span class="badge success"><Icon name={icons.check}/>"Matches"</span>
    }
  </p>
}

view ReadingForm(pouch: Summary, on.sent, on.saved) {
  live draft = round_draft(pouch)
  live hook = pouch.details.hook

  // The focus moves on before the reply comes, so that a quick typist loses no digits.
  fn save(found: Reading) {
    on.sent()
    _ = await Server.logbook.check_seal(@draft.seen, found)
    await on.saved()
  }

  action save_number(number: Text) {
    skip if running

    seal = read_seal(number, "number")
    if pouch.loan is not none {
      question = "The pouch on {@hook} is under seal {seal}, though its key is signed out?"
      if not await read_back(question) { return }
    }

    await save(:intact(seal))
  }

  action report(found: Reading) {
    skip if running

    problem = if found is :missing { "is missing" } else { "has no intact seal" }
    if await read_back("The pouch on {@hook} {problem}?") { await save(found) }
  }

  <form class="reading" on.submit={save_number(form)}>
    <div>
      <SealInput
        key={@draft.position}
        id="seal-{pouch.id}"
        name="number"
        aria-label="Seal on {@hook}"
        placeholder="Seal number"
        on.input={@draft.note_typing()}
      />
    </div>
    <button aria-label="Record {@hook}">"Record"</button>
    if pouch.loan is none { <ProblemMenu hook={@hook} on.report={report(value)}/> }
    if @draft.was_emptied {
      <small class="emptied danger" role="alert">
        "This pouch has changed since you began typing, so read its seal again."
      </small>
    }
  </form>
}

view ProblemMenu(hook: Str, on.report: Reading) {
  <menus.Menu class="ghost icon" aria-label="Report a problem with {hook}">
    view label() { <Icon name={icons.flag}/> }
    <menus.MenuItem on.click={on.report(:unsealed)}>"Its seal is broken or gone"</menus.MenuItem>
    <menus.MenuItem on.click={on.report(:missing)}>"The pouch is missing"</menus.MenuItem>
  </menus.Menu>
}
