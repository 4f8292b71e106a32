// The first screen. The office gets the whole cabinet, and a client gets their own keys.
import icons { Icon }
import locale
import ../../src/account
import ../../src/cabinet { Summary }
import ./cabinet_table { CabinetTable }
import ./layout { Shell }
import ./marks { LastChecked, StandingBadge }

view Home() at "/" in Shell {
  live me = await Server.account.me()
  live pouches = await Server.cabinet.list()

  if @me.may.has(:see_cabinet) {
    <Cabinet me={@me} pouches={@pouches}/>
  } else {
    <OwnKeys pouches={@pouches}/>
  }
}

view Cabinet(me: account.Me, pouches: List<Summary>) {
  <title>"Cabinet"</title>
  <header>
    <hgroup><h1>"Cabinet"</h1><p>"Every spare key that the office holds, hook by hook."</p></hgroup>
    if me.may.has(:handle_keys) {
      <a class="button primary" href="/lodge"><Icon name={icons.plus}/>"Lodge a key"</a>
    }
  </header>
  if pouches.is_empty() {
    <p class="empty">"No keys have been lodged yet."</p>
  } else {
    <Totals pouches={pouches}/>
    <CabinetTable pouches={pouches}/>
  }
}

view Totals(pouches: List<Summary>) {
  live troubled = pouches.count(
    pouch => pouch.standing is :missing | :unsealed | :overdue | :unexplained | :needs_new_seal
  )

  <dl class="stats">
    <div><dt>"Keys held"</dt><dd>"{pouches.count(pouch => pouch.is_log_open)}"</dd></div>
    <div><dt>"Need attention"</dt><dd class.danger={@troubled > 0}>"{@troubled}"</dd></div>
    <div><dt>"Due a check"</dt><dd>"{pouches.count(pouch => pouch.is_due)}"</dd></div>
    <div><dt>"Keys out"</dt><dd>"{pouches.count(pouch => pouch.loan is not none)}"</dd></div>
  </dl>
}

view OwnKeys(pouches: List<Summary>) {
  <title>"Your keys"</title>
  <hgroup>
    <h1>"Your keys"</h1>
    <p>"Each is kept under a numbered seal, which has to be broken to reach it."</p>
  </hgroup>
  if pouches.is_empty() { <p class="empty">"No keys have been lodged yet."</p> }
  <ul class="key-cards">
    for pouch in pouches.sorted_by(it => not it.is_log_open) {
      <li class="card stack">
        <StandingBadge standing={pouch.standing}/>
        <hgroup>
          <h2><a href="/pouches/{pouch.id}">{pouch.details.property}</a></h2>
          <p>{pouch.details.contents}</p>
        </hgroup>
        if pouch.loan is some(loan) {
          <p class="loan">
            "With " <strong>{loan.holder}</strong> ", due back {locale.date_time(loan.due)}"
          </p>
        }
        <small class="muted">"Last checked: " <LastChecked pouch={pouch}/></small>
        <span class="more" aria-hidden="true">"Read its history →"</span>
      </li>
    }
  </ul>
  <HowItWorks/>
}

view HowItWorks() {
  <div class="columns how">
    <section>
      <h3><Icon name={icons.scissors}/>"Openings are logged"</h3>
      <p class="muted">
        "Whoever needs your key enters the number that they broke, their reason and the new number."
      </p>
    </section>
    <section>
      <h3><Icon name={icons.eye}/>"Seals are checked"</h3>
      <p class="muted">
        "If a number doesn't follow from the last entry, that's a mismatch, and you're shown its dates."
      </p>
    </section>
    <section>
      <h3><Icon name={icons.lock}/>"Nothing is rewritten"</h3>
      <p class="muted">
        "You read the same log as the office does, and nobody can edit or remove an entry."
      </p>
    </section>
  </div>
}
