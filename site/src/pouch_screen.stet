// One pouch, with its whole history.
import icons { Icon }
import locale
import ../../src/account
import ../../src/history { History }
import ./layout { Shell }
import ./marks { HookTag, LastChecked, SealTag, StandingBadge }
import ./period_strip { PeriodStrip }
import ./pouch_actions { PouchActions }
import ./timeline { Timeline }

view PouchScreen(id: Text) at "/pouches/{id}" in Shell {
  live me = await Server.account.me()
  live log = await Server.history.of_pouch(id)
  live details = @log.pouch.details

  <title>{@details.property}</title>
  <header>
    <hgroup>
      <h1>{@details.property}</h1>
      <p>
        {@log.pouch.client}
        if not @details.contents.is_blank() { " · {@details.contents}" }
      </p>
    </hgroup>
    <div class="row screen-only">
      <button class="ghost wide-only" on.click={Window.print()}>
        <Icon name={icons.printer}/>"Print"
      </button>
      if @me.may.has(:handle_keys) { <PouchActions pouch={@log.pouch} me={@me}/> }
    </div>
  </header>
  if @log.pouch.needs_new_seal and @me.may.has(:see_cabinet) {
    <p class="alert warning">
      if was_lent_since_last_fitting(@log) {
        "Nobody has recorded sealing this pouch since its key was signed out. "
        "Open it, see that the key is there, and fit a new seal."
      } else {
        "The last check found a seal that isn't the one last fitted on this pouch. "
        "If the number was mistyped, check it again. Otherwise, open it and fit a new seal."
      }
    </p>
  }
  <div class="card overview">
    <Facts log={@log}/>
    <PeriodStrip log={@log}/>
  </div>
  <h2>"History"</h2>
  <Timeline log={@log} me={@me}/>
}

fn was_lent_since_last_fitting(log: History) -> Bool {
  log.entries.last_where(it => it.fitted is not none or it.kind is :signed_out)?.kind == :signed_out
}

view Facts(log: History) {
  <dl class="facts">
    <div><dt>"Status"</dt><dd><StandingBadge standing={log.pouch.standing}/></dd></div>
    if log.pouch.loan is some(loan) {
      <div><dt>"Holder"</dt><dd class="holder">{loan.holder}</dd></div>
      <div><dt>"Due back"</dt><dd>{locale.date_time(loan.due)}</dd></div>
    }
    if log.seal is some(seal) {
      <div><dt>"Seal on record"</dt><dd><SealTag seal={seal}/></dd></div>
    }
    if log.pouch.is_log_open {
      <div><dt>"Hook"</dt><dd><HookTag hook={log.pouch.details.hook}/></dd></div>
      <div><dt>"Last checked"</dt><dd><LastChecked pouch={log.pouch}/></dd></div>
    }
  </dl>
  if log.seal is some(:concealed) {
    <small class="muted">
      "The seal's number is hidden, so that it's always read from the pouch itself."
    </small>
  }
}
