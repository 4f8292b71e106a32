// The checker's round. She goes along the hooks, and types each seal that she finds.
import locale
import text_search
import ../../src/cabinet { Summary }
import ./check_row { CheckRow, has_mismatch }
import ./layout { Shell }

view CheckScreen(edit search: Text = "", edit only_due: Bool = false) at "/check" in Shell {
  live round = await Server.cabinet.round()
  live to_check = @round.pouches.filter(pouch => pouch.loan is none)
  live done = @to_check.filter(pouch => is_checked_on(@round.as_of, pouch))
  live done_ids = Set.of(@done.map(pouch => pouch.id))

  // A pouch stays in the list once it's checked, so that its result can be read.
  live listed = @round.pouches.filter(pouch => {
    (not @only_due or pouch.is_due or @done_ids.has(pouch.id))
      and text_search.contains("{pouch.details.hook} {pouch.details.property}", @search.trim())
  })

  fn move_past(id: Str) {
    position = @listed.find_where(pouch => pouch.id == id) else return
    later = @listed[position + 1..]
    next =
      later.first_where(pouch => pouch.loan is none and not @done_ids.has(pouch.id)) else return
    Window.focus("seal-{next.id}")
  }

  <title>"Check the seals"</title>
  <hgroup class="reading-width">
    <h1>"Check the seals"</h1>
    <p>
      "Type the number on each pouch. Enter saves it for good, and only then is it compared with the log."
    </p>
  </hgroup>
  if not @to_check.is_empty() { <Progress done={@done} total={@to_check.size}/> }
  <div class="row filters">
    <input type="search" aria-label="Search" placeholder="Hook or property" value={edit @search}/>
    <label><input type="checkbox" role="switch" checked={edit @only_due}/> "Only those due"</label>
  </div>
  if @listed.is_empty() { <p class="empty">"There are no pouches to check here."</p> }
  <ul class="round">
    for pouch in @listed {
      <CheckRow pouch={pouch} is_done={@done_ids.has(pouch.id)} on.sent={move_past(pouch.id)}/>
    }
  </ul>
}

// The day is the checker's own, wherever the server is.
fn is_checked_on(day: Moment, pouch: Summary) -> Bool {
  pouch.last_checked is some(at) and locale.moment_date(at) == locale.moment_date(day)
}

view Progress(done: List<Summary>, total: Int) {
  live mismatches = done.count(has_mismatch)

  <div class="card stack">
    <div class="row" role="status">
      <strong>"{done.size} of {total} checked today"</strong>
      if @mismatches > 0 {
        <span class="badge danger end">{@mismatches.with_noun("mismatch", "mismatches")}</span>
      }
    </div>
    <progress aria-label="Checked today" value={done.size} max={total}></progress>
  </div>
}
