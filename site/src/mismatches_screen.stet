// The office's list of mismatches, each with the two entries that it lies between.
import icons { Icon }
import widgets/tabs
import ../../src/account { Me }
import ../../src/history { ShownEntry }
import ../../src/mismatches { Report }
import ./clue_line { ClueLine }
import ./layout { Shell }
import ./marks { HookTag }
import ./mismatch_card { MismatchCard }
import ./timeline

table Pile    | label: Str    | if_empty: Str {
  unexplained | "Unexplained" | "No mismatch is waiting for an explanation."
  explained   | "Explained"   | "No mismatch has been explained yet."
}

fn Pile.has(self, report: Report) -> Bool {
  (report.later.mismatch?.verdict is none) == (self is :unexplained)
}

view MismatchesScreen(edit show: Pile = :unexplained) at "/mismatches" in Shell {
  live me = await Server.account.me()
  live reports = await Server.mismatches.list()
  live listed = @reports.filter(report => @show.has(report))

  <title>"Mismatches"</title>
  <hgroup class="reading-width">
    <h1>"Mismatches"</h1>
    <p>"The periods that no seal accounts for. Each client can see their own."</p>
  </hgroup>
  <tabs.Tabs
    id="piles"
    aria-label="Which mismatches"
    items={Pile.all}
    selected={@show}
    on.select={@show = value}
  >
    view label(pile) {
      "{pile.label} ({@reports.count(report => pile.has(report))})"
    }
  </tabs.Tabs>
  <tabs.Panel id="piles">
    if @listed.is_empty() { <p class="empty">{@show.if_empty}</p> }
    for report in @listed key "{report.pouch.id}/{report.later.number}" {
      <ReportCard report={report} me={@me}/>
    }
  </tabs.Panel>
}

view ReportCard(report: Report, me: Me) {
  pouch = report.pouch

  <article class="card stack">
    <div class="row">
      if pouch.is_log_open { <HookTag hook={pouch.details.hook}/> }
      <h2><a href="/pouches/{pouch.id}">{pouch.details.property}</a></h2>
      <span class="muted">{pouch.client}</span>
    </div>
    <MismatchCard pouch_id={pouch.id} entry={report.later} me={me}/>
    <p class="bounds">
      <Icon name={icons.clock}/>"After {cite(report.earlier)}, and before {cite(report.later)}."
    </p>
    if report.clue is some(clue) { <ClueLine clue={clue}/> }
  </article>
}

fn cite(entry: ShownEntry) -> Text {
  "entry {entry.number} ({timeline.verb(entry.kind).lower_ascii()} by {entry.author})"
}
