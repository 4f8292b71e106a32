// A pouch's life drawn to scale, with a stretch for the time between each entry and the next.
import locale
import ../../src/entries { Period }
import ../../src/history { History }
import ./periods { clock_warning, runs_backward }

table Cover   | label: Str {
  sealed      | "Seal unbroken"
  lent        | "Signed out"
  unrecorded  | "Not accounted for"
  unconfirmed | "Since the last entry"
}

data Stretch { cover: Cover, from: Moment, until: Moment }

// The server's clock can be set back between two entries.
fn Stretch.ms(self) -> Int { max(1, (@until - @from).ms()) }

fn Stretch.tip(self) -> Text {
  times = "{@cover.label}: {locale.date_time(@from)} to {locale.date_time(@until)}"
  is_unreliable = @cover is :unrecorded and runs_backward(Period { from: @from, until: @until })
  if is_unreliable { "{times}. {clock_warning}" } else { times }
}

table cover_before(is_mismatch: Bool, was_out: Bool) -> Cover {
  true | _    => :unrecorded
  _    | true => :lent
  _    | _    => :sealed
}

fn stretches_of(log: History) -> List<Stretch> {
  var stretches = List<Stretch>()
  var from = log.entries.first()?.at else return []
  for entry in log.entries[1..] {
    cover = cover_before(entry.mismatch is not none, entry.was_out)
    stretches.push(Stretch { cover, from, until: entry.at })
    from = entry.at
  }

  if log.pouch.is_log_open {
    cover: Cover = if log.pouch.loan is none { :unconfirmed } else { :lent }
    stretches.push(Stretch { cover, from, until: log.as_of })
  }

  stretches
}

// Where each stretch starts, and then where the last one ends, as a percentage of the strip.
fn edges_of(stretches: [Stretch]) -> List<F64> {
  total = stretches.sum(stretch => stretch.ms())
  var edges: List<F64> = [0.0], elapsed = 0
  for stretch in stretches {
    elapsed += stretch.ms()
    edges.push(100.0 * F64(elapsed) / F64(total))
  }

  edges
}

pub view PeriodStrip(log: History) {
  live stretches = stretches_of(log)
  live edges = edges_of(@stretches)

  first = @stretches.first() else return
  last = @stretches.last() else return

  <figure>
    // The history below says the same in words.
    <div class="strip" aria-hidden="true">
      for i, stretch in @stretches key i {
        <span
          class="cover-{stretch.cover.name}"
          style.--start="{@edges[i].round_to(3)}%"
          style.--share="{(@edges[i + 1] - @edges[i]).round_to(3)}%"
          data-tip={stretch.tip()}
        ></span>
      }
    </div>
    <div class="row">
      <span>{locale.moment_date(first.from)}</span>
      <span class="end">{locale.moment_date(last.until)}</span>
    </div>
    <figcaption class="row">
      for cover in Cover.all if @stretches.any(stretch => stretch.cover == cover) {
        <span><i class="cover-{cover.name}"></i>{cover.label}</span>
      }
    </figcaption>
  </figure>
}
