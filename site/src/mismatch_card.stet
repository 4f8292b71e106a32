// The report of one period that no seal accounts for.
import icons { Icon }
import locale
import ../../src/entries { Period }
import ../../src/history { ShownEntry, ShownSeal }
import ./marks { SealTag }

table headline(had_seal: Bool, found: ShownSeal) -> Str {
  false | _        => "Under no known seal"
  true  | :missing => "Went missing"
  true  | _        => "Opened without a record"
}

pub fn describe(period: Period) -> Text {
  "between {locale.date_time(period.from)} and {locale.date_time(period.until)}"
}

// `entry` is the one that revealed the mismatch.
pub view MismatchCard(entry: ShownEntry) {
  mismatch = entry.mismatch else return
  found = entry.found else return
  period = mismatch.period

  <div class="mismatch">
    <h3><Icon name={icons.triangle_alert}/>{headline(mismatch.expected is not none, found)}</h3>
    <p class="period">
      "Between " <strong>{locale.date_time(period.from)}</strong>
      " and " <strong>{locale.date_time(period.until)}</strong>
      " ({locale.duration(period.until - period.from)})"
    </p>
    if mismatch.expected is some(expected) {
      <p class="evidence">
        "Left under " <SealTag seal={expected}/> " and then found " <SealTag seal={found}/>
      </p>
    }
  </div>
}
