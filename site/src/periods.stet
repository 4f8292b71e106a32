// How a period that no seal accounts for is put into words.
import locale
import ../../src/entries { Period }

pub const clock_warning = "The server's clock was set back, so these times can't be relied on."

pub fn runs_backward(period: Period) -> Bool { period.until < period.from }

// The warning is a sentence of its own, so it takes the place of `ending`.
pub fn describe(period: Period, ending: Str = "") -> Text {
  times = "between {locale.date_time(period.from)} and {locale.date_time(period.until)}"
  if runs_backward(period) { "{times}. {clock_warning}" } else { "{times}{ending}" }
}

pub fn length_of(period: Period) -> Text {
  length = period.until - period.from
  if length < 1m { "less than a minute" } else { locale.duration(length) }
}
