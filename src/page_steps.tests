// Steps and questions on the page that several files of tests need.
import test_tabs { BrowserTab, css }

pub fn fill_in_opening(tab: BrowserTab, broke: Str, fitted: Str) {
  tab.click("Record opening")
  tab.type("Seal you broke", broke)
  tab.type("Reason", "A leak")
  tab.type("New seal", fitted)
}

// Sends the entry's form that's open, and agrees to its question.
pub fn send(tab: BrowserTab) {
  tab.click("Continue")
  tab.click("Record it")
}

// Records a reading in the checker's round.
pub fn enter(tab: BrowserTab, hook: Str, seal: Str) {
  tab.type("Seal on {hook}", seal)
  tab.press_in("Seal on {hook}", "enter")
}

pub data Counts { held: Int, need_attention: Int, due: Int, out: Int }

// The figures above the cabinet's table.
pub fn counts(tab: BrowserTab) -> Counts {
  expect tab.texts(css(".stats dt")) == ["Keys held", "Need attention", "Due a check", "Keys out"]
  figures = tab.texts(css(".stats dt + dd")).map(it => it.to_int() else panic("not a number"))
  [held, need_attention, due, out] = figures else panic("not four figures")
  Counts { held, need_attention, due, out }
}
