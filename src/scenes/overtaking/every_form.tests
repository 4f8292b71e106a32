// Every form that makes an entry, filled in and then interrupted in each way that we know of. What
// was typed before someone else's change is never saved unawares, and can be sent after a new look.
import test_tabs { BrowserTab, css }
import server/scenarios { becomes_true, day, move_clock, wait }
import ../../account { sign_in_by_form }
import ../../office { Office, in_office }

with scenarios, test_tabs

// How A1 stands when the form is opened.
type Start = lodged | checked | missing | out

// `opener` is the button that shows the form. A new form that makes an entry needs a row here.
table Form     | is_in_round: Bool | start: Start | opener: Str {
  reading      | true              | :lodged      | ""
  second_look  | true              | :checked     | "Check A1 again"
  seal_report  | true              | :out         | "Report a seal on A1"
  opening      | false             | :lodged      | "Record opening"
  handover     | false             | :lodged      | "Hand back"
  write_off    | false             | :missing     | "Write off"
  sign_key_out | false             | :lodged      | "Sign key out"
  sign_key_in  | false             | :out         | "Sign key in"
  extension    | false             | :out         | "Extend"
  loan_kept    | false             | :out         | "Hand back"
  loan_lost    | false             | :out         | "Write off"
}

fn Form.fields(self) -> List<(Text, Text)> {
  match self {
    :reading | :second_look | :seal_report => [("Seal on A1", "100")]
    :opening => [("Seal you broke", "100"), ("Reason", "A leak"), ("New seal", "150")]
    :handover => [("Seal you broke", "100"), ("Who took it, and why", "Ann")]
    :write_off | :loan_lost => [("What's been done about it", "A new lock")]
    :sign_key_out => [
      ("Seal you broke", "100"),
      ("Who's taking it", "Lee"),
      ("Reason", "A leak"),
      ("Due back", "2027-04-20T17:00"),
    ]
    :sign_key_in => [("New seal", "150")]
    :extension => [("Reason", "More work"), ("New due time", "2027-04-20T17:00")]
    :loan_kept => [("Who's keeping it, and why", "Ann")]
  }
}

type Change = entry | correction | undone_correction

// What the form's author is doing while the change is made.
type Interruption =
  | watching
  | long_wait
  | hidden_tab
  | failed_try
  | slow_try
  | link_and_back
  | link_and_link
  | reload
  | session_end

// A manager, who may use every form, has this one open on A1.
data Desk { tab: BrowserTab, form: Form, id: Text }

fn Desk.show_form(self) {
  if @form.opener != "" and not @tab.is_visible(@form.fields()[0].0) { @tab.click(@form.opener) }
}

fn Desk.fill_in(self) {
  @show_form()
  for (label, text) in @form.fields() { @tab.type(label, text) }
}

// Sends whatever the form holds now, which may be nothing.
fn Desk.send(self) {
  @show_form()
  @tab.click(if @form.is_in_round { "Record A1" } else { "Continue" })
  if @tab.is_visible("Record it") { @tab.click("Record it") }
}

// The server would take the form's entry after any of these, if it had been typed afresh.
fn Desk.overtake(self, office: Office, change: Change) {
  match (change, @form.start) {
    (:correction, _) => office.correct(@id, details => { details.contents = "A fob" })
    (:undone_correction, _) => {
      office.correct(@id, details => { details.contents = "A fob" })
      office.correct(@id, details => { details.contents = "" })
    }
    (:entry, :lodged | :checked) => office.open(@id, "100", "101")
    (:entry, :missing) => office.check_seal(@id, :missing)
    (:entry, :out) => office.extend(@id, "04-10T17:00")
  }
}

// Returns the office as it's signed in afterward.
fn Desk.interrupt(self, office: Office, how: Interruption, meanwhile: fn(Office)) -> Office {
  tab = @tab
  match how {
    :watching => meanwhile(office)
    :long_wait => {
      meanwhile(office)
      wait(5s)
      move_clock(11m)
      if @form.is_in_round {
        tab.type("Seal on A2", "200")
        tab.click("Record A2")
      }
    }
    :hidden_tab => {
      tab.hide()
      meanwhile(office)
      tab.show()
    }
    :failed_try => {
      tab.set_network(:offline)
      @send()
      wait(1m)
      meanwhile(office)
      tab.set_network(:ok)
    }
    :slow_try => {
      tab.set_network(:late_request(5s))
      @send()
      meanwhile(office)
      wait(10s)
      tab.set_network(:ok)
    }
    :link_and_back | :link_and_link => {
      // A dialog covers the links, but Back still leaves it.
      if @form.is_in_round { tab.click("Cabinet") } else { tab.back() }
      meanwhile(office)
      match (how, @form.is_in_round) {
        (:link_and_back, true) => tab.back()
        (:link_and_back, false) => tab.forward()
        (_, true) => tab.click("Check")
        (_, false) => tab.click("Ash")
      }
    }
    :reload => {
      meanwhile(office)
      tab.reload()
    }
    :session_end => {
      later = office.after(2h)
      expect becomes_true(1m, () => tab.is_visible("Your session has ended."))
      meanwhile(later)
      sign_in_by_form(tab, "admin", "a-password")
      wait(5s)
      return later
    }
  }

  wait(5s)
  copy office
}

// The sessions have an hour left when the scene begins.
fn at_desk(form: Form, scene: fn(Office, Desk)) {
  in_office(office => {
    move_clock(day * 30 - 1h)
    (id, _) = (office.lodge("A1", "100", "Ash"), office.lodge("A2", "200"))
    match form.start {
      :lodged => {}
      :checked => office.check_seal(id, :intact("100"))
      :missing => office.check_seal(id, :missing)
      :out => office.sign_key_out(id, due: "04-05T17:00")
    }

    tab = office.manager.open_tab("/")
    tab.click(if form.is_in_round { "Check" } else { "Ash" })
    scene(office, Desk { tab, form, id })
  })
}

fn expect_stopped(form: Form, change: Change, how: Interruption) {
  at_desk(form, (office, desk) => {
    count = office.summary(desk.id).entry_count + Int(change is :entry)
    desk.fill_in()
    later = desk.interrupt(office, how, it => desk.overtake(it, change))

    // A slow try is the one that's overtaken, and its refusal tells them.
    if how is not :slow_try { desk.send() }
    wait(2s)
    expect later.summary(desk.id).entry_count == count
    if desk.tab.value(form.fields()[0].0) != "" {
      expect desk.tab.has_text(css("form"), "changed since")
    }

    desk.fill_in()
    desk.send()
    expect later.summary(desk.id).entry_count == count + 1
  })
}

test "no form saves what a newer entry has overtaken, whatever interrupts it" {
  set_time_limit(5m)
  expect_stopped(each(Form.all), :entry, each(Interruption.all))
}

test "no form saves what a correction has overtaken, whatever interrupts it" {
  set_time_limit(5m)
  expect_stopped(each(Form.all), each(:correction, :undone_correction), each(Interruption.all))
}
