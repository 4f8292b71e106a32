import calls { Edit, Seen }
import server/access_test { Customer }
import server/scenarios { anonymous }
import server/two_worlds
import ./account { signed_in }
import ./cabinet { Details }
import ./corrections
import ./entries { Opening }
import ./loans
import ./logbook { LogPosition }
import ./main { play }
import ./office { Office, plumbers_loan }
import ./people { invited }
import ./notes

// This fails if a client can see or change what's another's, or if anyone can use what isn't for
// their role. It finds each export by itself.
test "each route keeps users apart" with scenarios {
  set_time_limit(5m)
  access_test.run(play, set_up_client, [:shared("/_calls/reset/*")])
}

// The test above lets a `:shared` route send anything. This one plays a scene twice, changing only
// a secret, and fails if any route then sends an outsider something different.
test "only staff can tell what a member's email address is" with scenarios {
  set_time_limit(5m)
  two_worlds.run(play, worlds => {
    (manager, (bo, _)) = (signed_in("admin"), invited("bo"))
    _ = worlds.secretly_either(
      owner: manager,
      outsiders: [bo, anonymous()],
      () => manager.post_call(Server.people.invite("Ann", "ann@example.com", :client)),
      () => manager.post_call(Server.people.invite("Ann", "amy@example.com", :client)),
    )

    // The test can't make up arguments for these.
    details = Details { property: "1 Elm Street", hook: "A1", contents: "" }
    seen = Seen.of(LogPosition { pouch_id: "ann@example.com", entry_count: 1, details })
    opening = Opening { found: :intact("100"), reason: "A viewing", fitted: "101" }
    for outsider in [bo, anonymous()] {
      _ = outsider.post_call(Server.logbook.lodge("ann@example.com", details, "100"))
      _ = outsider.post_call(Server.logbook.open(seen, opening))
      _ = outsider.post_call(Server.loans.sign_out(seen, plumbers_loan()))
      _ = outsider.post_call(Server.corrections.save("ann@example.com", Edit.of(details, details)))
    }
  })
}

// Each of these lists what the role may use after `except`, so that a later route is refused too.
const refused_to_staff = """
  /_calls/people/* /_calls/logbook/* /_calls/loans/* /_calls/notes/* /_calls/cabinet/round
  except /_calls/people/list /_calls/people/invite /_calls/people/withdraw
  /_calls/logbook/lodge /_calls/logbook/open /_calls/logbook/hand_back /_calls/notes/add
  /_calls/loans/sign_out /_calls/loans/sign_in /_calls/loans/extend /_calls/loans/hand_back
  """

const refused_to_checkers = """
  /_calls/people/* /_calls/logbook/* /_calls/loans/* /_calls/notes/* /_calls/corrections/*
  except /_calls/logbook/check_seal /_calls/notes/add
  """

// This is called for each of two clients, on one server. If the test can't make an export work, it
// prints a line to add here, and a release waits for that.
fn set_up_client(name: Str) -> Customer {
  ((client, client_id), manager) = (invited(name), signed_in("admin"))
  (clerk, checker) = (invited("clerk-{name}", :staff).0, invited("checker-{name}", :checker).0)
  (leaver, leaver_id) = invited("left-{name}", :staff)
  signed_out = invited("old-{name}").0
  expect signed_out.post("/_calls/sign_out", "").status() == 204

  // The manager makes every entry, so that the clerk and the checker can be tried on each first.
  fill_a_log(Office { manager, sam: manager, chris: manager, ann: client, ann_id: client_id }, name)

  Customer {
    people: [client],
    staff: [copy manager, copy clerk, copy checker],
    staff_only: [
      "/_calls/people/*", "/_calls/logbook/*", "/_calls/notes/*", "/_calls/corrections/*",
      "/_calls/loans/*", "/_calls/mismatches/*", "/_calls/cabinet/round",
      "/_calls/cabinet/keys_out",
    ],
    refused: [
      (signed_out, "/_calls/account/me"),
      (clerk, refused_to_staff),
      (checker, refused_to_checkers),
    ],
    leavers: [(leaver, manager.new_call(Server.people.set_disabled(leaver_id, true)))],
  }
}

// The client's name is in each text, since that's how the test recognizes a leak.
fn fill_a_log(office: Office, name: Str) {
  (mark, hook) = (name.upper_ascii(), name.first_bytes(8))
  office.hand_back(office.lodge(hook, "{mark}1", "1 {name} Street"), "{mark}1")
  id = office.lodge(hook, "{mark}2", "2 {name} Street")
  office.open(id, "{mark}2", "{mark}3", "A viewing for {name}")
  office.check_seal(id, :intact("{mark}4"))
  office.sam.send(Server.notes.add(id, 3, "A note for {name}"))
  office.manager.send(Server.notes.explain(id, 3, :forgotten, "An apology to {name}"))
  lent = office.lodge("L{hook.first_bytes(7)}", "{mark}5", "3 {name} Street")
  office.sign_key_out(lent, "{mark}5", "A plumber for {name}")
  office.sign_key_in(lent, "{mark}6")
  office.sign_key_out(lent, "{mark}6", "A painter for {name}")
  office.extend(lent, "03-07T17:00")

  kept = office.lodge("K{hook.first_bytes(7)}", "{mark}7", "4 {name} Street")
  office.sign_key_out(kept, "{mark}7", "A friend of {name}")
  office.sam.send(Server.loans.hand_back(office.position(kept), "Kept by {name}"))
  lost = office.lodge("K{hook.first_bytes(7)}", "{mark}8", "5 {name} Street")
  office.sign_key_out(lost, "{mark}8", "A friend of {name}")
  office.manager.send(Server.loans.write_off(office.position(lost), "Lost by {name}"))
}
