import calls { Edit, Seen }
import test_tabs { css }
import server/scenarios { kill, start, TestClient }
import ./assignments
import ./errands
import ./main { play }
import ./problems
import ./rows/visit { Visit }
import ./rule_samples { fee_problem, sample_state, visit_that_is }
import ./samples {
  add_errand, assign, fee_id, findings, hand_back_next, office_with, reword, script_titled, tester,
  visit_next,
}

test "a failed errand goes to a different tester, ahead of kiosks that were never checked"
    with scenarios {
  play(() => {
    (_, amina) = (office_with(["Baraka", "Neema", "Pwani"]), tester("amina"))
    expect visit_next(amina, [:no, :yes]) == "Baraka"
    expect visit_next(amina) == "Neema"
    expect visit_next(tester("brian"), [each(:yes, :no), :yes]) == "Baraka"
    expect visit_next(tester("chebet")) == "Pwani"
  })
}

test "a third tester is sent if the second couldn't tell, or failed another item" with scenarios {
  play(() => {
    _ = office_with(["Baraka", "Neema"])
    _ = visit_next(tester("amina"), [:no, :yes])
    _ = visit_next(tester("brian"), each([:unsure, :yes], [:yes, :no], [:no, :no]))
    expect visit_next(tester("chebet")) == "Baraka"
  })
}

test "a second try whose question is gone and errand retired keeps the old wording after a hand-back"
    with scenarios {
  play(() => {
    (office, brian) = (office_with(["Baraka", "Neema"]), tester("brian"))
    _ = visit_next(tester("amina"), [:no, :yes])
    fee = fee_id(office)
    reword(office, fee, ["Polite?"])
    office.send(Server.errands.set_in_use(fee, false))
    _ = add_errand(office, "Deposit")

    brian.send(Server.assignments.hand_back(assign(brian).kiosk_id, :too_far))
    given = assign(tester("chebet"))
    expect given.kiosk == "Baraka" and given.script == script_titled("Fee")
  })
}

// ## Tries that settle nothing

type UnsettledTry = not_done | not_sure

// Has a tester try the fee, and settle nothing. Returns the kiosk's name.
fn try_in_vain(name: Str, kind: UnsettledTry) -> Text {
  match kind {
    :not_done => hand_back_next(tester(name), :impossible)
    :not_sure => visit_next(tester(name), [:unsure, :yes])
  }
}

test "a second try gives up after two unsettled tries, of either kind" with scenarios {
  (first, second): (UnsettledTry, UnsettledTry) =
    (each(:not_done, :not_sure), each(:not_done, :not_sure))
  play(() => {
    office = office_with(["A", "B", "C"])
    _ = visit_next(tester("amina"), [:no, :yes])
    fee = fee_id(office)
    _ = add_errand(office, "Float")
    office.send(Server.errands.set_in_use(fee, false))
    expect try_in_vain("brian", first) == "A"
    expect findings(office) == ["Right fee? amina: Awaiting second try"]
    kill()
    start([])
    expect try_in_vain("chebet", second) == "A"
    expect findings(office) == ["Right fee? amina brian chebet: Not settled"]

    seen = Seen.of(office.send(Server.problems.list(:not_settled, 1)).problems[0].reference)
    expect office.send(Server.problems.resolve(seen, "Retrained", 7)) fails e
      and e.message.starts_with("Only a confirmed")

    given = assign(tester("daudi"))
    expect given.kiosk == "B" and given.script.title == "Float"
  })
}

test "each item counts its own tries, and other hand-backs don't count" with scenarios {
  play(() => {
    office = office_with(["A", "B", "C"])
    _ = (visit_next(tester("amina"), [:no, :no]), visit_next(tester("brian"), [:unsure, :no]))
    expect hand_back_next(tester("chebet"), :recognised) == "A"
    confirmed = "Poster up? amina brian: Confirmed"
    expect findings(office) == [confirmed, "Right fee? amina: Awaiting second try"]

    expect try_in_vain("daudi", :not_done) == "A"
    expect findings(office) == [confirmed, "Right fee? amina brian daudi: Not settled"]
    expect assign(tester("esther")).kiosk == "B"
  })
}

test "an item that fails on a second try starts its own count" with scenarios {
  play(() => {
    office = office_with(["A", "B"])
    _ = (visit_next(tester("amina"), [:no, :yes]), visit_next(tester("brian"), [:unsure, :no]))
    _ = try_in_vain("chebet", :not_done)
    expect findings(office)
      == ["Poster up? brian: Awaiting second try", "Right fee? amina brian chebet: Not settled"]
    expect try_in_vain("daudi", :not_done) == "A" and assign(tester("esther")).kiosk == "B"
  })
}

test "a failure confirms after one unsettled try, and starts over after two" with scenarios {
  is_settled = each(true, false)
  play(() => {
    office = office_with(["A"])
    _ = (visit_next(tester("amina"), [:no, :yes]), try_in_vain("brian", :not_done))
    if is_settled {
      _ = visit_next(tester("chebet"), [:no, :yes])
      expect findings(office) == ["Right fee? amina chebet: Confirmed"]
    } else {
      _ = try_in_vain("chebet", :not_sure)
      closed = office.send(Server.problems.list(:not_settled, 1)).problems
      _ = visit_next(tester("daudi"), [:no, :yes])
      expect findings(office)
        == ["Right fee? daudi: Awaiting second try", "Right fee? amina brian chebet: Not settled"]
      expect office.send(Server.problems.list(:not_settled, 1)).problems == closed
    }
  })
}

// An earlier build took Amina's visit for a try, though she was sent before the failure.
test "a visit from before the failure only counts as a try if it has already closed the problem" {
  (finding, listed, counted): (Finding, List<Text>, List<Text>) = each(
    (:suspected, ["amina"], []),
    (:suspected, ["amina", "brian"], ["brian"]),
    (:not_settled, ["amina", "brian", "chebet"], ["brian", "chebet"]),
    (:not_settled, ["amina", "brian"], ["amina", "brian"]),
  )
  var db = sample_state()
  db.visits.put(("baraka", "amina"), Visit { ..visit_that_is(:reported), due: Moment.epoch() })
  known = Problem { ..fee_problem(finding), unsettled_testers: listed, already_sent: none }
  expect unsettled_tries(db.visits, "baraka", known) == counted
}

test "a coordinator sees the failure and both tries, in a tab and on the kiosk's page"
    with scenarios, test_tabs {
  play(() => {
    office = office_with(["A"])
    _ = visit_next(tester("amina"), [:no, :yes])
    scenarios.wait(24h)
    _ = (try_in_vain("brian", :not_done), try_in_vain("chebet", :not_sure))

    tab = office.open_tab("/problems")
    for link in ["Not settled (1)", "A"] {
      tab.click(link)
      expect tab.texts(css(".problem .badge")) == ["Not settled"]
      expect tab.texts(css(".witnesses b"))
        == ["amina said no", "brian couldn't do the errand", "chebet couldn't tell"]
      expect tab.texts(css(".witnesses small")) == ["1 Mar 2027", "2 Mar 2027", "2 Mar 2027"]
      expect tab.count(css(".problem button")) == 0
    }
  })
}
