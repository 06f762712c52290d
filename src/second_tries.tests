import calls { Edit }
import server/scenarios
import ./assignments
import ./errands
import ./main { play }
import ./samples {
  add_errand, assign, hand_back_next, office_with, script_titled, tester, visit_next,
}

test "a failed errand goes to a different tester, ahead of kiosks that were never checked"
    with scenarios {
  play(() => {
    (_, amina) = (office_with(["Baraka", "Neema", "Pwani"]), tester("amina"))
    expect visit_next(amina, [:no, :yes]) == "Baraka"
    expect visit_next(amina) == "Neema"
    expect visit_next(tester("brian"), [each(:yes, :no), :yes]) == "Baraka"
    expect visit_next(tester("chebet")) == "Pwani"
  })
}

test "a third tester is sent if the second couldn't tell, or failed another item" with scenarios {
  play(() => {
    _ = office_with(["Baraka", "Neema"])
    _ = visit_next(tester("amina"), [:no, :yes])
    _ = visit_next(tester("brian"), each([:unsure, :yes], [:yes, :no], [:no, :no]))
    expect visit_next(tester("chebet")) == "Baraka"
  })
}

test "a second try has the same wording, though it's handed back and its errand is changed"
    with scenarios {
  play(() => {
    (office, brian) = (office_with(["Baraka", "Neema"]), tester("brian"))
    _ = visit_next(tester("amina"), [:no, :yes])
    fee = office.send(Server.errands.list())[0].id
    _ = office.send(
      Server.errands.update(fee, Edit.of(script_titled("Fee"), script_titled("Fee", ["Polite?"])))
    )
    office.send(Server.errands.set_in_use(fee, false))
    _ = add_errand(office, "Deposit")

    brian.send(Server.assignments.hand_back(assign(brian).kiosk_id, :too_far))
    given = assign(tester("chebet"))
    expect given.kiosk == "Baraka" and given.script == script_titled("Fee")
  })
}

// ## Tries that settle nothing

type UnsettledTry = not_done | not_sure

// Has a tester try the fee, and settle nothing. Returns the kiosk's name.
fn try_in_vain(name: Str, kind: UnsettledTry) -> Text {
  match kind {
    :not_done => hand_back_next(tester(name), :impossible)
    :not_sure => visit_next(tester(name), [:unsure, :yes])
  }
}

test "a second try gives up after two unsettled tries, of either kind" with scenarios {
  (first, second): (UnsettledTry, UnsettledTry) =
    (each(:not_done, :not_sure), each(:not_done, :not_sure))
  play(() => {
    office = office_with(["A", "B", "C"])
    _ = visit_next(tester("amina"), [:no, :yes])
    fee = office.send(Server.errands.list())[0].id
    _ = add_errand(office, "Float")
    office.send(Server.errands.set_in_use(fee, false))
    expect try_in_vain("brian", first) == "A" and try_in_vain("chebet", second) == "A"

    given = assign(tester("daudi"))
    expect given.kiosk == "B" and given.script.title == "Float"
  })
}
