import calls { Edit }
import test_tabs { css }
import server/scenarios { wait }
import ./assignments
import ./kiosks
import ./main { play }
import ./people { invited }
import ./reports
import ./samples { add_kiosk, assign, office_with, tester, visit_next }
import ./visits

test "the table of kiosks says how each one stands" with scenarios, test_tabs {
  play(() => {
    (office, amina) = (office_with(["Baraka", "Neema"]), tester("amina"))
    _ = add_kiosk(office, "Pwani", :mombasa)
    office.send(Server.kiosks.take_out(add_kiosk(office, "Shut")))
    _ = (visit_next(amina, [:no, :no]), visit_next(tester("brian"), [:no, :yes]))
    wait(3h)
    _ = (visit_next(amina, [:no, :yes]), assign(amina))
    wait(2h)

    // Of these three, only Chebet counts as a new face, and only in Mombasa.
    _ = office.send(Server.people.set_counties(invited("chebet").1, Edit.of([], [:mombasa])))
    _ = office.send(Server.people.set_disabled(invited("daudi").1, true))
    office.send(Server.people.invite("esther", "esther@example.com", :tester))

    tab = office.open_tab("/kiosks")
    expect tab.texts(css("td .row-link")) == ["Baraka", "Neema", "Pwani", "Shut"]
    expect tab.texts(css("td:nth-child(4)"))
      == ["In line", "Second try due", "Tester assigned", "Out of rotation"]
    expect tab.texts(css("td:nth-child(5)")) == ["5 hours ago", "2 hours ago", "Never", "Never"]
    expect tab.texts(css("td:nth-child(6)")) == ["1", "0", "0", "0"]
    expect tab.texts(css("td:nth-child(7)")) == ["0", "1", "2", "2"]

    tab.click("Baraka")
    expect tab.texts(css(".stats dd")) == ["In line", "5 hours ago", "1", "0"]
    expect tab.texts(css(".problem .badge")) == ["Confirmed", "Not repeated"]
    expect tab.texts(css(".visit h3")) == ["brian", "amina"]
    expect tab.texts(css(".visit .badge")) == ["1 of 2 failed", "2 of 2 failed"]
  })
}

test "calling off a visit tells its tester, and can't end the next one's"
    with scenarios, test_tabs {
  play(() => {
    (office, (amina, amina_id), brian) =
      (office_with(["Baraka"]), invited("amina"), tester("brian"))
    id = assign(amina).kiosk_id
    tab = office.open_tab("/kiosks/{id}")
    tab.click("Call off the visit to Baraka")
    tab.click("Call it off")
    expect amina.send(Server.reports.send(id, [:yes, :yes], "")) fails e
      and e.message == "A coordinator has called that assignment off."

    _ = assign(brian)
    expect office.send(Server.visits.call_off(id, amina_id)) fails e
      and e.message == "That assignment has already ended."
    expect brian.send(Server.assignments.current()) is not none
  })
}

test "a kiosk's history gives each report its own date" with scenarios, test_tabs {
  play(() => {
    office = office_with(["Baraka"])
    for name in ["amina", "brian"] {
      _ = visit_next(tester(name), [:no, :yes])
      wait(24h)
    }

    tab = office.open_tab("/kiosks")
    tab.click("Baraka")
    expect tab.texts(css(".visit header small")) == ["Fee · 2 Mar 2027", "Fee · 1 Mar 2027"]
    expect tab.texts(css(".witnesses small")) == ["1 Mar 2027", "2 Mar 2027"]
  })
}
