import test_tabs { css }
import server/scenarios { day, wait }
import ./account { signed_in }
import ./kiosks
import ./main { play }
import ./samples { add_errand, add_kiosk, assign, office_with, tester, visit_next }

test "a kiosk changes band after exactly 7 days, and after 30" {
  at = Moment.epoch()
  expect freshness(at, at + day * 7) is :week and freshness(at, at + day * 7 + 1s) is :month
  expect freshness(at, at + day * 30) is :month and freshness(at, at + day * 30 + 1s) is :older
}

test "a new overview says what's still to be set up" with scenarios, test_tabs {
  play(() => {
    office = signed_in("admin")
    _ = add_errand(office, "Fee")
    tab = office.open_tab("/")
    expect tab.texts(css(".steps .done a")) == ["Write an errand with a short checklist"]
    expect tab.texts(css(".stats dd")) == ["0", "0", "0", "0", "0"]
  })
}

test "the overview adds up" with scenarios, test_tabs {
  play(() => {
    (office, amina, brian) =
      (office_with(["A", "B", "C", "D", "E", "F"]), tester("amina"), tester("brian"))
    office.send(Server.kiosks.take_out(add_kiosk(office, "Shut")))
    _ = (visit_next(amina, [:no, :no]), visit_next(brian, [:no, :no]))
    wait(day * 8)
    _ = (visit_next(amina), visit_next(amina, [:no, :no]), visit_next(amina, [:no, :yes]))
    _ = assign(amina)

    tab = office.open_tab("/")
    expect tab.texts(css(".stats dd")) == ["2", "3", "0", "1", "6"]
    expect tab.texts(css(".legend li"))
      == ["In the last 7 days: 3", "7 to 30 days ago: 1", "Over 30 days ago: 0", "Never: 2"]
    expect tab.count(css(".bar > div")) == 3
      and tab.attribute(css(".bar .band-week"), "style")?.contains("3") == true
    expect tab.texts(css(".alert")) == ["There's no new face left for A. Invite another tester."]
    expect tab.texts(css("#next-in-line a")) == ["C", "D", "F", "B"]
    expect tab.texts(css("#open-visits a")) == ["E"] and tab.is_visible("amina · Due 12 Mar, 9:00")
    expect tab.texts(css("#latest-visits a")) == ["D", "C", "B", "A", "A"]
  })
}

test "the assignment that's due soonest is listed first" with scenarios, test_tabs {
  play(() => {
    office = office_with(["A", "B"])
    for name in ["amina", "brian"] { _ = assign(tester(name)) }
    expect office.open_tab("/").texts(css("#open-visits a")) == ["A", "B"]
  })
}
