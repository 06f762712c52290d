import test_tabs { css }
import server/scenarios { day, wait }
import ./account { signed_in }
import ./main { play }
import ./samples { add_errand, office_with, script_titled, tester, visit_next }

test "a coordinator writes an errand, edits it and retires it" with scenarios, test_tabs {
  play(() => {
    tab = signed_in("admin").open_tab("/errands")
    tab.click("Write an errand")
    tab.type("Title", "Fee")
    tab.type("What the tester does", "Ask about a fee.")
    tab.type("Question 1", "Right fee?")
    tab.click("Add a question")
    tab.type("Question 2", "right fee? ")
    tab.click("Save")
    expect tab.is_visible("That's already on the checklist.")
    tab.type("Question 2", "Poster up?")
    tab.click("Save")
    expect tab.texts(css(".errand li > div")) == ["Right fee?", "Poster up?"]

    tab.click("Edit Fee")
    tab.click("Remove question 1")
    expect tab.is_disabled("Remove question 1")
    tab.click("Save")
    expect tab.texts(css(".errand li > div")) == ["Poster up?"]

    tab.click("Retire Fee")
    expect tab.is_visible("Retired")
    tab.click("Bring back Fee")
    expect not tab.is_visible("Retired")
  })
}

test "an edit from a screen that's out of date doesn't undo another" with scenarios {
  play(() => {
    office = signed_in("admin")
    (id, seen) = (add_errand(office, "Fee"), script_titled("Fee"))
    _ = office.send(Server.errands.update(id, Edit.of(seen, script_titled("Tariff"))))
    expect office.send(Server.errands.update(id, Edit.of(seen, script_titled("Charge")))) fails e
      and e.code == "changed_elsewhere"
    expect office.send(Server.errands.script_of(id)).title == "Tariff"
  })
}

test "each item shows how often it has failed lately, on its own errand" with scenarios, test_tabs {
  play(() => {
    (_, amina) = (office_with(["A", "B", "C", "D"]), tester("amina"))
    _ = visit_next(amina, [:no, :no])
    wait(day * 31)
    (office, again) = (signed_in("admin"), signed_in("amina"))
    _ = (visit_next(again, [:no, :unsure]), visit_next(again), visit_next(again))
    _ = add_errand(office, "Deposit")
    expect office.open_tab("/errands").texts(css("li .badge"))
      == ["Failed 1 of 3", "Failed 0 of 2", "No answers", "No answers"]
  })
}
