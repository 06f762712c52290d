import test_tabs { css }
import server/scenarios { TestClient }
import ./main { play }
import ./samples { add_errand, fee_id, office_with, reword, script_titled, tester, visit_next }

fn questions_at(office: TestClient, stage: Stage) -> List<Text> {
  office.send(Server.problems.list(stage, 1)).problems.map(it => it.question)
}

fn resolving_newest(office: TestClient, stage: Stage) -> calls.ExportCall<()> {
  newest = office.send(Server.problems.list(stage, 1)).problems[0].reference
  Server.problems.resolve(Seen.of(newest), "Retrained the agent.", 7)
}

test "two failures confirm nothing if they're of different items, or at different kiosks"
    with scenarios {
  play(() => {
    (office, amina) = (office_with(["Baraka", "Neema"]), tester("amina"))
    for _ in 0..2 { _ = visit_next(amina, [:no, :yes]) }
    _ = visit_next(tester("brian"), [:yes, :no])
    expect questions_at(office, :confirmed).is_empty()
    expect questions_at(office, :not_repeated) == ["Right fee?"]
    expect questions_at(office, :suspected) == ["Poster up?", "Right fee?"]
  })
}

test "the same question on another errand is a different item" with scenarios {
  play(() => {
    office = office_with(["Baraka"])
    _ = add_errand(office, "Deposit")
    for name in ["amina", "brian", "chebet"] { _ = visit_next(tester(name), [:no, :yes]) }
    for (stage, title, count) in [(Stage.confirmed, "Fee", 2), (:suspected, "Deposit", 1)] {
      [only] = office.send(Server.problems.list(stage, 1)).problems else panic("not just one")
      expect only.errand == title and only.witnesses.size == count
    }
  })
}

test "only a confirmed problem is resolved, once, by someone who has seen all of it"
    with scenarios {
  play(() => {
    (office, amina) = (office_with(["Baraka"]), tester("amina"))
    _ = visit_next(amina, [:no, :yes])
    expect office.send(resolving_newest(office, :suspected)) fails e
      and e.message.starts_with("Only a confirmed")

    _ = visit_next(tester("brian"), [:no, :yes])
    stale = resolving_newest(office, :confirmed)
    _ = visit_next(tester("chebet"), [:no, :yes])
    expect office.send(stale) fails e and e.message.contains("Read their report first")

    fresh = resolving_newest(office, :confirmed)
    expect amina.send(fresh) fails e and e.kind is :forbidden
    office.send(fresh)
    expect office.send(fresh) fails e and e.message == "That has already been resolved."

    // The failures from before the remedy don't count against the kiosk again.
    _ = visit_next(tester("daudi"), [:no, :yes])
    expect questions_at(office, :confirmed).is_empty()
      and questions_at(office, :suspected).size == 1
  })
}

test "each problem is on just one page" with scenarios {
  play(() => {
    (office, amina) = (office_with(["Baraka", "Neema", "Pwani"]), tester("amina"))
    reword(office, fee_id(office), ["a", "b", "c", "d", "e", "f", "g"])
    for _ in 0..3 { _ = visit_next(amina, [:no; 7]) }
    (first, last) = (
      office.send(Server.problems.list(:suspected, -1)),
      office.send(Server.problems.list(:suspected, 9)),
    )
    expect first.problems.size == 20 and last.problems.size == 1 and last.page == 2
    expect not first.problems.has(last.problems[0])
  })
}

test "a coordinator watches a problem get confirmed, and resolves it" with scenarios, test_tabs {
  play(() => {
    office = office_with(["Baraka"])
    _ = visit_next(tester("amina"), [:no, :no])
    tab = office.open_tab("/problems")
    expect tab.is_visible("No confirmed problem is waiting for you.")
      and tab.is_visible("Awaiting second try (2)")

    _ = visit_next(tester("brian"), [:no, :yes])
    scenarios.wait(3s)
    expect tab.texts(css("[role=tab]")) == [
      "Confirmed (1)",
      "Awaiting second try (0)",
      "Awaiting follow-up (0)",
      "Not settled (0)",
      "Not repeated (1)",
      "Resolved (0)",
    ]
    expect tab.texts(css(".witnesses b")) == ["amina said no", "brian said no"]
    tab.click("Resolve “Right fee?” at Baraka")
    tab.type("What was done?", "Retrained the agent.")
    tab.click("Mark as resolved")

    tab.click("Awaiting follow-up (1)")
    expect tab.texts(css(".fix")) == ["Admin, 1 Mar 2027: Retrained the agent."]
    expect tab.texts(css(".follow-up li")) == ["Follow-up due 8 Mar, 9:00"]
    tab.click("Not repeated (1)")
    expect tab.texts(css(".problem h3")) == ["Poster up?"]
    expect tab.texts(css(".witnesses b")) == ["amina said no", "brian said yes"]
  })
}

test "the days for a fix are a whole number from 0 to 30" with scenarios, test_tabs {
  play(() => {
    office = office_with(["A"])
    for name in ["amina", "brian"] { _ = visit_next(tester(name), [:no, :yes]) }
    sending = office.new_call(resolving_newest(office, :confirmed))
    with_days = sending.body.replace(`"days":7`, "DAYS")
    for days in [`"days":-1`, `"days":31`, `"days":1.5`, `"days":null`, `"days":""`] {
      expect office.post(sending.path, with_days.replace("DAYS", days)).status() == 400
    }

    expect office.post(sending.path, with_days.replace(",DAYS", "")).status() == 400

    tab = office.open_tab("/problems")
    tab.click("Resolve “Right fee?” at A")
    expect tab.value("Days allowed for the fix") == "7"
    tab.type("What was done?", "Retrained")
    for days in ["-1", "31", "1.5", ""] {
      tab.type("Days allowed for the fix", days)
      tab.click("Mark as resolved")
      expect questions_at(office, :confirmed) == ["Right fee?"]
    }

    tab.type("Days allowed for the fix", "30")
    tab.click("Mark as resolved")
    tab.click("Overview")
    expect tab.texts(css(".stats dd")) == ["0", "0", "1", "0", "1"]
    tab.click(css(".stats a[href*=follow_up]"))
    expect tab.texts(css(".problem .badge")) == ["Awaiting follow-up"]
    expect tab.texts(css(".follow-up li")) == ["Follow-up due 31 Mar, 9:00"]

    // With fair days, the same request gets as far as the problem.
    expect office.post(sending.path, sending.body).contains("already been resolved")
  })
}

test "every tab is in view, however narrow the screen" with scenarios, test_tabs {
  play(() => {
    tab = office_with([]).open_tab("/problems")
    for width in [320, 390, 700, 900] {
      tab.resize(width, 700)
      boxes = tab.bounding_boxes(css("[role=tab]"))
      expect boxes.size == 6 and not tab.overflows_horizontally(css("[role=tablist]"))
      expect boxes.all(box => box.x >= 0.0 and box.x + box.width <= F64(width))
    }
  })
}

test "a tester who opens a coordinator's screen is told that they may not"
    with scenarios, test_tabs {
  play(() => {
    tab = tester("amina").open_tab(each("/problems", "/overview", "/errands/new"))
    expect tab.is_visible("You don't have permission to do that.") and tab.count(css("main")) == 1
  })
}
