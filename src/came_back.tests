import test_tabs { css }
import server/scenarios { TestClient, wait }
import ./kiosks
import ./main { play }
import ./overview
import ./problems
import ./samples {
  add_errand, assign, findings, overcharged_at_first_of, resolve, tester, usual_start, visit_next,
}

// For each of the first kiosk's problems, the remedies that are shown as already tried.
fn already_tried(office: TestClient) -> List<Text> {
  office.send(Server.problems.at_kiosk(office.send(Server.kiosks.list())[0].id))
    .map(it => it.earlier_fixes.map(fix => fix.remedy).join(", "))
}

fn named(office: TestClient) -> List<Text> {
  office.send(Server.overview.get()).came_back.map(it => Text(it.details.name))
}

const first_fix = "Right fee? t1 t2: Failed follow-up t3"

test "a failed follow-up starts a new problem, which has come back only if it's confirmed"
    with scenarios {
  is_confirmed = each(true, false)
  play(() => {
    office = usual_start(["A", "B", "C", "D"], 0)
    expect visit_next(tester("t3"), [:no, :yes]) == "A"
    expect findings(office) == ["Right fee? t3: Awaiting second try", first_fix]
    expect already_tried(office) == ["", ""] and named(office).is_empty()

    expect visit_next(tester("t4"), [if is_confirmed { :no } else { :yes }, :yes]) == "A"
    if is_confirmed {
      expect findings(office) == ["Right fee? t3 t4: Confirmed", first_fix]
      expect already_tried(office) == ["Retrained", ""] and named(office) == ["A"]

      resolve(office, "Right fee?", 0, "Warned")
      expect findings(office) == ["Right fee? t3 t4: Awaiting follow-up", first_fix]
      expect already_tried(office) == ["Retrained", ""] and named(office).is_empty()
    } else {
      expect findings(office) == ["Right fee? t3 t4: Not repeated", first_fix]
      expect already_tried(office) == ["", ""] and named(office).is_empty()
      expect assign(tester("t5")).kiosk == "B"
    }
  })
}

test "a fix of another item, on another errand or at another kiosk doesn't count" with scenarios {
  other = each("item", "errand", "kiosk")
  play(() => {
    office = usual_start(if other == "kiosk" { ["A", "B"] } else { ["A"] }, 7)
    if other == "errand" { _ = add_errand(office, "Float") }
    for name in ["t3", "t4"] {
      _ = visit_next(tester(name), if other == "item" { [:yes, :no] } else { [:no, :yes] })
    }

    [confirmed] = office.send(Server.problems.list(:confirmed, 1)).problems else panic("not one")
    expect confirmed.earlier_fixes.is_empty() and named(office).is_empty()
  })
}

test "a kiosk is named once, until all that came back there is resolved, even if it's taken out"
    with scenarios {
  play(() => {
    office = overcharged_at_first_of(["A"])
    for name in ["t3", "t4"] { _ = visit_next(tester(name), [:yes, :no]) }
    for question in ["Right fee?", "Poster up?"] { resolve(office, question, 7) }
    for name in ["t5", "t6"] { _ = visit_next(tester(name), [:no, :no]) }
    office.send(Server.kiosks.take_out(office.send(Server.kiosks.list())[0].id))
    for question in ["Right fee?", "Poster up?"] {
      expect named(office) == ["A"]
      resolve(office, question, 7)
    }

    expect named(office).is_empty()
  })
}

test "a coordinator is led from the overview to every remedy that has been tried"
    with scenarios, test_tabs {
  play(() => {
    office = usual_start(["A"], 0)
    _ = visit_next(tester("t3"))
    wait(24h)
    for name in ["t4", "t5"] { _ = visit_next(tester(name), [:no, :yes]) }
    resolve(office, "Right fee?", 0, "Warned")
    for name in ["t6", "t7"] { _ = visit_next(tester(name), [:no, :yes]) }

    tab = office.open_tab("/")
    expect tab.texts(css("#came-back a")) == ["A"]
    tab.click(css("#came-back a"))
    expect tab.texts(css(".problem .badge"))
      == ["Confirmed", "Came back", "Failed follow-up", "Came back", "Fix held"]
    tried: List<Text> = [
      "Retrained · 1 Mar 2027 · Fix held",
      "Warned · 2 Mar 2027 · Failed follow-up",
    ]
    expect tab.texts(css(".came-back li")) == [tried[0], tried[1], tried[0]]

    tab.click("Resolve “Right fee?” at A")
    expect tab.texts(css("dialog .came-back li")) == tried
    tab.type("What was done?", "Replaced the agent")
    tab.click("Mark as resolved")
    tab.click("Overview")
    expect tab.count(css("#came-back")) == 0
  })
}
