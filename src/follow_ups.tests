import calls { Edit }
import test_tabs { css }
import server/scenarios { move_clock, TestClient, wait }
import ./errands
import ./kiosks
import ./main { play }
import ./problems { ListedProblem, Witness }
import ./reports
import ./rows/report { Verdict }
import ./samples {
  assign, hand_back_next, office_with, overcharged_at_first_of, resolve, script_titled, tester,
  visit_next,
}

fn names(witnesses: [Witness]) -> Text { witnesses.map(it => it.tester).join(" ") }

fn describe(listed: ListedProblem) -> Text {
  found = "{listed.question} {names(listed.witnesses)}"
  follow_up = listed.fix?.follow_up else return "{found}: {listed.stage.label}"
  "{found}: {follow_up.outcome.label} {names(follow_up.witnesses)}".trim()
}

// Each of the first kiosk's problems, with its witnesses, its label and who decided its follow-up.
fn findings(office: TestClient) -> List<Text> {
  first = office.send(Server.kiosks.list())[0].id
  office.send(Server.problems.at_kiosk(first)).map(it => describe(it))
}

// T1 and T2 fail the fee at the first kiosk, and a coordinator resolves that as "Retrained".
fn usual_start(kiosk_names: [Str], days: Int) -> TestClient {
  office = overcharged_at_first_of(kiosk_names)
  resolve(office, "Right fee?", days)
  office
}

const awaited = "Right fee? t1 t2: Awaiting follow-up"

// ## What counts

test "a visit that was handed out before the follow-up was due doesn't count, but a second try does"
    with scenarios {
  has_failed = each(false, true)
  play(() => {
    (office, t3) = (usual_start(["A"], 1), tester("t3"))
    wait(23h)
    id = assign(t3).kiosk_id
    wait(2h)
    t3.send(Server.reports.send(id, [if has_failed { :no } else { :yes }, :yes], "A note"))
    doubts: List<Text> = if has_failed { ["Right fee? t3: Awaiting second try"] } else { [] }
    expect findings(office) == doubts + [awaited]

    expect visit_next(tester("t4")) == "A"
    cleared: List<Text> = if has_failed { ["Right fee? t3 t4: Not repeated"] } else { [] }
    expect findings(office) == cleared + ["Right fee? t1 t2: Fix held t4"]
  })
}

test "a visit from before the fix doesn't count, though the clock stands still or is set back"
    with scenarios {
  step = each(-30s, -2h)
  play(() => {
    (office, t3) = (overcharged_at_first_of(["A"]), tester("t3"))
    id = assign(t3).kiosk_id
    move_clock(step)
    resolve(office, "Right fee?", 0)
    t3.send(Server.reports.send(id, [:yes, :yes], ""))
    expect findings(office) == [awaited]
    _ = visit_next(tester("t4"))
    expect findings(office) == ["Right fee? t1 t2: Fix held t4"]
  })
}

test "one visit decides each follow-up that's due, and a result is final" with scenarios {
  play(() => {
    office = office_with(["A"])
    for name in ["t1", "t2"] { _ = visit_next(tester(name), [:no, :no]) }
    for question in ["Right fee?", "Poster up?"] { resolve(office, question, 0) }
    _ = visit_next(tester("t3"), [:yes, :no])
    decided = office.send(Server.problems.list(:resolved, 1)).problems
    expect decided.map(it => describe(it)).sorted()
      == ["Poster up? t1 t2: Failed follow-up t3", "Right fee? t1 t2: Fix held t3"]

    _ = visit_next(tester("t4"), [:no, :yes])
    expect office.send(Server.problems.list(:resolved, 1)).problems == decided
  })
}

test "a second try that lacks the item doesn't count for its follow-up" with scenarios {
  play(() => {
    office = usual_start(["A"], 1)
    reworded = Edit.of(script_titled("Fee"), script_titled("Fee", ["Correct fee?"]))
    _ = office.send(Server.errands.update(office.send(Server.errands.list())[0].id, reworded))
    _ = visit_next(tester("t3"), [:no])
    wait(24h)
    for name in ["t4", "t5"] { _ = hand_back_next(tester(name), :impossible) }
    expect findings(office) == [awaited, "Correct fee? t3 t4 t5: Not settled"]
  })
}

test "each result is under Resolved and on the kiosk's page, with what decided it"
    with scenarios, test_tabs {
  (verdict, label, deciders): (Verdict, Text, List<Text>) = each(
    (:yes, "Fix held", ["t4 said yes"]),
    (:no, "Failed follow-up", ["t4 said no"]),
    (:unsure, "Fix not checked", ["t3 couldn't do the errand", "t4 couldn't tell"]),
  )
  play(() => {
    office = usual_start(["A"], 1)
    wait(24h)
    _ = (hand_back_next(tester("t3"), :impossible), visit_next(tester("t4"), [verdict, :yes]))

    tab = office.open_tab("/problems")
    for link in ["Resolved (1)", "A"] {
      tab.click(link)
      expect tab.texts(css(".problem > header .badge")).last() == label
      expect tab.texts(css(".fix")) == ["Admin, 1 Mar 2027: Retrained"]
      expect tab.texts(css(".follow-up b")) == deciders
      expect tab.texts(css(".follow-up small")).last() == "2 Mar 2027"
      expect tab.count(css(".follow-up .awaited")) == 0 and tab.count(css(".problem button")) == 0
    }
  })
}
