import calls { Edit, Seen }
import test_tabs { css }
import time
import server/scenarios { kill, move_clock, start, TestClient, wait }
import ./account { signed_in }
import ./assignments
import ./coverage { Progress }
import ./errands
import ./kiosks
import ./main { play }
import ./overview
import ./people { invited }
import ./problems
import ./reports
import ./rows/report { Verdict }
import ./samples {
  add_errand, assign, fee_id, finding_in, findings, hand_back_next, office_with,
  overcharged_at_first_of, resolve, reword, script_titled, tester, usual_start, visit_next,
}
import ./visits

const awaited = "Right fee? t1 t2: Awaiting follow-up"

fn status_of_first(office: TestClient) -> Progress { office.send(Server.kiosks.list())[0].progress }

fn next_in_line(office: TestClient) -> List<Text> {
  office.send(Server.overview.get()).next_in_line.map(it => Text(it.details.name))
}

// ## The line and the errand

test "once it's due, a new face repeats the failed errand, as it's worded then"
    with scenarios, test_tabs {
  play(() => {
    var office = usual_start(["A", "B", "C", "D"], 7)
    figures = office.send(Server.overview.get())
    expect figures.confirmed_problems == 0 and figures.awaited_follow_ups == 1

    reword(office, fee_id(office), ["Right fee?", "Polite?"])
    _ = add_errand(office, "Float")
    kill()
    start([])

    wait(24h * 7 - 1m)
    office = signed_in("admin")
    early = assign(tester("t3"))
    expect early.kiosk == "B" and early.script.title == "Float"
    expect status_of_first(office) is :waiting and next_in_line(office) == ["C", "D", "A"]

    wait(1m)
    tab = office.open_tab("/")
    expect tab.texts(css("#next-in-line a")) == ["A", "C", "D"]
    expect tab.texts(css("#next-in-line .badge")) == ["Follow-up due"]
    tab.click(css("#next-in-line a", text: "A"))
    expect tab.texts(css(".stats dd"))[0] == "Follow-up due"

    expect assign(signed_in("t1")).kiosk == "C"
    t4 = tester("t4")
    given = assign(t4)
    expect given.kiosk == "A" and given.script == script_titled("Fee", ["Right fee?", "Polite?"])
    t4.send(Server.reports.send(given.kiosk_id, [:yes, :yes], ""))
    expect findings(office) == ["Right fee? t1 t2: Fix held t4"]
    expect assign(tester("t5")).kiosk == "D"
  })
}

test "second tries go first, then follow-ups, then the rest" with scenarios {
  play(() => {
    office = overcharged_at_first_of(["A", "B", "C", "D"])
    expect visit_next(tester("t3"), [:yes, :no]) == "B"
    resolve(office, "Right fee?", 0)
    expect next_in_line(office) == ["B", "A", "C", "D"]
    expect ["t4", "t5", "t6"].map(name => assign(tester(name)).kiosk) == ["B", "A", "C"]
  })
}

test "among follow-ups the longest unchecked goes first, and not the longest due" with scenarios {
  play(() => {
    office = overcharged_at_first_of(["A", "B", "C"])
    for name in ["t3", "t4"] { expect visit_next(tester(name), [:yes, :no]) == "B" }
    for question in ["Poster up?", "Right fee?"] { resolve(office, question, 0) }
    expect next_in_line(office) == ["A", "B", "C"] and assign(tester("t5")).kiosk == "A"
  })
}

test "a follow-up doesn't move a kiosk up among the second tries" with scenarios {
  play(() => {
    (office, t1) = (office_with(["A", "B"]), tester("t1"))
    for _ in 0..2 { _ = visit_next(t1, [:no, :yes]) }
    (t2, t3) = (tester("t2"), tester("t3"))
    t2.send(Server.assignments.hand_back(assign(t2).kiosk_id, :too_far))
    expect visit_next(t2, [:no, :no]) == "B"
    resolve(office, "Right fee?", 0)
    expect next_in_line(office) == ["A", "B"] and assign(t3).kiosk == "A"
  })
}

// At A, the only kiosk, the fee and the poster are confirmed on Fee, and the cash on Float.
fn three_problems() -> TestClient {
  office = office_with(["A"])
  for name in ["t1", "t2"] { _ = visit_next(tester(name), [:no, :no]) }
  _ = office.send(Server.errands.add(script_titled("Float", ["Enough cash?"])))
  for name in ["t3", "t4"] { _ = visit_next(tester(name), [:no]) }
  office
}

test "of several at one kiosk, the one that fell due first is sent" with scenarios {
  play(() => {
    office = three_problems()
    for (question, days) in [("Right fee?", 2), ("Poster up?", 5), ("Enough cash?", 1)] {
      resolve(office, question, days)
    }

    wait(72h)
    _ = visit_next(tester("t5"), [:yes])
    (poster, cash) = ("Poster up? t1 t2: Awaiting follow-up", "Enough cash? t3 t4: Fix held t5")
    expect findings(office) == [poster, awaited, cash]

    _ = visit_next(tester("t6"), [:yes, :yes])
    expect findings(office) == [poster, "Right fee? t1 t2: Fix held t6", cash]
    expect status_of_first(office) is :waiting
    [left] = office.send(Server.problems.list(:follow_up, 1)).problems else panic("not just one")
    expect left.fix?.follow_up is some(planned) and "{time.date(planned.due)}" == "2027-03-06"
  })
}

test "a second try at the same kiosk goes before a follow-up" with scenarios {
  play(() => {
    office = usual_start(["A"], 1)
    _ = add_errand(office, "Float")
    _ = visit_next(tester("t3"), [:no, :yes])
    wait(24h)
    expect status_of_first(office) is :second_try

    // It has the same question, but on another errand.
    _ = visit_next(tester("t4"))
    expect findings(office) == [awaited, "Right fee? t3 t4: Not repeated"]
    expect assign(tester("t5")).script.title == "Fee"
  })
}

test "a follow-up can't be moved, and outlasts a take-out and a call-off" with scenarios {
  play(() => {
    office = overcharged_at_first_of(["A", "B", "C", "D"])
    seen = Seen.of(office.send(Server.problems.list(:confirmed, 1)).problems[0].reference)
    office.send(Server.problems.resolve(seen, "Retrained", 0))
    expect office.send(Server.problems.resolve(seen, "Retrained", 30)) fails e
      and e.message == "That has already been resolved."

    first = office.send(Server.kiosks.list())[0]
    office.send(Server.kiosks.take_out(first.id))
    expect assign(tester("t3")).kiosk == "B" and findings(office) == [awaited]

    office.send(Server.kiosks.put_back(first.id, Seen.of(first.details)))
    (t4, t4_id) = invited("t4")
    expect assign(t4).kiosk == "A"
    office.send(Server.visits.call_off(first.id, t4_id))
    expect assign(tester("t5")).kiosk == "A"
  })
}

// ## What counts

test "two unsettled tries, counted afresh, leave a fix not checked" with scenarios {
  play(() => {
    office = office_with(["A", "B", "C", "D"])
    _ = (visit_next(tester("t1"), [:no, :yes]), hand_back_next(tester("t2"), :impossible))
    _ = visit_next(tester("t3"), [:no, :yes])
    resolve(office, "Right fee?", 0)
    expect visit_next(tester("t4"), [:unsure, :yes]) == "A"
    expect hand_back_next(tester("t5"), :closed) == "A"
    expect findings(office) == ["Right fee? t1 t3: Awaiting follow-up"]
    expect status_of_first(office) is :resting and visit_next(tester("t6")) == "B"

    wait(24h)
    expect hand_back_next(tester("t7"), :impossible) == "A"
    expect findings(office) == ["Right fee? t1 t3: Fix not checked t4 t7"]
    expect assign(tester("t8")).kiosk == "C"
  })
}

test "a visit that was handed out before the follow-up was due doesn't count, but a second try does"
    with scenarios {
  has_failed = each(false, true)
  play(() => {
    (office, t3) = (usual_start(["A"], 1), tester("t3"))
    wait(23h)
    id = assign(t3).kiosk_id
    wait(2h)
    t3.send(Server.reports.send(id, [if has_failed { :no } else { :yes }, :yes], "A note"))
    doubts: List<Text> = if has_failed { ["Right fee? t3: Awaiting second try"] } else { [] }
    expect findings(office) == doubts + [awaited]

    expect visit_next(tester("t4")) == "A"
    cleared: List<Text> = if has_failed { ["Right fee? t3 t4: Not repeated"] } else { [] }
    expect findings(office) == cleared + ["Right fee? t1 t2: Fix held t4"]
  })
}

test "a visit from before the fix doesn't count, though the clock stands still or is set back"
    with scenarios {
  step = each(-30s, -2h)
  play(() => {
    (office, t3) = (overcharged_at_first_of(["A"]), tester("t3"))
    id = assign(t3).kiosk_id
    move_clock(step)
    resolve(office, "Right fee?", 0)
    t3.send(Server.reports.send(id, [:yes, :yes], ""))
    expect findings(office) == [awaited]
    _ = visit_next(tester("t4"))
    expect findings(office) == ["Right fee? t1 t2: Fix held t4"]
  })
}

test "one visit decides each follow-up that's due, and a result is final" with scenarios {
  play(() => {
    office = office_with(["A"])
    for name in ["t1", "t2"] { _ = visit_next(tester(name), [:no, :no]) }
    for question in ["Right fee?", "Poster up?"] { resolve(office, question, 0) }
    _ = visit_next(tester("t3"), [:yes, :no])
    decided = office.send(Server.problems.list(:resolved, 1)).problems
    expect decided.map(it => finding_in(it)).sorted()
      == ["Poster up? t1 t2: Failed follow-up t3", "Right fee? t1 t2: Fix held t3"]

    _ = visit_next(tester("t4"), [:no, :yes])
    expect office.send(Server.problems.list(:resolved, 1)).problems == decided
  })
}

test "a second try that lacks the item is an unsettled try of its follow-up too" with scenarios {
  play(() => {
    office = usual_start(["A"], 1)
    reword(office, fee_id(office), ["Correct fee?"])
    _ = visit_next(tester("t3"), [:no])
    wait(24h)
    for name in ["t4", "t5"] { _ = hand_back_next(tester(name), :impossible) }
    expect findings(office)
      == ["Correct fee? t3 t4 t5: Not settled", "Right fee? t1 t2: Fix not checked t4 t5"]
  })
}

test "each result is under Resolved and on the kiosk's page, with what decided it"
    with scenarios, test_tabs {
  (verdict, label, deciders): (Verdict, Text, List<Text>) = each(
    (:yes, "Fix held", ["t4 said yes"]),
    (:no, "Failed follow-up", ["t4 said no"]),
    (:unsure, "Fix not checked", ["t3 couldn't do the errand", "t4 couldn't tell"]),
  )
  play(() => {
    office = usual_start(["A"], 1)
    wait(24h)
    _ = (hand_back_next(tester("t3"), :impossible), visit_next(tester("t4"), [verdict, :yes]))

    tab = office.open_tab("/problems")
    for link in ["Resolved (1)", "A"] {
      tab.click(link)
      expect tab.texts(css(".problem > header .badge")).last() == label
      expect tab.texts(css(".fix")) == ["Admin, 1 Mar 2027: Retrained"]
      expect tab.texts(css(".follow-up b")) == deciders
      expect tab.texts(css(".follow-up small")).last() == "2 Mar 2027"
      expect tab.count(css(".follow-up .awaited")) == 0 and tab.count(css(".problem button")) == 0
    }
  })
}
