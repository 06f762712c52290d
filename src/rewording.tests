// What second tries and follow-ups ask, once their errand has been edited or retired.
import calls { Edit }
import test_tabs { css }
import server/scenarios { TestClient }
import ./account { signed_in }
import ./assignments
import ./errands
import ./kiosks
import ./main { play }
import ./problems
import ./reports
import ./rows/errand { Script }
import ./rows/report { Verdict }
import ./samples {
  add_errand, add_kiosk, assign, fee_id, findings, hand_back_next, new_face_reports, office_with,
  resolve, reword, script_titled, tester, usual_start, visit_next,
}
import ./visits

const old_fee = "Was the fee KSh 28?"
const new_fee = "Was the fee KSh 29?"
const poster = "Was the poster up?"

const asked_before = "A: {old_fee} {poster}"
const asked_now = "A: {new_fee} {poster}"

// Returns the admin, who has added kiosks A and B, and the id of the one errand.
fn set_up() -> (TestClient, Text) {
  office = signed_in("admin")
  for name in ["A", "B"] { _ = add_kiosk(office, name) }
  (office, office.send(Server.errands.add(script_titled("Fee", [old_fee, poster]))))
}

test "a second try and a follow-up of the poster ask about the new tariff" with scenarios {
  play(() => {
    (office, fee) = set_up()
    expect new_face_reports("t1", [:yes, :no]) == asked_before
    reword(office, fee, [new_fee, poster])
    expect new_face_reports("t2", [:yes, :no]) == asked_now
    expect findings(office) == ["{poster} t1 t2: Confirmed"]

    resolve(office, poster, 0)
    expect new_face_reports("t3", [:yes, :yes]) == asked_now
    expect findings(office) == ["{poster} t1 t2: Fix held t3"]
    expect assign(tester("t4")).kiosk == "B"
  })
}

test "a follow-up of the old tariff goes out twice with the new one, and ends as not checked"
    with scenarios {
  verdict: Verdict = each(:yes, :no)
  play(() => {
    (office, fee) = set_up()
    for name in ["t1", "t2"] { _ = new_face_reports(name, [:no, :yes]) }
    resolve(office, old_fee, 0)
    reword(office, fee, [new_fee, poster])
    expect new_face_reports("t3", [verdict, :yes]) == asked_now
    expect findings(office).last() == "{old_fee} t1 t2: Awaiting follow-up"

    expect new_face_reports("t4", [verdict, :yes]) == asked_now
    raised: List<Text> = if verdict is :no { ["{new_fee} t3 t4: Confirmed"] } else { [] }
    expect findings(office) == raised + ["{old_fee} t1 t2: Fix not checked t3 t4"]
    expect assign(tester("t5")).kiosk == "B"
  })
}

test "a second try of the old tariff keeps its wording, and its follow-up waits for a retired errand"
    with scenarios {
  play(() => {
    (office, fee) = set_up()
    _ = new_face_reports("t1", [:no, :yes])
    reword(office, fee, [new_fee, poster])
    expect new_face_reports("t2", [:no, :yes]) == asked_before
    expect findings(office) == ["{old_fee} t1 t2: Confirmed"]

    _ = add_errand(office, "Float")
    office.send(Server.errands.set_in_use(fee, false))
    resolve(office, old_fee, 0)
    expect office.send(Server.problems.list(:follow_up, 1)).problems.size == 1
    expect office.send(Server.kiosks.list())[0].progress.label == "In line"
    ordinary = assign(tester("t3"))
    expect ordinary.kiosk == "B" and ordinary.script.title == "Float"

    office.send(Server.errands.set_in_use(fee, true))
    expect office.send(Server.kiosks.list())[0].progress.label == "Follow-up due"
    given = assign(tester("t4"))
    expect given.kiosk == "A" and given.script == script_titled("Fee", [new_fee, poster])
  })
}

test "one visit tries both of a report's failures again, whichever question was reworded"
    with scenarios {
  questions: List<Text> = each([new_fee, poster], [old_fee, "Was the new poster up?"])
  play(() => {
    (office, fee) = set_up()
    _ = new_face_reports("t1", [:no, :no])
    reword(office, fee, questions)
    expect new_face_reports("t2", [:yes, :yes]) == asked_before
    expect assign(tester("t3")).kiosk == "B"
  })
}

test "a follow-up that waits for its errand leaves the kiosk to other errands" with scenarios {
  play(() => {
    (office, fee) = set_up()
    for name in ["t1", "t2"] { _ = new_face_reports(name, [:no, :yes]) }
    resolve(office, old_fee, 0)
    office.send(Server.errands.set_in_use(fee, false))
    expect tester("t3").send(Server.assignments.request()) fails e
      and e.message.starts_with("There's no errand")

    _ = add_errand(office, "Float")
    visited = ["t4", "t5", "t6", "t7"].map(name => new_face_reports(name, [:yes, :yes]))
    expect visited == ["B", "A", "B", "A"].map(kiosk => "{kiosk}: Right fee? Poster up?")
    expect findings(office) == ["{old_fee} t1 t2: Awaiting follow-up"]
  })
}

test "a coordinator sees that a follow-up's tester wasn't asked its question"
    with scenarios, test_tabs {
  play(() => {
    (office, fee) = set_up()
    for name in ["t1", "t2"] { _ = new_face_reports(name, [:no, :yes]) }
    resolve(office, old_fee, 0)
    reword(office, fee, [poster])
    _ = (new_face_reports("t3", [:yes]), hand_back_next(tester("t4"), :impossible))

    tab = office.open_tab("/problems")
    tab.click("Resolved (1)")
    expect tab.texts(css(".problem > header .badge")) == ["Fix not checked"]
    expect tab.texts(css(".follow-up b"))
      == ["t3 wasn't asked this question", "t4 couldn't do the errand"]
  })
}

test "a second try has its errand's new title and brief, and its problem keeps the old title"
    with scenarios {
  play(() => {
    (office, t2) = (office_with(["A", "B"]), tester("t2"))
    expect visit_next(tester("t1"), [:no, :yes]) == "A"
    fee = fee_id(office)
    tariff = Script { ..script_titled("Tariff"), brief: "Ask about KSh 500." }
    _ = office.send(Server.errands.update(fee, Edit.of(script_titled("Fee"), tariff)))

    given = assign(t2)
    expect given.kiosk == "A" and given.script == tariff
    t2.send(Server.reports.send(given.kiosk_id, [:no, :yes], "Too dear"))
    expect findings(office) == ["Right fee? t1 t2: Confirmed"]
    expect office.send(Server.problems.list(:confirmed, 1)).problems.map(it => it.errand) == ["Fee"]
    visited = office.send(Server.visits.at_kiosk(given.kiosk_id))
    expect visited.map(it => "{it.tester} {it.errand}").sorted() == ["t1 Fee", "t2 Tariff"]
  })
}

test "a follow-up whose question is reworded and changed back can still hold" with scenarios {
  play(() => {
    office = usual_start(["A", "B"], 0)
    fee = fee_id(office)
    reword(office, fee, ["Correct fee?", "Poster up?"])
    expect visit_next(tester("t3")) == "A"
    expect findings(office) == ["Right fee? t1 t2: Awaiting follow-up"]

    reword(office, fee, ["Right fee?", "Poster up?"])
    expect visit_next(tester("t4")) == "A"
    expect findings(office) == ["Right fee? t1 t2: Fix held t4"]
    expect assign(tester("t5")).kiosk == "B"
  })
}

test "a follow-up that's already out keeps its question, and counts though its errand is retired"
    with scenarios {
  play(() => {
    (office, t3) = (usual_start(["A", "B"], 0), tester("t3"))
    (given, fee) = (assign(t3), fee_id(office))
    reword(office, fee, ["Correct fee?", "Poster up?"])
    office.send(Server.errands.set_in_use(fee, false))
    expect given.kiosk == "A"
    expect t3.send(Server.assignments.current())?.script == script_titled("Fee")

    t3.send(Server.reports.send(given.kiosk_id, [:yes, :yes], ""))
    expect findings(office) == ["Right fee? t1 t2: Fix held t3"]
  })
}

test "a second try on a retired errand counts for a follow-up that's due there" with scenarios {
  play(() => {
    (office, t3) = (office_with(["A", "B"]), tester("t3"))
    _ = (visit_next(tester("t1"), [:no, :yes]), visit_next(tester("t2"), [:no, :no]))
    resolve(office, "Right fee?", 0)
    fee = fee_id(office)
    _ = add_errand(office, "Float")
    office.send(Server.errands.set_in_use(fee, false))
    expect office.send(Server.kiosks.list())[0].progress.label == "Second try due"

    given = assign(t3)
    expect given.kiosk == "A" and given.script.title == "Fee"
    t3.send(Server.reports.send(given.kiosk_id, [:yes, :yes], ""))
    expect findings(office) == ["Poster up? t2 t3: Not repeated", "Right fee? t1 t2: Fix held t3"]
    next = assign(tester("t4"))
    expect next.kiosk == "B" and next.script.title == "Float"
  })
}
