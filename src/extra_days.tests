import calls { Edit, Seen }
import test_tabs { css }
import server/scenarios { becomes_true, kill, move_clock, start, TestClient, wait }
import ./assignments
import ./extra_days
import ./kiosks
import ./main { play }
import ./people { invited }
import ./reports
import ./samples {
  add_errand, add_kiosk, assign, fee_id, findings, hand_back_next, office_with,
  overcharged_at_first_of, resolve, reword, Scene, scene_at, script_titled, tester, usual_start,
  visit_next,
}
import ./visits { ListedVisit }

fn Scene.visits(self) -> List<ListedVisit> { @office.send(Server.visits.at_kiosk(@kiosk_id)) }

fn Scene.report_by(self) -> Moment? { @visitor.send(Server.assignments.current())?.due }

// Asks for the day, which has to be refused and change nothing. Returns why.
fn Scene.refusal(self) -> Text {
  before = @visits()
  @give_the_day() catch e {
    expect e.kind is :invalid and @visits() == before
    return e.message
  }

  panic("it was given")
}

fn out_now(office: TestClient) -> List<Text> {
  office.send(Server.visits.open()).map(it => it.kiosk)
}

// ## While it's open

test "the extra day outlasts a restart, keeps the kiosk, and takes a report in its last minute"
    with scenarios {
  play(() => {
    scene = Scene()
    wait(48h)
    scene.give_the_day()
    expect scene.report_by() == scene.due + 24h
    kill()
    start([])

    wait(26h)
    expect assign(tester("t2")).kiosk == "B"
    wait(22h - 1m)
    scene.report()
    checked = scene.office.send(Server.kiosks.one(scene.kiosk_id)).last_checked else panic("never")
    expect scene.due + 24h - 1m <= checked < scene.due + 24h
    expect scene.visits().map(it => (it.status, it.has_extra_day)) == [(:reported, true)]
  })
}

test "there's only one extra day, and the assignment runs out when it ends" with scenarios {
  play(() => {
    (scene, had_it) = (Scene(), "That assignment has already had its extra day.")
    wait(48h)
    scene.give_the_day()
    expect scene.refusal() == had_it and scene.report_by() == scene.due + 24h

    wait(48h)
    expect scene.report() fails e and e.message == "The time for that assignment has run out."
    wait(2s)
    expect scene.visits().map(it => (it.status, it.has_extra_day)) == [(:ran_out, true)]
    expect scene.refusal() == had_it
    expect assign(tester("t2")).kiosk == "A"
  })
}

test "a tester can't give themselves the day, and nobody can once they've finished" with scenarios {
  ending: Status = each(:reported, :handed_back(:too_far), :called_off)
  play(() => {
    scene = Scene()
    expect scene.visitor.send(Server.extra_days.give(scene.kiosk_id, scene.visitor_id)) fails e
      and e.kind is :forbidden
    expect scene.office.send(Server.extra_days.give(scene.kiosk_id, "nobody")) fails e
      and e.kind is :not_found
    expect scene.report_by() == scene.due

    scene.end_as(ending)
    expect scene.refusal() == match ending {
      :reported => "That assignment has already been reported on."
      :handed_back(_) => "That assignment has been handed back."
      else => "That assignment has been called off."
    }
  })
}

test "the new deadline orders those that are out, and a rest counts from the hand-back"
    with scenarios {
  play(() => {
    scene = Scene()
    wait(1h)
    _ = assign(tester("t2"))
    expect out_now(scene.office) == ["A", "B"]
    scene.give_the_day()
    expect out_now(scene.office) == ["B", "A"]

    wait(73h)
    scene.end_as(:handed_back(:closed))
    end = scene.office.send(Server.kiosks.one(scene.kiosk_id)).rests_until else panic("no rest")
    expect scene.due + 26h <= end < scene.due + 26h + 1m
  })
}

// ## After it has run out

// It's 15:00 on Thursday, five hours after the deadline.
fn run_out() -> Scene {
  scene = Scene()
  wait(77h)
  expect scene.visits().map(it => it.status) == [:ran_out]
  scene
}

test "one that ran out carries on as the same visit, with its old wording" with scenarios {
  play(() => {
    scene = run_out()
    office = scene.office
    reword(office, fee_id(office), ["Correct fee?", "Poster up?"])
    scene.give_the_day()

    given = scene.visitor.send(Server.assignments.current()) else panic("it didn't carry on")
    expect given.kiosk == "A"
      and given.script == script_titled("Fee")
      and given.due == scene.due + 24h
    expect office.send(Server.kiosks.one(scene.kiosk_id)).progress is :assigned
    expect out_now(office) == ["A"] and office.send(Server.visits.latest()).is_empty()

    scene.visitor.send(Server.reports.send(scene.kiosk_id, [:no, :yes], "Too dear"))
    expect findings(office) == ["Right fee? t1: Awaiting second try"]
    expect scene.visits().map(it => (it.tester, it.status, it.note))
      == [("t1", :reported, "Too dear")]
  })
}

test "one that carries on can end in any of the usual ways, and keeps its mark" with scenarios {
  ending: Status = each(:reported, :handed_back(:too_far), :called_off, :ran_out)
  play(() => {
    scene = run_out()
    scene.give_the_day()
    scene.end_as(ending)
    expect scene.visits().map(it => (it.status, it.has_extra_day)) == [(ending, true)]
  })
}

test "the day can be given in its own last minute, and then lasts a minute" with scenarios {
  play(() => {
    scene = Scene()
    wait(96h - 1m)
    scene.give_the_day()
    expect scene.report_by() == scene.due + 24h
    wait(1m + 2s)
    expect scene.visits().map(it => it.status) == [:ran_out]
  })
}

test "it's too late 24 hours after the deadline, even if the server was down then" with scenarios {
  was_down = each(false, true)
  play(() => {
    scene = Scene()
    if was_down { kill() }
    wait(96h)
    if was_down {
      start([])
      wait(2s)
    }

    expect scene.refusal() == "It's too late, since that assignment ran out a day or more ago."
  })
}

fn Scene.is_held_up_by(self, reason: Str) -> Bool {
  @refusal() == "That assignment can't carry on, since {reason}."
}

test "it can't carry on while another tester has its kiosk, or it has another" with scenarios {
  play(() => {
    (scene, t2) = (run_out(), tester("t2"))
    expect assign(t2).kiosk == "A" and scene.is_held_up_by("A has gone to another tester")
    t2.send(Server.reports.send(scene.kiosk_id, [:no, :yes], "Too dear"))

    other = assign(scene.visitor).kiosk_id
    expect scene.is_held_up_by("t1 has another assignment")
    scene.visitor.send(Server.reports.send(other, [:yes, :yes], ""))

    // Its report is weighed like any other, though its tester was sent first.
    scene.give_the_day()
    scene.visitor.send(Server.reports.send(scene.kiosk_id, [:no, :yes], "Too dear"))
    expect findings(scene.office) == ["Right fee? t2 t1: Confirmed"]
  })
}

test "it can't carry on while its kiosk is out of the rotation, or resting" with scenarios {
  play(() => {
    scene = run_out()
    (office, id) = (scene.office, scene.kiosk_id)
    office.send(Server.kiosks.take_out(id))
    expect scene.is_held_up_by("A is out of the rotation")

    office.send(Server.kiosks.put_back(id, Seen.of(office.send(Server.kiosks.one(id)).details)))
    expect hand_back_next(tester("t2"), each(:closed, :not_found)) == "A"
    expect scene.is_held_up_by(
      "A is resting after another tester found it closed, or couldn't find it"
    )
  })
}

test "it can't carry on for a tester who has to wait, is disabled or has been promoted"
    with scenarios {
  play(() => {
    scene = run_out()
    for name in ["C", "D"] { _ = add_kiosk(scene.office, name) }
    for _ in 0..3 { _ = hand_back_next(scene.visitor, :too_far) }
    expect scene.is_held_up_by("t1 has handed back 3 assignments in 24 hours")

    _ = scene.office.send(Server.people.set_disabled(scene.visitor_id, true))
    expect scene.is_held_up_by("t1's account is disabled")
    _ = scene.office.send(Server.people.set_disabled(scene.visitor_id, false))
    _ = scene.office.send(Server.people.set_role(scene.visitor_id, :coordinator))
    expect scene.is_held_up_by("t1 is no longer a tester")
  })
}

test "a second try that was raised meanwhile waits for the next tester" with scenarios {
  play(() => {
    scene = run_out()
    _ = add_errand(scene.office, "Float")
    expect visit_next(tester("t2"), [:no, :yes]) == "A"
    scene.give_the_day()
    scene.report()
    expect findings(scene.office) == ["Right fee? t2: Awaiting second try"]
    next = assign(tester("t3"))
    expect next.kiosk == "A" and next.script.title == "Float"
  })
}

// T1's account is the older, and their failure the newer.
test "if second tries then wait on two errands, the older failure's goes first" with scenarios {
  play(() => {
    scene = run_out()
    _ = add_errand(scene.office, "Float")
    expect visit_next(tester("t2"), [:no, :yes]) == "A"
    scene.give_the_day()
    scene.visitor.send(Server.reports.send(scene.kiosk_id, [:no, :yes], "Too dear"))
    for name in ["t3", "t4"] { expect visit_next(tester(name), [:no, :yes]) == "A" }
    expect scene.visits().reversed().map(it => "{it.tester} {it.errand}").join(", ")
      == "t2 Float, t1 Fee, t3 Float, t4 Fee"
    expect findings(scene.office) == ["Right fee? t1 t4: Confirmed", "Right fee? t2 t3: Confirmed"]
  })
}

// ## A visit from before a failure

const doubted = "Right fee? t2: Awaiting second try"

// T1 runs out at A, T2 fails the fee there, and T1 is given the day.
fn overtaken() -> Scene {
  scene = run_out()
  expect visit_next(tester("t2"), [:no, :yes]) == "A"
  scene.give_the_day()
  scene
}

test "its pass doesn't close that failure, and the next tester goes back" with scenarios {
  play(() => {
    scene = overtaken()
    scene.report()
    expect findings(scene.office) == [doubted] and visit_next(tester("t3")) == "A"
    expect findings(scene.office) == ["Right fee? t2 t3: Not repeated"]
  })
}

test "nor is it an unsettled try, so it still takes two more" with scenarios {
  has_reported = each(true, false)
  play(() => {
    scene = overtaken()
    if has_reported {
      scene.visitor.send(Server.reports.send(scene.kiosk_id, [:unsure, :yes], ""))
    } else {
      scene.end_as(:handed_back(:impossible))
    }

    expect hand_back_next(tester("t3"), :impossible) == "A" and findings(scene.office) == [doubted]
    expect visit_next(tester("t4"), [:unsure, :yes]) == "A"
    expect findings(scene.office) == ["Right fee? t2 t3 t4: Not settled"]
  })
}

test "its failure still confirms the problem" with scenarios {
  play(() => {
    scene = overtaken()
    scene.visitor.send(Server.reports.send(scene.kiosk_id, [:no, :yes], "Too dear"))
    expect findings(scene.office) == ["Right fee? t2 t1: Confirmed"]
  })
}

test "a second try is known by what came first, even if the clock is set back" with scenarios {
  play(() => {
    (scene, t2, t3) = (run_out(), tester("t2"), tester("t3"))
    move_clock(-78h)
    expect visit_next(t2, [:no, :yes]) == "A"
    move_clock(78h)
    scene.give_the_day()
    scene.report()
    expect findings(scene.office) == [doubted]

    move_clock(-79h)
    expect visit_next(t3) == "A" and findings(scene.office) == ["Right fee? t2 t3: Not repeated"]
  })
}

test "a second try that's given the day is still a second try" with scenarios {
  play(() => {
    office = office_with(["A"])
    _ = visit_next(tester("t1"), [:no, :yes])
    scene = scene_at(office, "t2")
    wait(77h)
    scene.give_the_day()
    scene.report()
    expect findings(office) == ["Right fee? t1 t2: Not repeated"]
  })
}

// ## Follow-ups

const awaited = "Right fee? t1 t2: Awaiting follow-up"

// It's handed out a minute before the follow-up is due, or just as it is.
test "a visit counts for a follow-up by when it was handed out, and not by its extra day"
    with scenarios {
  (is_early, given_after) = (each(true, false), each(1h, 77h))
  ending: Status = each(:reported, :handed_back(:impossible))
  play(() => {
    office = usual_start(["A"], 1)
    wait(if is_early { 24h - 1m } else { 24h })
    scene = scene_at(office, "t3")
    wait(given_after)
    scene.give_the_day()
    scene.end_as(ending)
    if ending is :reported {
      expect findings(office) == [if is_early { awaited } else { "Right fee? t1 t2: Fix held t3" }]
    } else {
      _ = hand_back_next(tester("t4"), :impossible)
      expect findings(office)
        == [if is_early { awaited } else { "Right fee? t1 t2: Fix not checked t3 t4" }]
    }
  })
}

test "a failure in the extra day starts a new problem, if the fix came while it had run out"
    with scenarios {
  play(() => {
    scene = scene_at(overcharged_at_first_of(["A"]), "t3")
    wait(73h)
    resolve(scene.office, "Right fee?", 0)
    scene.give_the_day()
    scene.visitor.send(Server.reports.send(scene.kiosk_id, [:no, :yes], "Too dear"))
    expect findings(scene.office) == ["Right fee? t3: Awaiting second try", awaited]
  })
}

test "a visit that ran out before a fix never counts for it, even if the clock is set back"
    with scenarios {
  play(() => {
    scene = scene_at(overcharged_at_first_of(["A"]), "t3")
    wait(73h)
    move_clock(-74h)
    resolve(scene.office, "Right fee?", 0)
    move_clock(74h)
    scene.give_the_day()
    scene.report()
    expect findings(scene.office) == [awaited]
  })
}

// ## The screens

const button = "Give one more day to t1 at A"

test "a coordinator gives the day from the overview, and the tester sees the new time"
    with scenarios, test_tabs {
  play(() => {
    scene = Scene()
    wait(1h)
    _ = assign(tester("t2"))
    (desk, phone) = (scene.office.open_tab("/"), scene.visitor.open_tab("/"))
    expect desk.texts(css("#open-visits small"))
      == ["t1 · Due 4 Mar, 9:00", "t2 · Due 4 Mar, 10:00"]
    expect phone.texts(css(".ticket dd")) == ["1001", "4 Mar, 9:00"]
      and not phone.is_visible(button)

    desk.click(button)
    wait(2s)
    expect desk.is_visible("t1 has one more day.")
    expect desk.texts(css("#open-visits small"))
      == ["t2 · Due 4 Mar, 10:00", "t1 · Due 5 Mar, 9:00"]
    expect desk.texts(css("#open-visits button")) == ["Give one more day", "Call off", "Call off"]
    expect phone.texts(css(".ticket dd")) == ["1001", "5 Mar, 9:00"]
  })
}

test "the kiosk's page lets one that ran out carry on, and marks it however it ends"
    with scenarios, test_tabs {
  (ending, outcome): (Status, Text) = each(
    (:reported, "Nothing failed"),
    (:handed_back(:too_far), "Handed back"),
    (:called_off, "Called off"),
    (:ran_out, "Ran out of time"),
  )
  play(() => {
    (scene, warning) = (run_out(), "Your time to visit A ran out, so please don't go.")
    (desk, phone) = (scene.office.open_tab("/kiosks/{scene.kiosk_id}"), scene.visitor.open_tab("/"))
    expect phone.is_visible(warning) and desk.texts(css(".visit .badge")) == ["Ran out of time"]
    expect desk.texts(css(".visit button")) == ["Give one more day"]

    desk.click(button)
    wait(2s)
    expect not phone.is_visible(warning)
      and phone.texts(css(".ticket dd")) == ["1001", "5 Mar, 9:00"]
    expect desk.is_visible("Tester assigned") and desk.texts(css(".visit button")) == ["Call off"]
    expect desk.texts(css(".visit .badge")) == ["Open", "Given an extra day"]
    for tab in [desk, phone] { tab.close() }

    scene.end_as(ending)
    later = scene.office.open_tab("/kiosks/{scene.kiosk_id}")
    expect later.texts(css(".visit .badge")) == [outcome, "Given an extra day"]
    expect later.count(css(".visit button")) == 0
  })
}

test "the button goes once the day would be over" with scenarios, test_tabs {
  play(() => {
    scene = Scene()
    steps: [(Duration, List<Text>)] = [
      (0s, ["Give one more day", "Call off"]),
      (96h - 1m, ["Give one more day"]),
      (1m, []),
    ]
    for (time, buttons) in steps {
      wait(time)
      desk = scene.office.open_tab("/kiosks/{scene.kiosk_id}")
      expect desk.texts(css(".visit button")) == buttons
      desk.close()
    }
  })
}

test "a coordinator whose screen is out of date is told why" with scenarios, test_tabs {
  (ending, reason): (Status, Text) = each(
    (:reported, "That assignment has already been reported on."),
    (:handed_back(:too_far), "That assignment has been handed back."),
    (:called_off, "That assignment has been called off."),
  )
  is_on_overview = each(true, false)
  play(() => {
    scene = Scene()
    desk = scene.office.open_tab(if is_on_overview { "/" } else { "/kiosks/{scene.kiosk_id}" })
    desk.set_network(:offline)
    scene.end_as(ending)
    before = scene.visits()
    desk.click(button)
    desk.set_network(:ok)
    expect becomes_true(30s, () => desk.is_visible(reason))
    wait(5s)
    expect desk.is_visible(reason) and not desk.is_visible(button) and scene.visits() == before
  })
}

test "a coordinator is told what's in the way of one that ran out" with scenarios, test_tabs {
  play(() => {
    scene = run_out()
    _ = assign(tester("t2"))
    desk = scene.office.open_tab("/kiosks/{scene.kiosk_id}")
    desk.click(button)
    expect desk.is_visible("That assignment can't carry on, since A has gone to another tester.")
    expect desk.texts(css(".visit .badge")) == ["Open", "Ran out of time"]
  })
}

test "a press whose reply is lost gives one day, and isn't refused as a second"
    with scenarios, test_tabs {
  play(() => {
    scene = Scene()
    desk = scene.office.open_tab("/")
    desk.set_network(:lost_reply(1))
    desk.click(button)
    expect becomes_true(30s, () => desk.is_visible("t1 has one more day."))
    expect scene.report_by() == scene.due + 24h
  })
}
