// People who act on one kiosk at the same time.
import calls { Seen }
import tasks
import server/scenarios { Call, wait }
import ./assignments
import ./extra_days
import ./main { play }
import ./people { invited }
import ./problems
import ./reports
import ./samples {
  add_errand, assign, office_with, overcharged_at_first_of, Scene, tester, visit_next,
}
import ./visits

// Returns whether each was accepted. The only other fair answer is a plain refusal.
fn race(sent: [Call]) -> List<Bool> {
  statuses = tasks.map_index(sent.size, i => sent[i].send().status())
  expect statuses.all(status => status is 200 | 400)
  statuses.map(status => status == 200)
}

test "two testers race for a second try, and one of them gets it" with scenarios {
  play(() => {
    (office, brian, chebet) = (office_with(["Baraka"]), tester("brian"), tester("chebet"))
    _ = visit_next(tester("amina"), [:no, :yes])
    asking = Server.assignments.request()
    simulate(only: [], () => {
      accepted = race([brian.new_call(asking), chebet.new_call(asking)])
      expect accepted[0] != accepted[1]
      expect office.send(Server.visits.open()).map(it => it.tester)
        == [if accepted[0] { "brian" } else { "chebet" }]
    })
  })
}

test "a report that races with a call-off counts in full, or not at all" with scenarios {
  play(() => {
    (office, (brian, brian_id)) = (office_with(["Baraka"]), invited("brian"))
    _ = visit_next(tester("amina"), [:no, :yes])
    id = assign(brian).kiosk_id
    simulate(only: [], () => {
      accepted = race([
        brian.new_call(Server.reports.send(id, [:no, :yes], "Too dear")),
        office.new_call(Server.visits.call_off(id, brian_id)),
      ])
      expect accepted[0] != accepted[1]
      stages = office.send(Server.problems.at_kiosk(id)).map(it => it.stage)
      expect stages == [if accepted[0] { :confirmed } else { :suspected }]
    })
  })
}

test "a failure that races with a remedy is never resolved unread" with scenarios {
  play(() => {
    (office, chebet) = (office_with(["Baraka"]), tester("chebet"))
    for name in ["amina", "brian"] { _ = visit_next(tester(name), [:no, :yes]) }
    id = assign(chebet).kiosk_id
    seen = Seen.of(office.send(Server.problems.at_kiosk(id))[0].reference)
    simulate(only: [], () => {
      sent = [
        chebet.new_call(Server.reports.send(id, [:no, :yes], "Too dear")),
        office.new_call(Server.problems.resolve(seen, "Retrained", 7)),
      ]
      replies = tasks.map_index(2, i => sent[i].send())
      found = office.send(Server.problems.at_kiosk(id)).map(it => (it.stage, it.witnesses.size))
      expect replies[0].status() == 200
      if replies[1].status() == 200 {
        expect found == [(:suspected, 1), (:follow_up, 2)]
      } else {
        expect replies[1].contains("Read their report first") and found == [(:confirmed, 3)]
      }
    })
  })
}

// If the fix comes first she gets Fee, as its follow-up, and otherwise she gets Float.
test "a tester who asks just as a problem is resolved follows it up, or leaves it for the next"
    with scenarios {
  play(() => {
    (office, chebet) = (overcharged_at_first_of(["Baraka"]), tester("chebet"))
    _ = add_errand(office, "Float")
    reference = office.send(Server.problems.list(:confirmed, 1)).problems[0].reference
    simulate(only: [], () => {
      expect race([
        chebet.new_call(Server.assignments.request()),
        office.new_call(Server.problems.resolve(Seen.of(reference), "Retrained", 0)),
      ]) == [true, true]

      is_follow_up = chebet.send(Server.assignments.current())?.script.title == "Fee"
      chebet.send(Server.reports.send(reference.kiosk_id, [:yes, :yes], ""))
      fix = office.send(Server.problems.at_kiosk(reference.kiosk_id))[0].fix
      expect fix?.follow_up?.outcome == some(if is_follow_up { :held } else { :awaited })
    })
  })
}

test "two coordinators race to resolve a problem, and only one sets its follow-up" with scenarios {
  play(() => {
    (office, (clerk, _)) = (overcharged_at_first_of(["Baraka"]), invited("clerk", :coordinator))
    seen = Seen.of(office.send(Server.problems.list(:confirmed, 1)).problems[0].reference)
    simulate(only: [], () => {
      accepted = race([
        office.new_call(Server.problems.resolve(seen, "Retrained", 0)),
        clerk.new_call(Server.problems.resolve(seen, "Warned", 30)),
      ])
      expect accepted[0] != accepted[1]
      fix = office.send(Server.problems.list(:follow_up, 1)).problems[0].fix else panic("no fix")
      (remedy, days) = if accepted[0] { ("Retrained", 0) } else { ("Warned", 30) }
      expect fix.remedy == remedy and fix.follow_up?.due == fix.resolved_at + 24h * days
    })
  })
}

test "two coordinators race to give an extra day, and only one is given" with scenarios {
  play(() => {
    (scene, (clerk, _)) = (Scene(), invited("clerk", :coordinator))
    wait(each(1h, 73h))
    giving = Server.extra_days.give(scene.kiosk_id, scene.visitor_id)
    simulate(only: [], () => {
      accepted = race([scene.office.new_call(giving), clerk.new_call(giving)])
      expect accepted[0] != accepted[1]
      expect scene.visitor.send(Server.assignments.current())?.due == scene.due + 24h
    })
  })
}

test "a kiosk that ran out goes back to its tester or on to the next, and never to both"
    with scenarios {
  play(() => {
    (scene, t2) = (Scene(), tester("t2"))
    wait(73h)
    simulate(only: [], () => {
      accepted = race([
        scene.office.new_call(Server.extra_days.give(scene.kiosk_id, scene.visitor_id)),
        t2.new_call(Server.assignments.request()),
      ])
      out = scene.office.send(Server.visits.open()).map(it => "{it.tester} {it.kiosk}")
      expect out.join(", ") == if accepted[0] { "t1 A, t2 B" } else { "t2 A" }
    })
  })
}

test "a tester who asks just as they're given an extra day has one assignment" with scenarios {
  play(() => {
    scene = Scene()
    wait(73h)
    simulate(only: [], () => {
      accepted = race([
        scene.office.new_call(Server.extra_days.give(scene.kiosk_id, scene.visitor_id)),
        scene.visitor.new_call(Server.assignments.request()),
      ])
      expect accepted[0] != accepted[1]
      expect scene.office.send(Server.visits.open()).map(it => it.kiosk)
        == [if accepted[0] { "A" } else { "B" }]
    })
  })
}

test "a tester who is promoted just as they're given an extra day has no assignment"
    with scenarios {
  play(() => {
    scene = Scene()
    wait(73h)
    simulate(only: [], () => {
      accepted = race([
        scene.office.new_call(Server.extra_days.give(scene.kiosk_id, scene.visitor_id)),
        scene.office.new_call(Server.people.set_role(scene.visitor_id, :coordinator)),
      ])
      expect scene.office.send(Server.visits.at_kiosk(scene.kiosk_id)).map(it => it.status)
        == [if accepted[0] { :called_off } else { :ran_out }]
    })
  })
}
