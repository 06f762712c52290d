import calls { Seen }
import tasks
import server/scenarios { checkpoint, kill, start, wait }
import ./assignments
import ./kiosks
import ./main { play }
import ./rows/visit { Reason }
import ./samples {
  add_errand, assign, hand_back_next, is_turned_away, office_with, tester, visit_next,
}

test "the next tester isn't sent to a kiosk that has just been found shut" with scenarios {
  play(() => {
    _ = office_with(["A", "B"])
    expect hand_back_next(tester("amina"), each(:closed, :not_found)) == "A"
    expect assign(tester("brian")).kiosk == "B"
  })
}

test "a rest outlasts a put-back and a restart, and holds up a second try" with scenarios {
  play(() => {
    office = office_with(["A", "B", "C"])
    _ = visit_next(tester("amina"), [:no, :yes])
    _ = add_errand(office, "Float")
    expect hand_back_next(tester("brian"), :closed) == "A"

    shut = office.send(Server.kiosks.list())[0]
    office.send(Server.kiosks.take_out(shut.id))
    office.send(Server.kiosks.put_back(shut.id, Seen.of(shut.details)))
    kill()
    start([])
    wait(24h - 1m)
    expect assign(tester("chebet")).kiosk == "B"

    wait(1m)
    given = assign(tester("daudi"))
    expect given.kiosk == "A" and given.script.title == "Fee"
  })
}

test "no other hand-back rests a kiosk" with scenarios {
  reason: Reason = each(:recognised, :impossible, :too_far)
  play(() => {
    _ = office_with(["A", "B"])
    expect hand_back_next(tester("amina"), reason) == "A" and assign(tester("brian")).kiosk == "A"
  })
}

test "a tester who asks just as a kiosk is found shut doesn't get it" with scenarios {
  play(() => {
    (_, amina, brian) = (office_with(["A"]), tester("amina"), tester("brian"))
    sent = [
      amina.new_call(Server.assignments.hand_back(assign(amina).kiosk_id, :closed)),
      brian.new_call(Server.assignments.request()),
    ]
    simulate(only: [], () => {
      expect tasks.map_index(2, i => sent[i].send().status()) == [200, 400]
    })
  })
}
