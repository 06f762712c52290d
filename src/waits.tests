import calls { Seen }
import tasks
import test_tabs { css }
import server/scenarios { kill, start, TestClient, wait }
import ./assignments
import ./kiosks
import ./main { play }
import ./overview
import ./rows/visit { Reason }
import ./samples {
  add_errand, assign, hand_back_next, is_turned_away, office_with, tester, visit_next,
}

test "the next tester isn't sent to a kiosk that has just been found shut" with scenarios {
  play(() => {
    _ = office_with(["A", "B"])
    expect hand_back_next(tester("amina"), each(:closed, :not_found)) == "A"
    expect assign(tester("brian")).kiosk == "B"
  })
}

test "a rest outlasts a put-back and a restart, and holds up a second try" with scenarios {
  play(() => {
    office = office_with(["A", "B", "C"])
    _ = visit_next(tester("amina"), [:no, :yes])
    _ = add_errand(office, "Float")
    expect hand_back_next(tester("brian"), :closed) == "A"

    shut = office.send(Server.kiosks.list())[0]
    office.send(Server.kiosks.take_out(shut.id))
    office.send(Server.kiosks.put_back(shut.id, Seen.of(shut.details)))
    kill()
    start([])
    wait(24h - 1m)
    expect assign(tester("chebet")).kiosk == "B"
    expect office.send(Server.kiosks.one(shut.id)).progress is :resting
    expect office.send(Server.overview.get()).suspected_problems == 1

    wait(1m)
    given = assign(tester("daudi"))
    expect given.kiosk == "A" and given.script.title == "Fee"
  })
}

test "no other hand-back rests a kiosk" with scenarios {
  reason: Reason = each(:recognised, :impossible, :too_far)
  play(() => {
    _ = office_with(["A", "B"])
    expect hand_back_next(tester("amina"), reason) == "A" and assign(tester("brian")).kiosk == "A"
  })
}

test "a tester who asks just as a kiosk is found shut doesn't get it" with scenarios {
  play(() => {
    (_, amina, brian) = (office_with(["A"]), tester("amina"), tester("brian"))
    sent = [
      amina.new_call(Server.assignments.hand_back(assign(amina).kiosk_id, :closed)),
      brian.new_call(Server.assignments.request()),
    ]
    simulate(only: [], () => {
      expect tasks.map_index(2, i => sent[i].send().status()) == [200, 400]
    })
  })
}

fn owners_to_ring(office: TestClient) -> List<Text> {
  office.send(Server.overview.get()).often_shut.map(it => Text(it.details.name))
}

test "coordinators see a kiosk rest, and are told when it's found shut twice"
    with scenarios, test_tabs {
  play(() => {
    office = office_with(["A", "B", "C"])
    wait(1h)
    expect hand_back_next(tester("amina"), :closed) == "A"
    tab = office.open_tab("/")
    expect tab.texts(css("#next-in-line a")) == ["B", "C"] and not tab.is_visible("Ring the owner")
    tab.visit("/kiosks")
    expect tab.texts(css("td .badge")) == ["Resting", "In line", "In line"]
    tab.click("A")
    expect tab.texts(css(".stats dd"))[0] == "Resting"
      and tab.has_text(css(".alert"), "resting until 2 Mar, 10:00.")
    tab.close()
    expect assign(tester("brian")).kiosk == "B"

    kill()
    start([])
    wait(24h - 1m)
    expect assign(tester("chebet")).kiosk == "C"
    wait(1m)
    expect office.send(Server.overview.get()).next_in_line.map(it => it.details.name) == ["A"]
    expect hand_back_next(tester("daudi"), :not_found) == "A"
    later = office.open_tab("/")
    expect later.texts(css("#often-shut :is(a, small)")) == ["A", "Nairobi · Owned by Njeri"]
    later.close()

    wait(24h)
    expect owners_to_ring(office) == ["A"]
    expect visit_next(tester("esther")) == "A" and owners_to_ring(office).is_empty()
  })
}

test "an owner is rung for two hand-backs since the last report, while in the rotation"
    with scenarios {
  play(() => {
    office = office_with(["A"])
    _ = hand_back_next(tester("amina"), :closed)
    wait(24h)
    _ = visit_next(tester("brian"))
    _ = (hand_back_next(tester("chebet"), :too_far), hand_back_next(tester("daudi"), :closed))
    expect owners_to_ring(office).is_empty()
    wait(24h)
    _ = hand_back_next(tester("esther"), :closed)
    expect owners_to_ring(office) == ["A"]

    // A rest doesn't hide that there's nobody left to send.
    [shut] = office.send(Server.overview.get()).out_of_faces else panic("not just one")
    office.send(Server.kiosks.take_out(shut.id))
    expect owners_to_ring(office).is_empty()
    expect office.send(Server.kiosks.one(shut.id)).progress is :taken_out
  })
}

// ## Testers

test "a tester can't hand back kiosks until they get one that they like" with scenarios {
  play(() => {
    (_, amina) = (office_with(["A", "B", "C", "D", "E"]), tester("amina"))
    for reason in [Reason.too_far, :recognised, :impossible] { _ = hand_back_next(amina, reason) }
    expect amina.send(Server.assignments.request()) fails e
      and e.message
        == "You've handed back 3 assignments in 24 hours. Come back at 12:00 on Tuesday, Kenyan time."
  })
}

test "a tester waits until the oldest of their three hand-backs is a day old"
    with scenarios, test_tabs {
  play(() => {
    (_, amina) = (office_with(["A", "B", "C", "D", "E"]), tester("amina"))
    for name in ["A", "B", "C"] {
      expect amina.send(Server.assignments.wait_ends()) is none
      expect hand_back_next(amina, :too_far) == name
      wait(1h)
    }

    brian = tester("brian")
    expect brian.send(Server.assignments.wait_ends()) is none and assign(brian).kiosk == "A"
    kill()
    start([])
    wait(21h - 1m)
    expect amina.send(Server.assignments.request()) fails e and e.message.contains("Come back")
    tab = amina.open_tab("/")
    expect tab.is_visible("Come back on 2 Mar, 9:00") and not tab.is_visible("Get an assignment")

    wait(1m)
    tab.click("Get an assignment")
    expect tab.texts(css("h1")) == ["D"]
    tab.click("I can't do this one")
    tab.click("I can't get there in time")
    tab.click("Hand it back")
    expect tab.is_visible("Come back on 2 Mar, 10:00")
    expect amina.send(Server.assignments.request()) fails e
      and e.message.contains("13:00 on Tuesday")
  })
}

test "a tester who asks just as they make their third hand-back gets nothing" with scenarios {
  play(() => {
    (_, amina) = (office_with(["A", "B", "C", "D"]), tester("amina"))
    for _ in 0..2 { _ = hand_back_next(amina, :too_far) }
    sent = [
      amina.new_call(Server.assignments.hand_back(assign(amina).kiosk_id, :too_far)),
      amina.new_call(Server.assignments.request()),
    ]
    simulate(only: [], () => {
      expect tasks.map_index(2, i => sent[i].send().status()) == [200, 400]
    })
  })
}
