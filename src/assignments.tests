import tasks
import test_tabs
import server/scenarios { anonymous, kill, start, wait }
import ./account { signed_in }
import ./errands
import ./kiosks
import ./main { play }
import ./reports
import ./samples { add_errand, add_kiosk, assign, is_turned_away, office_with, tester, visit_next }

test "a kiosk that's handed back goes to someone else, and never to the same tester"
    with scenarios {
  play(() => {
    (_, amina) = (office_with(["Baraka"]), tester("amina"))
    handing_back = Server.assignments.hand_back(assign(amina).kiosk_id, :closed)
    brian = tester("brian")
    expect is_turned_away(brian)
    expect brian.send(handing_back) fails e and e.message == "That isn't your assignment."

    amina.send(handing_back)
    expect amina.send(handing_back) fails e and e.message.contains("already handed")
    wait(24h)
    expect is_turned_away(amina)
    expect assign(brian).kiosk == "Baraka"
  })
}

test "only a tester who has no assignment gets one" with scenarios {
  play(() => {
    (office, amina) = (office_with(["Baraka", "Neema"]), tester("amina"))
    _ = assign(amina)
    asking = Server.assignments.request()
    expect amina.send(asking) fails e and e.message.starts_with("You already have")
    expect office.send(asking) fails e and e.kind is :forbidden
    expect anonymous().send(asking) fails e and e.kind is :signed_out
  })
}

test "errands take turns, and a retired one isn't handed out" with scenarios {
  play(() => {
    (office, amina) = (signed_in("admin"), tester("amina"))
    for name in ["Baraka", "Neema", "Pwani"] { _ = add_kiosk(office, name) }
    office.send(Server.errands.set_in_use(add_errand(office, "Old"), false))
    expect amina.send(Server.assignments.request()) fails e and e.message.contains("no errand")

    for title in ["Fee", "Deposit"] { _ = add_errand(office, title) }
    titles =
      [amina, tester("brian"), tester("chebet")].map(visitor => Text(assign(visitor).script.title))
    expect titles == ["Fee", "Deposit", "Fee"]
  })
}

test "an errand that couldn't be done at a kiosk gives way to another" with scenarios {
  play(() => {
    (office, amina) = (office_with(["Baraka"]), tester("amina"))
    _ = add_errand(office, "Deposit")
    _ = visit_next(tester("brian"))
    given = assign(amina)
    expect given.script.title == "Deposit"
    amina.send(Server.assignments.hand_back(given.kiosk_id, :impossible))
    expect assign(tester("chebet")).script.title == "Fee"
  })
}

type Possible = List<Bool> where it.size <= 4 and it.has(true)

// `is_possible` says which errands can be done at the kiosk.
test "a kiosk is checked at least once in each round of the errands" (is_possible: Possible)
    with scenarios {
  play(() => {
    office = signed_in("admin")
    id = add_kiosk(office, "Baraka")
    titles = List.filled_by(is_possible.size, i => "Errand {i}")
    for title in titles { _ = add_errand(office, title) }

    var wasted_in_a_row = 0
    for turn in 0..3 * titles.size {
      visitor = tester("tester{turn}")
      given = titles.find(assign(visitor).script.title) else panic("not an errand")
      if is_possible[given] {
        visitor.send(Server.reports.send(id, [:yes, :yes], ""))
        wasted_in_a_row = 0
      } else {
        visitor.send(Server.assignments.hand_back(id, :impossible))
        wasted_in_a_row += 1
      }

      expect wasted_in_a_row <= is_possible.count(it => not it)
    }
  })
}

test "five testers race for three kiosks, and each kiosk goes to one of them" with scenarios {
  play(() => {
    _ = office_with(["Baraka", "Neema", "Pwani"])
    testers = ["amina", "brian", "chebet", "daudi", "esther"].map(name => tester(name))
    simulate(only: [], () => {
      _ = tasks.map_index(testers.size, i => testers[i].post_call(Server.assignments.request()))
      given = testers.filter_map(visitor => visitor.send(Server.assignments.current()))
      expect given.map(it => it.kiosk).sorted() == ["Baraka", "Neema", "Pwani"]
    })
  })
}

test "a request gives one assignment, even if the server crashes or its disk fails" with scenarios {
  play(() => {
    (_, amina, brian) = (office_with(["Baraka", "Neema"]), tester("amina"), tester("brian"))
    same_call = amina.with_header("idempotency-key", "first")
    _ = simulate(() => same_call.post_call(Server.assignments.request()))
    same_call.send(Server.assignments.request())
    expect amina.send(Server.assignments.current())?.kiosk == "Baraka"
    expect assign(brian).kiosk == "Neema"
  })
}

test "an assignment runs out after three days, even across a restart" with scenarios {
  play(() => {
    (_, amina, brian) = (office_with(["Baraka"]), tester("amina"), tester("brian"))
    _ = assign(amina)
    kill()
    start([])
    wait(71h)
    expect is_turned_away(brian)
    wait(61m)
    expect amina.send(Server.assignments.current()) is none and is_turned_away(amina)
    expect assign(brian).kiosk == "Baraka"
  })
}

test "taking a kiosk out calls off its assignment, and nobody goes until it's back" with scenarios {
  play(() => {
    (office, amina, brian) = (office_with(["Baraka"]), tester("amina"), tester("brian"))
    id = assign(amina).kiosk_id
    office.send(Server.kiosks.take_out(id))
    expect amina.send(Server.assignments.current()) is none and is_turned_away(brian)

    office.send(
      Server.kiosks.put_back(id, calls.Seen.of(office.send(Server.kiosks.one(id)).details))
    )
    expect assign(brian).kiosk == "Baraka"
  })
}

test "a tester is told why their assignment has gone" with scenarios, test_tabs {
  play(() => {
    (office, amina) = (office_with(["Baraka", "Neema"]), tester("amina"))
    (id, tab) = (assign(amina).kiosk_id, amina.open_tab("/"))
    office.send(Server.kiosks.take_out(id))
    wait(2s)
    expect tab.is_visible("Your visit to Baraka was called off, so please don't go.")

    tab.click("Get an assignment")
    tab.close()
    wait(73h)
    expect amina.open_tab("/").is_visible("Your time to visit Neema ran out, so please don't go.")
  })
}
