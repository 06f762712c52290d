import test_tabs { css }
import server/scenarios { move_clock, wait }
import ./main { play }
import ./samples {
  add_errand, add_kiosk, assign, fee_id, is_turned_away, office_with, reword, script_titled, tester,
  visit_next,
}
import ./visits

test "a kiosk that's never been checked goes first, and then the longest unchecked" with scenarios {
  play(() => {
    (office, amina, brian) = (office_with(["Baraka", "Neema"]), tester("amina"), tester("brian"))

    // Baraka is handed out first, but reported on last.
    slow = assign(amina)
    expect visit_next(brian) == "Neema"
    wait(1h)
    amina.send(Server.reports.send(slow.kiosk_id, [:yes, :yes], ""))
    _ = add_kiosk(office, "Pwani")

    chebet = tester("chebet")
    for name in ["Pwani", "Neema", "Baraka"] { expect visit_next(chebet) == name }
    expect is_turned_away(chebet)
  })
}

test "a kiosk gets the errand that it has gone longest without" with scenarios {
  play(() => {
    (office, amina) = (office_with(["Baraka", "Neema"]), tester("amina"))
    _ = add_errand(office, "Deposit")
    for _ in 0..2 { _ = visit_next(amina) }

    // Each errand has run once, so only Baraka's own history can pick Deposit.
    given = assign(tester("brian"))
    expect given.kiosk == "Baraka" and given.script.title == "Deposit"
  })
}

test "a kiosk's place in the line goes by its latest report" with scenarios {
  play(() => {
    (_, amina) = (office_with(["Baraka", "Neema"]), tester("amina"))
    for _ in 0..2 { _ = visit_next(amina) }
    expect visit_next(tester("brian")) == "Baraka"
    expect visit_next(tester("chebet")) == "Neema"
  })
}

test "a kiosk's errands keep taking turns" with scenarios {
  play(() => {
    _ = add_errand(office_with(["Baraka"]), "Deposit")
    for i, title in ["Fee", "Deposit", "Fee", "Deposit"] {
      visitor = tester("tester{i}")
      given = assign(visitor)
      expect given.script.title == title
      visitor.send(Server.reports.send(given.kiosk_id, [:yes, :yes], ""))
    }
  })
}

test "a report has to be complete, and is only taken once, from its own tester" with scenarios {
  play(() => {
    (office, amina) = (office_with(["Baraka"]), tester("amina"))
    id = assign(amina).kiosk_id
    expect amina.send(Server.reports.send(id, [:yes], "")) fails e
      and e.message == "Answer every question."
    expect amina.send(Server.reports.send(id, [:unsure, :unsure], "")) fails e
      and e.message.contains("hand the assignment back")
    expect amina.send(Server.reports.send(id, [:yes, :no], " ")) fails e
      and e.message.contains("say what happened")

    sending = Server.reports.send(id, [:yes, :unsure], "")
    for other in [office, tester("brian")] {
      expect other.send(sending) fails e and e.kind is :not_found
    }

    amina.send(sending)
    expect amina.send(sending) fails e and e.message == "You've already reported on that kiosk."
  })
}

test "a late report is refused" with scenarios {
  play(() => {
    (_, amina) = (office_with(["Baraka"]), tester("amina"))
    sending = Server.reports.send(assign(amina).kiosk_id, [:yes, :yes], "")
    move_clock(72h)
    expect amina.send(sending) fails e and e.message.contains("has run out")
  })
}

test "a report answers the checklist as it was handed out" with scenarios {
  play(() => {
    (office, amina) = (office_with(["Baraka"]), tester("amina"))
    id = assign(amina).kiosk_id
    reword(office, fee_id(office), ["Polite?"])
    amina.send(Server.reports.send(id, [:yes, :unsure], ""))
    expect amina.send(Server.visits.mine())[0].answers == [
      Answer { question: "Right fee?", verdict: :yes },
      Answer { question: "Poster up?", verdict: :unsure },
    ]
  })
}

// ## Through the page

test "a tester gets an assignment, reports on it and reads it back" with scenarios, test_tabs {
  play(() => {
    (_, tab) = (office_with(["Baraka"]), tester("amina").open_tab("/"))
    tab.click("Get an assignment")
    expect tab.texts(css("h1")) == ["Baraka"] and tab.is_visible("At the stage · Nairobi")
    expect tab.texts(css(".ticket dd")) == ["1001", "4 Mar, 9:00"]

    tab.click("Right fee? No")
    tab.click("Send report")
    expect tab.count(css(".field-error")) == 1
    tab.click("Poster up? Couldn't tell")
    tab.click("Send report")
    expect tab.is_visible("You answered no, so say what happened.")
    tab.type("What happened?", "I was told KSh 50.")
    tab.reload()
    tab.click("Send report")
    expect tab.is_visible("Asante! Your report is in.")

    tab.click("Get an assignment")
    expect tab.has_text(css("body"), "No kiosk that's new to you is free right now.")
    tab.click("My visits")
    expect tab.texts(css(".answers span")) == ["Right fee?", "Poster up?"]
    expect tab.texts(css(".answers b")) == ["No", "Couldn't tell"]
    expect tab.is_visible("1 of 2 failed") and tab.is_visible("I was told KSh 50.")
  })
}

test "an assignment that's handed back is listed, but isn't counted as a report"
    with scenarios, test_tabs {
  play(() => {
    (_, amina) = (office_with(["Baraka", "Neema"]), tester("amina"))
    _ = (visit_next(amina), assign(amina))
    tab = amina.open_tab("/")
    tab.click("I can't do this one")
    tab.click("They know me there")
    tab.click("Hand it back")
    tab.click("My visits")
    expect tab.texts(css(".visit h3")) == ["Neema", "Baraka"]
    expect tab.texts(css(".visit .badge")) == ["Handed back", "Nothing failed"]
    expect tab.is_visible("They know me there") and tab.has_text(css("hgroup"), "sent 1 report.")
  })
}

test "a report is saved once, whatever the network does" with scenarios, test_tabs {
  play(() => {
    (_, amina) = (office_with(["Baraka"]), tester("amina"))
    tab = amina.open_tab("/")
    for target in ["Get an assignment", "Right fee? Yes", "Poster up? Yes"] { tab.click(target) }
    tab.set_network(each(:lost_request(1), :lost_reply(1), :repeat(5s)))
    tab.click("Send report")
    wait(45s)
    expect tab.is_visible("Get an assignment") and not tab.has_text(css("body"), "already")
    expect amina.send(Server.visits.mine()).map(it => it.status) == [:reported]
  })
}
