import server/scenarios { move_clock, wait }
import ./main { play }
import ./samples {
  add_errand, add_kiosk, assign, is_turned_away, office_with, script_titled, tester, visit_next,
}
import ./errands
import ./visits

test "a kiosk that's never been checked goes first, and then the longest unchecked" with scenarios {
  play(() => {
    (office, amina, brian) = (office_with(["Baraka", "Neema"]), tester("amina"), tester("brian"))

    // Baraka is handed out first, but reported on last.
    slow = assign(amina)
    expect visit_next(brian) == "Neema"
    wait(1h)
    amina.send(Server.reports.send(slow.kiosk_id, [:yes, :yes], ""))
    _ = add_kiosk(office, "Pwani")

    chebet = tester("chebet")
    for name in ["Pwani", "Neema", "Baraka"] { expect visit_next(chebet) == name }
    expect is_turned_away(chebet)
  })
}

test "a kiosk gets the errand that it has gone longest without" with scenarios {
  play(() => {
    (office, amina) = (office_with(["Baraka", "Neema"]), tester("amina"))
    _ = add_errand(office, "Deposit")
    for _ in 0..2 { _ = visit_next(amina) }

    // Each errand has run once, so only Baraka's own history can pick Deposit.
    given = assign(tester("brian"))
    expect given.kiosk == "Baraka" and given.script.title == "Deposit"
  })
}

test "a report has to be complete, and is only taken once, from its own tester" with scenarios {
  play(() => {
    (office, amina) = (office_with(["Baraka"]), tester("amina"))
    id = assign(amina).kiosk_id
    expect amina.send(Server.reports.send(id, [:yes], "")) fails e
      and e.message == "Answer every question."
    expect amina.send(Server.reports.send(id, [:unsure, :unsure], "")) fails e
      and e.message.contains("hand the assignment back")
    expect amina.send(Server.reports.send(id, [:yes, :no], " ")) fails e
      and e.message.contains("say what happened")

    sending = Server.reports.send(id, [:yes, :unsure], "")
    for other in [office, tester("brian")] {
      expect other.send(sending) fails e and e.kind is :not_found
    }

    amina.send(sending)
    expect amina.send(sending) fails e and e.message == "You've already reported on that kiosk."
  })
}

test "a late report is refused" with scenarios {
  play(() => {
    (_, amina) = (office_with(["Baraka"]), tester("amina"))
    sending = Server.reports.send(assign(amina).kiosk_id, [:yes, :yes], "")
    move_clock(72h)
    expect amina.send(sending) fails e and e.message.contains("has run out")
  })
}

test "a report answers the checklist as it was handed out" with scenarios {
  play(() => {
    (office, amina) = (office_with(["Baraka"]), tester("amina"))
    id = assign(amina).kiosk_id
    rewording = calls.Edit.of(script_titled("Fee"), script_titled("Fee", ["Polite?"]))
    _ = office.send(Server.errands.update(office.send(Server.errands.list())[0].id, rewording))
    amina.send(Server.reports.send(id, [:yes, :unsure], ""))
    expect amina.send(Server.visits.mine())[0].answers == [
      Answer { question: "Right fee?", verdict: :yes },
      Answer { question: "Poster up?", verdict: :unsure },
    ]
  })
}
