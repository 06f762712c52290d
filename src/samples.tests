// What the scenes set up.
import calls { Seen }
import server/scenarios { TestClient }
import ../share/counties { County }
import ./account { signed_in }
import ./assignments { Assignment }
import ./errands
import ./kiosks
import ./people { invited }
import ./problems
import ./reports
import ./rows/errand { ChecklistItem, Script }
import ./rows/kiosk { KioskDetails }
import ./rows/report { Verdict }
import ./rows/visit { Reason }

pub fn kiosk_named(name: Str, number: Int, county: County = :nairobi) -> KioskDetails {
  KioskDetails {
    name,
    agent_number: "{number}",
    county,
    directions: "At the stage",
    owner: "Njeri",
  }
}

// Returns the kiosk's id. Agent numbers count up from 1001.
pub fn add_kiosk(office: TestClient, name: Str, county: County = :nairobi) -> Text {
  number = 1001 + office.send(Server.kiosks.list()).size
  office.send(Server.kiosks.add(kiosk_named(name, number, county), true))
}

pub fn script_titled(title: Str, questions: [Str] = ["Right fee?", "Poster up?"]) -> Script {
  checklist = List.filled_by(questions.size, i => ChecklistItem { id: i, question: questions[i] })
  Script { title, brief: "Ask what it costs to withdraw KSh 2,500.", checklist }
}

// Returns the errand's id.
pub fn add_errand(office: TestClient, title: Str) -> Text {
  office.send(Server.errands.add(script_titled(title)))
}

// Returns the admin, who has added these kiosks and an errand called Fee.
pub fn office_with(kiosk_names: [Str]) -> TestClient {
  office = signed_in("admin")
  _ = add_errand(office, "Fee")
  for name in kiosk_names { _ = add_kiosk(office, name) }
  office
}

pub fn tester(name: Str) -> TestClient { invited(name).0 }

pub fn assign(visitor: TestClient) -> Assignment {
  visitor.send(Server.assignments.request())
  visitor.send(Server.assignments.current()) else panic("they've just been given one")
}

pub fn is_turned_away(visitor: TestClient) -> Bool {
  visitor.send(Server.assignments.request()) fails e and e.message.starts_with("No kiosk")
}

// Has a tester ask for an assignment and report on it. Returns the kiosk's name.
pub fn visit_next(visitor: TestClient, verdicts: [Verdict] = [:yes, :yes]) -> Text {
  given = assign(visitor)
  visitor.send(Server.reports.send(given.kiosk_id, verdicts, "I was told KSh 50."))
  given.kiosk
}

// The same, but they hand it back.
pub fn hand_back_next(visitor: TestClient, reason: Reason) -> Text {
  given = assign(visitor)
  visitor.send(Server.assignments.hand_back(given.kiosk_id, reason))
  given.kiosk
}

// Like `office_with`, and T1 and T2 have each failed the fee at the first kiosk.
pub fn overcharged_at_first_of(kiosk_names: [Str]) -> TestClient {
  office = office_with(kiosk_names)
  for name in ["t1", "t2"] {
    expect visit_next(tester(name), [:no, :yes]) == kiosk_names[0]
  }

  office
}

// Resolves the confirmed problem that has this question.
pub fn resolve(office: TestClient, question: Str, days: Int, remedy: Str = "Retrained") {
  confirmed = office.send(Server.problems.list(:confirmed, 1)).problems
  listed = confirmed.first_where(it => it.question == question) else panic("it isn't confirmed")
  office.send(Server.problems.resolve(Seen.of(listed.reference), remedy, days))
}
