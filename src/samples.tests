// What the scenes set up.
import server/scenarios { TestClient }
import ../share/counties { County }
import ./errands
import ./kiosks
import ./rows/errand { ChecklistItem, Script }
import ./rows/kiosk { KioskDetails }

pub fn kiosk_named(name: Str, number: Int, county: County = :nairobi) -> KioskDetails {
  KioskDetails {
    name,
    agent_number: "{number}",
    county,
    directions: "At the stage",
    owner: "Njeri",
  }
}

// Returns the kiosk's id. Agent numbers count up from 1001.
pub fn add_kiosk(office: TestClient, name: Str, county: County = :nairobi) -> Text {
  number = 1001 + office.send(Server.kiosks.list()).size
  office.send(Server.kiosks.add(kiosk_named(name, number, county), true))
}

pub fn script_titled(title: Str, questions: [Str] = ["Right fee?", "Poster up?"]) -> Script {
  checklist = List.filled_by(questions.size, i => ChecklistItem { id: i, question: questions[i] })
  Script { title, brief: "Ask what it costs to withdraw KSh 2,500.", checklist }
}

// Returns the errand's id.
pub fn add_errand(office: TestClient, title: Str) -> Text {
  office.send(Server.errands.add(script_titled(title)))
}
