// What the scenes set up.
import server/scenarios { TestClient }
import ../share/counties { County }
import ./kiosks
import ./rows/kiosk { KioskDetails }

pub fn kiosk_named(name: Str, number: Int, county: County = :nairobi) -> KioskDetails {
  KioskDetails {
    name,
    agent_number: "{number}",
    county,
    directions: "At the stage",
    owner: "Njeri",
  }
}

// Returns the kiosk's id. Agent numbers count up from 1001.
pub fn add_kiosk(office: TestClient, name: Str, county: County = :nairobi) -> Text {
  number = 1001 + office.send(Server.kiosks.list()).size
  office.send(Server.kiosks.add(kiosk_named(name, number, county), true))
}
