// The coordinators' table of kiosks.
import fields
import icons { Icon }
import extra/data_table { DataTable }
import ../../src/kiosks { ListedKiosk }
import ./kiosk_forms { NewKioskDialog }
import ./layout { Shell }

data KioskRow { id: Text, name: Text, agent_number: Text, directions: Text, county: Text }

KioskRow is fields.Fields

fn KioskRow.new(kiosk: ListedKiosk) -> KioskRow {
  KioskRow {
    id: kiosk.id,
    name: kiosk.details.name,
    agent_number: kiosk.details.agent_number,
    directions: kiosk.details.directions,
    county: kiosk.details.county.label,
  }
}

view KiosksScreen() at "/kiosks" in Shell {
  live listed = await Server.kiosks.list()
  live columns = [
    data_table.column("name", "Kiosk", also_shows: ["directions"]),
    data_table.column("agent_number", "Agent no."),
    data_table.column("county", "County", filter: true),
  ]
  live table = data_table.table(@listed.map(kiosk => KioskRow(kiosk)), row => row.id, @columns)
  var is_adding = false

  <title>"Kiosks"</title>
  <header>
    <h1>"Kiosks"</h1>
    <button class="primary" on.click={@is_adding = true}>
      <Icon name={icons.plus}/>"Add kiosk"
    </button>
  </header>
  <DataTable table={@table} label="Kiosks" empty="There are no kiosks yet.">
    view cell(row, field) {
      match field {
        "name" => <div class="two-lines">
          <a class="row-link" href="/kiosks/{row.id}">{row.name}</a><small>{row.directions}</small>
        </div>
        else => "{@table.cell_text(row, field)}"
      }
    }
  </DataTable>
  if @is_adding { <NewKioskDialog on.close={@is_adding = false}/> }
}
