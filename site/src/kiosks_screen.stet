// The coordinators' table of kiosks.
import fields
import icons { Icon }
import extra/data_table { DataTable, FilterOption }
import ../../src/coverage { ListedKiosk, Progress }
import ../../src/kiosks
import ./kiosk_forms { NewKioskDialog, PasteKiosksDialog }
import ./kiosk_parts { LastChecked, ProgressBadge }
import ./layout { Shell }

data KioskRow {
  id: Text,
  name: Text,
  agent_number: Text,
  directions: Text,
  county: Text,
  progress: Progress,
  last_checked: Moment?,
  problems: Int,
  new_faces: Int,
}

KioskRow is fields.Fields

fn KioskRow.new(kiosk: ListedKiosk) -> KioskRow {
  KioskRow {
    id: kiosk.id,
    name: kiosk.details.name,
    agent_number: kiosk.details.agent_number,
    directions: kiosk.details.directions,
    county: kiosk.details.county.label,
    progress: kiosk.progress,
    last_checked: kiosk.last_checked,
    problems: kiosk.confirmed_problems,
    new_faces: kiosk.new_faces,
  }
}

view KiosksScreen() at "/kiosks" in Shell {
  live listed = await Server.kiosks.list()
  live columns = [
    data_table.column("name", "Kiosk", also_shows: ["directions"]),
    data_table.column("agent_number", "Agent no."),
    data_table.column("county", "County", filter: true),
    data_table.column("progress", "Status", options: Progress.all.map(it => FilterOption {
      value: it.name,
      label: it.label,
    })),
    data_table.column("last_checked", "Last checked"),
    data_table.column("problems", "Problems"),
    data_table.column("new_faces", "New faces left"),
  ]
  live table = data_table.table(@listed.map(kiosk => KioskRow(kiosk)), row => row.id, @columns)
  var is_adding = false
  var is_pasting = false

  <title>"Kiosks"</title>
  <header>
    <h1>"Kiosks"</h1>
    <div class="row">
      <button on.click={@is_pasting = true}>
        <Icon name={icons.clipboard_paste}/>"Paste a list"
      </button>
      <button class="primary" on.click={@is_adding = true}>
        <Icon name={icons.plus}/>"Add kiosk"
      </button>
    </div>
  </header>
  <DataTable table={@table} label="Kiosks" empty="There are no kiosks yet.">
    view cell(row, field) {
      match field {
        "name" => <div class="two-lines">
          <a class="row-link" href="/kiosks/{row.id}">{row.name}</a><small>{row.directions}</small>
        </div>
        "progress" => <ProgressBadge progress={row.progress}/>
        "last_checked" => <LastChecked at={row.last_checked}/>
        "problems" if row.problems > 0 => <b class="danger">"{row.problems}"</b>
        "new_faces" if row.new_faces == 0 => <b class="warning">"0"</b>
        else => "{@table.cell_text(row, field)}"
      }
    }
  </DataTable>
  if @is_pasting { <PasteKiosksDialog on.close={@is_pasting = false}/> }
  if @is_adding { <NewKioskDialog on.close={@is_adding = false}/> }
}
