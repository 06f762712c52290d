// The coordinators' table of accounts.
import avatar { Avatar }
import fields
import icons { Icon }
import extra/data_table { DataTable }
import ../../src/account
import ../../src/people { Person }
import ./layout { Shell }
import ./people_forms { InviteDialog, PersonMenu, role_label }

data PersonRow { id: Text, name: Text, email: Text, role: Text, status: Text, counties: Text }

PersonRow is fields.Fields

fn PersonRow.new(person: Person) -> PersonRow {
  PersonRow {
    id: person.id,
    name: person.name,
    email: person.email,
    role: role_label(person.role),
    counties: reach(person),
    status: if person.is_disabled {
      "Disabled"
    } else if person.is_invited {
      "Invited"
    } else {
      "Active"
    },
  }
}

fn reach(person: Person) -> Text {
  if person.role is not :tester { return "" }
  if person.counties.is_empty() {
    "Anywhere"
  } else {
    person.counties.map(it => Text(it.label)).join(", ")
  }
}

view PeopleScreen() at "/people" in Shell {
  live everyone = await Server.people.list()
  live me = await Server.account.me()
  live columns = [
    data_table.column("name", "Name", also_shows: ["email"]),
    data_table.column("role", "Role", filter: true),
    data_table.column("status", "Status", filter: true),
    data_table.column("counties", "Counties", cell_class: "wrap"),
    data_table.actions_column("Actions"),
  ]
  live table = data_table.table(
    @everyone.map(it => PersonRow(it)),
    row => row.id,
    @columns,
    default_sort: "name",
  )
  var is_inviting = false

  <title>"People"</title>
  <header>
    <hgroup>
      <h1>"People"</h1>
      <p>"A tester visits each kiosk only once, so keep inviting new faces."</p>
    </hgroup>
    <button class="primary" on.click={@is_inviting = true}>
      <Icon name={icons.user_plus}/>"Invite someone"
    </button>
  </header>
  <DataTable table={@table} label="People">
    view cell(row, field) {
      match field {
        "name" => <div class="person">
          <Avatar name={row.name}/>
          <div class="two-lines"><span>{row.name}</span><small>{row.email}</small></div>
        </div>
        "actions" => if @everyone.first_where(it => it.id == row.id) is some(person)
            and person.may_change {
          <PersonMenu person={person} is_admin={@me.role is :admin}/>
        }
        else => "{@table.cell_text(row, field)}"
      }
    }
  </DataTable>
  if @is_inviting {
    <InviteDialog is_admin={@me.role is :admin} on.close={@is_inviting = false}/>
  }
}
