// The editor's list of accounts. For anyone else the query is refused, and they get the error page.
import fields
import icons { Icon }
import extra/data_table
import extra/data_table { DataTable }
import ../../src/people { Person }
import ./household_dialog { HouseholdDialog }
import ./person_menu { InviteDialog, PersonMenu, role_label }
import ./shell { Shell }
import ./waiting_list { WaitingList }
import ../../src/streets
import ../../src/households

// What the table sorts, searches and filters by.
data Row { name: Text, email: Text, role: Text, home: Text, standing: Text, person: Person }
Row is fields.Fields

fn Row.new(person: Person) -> Row {
  Row {
    name: person.name,
    email: person.email,
    role: role_label(person.role),
    home: person.home else "",
    standing: standing(person),
    person,
  }
}

fn standing(person: Person) -> Str {
  if person.is_disabled { return "Disabled" }
  if person.is_invited { return "Invited" }
  is_waiting = person.home is none or person.stated_address is not none
  if person.role is :resident and is_waiting { "Needs a household" } else { "Active" }
}

view PeopleScreen() at "/people" in Shell {
  live everyone = await Server.people.list()
  live all_streets = await Server.streets.list()
  live known = await Server.households.list()
  live columns = [
    data_table.column("name", "Name", also_shows: ["email"]),
    data_table.column("role", "Role", filter: true, cell_class: "role"),
    data_table.column("home", "Household"),
    data_table.column("standing", "Standing", filter: true, cell_class: "standing"),
    data_table.actions_column("Actions"),
  ]
  live rows = @everyone.map(person => Row(person))
  live table = data_table.table(@rows, row => row.person.id, @columns, default_sort: "name")
  var is_inviting = false
  var placing_id: Text? = none

  <title>"People"</title>
  <header>
    <hgroup>
      <h1>"People"</h1>
      <p>"A resident can send tips once you've recorded their household."</p>
    </hgroup>
    <button class="primary" on.click={@is_inviting = true}>
      <Icon name={icons.user_plus}/>
      "Invite someone"
    </button>
  </header>
  <WaitingList everyone={@everyone} on.place={@placing_id = value}/>
  <DataTable table={@table} label="People">
    view cell(row, field) {
      match field {
        "name" => <div class="person"><strong>{row.name}</strong><small>{row.email}</small></div>
        "home" => <HomeCell person={row.person} on.place={@placing_id = row.person.id}/>
        "standing" => <Standing row={row}/>
        "actions" => if row.person.may_change { <PersonMenu person={row.person}/> }
        else => "{@table.cell_text(row, field)}"
      }
    }
  </DataTable>
  if @is_inviting { <InviteDialog on.close={@is_inviting = false}/> }
  if @everyone.first_where(it => it.id == @placing_id) is some(person) {
    <HouseholdDialog
      key={person.id}
      person={person}
      everyone={@everyone}
      all_streets={@all_streets}
      known={@known}
      on.close={@placing_id = none}
    />
  }
}

view HomeCell(person: Person, on.place) {
  if person.home is some(home) {
    <button class="link" aria-label="Change {person.name}'s household" on.click={on.place()}>
      {home}
    </button>
  } else if person.role is :resident and not person.is_disabled {
    <button class="small" aria-label="Record {person.name}'s household" on.click={on.place()}>
      "Record household"
    </button>
  }
}

view Standing(row: Row) {
  <span
    class="status"
    class.success={row.standing == "Active"}
    class.warning={row.standing == "Needs a household"}
  >
    {row.standing}
  </span>
}
