// The editor's list of streets.
import icons { Icon }
import ../../src/households { Household }
import ../../src/streets { Street }
import ./household_dialog { residents_text }
import ./shell { Shell }
import ./street_dialogs { AddressEditor, StreetEditor }

view StreetsScreen() at "/streets" in Shell {
  live all_streets = await Server.streets.list()
  live known = await Server.households.list()

  <title>"Streets"</title>
  <header>
    <hgroup>
      <h1>"Streets"</h1>
      <p>"Residents can send tips about these streets. Record their households under People."</p>
    </hgroup>
    <NewStreetForm/>
  </header>
  if @all_streets.is_empty() {
    <div class="empty">
      <Icon name={icons.map}/>
      <h2>"No streets yet"</h2>
      <p>"Add each street that your paper covers."</p>
    </div>
  }
  <div class="streets">
    for street in @all_streets {
      <StreetCard street={street} homes={@known.filter(it => it.address.street == street.id)}/>
    }
  </div>
}

view StreetCard(street: Street, homes: [Household]) {
  var is_editing = false

  <article class="card stack street">
    <header class="row">
      <h2>{street.name}</h2>
      if street.is_closed { <span class="badge">"Closed to new tips"</span> }
      <button class="ghost small end" aria-label="Edit {street.name}" on.click={@is_editing = true}>
        "Edit"
      </button>
    </header>
    <p class="muted tally">
      {homes.count(home => not home.residents.is_empty()).with_noun("household", "households")}
    </p>
    <ul class="list">
      for household in homes { <HouseholdRow household={household} street={street}/> }
    </ul>
    if @is_editing {
      <StreetEditor street={street} on.close={@is_editing = false}/>
    }
  </article>
}

view HouseholdRow(household: Household, street: Street) {
  var is_editing = false

  <li>
    <div>"{household.address.house} {street.name}" <small>{residents_text(household)}</small></div>
    <button
      class="ghost icon small"
      aria-label="Correct {household.address.house} {street.name}"
      on.click={@is_editing = true}
    >
      <Icon name={icons.pencil}/>
    </button>
    if @is_editing {
      <AddressEditor household={household} on.close={@is_editing = false}/>
    }
  </li>
}

view NewStreetForm() {
  <form
    class="row"
    key={1}
    on.submit={
      _ = await Server.streets.add(form)
      form.reset()
    }
  >
    <div><input name="name" aria-label="New street" placeholder="Street name" required/></div>
    <button class="primary">"Add street"</button>
  </form>
}
