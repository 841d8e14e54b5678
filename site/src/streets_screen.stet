// The editor's list of streets.
import icons { Icon }
import ../../src/households { Household }
import ../../src/streets { Named, Street }
import ./shell { Shell }
import ./street_dialogs { AddressEditor, RemovalDialog, StreetEditor }
import ./topic_views { residents_text }

view StreetsScreen() at "/streets" in Shell {
  live all_streets = await Server.streets.list()
  live known = await Server.households.list()

  // The dialogs belong to the screen. A card's would close without saying why if another editor
  // removed its street.
  var editing: Street? = none
  var correcting: Household? = none
  var removing: Named? = none

  <title>"Streets"</title>
  <header>
    <hgroup>
      <h1>"Streets"</h1>
      <p>"Residents can send tips about these streets. Record their households under People."</p>
    </hgroup>
    <NewStreetForm/>
  </header>
  if @all_streets.is_empty() {
    <div class="empty">
      <Icon name={icons.map}/>
      <h2>"No streets yet"</h2>
      <p>"Add each street that your paper covers."</p>
    </div>
  }
  <div class="streets">
    for street in @all_streets {
      <StreetCard
        street={street}
        homes={@known.filter(it => it.address.street == street.id)}
        on.edit={@editing = street}
        on.remove={@removing = Named { id: street.id, name: street.name }}
        on.correct={@correcting = value}
      />
    }
  </div>
  if @editing is some(first_seen) {
    street = @all_streets.first_where(it => it.id == first_seen.id) else first_seen
    <StreetEditor key={street.id} street={street} on.close={@editing = none}/>
  }
  if @correcting is some(first_seen) {
    household = @known.first_where(it => it.id == first_seen.id) else first_seen
    <AddressEditor key={household.id} household={household} on.close={@correcting = none}/>
  }
  if @removing is some(street) {
    <RemovalDialog street={street} on.close={@removing = none}/>
  }
}

view StreetCard(street: Street, homes: [Household], on.edit, on.remove, on.correct: Household) {
  <article class="card stack street">
    <header class="row">
      <h2>{street.name}</h2>
      <div class="row end street-actions">
        <button class="ghost small" aria-label="Edit {street.name}" on.click={on.edit()}>
          "Edit"
        </button>
        <button class="ghost small" aria-label="Remove {street.name}" on.click={on.remove()}>
          "Remove"
        </button>
      </div>
    </header>
    <div class="row">
      <span class="muted tally">
        {homes.count(home => not home.residents.is_empty()).with_noun("household", "households")}
      </span>
      if street.is_closed { <span class="badge">"Closed to new tips"</span> }
    </div>
    <ul class="list">
      for household in homes {
        <HouseholdRow household={household} street={street} on.correct={on.correct(household)}/>
      }
    </ul>
  </article>
}

view HouseholdRow(household: Household, street: Street, on.correct) {
  <li>
    <div>"{household.address.house} {street.name}" <small>{residents_text(household)}</small></div>
    <button
      class="ghost icon small"
      aria-label="Correct {household.address.house} {street.name}"
      on.click={on.correct()}
    >
      <Icon name={icons.pencil}/>
    </button>
  </li>
}

view NewStreetForm() {
  <form
    class="row"
    key={1}
    on.submit={
      _ = await Server.streets.add(form)
      form.reset()
    }
  >
    <div><input name="name" aria-label="New street" placeholder="Street name" required/></div>
    <button class="primary">"Add street"</button>
  </form>
}
