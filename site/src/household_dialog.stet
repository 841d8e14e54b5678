// The dialog in which the editor says which household a resident belongs to.
import calls
import text_search
import widgets/combobox { Combobox }
import widgets/dialog
import ../../share/spelling
import ../../src/households { Address, Household, Placement }
import ../../src/people { Person }
import ../../src/streets { Street }

pub view HouseholdDialog(person: Person, all_streets: [Street], known: [Household], on.close) {
  live decision = calls.deciding_on(Placement {
    resident_id: person.id,
    household: person.household,
    stated_address: person.stated_address,
  })

  var street: Int? = starting_address(person, known)?.street
  var house: Text = starting_address(person, known)?.house else ""
  live on_street = known.filter(household => household.address.street == @street)
  live suggested = @on_street.filter(it => text_search.contains(it.address.house, @house))
  live house_key = spelling.key(@house)
  live is_new = @street is not none
    and not @house.is_blank()
    and not @on_street.any(it => spelling.key(it.address.house) == @house_key)

  task drop_removed_street {
    run while @street is some(id) and not all_streets.any(it => it.id == id)

    @street = none
  }

  <dialog.Dialog class="household" aria-label="Household" on.close={on.close()}>
    <form
      on.submit={
        await Server.households.record(@decision.seen, form)
        on.close()
      }
    >
      <h2>"Where does {person.name} live?"</h2>
      if person.stated_text is some(stated) { <p>"They say that they live at {stated}."</p> }
      if person.home is some(home) {
        <p class="alert warning">
          "They're recorded at {home}. If you change that, any tips that they sent from there stop counting, and putting them back won't undo that."
        </p>
      }
      <label>
        "Street"
        <select name="street" value={edit @street} required>
          <option value="">"Choose a street"</option>
          for choice in all_streets { <option value={choice.id}>{choice.name}</option> }
        </select>
        if all_streets.is_empty() { <small>"List a street first, under Streets."</small> }
      </label>
      <div class="stack house">
        // The suggestions can cover the warning that's below the field.
        <div class="row">
          <label for="house">"House number"</label>
          if @is_new { <span class="badge warning end">"New household"</span> }
        </div>
        <Combobox
          id="house"
          name="house"
          required
          text={@house}
          options={@suggested}
          no_options=""
          on.input={@house = value}
          on.pick={@house = value.address.house}
        >
          view row(household) { "{household.address.house} · {residents_text(household)}" }
        </Combobox>
        <small class="muted">
          "Everyone at one address is one household, and counts once. Give each apartment its own."
        </small>
      </div>
      if @is_new {
        <NewHousehold
          house={@house}
          on_street={@on_street}
          on.pick={
            await Server.households.record(@decision.seen, value)
            on.close()
          }
        />
      }
      <footer>
        <button class="primary">"Record household"</button>
        <button type="button" on.click={on.close()}>"Cancel"</button>
        if person.home is not none {
          <button
            type="button"
            class="ghost end"
            on.click={
              await Server.households.take_out(@decision.seen)
              on.close()
            }
          >
            "Moved away"
          </button>
        }
      </footer>
    </form>
  </dialog.Dialog>
}

// One home that's recorded under two addresses would count twice.
view NewHousehold(house: Str, on_street: [Household], on.pick: Address) {
  live typed = spelling.numbers(house)
  live similar = on_street.filter(household => {
    spelling.numbers(household.address.house).any(number => @typed.has(number))
  })

  <p class="alert warning" role="status">
    "This will be a new household."
    if not @similar.is_empty() {
      " If it's the same home as one of these, record them there instead."
    }
  </p>
  if not @similar.is_empty() {
    <ul class="list similar">
      for household in @similar {
        <li>
          <div>
            <strong>{household.address.house}</strong><small>{residents_text(household)}</small>
          </div>
          <button
            type="button"
            class="small"
            aria-label="Record here: {household.address.house}"
            on.click={await on.pick(household.address)}
          >
            "Record here"
          </button>
        </li>
      }
    </ul>
  }
}

fn starting_address(person: Person, known: [Household]) -> Address? {
  if person.stated_address is some(stated) { return stated }
  known.first_where(household => household.id == person.household)?.address
}

pub fn residents_text(household: Household) -> Text {
  if household.residents.is_empty() { "Nobody now" } else { household.residents.join(", ") }
}
