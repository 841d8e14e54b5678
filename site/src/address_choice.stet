// How the editor enters a household's address, and is steered to one that's already recorded.
import text_search
import widgets/combobox { Combobox }
import ../../share/spelling
import ../../src/households { AddressFields, Household }
import ../../src/streets { Street }
import ./topic_views { residents_text }

// Whether that's a whole address, which none of the street's households has.
pub fn is_new_household(street: Int?, house: Str, on_street: [Household]) -> Bool {
  if street is none or house.is_blank() { return false }
  typed = spelling.key(house)
  not on_street.any(it => spelling.key(it.address.house) == typed)
}

pub view AddressChoice(
  edit street: Int?,
  edit house: Text,
  all_streets: [Street],
  on_street: [Household],
  is_new: Bool,
) {
  live suggested = on_street.filter(it => text_search.contains(it.address.house, @house))

  task drop_removed_street {
    run while @street is some(id) and not all_streets.any(it => it.id == id)

    @street = none
  }

  <label>
    "Street"
    <select name="street" value={edit @street} required>
      <option value="">"Choose a street"</option>
      for choice in all_streets { <option value={choice.id}>{choice.name}</option> }
    </select>
    if all_streets.is_empty() { <small>"List a street first, under Streets."</small> }
  </label>
  <div class="stack house">
    // The suggestions can cover the warning that's below the field.
    <div class="row">
      <label for="house">"House number"</label>
      if is_new { <span class="badge warning end">"New household"</span> }
    </div>
    <Combobox
      id="house"
      name="house"
      required
      text={@house}
      options={@suggested}
      no_options=""
      on.input={@house = value}
      on.pick={@house = value.address.house}
    >
      view row(household) { "{household.address.house} · {residents_text(household)}" }
    </Combobox>
    <small class="muted">
      "Everyone at one address is one household, and counts once. Give each apartment its own."
    </small>
  </div>
}

// One home that's recorded under two addresses would count twice.
pub view NewHousehold(house: Str, on_street: [Household], on.pick: AddressFields) {
  live typed = spelling.numbers(house)
  live similar = on_street.filter(household => {
    spelling.numbers(household.address.house).any(number => @typed.has(number))
  })

  <p class="alert warning" role="status">
    "This will be a new household."
    if not @similar.is_empty() {
      " If it's the same home as one of these, record them there instead."
    }
  </p>
  if not @similar.is_empty() {
    <ul class="list similar">
      for household in @similar {
        <li>
          <div>
            <strong>{household.address.house}</strong><small>{residents_text(household)}</small>
          </div>
          <button
            type="button"
            class="small"
            aria-label="Record here: {household.address.house}"
            on.click={await on.pick(household.address)}
          >
            "Record here"
          </button>
        </li>
      }
    </ul>
  }
}
