// The dialog in which the editor says which household a resident belongs to.
import calls { Seen }
import text_search
import widgets/combobox { Combobox }
import widgets/dialog
import ../../share/spelling
import ../../src/households { AddressFields, Answer, Household, Housemate, Placement }
import ../../src/people { Person }
import ../../src/streets { Street }

pub view HouseholdDialog(
  person: Person,
  everyone: [Person],
  all_streets: [Street],
  known: [Household],
  on.close,
) {
  live decision = calls.deciding_on(Placement {
    resident_id: person.id,
    household: person.household,
    stated_address: person.stated_address,
  })

  live housemates = everyone.filter(other => {
    other.id != person.id and other.household is not none and other.household == person.household
  })

  live decision_on_housemates = calls.deciding_on(
    @housemates
      .map(it => Housemate { resident_id: it.id, stated_address: it.stated_address })
      .sorted_by(it => it.resident_id)
  )

  var answers: List<Answer> = []
  var street: Int? = starting_address(person, known)?.street
  var house: Text = starting_address(person, known)?.house else ""
  live on_street = known.filter(household => household.address.street == @street)
  live suggested = @on_street.filter(it => text_search.contains(it.address.house, @house))
  live house_key = spelling.key(@house)
  live is_new = @street is not none
    and not @house.is_blank()
    and not @on_street.any(it => spelling.key(it.address.house) == @house_key)

  fn record(address: AddressFields) {
    seen_housemates = if is_home(person, known, address.street, address.house) {
      // allow(unchecked-edit): nobody moves, so a change to their housemates needn't stop this
      Seen<List<Housemate>>.of([])
    } else {
      @decision_on_housemates.seen
    }

    await Server.households.record(@decision.seen, address, seen_housemates, @answers)
    on.close()
  }

  task drop_removed_street {
    run while @street is some(id) and not all_streets.any(it => it.id == id)

    @street = none
  }

  <dialog.Dialog class="household" aria-label="Household" on.close={on.close()}>
    // allow(unchecked-edit): `record` passes the decisions
    <form on.submit={await record(form)}>
      <h2>"Where does {person.name} live?"</h2>
      if person.stated_text is some(stated) { <p>"They say that they live at {stated}."</p> }
      if person.home is some(home) {
        <p class="alert warning">
          "They're recorded at {home}. If you change that, any tips that they sent from there stop counting, and putting them back won't undo that."
        </p>
      }
      <label>
        "Street"
        <select name="street" value={edit @street} required>
          <option value="">"Choose a street"</option>
          for choice in all_streets { <option value={choice.id}>{choice.name}</option> }
        </select>
        if all_streets.is_empty() { <small>"List a street first, under Streets."</small> }
      </label>
      <div class="stack house">
        // The suggestions can cover the warning that's below the field.
        <div class="row">
          <label for="house">"House number"</label>
          if @is_new { <span class="badge warning end">"New household"</span> }
        </div>
        <Combobox
          id="house"
          name="house"
          required
          text={@house}
          options={@suggested}
          no_options=""
          on.input={@house = value}
          on.pick={@house = value.address.house}
        >
          view row(household) { "{household.address.house} · {residents_text(household)}" }
        </Combobox>
        <small class="muted">
          "Everyone at one address is one household, and counts once. Give each apartment its own."
        </small>
      </div>
      if not @housemates.is_empty() and not is_home(person, known, @street, @house) {
        <WhoMovesToo housemates={@housemates} answers={edit @answers}/>
      }
      if @is_new {
        <NewHousehold house={@house} on_street={@on_street} on.pick={await record(value)}/>
      }
      <footer>
        <button class="primary">"Record household"</button>
        <button type="button" on.click={on.close()}>"Cancel"</button>
        if person.home is not none {
          <button
            type="button"
            class="ghost end"
            on.click={
              await Server.households.take_out(@decision.seen)
              on.close()
            }
          >
            "Moved away"
          </button>
        }
      </footer>
    </form>
  </dialog.Dialog>
}

// The server says if an answer is missing. `required` wouldn't cover "Record here", and would hide
// the news that the housemates have changed.
view WhoMovesToo(housemates: [Person], edit answers: List<Answer>) {
  <fieldset name="answers" class="housemates">
    <legend>"Do their housemates move too?"</legend>
    <ul class="list">
      for housemate in housemates {
        <li>
          <div>
            <strong>{housemate.name}</strong>
            <small>{housemate.email}</small>
            if housemate.stated_text is some(stated) {
              <small class="stated">"Says that they live at {stated}"</small>
            }
          </div>
          <div class="stack choices">
            for moves in [true, false] key moves {
              answer = Answer { resident_id: housemate.id, moves }
              <label>
                <input
                  type="radio"
                  name="moves-{housemate.id}"
                  aria-label="{housemate.name} {if moves { "moves too" } else { "stays" }}"
                  checked={@answers.has(answer)}
                  on.change={
                    @answers =
                      @answers.filter(it => it.resident_id != answer.resident_id) + [answer]
                  }
                />
                if moves { "Moves too" } else { "Stays" }
              </label>
            }
          </div>
        </li>
      }
    </ul>
    <small class="muted">
      "Those who move are recorded there too, which clears any address that they gave and stops their tips counting. Those who stay count as another household."
    </small>
  </fieldset>
}

// One home that's recorded under two addresses would count twice.
view NewHousehold(house: Str, on_street: [Household], on.pick: AddressFields) {
  live typed = spelling.numbers(house)
  live similar = on_street.filter(household => {
    spelling.numbers(household.address.house).any(number => @typed.has(number))
  })

  <p class="alert warning" role="status">
    "This will be a new household."
    if not @similar.is_empty() {
      " If it's the same home as one of these, record them there instead."
    }
  </p>
  if not @similar.is_empty() {
    <ul class="list similar">
      for household in @similar {
        <li>
          <div>
            <strong>{household.address.house}</strong><small>{residents_text(household)}</small>
          </div>
          <button
            type="button"
            class="small"
            aria-label="Record here: {household.address.house}"
            on.click={await on.pick(household.address)}
          >
            "Record here"
          </button>
        </li>
      }
    </ul>
  }
}

// Whether that's where they're already recorded.
fn is_home(person: Person, known: [Household], street: Int?, house: Str) -> Bool {
  home = known.first_where(household => household.id == person.household)?.address else return false
  home.street == street and spelling.key(home.house) == spelling.key(house)
}

fn starting_address(person: Person, known: [Household]) -> AddressFields? {
  if person.stated_address is some(stated) { return stated }
  known.first_where(household => household.id == person.household)?.address
}

pub fn residents_text(household: Household) -> Text {
  if household.residents.is_empty() { "Nobody now" } else { household.residents.join(", ") }
}
