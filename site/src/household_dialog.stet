// The dialog in which the editor says which household a resident belongs to.
import calls
import widgets/dialog
import ../../src/households { AddressFields, Answer, Household, Placement }
import ../../src/people { Person }
import ../../src/streets { Street }
import ./address_choice { AddressChoice, is_new_household, NewHousehold }
import ./housemate_choice { asking_about_housemates, WhoMovesToo }

pub view HouseholdDialog(
  person: Person,
  everyone: [Person],
  all_streets: [Street],
  known: [Household],
  on.close,
) {
  live decision = calls.deciding_on(Placement {
    resident_id: person.id,
    household: person.household,
    stated_address: person.stated_address,
  })

  live home = known.first_where(household => household.id == person.household)?.address
  live housemates = asking_about_housemates(person, everyone, @home)
  var answers: List<Answer> = []

  // The fields start at any address that they've given, or else at their home.
  var street: Int? = person.stated_address?.street else @home?.street
  var house: Text = person.stated_address?.house else @home?.house else ""
  live on_street = known.filter(household => household.address.street == @street)
  live is_new = is_new_household(@street, @house, @on_street)

  fn record(address: AddressFields) {
    await Server.households.record(@decision.seen, address, @housemates.seen_for(address), @answers)
    on.close()
  }

  fn take_out() {
    await Server.households.take_out(@decision.seen)
    on.close()
  }

  <dialog.Dialog class="household" aria-label="Household" on.close={on.close()}>
    // allow(unchecked-edit): `record` passes the decisions
    <form on.submit={await record(form)}>
      <h2>"Where does {person.name} live?"</h2>
      if person.stated_text is some(stated) { <p>"They say that they live at {stated}."</p> }
      if person.home is some(recorded) {
        <p class="alert warning">
          "They're recorded at {recorded}. If you change that, any tips that they sent from there stop counting, and putting them back won't undo that."
        </p>
      }
      <AddressChoice
        street={edit @street}
        house={edit @house}
        all_streets={all_streets}
        on_street={@on_street}
        is_new={@is_new}
      />
      if not @housemates.people.is_empty() and @housemates.are_shown_for(@street, @house) {
        <WhoMovesToo housemates={@housemates.people} answers={edit @answers}/>
      }
      if @is_new {
        <NewHousehold house={@house} on_street={@on_street} on.pick={await record(value)}/>
      }
      <footer>
        <button class="primary">"Record household"</button>
        <button type="button" on.click={on.close()}>"Cancel"</button>
        if person.home is not none {
          <button type="button" class="ghost end" on.click={await take_out()}>"Moved away"</button>
        }
      </footer>
    </form>
  </dialog.Dialog>
}
