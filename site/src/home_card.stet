// Where a resident stands with the editor's record, and the form in which they give their address.
import icons { Icon }
import ../../src/home { Home }
import ../../src/streets { Street }
import ./layout { Field }

pub view HomeCard(mine: Home, all_streets: [Street]) {
  var is_changing = false
  live is_new = mine.recorded is none and mine.stated is none

  <aside class="card stack home" aria-label="Your household">
    <h2 class="row"><Icon name={icons.house}/>"Where you live"</h2>
    if mine.recorded is some(recorded) {
      <p>
        "Your household is "
        <strong>{recorded}</strong>
        ". It counts once, however many of you write."
      </p>
    } else {
      <p>"Each household counts once, so the editor records yours before you can send a tip."</p>
    }
    if mine.stated is some(stated) {
      <p class="alert">"The editor has yet to confirm that you live at {stated}."</p>
    }
    if @is_new or @is_changing {
      <AddressForm
        all_streets={all_streets}
        may_cancel={not @is_new}
        on.close={@is_changing = false}
      />
    } else {
      <button class="link" on.click={@is_changing = true}>
        if mine.stated is none { "I've moved" } else { "Change that address" }
      </button>
    }
  </aside>
}

view AddressForm(all_streets: [Street], may_cancel: Bool, on.close) {
  <form
    on.submit={
      await Server.home.state_address(form)
      on.close()
    }
  >
    <label>
      "Your street"
      <select name="street" required>
        <option value="">"Choose a street"</option>
        for street in all_streets { <option value={street.id}>{street.name}</option> }
      </select>
    </label>
    <Field label="House number" name="house" placeholder="12, or 12 Apt 3" required/>
    <small class="muted">"If your street isn't here, ask the paper to list it."</small>
    <footer>
      <button class="primary">"Tell the editor"</button>
      if may_cancel {
        <button type="button" on.click={on.close()}>"Cancel"</button>
      }
    </footer>
  </form>
}
