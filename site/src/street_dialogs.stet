// The dialogs of the Streets screen.
import calls { Seen }
import editing { Draft }
import widgets/dialog
import widgets/toasts
import ../../src/households { Household }
import ../../src/streets { Details, Named, Street }
import ./layout { DialogButtons, Field }

pub view StreetEditor(street: Street, on.close) {
  var draft = Draft.of(Details { name: street.name, is_closed: street.is_closed })

  <dialog.Dialog aria-label="Edit the street" on.close={on.close()}>
    <form
      edits={edit @draft}
      key={street.id}
      on.submit={
        await Server.streets.update(street.id, form)
        on.close()
      }
    >
      <h2>"Edit {street.name}"</h2>
      <Field label="Name" value={edit @draft.name} required/>
      <p class="muted">
        "Only correct its spelling, since tips that were sent follow the new name."
      </p>
      <label><input type="checkbox" checked={edit @draft.is_closed}/> "Closed to new tips"</label>
      <DialogButtons accept="Save" on.cancel={on.close()}/>
    </form>
  </dialog.Dialog>
}

// `dialog.confirm` would close by itself if the street went meanwhile, and not say that it had.
pub view RemovalDialog(street: Named, on.close) {
  <dialog.AlertDialog aria-label="Remove the street" on.close={on.close()}>
    <form
      on.submit={
        // allow(unchecked-edit): this is a copy from when the dialog opened, so no refresh changes it
        await Server.streets.remove(Seen.of(street))
        toasts.show("{street.name} has been removed.")
        on.close()
      }
    >
      <h2>"Remove {street.name}?"</h2>
      <p>"Any empty households on it go too. This can't be undone."</p>
      <footer>
        <button class="danger">"Remove it"</button>
        <button type="button" autofocus on.click={on.close()}>"Cancel"</button>
      </footer>
    </form>
  </dialog.AlertDialog>
}

pub view AddressEditor(household: Household, on.close) {
  var draft = Draft.of(household.address)

  <dialog.Dialog aria-label="Correct the address" on.close={on.close()}>
    <form
      edits={edit @draft}
      key={household.id}
      on.submit={
        await Server.households.correct(household.id, form)
        on.close()
      }
    >
      <h2>"Correct the address"</h2>
      <Field label="House number" value={edit @draft.house} required/>
      <p class="muted">
        "It stays the same household. If someone has moved, change that under People."
      </p>
      <DialogButtons accept="Save" on.cancel={on.close()}/>
    </form>
  </dialog.Dialog>
}
