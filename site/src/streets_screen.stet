// The editor's list of streets.
import icons { Icon }
import ../../src/streets { Street }
import ./shell { Shell }
import ./street_dialogs { StreetEditor }

view StreetsScreen() at "/streets" in Shell {
  live all_streets = await Server.streets.list()

  <title>"Streets"</title>
  <header>
    <hgroup>
      <h1>"Streets"</h1>
      <p>"Residents can send tips about the streets that you list here."</p>
    </hgroup>
    <NewStreetForm/>
  </header>
  if @all_streets.is_empty() {
    <div class="empty">
      <Icon name={icons.map}/>
      <h2>"No streets yet"</h2>
      <p>"Add each street that your paper covers."</p>
    </div>
  }
  <div class="streets">
    for street in @all_streets {
      <StreetCard street={street}/>
    }
  </div>
}

view StreetCard(street: Street) {
  var is_editing = false

  <article class="card street">
    <header class="row">
      <h2>{street.name}</h2>
      if street.is_closed { <span class="badge">"Closed to new tips"</span> }
      <button class="ghost small end" aria-label="Edit {street.name}" on.click={@is_editing = true}>
        "Edit"
      </button>
    </header>
    if @is_editing {
      <StreetEditor street={street} on.close={@is_editing = false}/>
    }
  </article>
}

view NewStreetForm() {
  <form
    class="row"
    key={1}
    on.submit={
      _ = await Server.streets.add(form)
      form.reset()
    }
  >
    <div><input name="name" aria-label="New street" placeholder="Street name" required/></div>
    <button class="primary">"Add street"</button>
  </form>
}
