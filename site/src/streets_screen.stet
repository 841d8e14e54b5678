// The editor's list of streets.
import icons { Icon }
import ../../src/streets
import ./shell { Shell }

view StreetsScreen() at "/streets" in Shell {
  live all_streets = await Server.streets.list()

  <title>"Streets"</title>
  <header>
    <hgroup>
      <h1>"Streets"</h1>
      <p>"Residents can send tips about the streets that you list here."</p>
    </hgroup>
    <NewStreetForm/>
  </header>
  if @all_streets.is_empty() {
    <div class="empty">
      <Icon name={icons.map}/>
      <h2>"No streets yet"</h2>
      <p>"Add each street that your paper covers."</p>
    </div>
  }
  <div class="streets">
    for street in @all_streets {
      <article class="card street"><h2>{street.name}</h2></article>
    }
  </div>
}

view NewStreetForm() {
  <form
    class="row"
    key={1}
    on.submit={
      _ = await Server.streets.add(form)
      form.reset()
    }
  >
    <div><input name="name" aria-label="New street" placeholder="Street name" required/></div>
    <button class="primary">"Add street"</button>
  </form>
}
