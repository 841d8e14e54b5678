// The addresses that residents have given, for the editor to record or decline.
import calls
import ../../src/households
import ../../src/people { Person }

pub view WaitingList(everyone: [Person], on.place: Text) {
  live waiting = everyone.filter(person => person.stated_address is not none)

  if not @waiting.is_empty() {
    <div class="card stack waiting">
      <h2>"Addresses to confirm"</h2>
      <ul class="list">
        for person in @waiting {
          <WaitingRow person={person} on.place={on.place(person.id)}/>
        }
      </ul>
    </div>
  }
}

view WaitingRow(person: Person, on.place) {
  live decision = calls.deciding_on(person.stated_address)

  <li>
    <div>"{person.name} says {person.stated_text else ""}" <small>{person.email}</small></div>
    <button class="small" aria-label="Review {person.name}'s address" on.click={on.place()}>
      "Review"
    </button>
    <button
      class="ghost small"
      aria-label="Decline {person.name}'s address"
      on.click={await Server.households.decline(person.id, @decision.seen)}
    >
      "Decline"
    </button>
  </li>
}
