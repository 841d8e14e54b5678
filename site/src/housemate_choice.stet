// How the editor says who moves with a resident.
import calls { Seen }
import ../../share/spelling
import ../../src/households { AddressFields, Answer, Housemate }
import ../../src/people { Person }

// `home` is where the person is recorded now.
pub helper asking_about_housemates(person: Person, everyone: [Person], home: AddressFields?) {
  pub live people = everyone.filter(other => {
    other.id != person.id and other.household is not none and other.household == person.household
  })

  live decision = calls.deciding_on(
    @people
      .map(it => Housemate { resident_id: it.id, stated_address: it.stated_address })
      .sorted_by(it => it.resident_id)
  )

  // They're only shown and asked about for an address other than the person's own.
  pub fn are_shown_for(street: Int?, house: Str) -> Bool {
    own = home else return true
    own.street != street or spelling.key(own.house) != spelling.key(house)
  }

  // The server is told just who was shown. If that was nobody, a change to the housemates stops
  // nothing, and a save that turns out to be a move after all is refused.
  pub fn seen_for(address: AddressFields) -> Seen<List<Housemate>> {
    if are_shown_for(address.street, address.house) { return @decision.seen }

    // allow(unchecked-edit): no refresh can change a list that wasn't shown
    Seen<List<Housemate>>.of([])
  }
}

// The server says if an answer is missing. `required` wouldn't cover "Record here", and would hide
// the news that the housemates have changed.
pub view WhoMovesToo(housemates: [Person], edit answers: List<Answer>) {
  <fieldset name="answers" class="housemates">
    <legend>"Do their housemates move too?"</legend>
    <ul class="list">
      for housemate in housemates {
        <li>
          <div>
            <strong>{housemate.name}</strong>
            <small>{housemate.email}</small>
            if housemate.stated_text is some(stated) {
              <small class="stated">"Says that they live at {stated}"</small>
            }
          </div>
          <div class="stack choices">
            for moves in [true, false] key moves {
              answer = Answer { resident_id: housemate.id, moves }
              <label>
                <input
                  type="radio"
                  name="moves-{housemate.id}"
                  aria-label="{housemate.name} {if moves { "moves too" } else { "stays" }}"
                  checked={@answers.has(answer)}
                  on.change={
                    @answers =
                      @answers.filter(it => it.resident_id != answer.resident_id) + [answer]
                  }
                />
                if moves { "Moves too" } else { "Stays" }
              </label>
            }
          </div>
        </li>
      }
    </ul>
    <small class="muted">
      "Those who move are recorded there too, which clears any address that they gave and stops their tips counting. Those who stay count as another household."
    </small>
  </fieldset>
}
