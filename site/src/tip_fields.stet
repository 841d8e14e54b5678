// The fields for the parts of a tip that its writer can change.
import editing { Draft }
import ../../share/limits { max_needed }
import ../../src/tips { Details }
import ./topic_views { Houses, other_households }

pub view TipFields(edit details: Draft<Details>) {
  <div>
    <label>
      "In your own words"
      <textarea
        value={edit @details.words}
        required
        placeholder="When did it start? How has it affected you?"
      ></textarea>
    </label>
    <small>
      "Reporters get these words once any of the weeks opens. Leave out anything that would give you away."
    </small>
  </div>
  <div>
    <label>
      "How a reporter can reach you (optional)"
      <input value={edit @details.contact}/>
    </label>
    <small>"Leave this blank, and reporters won't be told your name or your address."</small>
  </div>
  <div class="threshold stack">
    <div>
      <label>
        "How many other households must agree?"
        <input type="number" min="1" max={max_needed} value={edit @details.needs} required/>
      </label>
    </div>
    if @details.needs.value() is some(needs) {
      <Houses others={needs} filled={0}/>
      <p class="promise">
        "Your tip opens only alongside " <strong>{other_households(needs)}</strong> "."
      </p>
    }
    <small>
      "Each week is judged alone, and opens right away if enough have already written. An open week can't be taken back."
    </small>
  </div>
}
