// The form in which a resident writes a tip.
import editing { Draft }
import icons { Icon }
import router
import time
import widgets/toasts
import ../../share/topics { Problem }
import ../../src/home
import ../../src/streets { Street }
import ../../src/tips { Details }
import ./home_card { HomeCard }
import ./shell { Shell }
import ./tip_fields { TipFields }
import ./today
import ./topic_views { ProblemIcon }
import ./week_choice { WeekChoice }

view NewTipScreen() at "/new-tip" in Shell {
  live my_home = await Server.home.mine()
  live all_streets = await Server.streets.list()

  // The day on which its writer first entered anything.
  var begun_on: time.Date? = none

  // What's typed is nowhere else, so a form that's begun stays even if they lose their household.
  live shows_form = @my_home.recorded is not none or @begun_on is not none

  // A form starts over when this changes. So an untouched one moves to the new week on Monday, and
  // one that's begun has to keep its own.
  live usual_week = (@begun_on else today.date).monday()

  <title>"Send a tip"</title>
  <div class="stack page">
    <hgroup>
      <h1>"Send a tip"</h1>
      <p>
        "Each week stays sealed until enough other households report the same problem, street and week."
      </p>
    </hgroup>
    if @my_home.recorded is none {
      <HomeCard mine={@my_home} all_streets={@all_streets}/>
    }
    if @shows_form {
      <NewTipForm
        offered={@all_streets.filter(street => not street.is_closed)}
        own_street={@my_home.street}
        usual_week={@usual_week}
        on.input={@begun_on = @begun_on else today.date}
      />
    }
  </div>
}

// Households share devices, so nothing that's entered here is stored on this one.
// `data-never-store` says that to the page, and `autocomplete` to the browser.
view NewTipForm(offered: [Street], own_street: Int?, usual_week: time.Date, on.input) {
  var draft = Draft<Details>.blank().preset((edit new) => {
    new.needs.set(2)
    new.weeks.set([usual_week])
  })

  // With that key, Back doesn't put last week's words in a form that has this week chosen.
  <form
    class="card"
    data-never-store=""
    autocomplete="off"
    edits={edit @draft}
    key={usual_week}
    on.input={on.input()}
    on.submit={
      await Server.tips.send(form)
      toasts.show("Your tip has been sent.", kind: :success)
      router.push("/tips")
    }
  >
    <ProblemChoice/>
    <StreetChoice offered={offered} own_street={own_street}/>
    <WeekChoice chosen={edit @draft.weeks}/>
    <TipFields details={edit @draft}/>
    <footer>
      <button class="primary"><Icon name={icons.lock}/>"Seal and send"</button>
      <button type="button" on.click={router.push("/tips")}>"Cancel"</button>
    </footer>
  </form>
}

view ProblemChoice() {
  <fieldset name="problem">
    <legend>"What went wrong?"</legend>
    <div class="problems">
      for problem in Problem.all key problem {
        <label>
          <input type="radio" name="problem" value={problem} required/>
          <ProblemIcon problem={problem}/>
          {problem.label}
        </label>
      }
    </div>
  </fieldset>
}

view StreetChoice(offered: [Street], own_street: Int?) {
  // If this followed the editor's record, a move would switch the street of a half-written tip.
  var usual =
    offered.first_where(street => street.id == own_street).map(street => "{street.id}") else ""

  <div>
    <label>
      "On which street?"
      <select name="street" value={@usual} required>
        <option value="">"Choose a street"</option>
        for street in offered { <option value={street.id}>{street.name}</option> }
      </select>
    </label>
  </div>
}
