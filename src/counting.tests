// Compares the tips that State opens with the model. mutations.tests does that through the server,
// which is too slow to try this many steps.
import ./model { Choice, Few, Home, Matter, Model, ModelWeek, Person, weeks_in }
import ./town { nth_monday }

type TableStep =
  | save(Person, Matter, Choice, Few)
  | withdraw(Person, Matter, Choice)
  | move_in(Person, Home)
  | move_out(Person)

fn taps_on(street: Matter) -> Subject { Subject { street, problem: :no_water } }

fn take_table_step(edit db: State, edit model: Model, step: TableStep) {
  now = Moment.epoch()
  match step {
    :save(person, matter, choice, needs) => {
      home = model.homes[person] else return
      weeks = weeks_in(choice).filter(week => model.find(person, matter, week)?.is_open != true)
      for week in weeks {
        model.drop_sealed(person, matter, week)
        model.weeks.push(ModelWeek { person, matter, week, home, needs })
      }

      stay = db.stay_of("{person}")
      tip = Tip { household: home, stay, needs, words: "No water", contact: "", sent_at: now }
      db.save_tip(Resident { id: "{person}" }, taps_on(matter), weeks.map(nth_monday), tip, now)
    }
    :withdraw(person, matter, choice) => {
      for week in weeks_in(choice) { model.drop_sealed(person, matter, week) }
      db.withdraw(Resident { id: "{person}" }, taps_on(matter), weeks_in(choice).map(nth_monday))
    }
    :move_in(person, home) => {
      model.move(person, home)
      db.move_in(["{person}"], home)
    }
    :move_out(person) => {
      model.move(person, none)
      db.move_out("{person}")
    }
  }
}

// A release that didn't number stays saved nothing of a move but the new household.
fn move_unnumbered(edit db: State, edit model: Model, person: Person, home: Home?) {
  model.move(person, home)
  if home is some(id) { db.homes.put("{person}", id) } else { db.homes.remove("{person}") }
}

// Random steps seldom bring enough tips together, so each run begins with some that are sent. Those
// rows, and one move, are as an earlier release would have left them.
test "just the tips that the model opens are open" (
  first: [(Person, Matter, Choice, Few); 6],
  moved: (Person, Home?),
  later: List<TableStep>,
) {
  var db = State {}, model = Model {}
  for person, home in model.homes {
    db.homes.put("{person}", home else panic("everyone starts in one"))
  }

  sent =
    first.map(((person, matter, choice, needs)) => TableStep.save(person, matter, choice, needs))
  for done, step in sent + later {
    if done == sent.size { move_unnumbered(edit db, edit model, moved.0, moved.1) }
    take_table_step(edit db, edit model, step)
    model.open_all()
    expect db.sealed.size() + db.opened.size() == model.weeks.size
    for tip in model.weeks {
      key: TipKey = (TopicKey(taps_on(tip.matter).in_week(nth_monday(tip.week))), "{tip.person}")
      expect db.opened.has(key) == tip.is_open and db.sealed.has(key) != tip.is_open
      saved = db.opened.get(key)?.tip else unsealed(indexed(db.sealed.get(key)))
      expect db.is_counted(key.1, saved) == tip.counts
    }
  }
}

test "a street of 500 households who all ask for the most opens at the 51st, and then one by one" {
  var db = State {}
  now = Moment.epoch()
  for household in 1..=500 {
    db.homes.put("{household}", household)
    tip = Tip { household, needs: 50, words: "No water", contact: "", sent_at: now }
    db.save_tip(Resident { id: "{household}" }, taps_on(0), [nth_monday(0)], tip, now)
    expect db.opened.size() == if household > 50 { household } else { 0 }
  }
}

test "26 weeks of the longest words open together at the 51st household" {
  set_time_limit(2m)
  var db = State {}
  (now, weeks) = (Moment.epoch(), List.filled_by(26, i => nth_monday(i)))
  words = records.Words.of("𝒜".repeat(2_000)) else panic("that's the limit")
  for household in 1..=51 {
    expect db.opened.size() == 0
    db.homes.put("{household}", household)
    tip = Tip { serial: 1, household, needs: 50, words, contact: "", sent_at: now }
    db.save_tip(Resident { id: "{household}" }, taps_on(0), weeks, tip, now)
  }

  testimony = db.testimony(Journalist { id: "rae" }, taps_on(0).in_week(weeks[9]))
  expect testimony.weeks.map(week => week.household_count) == List.filled(26, 51)
  expect testimony.quotes.map(quote => quote.weeks) == List.filled(51, weeks)
}
