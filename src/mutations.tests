// Takes generated steps through the real exports, in turn or at once. The model says which should
// be accepted, and what every resident and the newsroom should then see.
import calls { Edit, Seen }
import time
import server/scenarios { Call, kill, start, TestClient }
import ../share/topics { Subject }
import ./account { signed_in }
import ./following { Stage }
import ./households { Answer }
import ./incidents
import ./main { play }
import ./model {
  all_weeks, Choice, everyone, Few, Home, Matter, Model, ModelWeek, Person, Week, weeks_in,
}
import ./people { invited }
import ./records { House, Words }
import ./tips { Details, Sent, TipId }
import ./town {
  Delay, feb_15, feb_22, mar_1, mill_lane, race, recording, set_up_town, taking_out, weeks_that_are,
}

with scenarios

// Of someone's tips on a matter, the one that has their earliest week or their latest.
type Which = earliest | latest

// Each bit says whether that person moves too, if the editor is asked.
type Company = Int where 0 <= it <= 31

fn moves_too(company: Company, person: Person) -> Bool { (company >> person) & 1 == 1 }

// A change that has no number keeps the tip's words, number and contact.
type Step =
  | send(Matter, Choice, Few)
  | change(Matter, Which, Choice, Few?)
  | withdraw(Matter, Which)
  | record(Home, Company)
  | take_out
  | set_hired(Bool)
  | set_disabled(Bool)

fn Step.is_editors(self) -> Bool {
  self is not :send(_, _, _) | :change(_, _, _, _) | :withdraw(_, _)
}

// All that's shown about one matter: each person's own tips, and the incidents, earliest first.
data Screens { own: List<List<OwnTip>>, incidents: List<Incident> }
data OwnTip { details: Details, weeks: List<OwnWeek> }
data OwnWeek { stage: Stage, has_incident: Bool, support: Int? }
data Incident { household_counts: List<(time.Date, Int)>, quotes: List<(Text, List<time.Date>)> }

// Housemates spell their address differently.
fn house_at(home: Home, person: Int) -> House {
  House.of(if person < 3 { "{home}a" } else { " {home} A" }) else panic("that's a house")
}

fn subject_for(matter: Matter) -> Subject {
  Subject { street: mill_lane, problem: if matter == 0 { :no_water } else { :sewage } }
}

fn monday_of(week: Week) -> time.Date { [feb_15, feb_22, mar_1][week] }

// The words differ by writer, matter and number, so any that are swapped or out of date show.
fn details_for(person: Person, matter: Matter, weeks: [Week], needs: Few) -> Details {
  words = Words.of("{person} on {matter} needs {needs}") else panic("those are words")
  Details { words, needs, contact: "{person}/{needs}", weeks: weeks.map(monday_of) }
}

// ## What should happen

type Expected {
  model: Model = Model {},
  sent_count: Int = 0,
  is_hired: [Bool; 5] = [false; 5],
  is_disabled: [Bool; 5] = [false; 5],
}

fn Expected.is_resident(self, person: Person) -> Bool {
  not @is_hired[person] and not @is_disabled[person]
}

// The weeks of one of their tips, or none if they have no tip.
fn Expected.tip_of(self, person: Person, matter: Matter, which: Which) -> List<ModelWeek> {
  own = all_weeks.filter_map(week => @model.find(person, matter, week))
  label = (if which is :earliest { own.first() } else { own.last() })?.tip
  own.filter(it => it.tip == label)
}

fn open_count(tip: [ModelWeek]) -> Int { tip.count(it => it.is_open) }

// Saves these weeks in place of `tip`, which is empty for a new one. Returns whether it may.
fn Expected.save(
  edit self,
  person: Person,
  matter: Matter,
  tip: [ModelWeek],
  weeks: [Week],
  needs: Few,
) -> Bool {
  home = @model.homes[person] else return false
  label = tip.first()?.tip else @sent_count
  is_taken = weeks.any(week => @model.find(person, matter, week) is some(it) and it.tip != label)
  alters_open = tip.any(it => it.is_open and (it.needs != needs or not weeks.has(it.week)))
  if weeks.is_empty() or is_taken or alters_open { return false }

  @sent_count += 1
  for each in tip { @model.drop_sealed(person, matter, each.week) }
  for week in weeks {
    if @model.find(person, matter, week) is not none { continue }
    @model.weeks.push(ModelWeek { tip: label, person, matter, week, home, needs })
  }

  true
}

// Returns whether the step is accepted. It's taken from a screen that shows `seen`.
fn Expected.take_step(edit self, person: Person, step: Step, seen: Expected) -> Bool {
  has_moved = @model.homes[person] != seen.model.homes[person]
  match step {
    :send(matter, choice, needs) => if not @save(person, matter, [], weeks_in(choice), needs) {
      return false
    }
    :change(matter, which, choice, needs) => {
      tip = @tip_of(person, matter, which)
      if tip.is_empty() or open_count(tip) > open_count(seen.tip_of(person, matter, which)) {
        return false
      }

      if not @save(person, matter, tip, weeks_in(choice), needs else tip[0].needs) { return false }
    }
    :withdraw(matter, which) => {
      tip = @tip_of(person, matter, which)
      if not @is_resident(person) or open_count(tip) == tip.size { return false }
      if open_count(tip) > open_count(seen.tip_of(person, matter, which)) { return false }
      for each in tip { @model.drop_sealed(person, matter, each.week) }
    }
    :record(home, company) => {
      if not @is_resident(person) or has_moved { return false }
      if @model.homes[person] != home {
        housemates = @model.housemates(person)
        if housemates != seen.model.housemates(person) { return false }
        for other in housemates {
          if moves_too(company, other) { @model.move(other, home) }
        }
      }

      @model.move(person, home)
    }
    :take_out => {
      if has_moved { return false }
      @model.move(person, none)
    }
    :set_hired(is_hired) => @is_hired[person] = is_hired
    :set_disabled(is_disabled) => @is_disabled[person] = is_disabled
  }

  if not @is_resident(person) { @model.move(person, none) }
  @model.open_all()
  true
}

fn Expected.screens(self, matter: Matter) -> Screens {
  all = @model.weeks.filter(it => it.matter == matter).sorted_by(it => it.week)
  open = all.filter(it => it.is_open)
  own = everyone.map(person => {
    shown = all.filter(it => it.person == person and @is_resident(person))
    shown.group_by(it => it.tip).values().map(tip => own_tip(tip, open))
  })

  runs = all_weeks.split_where(week => not open.any(it => it.week == week))
  Screens { own, incidents: runs.filter(run => run.size > 0).map(run => incident(run, open)) }
}

fn homes_in(week: Week, open: [ModelWeek]) -> List<Int> {
  [0, 1, 2, 3].filter(home => open.any(it => it.week == week and it.home == home))
}

fn details_of(tip: [ModelWeek]) -> Details {
  details_for(tip[0].person, tip[0].matter, tip.map(it => it.week), tip[0].needs)
}

// An open week is shown all of its company, and a sealed one only whether any tip is open.
fn own_tip(tip: [ModelWeek], open: [ModelWeek]) -> OwnTip {
  weeks = tip.map(own => {
    homes = homes_in(own.week, open)
    waiting: Stage = if own.counts { :sealed } else { :on_hold }
    OwnWeek {
      stage: if own.is_open { :open } else { waiting },
      has_incident: not homes.is_empty(),
      support: if own.is_open { homes.count(home => home != own.home) } else { none },
    }
  })

  OwnTip { details: details_of(tip), weeks }
}

fn incident(run: [Week], open: [ModelWeek]) -> Incident {
  tips = open.filter(it => run.has(it.week)).group_by(it => it.tip).values()
  Incident {
    household_counts: run.map(week => (monday_of(week), homes_in(week, open).size)),
    quotes: tips.map(tip => details_of(tip)).map(it => (Text(it.words), it.weeks)).sorted(),
  }
}

// ## What the server does

data Neighbor { client: TestClient, id: Text }
type Town { editor: TestClient, people: List<Neighbor> = [], expected: Expected = Expected {} }

fn Town.new() -> Town {
  var town = Town { editor: set_up_town() }
  for person, home in (Model {}).homes {
    (client, id) = invited("p{person}")
    town.editor.send(recording(id, mill_lane, house_at(home else panic("all have one"), person)))
    town.people.push(Neighbor { client, id })
  }

  town
}

fn Town.shown_tips(self, person: Person, matter: Matter) -> List<following.OwnTip> {
  shown = @people[person].client.send(Server.following.mine()) catch e {
    expect e.kind is :forbidden | :signed_out
    return []
  }

  shown
    .filter(tip => tip.sent.id.subject == subject_for(matter))
    .sorted_by(tip => tip.weeks[0].week)
}

fn Town.screens(self, matter: Matter) -> Screens {
  own = everyone.map(person => @shown_tips(person, matter).map(tip => {
    expect tip.weeks.map(it => it.week) == tip.sent.details.weeks
    weeks = tip.weeks.map(it => {
      OwnWeek { stage: it.stage, has_incident: it.has_incident, support: it.opening?.support }
    })

    OwnTip { details: tip.sent.details, weeks }
  }))

  listed =
    @editor.send(Server.incidents.list()).filter(it => it.topic.subject() == subject_for(matter))
  Screens { own, incidents: listed.sorted_by(it => it.topic.week).map(it => @incident(it)) }
}

fn Town.incident(self, listed: incidents.Summary) -> Incident {
  last_week = listed.topic.subject().in_week(listed.weeks[listed.weeks.size - 1].week)
  shown = @editor.send(Server.incidents.one(last_week))
  expect shown.summary == listed and listed.tip_count == shown.quotes.size
  Incident {
    household_counts: listed.weeks.map(it => (it.week, it.household_count)),
    quotes: shown.quotes.map(quote => (quote.words, quote.weeks)).sorted(),
  }
}

// This doesn't go by the model, which could share a leak with the server.
fn Town.shown_to_all_but(
  self,
  moved: [Person],
) -> (List<following.OwnTip>, List<incidents.Summary>) {
  others = everyone.filter(other => not moved.has(other))
  own = others.flat_map(other => @shown_tips(other, 0) + @shown_tips(other, 1))
  (own, @editor.send(Server.incidents.list()))
}

// The tip and its open weeks as its writer would find them on their screen, or a made-up one if it
// isn't there.
fn Town.seen(self, person: Person, matter: Matter, which: Which) -> (Sent, List<time.Date>) {
  shown = @shown_tips(person, matter)
  tip = if which is :earliest {
    shown.first()
  } else {
    shown.max_by(it => it.sent.details.weeks.max() else mar_1)
  }

  if tip is some(found) { return (found.sent, weeks_that_are(found, :open)) }
  id = TipId { subject: subject_for(matter), serial: 1 }
  (Sent { id, details: details_for(person, matter, [0], 1), sent_at: Moment.epoch() }, [])
}

fn Town.call_for(self, person: Person, step: Step) -> Call {
  Neighbor { client, id } = @people[person]

  // in the order that `new` adds them
  household = @expected.model.homes[person].map(home => home + 1)
  match step {
    :send(matter, choice, needs) => {
      details = details_for(person, matter, weeks_in(choice), needs)
      client.new_call(Server.tips.send(details, subject_for(matter)))
    }
    :change(matter, which, choice, needs) => {
      (sent, open) = @seen(person, matter, which)
      number = needs else Few.of(sent.details.needs) else panic("only steps set it")
      edited = Edit.of(sent.details, details_for(person, matter, weeks_in(choice), number))
      client.new_call(Server.tips.change(sent.id, open, edited))
    }
    :withdraw(matter, which) => {
      (sent, open) = @seen(person, matter, which)
      client.new_call(Server.tips.withdraw(Seen.of(sent), open))
    }
    :record(home, company) => {
      answers = @expected.model.housemates(person)
        .map(other => Answer { resident_id: @people[other].id, moves: moves_too(company, other) })
      @editor.new_call(
        recording(id, mill_lane, house_at(home, person), seen: household, answers: answers)
      )
    }
    :take_out => @editor.new_call(taking_out(id, seen: household))
    :set_hired(is_hired) =>
      @editor.new_call(Server.people.set_role(id, if is_hired { :reporter } else { :resident }))
    :set_disabled(is_disabled) => @editor.new_call(Server.people.set_disabled(id, is_disabled))
  }
}

fn is_accepted(status: Int) -> Bool {
  expect status < 500
  status == 200
}

// Disabling someone signs them out.
fn Town.sign_back_in(edit self, person: Person, step: Step) {
  if step is :set_disabled(false) { @people[person].client = signed_in("p{person}") }
}

fn Town.take_steps(edit self, steps: [(Person, Step)]) {
  for (person, step) in steps {
    moved = [person] + @expected.model.housemates(person)
      .filter(other => step is :record(_, company) and moves_too(company, other))
    watched = if step.is_editors() { some(@shown_to_all_but(moved)) } else { none }
    seen = copy @expected
    status = @call_for(person, step).send().status()
    expect is_accepted(status) == @expected.take_step(person, step, seen)
    if watched is some(shown) { expect @shown_to_all_but(moved) == shown }
    @sign_back_in(person, step)
    expect [@screens(0), @screens(1)] == [@expected.screens(0), @expected.screens(1)]
  }
}

// Random steps seldom bring enough tips together, so each run begins with some on one matter.
fn town_after(first: [(Person, Choice, Few)]) -> Town {
  var town = Town()
  town.take_steps(first.map(((person, choice, needs)) => (person, Step.send(0, choice, needs))))
  town
}

// ## In turn

type Steps = List<(Person, Step)> where it.size <= 12

test "the server agrees with the model" (
  first: [(Person, Choice, Few); 5],
  early: Steps,
  late: Steps,
) {
  set_time_limit(5m)
  play(() => {
    var town = town_after(first)
    town.take_steps(early)
    kill()
    start([])
    town.take_steps(late)
  })
}

test "someone who is hired or disabled backs nobody, until they save their tip again" {
  (leaves, returns): (Step, Step) =
    each((:set_hired(true), :set_hired(false)), (:set_disabled(true), :set_disabled(false)))
  needs: Few = each(1, 2)
  play(() => {
    var town = town_after([(0, 0b011, 1), (1, 0b001, needs)])
    town.take_steps([
      (0, leaves),
      (2, :send(0, 0b011, 2)),
      (0, :withdraw(0, :latest)),
      (0, :record(0, 0)),
      (0, returns),
      (0, :record(3, 0)),
      (0, :record(0, 0)),
      (0, :change(0, :latest, 0b011, 1)),
    ])
  })
}

// ## At once

data Racer { person: Person, step: Step, delay: Delay }

// Whether the racers, taken in some order, would get these answers and leave these screens.
fn has_order(seen: Expected, from: Expected, racers: [(Racer, Bool)], screens: [Screens]) -> Bool {
  if racers.is_empty() { return screens == [from.screens(0), from.screens(1)] }
  for i, (racer, was_accepted) in racers {
    var next = copy from
    fits = next.take_step(racer.person, racer.step, seen) == was_accepted
    if fits and has_order(seen, next, racers[..i] + racers[i + 1..], screens) { return true }
  }

  false
}

fn Town.take_at_once(edit self, racers: [Racer]) {
  calls = racers.map(racer => @call_for(racer.person, racer.step))
  statuses = race(calls, racers.map(racer => racer.delay))
  answers = List.filled_by(racers.size, i => (copy racers[i], is_accepted(statuses[i])))
  for racer in racers { @sign_back_in(racer.person, racer.step) }
  expect has_order(@expected, @expected, answers, [@screens(0), @screens(1)])
}

test "calls that are made at once act as if they came one at a time" (
  first: [(Person, Choice, Few); 3],
  drawn: [Racer; 5],
) {
  set_time_limit(5m)

  // A second call by one person, or by the editor about them, would come from a screen that's out
  // of date. Other tests have those refused.
  var racers = List<Racer>()
  for racer in drawn {
    is_second = racers.any(
      it => it.person == racer.person and it.step.is_editors() == racer.step.is_editors()
    )
    if not is_second { racers.push(racer) }
  }

  play(() => {
    var town = town_after(first)
    town.take_at_once(racers)
  })
}

// The race that matters most, which drawn steps seldom hit.
test "the tip that would open another races each way of taking that one back" (
  delays: [Delay; 2],
  has_two_weeks: Bool,
) {
  set_time_limit(5m)
  first: Choice = if has_two_weeks { 0b011 } else { 0b001 }
  step: Step = each(
    :withdraw(0, :latest),
    :change(0, :latest, 0b011, 3),
    :change(0, :latest, 0b110, none),
    :take_out,
    :record(2, 0),
    :set_hired(true),
    :set_disabled(true),
  )
  play(() => {
    var town = town_after([(0, first, 1)])
    town.take_at_once([
      Racer { person: 0, step, delay: delays[0] },
      Racer { person: 1, step: :send(0, 0b001, 1), delay: delays[1] },
    ])
  })
}
