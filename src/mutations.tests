// Takes generated steps through the real exports, in turn or at once. The model says which should
// be accepted, and what every resident and the newsroom should then see.
import calls { Edit, Seen }
import tasks
import server/scenarios { Call, kill, start, TestClient, wait }
import ../share/topics { Topic }
import ./account { signed_in }
import ./following { Stage }
import ./households { Placement, recording }
import ./incidents
import ./main { play }
import ./model { Few, Home, Model, ModelWeek, Person, Matter }
import ./people { invited }
import ./records { House, Words }
import ./tips { Details, Sent, TipId }
import ./town { dry_taps, mar_1, mill_lane, set_up_town }

with scenarios

type Step =
  | send(Matter, Few)
  | change(Matter, Few)
  | withdraw(Matter)
  | record(Home)
  | take_out
  | set_hired(Bool)
  | set_disabled(Bool)

fn Step.is_editors(self) -> Bool { self is not :send(_, _) | :change(_, _) | :withdraw(_) }

// All that's shown about one topic: each person's own tip, and the incident's words.
data Screens { own: List<OwnTip?>, words: List<Text>, household_count: Int }
data OwnTip { details: Details, stage: Stage, has_incident: Bool, support: Int? }

// Housemates spell their address differently.
fn house_at(home: Home, person: Int) -> House {
  House.of(if person < 3 { "{home}a" } else { " {home} A" }) else panic("that's a house")
}

fn topic_for(matter: Matter) -> Topic {
  Topic { ..dry_taps(), problem: if matter == 0 { :no_water } else { :sewage } }
}

// The words differ by writer, topic and number, so any that are swapped or out of date show.
fn details_for(person: Person, matter: Matter, needs: Few) -> Details {
  words = Words.of("{person} on {matter} needs {needs}") else panic("those are words")
  Details { words, needs, contact: "{person}/{needs}", weeks: [mar_1] }
}

// ## What should happen

type Expected {
  model: Model = Model {},
  is_hired: [Bool; 5] = [false; 5],
  is_disabled: [Bool; 5] = [false; 5],
}

fn Expected.is_resident(self, person: Person) -> Bool {
  not @is_hired[person] and not @is_disabled[person]
}

fn Expected.tip_of(self, person: Person, matter: Matter) -> ModelWeek? {
  copy @model.weeks.first_where(tip => tip.person == person and tip.matter == matter)
}

// Returns whether the step is accepted.
fn Expected.take_step(edit self, person: Person, step: Step) -> Bool {
  match step {
    :send(matter, needs) | :change(matter, needs) => {
      home = @model.homes[person] else return false
      wanted: Bool? = if step is :send(_, _) { none } else { false }
      if @tip_of(person, matter)?.is_open != wanted { return false }
      @model.drop_sealed(person, matter, 0)
      @model.weeks.push(ModelWeek { person, matter, week: 0, home, needs })
    }
    :withdraw(matter) => {
      if not @is_resident(person) or @tip_of(person, matter)?.is_open != false { return false }
      @model.drop_sealed(person, matter, 0)
    }
    :record(home) => {
      if not @is_resident(person) { return false }
      @model.move(person, home)
    }
    :take_out => @model.move(person, none)
    :set_hired(is_hired) => @is_hired[person] = is_hired
    :set_disabled(is_disabled) => @is_disabled[person] = is_disabled
  }

  if not @is_resident(person) { @model.move(person, none) }
  @model.open_all()
  true
}

fn Expected.screens(self, matter: Matter) -> Screens {
  open = @model.weeks.filter(tip => tip.is_open and tip.matter == matter)
  Screens {
    own: everyone.map(person => @own_tip(person, matter, open)),
    words: open.map(tip => Text(details_for(tip.person, matter, tip.needs).words)).sorted(),
    household_count: [0, 1, 2, 3].count(home => open.any(tip => tip.home == home)),
  }
}

const everyone: [Person] = [0, 1, 2, 3, 4]

// An open tip is shown all of its company, and a sealed one only whether any tip is open.
fn Expected.own_tip(self, person: Person, matter: Matter, open: [ModelWeek]) -> OwnTip? {
  if not @is_resident(person) { return none }
  tip = try @tip_of(person, matter)
  company = [0, 1, 2, 3].count(home => home != tip.home and open.any(it => it.home == home))
  waiting: Stage = if tip.counts { :sealed } else { :on_hold }
  OwnTip {
    details: details_for(person, matter, tip.needs),
    stage: if tip.is_open { :open } else { waiting },
    has_incident: not open.is_empty(),
    support: if tip.is_open { company } else { none },
  }
}

// ## What the server does

data Neighbor { client: TestClient, id: Text }
type Town { editor: TestClient, people: List<Neighbor> = [], expected: Expected = Expected {} }

fn Town.new() -> Town {
  var town = Town { editor: set_up_town() }
  for person, home in (Model {}).homes {
    (client, id) = invited("p{person}")
    town.editor.send(recording(id, mill_lane, house_at(home else panic("all have one"), person)))
    town.people.push(Neighbor { client, id })
  }

  town
}

fn Town.shown_tip(self, person: Person, matter: Matter) -> following.OwnTip? {
  shown = @people[person].client.send(Server.following.mine()) catch e {
    expect e.kind is :forbidden | :signed_out
    return none
  }

  copy shown.first_where(tip => tip.sent.id.subject == topic_for(matter).subject())
}

fn Town.screens(self, matter: Matter) -> Screens {
  own = everyone.map(person => @shown_tip(person, matter).map(tip => {
    OwnTip {
      details: tip.sent.details,
      stage: tip.weeks[0].stage,
      has_incident: tip.weeks[0].has_incident,
      support: tip.weeks[0].opening?.support,
    }
  }))

  listed = @editor.send(Server.incidents.list()).filter(it => it.topic == topic_for(matter))
  if listed.is_empty() { return Screens { own, words: [], household_count: 0 } }
  incident = @editor.send(Server.incidents.one(topic_for(matter)))
  expect listed == [incident.summary] and incident.summary.tip_count == incident.quotes.size
  words = incident.quotes.map(quote => quote.words).sorted()
  Screens { own, words, household_count: incident.summary.weeks[0].household_count }
}

// This doesn't go by the model, which could share a leak with the server.
fn Town.shown_to_all_but(
  self,
  person: Person,
) -> (List<following.OwnTip?>, List<incidents.Summary>) {
  others = everyone.filter(other => other != person)
  own = others.flat_map(other => [@shown_tip(other, 0), @shown_tip(other, 1)])
  (own, @editor.send(Server.incidents.list()))
}

// The tip as its writer would find it on their screen, or a made-up one if it isn't there.
fn Town.sent(self, person: Person, matter: Matter) -> Sent {
  @shown_tip(person, matter)?.sent else Sent {
    id: TipId { subject: topic_for(matter).subject(), serial: 0 },
    details: details_for(person, matter, 1),
    sent_at: Moment.epoch(),
  }
}

fn Town.call_for(self, person: Person, step: Step) -> Call {
  Neighbor { client, id } = @people[person]

  // in the order that `new` adds them
  household = @expected.model.homes[person].map(home => home + 1)
  match step {
    :send(matter, needs) => client.new_call(
      Server.tips.send(details_for(person, matter, needs), topic_for(matter).subject())
    )
    :change(matter, needs) => {
      edited = Edit.of(@sent(person, matter).details, details_for(person, matter, needs))
      client.new_call(Server.tips.change(@sent(person, matter).id, [], edited))
    }
    :withdraw(matter) => client.new_call(Server.tips.withdraw(Seen.of(@sent(person, matter)), []))
    :record(home) =>
      @editor.new_call(recording(id, mill_lane, house_at(home, person), seen: household))
    :take_out => @editor.new_call(Server.households.take_out(Seen.of(Placement {
      resident_id: id,
      household,
    })))
    :set_hired(is_hired) =>
      @editor.new_call(Server.people.set_role(id, if is_hired { :reporter } else { :resident }))
    :set_disabled(is_disabled) => @editor.new_call(Server.people.set_disabled(id, is_disabled))
  }
}

fn is_accepted(call: Call) -> Bool {
  status = call.send().status()
  expect status < 500
  status == 200
}

// Disabling someone signs them out.
fn Town.sign_back_in(edit self, person: Person, step: Step) {
  if step is :set_disabled(false) { @people[person].client = signed_in("p{person}") }
}

fn Town.take_steps(edit self, steps: [(Person, Step)]) {
  for (person, step) in steps {
    watched = if step.is_editors() { some(@shown_to_all_but(person)) } else { none }
    expect is_accepted(@call_for(person, step)) == @expected.take_step(person, step)
    if watched is some(shown) { expect @shown_to_all_but(person) == shown }
    @sign_back_in(person, step)
    expect [@screens(0), @screens(1)] == [@expected.screens(0), @expected.screens(1)]
  }
}

// Random steps seldom bring enough tips together, so each run begins with some on one topic.
fn town_after(first: [(Person, Few)]) -> Town {
  var town = Town()
  town.take_steps(first.map(((person, needs)) => (person, Step.send(0, needs))))
  town
}

// ## In turn

type Steps = List<(Person, Step)> where it.size <= 12

test "the server agrees with the model" (first: [(Person, Few); 4], early: Steps, late: Steps) {
  set_time_limit(5m)
  play(() => {
    var town = town_after(first)
    town.take_steps(early)
    kill()
    start([])
    town.take_steps(late)
  })
}

test "someone who is hired or disabled backs nobody, until they save their tip again" {
  (leaves, returns): (Step, Step) =
    each((:set_hired(true), :set_hired(false)), (:set_disabled(true), :set_disabled(false)))
  needs: Few = each(1, 2)
  play(() => {
    var town = town_after([(0, 1), (1, needs)])
    town.take_steps([
      (0, leaves), (2, :send(0, 2)), (0, :withdraw(0)), (0, :record(0)), (0, returns),
      (0, :record(3)), (0, :record(0)), (0, :change(0, 1)),
    ])
  })
}

// ## At once

type Delay = Int where 0 <= it <= 3
data Racer { person: Person, step: Step, delay: Delay }

// Whether the racers, taken in some order, would get these answers and leave these screens.
fn has_order(from: Expected, racers: [(Racer, Bool)], screens: [Screens]) -> Bool {
  if racers.is_empty() { return screens == [from.screens(0), from.screens(1)] }
  for i, (racer, was_accepted) in racers {
    var next = copy from
    fits = next.take_step(racer.person, racer.step) == was_accepted
    if fits and has_order(next, racers[..i] + racers[i + 1..], screens) { return true }
  }

  false
}

fn Town.race(edit self, racers: [Racer]) {
  calls = racers.map(racer => @call_for(racer.person, racer.step))
  answers = tasks.map_index(racers.size, i => {
    wait(1ms * racers[i].delay)
    (copy racers[i], is_accepted(calls[i]))
  })

  for racer in racers { @sign_back_in(racer.person, racer.step) }
  expect has_order(@expected, answers, [@screens(0), @screens(1)])
}

test "calls that are made at once act as if they came one at a time" (
  first: [(Person, Few); 3],
  drawn: [Racer; 5],
) {
  set_time_limit(5m)

  // A second call by one person, or by the editor about them, would come from a screen that's out
  // of date. Other tests have those refused.
  var racers = List<Racer>()
  for racer in drawn {
    is_second = racers.any(
      it => it.person == racer.person and it.step.is_editors() == racer.step.is_editors()
    )
    if not is_second { racers.push(racer) }
  }

  play(() => {
    var town = town_after(first)
    town.race(racers)
  })
}

// The race that matters most, which drawn steps seldom hit.
test "the tip that would open another races each way of taking that one back" (delays: [Delay; 2]) {
  set_time_limit(5m)
  step: Step =
    each(:withdraw(0), :change(0, 3), :take_out, :record(2), :set_hired(true), :set_disabled(true))
  play(() => {
    var town = town_after([(0, 1)])
    town.race([
      Racer { person: 0, step, delay: delays[0] },
      Racer { person: 1, step: :send(0, 1), delay: delays[1] },
    ])
  })
}
