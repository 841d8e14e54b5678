// Takes generated steps through the real exports. After each, the model says whether it should have
// been accepted, and what every resident and the newsroom should see.
import calls { Edit, ExportCall, Seen }
import server/scenarios { kill, start, TestClient }
import ../share/topics { Topic }
import ./account { signed_in }
import ./following { Stage }
import ./households { Placement, recording }
import ./incidents
import ./main { play }
import ./model { Few, Home, Model, ModelTip, Person, Subject }
import ./people { invited }
import ./records { House, Words }
import ./tips { Details, Sent }
import ./town { dry_taps, mill_lane, sending, set_up_town }

type Standing = resident | hired | disabled

type Step =
  | send(Person, Subject, Few)
  | change(Person, Subject, Few)
  | withdraw(Person, Subject)
  | record(Person, Home)
  | take_out(Person)
  | set_standing(Person, Standing)
  | restart

type Steps = List<Step> where it.size <= 24

data Neighbor { client: TestClient, id: Text, standing: Standing = :resident }
type Town { editor: TestClient, people: List<Neighbor>, model: Model = Model {} }

fn Town.new() -> Town {
  var town = Town { editor: set_up_town(), people: [] }
  for person, home in (Model {}).homes {
    (client, id) = invited("p{person}")
    town.editor.send(recording(id, mill_lane, house_at(home else panic("all have one"), person)))
    town.people.push(Neighbor { client, id })
  }

  town
}

// Housemates spell their address differently.
fn house_at(home: Home, person: Int) -> House {
  House.of(if person < 3 { "{home}a" } else { " {home} A" }) else panic("that's a house")
}

fn topic_for(subject: Subject) -> Topic {
  Topic { ..dry_taps(), problem: if subject == 0 { :no_water } else { :sewage } }
}

// The words differ by writer, topic and number, so any that are swapped or out of date show.
fn details_for(person: Person, subject: Subject, needs: Few) -> Details {
  words = Words.of("{person} on {subject} needs {needs}") else panic("those are words")
  Details { words, needs, contact: "{person}/{needs}" }
}

fn is_accepted<T: Owned>(client: TestClient, call: ExportCall<T>) -> Bool {
  status = client.post_call(call).status()
  expect status < 500
  status == 200
}

fn Town.tip_of(self, person: Person, subject: Subject) -> ModelTip? {
  copy @model.tips.first_where(tip => tip.person == person and tip.subject == subject)
}

// The tip as its writer would find it on their screen, or a made-up one if it isn't there.
fn Town.sent(self, person: Person, subject: Subject) -> Sent {
  topic = topic_for(subject)
  shown = @people[person].client.send(Server.following.mine()) catch _ { [] }
  shown.first_where(tip => tip.sent.topic == topic)?.sent
    else Sent { topic, details: details_for(person, subject, 1), sent_at: Moment.epoch() }
}

fn Town.save(edit self, person: Person, subject: Subject, needs: Few) {
  @model.drop_sealed(person, subject)
  home = @model.homes[person] else panic("it was accepted")
  @model.tips.push(ModelTip { person, subject, home, needs })
}

// Households are numbered in the order that `new` records them.
fn Town.household_of(self, person: Person) -> Int? { @model.homes[person].map(home => home + 1) }

fn Town.take_step(edit self, step: Step) {
  match step {
    :send(person, subject, needs) => {
      is_due = @model.homes[person] is not none and @tip_of(person, subject) is none
      call = Server.tips.send(details_for(person, subject, needs), topic_for(subject))
      expect is_accepted(@people[person].client, call) == is_due
      if is_due { @save(person, subject, needs) }
    }
    :change(person, subject, needs) => {
      is_due = @model.homes[person] is not none and @tip_of(person, subject)?.is_open == false
      edited = Edit.of(@sent(person, subject).details, details_for(person, subject, needs))
      call = Server.tips.change(topic_for(subject), edited)
      expect is_accepted(@people[person].client, call) == is_due
      if is_due { @save(person, subject, needs) }
    }
    :withdraw(person, subject) => {
      is_due = @people[person].standing is :resident and @tip_of(person, subject)?.is_open == false
      call = Server.tips.withdraw(Seen.of(@sent(person, subject)))
      expect is_accepted(@people[person].client, call) == is_due
      if is_due { @model.drop_sealed(person, subject) }
    }
    :record(person, home) => {
      is_due = @people[person].standing is :resident
      call = recording(
        @people[person].id,
        mill_lane,
        house_at(home, person),
        seen: @household_of(person),
      )
      expect is_accepted(@editor, call) == is_due
      if is_due { @model.homes[person] = home }
    }
    :take_out(person) => {
      placement = Placement { resident_id: @people[person].id, household: @household_of(person) }
      @editor.send(Server.households.take_out(Seen.of(placement)))
      @model.homes[person] = none
    }
    :set_standing(person, standing) => @set_standing(person, standing)
    :restart => {
      kill()
      start([])
    }
  }

  @model.open_all()
}

fn Town.set_standing(edit self, person: Person, standing: Standing) {
  edit neighbor = @people[person]
  @editor.send(Server.people.set_disabled(neighbor.id, standing is :disabled))
  @editor.send(
    Server.people.set_role(neighbor.id, if standing is :hired { :reporter } else { :resident })
  )
  if neighbor.standing is :disabled and standing is not :disabled {
    neighbor.client = signed_in("p{person}")
  }

  neighbor.standing = standing
  if standing is not :resident { @model.homes[person] = none }
}

fn Town.expect_residents_screens(self) {
  for person in 0..=4 {
    if @people[person].standing is not :resident { continue }
    shown = @people[person].client.send(Server.following.mine())
    own = @model.tips.filter(tip => tip.person == person)
    expect shown.size == own.size
    for tip in own {
      stage: Stage = if tip.is_open {
        :open
      } else if @model.homes[person] == tip.home {
        :sealed
      } else {
        :on_hold
      }

      // An open tip is shown all of its company, and a sealed one only what would count for it.
      support = [0, 1, 2, 3].count(
        home => home != tip.home and @model.tips.any(other => {
          other.is_open
            and other.subject == tip.subject
            and other.home == home
            and (tip.is_open or @model.homes[other.person] == other.home)
        })
      )

      found =
        shown.first_where(it => it.sent.topic == topic_for(tip.subject)) else panic("not shown")
      expect (found.stage, found.support) == (stage, support)
      expect found.sent.details == details_for(person, tip.subject, tip.needs)
    }
  }
}

fn Town.expect_newsrooms_screens(self) {
  listed = @editor.send(Server.incidents.list())
  for subject in 0..=1 {
    open = @model.tips.filter(tip => tip.is_open and tip.subject == subject)
    expect listed.count(summary => summary.topic == topic_for(subject)) == min(open.size, 1)
    if open.is_empty() { continue }
    incident = @editor.send(Server.incidents.one(topic_for(subject)))
    words = open.map(tip => Text(details_for(tip.person, subject, tip.needs).words))
    expect incident.quotes.map(quote => Text(quote.words)).sorted() == words.sorted()
    expect incident.summary.household_count
      == [0, 1, 2, 3].count(home => open.any(tip => tip.home == home))
    expect listed.has(incident.summary)
  }
}

fn play_steps(steps: [Step]) {
  play(() => {
    var town = Town()
    for step in steps {
      town.take_step(step)
      town.expect_residents_screens()
      town.expect_newsrooms_screens()
    }
  })
}

// Random steps seldom bring enough tips together, so each run begins with some on one topic.
test "the server agrees with the model" (first: [(Person, Few); 4], later: Steps) with scenarios {
  set_time_limit(5m)
  play_steps(first.map(((person, needs)) => Step.send(person, 0, needs)) + later)
}

test "someone who is hired or disabled backs nobody, until they're recorded again" with scenarios {
  (away, needs): (Standing, Few) = (each(:hired, :disabled), each(1, 2))
  play_steps([
    :send(0, 0, 1), :send(1, 0, needs), :set_standing(0, away), :send(2, 0, 2), :withdraw(0, 0),
    :record(0, 0), :set_standing(0, :resident), :restart, :record(0, 3), :record(0, 0),
  ])
}
