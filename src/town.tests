// The helpers that the scenes share. A scene starts on Monday, March 1, 2027. A helper whose name
// ends in "ing" only makes a call, which a client then sends. account.tests and people.tests have
// those for getting an account.
import calls { Edit, ExportCall, Seen }
import tasks
import test_tabs { BrowserTab }
import time
import server/scenarios { Call, TestClient, wait }
import ../share/status { Status }
import ../share/topics { Topic }
import ./account { signed_in }
import ./corroboration { Needed }
import ./follow_ups
import ./following { OwnTip, Stage }
import ./home
import ./households { AddressFields, Answer, Housemate, Placement }
import ./incidents { Summary }
import ./people { id_of, invited }
import ./records { House, Message, StreetName, Words }
import ./streets
import ./tips { Details }

// ## The town

pub const mill_lane = 1
pub const oak_street = 2

// Lists the two streets, and returns the editor.
pub fn set_up_town() -> TestClient {
  editor = signed_in("editor")
  for name in ["Mill Lane", "Oak Street"] { _ = editor.send(Server.streets.add(name)) }
  editor
}

// Returns someone who is recorded at that house in Mill Lane.
pub fn resident(editor: TestClient, name: Str, house: House) -> TestClient {
  (client, id) = invited(name)
  editor.send(recording(id, mill_lane, house))
  client
}

// Returns Ann, Bo, Cy and Di, who are in households 1 to 4.
pub fn four_neighbors(editor: TestClient) -> (TestClient, TestClient, TestClient, TestClient) {
  (ann, bo) = (resident(editor, "ann", "4"), resident(editor, "bo", "9"))
  (ann, bo, resident(editor, "cy", "12"), resident(editor, "di", "15"))
}

// Returns Ann and Al, who share household 1, and Bo and Cy, who are in 2 and 3.
pub fn couple_and_neighbors(
  editor: TestClient,
) -> (TestClient, TestClient, TestClient, TestClient) {
  (ann, al) = (resident(editor, "ann", "4"), resident(editor, "al", "4"))
  (ann, al, resident(editor, "bo", "9"), resident(editor, "cy", "12"))
}

// Fills the town with a few weeks' tips, and returns the editor. Four incidents have opened, in the
// order that they're written here. Ann and Al share a house.
pub fn busy_town() -> TestClient {
  editor = set_up_town()
  (ann, al) = (resident(editor, "Ann", "4"), resident(editor, "Al", "4"))
  (bo, cy, di) =
    (resident(editor, "Bo", "9"), resident(editor, "Cy", "12"), resident(editor, "Di", "15"))

  earlier_taps = Topic { ..dry_taps(), week: day("2027-02-08") }
  for writer in [copy ann, copy bo] {
    writer.send(sending(earlier_taps, needs: 1, words: "No water on Tuesday."))
  }

  wait(1h)
  garbage = Topic { street: oak_street, week: day("2027-02-22"), problem: :missed_garbage }
  for writer in [copy ann, copy bo, copy cy, copy di] {
    writer.send(sending(garbage, needs: 3, words: "The truck never came."))
  }

  wait(1h)
  lights = Topic { ..dry_taps(), problem: :dark_streets }
  for writer in [copy cy, copy di] {
    writer.send(sending(lights, needs: 1, words: "It's pitch dark by the school."))
  }

  wait(1h)
  ann.send(sending(needs: 2, words: "Not a drop since Monday. We carry buckets from my sister's."))
  bo.send(
    Server.tips.send(
      Details {
        words: "Only a trickle at night.",
        needs: 1,
        contact: "Bo, 555-0101",
        weeks: [mar_1],
      },
      dry_taps().subject(),
    )
  )
  al.send(sending(needs: 1, words: "I couldn't wash before work."))
  cy.send(sending(needs: 2, words: "The water company hung up on me."))

  // These two stay sealed.
  di.send(sending(needs: 6, words: "Please keep this quiet."))
  ann.send(
    sending(
      Topic { ..dry_taps(), problem: :sewage },
      needs: 3,
      words: "The drain backs up whenever it rains.",
    )
  )
  editor
}

// ## Weeks and topics

pub fn day(text: Str) -> time.Date { time.Date.parse(text) else panic("that's a date") }

// The week that a scene starts in, and the two before it.
pub const feb_15 = day("2027-02-15")
pub const feb_22 = day("2027-02-22")
pub const mar_1 = day("2027-03-01")

// For tests that have no server, and whose clock is at 1970.
pub fn nth_monday(n: Int) -> time.Date { time.Date.from_day_number(4 + 7 * n) }

pub fn dry_taps() -> Topic { Topic { street: mill_lane, week: mar_1, problem: :no_water } }
pub fn dry_taps_in(week: Str) -> Topic { Topic { ..dry_taps(), week: day(week) } }
pub fn dry_taps_on(street: Int) -> Topic { Topic { ..dry_taps(), street } }

// ## Calls about streets

pub fn closing(id: Int, name: StreetName) -> ExportCall<streets.Details> {
  was = streets.Details { name, is_closed: false }
  Server.streets.update(id, Edit.of(was, streets.Details { ..was, is_closed: true }))
}

pub fn renaming(id: Int, name: StreetName, new_name: StreetName) -> ExportCall<streets.Details> {
  was = streets.Details { name, is_closed: false }
  Server.streets.update(id, Edit.of(was, streets.Details { ..was, name: new_name }))
}

pub fn removing(editor: TestClient, name: StreetName) -> ExportCall<()> {
  id = editor.send(Server.streets.list()).first_where(street => street.name == name)?.id
    else panic("that street is listed")
  Server.streets.remove(Seen.of(streets.Named { id, name }))
}

// ## Calls about households

// A resident gives the editor this address.
pub fn stating(street: Int, house: House) -> ExportCall<()> {
  Server.home.state_address(AddressFields { street, house })
}

// The editor turns it down.
pub fn declining(id: Str, street: Int, house: House) -> ExportCall<()> {
  Server.households.decline(id, Seen<AddressFields?>.of(AddressFields { street, house }))
}

// Records someone at a house, from a screen that showed them in household `seen`, with the
// housemates who have `answers`.
pub fn recording(
  id: Str,
  street: Int,
  house: House,
  seen: Int? = none,
  answers: List<Answer> = [],
) -> ExportCall<()> {
  placement = Placement { resident_id: id, household: seen }
  housemates = answers
    .map(answer => Housemate { resident_id: answer.resident_id })
    .sorted_by(it => it.resident_id)
  Server.households.record(
    Seen.of(placement),
    AddressFields { street, house },
    Seen.of(housemates),
    answers,
  )
}

// These give the editor's answer for an only housemate.
pub fn stays(editor: TestClient, name: Str) -> List<Answer> {
  [Answer { resident_id: id_of(editor, name), moves: false }]
}

pub fn comes_along(editor: TestClient, name: Str) -> List<Answer> {
  [Answer { resident_id: id_of(editor, name), moves: true }]
}

pub fn taking_out(id: Str, seen: Int?) -> ExportCall<()> {
  Server.households.take_out(Seen.of(Placement { resident_id: id, household: seen }))
}

// ## Calls about tips

pub fn sending(
  topic: Topic = dry_taps(),
  needs: Needed,
  words: Words = "No water.",
) -> ExportCall<()> {
  Server.tips.send(Details { words, needs, weeks: [topic.week] }, topic.subject())
}

// A tip about dry taps on Mill Lane.
pub fn sending_weeks(
  weeks: [time.Date],
  needs: Needed,
  words: Words = "No water.",
) -> ExportCall<()> {
  Server.tips.send(Details { words, needs, weeks }, dry_taps().subject())
}

// These are about the writer's newest tip, as it is now.
pub fn editing(writer: TestClient, make_edit: fn(edit Details)) -> ExportCall<Details> {
  tip = newest_tip(writer)
  var typed = copy tip.sent.details
  make_edit(edit typed)
  Server.tips.change(tip.sent.id, weeks_that_are(tip, :open), Edit.of(tip.sent.details, typed))
}

pub fn changing(writer: TestClient, needs: Needed) -> ExportCall<Details> {
  editing(writer, typed => { typed.needs = needs })
}

pub fn choosing(writer: TestClient, weeks: [time.Date]) -> ExportCall<Details> {
  editing(writer, typed => { typed.weeks = weeks })
}

pub fn withdrawing(writer: TestClient) -> ExportCall<()> {
  tip = newest_tip(writer)
  Server.tips.withdraw(Seen.of(tip.sent), weeks_that_are(tip, :open))
}

// From a screen that showed no follow-up.
pub fn following_up(
  topic: Topic,
  message: Message = "",
  status: Status = :looking,
) -> ExportCall<follow_ups.Details> {
  Server.follow_ups.save(
    topic,
    Edit.of(follow_ups.Details {}, follow_ups.Details { status, message }),
  )
}

// A test of two worlds can't make up these calls, whose arguments have to agree with saved rows. So
// each outsider tries them, and `writer` and the editor each get one to work.
pub fn try_edits(editor: TestClient, writer: TestClient, outsiders: [TestClient]) {
  writer.send(sending(Topic { ..dry_taps(), problem: :missed_mail }, needs: 9))
  change = changing(writer, needs: 8)
  writer.send(stating(oak_street, "77"))
  decline = declining(id_of(editor, writer.send(Server.account.me()).name), oak_street, "77")
  for outsider in outsiders {
    _ = (outsider.post_call(change), outsider.post_call(decline))
    _ = outsider.post_call(Server.incidents.one(dry_taps()))
  }

  _ = (writer.post_call(change), editor.post_call(decline))
}

// ## The page

// Fills in the form for a new tip, or the Change dialog. A field that's left out isn't touched.
pub fn fill_in_tip(
  tab: BrowserTab,
  problem: Str? = none,
  street: Str? = none,
  words: Str? = none,
  contact: Str? = none,
  needs: Int? = none,
) {
  if problem is some(label) { tab.click(label) }
  if street is some(name) { tab.type("On which street?", name) }
  if words is some(text) { tab.type("In your own words", text) }
  if contact is some(text) { tab.type("How a reporter can reach you (optional)", text) }
  if needs is some(count) { tab.type("How many other households must agree?", "{count}") }
}

// ## What people are sent

pub fn weeks_that_are(tip: OwnTip, stage: Stage) -> List<time.Date> {
  tip.weeks.filter(it => it.stage == stage).map(it => it.week)
}

pub fn newest_tip(writer: TestClient) -> OwnTip { copy writer.send(Server.following.mine())[0] }

// The stage of each week of each writer's newest tip.
pub fn stages(writers: [TestClient]) -> List<Stage> {
  writers.flat_map(writer => newest_tip(writer).weeks.map(week => week.stage))
}

pub fn weekly_counts(summary: Summary) -> List<Int> {
  summary.weeks.map(count => count.household_count)
}

// Each listed incident's street, its number of tips and each week's number of households.
pub fn incident_rows(reporter: TestClient) -> List<(Text, Int, List<Int>)> {
  reporter.send(Server.incidents.list())
    .map(it => (it.street_name, it.tip_count, weekly_counts(it)))
}

// Just the households.
pub fn household_counts(reporter: TestClient) -> List<List<Int>> {
  reporter.send(Server.incidents.list()).map(weekly_counts)
}

// ## Calls that are made at once

// How many milliseconds a call waits to set off.
pub type Delay = Int where 0 <= it <= 3

// Returns each call's status.
pub fn race(racers: [Call], delays: [Delay]) -> List<Int> {
  tasks.map_index(racers.size, i => {
    wait(1ms * delays[i])
    racers[i].send().status()
  })
}
