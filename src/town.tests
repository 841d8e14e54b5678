// Helpers for the scenes about tips. A scene starts on Monday, March 1, 2027.
import calls { Edit, ExportCall, Seen }
import time
import server/scenarios { TestClient, wait }
import ../share/topics { Topic }
import ./account { signed_in }
import ./corroboration { Needed }
import ./following { OwnTip, Stage }
import ./households { recording }
import ./home
import ./incidents { Summary }
import ./people { id_of, invited }
import ./records { House, Words }
import ./streets
import ./tips { Details }

pub const mill_lane = 1
pub const oak_street = 2

// Lists the two streets, and returns the editor.
pub fn set_up_town() -> TestClient {
  editor = signed_in("editor")
  for name in ["Mill Lane", "Oak Street"] { _ = editor.send(Server.streets.add(name)) }
  editor
}

// The call that removes the street of that name.
pub fn removing(editor: TestClient, name: streets.StreetName) -> ExportCall<()> {
  id = editor.send(Server.streets.list()).first_where(street => street.name == name)?.id
    else panic("that street is listed")
  Server.streets.remove(Seen.of(streets.Named { id, name }))
}

// Returns someone who is recorded at that house in Mill Lane.
pub fn resident(editor: TestClient, name: Str, house: House) -> TestClient {
  (client, id) = invited(name)
  editor.send(recording(id, mill_lane, house))
  client
}

// Returns Ann, Bo, Cy and Di, who are in households 1 to 4.
pub fn four_neighbors(editor: TestClient) -> (TestClient, TestClient, TestClient, TestClient) {
  (ann, bo) = (resident(editor, "ann", "4"), resident(editor, "bo", "9"))
  (ann, bo, resident(editor, "cy", "12"), resident(editor, "di", "15"))
}

// Fills the town with a few weeks' tips, and returns the editor. Four incidents have opened, in the
// order that they're written here. Ann and Al share a house.
pub fn busy_town() -> TestClient {
  editor = set_up_town()
  (ann, al) = (resident(editor, "Ann", "4"), resident(editor, "Al", "4"))
  (bo, cy, di) =
    (resident(editor, "Bo", "9"), resident(editor, "Cy", "12"), resident(editor, "Di", "15"))

  earlier_taps = Topic { ..dry_taps(), week: day("2027-02-08") }
  for writer in [copy ann, copy bo] {
    writer.send(sending(earlier_taps, needs: 1, words: "No water on Tuesday."))
  }

  wait(1h)
  garbage = Topic { street: oak_street, week: day("2027-02-22"), problem: :missed_garbage }
  for writer in [copy ann, copy bo, copy cy, copy di] {
    writer.send(sending(garbage, needs: 3, words: "The truck never came."))
  }

  wait(1h)
  lights = Topic { ..dry_taps(), problem: :dark_streets }
  for writer in [copy cy, copy di] {
    writer.send(sending(lights, needs: 1, words: "It's pitch dark by the school."))
  }

  wait(1h)
  ann.send(sending(needs: 2, words: "Not a drop since Monday. We carry buckets from my sister's."))
  bo.send(
    Server.tips.send(
      Details {
        words: "Only a trickle at night.",
        needs: 1,
        contact: "Bo, 555-0101",
        weeks: [mar_1],
      },
      dry_taps().subject(),
    )
  )
  al.send(sending(needs: 1, words: "I couldn't wash before work."))
  cy.send(sending(needs: 2, words: "The water company hung up on me."))

  // These two stay sealed.
  di.send(sending(needs: 6, words: "Please keep this quiet."))
  ann.send(
    sending(
      Topic { ..dry_taps(), problem: :sewage },
      needs: 3,
      words: "The drain backs up whenever it rains.",
    )
  )
  editor
}

pub fn day(text: Str) -> time.Date { time.Date.parse(text) else panic("that's a date") }

pub fn dry_taps() -> Topic {
  Topic { street: mill_lane, week: day("2027-03-01"), problem: :no_water }
}

pub fn dry_taps_in(week: Str) -> Topic { Topic { ..dry_taps(), week: day(week) } }

pub fn sending(
  topic: Topic = dry_taps(),
  needs: Needed,
  words: Words = "No water.",
) -> ExportCall<()> {
  Server.tips.send(Details { words, needs, weeks: [topic.week] }, topic.subject())
}

// The weeks that the ticket's cases use.
pub const feb_15 = day("2027-02-15")
pub const feb_22 = day("2027-02-22")
pub const mar_1 = day("2027-03-01")

// A tip about dry taps on Mill Lane.
pub fn sending_weeks(
  weeks: [time.Date],
  needs: Needed,
  words: Words = "No water.",
) -> ExportCall<()> {
  Server.tips.send(Details { words, needs, weeks }, dry_taps().subject())
}

// These are about the writer's newest tip, as it is now.
pub fn editing(writer: TestClient, make_edit: fn(edit Details)) -> ExportCall<Details> {
  tip = newest_tip(writer)
  var typed = copy tip.sent.details
  make_edit(edit typed)
  Server.tips.change(tip.sent.id, weeks_that_are(tip, :open), Edit.of(tip.sent.details, typed))
}

pub fn changing(writer: TestClient, needs: Needed) -> ExportCall<Details> {
  editing(writer, typed => { typed.needs = needs })
}

pub fn choosing(writer: TestClient, weeks: [time.Date]) -> ExportCall<Details> {
  editing(writer, typed => { typed.weeks = weeks })
}

pub fn withdrawing(writer: TestClient) -> ExportCall<()> {
  tip = newest_tip(writer)
  Server.tips.withdraw(Seen.of(tip.sent), weeks_that_are(tip, :open))
}

pub fn weeks_that_are(tip: OwnTip, stage: Stage) -> List<time.Date> {
  tip.weeks.filter(it => it.stage == stage).map(it => it.week)
}

// A test of two worlds can't make up these calls, whose arguments have to agree with saved rows. So
// each outsider tries them, and `writer` and the editor each get one to work.
pub fn try_edits(editor: TestClient, writer: TestClient, outsiders: [TestClient]) {
  writer.send(sending(Topic { ..dry_taps(), problem: :missed_mail }, needs: 9))
  change = changing(writer, needs: 8)
  address = households.Address { street: oak_street, house: "77" }
  writer.send(Server.home.state_address(address))
  writer_id = id_of(editor, writer.send(Server.account.me()).name)
  decline = Server.households.decline(writer_id, Seen<households.Address?>.of(address))
  for outsider in outsiders {
    _ = (outsider.post_call(change), outsider.post_call(decline))
    _ = outsider.post_call(Server.incidents.one(dry_taps()))
  }

  _ = (writer.post_call(change), editor.post_call(decline))
}

pub fn newest_tip(writer: TestClient) -> OwnTip { copy writer.send(Server.following.mine())[0] }

// The stage of each week of each writer's newest tip.
pub fn stages(writers: [TestClient]) -> List<Stage> {
  writers.flat_map(writer => newest_tip(writer).weeks.map(week => week.stage))
}

pub fn weekly_counts(summary: Summary) -> List<Int> {
  summary.weeks.map(count => count.household_count)
}
