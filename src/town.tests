// Helpers for the scenes about tips. A scene starts on Monday, March 1, 2027.
import calls { Edit, ExportCall, Seen }
import time
import server/scenarios { TestClient }
import ../share/topics { Topic }
import ./account { signed_in }
import ./corroboration { Needed }
import ./following { OwnTip, Stage }
import ./households { recording }
import ./people { invited }
import ./records { House, Words }
import ./streets
import ./tips { Details }

pub const mill_lane = 1
pub const oak_street = 2

// Lists the two streets, and returns the editor.
pub fn set_up_town() -> TestClient {
  editor = signed_in("editor")
  for name in ["Mill Lane", "Oak Street"] { _ = editor.send(Server.streets.add(name)) }
  editor
}

// Returns someone who is recorded at that house in Mill Lane.
pub fn resident(editor: TestClient, name: Str, house: House) -> TestClient {
  (client, id) = invited(name)
  editor.send(recording(id, mill_lane, house))
  client
}

pub fn day(text: Str) -> time.Date { time.Date.parse(text) else panic("that's a date") }

pub fn dry_taps() -> Topic {
  Topic { street: mill_lane, week: day("2027-03-01"), problem: :no_water }
}

pub fn sending(
  topic: Topic = dry_taps(),
  needs: Needed,
  words: Words = "No water.",
) -> ExportCall<()> {
  Server.tips.send(Details { words, needs }, topic)
}

// These two are about the writer's newest tip, as it is now.
pub fn changing(writer: TestClient, needs: Needed) -> ExportCall<Details> {
  sent = newest_tip(writer).sent
  Server.tips.change(sent.topic, Edit.of(sent.details, Details { ..sent.details, needs }))
}

pub fn withdrawing(writer: TestClient) -> ExportCall<()> {
  Server.tips.withdraw(Seen.of(newest_tip(writer).sent))
}

pub fn newest_tip(writer: TestClient) -> OwnTip { copy writer.send(Server.following.mine())[0] }

pub fn stages(writers: [TestClient]) -> List<Stage> {
  writers.map(writer => newest_tip(writer).stage)
}
