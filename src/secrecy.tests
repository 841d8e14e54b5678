// Each test plays a scene twice, changing only a secret. The outsiders then call every route, and
// the test fails if any of them is sent something different.
import calls { Seen }
import server/scenarios { anonymous, Reply, TestClient, wait }
import server/two_worlds
import ./households
import ./main { play }
import ./people { id_of, invited }
import ./records { Words }
import ./tips { Details }
import ./town {
  changing, day, dry_taps, dry_taps_in, dry_taps_on, editing, feb_15, feb_22, following_up, mar_1,
  mill_lane, recording, removing, resident, sending, sending_weeks, set_up_town, stages, stays,
  try_edits, withdrawing,
}

with scenarios

// A neighbor's own tip is meant to open if Ann's backs it, so these scenes choose what residents
// send.
const tells_a_neighbor: [Str] = ["POST /_calls/tips/send", "POST /_calls/tips/change"]

test "nobody else can tell that Ann has a sealed tip" {
  set_time_limit(5m)
  two_worlds.run(play, except: tells_a_neighbor, worlds => {
    (editor, (rae, _)) = (set_up_town(), invited("rae", :reporter))
    (ann, al, bo) =
      (resident(editor, "ann", "1"), resident(editor, "al", "1"), resident(editor, "bo", "2"))
    _ = worlds.secretly(
      owner: ann,
      outsiders: [editor, rae, al, bo, anonymous()],
      () => ann.post_call(sending(needs: 1)),
    )

    al.send(sending(needs: 1))
    bo.send(sending(needs: 3))
    _ = bo.send(changing(bo, needs: 2))
    _ = rae.post_call(Server.incidents.one(dry_taps()))
    _ = rae.post_call(following_up(dry_taps()))
    attempts = (sending(needs: 1), changing(bo, needs: 2), withdrawing(bo))
    for person in [copy editor, rae, al, bo] {
      _ = (person.post_call(attempts.0), person.post_call(attempts.1), person.post_call(attempts.2))
    }

    // An id that came from a counter of changes would differ here.
    _ = editor.send(Server.streets.add("Elm Row"))
    editor.send(
      Server.households.decline(id_of(editor, "ann"), Seen<households.AddressFields?>.of(none))
    )
    editor.send(
      recording(id_of(editor, "ann"), mill_lane, "3", seen: 1, answers: stays(editor, "al"))
    )
  })
}

test "nobody can tell that an open incident also has a sealed tip" {
  set_time_limit(5m)
  two_worlds.run(play, except: tells_a_neighbor, worlds => {
    (editor, (rae, _)) = (set_up_town(), invited("rae", :reporter))
    (ann, bo, cy) =
      (resident(editor, "ann", "1"), resident(editor, "bo", "2"), resident(editor, "cy", "3"))
    for writer in [copy bo, cy] { writer.send(sending(needs: 1)) }
    _ = worlds.secretly(
      owner: ann,
      outsiders: [editor, rae, bo],
      () => ann.post_call(sending(needs: 3)),
    )
    _ = rae.send(following_up(dry_taps(), "On it"))
    _ = rae.send(Server.incidents.one(dry_taps()))
    try_edits(editor, bo, [editor, rae, bo])
  })
}

// Ann's tip would open with Bo's, if it counted. So here the neighbors may send what they like.
test "nobody can tell that Ann has withdrawn a tip" {
  set_time_limit(5m)
  two_worlds.run(play, worlds => {
    (editor, (rae, _)) = (set_up_town(), invited("rae", :reporter))
    (ann, bo) = (resident(editor, "ann", "1"), resident(editor, "bo", "2"))
    _ = worlds.secretly(owner: ann, outsiders: [editor, rae, bo], () => {
      ann.send(sending(needs: 1))
      ann.send(withdrawing(ann))

      // The test insists on something that Ann herself can tell the worlds apart by.
      ann.post_call(sending(Topic { ..dry_taps(), problem: :sewage }, needs: 50))
    })

    bo.send(sending(needs: 1))
    expect stages([bo]) == [:sealed]
    try_incident(rae)
    try_edits(editor, bo, [editor, rae, bo])
  })
}

test "nobody can tell that Ann has a tip on hold" {
  set_time_limit(5m)
  two_worlds.run(play, worlds => {
    (editor, (rae, _)) = (set_up_town(), invited("rae", :reporter))
    (ann, al, bo) =
      (resident(editor, "ann", "1"), resident(editor, "al", "1"), resident(editor, "bo", "2"))
    _ = worlds.secretly(
      owner: ann,
      outsiders: [editor, rae, al, bo],
      () => ann.post_call(sending(needs: 1)),
    )
    editor.send(
      recording(id_of(editor, "ann"), mill_lane, "3", seen: 1, answers: stays(editor, "al"))
    )
    bo.send(sending(needs: 1))
    editor.send(recording(id_of(editor, "ann"), mill_lane, "1", seen: 3))
    expect stages([bo]) == [:sealed]
    try_incident(rae)
    al.send(sending(needs: 1))
    expect stages([al, bo]) == [:open, :open]
    try_incident(rae)
    try_edits(editor, bo, [editor, rae, al, bo])
  })
}

test "nobody can tell that Ann has changed her sealed tip" {
  set_time_limit(5m)
  two_worlds.run(play, worlds => {
    (editor, (rae, _)) = (set_up_town(), invited("rae", :reporter))
    (ann, al, bo) =
      (resident(editor, "ann", "1"), resident(editor, "al", "1"), resident(editor, "bo", "2"))
    ann.send(sending(needs: 3))
    for writer in [copy al, copy bo] { writer.send(sending(needs: 1)) }
    rewritten = Details { words: "Still nothing.", needs: 2, contact: "555-0101", weeks: [mar_1] }
    change = editing(ann, typed => { typed = rewritten })
    _ = worlds.secretly(owner: ann, outsiders: [editor, rae, al, bo], () => ann.post_call(change))
    try_incident(rae)
    try_edits(editor, bo, [editor, rae, al, bo])
  })
}

// Ann's other tip also moves on her serials, and the sealed weeks lie beside and between open ones.
test "nobody can tell that Ann's open tip also has sealed weeks" {
  set_time_limit(5m)
  two_worlds.run(play, except: tells_a_neighbor, worlds => {
    (editor, (rae, _)) = (set_up_town(), invited("rae", :reporter))
    (ann, bo) = (resident(editor, "ann", "4"), resident(editor, "bo", "9"))
    _ = worlds.secretly_either(
      owner: ann,
      outsiders: [editor, rae, bo],
      () => {
        ann.send(sending(Topic { ..dry_taps(), problem: :sewage }, needs: 1))
        ann.post_call(sending_weeks([day("2027-02-08"), feb_15, feb_22, mar_1], needs: 1))
      },
      () => {
        _ = ann.post_call(sending_weeks([], needs: 1))
        ann.post_call(sending_weeks([feb_15, mar_1], needs: 1))
      },
    )
    bo.send(sending_weeks([feb_15, mar_1], needs: 1))
    try_incident(rae)
    _ = rae.post_call(Server.incidents.one(dry_taps_in("2027-02-22")))
    try_edits(editor, bo, [editor, rae, bo])
  })
}

test "removing a street doesn't show that Ann has a sealed tip about it" {
  set_time_limit(5m)
  two_worlds.run(play, worlds => {
    (editor, (rae, _)) = (set_up_town(), invited("rae", :reporter))
    (ann, bo) = (resident(editor, "ann", "1"), resident(editor, "bo", "2"))
    mistaken = dry_taps_on(editor.send(Server.streets.add("Mill Ln")))
    bo.send(sending(mistaken, needs: 3))
    _ = worlds.secretly(
      owner: ann,
      outsiders: [editor, rae, bo],
      () => ann.post_call(sending(mistaken, needs: 3)),
    )

    editor.send(removing(editor, "Mill Ln"))
    _ = editor.send(Server.streets.add("Mill Ln"))
    try_incident(rae)
    try_edits(editor, bo, [editor, rae, bo])
  })
}

fn try_incident(reporter: TestClient) {
  _ = reporter.post_call(following_up(dry_taps(), "On it"))
  _ = reporter.post_call(Server.incidents.one(dry_taps()))
}

test "the newsroom can't tell whether Ann or Cy wrote an open tip" {
  set_time_limit(5m)
  two_worlds.run(play, worlds => {
    (editor, (rae, _)) = (set_up_town(), invited("rae", :reporter))
    (ann, bo, cy) =
      (resident(editor, "ann", "1"), resident(editor, "bo", "2"), resident(editor, "cy", "3"))
    bo.send(sending(needs: 1, words: "Dry here too."))
    _ = worlds.secretly_either(
      owner: ann,
      outsiders: [editor, rae],
      () => ann.post_call(sending(needs: 1)),
      () => cy.post_call(sending(needs: 1)),
    )
    _ = rae.send(following_up(dry_taps(), "On it"))
    _ = rae.send(Server.incidents.one(dry_taps()))
    editor.send(recording(id_of(editor, "ann"), mill_lane, "2", seen: 1))
    try_edits(editor, bo, [editor, rae])
  })
}

// Three tips from two households open at the third only if the first two are from housemates. So
// the order in which they were sent would give those two away.
test "the newsroom can't tell which two of three tips came from one household" {
  set_time_limit(5m)
  two_worlds.run(play, worlds => {
    (editor, (rae, _)) = (set_up_town(), invited("rae", :reporter))
    writers = [
      resident(editor, "ann", "1"),
      resident(editor, "al", "1"),
      resident(editor, "bo", "2"),
    ]
    _ = worlds.secretly_either(
      owner: writers[0],
      outsiders: [editor, rae],
      () => send_in_turn(writers, ["Dry.", "Not a drop.", "Still dry."]),
      () => send_in_turn(writers, ["Still dry.", "Dry.", "Not a drop."]),
    )
    _ = rae.send(following_up(dry_taps(), "On it"))
    expect rae.send(Server.incidents.one(dry_taps())).quotes.size == 3
    try_edits(editor, writers[2], [editor, rae])
  })
}

// Returns the last reply.
fn send_in_turn(writers: [TestClient], words: [Words]) -> Reply {
  replies = List.filled_by(writers.size, i => {
    wait(1m)
    writers[i].post_call(sending(needs: 1, words: words[i]))
  })

  copy replies[replies.size - 1]
}
