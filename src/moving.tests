// Scenes in which the editor changes the record of someone who has written.
import calls { Edit }
import server/scenarios { kill, start }
import ./account { signed_in }
import ./following
import ./households { AddressFields }
import ./main { play }
import ./people { id_of }
import ./records { House }
import ./town {
  changing, four_neighbors, household_counts, mill_lane, oak_street, recording, resident, sending,
  set_up_town, stages, stays, taking_out, withdrawing,
}

with scenarios

test "a tip on hold neither opens nor counts, until its writer is back and saves it again" {
  // She comes back to her own house, or to a new one.
  house: House = each("4", "3")
  play(() => {
    editor = set_up_town()
    (ann, bo, _, _) = four_neighbors(editor)
    ann.send(sending(needs: 1))
    editor.send(taking_out(id_of(editor, "ann"), seen: 1))
    bo.send(sending(needs: 1))
    expect stages([ann, bo]) == [:on_hold, :sealed]
    expect ann.send(changing(ann, needs: 1)) fails e and e.message.contains("record your household")

    editor.send(recording(id_of(editor, "ann"), mill_lane, house))
    expect household_counts(editor) == [] and stages([ann, bo]) == [:on_hold, :sealed]

    _ = ann.send(changing(ann, needs: 1))
    expect household_counts(editor) == [[2]] and stages([ann, bo]) == [:open, :open]
  })
}

test "a writer who was hired or disabled can still withdraw their tip once they're back" {
  (is_hired, restarts) = (each(true, false), each(false, true))
  play(() => {
    editor = set_up_town()
    ((ann, bo, _, _), ann_id) = (four_neighbors(editor), id_of(editor, "ann"))
    ann.send(sending(needs: 1))
    (leaving, returning) = if is_hired {
      (Server.people.set_role(ann_id, :reporter), Server.people.set_role(ann_id, :resident))
    } else {
      (Server.people.set_disabled(ann_id, true), Server.people.set_disabled(ann_id, false))
    }

    editor.send(leaving)
    bo.send(sending(needs: 1))
    editor.send(returning)
    if restarts {
      kill()
      start([])
    }

    editor.send(recording(ann_id, mill_lane, "4"))
    expect household_counts(editor) == []

    ann_again = signed_in("ann")
    ann_again.send(withdrawing(ann_again))
    expect household_counts(editor) == [] and stages([bo]) == [:sealed]
  })
}

test "an open tip whose writer has left backs no other, even once they're back" {
  // She moves to a fifth household, or is left with none.
  meanwhile: Int? = each(some(5), none)
  play(() => {
    editor = set_up_town()
    (ann, bo, cy, di) = four_neighbors(editor)
    for writer in [copy ann, copy bo] { writer.send(sending(needs: 1)) }
    ann_id = id_of(editor, "ann")
    if meanwhile is none {
      editor.send(taking_out(ann_id, seen: 1))
    } else {
      editor.send(recording(ann_id, oak_street, "9", seen: 1))
    }

    cy.send(sending(needs: 2))
    expect stages([ann, bo, cy]) == [:open, :open, :sealed]
    editor.send(recording(ann_id, mill_lane, "4", seen: meanwhile))
    expect household_counts(editor) == [[2]] and stages([ann, bo, cy]) == [:open, :open, :sealed]
    _ = cy.send(changing(cy, needs: 2))
    expect household_counts(editor) == [[2]] and stages([cy]) == [:sealed]

    di.send(sending(needs: 2))
    expect household_counts(editor) == [[4]] and stages([cy, di]) == [:open, :open]
  })
}

test "the editor can't open housemates' tips by recording them apart" {
  play(() => {
    editor = set_up_town()
    (ann, al) = (resident(editor, "ann", "1"), resident(editor, "al", "1"))
    ann.send(sending(needs: 1))
    al.send(sending(needs: 1))
    editor.send(
      recording(id_of(editor, "al"), mill_lane, "2", seen: 1, answers: stays(editor, "ann"))
    )
    expect stages([ann, al]) == [:sealed, :on_hold]
  })
}

test "someone who turns out to be a housemate no longer backs a tip, even with an open one" {
  play(() => {
    editor = set_up_town()
    (ann, al, bo) =
      (resident(editor, "ann", "1"), resident(editor, "al", "1x"), resident(editor, "bo", "2"))
    al.send(sending(needs: 1))
    bo.send(sending(needs: 1))
    editor.send(recording(id_of(editor, "al"), mill_lane, "1", seen: 2))
    ann.send(sending(needs: 2))
    expect stages([ann, al, bo]) == [:sealed, :open, :open]
  })
}

test "recording a writer where they already are, or correcting that address, leaves their tip alone" {
  play(() => {
    editor = set_up_town()
    (ann, bo, _, _) = four_neighbors(editor)
    ann.send(sending(needs: 1))
    editor.send(recording(id_of(editor, "ann"), mill_lane, "4", seen: 1))
    was = AddressFields { street: mill_lane, house: "4" }
    _ = editor.send(Server.households.correct(1, Edit.of(was, AddressFields {
      ..was,
      house: "4A",
    })))

    expect stages([ann]) == [:sealed]
    bo.send(sending(needs: 1))
    expect stages([ann, bo]) == [:open, :open]
  })
}

test "what a sealed tip's writer is sent stays the same when the other writers are taken out" {
  play(() => {
    editor = set_up_town()
    (ann, bo, cy, _) = four_neighbors(editor)
    cy.send(sending(needs: 5))
    for writer in [copy ann, copy bo] { writer.send(sending(needs: 1)) }
    shown = cy.send(Server.following.mine())
    for (name, household) in [("ann", 1), ("bo", 2)] {
      editor.send(taking_out(id_of(editor, name), seen: household))
      expect cy.send(Server.following.mine()) == shown
    }
  })
}
