import server/scenarios { anonymous, wait }
import ./households { recording }
import ./main { play }
import ./people { id_of, invited }
import ./town { dry_taps, mill_lane, newest_tip, resident, sending, set_up_town }
import ./records
import ./corroboration

with scenarios

test "an incident has its open tips by household, and nothing of one that's still sealed" {
  play(() => {
    (editor, (rae, _)) = (set_up_town(), invited("rae", :reporter))
    writers: [(Str, records.House, corroboration.Needed)] = [
      ("ann", "1", 1), ("cy", "3", 5), ("bo", "2", 1), ("al", "1", 1),
    ]
    for (name, house, needs) in writers {
      resident(editor, name, house).send(sending(needs: needs, words: "From {name}"))
      wait(1m)
    }

    incident = each(rae, editor).send(Server.incidents.one(dry_taps()))
    expect incident.households.map(quotes => quotes.map(it => it.words).join(", "))
      == ["From ann, From al", "From bo"]
    expect (incident.summary.household_count, incident.summary.tip_count) == (2, 3)
    expect incident.summary.last_opened_at == incident.households[0][1].opened_at
    expect rae.send(Server.incidents.list()) == [incident.summary]
  })
}

test "there's no incident while every tip is sealed" {
  play(() => {
    editor = set_up_town()
    resident(editor, "ann", "1").send(sending(needs: 1))
    expect editor.send(Server.incidents.list()).is_empty()
    expect editor.send(Server.incidents.one(dry_taps())) fails e and e.kind is :not_found
  })
}

test "residents and visitors can't read incidents, nor can a reporter who has left the newsroom" {
  play(() => {
    (editor, (rae, rae_id)) = (set_up_town(), invited("rae", :reporter))
    (ann, bo) = (resident(editor, "ann", "1"), resident(editor, "bo", "2"))
    for writer in [copy ann, bo] { writer.send(sending(needs: 1)) }
    editor.send(Server.people.set_role(rae_id, :resident))
    for person in [ann, rae] {
      expect person.send(Server.incidents.list()) fails e and e.kind is :forbidden
      expect person.send(Server.incidents.one(dry_taps())) fails e and e.kind is :forbidden
    }

    expect anonymous().send(Server.incidents.list()) fails e and e.kind is :signed_out
  })
}

// Otherwise the editor could find a writer by moving people and watching the incident.
test "an incident, and its writers' count of it, stay as they are when one of them moves" {
  play(() => {
    editor = set_up_town()
    (ann, bo) = (resident(editor, "ann", "1"), resident(editor, "bo", "2"))
    for writer in [copy ann, bo] { writer.send(sending(needs: 1)) }
    before = editor.send(Server.incidents.one(dry_taps()))
    editor.send(recording(id_of(editor, "bo"), mill_lane, "1", seen: 2))
    expect editor.send(Server.incidents.one(dry_taps())) == before and newest_tip(ann).support == 1
  })
}
