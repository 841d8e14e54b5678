// Scenes in which the editor moves someone who has housemates.
import test_tabs { BrowserTab, css }
import server/scenarios { TestClient }
import ./home { Home }
import ./households { Address }
import ./incidents
import ./main { play }
import ./records { House }
import ./town { changing, oak_street, resident, sending, set_up_town, stages, weekly_counts }

with scenarios, test_tabs

// Returns the editor, Ann and Al, who are at 4 Mill Lane, and Bo, who is at 9.
fn mill_lane_folk() -> (TestClient, TestClient, TestClient, TestClient) {
  editor = set_up_town()
  (ann, al) = (resident(editor, "ann", "4"), resident(editor, "al", "4"))
  (copy editor, ann, al, resident(editor, "bo", "9"))
}

fn give_oak_street(person: TestClient, house: House) {
  person.send(Server.home.state_address(Address { street: oak_street, house }))
}

// The editor answers truly, but only what they're asked.
fn answer_if_asked(office: BrowserTab, answer: Str) {
  if office.count(answer) > 0 { office.click(answer) }
}

test "a family that moves together doesn't open its own tips" {
  play(() => {
    (editor, ann, al, bo) = mill_lane_folk()
    ann.send(sending(needs: 1))
    for person in [copy ann, copy al] { give_oak_street(person, "30") }
    office = editor.open_tab("/people")
    office.click("Review al's address")
    answer_if_asked(office, "ann moves too")
    office.click(css("dialog .primary"))

    al.send(sending(needs: 1))
    expect stages([ann, al]) == [:on_hold, :sealed]
    moved = Home { recorded: "30 Oak Street", street: oak_street, stated: none }
    expect [ann.send(Server.home.mine()), al.send(Server.home.mine())] == [moved, moved]

    _ = ann.send(changing(ann, needs: 1))
    expect stages([ann, al]) == [:sealed, :sealed]
    expect editor.send(Server.incidents.list()).is_empty()

    bo.send(sending(needs: 1))
    listed = editor.send(Server.incidents.list())
    expect listed.map(it => (it.tip_count, weekly_counts(it))) == [(3, [2])]
  })
}
