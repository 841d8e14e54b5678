// Scenes in which the editor moves someone who has housemates.
import calls { Edit, Seen }
import test_tabs { BrowserTab, css }
import server/scenarios { kill, start, TestClient, wait }
import ./following
import ./home { Home }
import ./households { AddressFields, Answer, Housemate, Placement }
import ./incidents
import ./main { play }
import ./people { id_of, invited }
import ./town {
  changing, comes_along, couple_and_neighbors, Delay, dry_taps, feb_22, incident_rows, mar_1,
  mill_lane, newest_tip, oak_street, race, recording, resident, sending, sending_weeks, set_up_town,
  stages, stating, taking_out, withdrawing,
}

with scenarios, test_tabs

// Returns the editor, Ann and Al, who are at 4 Mill Lane, and Bo, who is at 9.
fn mill_lane_folk() -> (TestClient, TestClient, TestClient, TestClient) {
  editor = set_up_town()
  (ann, al) = (resident(editor, "ann", "4"), resident(editor, "al", "4"))
  (copy editor, ann, al, resident(editor, "bo", "9"))
}

fn homes(people: [TestClient]) -> List<Text> {
  people.map(person => person.send(Server.home.mine()).recorded else "")
}

// Opens the editor's dialog for someone, and types an address.
fn start_moving(office: BrowserTab, name: Str, street: Str, house: Str) {
  office.click("Change {name}'s household")
  office.type(css("dialog select"), street)
  office.type("House number", house)
  office.press("tab")
}

fn asked_about(office: BrowserTab) -> List<Text> { office.texts(css(".housemates strong")) }

const save = "Record household"

test "a family that moves together doesn't open its own tips" {
  play(() => {
    (editor, ann, al, bo) = mill_lane_folk()
    ann.send(sending(needs: 1))
    for person in [copy ann, copy al] { person.send(stating(oak_street, "30")) }
    office = editor.open_tab("/people")
    office.click("Review al's address")
    expect asked_about(office) == ["ann"]
    expect office.has_text(css(".housemates"), "Says that they live at 30 Oak Street")
    office.click(save)
    expect office.is_visible("Say whether ann moves too.")
    expect homes([ann, al]) == ["4 Mill Lane", "4 Mill Lane"]
    office.click("ann moves too")
    office.click(save)

    al.send(sending(needs: 1))
    expect stages([ann, al]) == [:on_hold, :sealed]
    moved = Home { recorded: "30 Oak Street", street: oak_street, stated: none }
    expect [ann.send(Server.home.mine()), al.send(Server.home.mine())] == [moved, moved]

    _ = ann.send(changing(ann, needs: 1))
    expect stages([ann, al]) == [:sealed, :sealed]
    expect editor.send(Server.incidents.list()).is_empty()

    bo.send(sending(needs: 1))
    expect incident_rows(editor) == [("Mill Lane", 3, [2])]
  })
}

test "a housemate who moves too has her sealed week held, and her open one backs no other" {
  play(() => {
    editor = set_up_town()
    (ann, _, bo, cy) = couple_and_neighbors(editor)
    ann.send(sending_weeks([feb_22, mar_1], needs: 1))
    bo.send(sending(needs: 1))
    (incident, bos_tip) = (editor.send(Server.incidents.one(dry_taps())), newest_tip(bo))
    answers = comes_along(editor, "ann")
    editor.send(recording(id_of(editor, "al"), oak_street, "30", seen: 1, answers: answers))
    expect editor.send(Server.incidents.one(dry_taps())) == incident and newest_tip(bo) == bos_tip
    expect stages([ann]) == [:on_hold, :open]

    cy.send(sending(needs: 2))
    expect stages([cy]) == [:sealed]
    _ = ann.send(changing(ann, needs: 1))
    expect stages([ann, cy]) == [:sealed, :open, :sealed]
    expect incident_rows(editor) == [("Mill Lane", 2, [2])]
  })
}

test "a family that moves in with a neighbor is one household with him, and leaves his tip alone" {
  play(() => {
    editor = set_up_town()
    (ann, _, bo, cy) = couple_and_neighbors(editor)
    ann.send(sending(needs: 1))
    bo.send(sending(needs: 2))
    answers = comes_along(editor, "ann")
    editor.send(recording(id_of(editor, "al"), mill_lane, "9", seen: 1, answers: answers))
    expect stages([ann, bo]) == [:on_hold, :sealed]

    for writer in [copy ann, copy bo] { _ = writer.send(changing(writer, needs: 1)) }
    expect stages([ann, bo]) == [:sealed, :sealed]
    cy.send(sending(needs: 1))
    expect incident_rows(editor) == [("Mill Lane", 3, [2])]
  })
}

// Returns what the editor was shown.
fn al_moves_and_ann_stays(has_written: Bool) -> List<Text> {
  var shown = List<Text>()
  play(() => {
    (editor, ann, al, bo) = mill_lane_folk()
    if has_written { ann.send(sending(needs: 1)) }
    ann.send(stating(oak_street, "7"))
    office = editor.open_tab("/people")
    start_moving(office, "al", "Oak Street", "30")
    office.click("ann stays")
    shown.push(office.screen())
    office.click(save)
    shown.push(office.screen())
    expect ann.send(Server.home.mine())
      == Home { recorded: "4 Mill Lane", street: mill_lane, stated: "7 Oak Street" }
    if has_written { expect stages([ann]) == [:sealed] }

    start_moving(office, "bo", "Mill Lane", "11")
    expect office.count(css(".housemates")) == 0
    office.click(save)
    expect homes([al, bo]) == ["30 Oak Street", "11 Mill Lane"]
  })

  shown
}

test "a housemate who stays is untouched, and the editor can't tell whether she has written" {
  expect al_moves_and_ann_stays(has_written: true) == al_moves_and_ann_stays(has_written: false)
}

test "an editor is stopped and shown a housemate who has just been recorded" {
  // Their screen may or may not have caught up when they press.
  delay = each(0s, 5s)
  play(() => {
    (editor, ann, al, bo) = mill_lane_folk()
    ((cy, cy_id), (colleague, _)) = (invited("cy"), invited("ed", :editor))
    office = editor.open_tab("/people")
    start_moving(office, "al", "Oak Street", "30")
    office.click("ann moves too")
    colleague.send(recording(cy_id, mill_lane, "4"))
    wait(delay)
    office.click(save)
    expect office.has_text(css("dialog .form-error"), "changed")
    expect asked_about(office) == ["ann", "cy"]
    expect homes([ann, al, cy]) == List.filled(3, Text("4 Mill Lane"))

    office.click("cy moves too")
    office.type(css("dialog select"), "Mill Lane")
    office.type("House number", "No. 9")
    office.click("Record here: 9")
    expect homes([ann, al, cy, bo]) == List.filled(4, Text("9 Mill Lane"))
    kill()
    start([])
    expect homes([ann, al, cy, bo]) == List.filled(4, Text("9 Mill Lane"))
  })
}

test "an editor is stopped if a housemate has left, or has given another address" {
  (has_left, delay) = (each(false, true), each(0s, 5s))
  is_picked = each(false, true)
  play(() => {
    (editor, ann, al, _) = mill_lane_folk()
    office = editor.open_tab("/people")
    start_moving(office, "al", "Mill Lane", "No. 9")
    office.click("ann moves too")
    if has_left {
      editor.send(taking_out(id_of(editor, "ann"), seen: 1))
    } else {
      ann.send(stating(oak_street, "7"))
    }

    wait(delay)
    button = if is_picked { "Record here: 9" } else { save }
    office.click(button)
    expect homes([al]) == ["4 Mill Lane"] and office.screen().contains("changed")
    expect office.texts(css(".housemates .stated"))
      == if has_left { List<Text>() } else { ["Says that they live at 7 Oak Street"] }

    wait(5s)
    office.click(button)
    moved: Text = if is_picked { "9 Mill Lane" } else { "No. 9 Mill Lane" }
    expect homes([al, ann]) == [copy moved, if has_left { "" } else { moved }]
  })
}

test "picking a similar household needs the answers too, and the next dialog asks afresh" {
  play(() => {
    (editor, ann, al, _) = mill_lane_folk()
    office = editor.open_tab("/people")
    start_moving(office, "al", "Mill Lane", "No. 9")
    office.click("Record here: 9")
    expect office.screen().contains("Say whether ann moves too.") and homes([al]) == ["4 Mill Lane"]
    office.click("ann stays")
    office.click("ann moves too")
    office.click("Record here: 9")
    expect homes([ann, al]) == ["9 Mill Lane", "9 Mill Lane"]

    if each(false, true) { office.reload() }
    wait(1s)
    start_moving(office, "al", "Oak Street", "30")
    expect asked_about(office) == ["ann", "bo"] and office.count(css(".housemates :checked")) == 0
  })
}

test "housemates aren't asked about, and stop nothing, if nobody enters another household" {
  (button, recorded) = each((save, "4 Mill Lane"), ("Moved away", ""))
  play(() => {
    (editor, ann, al, _) = mill_lane_folk()
    office = editor.open_tab("/people")
    start_moving(office, "al", "Mill Lane", "4.")
    expect office.count(css(".housemates")) == 0
    ann.send(stating(oak_street, "7"))
    wait(5s)
    office.click(button)
    expect office.count(css("dialog[open]")) == 0 and homes([al]) == [recorded]
    expect ann.send(Server.home.mine())
      == Home { recorded: "4 Mill Lane", street: mill_lane, stated: "7 Oak Street" }
  })
}

test "a screen that took an address for someone's own, and so asked about nobody, moves nobody" {
  play(() => {
    (editor, ann, al, _) = mill_lane_folk()
    office = editor.open_tab("/people")
    start_moving(office, "al", "Oak Street", "30")
    office.click("ann moves too")
    office.type(css("dialog select"), "Mill Lane")
    office.type("House number", "4")
    office.press("tab")
    expect asked_about(office) == []

    // The address is corrected while the save is on its way.
    office.set_network(:late_request(5s))
    office.click(save)
    was = AddressFields { street: mill_lane, house: "4" }
    _ = editor.send(Server.households.correct(1, Edit.of(was, AddressFields { ..was, house: "5" })))
    office.set_network(:ok)
    wait(10s)
    expect office.has_text(css("dialog .form-error"), "Their housemates")
    expect homes([ann, al]) == ["5 Mill Lane", "5 Mill Lane"]
  })
}

test "an answer about someone who isn't a housemate doesn't move them" {
  play(() => {
    (editor, ann, al, bo) = mill_lane_folk()
    (ann_id, bo_id) = (id_of(editor, "ann"), id_of(editor, "bo"))
    editor.send(
      Server.households.record(
        Seen.of(Placement { resident_id: id_of(editor, "al"), household: 1 }),
        AddressFields { street: oak_street, house: "30" },
        Seen<List<Housemate>>.of([Housemate { resident_id: ann_id }]),
        [Answer { resident_id: bo_id, moves: true }, Answer { resident_id: ann_id, moves: false }],
      )
    )
    expect homes([ann, al, bo]) == ["4 Mill Lane", "30 Oak Street", "9 Mill Lane"]
  })
}

test "a family's move races their tips and a second editor, and never splits them" (
  delays: [Delay; 4],
) {
  set_time_limit(5m)
  play(() => {
    (editor, ann, al, _) = mill_lane_folk()
    colleague = invited("ed", :editor).0
    (ann_id, al_id) = (id_of(editor, "ann"), id_of(editor, "al"))
    (with_ann, with_al) = (comes_along(editor, "ann"), comes_along(editor, "al"))
    racing = [
      editor.new_call(recording(al_id, oak_street, "30", seen: 1, answers: with_ann)),
      colleague.new_call(recording(ann_id, oak_street, "7", seen: 1, answers: with_al)),
      ann.new_call(sending(needs: 1)),
      al.new_call(sending(needs: 1)),
    ]
    accepted = race(racing, delays).map(status => status == 200)
    expect accepted[0] != accepted[1] and accepted[2] and accepted[3]
    moved: Text = if accepted[0] { "30 Oak Street" } else { "7 Oak Street" }
    expect homes([ann, al]) == List.filled(2, moved) and not stages([ann, al]).has(:open)
  })
}

// ## Any family

data Member { moves: Bool, gave_address: Bool, wrote: Bool }
type Housemates = List<Member> where 1 <= it.size <= 3

// The editor types a new household's address or a known one's, or picks one that's similar.
type Way = new | known | similar

test "one save moves all of a family who move, and nobody else, and their tips stay sealed" (
  first: Member,
  housemates: Housemates,
  way: Way,
) {
  set_time_limit(5m)
  family = [Member { ..first, moves: true }] + housemates
  play(() => {
    editor = set_up_town()
    _ = resident(editor, "bo", "9")
    people = List.filled_by(family.size, i => resident(editor, "p{i}", "4"))
    for i, member in family {
      if member.wrote { people[i].send(sending(needs: 1)) }
      if member.gave_address { people[i].send(stating(oak_street, "30")) }
    }

    before = people.map(seen_by)
    office = editor.open_tab("/people")
    office.click("Change p0's household")
    office.type(css("dialog select"), "Mill Lane")
    office.type("House number", match way {
      :new => "11"
      :known => "9"
      :similar => "No. 9"
    })

    office.press("tab")
    for i in 1..family.size {
      office.click(if family[i].moves { "p{i} moves too" } else { "p{i} stays" })
    }

    office.click(if way is :similar { "Record here: 9" } else { save })

    recorded: Text = if way is :new { "11 Mill Lane" } else { "9 Mill Lane" }
    for i, member in family {
      (my_home, my_tips) = seen_by(people[i])
      if member.moves {
        expect my_home == Home { recorded, street: mill_lane, stated: none }
        expect my_tips.all(tip => tip.weeks[0].stage is :on_hold)
      } else {
        expect (my_home, my_tips) == before[i]
      }
    }

    // Those who stay have really parted from the others, so their tips would count.
    for i, member in family {
      if member.wrote and not member.moves { people[i].send(withdrawing(people[i])) }
    }

    for i, member in family {
      if not member.moves { continue }
      if member.wrote {
        _ = people[i].send(changing(people[i], needs: 1))
      } else {
        people[i].send(sending(needs: 1))
      }
    }

    expect editor.send(Server.incidents.list()).is_empty()
  })
}

fn seen_by(person: TestClient) -> (Home, List<following.OwnTip>) {
  (person.send(Server.home.mine()), person.send(Server.following.mine()))
}
