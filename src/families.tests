// Scenes in which the editor moves someone who has housemates.
import test_tabs { BrowserTab, css }
import server/scenarios { TestClient }
import ./following
import ./home { Home }
import ./households { Address }
import ./incidents
import ./main { play }
import ./records { House }
import ./town {
  changing, mill_lane, oak_street, resident, sending, set_up_town, stages, weekly_counts,
  withdrawing,
}

with scenarios, test_tabs

// Returns the editor, Ann and Al, who are at 4 Mill Lane, and Bo, who is at 9.
fn mill_lane_folk() -> (TestClient, TestClient, TestClient, TestClient) {
  editor = set_up_town()
  (ann, al) = (resident(editor, "ann", "4"), resident(editor, "al", "4"))
  (copy editor, ann, al, resident(editor, "bo", "9"))
}

fn give_oak_street(person: TestClient, house: House) {
  person.send(Server.home.state_address(Address { street: oak_street, house }))
}

// The editor answers truly, but only what they're asked.
fn answer_if_asked(office: BrowserTab, answer: Str) {
  if office.count(answer) > 0 { office.click(answer) }
}

test "a family that moves together doesn't open its own tips" {
  play(() => {
    (editor, ann, al, bo) = mill_lane_folk()
    ann.send(sending(needs: 1))
    for person in [copy ann, copy al] { give_oak_street(person, "30") }
    office = editor.open_tab("/people")
    office.click("Review al's address")
    answer_if_asked(office, "ann moves too")
    office.click(css("dialog .primary"))

    al.send(sending(needs: 1))
    expect stages([ann, al]) == [:on_hold, :sealed]
    moved = Home { recorded: "30 Oak Street", street: oak_street, stated: none }
    expect [ann.send(Server.home.mine()), al.send(Server.home.mine())] == [moved, moved]

    _ = ann.send(changing(ann, needs: 1))
    expect stages([ann, al]) == [:sealed, :sealed]
    expect editor.send(Server.incidents.list()).is_empty()

    bo.send(sending(needs: 1))
    listed = editor.send(Server.incidents.list())
    expect listed.map(it => (it.tip_count, weekly_counts(it))) == [(3, [2])]
  })
}

// ## Any family

data Member { moves: Bool, gave_address: Bool, wrote: Bool }
type Housemates = List<Member> where 1 <= it.size <= 3

// The editor types a new household's address or a known one's, or picks one that's similar.
type Way = new | known | similar

test "one save moves all of a family who move, and nobody else, and their tips stay sealed" (
  first: Member,
  housemates: Housemates,
  way: Way,
) {
  set_time_limit(5m)
  family = [Member { ..first, moves: true }] + housemates
  play(() => {
    editor = set_up_town()
    _ = resident(editor, "bo", "9")
    people = List.filled_by(family.size, i => resident(editor, "p{i}", "4"))
    for i, member in family {
      if member.wrote { people[i].send(sending(needs: 1)) }
      if member.gave_address { give_oak_street(people[i], "30") }
    }

    before = people.map(seen_by)
    office = editor.open_tab("/people")
    office.click("Change p0's household")
    office.type(css("dialog select"), "Mill Lane")
    office.type("House number", match way {
      :new => "11"
      :known => "9"
      :similar => "No. 9"
    })

    office.press("tab")
    for i in 1..family.size {
      answer_if_asked(office, if family[i].moves { "p{i} moves too" } else { "p{i} stays" })
    }

    office.click(if way is :similar { "Record here: 9" } else { css("dialog .primary") })

    recorded: Text = if way is :new { "11 Mill Lane" } else { "9 Mill Lane" }
    for i, member in family {
      (my_home, my_tips) = seen_by(people[i])
      if member.moves {
        expect my_home == Home { recorded, street: mill_lane, stated: none }
        expect my_tips.all(tip => tip.weeks[0].stage is :on_hold)
      } else {
        expect (my_home, my_tips) == before[i]
      }
    }

    // Those who stay have really parted from the others, so their tips would count.
    for i, member in family {
      if member.wrote and not member.moves { people[i].send(withdrawing(people[i])) }
    }

    for i, member in family {
      if not member.moves { continue }
      if member.wrote {
        _ = people[i].send(changing(people[i], needs: 1))
      } else {
        people[i].send(sending(needs: 1))
      }
    }

    expect editor.send(Server.incidents.list()).is_empty()
  })
}

fn seen_by(person: TestClient) -> (Home, List<following.OwnTip>) {
  (person.send(Server.home.mine()), person.send(Server.following.mine()))
}
