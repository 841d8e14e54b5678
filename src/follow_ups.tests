import test_tabs { css }
import server/scenarios { becomes_true, move_clock, TestClient, wait }
import ./account { signed_in }
import ./main { play }
import ./people { invited }
import ./town {
  busy_town, couple_and_neighbors, dry_taps, dry_taps_in, fill_in_tip, following_up, four_neighbors,
  resident, sending, set_up_town,
}
import ./incidents

with scenarios

test "a reporter's message reaches those whose tips are open, and not one whose tip is sealed"
    with test_tabs {
  play(() => {
    _ = busy_town()
    (ann, di) = (signed_in("ann").open_tab("/tips"), signed_in("di").open_tab("/tips"))
    rae = invited("Rae", :reporter).0.open_tab("/incidents/1/2027-03-01/no_water")
    rae.type("The story", "Looking into it")
    rae.type("Message to the residents", "I've called the water company.")
    rae.click("Save")
    expect rae.is_visible("Last saved by Rae, Mar 1, 2027")

    expect becomes_true(5s, () => ann.texts(css(".message")) == ["I've called the water company."])
    expect ann.texts(css(".story")) == ["Looking into it"] and ann.is_visible("Rae, Mar 1, 2027")
    di.reload()
    expect di.count(css(".note")) == 0

    rae.click("All incidents")
    expect rae.texts(css("td .story"))[..2] == ["Looking into it", "Not picked up yet"]
    expect rae.texts(css(".stats dd"))[3] == "3"
  })
}

test "a blank contact or message is left out, and a follow-up outlasts its reporter's account"
    with test_tabs {
  play(() => {
    (editor, (rae, rae_id)) = (set_up_town(), invited("Rae", :reporter))
    (ann, _, bo, _) = couple_and_neighbors(editor)
    anns = ann.open_tab("/new-tip")
    fill_in_tip(anns, problem: "Dry taps", words: "Dry.", contact: "   ", needs: 1)
    anns.click("Seal and send")
    bo.send(sending(needs: 1))
    expect anns.texts(css(".contact")) == ["You've given no name or way to reach you."]

    desk = rae.open_tab("/incidents/1/2027-03-01/no_water")
    expect desk.texts(css(".contact")) == ["Gave no way to reach them", "Gave no way to reach them"]
    desk.type("The story", "Set aside")
    desk.click("Save")
    desk.click("All incidents")
    expect desk.texts(css(".stats > :last-child > *")) == ["Not picked up yet", "0"]

    editor.send(Server.people.set_disabled(rae_id, true))
    anns.reload()
    expect anns.texts(css(".note strong, .note .story, .note .byline"))
      == ["From the newsroom", "Set aside", "Rae, Mar 1, 2027"]
    expect anns.count(css(".message")) == 0
  })
}

test "one reporter doesn't overwrite another unawares, or take over their message" {
  play(() => {
    (editor, (rae, _)) = (busy_town(), invited("Rae", :reporter))
    saved = rae.send(following_up(dry_taps(), "Mine"))
    expect editor.send(following_up(dry_taps(), "No, mine")) fails e
      and e.code == "changed_elsewhere"
    _ = editor.send(Server.follow_ups.save(dry_taps(), Edit.of(saved, saved)))
    expect rae.send(Server.incidents.one(dry_taps())).summary.update?.author_name == "Rae"
  })
}

test "a resident can't follow up, and nobody can on tips that are sealed" {
  play(() => {
    editor = set_up_town()
    ann = resident(editor, "ann", "1")
    ann.send(sending(needs: 1))
    expect editor.send(following_up(dry_taps())) fails e and e.kind is :not_found
    resident(editor, "bo", "2").send(sending(needs: 1))
    expect ann.send(following_up(dry_taps())) fails e and e.kind is :forbidden
  })
}

// ## Incidents that join

fn open_week(writers: [TestClient], week: Str) {
  for writer in writers { writer.send(sending(dry_taps_in(week), needs: 1)) }
}

fn messages(reporter: TestClient) -> List<Text> {
  reporter.send(Server.incidents.list()).map(it => Text(it.update?.details.message else ""))
}

test "the follow-up that was saved last stands, until another is saved through any week" {
  (first, last) = each(("2027-02-15", "2027-03-01"), ("2027-03-01", "2027-02-15"))
  play(() => {
    editor = set_up_town()
    (ann, bo, _, _) = four_neighbors(editor)
    for week in [first, last] {
      open_week([ann, bo], week)
      _ = editor.send(following_up(dry_taps_in(week), "On {week}"))
      wait(1m)
    }

    open_week([ann, bo], "2027-02-22")
    expect messages(editor) == ["On {last}"]

    move_clock(each(0s, -1h))
    was = Details { status: :looking, message: "On {last}" }
    edited = Edit.of(was, Details { ..was, message: "Both" })
    _ = editor.send(Server.follow_ups.save(dry_taps_in("2027-02-22"), edited))
    expect messages(editor) == ["Both"]
  })
}

test "of two follow-ups that were saved at one instant, the later week's stands" {
  earlier = FollowUp { status: :published, message: "", author: "rae", saved_at: Moment.epoch() }
  later = FollowUp { ..earlier, status: :looking }
  expect last_saved([earlier, none, later, none]) == later
  expect last_saved([later, earlier]) == earlier and last_saved([none]) is none
}

test "a half-written follow-up stays when an earlier week joins its incident" with test_tabs {
  play(() => {
    editor = set_up_town()
    (ann, bo, _, _) = four_neighbors(editor)
    open_week([ann, bo], "2027-03-01")
    tab = editor.open_tab("/incidents/1/2027-03-01/no_water")
    tab.type("Message to the residents", "On it")
    open_week([ann, bo], "2027-02-22")
    wait(5s)
    expect tab.texts(css(".summary")) == ["Feb 22 – Mar 7, 2027 · 4 tips"]
    tab.click("Save")
    expect messages(editor) == ["On it"]
  })
}
