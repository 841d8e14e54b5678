// A resident's screens.
import test_tabs { BrowserTab, css }
import server/scenarios { becomes_true, wait }
import ../share/topics { Subject }
import ./account { joined, signed_in }
import ./main { play }
import ./people { id_of, invited }
import ./town {
  busy_town, closing, dry_taps, feb_22, fill_in_tip, four_neighbors, mar_1, mill_lane, newest_tip,
  oak_street, recording, resident, sending, set_up_town, stages, taking_out,
}
import ./tips { Details }

with scenarios, test_tabs

test "a tip is saved with what its writer chose" {
  play(() => {
    ann = resident(set_up_town(), "ann", "1")
    tab = ann.open_tab("/new-tip")
    fill_in_tip(tab, problem: "Dry taps", words: "Not a drop since Monday.", needs: 3)
    fill_in_tip(tab, problem: "Missed garbage pickup", street: "Oak Street")
    tab.type("Through", "Last week, Feb 22 – Feb 28, 2027")
    fill_in_tip(tab, contact: "555-0101")
    expect tab.texts(css(".promise")) == ["Your tip opens only alongside 3 other households."]
    expect tab.count(css(".houses .unlit")) == 3
    tab.click("Seal and send")

    expect tab.is_visible("Your tip has been sent.") and tab.address() == "/tips"
    sent = newest_tip(ann).sent
    expect sent.id.subject == Subject { street: oak_street, problem: :missed_garbage }
    expect sent.details == Details {
      words: "Not a drop since Monday.",
      needs: 3,
      contact: "555-0101",
      weeks: [feb_22],
    }
  })
}

test "the form starts at the resident's street and this week" {
  play(() => {
    editor = set_up_town()
    (ann, ann_id) = invited("ann")
    editor.send(recording(ann_id, oak_street, "1"))
    tab = ann.open_tab("/new-tip")
    fill_in_tip(tab, problem: "Dry taps", words: "Not a drop since Monday.", needs: 1)
    tab.click("Seal and send")
    sent = newest_tip(ann).sent
    expect sent.id.subject == Subject { street: oak_street, problem: :no_water }
    expect sent.details.weeks == [mar_1]
  })
}

test "a long run is picked by its ends, and any week by its own box" {
  play(() => {
    ann = resident(set_up_town(), "ann", "1")
    tab = ann.open_tab("/new-tip")
    fill_in_tip(tab, problem: "Dry taps", words: "Not a drop since Monday.", needs: 1)
    expect tab.count(css(".boxes input")) == 26 and weeks_line(tab) == "1 week: Mar 1 – Mar 7, 2027"
    expect tab.has_text(css("form"), "Reporters get these words once any of the weeks opens.")
    tab.type("From", "Sep 7 – Sep 13, 2026")
    expect weeks_line(tab) == "26 weeks: Sep 7, 2026 – Mar 7, 2027"

    // The gap stays as each end moves in and out.
    tab.click("Feb 8 – Feb 14, 2027")
    tab.type("From", "Feb 1 – Feb 7, 2027")
    tab.type("Through", "Feb 15 – Feb 21, 2027")
    tab.type("From", "Jan 25 – Jan 31, 2027")
    tab.type("Through", "Last week, Feb 22 – Feb 28, 2027")
    tab.click("Jan 4 – Jan 10, 2027")
    expect weeks_line(tab)
      == "5 weeks: Jan 4 – Jan 10, 2027; Jan 25 – Feb 7, 2027; Feb 15 – Feb 28, 2027"
    expect tab.value("From") == "2027-01-04"
    tab.click("Seal and send")
    expect newest_tip(ann).sent.details.weeks.map(week => "{week}")
      == ["2027-01-04", "2027-01-25", "2027-02-01", "2027-02-15", "2027-02-22"]
  })
}

// The line below the boxes, which sums up the weeks that are ticked.
fn weeks_line(tab: BrowserTab) -> Text { tab.texts(css(".chosen")).join("") }

test "a tip with no week is refused, until one is chosen" {
  play(() => {
    ann = resident(set_up_town(), "ann", "1")
    tab = ann.open_tab("/new-tip")
    fill_in_tip(tab, problem: "Dry taps", words: "Not a drop since Monday.", needs: 1)
    tab.click("Mar 1 – Mar 7, 2027")
    tab.click("Seal and send")
    expect tab.is_visible("Choose at least one week.")
    tab.type(each("From", "Through"), "Last week, Feb 22 – Feb 28, 2027")
    tab.click("Seal and send")
    expect newest_tip(ann).sent.details.weeks == [feb_22]
  })
}

test "a mistake is explained, and what was typed stays, but not on the device" {
  play(() => {
    ann = resident(set_up_town(), "ann", "1")
    ann.send(sending(needs: 1))
    tab = ann.open_tab("/new-tip")
    fill_in_tip(tab, problem: "Dry taps", words: "Not a drop since Monday.", needs: each(0, 51))
    tab.click("Seal and send")
    expect tab.count(css(".field-error")) == 1

    fill_in_tip(tab, needs: 2)
    tab.click("Seal and send")
    expect tab.is_visible(
      "You've already sent a tip about that problem and street for the week of Mar 1."
    )
    expect tab.value("In your own words") == "Not a drop since Monday."
    tab.reload()
    expect tab.value("In your own words") == "" and not tab.screen().contains("Not a drop")
  })
}

test "a tip is sent once, whatever the network does" {
  play(() => {
    ann = resident(set_up_town(), "ann", "1")
    tab = ann.open_tab("/new-tip")
    fill_in_tip(tab, problem: "Dry taps", words: "Not a drop since Monday.", needs: 2)
    tab.set_network(each(:lost_request(1), :lost_reply(1), :repeat(5s)))
    tab.click("Seal and send")
    wait(45s)
    expect ann.send(Server.following.mine()).size == 1 and tab.address() == "/tips"
  })
}

test "a street that closes while the form is open is no longer offered" {
  play(() => {
    editor = set_up_town()
    tab = resident(editor, "ann", "1").open_tab("/new-tip")
    _ = editor.send(closing(oak_street, "Oak Street"))
    wait(5s)
    expect tab.texts(css("[name=street] option")) == ["Choose a street", "Mill Lane"]
  })
}

test "a tip stays about the street that it was begun on, if its writer's move is recorded" {
  play(() => {
    editor = set_up_town()
    ann = resident(editor, "ann", "1")
    tab = ann.open_tab("/new-tip")
    fill_in_tip(tab, problem: "Dry taps", words: "Not a drop since Monday.", needs: 1)
    editor.send(recording(id_of(editor, "ann"), oak_street, "2", seen: 1))
    wait(5s)
    tab.click("Seal and send")
    expect newest_tip(ann).sent.id.subject == dry_taps().subject()
  })
}

test "a tip that's being typed outlasts its writer's being taken out of their household" {
  play(() => {
    editor = set_up_town()
    tab = resident(editor, "ann", "1").open_tab("/new-tip")
    fill_in_tip(tab, problem: "Dry taps", words: "Not a drop since Monday.", needs: 1)
    editor.send(taking_out(id_of(editor, "ann"), seen: 1))
    wait(5s)
    tab.click("Seal and send")
    expect tab.is_visible("The editor has to record your household before you can send a tip.")
    editor.send(recording(id_of(editor, "ann"), mill_lane, "2"))
    wait(5s)
    expect tab.value("In your own words") == "Not a drop since Monday."
  })
}

test "a newcomer is asked where they live, in place of the form" {
  play(() => {
    _ = set_up_town()
    tab = joined("ann").open_tab("/new-tip")
    expect tab.is_visible("Tell the editor") and not tab.is_visible("Seal and send")
  })
}

// ## Following a tip

test "a resident is told once reporters have tips like theirs, but not how many, until theirs opens" {
  play(() => {
    editor = set_up_town()
    town = ["ann", "bo", "cy", "di"].map(name => resident(editor, name, name))
    tab = town[0].open_tab("/")
    expect tab.is_visible("No tips yet")
    town[0].send(sending(Topic { ..dry_taps(), problem: :power_cut }, needs: 1))
    wait(1m)
    town[0].send(sending(needs: 3, words: "Dry since dawn."))
    town[1].send(sending(needs: 1))
    wait(5s)
    expect tab.texts(css(".tip h2")) == ["Dry taps on Mill Lane", "Power outage on Mill Lane"]
    expect tab.texts(css(".tip .week"))[0] == "Mar 1 – Mar 7, 2027"
    expect tab.texts(css(".words")) == ["Dry since dawn.", "No water."]
    expect progress(tab)
      == "Only you can see this. It needs 3 other households. No tip on this problem, street and week is open yet."

    town[2].send(sending(needs: 1))
    wait(5s)
    expect progress(tab)
      == "Only you can see this. It needs 3 other households. Reporters already have tips on this problem, street and week."
    expect (tab.count(css(".lit")), tab.count(css(".unlit"))) == (0, 4)
    expect tab.is_visible("2 sealed, 0 open")

    town[3].send(sending(needs: 1))
    wait(5s)
    expect tab.texts(css(".stage")) == ["Open", "Sealed"] and tab.is_visible("1 sealed, 1 open")
    expect progress(tab)
      == "Reporters have had this since Mar 1, 2027. It stands with 3 other households."
    expect not tab.is_visible("Withdraw Dry taps on Mill Lane")
  })
}

test "a tip that's sealed or on hold says that reporters have tips, wherever their writers now live" {
  play(() => {
    editor = set_up_town()
    (ann, bo, cy, _) = four_neighbors(editor)
    cy.send(sending(needs: 5))
    ann.send(sending(needs: 1))
    tab = cy.open_tab("/tips")
    needs = "Only you can see this. It needs 5 other households."
    expect progress(tab) == "{needs} No tip on this problem, street and week is open yet."

    bo.send(sending(needs: 1))
    for (name, household) in [("di", 4), ("ann", 1), ("bo", 2), ("cy", 3)] {
      editor.send(taking_out(id_of(editor, name), seen: household))
      wait(5s)
      expect progress(tab)
        == "{needs} Reporters already have tips on this problem, street and week."
      expect tab.count(css(".lit")) == 0
    }

    expect tab.is_visible("On hold") and newest_tip(cy).weeks[0].opening is none
  })
}

test "the houses that are drawn count each other household once" {
  play(() => {
    _ = busy_town()
    (di, bo) = (signed_in("di").open_tab("/tips"), signed_in("bo").open_tab("/tips"))

    // Di's sealed tip needs six, and doesn't show the three households whose tips are open.
    expect (di.count(css(".sealed .lit")), di.count(css(".sealed .unlit"))) == (0, 6)

    // Bo's three open tips asked for 1, 3 and 1, and stand with 2, 3 and 1.
    expect (bo.count(css(".lit")), bo.count(css(".unlit"))) == (6, 0)
  })
}

test "a change that wasn't saved isn't left on the device" {
  play(() => {
    ann = resident(set_up_town(), "ann", "1")
    ann.send(sending(needs: 3))
    tab = ann.open_tab("/tips")
    tab.click("Change Dry taps on Mill Lane")
    fill_in_tip(tab, words: "Still none.")
    tab.reload()
    expect not tab.screen().contains("Still none.")
  })
}

fn progress(tab: BrowserTab) -> Text { copy tab.texts(css(".progress p"))[0] }

test "a resident changes a tip, thinks better of withdrawing it, and then does" {
  play(() => {
    ann = resident(set_up_town(), "ann", "1")
    ann.send(sending(needs: 3))
    tab = ann.open_tab("/tips")
    tab.click("Change Dry taps on Mill Lane")
    fill_in_tip(tab, words: "Still none.", contact: "555-0101")
    tab.click("Save")
    expect tab.is_visible("Still none.")
      and tab.is_visible("You've given this way to reach you: 555-0101")

    tab.click("Withdraw Dry taps on Mill Lane")
    expect tab.texts(css("dialog[open] p")) == [
      "It will never open or count toward a neighbor's tip, and nobody can see it in the app afterward. Whoever runs the server may still have a copy.",
    ]
    tab.click("Keep it")
    expect tab.is_visible("Still none.")
    tab.click("Withdraw Dry taps on Mill Lane")
    tab.click("Withdraw it")
    expect tab.is_visible("No tips yet") and tab.is_visible("Your tip has been withdrawn.")
  })
}

test "a resident whose tip opens while they're withdrawing it is told so" {
  play(() => {
    editor = set_up_town()
    (ann, bo) = (resident(editor, "ann", "1"), resident(editor, "bo", "2"))
    ann.send(sending(needs: 1))
    tab = ann.open_tab("/tips")
    tab.click("Withdraw Dry taps on Mill Lane")
    bo.send(sending(needs: 1))
    wait(5s)
    tab.click("Withdraw it")
    expect tab.screen().contains("That tip has opened, so it can no longer be withdrawn.")
  })
}

test "a resident who has moved sees their tip on hold, even back at home, and saves it again" {
  play(() => {
    editor = set_up_town()
    ann = resident(editor, "ann", "1")
    ann.send(sending(needs: 1))
    tab = ann.open_tab("/tips")
    editor.send(recording(id_of(editor, "ann"), mill_lane, "2", seen: 1))
    expect becomes_true(5s, () => tab.is_visible("On hold"))
    if each(false, true) {
      editor.send(recording(id_of(editor, "ann"), mill_lane, "1", seen: 2))
    }

    wait(5s)
    expect tab.texts(css(".stage")) == ["On hold"]
    expect progress(tab)
      == "Only you can see this. It needs 1 other household. No tip on this problem, street and week is open yet."
    expect tab.has_text(
      css(".progress"),
      "until you save it again, even if you're back at the same address.",
    )
    tab.click("Change Dry taps on Mill Lane")
    tab.click("Save")
    expect stages([ann]) == [:sealed]
  })
}
