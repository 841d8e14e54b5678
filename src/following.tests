// A resident's screens.
import test_tabs { BrowserTab, css }
import server/scenarios { wait }
import ./account { joined }
import ./households { recording }
import ./main { play }
import ./people { invited }
import ./town { day, dry_taps, newest_tip, oak_street, resident, sending, set_up_town }

with scenarios, test_tabs

fn write_tip(tab: BrowserTab, needs: Str) {
  tab.click("Dry taps")
  tab.type("In your own words", "Not a drop since Monday.")
  tab.type("How many other households must agree?", needs)
}

test "a tip is saved with what its writer chose" {
  play(() => {
    ann = resident(set_up_town(), "ann", "1")
    tab = ann.open_tab("/new-tip")
    write_tip(tab, "3")
    tab.click("Missed garbage pickup")
    tab.type("On which street?", "Oak Street")
    tab.type("In which week?", "Last week, Feb 22 – Feb 28, 2027")
    tab.type("How a reporter can reach you (optional)", "555-0101")
    expect tab.texts(css(".promise")) == ["Your tip opens only alongside 3 other households."]
    expect tab.count(css(".houses .unlit")) == 3
    tab.click("Seal and send")

    expect tab.is_visible("Your tip has been sent.") and tab.address() == "/tips"
    sent = newest_tip(ann).sent
    expect sent.topic
      == Topic { street: oak_street, week: day("2027-02-22"), problem: :missed_garbage }
    expect sent.details
      == Details { words: "Not a drop since Monday.", needs: 3, contact: "555-0101" }
  })
}

test "the form starts at the resident's street and this week" {
  play(() => {
    editor = set_up_town()
    (ann, ann_id) = invited("ann")
    editor.send(recording(ann_id, oak_street, "1"))
    tab = ann.open_tab("/new-tip")
    write_tip(tab, "1")
    tab.click("Seal and send")
    expect newest_tip(ann).sent.topic == Topic { ..dry_taps(), street: oak_street }
  })
}

test "a mistake is explained, and what was typed stays, but not on the device" {
  play(() => {
    ann = resident(set_up_town(), "ann", "1")
    ann.send(sending(needs: 1))
    tab = ann.open_tab("/new-tip")
    write_tip(tab, each("0", "51"))
    tab.click("Seal and send")
    expect tab.count(css(".field-error")) == 1

    tab.type("How many other households must agree?", "2")
    tab.click("Seal and send")
    expect tab.is_visible("You've already sent a tip about that problem, street and week.")
    expect tab.value("In your own words") == "Not a drop since Monday."
    tab.reload()
    expect tab.value("In your own words") == "" and not tab.screen().contains("Not a drop")
  })
}

test "a tip is sent once, whatever the network does" {
  play(() => {
    ann = resident(set_up_town(), "ann", "1")
    tab = ann.open_tab("/new-tip")
    write_tip(tab, "2")
    tab.set_network(each(:lost_request(1), :lost_reply(1), :repeat(5s)))
    tab.click("Seal and send")
    wait(45s)
    expect ann.send(Server.following.mine()).size == 1 and tab.address() == "/tips"
  })
}

test "a newcomer is asked where they live, in place of the form" {
  play(() => {
    _ = set_up_town()
    tab = joined("ann").open_tab("/new-tip")
    expect tab.is_visible("Tell the editor") and not tab.is_visible("Seal and send")
  })
}
