import test_tabs { css, open_tab }
import server/scenarios { becomes_true, wait }
import ./account { join_by_form, joined, signed_in }
import ./main { play }
import ./people { id_of, invited }
import ./town { declining, mill_lane, resident, set_up_town, stating }
import ./streets

with scenarios

test "a resident joins, says where they live, and later that they've moved, and the editor records it"
    with test_tabs {
  play(() => {
    editor = signed_in("editor")
    for name in ["Mill Lane", "Oak Street"] { _ = editor.send(Server.streets.add(name)) }
    ann = open_tab("/", browser: "phone")
    join_by_form(ann, "ann")
    ann.type("Your street", "Oak Street")
    ann.type("House number", "12")
    ann.click("Tell the editor")
    expect ann.has_text(
      css(".home"),
      "The editor has yet to confirm that you live at 12 Oak Street.",
    )

    office = editor.open_tab("/people")
    expect office.has_text(css(".waiting"), "ann says 12 Oak Street")
    expect office.texts(css(".waiting-count")) == ["1"]
    office.click("Review ann's address")
    office.click(css("dialog .primary"))
    expect becomes_true(5s, () => ann.has_text(css(".home"), "Your household is 12 Oak Street."))
    expect office.count(css(".waiting, .waiting-count")) == 0

    wait(1s)
    ann.click("I've moved")
    ann.type("Your street", "Mill Lane")
    ann.type("House number", "3")
    ann.click("Tell the editor")
    expect ann.has_text(css(".home"), "Your household is 12 Oak Street.")
    expect becomes_true(5s, () => office.screen().contains("ann says 3 Mill Lane"))
    expect office.texts(css(".standing")) == ["Needs a household", "Active"]
  })
}

test "someone in the newsroom can't give an address, nor anyone one that isn't listed" {
  play(() => {
    editor = signed_in("editor")
    street = editor.send(Server.streets.add("Mill Lane"))
    for person in [copy editor, invited("rae", :reporter).0] {
      expect person.send(stating(street, "1")) fails e and e.kind is :forbidden
    }

    expect joined("ann").send(stating(2, "1")) fails e and e.message.contains("listed streets")
  })
}

test "the editor declines the address that they saw, and the resident's household stays"
    with test_tabs {
  play(() => {
    editor = set_up_town()
    ann = resident(editor, "ann", "1")
    ann.send(stating(mill_lane, "2"))
    ann.send(stating(mill_lane, "3"))
    late = declining(id_of(editor, "ann"), mill_lane, "2")
    expect editor.send(late) fails e and e.code == "changed_elsewhere"
    expect ann.send(late) fails e and e.kind is :forbidden

    editor.open_tab("/people").click("Decline ann's address")
    expect ann.send(Server.home.mine())
      == Home { recorded: "1 Mill Lane", street: mill_lane, stated: none }
  })
}

test "an address that's corrected while the editor reviews it isn't lost" with test_tabs {
  play(() => {
    (editor, ann) = (set_up_town(), joined("ann"))
    ann.send(stating(mill_lane, "21"))
    office = editor.open_tab("/people")
    office.click("Review ann's address")
    ann.send(stating(mill_lane, "12"))
    office.click(css("dialog .primary"))
    expect ann.send(Server.home.mine())
      == Home { recorded: none, street: none, stated: "12 Mill Lane" }
  })
}

test "no decision clears an address that was given after the editor began it" with test_tabs {
  (opening, deciding): (Str?, Text) = each(
    (some("Review ann's address"), css("dialog .primary")),
    (some("Change ann's household"), css("dialog .primary")),
    (some("Change ann's household"), "Moved away"),
    (some("Review ann's address"), "Record here: 21 Rear"),
    (none, "Decline ann's address"),
  )

  // The editor's screen may or may not have caught up when they press.
  delay = each(0s, 5s)
  play(() => {
    editor = set_up_town()
    (ann, _) = (resident(editor, "ann", "1"), resident(editor, "bo", "21 Rear"))
    ann.send(stating(mill_lane, "21"))
    office = editor.open_tab("/people")
    if opening is some(button) { office.click(button) }
    ann.send(stating(mill_lane, "12"))
    wait(delay)
    office.click(deciding)
    expect ann.send(Server.home.mine())
      == Home { recorded: "1 Mill Lane", street: mill_lane, stated: "12 Mill Lane" }

    // They've now been told, and shown the new address, so a second press goes through.
    wait(5s)
    expect office.screen().contains("12 Mill Lane")
    office.click(deciding)
    expect ann.send(Server.home.mine()).stated is none
  })
}
