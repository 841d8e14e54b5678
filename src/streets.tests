import test_tabs { css }
import server/scenarios { anonymous }
import ./account { joined, signed_in }
import ./home
import ./main { play }
import ./people { invited }
import ./town {
  closing, couple_and_neighbors, incident_rows, mill_lane, newest_tip, renaming, sending,
  set_up_town, stages,
}

with scenarios

test "the editor lists streets, which are shown in order, and can't list one twice" with test_tabs {
  play(() => {
    tab = signed_in("editor").open_tab("/")
    expect tab.is_visible("No streets yet")
    for name in ["Oak Street", " alder Row ", "Mill Lane", "MILL LANE "] {
      tab.type("New street", name)
      tab.click("Add street")
    }

    expect tab.is_visible("That street is already listed.")
    expect tab.texts(css(".street h2")) == ["alder Row", "Mill Lane", "Oak Street"]
  })
}

test "a street isn't listed again for a space that can't be seen" {
  name: StreetName = each("Mill  Lane", "Mill\u{a0}Lane", "Mill Lane\u{200e}")
  play(() => {
    editor = signed_in("editor")
    _ = editor.send(Server.streets.add("Mill Lane"))
    expect editor.send(Server.streets.add(name)) fails e and e.message.contains("already listed")
  })
}

test "only the editor lists streets, and a visitor can't see them" {
  play(() => {
    id = signed_in("editor").send(Server.streets.add("Mill Lane"))
    for person in [joined("ann"), invited("rae", :reporter).0] {
      expect person.send(Server.streets.add("Oak Street")) fails e and e.kind is :forbidden
      expect person.send(closing(id, "Mill Lane")) fails e and e.kind is :forbidden
    }

    expect anonymous().send(Server.streets.list()) fails e and e.kind is :signed_out
  })
}

test "the editor corrects a street's name and closes it" with test_tabs {
  play(() => {
    editor = signed_in("editor")
    for name in ["Mil Lane", "Oak Street"] { _ = editor.send(Server.streets.add(name)) }
    tab = editor.open_tab("/streets")
    tab.click("Edit Mil Lane")
    tab.type("Name", "oak street")
    tab.click("Save")
    expect tab.is_visible("That street is already listed.")

    tab.type("Name", "Mill Lane")
    tab.click("Closed to new tips")
    tab.click("Save")
    expect tab.texts(css(".street h2")) == ["Mill Lane", "Oak Street"]
    expect editor.send(Server.streets.list()).map(street => street.is_closed) == [true, false]
  })
}

test "an edit from a screen that's out of date doesn't undo another editor's" {
  play(() => {
    editor = signed_in("editor")
    id = editor.send(Server.streets.add("Mil Lane"))
    _ = editor.send(renaming(id, "Mil Lane", "Mill Lane"))
    expect editor.send(closing(id, "Mil Lane")) fails e and e.code == "changed_elsewhere"
  })
}

test "a street that's closed takes no tip until it's opened again, and its sealed tips carry on" {
  play(() => {
    editor = set_up_town()
    (ann, _, bo, _) = couple_and_neighbors(editor)
    ann.send(sending(needs: 1))
    closed = editor.send(closing(mill_lane, "Mill Lane"))
    expect bo.send(sending(needs: 1)) fails e
      and e.message == "The paper no longer takes tips about that street."

    reopened = Edit.of(closed, Details { ..closed, is_closed: false })
    _ = editor.send(Server.streets.update(mill_lane, reopened))
    bo.send(sending(needs: 1))
    expect incident_rows(editor) == [("Mill Lane", 2, [2])]
  })
}

test "a street that's renamed keeps its tips and its households" {
  play(() => {
    editor = set_up_town()
    (ann, _, bo, _) = couple_and_neighbors(editor)
    ann.send(sending(needs: 1))
    _ = editor.send(renaming(mill_lane, "Mill Lane", "Mill Road"))
    expect newest_tip(ann).street_name == "Mill Road" and stages([ann]) == [:sealed]
    expect ann.send(Server.home.mine()).recorded == "4 Mill Road"
    bo.send(sending(needs: 1))
    expect incident_rows(editor) == [("Mill Road", 2, [2])]
  })
}
