import test_tabs { css }
import server/scenarios { anonymous }
import ./account { joined, signed_in }
import ./main { play }
import ./people { invited }

with scenarios

test "the editor lists streets, which are shown in order, and can't list one twice" with test_tabs {
  play(() => {
    tab = signed_in("editor").open_tab("/streets")
    expect tab.is_visible("No streets yet")
    for name in ["Oak Street", " alder Row ", "Mill Lane", "MILL LANE "] {
      tab.type("New street", name)
      tab.click("Add street")
    }

    expect tab.is_visible("That street is already listed.")
    expect tab.texts(css(".street h2")) == ["alder Row", "Mill Lane", "Oak Street"]
  })
}

test "only the editor lists streets, and a visitor can't see them" {
  play(() => {
    for person in [joined("ann"), invited("rae", :reporter).0] {
      expect person.send(Server.streets.add("Mill Lane")) fails e and e.kind is :forbidden
    }

    expect anonymous().send(Server.streets.list()) fails e and e.kind is :signed_out
  })
}
