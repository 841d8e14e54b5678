// Scenes run the real main on a simulated network, disk and clock.
import test_tabs { BrowserTab, css, open_tab }
import server/scenarios
import ./account { joined, signed_in }  // so that stet eval has these
import ./account { join_by_form, sign_in_by_form }
import ./town { fill_in_tip }

// Starts the server and runs a scene. Put any settings that the server needs here, as in "LIMIT=5".
pub fn play(scene: fn()) {
  settings: [Str] = [
    "ADMIN_EMAIL=editor@example.com",
    "ADMIN_PASSWORD=a-password",
    "SMTP={scenarios.mail_relay_address("smtp")}",
    "MAIL_FROM=app@example.com",
    "SITE_URL=https://app.example",
  ]

  scenarios.run(main, settings: settings, scene)
}

fn switch_to(tab: BrowserTab, name: Str) {
  tab.click("Sign out")
  sign_in_by_form(tab, name, "a-password")
}

test "the example in README.md goes from an empty server to an incident" with scenarios, test_tabs {
  play(() => {
    tab = open_tab("/")
    sign_in_by_form(tab, "editor", "a-password")
    tab.type("New street", "Mill Lane")
    tab.click("Add street")
    for (name, house) in [("ann", "4"), ("bo", "9")] {
      tab.click("Sign out")
      join_by_form(tab, name)
      tab.type("Your street", "Mill Lane")
      tab.type("House number", house)
      tab.click("Tell the editor")
    }

    switch_to(tab, "editor")
    tab.click(css("nav a[href=\"/people\"]"))
    for name in ["ann", "bo"] {
      tab.click("Review {name}'s address")
      tab.click(css("dialog button", text: "Record household"))
    }

    for (name, stage) in [("ann", "Sealed"), ("bo", "Open")] {
      tab.click("Incidents")
      expect tab.is_visible("Nothing has opened yet")
      switch_to(tab, name)
      tab.click(css("nav a", text: "Send a tip"))
      fill_in_tip(tab, problem: "Dry taps", words: "No water.", needs: 1)
      tab.click("Seal and send")
      expect tab.texts(css(".stage")) == [stage]
      switch_to(tab, "editor")
    }

    tab.click("Dry taps")
    expect tab.texts(css(".summary")) == ["Mar 1 – Mar 7, 2027 · 2 tips from 2 households"]
    expect tab.texts(css(".words")) == ["No water.", "No water."]
  })
}
