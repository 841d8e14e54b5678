// Scenes in which a screen is left open while the date changes.
import test_tabs { BrowserTab, css, open_blank_tab }
import time
import server/scenarios { TestClient, wait }
import ./main { play }
import ./town {
  day, dry_taps_on, feb_15, feb_22, fill_in_tip, mar_1, newest_tip, oak_street, resident, sending,
  set_up_town, stages,
}

with scenarios, test_tabs

const mar_8 = day("2027-03-08")

fn wait_until_late_on_sunday() { wait(24h * 6 + 14h) }

// How the first week that's chosen is labeled.
fn from_label(tab: BrowserTab) -> List<Text> {
  tab.texts(css(".ends label:first-child option[value=\"{tab.value("From")}\"]"))
}

fn first_and_last(texts: [Text]) -> List<Text> { [texts[0], texts[texts.size - 1]] }

test "screens that are left open past Sunday move to the new week" {
  set_time_limit(5m)
  play(() => {
    editor = set_up_town()
    (ann, al, bo) =
      (resident(editor, "ann", "4"), resident(editor, "al", "4"), resident(editor, "bo", "9"))
    for writer in [copy al, copy bo] { writer.send(sending(dry_taps_on(oak_street), needs: 1)) }

    wait_until_late_on_sunday()
    (anns, als) = (ann.open_tab("/new-tip"), al.open_tab("/new-tip"))
    fill_in_tip(als, words: "Not a drop.")
    office = editor.open_tab("/incidents")
    office.click("By street and week")
    expect office.texts(css("tbody tr")) == ["Oak Street 2"]

    wait(2h)
    for tab in [copy anns, copy als] {
      boxes = tab.texts(css(".boxes label"))
      expect boxes.size == 26 and first_and_last(boxes) == ["Sep 14", "Mar 8"]
    }

    expect from_label(anns) == ["This week, Mar 8 – Mar 14, 2027"]
    expect from_label(als) == ["Last week, Mar 1 – Mar 7, 2027"]
    expect als.value("In your own words") == "Not a drop."

    for tab in [anns, bo.open_tab("/new-tip")] {
      fill_in_tip(tab, problem: "Dry taps", words: "Dry.", needs: 1)
      tab.click("Seal and send")
    }

    expect stages([ann, bo]) == [:open, :open] and newest_tip(ann).sent.details.weeks == [mar_8]
    wait(5s)
    expect office.texts(css("thead th"))
      == ["Street", "Mar 8", "Mar 1", "Feb 22", "Feb 15", "Feb 8", "Feb 1", "Jan 25", "Jan 18"]
    expect office.texts(css("tbody strong")) == ["Mill Lane", "Oak Street"]
    expect office.texts(css("tbody tr:first-child > :nth-child(2) .mark")) == ["2"]
    expect office.texts(css("tbody tr:last-child > :nth-child(3) .mark")) == ["2"]
  })
}

test "a tip keeps its weeks once anything at all has been entered" {
  (target, text, weeks): (Str, Str?, List<time.Date>) = each(
    ("Dry taps", none, [mar_1]),
    ("On which street?", some("Oak Street"), [mar_1]),
    ("In your own words", some("Dry."), [mar_1]),
    ("How a reporter can reach you (optional)", some("555-0101"), [mar_1]),
    ("How many other households must agree?", some("3"), [mar_1]),
    ("Feb 15 – Feb 21, 2027", none, [feb_15, mar_1]),
    ("From", some("Last week, Feb 22 – Feb 28, 2027"), [feb_22, mar_1]),
  )
  set_time_limit(5m)
  play(() => {
    ann = resident(set_up_town(), "ann", "4")
    wait_until_late_on_sunday()
    tab = ann.open_tab("/new-tip")
    if text is some(entry) { tab.type(target, entry) } else { tab.click(target) }
    wait(2h)
    expect tab.is_visible("Mar 8 – Mar 14, 2027")
    fill_in_tip(tab, problem: "Dry taps", words: "Still dry.")
    tab.click("Seal and send")
    expect newest_tip(ann).sent.details.weeks == weeks
  })
}

test "a form that was only sent empty still moves on, and then keeps the week that it's begun in" {
  set_time_limit(5m)
  play(() => {
    ann = resident(set_up_town(), "ann", "4")
    wait_until_late_on_sunday()
    tab = ann.open_tab("/new-tip")
    tab.click("Seal and send")
    wait(2h)
    expect from_label(tab) == ["This week, Mar 8 – Mar 14, 2027"]
    fill_in_tip(tab, problem: "Dry taps")
    tab.hide()
    wait(24h * 7)
    tab.show()
    expect from_label(tab) == ["Last week, Mar 8 – Mar 14, 2027"]
  })
}

test "a chosen week that's no longer on offer stays chosen, until its writer is told" {
  set_time_limit(5m)
  play(() => {
    ann = resident(set_up_town(), "ann", "4")
    wait_until_late_on_sunday()
    tab = ann.open_tab("/new-tip")
    fill_in_tip(tab, problem: "Dry taps", words: "Dry.")
    tab.click("Sep 7 – Sep 13, 2026")
    tab.hide()
    wait(24h)
    tab.show()
    tab.click("Seal and send")
    expect tab.is_visible("Choose this week, or one of the 25 before it.")
    tab.click("Sep 7 – Sep 13, 2026")
    tab.click("Seal and send")
    expect newest_tip(ann).sent.details.weeks == [mar_1]
  })
}

test "Back puts a half-written tip back in the same week, and only quotes it in the next" {
  set_time_limit(5m)
  is_next_week = each(false, true)
  play(() => {
    ann = resident(set_up_town(), "ann", "4")
    wait_until_late_on_sunday()
    tab = ann.open_tab("/new-tip")
    fill_in_tip(tab, words: "Not a drop.")
    tab.click("Your tips")
    wait(if is_next_week { 2h } else { 1m })
    tab.back()
    expect tab.value("In your own words") == if is_next_week { "" } else { "Not a drop." }
    expect tab.screen().contains("You had typed: “Not a drop.”") == is_next_week
  })
}

test "a change keeps what was entered past Sunday, and can add the new week" {
  set_time_limit(5m)
  play(() => {
    ann = resident(set_up_town(), "ann", "4")
    ann.send(sending(needs: 1))
    wait_until_late_on_sunday()
    tab = ann.open_tab("/tips")
    tab.click("Change Dry taps on Mill Lane")
    fill_in_tip(tab, words: "Still dry.")
    wait(2h)
    expect from_label(tab) == ["Last week, Mar 1 – Mar 7, 2027"]
    tab.type("Through", "This week, Mar 8 – Mar 14, 2027")
    tab.click("Save")
    details = newest_tip(ann).sent.details
    expect details.words == "Still dry." and details.weeks == [mar_1, mar_8]
  })
}

test "the week changes at the reader's own midnight" {
  set_time_limit(5m)
  play(() => {
    _ = resident(set_up_town(), "ann", "4")
    wait_until_late_on_sunday()
    tab = open_blank_tab()
    tab.set_time_zone("America/Los_Angeles")
    tab.visit("/new-tip")
    tab.type("Email", "ann@example.com")
    tab.type("Password", "a-password")
    tab.click("Sign in")
    wait(8h + 55m)
    expect from_label(tab) == ["This week, Mar 1 – Mar 7, 2027"]
    wait(6m)
    expect from_label(tab) == ["This week, Mar 8 – Mar 14, 2027"]
  })
}

// ## Any screen

type Screen = new_tip | own_tips | change | incidents | by_street | incident

fn open(editor: TestClient, ann: TestClient, screen: Screen) -> BrowserTab {
  tab = match screen {
    :new_tip => ann.open_tab("/new-tip")
    :own_tips | :change => ann.open_tab("/tips")
    :incidents => editor.open_tab("/incidents")
    :by_street => editor.open_tab("/incidents?show=pattern")
    :incident => editor.open_tab("/incidents/1/2027-03-01/no_water")
  }

  if screen is :change { tab.click("Change Dry taps on Mill Lane") }
  tab
}

test "a screen that has been left open reads just like one that's opened now" {
  screen = Screen.all[each(0..Screen.all.size)]
  (shown_for, hidden_for) = each((3m, 0s), (0s, 3m), (3m, 24h * 7))
  set_time_limit(5m)
  play(() => {
    editor = set_up_town()
    (ann, bo) = (resident(editor, "ann", "4"), resident(editor, "bo", "9"))
    for writer in [copy ann, bo] { writer.send(sending(needs: 1)) }
    wait_until_late_on_sunday()
    wait(58m)
    left_open = open(editor, ann, screen)
    wait(shown_for)
    left_open.hide()
    wait(hidden_for)
    left_open.show()
    fresh = open(editor, ann, screen)
    expect left_open.screen() == fresh.screen()
    expect left_open.texts(css("option")) == fresh.texts(css("option"))
  })
}
