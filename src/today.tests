// Scenes in which a screen is left open while the date changes.
import test_tabs { BrowserTab, css }
import server/scenarios { TestClient, wait }
import ../share/topics { Topic }
import ./main { play }
import ./town { day, dry_taps, newest_tip, oak_street, resident, sending, set_up_town, stages }

with scenarios, test_tabs

const mar_8 = day("2027-03-08")

fn wait_until_late_on_sunday() { wait(24h * 6 + 14h) }

// How the first week that's chosen is labeled.
fn chosen(tab: BrowserTab) -> List<Text> {
  tab.texts(css(".ends label:first-child option[value=\"{tab.value("From")}\"]"))
}

fn first_and_last(texts: [Text]) -> List<Text> { [texts[0], texts[texts.size - 1]] }

test "screens that are left open past Sunday move to the new week" {
  play(() => {
    editor = set_up_town()
    (ann, al, bo) =
      (resident(editor, "ann", "4"), resident(editor, "al", "4"), resident(editor, "bo", "9"))
    for writer in [copy al, copy bo] {
      writer.send(sending(Topic { ..dry_taps(), street: oak_street }, needs: 1))
    }

    wait_until_late_on_sunday()
    (anns, als) = (ann.open_tab("/new-tip"), al.open_tab("/new-tip"))
    als.type("In your own words", "Not a drop.")
    office = editor.open_tab("/incidents")
    office.click("By street and week")
    expect office.texts(css("tbody tr")) == ["Oak Street 2"]

    wait(9h)
    for tab in [copy anns, copy als] {
      boxes = tab.texts(css(".boxes label"))
      expect boxes.size == 26 and first_and_last(boxes) == ["Sep 14", "Mar 8"]
    }

    expect chosen(anns) == ["This week, Mar 8 – Mar 14, 2027"]
    expect chosen(als) == ["Last week, Mar 1 – Mar 7, 2027"]
    expect als.value("In your own words") == "Not a drop."

    for tab in [anns, bo.open_tab("/new-tip")] {
      tab.click("Dry taps")
      tab.type("In your own words", "Dry.")
      tab.type("How many other households must agree?", "1")
      tab.click("Seal and send")
    }

    expect stages([ann, bo]) == [:open, :open] and newest_tip(ann).sent.details.weeks == [mar_8]
    wait(5s)
    expect office.texts(css("thead th"))
      == ["Street", "Mar 8", "Mar 1", "Feb 22", "Feb 15", "Feb 8", "Feb 1", "Jan 25", "Jan 18"]
    expect office.texts(css("tbody strong")) == ["Mill Lane", "Oak Street"]
    expect office.texts(css("tbody tr:first-child > :nth-child(2) .mark")) == ["2"]
    expect office.texts(css("tbody tr:last-child > :nth-child(3) .mark")) == ["2"]
  })
}

// ## Any screen

type Screen = new_tip | own_tips | change | incidents | by_street | incident

// Up to three weeks
type Hours = Int where 0 <= it <= 504

fn open(editor: TestClient, ann: TestClient, screen: Screen) -> BrowserTab {
  tab = match screen {
    :new_tip => ann.open_tab("/new-tip")
    :own_tips | :change => ann.open_tab("/tips")
    :incidents => editor.open_tab("/incidents")
    :by_street => editor.open_tab("/incidents?show=pattern")
    :incident => editor.open_tab("/incidents/1/2027-03-01/no_water")
  }

  if screen is :change { tab.click("Change Dry taps on Mill Lane") }
  tab
}

test "a screen that has been left open reads just like one that's opened now" (
  hours: Hours,
  is_hidden: Bool,
) {
  set_time_limit(5m)
  screen = Screen.all[each(0..Screen.all.size)]
  play(() => {
    editor = set_up_town()
    (ann, bo) = (resident(editor, "ann", "4"), resident(editor, "bo", "9"))
    for writer in [copy ann, bo] { writer.send(sending(needs: 1)) }
    wait_until_late_on_sunday()
    left_open = open(editor, ann, screen)
    if is_hidden { left_open.hide() }
    wait(1h * hours + 10m)
    left_open.show()
    wait(1s)
    fresh = open(editor, ann, screen)
    expect left_open.screen() == fresh.screen()
    expect left_open.texts(css("option")) == fresh.texts(css("option"))
  })
}
