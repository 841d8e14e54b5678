// Scenes in which a tip names several weeks.
import test_tabs { BrowserTab, css }
import time
import server/scenarios { kill, start, TestClient, wait }
import ../share/topics
import ./account { signed_in }
import ./following
import ./incidents
import ./main { play }
import ./people { id_of }
import ./town {
  choosing, closing, day, dry_taps, dry_taps_in, editing, feb_15, feb_22, fill_in_tip, following_up,
  four_neighbors, household_counts, mar_1, mill_lane, newest_tip, recording, sending_weeks,
  set_up_town, stages, taking_out, weeks_that_are, withdrawing,
}

with scenarios

// Each incident's first week and its tips' words, earliest first.
fn incident_words(reporter: TestClient) -> List<(time.Date, List<Text>)> {
  listed = reporter.send(Server.incidents.list()).sorted_by(summary => summary.topic.week)
  listed.map(summary => {
    quotes = reporter.send(Server.incidents.one(summary.topic)).quotes
    (summary.topic.week, quotes.map(quote => quote.words).sorted())
  })
}

fn open_one_of_two(ann: TestClient, bo: TestClient) {
  ann.send(sending_weeks([feb_22, mar_1], needs: 1, words: "Ann"))
  bo.send(sending_weeks([mar_1], needs: 1, words: "Bo"))
}

test "a tip opens in the week where it has its backing, and stays sealed in the other" {
  play(() => {
    editor = set_up_town()
    (ann, bo, _, _) = four_neighbors(editor)
    open_one_of_two(ann, bo)
    expect incident_words(editor) == [(mar_1, ["Ann", "Bo"])] and household_counts(editor) == [[2]]
    expect ann.send(Server.following.mine()).size == 1
    expect newest_tip(ann).weeks.map(it => (it.week, it.stage, it.has_incident))
      == [(feb_22, :sealed, false), (mar_1, :open, true)]
  })
}

test "households that name different weeks never add up, and withdrawing leaves the open week" {
  play(() => {
    editor = set_up_town()
    (ann, bo, cy, di) = four_neighbors(editor)
    ann.send(sending_weeks([feb_15, feb_22, mar_1], needs: 2, words: "Ann"))
    bo.send(sending_weeks([feb_15], needs: 1, words: "Bo"))
    cy.send(sending_weeks([mar_1], needs: 1, words: "Cy"))
    expect incident_words(editor) == []

    (withdrawal, change) = (withdrawing(ann), choosing(ann, [feb_22, mar_1]))
    di.send(sending_weeks([feb_22, mar_1], needs: 2, words: "Di"))
    expect incident_words(editor) == [(mar_1, ["Ann", "Cy", "Di"])]
      and household_counts(editor) == [[3]]
    expect ann.send(withdrawal) fails e and e.message.contains("has opened for the week of Mar 1")
    expect ann.send(change) fails e and e.message.contains("has opened for the week of Mar 1")
    expect stages([ann, bo]) == [:sealed, :sealed, :open, :sealed]

    ann.send(withdrawing(ann))
    expect newest_tip(ann).sent.details.weeks == [mar_1] and stages([ann]) == [:open]
  })
}

test "once a week has opened, its writer can only add weeks and drop sealed ones" {
  play(() => {
    editor = set_up_town()
    (ann, bo, cy, di) = four_neighbors(editor)
    open_one_of_two(ann, bo)
    shown = newest_tip(ann)
    changes = [
      editing(ann, typed => { typed.words = "All fine" }),
      editing(ann, typed => { typed.needs = 2 }),
      editing(ann, typed => { typed.contact = "555-0101" }),
    ]
    for change in changes {
      expect ann.send(change) fails e and e.message.contains("can't be changed")
    }

    expect ann.send(choosing(ann, [feb_22])) fails e
      and e.message.contains("Mar 1, which has to stay")
    expect newest_tip(ann) == shown

    _ = ann.send(choosing(ann, [mar_1, feb_15]))
    cy.send(sending_weeks([feb_15, feb_22], needs: 1, words: "Cy"))
    expect incident_words(editor) == [(feb_15, ["Ann", "Cy"]), (mar_1, ["Ann", "Bo"])]
    cy.send(withdrawing(cy))
    di.send(sending_weeks([feb_22], needs: 1))
    expect weeks_that_are(newest_tip(cy), :open) == [feb_15]
      and stages([cy, di]) == [:open, :sealed]
  })
}

test "a save is judged as a whole, and a refusal saves nothing" {
  play(() => {
    editor = set_up_town()
    (ann, bo, cy, _) = four_neighbors(editor)
    ann.send(sending_weeks([feb_22, mar_1], needs: 3))
    bo.send(sending_weeks([feb_22], needs: 1))
    _ = ann.send(editing(ann, typed => {
      typed.weeks = [mar_1]
      typed.needs = 1
    }))

    expect ann.send(sending_weeks([feb_22, mar_1], needs: 1)) fails e
      and e.message
        == "You've already sent a tip about that problem and street for the week of Mar 1."
    expect cy.send(sending_weeks([], needs: 1)) fails e and e.message == "Choose at least one week."
    expect cy.send(sending_weeks([feb_22, day("2026-08-24")], needs: 1)) fails e
      and e.message == "Choose this week, or one of the 25 before it."
    expect incident_words(editor) == [] and cy.send(Server.following.mine()).is_empty()
    expect ann.send(Server.following.mine()).map(tip => tip.sent.details.weeks) == [[mar_1]]
  })
}

test "a change can't add a week that's taken or isn't on offer, or leave none" {
  play(() => {
    (ann, _, _, _) = four_neighbors(set_up_town())
    ann.send(sending_weeks([feb_22, feb_15, feb_22], needs: 1))
    ann.send(sending_weeks([mar_1], needs: 1))
    expect ann.send(choosing(ann, [mar_1, feb_22, feb_15])) fails e
      and e.message.ends_with("for the weeks of Feb 15, Feb 22.")
    for week in ["2026-08-24", "2027-03-08", "2027-02-23"] {
      expect ann.send(choosing(ann, [mar_1, day(week)])) fails e
        and e.message.contains("25 before it")
    }

    expect ann.send(choosing(ann, [])) fails e and e.message == "Choose at least one week."
    expect ann.send(Server.following.mine()).map(tip => tip.sent.details.weeks)
      == [[mar_1], [feb_15, feb_22]]
  })
}

// ## Through the page

fn card_lines(tab: BrowserTab) -> List<Text> { tab.texts(css(".progress h3, dt, dd")) }

test "dates that cross New Year give both years, even if only their last week does" with test_tabs {
  play(() => {
    editor = set_up_town()
    (ann, bo, _, _) = four_neighbors(editor)
    ann.send(sending_weeks([day("2026-12-14"), day("2026-12-21"), day("2026-12-28")], needs: 1))
    for week in [day("2026-12-28"), feb_22] { bo.send(sending_weeks([week], needs: 1)) }
    expect ann.open_tab("/tips").texts(css(".week")) == ["Dec 14, 2026 – Jan 3, 2027"]
    expect bo.open_tab("/tips").texts(css(".week"))
      == ["Feb 22 – Feb 28, 2027", "Dec 28, 2026 – Jan 3, 2027"]

    office = editor.open_tab("/incidents")
    expect office.texts(css("td.week")) == ["Dec 28, 2026 – Jan 3, 2027"]
    office.click("Dry taps")
    expect office.texts(css(".summary"))
      == ["Dec 28, 2026 – Jan 3, 2027 · 2 tips from 2 households"]
  })
}

test "a card tells of each week, and puts together those that are alike" with test_tabs {
  play(() => {
    (ann, bo, cy, di) = four_neighbors(set_up_town())
    (jan_4, jan_25, feb_8) = (day("2027-01-04"), day("2027-01-25"), day("2027-02-08"))
    ann.send(sending_weeks([jan_4, jan_25, feb_8, feb_15, feb_22, mar_1], needs: 2))
    for writer in [copy bo, copy cy] {
      writer.send(sending_weeks([jan_4, feb_22, mar_1], needs: 1))
    }

    for writer in [copy bo, copy ann] { writer.send(sending_weeks([day("2026-12-07")], needs: 1)) }
    di.send(sending_weeks([feb_22, jan_25], needs: 3))
    tab = ann.open_tab("/tips")
    expect tab.texts(css(".stage")) == ["Open", "Open", "Sealed"]
      and tab.is_visible("0 sealed, 2 open")
    expect card_lines(tab) == [
      "Open in 3 weeks",
      "Jan 4 – Jan 10, 2027; Mar 1 – Mar 7, 2027",
      "Since Mar 1, 2027, with 2 other households",
      "Feb 22 – Feb 28, 2027",
      "Since Mar 1, 2027, with 3 other households",
      "Sealed in 3 weeks",
      "Jan 25 – Jan 31, 2027; Feb 8 – Feb 21, 2027",
      "No tip like it is open yet",
    ]
    expect tab.is_visible("Only you can see a sealed week. Each needs 2 other households.")
  })
}

test "leaving holds the sealed weeks until they're saved, and the open ones never help again"
    with test_tabs {
  play(() => {
    editor = set_up_town()
    (ann, bo, cy, di) = four_neighbors(editor)
    open_one_of_two(ann, bo)
    editor.send(taking_out(id_of(editor, "ann"), seen: 1))
    editor.send(recording(id_of(editor, "ann"), mill_lane, "4"))
    tab = ann.open_tab("/tips")
    expect tab.texts(css(".stage")) == ["Open", "On hold"]
    expect card_lines(tab)[3..5] == ["On hold in 1 week", "Feb 22 – Feb 28, 2027"]

    cy.send(sending_weeks([feb_22, mar_1], needs: 2, words: "Cy"))
    di.send(sending_weeks([feb_22], needs: 1, words: "Di"))
    expect incident_words(editor) == [(mar_1, ["Ann", "Bo"])]
    expect card_lines(cy.open_tab("/tips")) == [
      "Sealed in 2 weeks",
      "Feb 22 – Feb 28, 2027",
      "No tip like it is open yet",
      "Mar 1 – Mar 7, 2027",
      "Reporters already have tips like it",
    ]

    _ = ann.send(editing(ann, _ => {}))
    expect stages([ann, cy, di]) == [:open, :open, :open, :sealed, :open]
    expect incident_words(editor) == [(feb_22, ["Ann", "Bo", "Cy", "Di"])]
    expect household_counts(editor) == [[3, 2]]
  })
}

test "a week that opens between two incidents joins them, and their follow-ups" with test_tabs {
  set_time_limit(5m)
  play(() => {
    editor = set_up_town()
    (ann, bo, cy, di) = four_neighbors(editor)
    ann.send(sending_weeks([feb_15, feb_22, mar_1], needs: 1, words: "Ann"))
    bo.send(sending_weeks([feb_15, mar_1], needs: 1, words: "Bo"))
    expect incident_words(editor) == [(feb_15, ["Ann", "Bo"]), (mar_1, ["Ann", "Bo"])]
    _ = editor.send(following_up(dry_taps(), status: :published))
    wait(1m)
    _ = editor.send(following_up(dry_taps_in("2027-02-15"), status: :looking))
    anns = ann.open_tab("/tips")
    expect anns.texts(css(".note-weeks, .story")) == [
      "Looking into it",
      "About Feb 15 – Feb 21, 2027",
      "Published",
      "About Mar 1 – Mar 7, 2027",
    ]
    anns.close()

    cy.send(sending_weeks([feb_22], needs: 1, words: "Cy"))
    di.send(sending_weeks([feb_22], needs: 1, words: "Di"))
    if each(false, true) {
      kill()
      start([])
    }

    for writer in [ann, bo, cy, di] {
      expect writer.open_tab("/tips").texts(css(".story")) == ["Looking into it"]
    }

    tab = editor.open_tab("/incidents")
    expect tab.texts(css("td.week, td.households, td .story"))
      == ["Feb 15 – Mar 7, 2027", "3", "Looking into it"]
    expect tab.texts(css(".stats dd")) == ["1", "1", "4", "0"]
    for (week, count) in [("Feb 15 – Feb 21", 2), ("Feb 22 – Feb 28", 3), ("Mar 1 – Mar 7", 2)] {
      tab.visit("/incidents?show=pattern")
      expect tab.count(css(".mark")) == 3
      tab.click("Dry taps on Mill Lane, {week}, 2027: {count} households")
      expect tab.texts(css(".summary")) == ["Feb 15 – Mar 7, 2027 · 4 tips"]
    }

    expect tab.texts(css(".week-counts dd")) == ["2", "3", "2"]
      and tab.value("The story") == "looking"
    expect tab.texts(css(".words")) == ["Ann", "Bo", "Cy", "Di"]
    expect tab.texts(css(".quote-weeks"))[..2]
      == ["3 weeks: Feb 15 – Mar 7, 2027", "2 weeks: Feb 15 – Feb 21, 2027; Mar 1 – Mar 7, 2027"]
  })
}

// In this test and the next, the tab may or may not have heard of the change before the press.
test "a writer whose week opens while they're withdrawing is told, and can try again"
    with test_tabs {
  play(() => {
    (ann, bo, cy, di) = four_neighbors(set_up_town())
    ann.send(sending_weeks([feb_15, feb_22, mar_1], needs: 2))
    bo.send(sending_weeks([feb_15], needs: 1))
    cy.send(sending_weeks([mar_1], needs: 1))
    tab = ann.open_tab("/tips")
    tab.click("Withdraw Dry taps on Mill Lane")
    expect tab.texts(css(".withdrawal > *")) == ["Taken back", "Feb 15 – Mar 7, 2027"]
    out_of_sight(tab, () => di.send(sending_weeks([feb_22, mar_1], needs: 2)))
    tab.click("Withdraw it")
    expect tab.is_visible(stopped) and stages([ann]) == [:sealed, :sealed, :open]
    expect tab.texts(css(".withdrawal > *"))
      == ["Taken back", "Feb 15 – Feb 28, 2027", "Open, and staying", "Mar 1 – Mar 7, 2027"]

    if each(false, true) {
      tab.click("Keep it")
      tab.click("Withdraw Dry taps on Mill Lane")
    }

    tab.click("Withdraw it")
    expect tab.is_visible("Your tip's sealed weeks have been withdrawn.")
    expect stages([ann]) == [:open] and tab.count(css("dialog[open]")) == 0
    expect not tab.is_visible("Withdraw Dry taps on Mill Lane")
  })
}

const stopped =
  "Your tip has opened for the week of Mar 1, so nothing was done. Check it and try again."

fn out_of_sight(tab: BrowserTab, change: fn()) {
  hears = each(true, false)
  if not hears { tab.set_network(:offline) }
  change()
  if hears { wait(5s) } else { tab.set_network(:ok) }
}

test "a writer whose week opens while they're changing it is told, and keeps their other weeks"
    with test_tabs {
  play(() => {
    (ann, bo, _, _) = four_neighbors(set_up_town())
    ann.send(sending_weeks([feb_22, mar_1], needs: 1, words: "Ann"))
    tab = ann.open_tab("/tips")
    tab.click("Change Dry taps on Mill Lane")
    fill_in_tip(tab, words: "Second thoughts")
    for week in ["Mar 1 – Mar 7, 2027", "Feb 15 – Feb 21, 2027"] { tab.click(week) }
    out_of_sight(tab, () => bo.send(sending_weeks([mar_1], needs: 1)))
    tab.click("Save")
    expect tab.is_visible(stopped) and stages([ann]) == [:sealed, :open]
    expect tab.is_disabled("Mar 1 – Mar 7, 2027") and not tab.is_visible("In your own words")

    tab.click("Save")
    details = newest_tip(ann).sent.details
    expect details.words == "Ann" and details.weeks == [feb_15, feb_22, mar_1]
  })
}

test "a week that opened before the dialog did stops nothing, and an open tip can gain weeks"
    with test_tabs {
  play(() => {
    (ann, bo, _, _) = four_neighbors(set_up_town())
    ann.send(sending_weeks([feb_22, mar_1], needs: 1))
    tab = ann.open_tab("/tips")
    bo.send(sending_weeks([feb_15, mar_1], needs: 1))
    wait(5s)
    tab.click("Withdraw Dry taps on Mill Lane")
    tab.click("Withdraw it")
    tab.click("Change Dry taps on Mill Lane")
    tab.type("From", "Feb 15 – Feb 21, 2027")
    tab.click("Save")
    expect stages([ann]) == [:open, :sealed, :open] and tab.count(css("dialog[open]")) == 0
  })
}

test "a tip keeps weeks that are no longer on offer, but gains none on a closed street"
    with test_tabs {
  set_time_limit(5m)
  play(() => {
    (sender, _, _, _) = four_neighbors(set_up_town())
    sender.send(sending_weeks(topics.recent_weeks(mar_1), needs: 2))
    wait(24h * 9)
    tab = signed_in("ann").open_tab("/tips")
    tab.click("Change Dry taps on Mill Lane")
    fill_in_tip(tab, words: "Still dry.")
    tab.click("Mar 8 – Mar 14, 2027")
    tab.click("Save")
    expect tab.texts(css(".words")) == ["Still dry."]
    expect card_lines(tab)[..2] == ["Sealed in 27 weeks", "Sep 7, 2026 – Mar 14, 2027"]
    tab.close()

    _ = signed_in("editor").send(closing(mill_lane, "Mill Lane"))
    wait(24h * 7)
    ann = signed_in("ann")
    expect ann.send(editing(ann, typed => typed.weeks.push(day("2027-03-15")))) fails e
      and e.message.contains("no longer takes tips")

    later = ann.open_tab("/tips", browser: "phone")
    later.click("Change Dry taps on Mill Lane")
    expect later.count(css(".boxes input")) == 27 and not later.is_visible("Mar 15 – Mar 21, 2027")
    later.click("Sep 7 – Sep 13, 2026")
    later.click("Save")
    expect card_lines(later)[..2] == ["Sealed in 26 weeks", "Sep 14, 2026 – Mar 14, 2027"]
  })
}
