import test_tabs { BrowserTab, css }
import time
import zone
import server/scenarios { anonymous, becomes_true, TestClient, wait }
import ../share/topics { Problem, Subject }
import ./account { signed_in }
import ./main { play }
import ./people { id_of, invited }
import ./tips { Details }
import ./town {
  busy_town, day, dry_taps, dry_taps_in, four_neighbors, mar_1, mill_lane, newest_tip, oak_street,
  recording, resident, sending, set_up_town, weekly_counts,
}
import ./records
import ./corroboration

with scenarios

test "an incident has its open tips in order, and nothing of one that's still sealed" {
  play(() => {
    (editor, (rae, _)) = (set_up_town(), invited("rae", :reporter))
    writers: [(Str, records.House, corroboration.Needed)] = [
      ("ann", "1", 1), ("cy", "3", 5), ("bo", "2", 1), ("al", "1", 1),
    ]
    for (name, house, needs) in writers {
      resident(editor, name, house).send(sending(needs: needs, words: "From {name}"))
      wait(1m)
    }

    incident = each(rae, editor).send(Server.incidents.one(dry_taps()))
    expect incident.quotes.map(quote => quote.words) == ["From ann", "From bo", "From al"]
    expect weekly_counts(incident.summary) == [2] and incident.summary.tip_count == 3
    expect incident.summary.last_opened_at == incident.quotes[2].opened_at
    expect rae.send(Server.incidents.list()) == [incident.summary]
  })
}

test "there's no incident while every tip is sealed" {
  play(() => {
    editor = set_up_town()
    resident(editor, "ann", "1").send(sending(needs: 1))
    expect editor.send(Server.incidents.list()).is_empty()
    expect editor.send(Server.incidents.one(dry_taps())) fails e and e.kind is :not_found
  })
}

test "residents and visitors can't read incidents, nor can a reporter who has left the newsroom" {
  play(() => {
    (editor, (rae, rae_id)) = (set_up_town(), invited("rae", :reporter))
    (ann, bo) = (resident(editor, "ann", "1"), resident(editor, "bo", "2"))
    for writer in [copy ann, bo] { writer.send(sending(needs: 1)) }
    editor.send(Server.people.set_role(rae_id, :resident))
    for person in [ann, rae] {
      expect person.send(Server.incidents.list()) fails e and e.kind is :forbidden
      expect person.send(Server.incidents.one(dry_taps())) fails e and e.kind is :forbidden
    }

    expect anonymous().send(Server.incidents.list()) fails e and e.kind is :signed_out
  })
}

// Otherwise the editor could find a writer by moving people and watching the incident.
test "an incident, and its writers' count of it, stay as they are when one of them moves" {
  play(() => {
    editor = set_up_town()
    (ann, bo) = (resident(editor, "ann", "1"), resident(editor, "bo", "2"))
    for writer in [copy ann, bo] { writer.send(sending(needs: 1)) }
    before = editor.send(Server.incidents.one(dry_taps()))
    editor.send(recording(id_of(editor, "bo"), mill_lane, "1", seen: 2))
    expect editor.send(Server.incidents.one(dry_taps())) == before
      and newest_tip(ann).weeks[0].opening?.support == 1
  })
}

test "weeks in a row are one incident, and a week with no open tip divides two" {
  play(() => {
    editor = set_up_town()
    (ann, bo, cy, _) = four_neighbors(editor)
    opened = [
      dry_taps_in("2026-12-28"),
      dry_taps_in("2027-01-04"),
      dry_taps_in("2027-01-18"),
      Topic { ..dry_taps_in("2027-01-11"), street: oak_street },
      Topic { ..dry_taps_in("2027-01-11"), problem: :sewage },
    ]
    for topic in opened {
      for writer in [copy ann, copy bo] { writer.send(sending(topic, needs: 1)) }
      wait(1m)
    }

    for week in ["2027-01-11", "2027-01-04"] { cy.send(sending(dry_taps_in(week), needs: 1)) }
    listed = editor.send(Server.incidents.list())
    expect listed.map(it => it.topic) == [opened[0], opened[4], opened[3], opened[2]]
    expect listed.map(weekly_counts) == [[2, 3], [2], [2], [2]] and listed[0].tip_count == 5
    expect editor.send(Server.incidents.one(opened[each(0, 1)])).summary == listed[0]

    // These are a sealed week, the week before, and a day that isn't a Monday.
    for week in ["2027-01-11", "2026-12-21", "2027-01-05", "0000-01-01", "9999-12-31"] {
      expect editor.send(Server.incidents.one(dry_taps_in(week))) fails e and e.kind is :not_found
    }
  })
}

// ## Through the page

test "an incident of several weeks has one row, and a count and a mark for each" with test_tabs {
  play(() => {
    editor = set_up_town()
    (ann, bo, cy, _) = four_neighbors(editor)
    for week in ["2026-12-28", "2027-01-04", "2027-01-11", "2027-01-18"] {
      for writer in [copy ann, copy bo] { writer.send(sending(dry_taps_in(week), needs: 1)) }
    }

    cy.send(sending(dry_taps_in("2027-01-11"), needs: 1))
    for writer in [copy ann, copy bo] { writer.send(sending(needs: 1)) }
    tab = editor.open_tab("/incidents")
    expect tab.texts(css("td.week")) == ["Mar 1 – Mar 7, 2027", "Dec 28, 2026 – Jan 24, 2027"]
    expect tab.texts(css("td.households")) == ["2", "3"]
    expect tab.has_text(css("thead"), "Most households in a week")
    expect tab.texts(css(".stats dd")) == ["2", "1", "11", "2"]

    // The grid has the last eight weeks, so it leaves out the first two of these.
    tab.click("By street and week")
    expect tab.texts(css(".mark")) == ["2", "2", "3"]
    tab.click("Dry taps on Mill Lane, Jan 18 – Jan 24, 2027: 2 households")
    expect tab.texts(css(".summary")) == ["Dec 28, 2026 – Jan 24, 2027 · 9 tips"]
    expect tab.texts(css(".week-counts dt")) == ["Dec 28", "Jan 4", "Jan 11", "Jan 18"]
    expect tab.texts(css(".week-counts dd")) == ["2", "2", "3", "2"]
    expect tab.texts(css(".nearby small")) == ["Mar 1 – Mar 7, 2027 · 2 households"]
    tab.click("Dry taps")
    expect tab.texts(css(".nearby small"))
      == ["Dec 28, 2026 – Jan 24, 2027 · up to 3 households in a week"]
  })
}

test "the list has each incident and its households, newest first, and the totals" with test_tabs {
  play(() => {
    _ = busy_town()
    tab = invited("rae", :reporter).0.open_tab("/")
    expect tab.texts(css(".stats dd")) == ["4", "2", "12", "4"]
    expect tab.texts(css(".row-link"))
      == ["Dry taps", "Streetlights out", "Missed garbage pickup", "Dry taps"]
    expect tab.texts(css("td.street")) == ["Mill Lane", "Mill Lane", "Oak Street", "Mill Lane"]
    expect tab.texts(css("td.week"))[2..] == ["Feb 22 – Feb 28, 2027", "Feb 8 – Feb 14, 2027"]
    expect tab.texts(css("td.households")) == ["3", "2", "4", "2"]
    expect not tab.is_visible("People") and not tab.is_visible("Send a tip")
  })
}

test "an incident's screen has the words, and the street's other incidents" with test_tabs {
  play(() => {
    tab = busy_town().open_tab("/incidents/1/2027-03-01/no_water")
    expect tab.texts(css("h1")) == ["Dry taps on Mill Lane"]
    expect tab.texts(css(".summary")) == ["Mar 1 – Mar 7, 2027 · 4 tips from 3 households"]

    // Al's and Bo's opened together, and then Ann's and Cy's.
    expect tab.texts(css(".words")) == [
      "I couldn't wash before work.",
      "Only a trickle at night.",
      "Not a drop since Monday. We carry buckets from my sister's.",
      "The water company hung up on me.",
    ]
    expect tab.texts(css(".contact"))[..2] == ["Gave no way to reach them", "Bo, 555-0101"]
    expect tab.texts(css(".nearby small"))
      == ["Mar 1 – Mar 7, 2027 · 2 households", "Feb 8 – Feb 14, 2027 · 2 households"]

    tab.click("Streetlights out")
    expect tab.texts(css("h1")) == ["Streetlights out on Mill Lane"]
    tab.visit("/incidents/1/2027-03-01/sewage")
    expect tab.is_visible("There's no such incident.")
  })
}

test "an incident appears on a reporter's screen as it opens" with test_tabs {
  play(() => {
    editor = set_up_town()
    tab = invited("rae", :reporter).0.open_tab("/")
    resident(editor, "ann", "1").send(sending(needs: 1))
    wait(5s)
    expect tab.is_visible("Nothing has opened yet")
    resident(editor, "bo", "2").send(sending(needs: 1))
    expect becomes_true(5s, () => tab.texts(css("td.households")) == ["2"])
  })
}

test "the grid puts each incident under its street and week, until that's eight weeks old"
    with test_tabs {
  play(() => {
    editor = busy_town()
    tab = editor.open_tab("/incidents")
    tab.click("By street and week")
    expect tab.texts(css("thead th"))[1..]
      == ["Mar 1", "Feb 22", "Feb 15", "Feb 8", "Feb 1", "Jan 25", "Jan 18", "Jan 11"]
    expect tab.texts(css("tbody strong")) == ["Mill Lane", "Oak Street"]
    marks = tab.texts(css(".marks")).map(text => text.replace(" ", ""))
    expect marks[..8] == ["32", "", "", "2", "", "", "", ""]
    expect marks[8..] == ["", "4", "", "", "", "", "", ""]
    tab.click("Missed garbage pickup on Oak Street, Feb 22 – Feb 28, 2027: 4 households")
    expect tab.texts(css("h1")) == ["Missed garbage pickup on Oak Street"]
    tab.close()

    wait(24h * 7 * 7)
    later = signed_in("editor").open_tab("/incidents?show=pattern", browser: "laptop")
    expect later.texts(css(".mark")) == ["3", "2"]
      and later.texts(css("tbody strong")) == ["Mill Lane"]
  })
}

// ## Searching by date

// Opens an incident of that many weeks in a row.
fn open_run(writers: [TestClient], problem: Problem, first: time.Date, count: Int) {
  weeks = List.filled_by(count, i => first.plus_days(7 * i) else panic("that's a date"))
  for writer in writers {
    details = Details { words: "Again.", needs: 1, weeks }
    writer.send(Server.tips.send(details, Subject { street: mill_lane, problem }))
  }
}

fn found_by(tab: BrowserTab, search: Str) -> List<Text> {
  tab.type("Search", search)
  wait(1s)
  tab.texts(css("td.week"))
}

test "incidents are found by their dates and months, and sorted in order of time" with test_tabs {
  play(() => {
    editor = set_up_town()
    writers = [resident(editor, "ann", "4"), resident(editor, "bo", "9")]
    open_run(writers, :missed_garbage, day("2027-01-04"), 1)
    open_run(writers, :no_water, day("2026-12-21"), 7)
    open_run(writers, :power_cut, day("2027-02-22"), 1)
    (taps, garbage, power): (Text, Text, Text) =
      ("Dec 21, 2026 – Feb 7, 2027", "Jan 4 – Jan 10, 2027", "Feb 22 – Feb 28, 2027")
    tab = editor.open_tab("/incidents")
    tab.click("Dates")
    expect tab.texts(css("td.week")) == [taps, garbage, power]
    expect found_by(tab, "Dec 21") == [taps] and found_by(tab, "2026") == [taps]
    expect found_by(tab, "Jan") == [taps, garbage]
    expect found_by(tab, "Feb") == [taps, power]
    expect found_by(tab, "Jan 10") == [garbage]
    expect found_by(tab, "2027") == [taps, garbage, power]
    expect found_by(tab, "Oct") == []
  })
}

test "a search needs each of its words in one row, and leaves the totals alone" with test_tabs {
  play(() => {
    tab = busy_town().open_tab("/incidents")
    searches: [(Str, List<Text>)] = [
      ("mill feb", ["Dry taps", "Mill Lane", "Feb 8 – Feb 14, 2027"]),
      ("oak february", ["Missed garbage pickup", "Oak Street", "Feb 22 – Feb 28, 2027"]),
      ("taps mar", ["Dry taps", "Mill Lane", "Mar 1 – Mar 7, 2027"]),
      ("oak march", []),
    ]
    for (search, row) in searches {
      _ = found_by(tab, search)
      expect tab.texts(css(".row-link, td.street, td.week")) == row
      expect tab.texts(css(".stats dd"))[..2] == ["4", "2"]
    }
  })
}

type WeeksAgo = Int where 0 <= it <= 25

test "a row is found by all that it shows, and by just the months that it runs through" (
  ends: [WeeksAgo; 2],
) with test_tabs {
  set_time_limit(5m)
  first = mar_1.plus_days(-7 * max(ends[0], ends[1])) else panic("that's a date")
  count = (ends[0] - ends[1]).abs() + 1
  days = first.through(first.plus_days(7 * count - 1) else panic("that's a date"))
  play(() => {
    editor = set_up_town()
    open_run([resident(editor, "ann", "4"), resident(editor, "bo", "9")], :no_water, first, count)
    tab = editor.open_tab("/incidents")

    // The <time> says how long ago its last tip opened, which isn't searched.
    shown = tab.texts(css("tbody td:not(:has(time))")).join(" ")
    expect found_by(tab, shown).size == 1
    for month in [8, 9, 10, 11, 12, 1, 2, 3, 4] {
      name =
        zone.format("%B", (time.Date.of(2027, month, 1) else panic("that's a date")).start_of_day())
      expect (found_by(tab, name).size == 1) == days.any(it => it.month == month)
    }
  })
}
