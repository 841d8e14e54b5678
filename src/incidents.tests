import test_tabs { css }
import server/scenarios { anonymous, becomes_true, wait }
import ./account { signed_in }
import ./households { recording }
import ./main { play }
import ./people { id_of, invited }
import ./town { busy_town, dry_taps, mill_lane, newest_tip, resident, sending, set_up_town }
import ./records
import ./corroboration

with scenarios

test "an incident has its open tips in order, and nothing of one that's still sealed" {
  play(() => {
    (editor, (rae, _)) = (set_up_town(), invited("rae", :reporter))
    writers: [(Str, records.House, corroboration.Needed)] = [
      ("ann", "1", 1), ("cy", "3", 5), ("bo", "2", 1), ("al", "1", 1),
    ]
    for (name, house, needs) in writers {
      resident(editor, name, house).send(sending(needs: needs, words: "From {name}"))
      wait(1m)
    }

    incident = each(rae, editor).send(Server.incidents.one(dry_taps()))
    expect incident.quotes.map(quote => quote.words) == ["From ann", "From bo", "From al"]
    expect (incident.summary.household_count, incident.summary.tip_count) == (2, 3)
    expect incident.summary.last_opened_at == incident.quotes[2].opened_at
    expect rae.send(Server.incidents.list()) == [incident.summary]
  })
}

test "there's no incident while every tip is sealed" {
  play(() => {
    editor = set_up_town()
    resident(editor, "ann", "1").send(sending(needs: 1))
    expect editor.send(Server.incidents.list()).is_empty()
    expect editor.send(Server.incidents.one(dry_taps())) fails e and e.kind is :not_found
  })
}

test "residents and visitors can't read incidents, nor can a reporter who has left the newsroom" {
  play(() => {
    (editor, (rae, rae_id)) = (set_up_town(), invited("rae", :reporter))
    (ann, bo) = (resident(editor, "ann", "1"), resident(editor, "bo", "2"))
    for writer in [copy ann, bo] { writer.send(sending(needs: 1)) }
    editor.send(Server.people.set_role(rae_id, :resident))
    for person in [ann, rae] {
      expect person.send(Server.incidents.list()) fails e and e.kind is :forbidden
      expect person.send(Server.incidents.one(dry_taps())) fails e and e.kind is :forbidden
    }

    expect anonymous().send(Server.incidents.list()) fails e and e.kind is :signed_out
  })
}

// Otherwise the editor could find a writer by moving people and watching the incident.
test "an incident, and its writers' count of it, stay as they are when one of them moves" {
  play(() => {
    editor = set_up_town()
    (ann, bo) = (resident(editor, "ann", "1"), resident(editor, "bo", "2"))
    for writer in [copy ann, bo] { writer.send(sending(needs: 1)) }
    before = editor.send(Server.incidents.one(dry_taps()))
    editor.send(recording(id_of(editor, "bo"), mill_lane, "1", seen: 2))
    expect editor.send(Server.incidents.one(dry_taps())) == before
      and newest_tip(ann).opening?.support == 1
  })
}

// ## Through the page

test "the list has each incident and its households, newest first, and the totals" with test_tabs {
  play(() => {
    _ = busy_town()
    tab = invited("rae", :reporter).0.open_tab("/")
    expect tab.texts(css(".stats dd")) == ["4", "2", "12", "4"]
    expect tab.texts(css(".row-link"))
      == ["Dry taps", "Streetlights out", "Missed garbage pickup", "Dry taps"]
    expect tab.texts(css("td.street")) == ["Mill Lane", "Mill Lane", "Oak Street", "Mill Lane"]
    expect tab.texts(css("td.week"))[2..] == ["Feb 22 – Feb 28, 2027", "Feb 8 – Feb 14, 2027"]
    expect tab.texts(css("td.households")) == ["3", "2", "4", "2"]
    expect not tab.is_visible("People") and not tab.is_visible("Send a tip")
  })
}

test "an incident's screen has the words, and the street's other incidents" with test_tabs {
  play(() => {
    tab = busy_town().open_tab("/incidents/1/2027-03-01/no_water")
    expect tab.texts(css("h1")) == ["Dry taps on Mill Lane"]
    expect tab.texts(css(".summary")) == ["Mar 1 – Mar 7, 2027 · 4 tips from 3 households"]

    // Al's and Bo's opened together, and then Ann's and Cy's.
    expect tab.texts(css(".words")) == [
      "I couldn't wash before work.",
      "Only a trickle at night.",
      "Not a drop since Monday. We carry buckets from my sister's.",
      "The water company hung up on me.",
    ]
    expect tab.texts(css(".contact"))[..2] == ["Gave no way to reach them", "Bo, 555-0101"]
    expect tab.texts(css(".nearby small"))
      == ["Mar 1 – Mar 7, 2027 · 2 households", "Feb 8 – Feb 14, 2027 · 2 households"]

    tab.click("Streetlights out")
    expect tab.texts(css("h1")) == ["Streetlights out on Mill Lane"]
    tab.visit("/incidents/1/2027-03-01/sewage")
    expect tab.is_visible("There's no such incident.")
  })
}

test "an incident appears on a reporter's screen as it opens" with test_tabs {
  play(() => {
    editor = set_up_town()
    tab = invited("rae", :reporter).0.open_tab("/")
    resident(editor, "ann", "1").send(sending(needs: 1))
    wait(5s)
    expect tab.is_visible("Nothing has opened yet")
    resident(editor, "bo", "2").send(sending(needs: 1))
    expect becomes_true(5s, () => tab.texts(css("td.households")) == ["2"])
  })
}

test "the grid puts each incident under its street and week, until that's eight weeks old"
    with test_tabs {
  play(() => {
    editor = busy_town()
    tab = editor.open_tab("/incidents")
    tab.click("By street and week")
    expect tab.texts(css("thead th"))[1..]
      == ["Mar 1", "Feb 22", "Feb 15", "Feb 8", "Feb 1", "Jan 25", "Jan 18", "Jan 11"]
    expect tab.texts(css("tbody strong")) == ["Mill Lane", "Oak Street"]
    marks = tab.texts(css(".marks")).map(text => text.replace(" ", ""))
    expect marks[..8] == ["32", "", "", "2", "", "", "", ""]
    expect marks[8..] == ["", "4", "", "", "", "", "", ""]
    tab.click("Missed garbage pickup on Oak Street, Feb 22 – Feb 28, 2027: 4 households")
    expect tab.texts(css("h1")) == ["Missed garbage pickup on Oak Street"]
    tab.close()

    wait(24h * 7 * 7)
    later = signed_in("editor").open_tab("/incidents?show=pattern", browser: "laptop")
    expect later.texts(css(".mark")) == ["3", "2"]
      and later.texts(css("tbody strong")) == ["Mill Lane"]
  })
}
