import test_tabs { BrowserTab, css }
import server/scenarios { TestClient, wait }
import ./account { signed_in }
import ./main { play }
import ./people { id_of, invited }
import ./streets
import ./town {
  four_neighbors, mill_lane, oak_street, recording, resident, sending, set_up_town, stages, stating,
  taking_out,
}

with scenarios

fn listed(editor: TestClient) -> List<Text> {
  editor.send(Server.households.list()).map(household => {
    "{household.address.street}/{household.address.house}: {household.residents.join(", ")}"
  })
}

test "people at one address share a household, however it's typed" {
  play(() => {
    editor = signed_in("editor")
    (mill, oak) = (editor.send(Server.streets.add("Mill")), editor.send(Server.streets.add("Oak")))
    editor.send(recording(invited("bo").1, mill, " 12a"))
    editor.send(recording(invited("ann").1, mill, "12 A"))
    editor.send(recording(invited("cy").1, oak, "12a"))
    editor.send(recording(invited("di").1, mill, "Rose Cottage"))
    editor.send(recording(invited("flo").1, mill, "9"))
    expect listed(editor) == ["1/9: flo", "1/12a: ann, bo", "2/12a: cy", "1/Rose Cottage: di"]
  })
}

test "a space that was pasted from elsewhere doesn't make a second household" {
  house: House = each("12\u{a0}A", "12\tA", "12\u{202f}a", "12\u{3000}A", "12\u{200b}A")
  play(() => {
    editor = signed_in("editor")
    mill = editor.send(Server.streets.add("Mill"))
    editor.send(recording(invited("ann").1, mill, "12 A"))
    editor.send(recording(invited("bo").1, mill, house))
    expect listed(editor) == ["1/12 A: ann, bo"]
  })
}

test "housemates who punctuate their address differently don't open each other's tips" {
  play(() => {
    editor = set_up_town()
    writers = [resident(editor, "ann", "12 Apt 3"), resident(editor, "al", "12, Apt. 3")]
    for writer in writers { writer.send(sending(needs: 1)) }
    expect stages(writers) == [:sealed, :sealed]
  })
}

test "flat 3 at number 16 isn't number 163" {
  play(() => {
    editor = set_up_town()
    editor.send(recording(invited("ann").1, mill_lane, "16 3"))
    editor.send(recording(invited("bo").1, mill_lane, "163"))
    expect listed(editor) == ["1/16 3: ann", "1/163: bo"]
  })
}

test "only a resident who can sign in is recorded, and only on a listed street" {
  play(() => {
    (editor, (_, ann), (_, rae)) = (signed_in("editor"), invited("ann"), invited("rae", :reporter))
    mill = editor.send(Server.streets.add("Mill"))
    expect editor.send(recording(ann, 7, "1")) fails e and e.message.contains("listed streets")
    expect editor.send(recording(rae, mill, "1")) fails e and e.message.contains("newsroom")
    expect editor.send(recording("nobody", mill, "1")) fails e and e.kind is :not_found
    editor.send(Server.people.set_disabled(ann, true))
    expect editor.send(recording(ann, mill, "1")) fails e and e.message.contains("disabled")
    expect listed(editor).is_empty()
  })
}

test "someone leaves their household if they're taken out, disabled or hired" {
  play(() => {
    (editor, (_, ann)) = (signed_in("editor"), invited("ann"))
    editor.send(recording(ann, editor.send(Server.streets.add("Mill")), "1"))
    editor.send(
      each(
        taking_out(ann, seen: 1),
        Server.people.set_disabled(ann, true),
        Server.people.set_role(ann, :reporter),
      )
    )
    expect listed(editor) == ["1/1: "]
  })
}

test "an invitee leaves their household if that's taken back, or they're invited as a reporter" {
  play(() => {
    editor = signed_in("editor")
    editor.send(Server.people.invite("ann", "ann@example.com", :resident))
    ann = id_of(editor, "ann")
    editor.send(recording(ann, editor.send(Server.streets.add("Mill")), "1"))
    editor.send(
      each(Server.people.withdraw(ann), Server.people.invite("ann", "ann@example.com", :reporter))
    )
    expect editor.send(Server.households.list())[0].residents.is_empty()
  })
}

test "a screen that's out of date doesn't undo another editor's record" {
  play(() => {
    (editor, (_, ann)) = (signed_in("editor"), invited("ann"))
    mill = editor.send(Server.streets.add("Mill"))
    editor.send(recording(ann, mill, "1"))
    expect editor.send(recording(ann, mill, "2")) fails e and e.code == "changed_elsewhere"
    editor.send(recording(ann, mill, "2", seen: 1))
    expect listed(editor) == ["1/1: ", "1/2: ann"]
  })
}

test "only an editor sees or changes who lives where" {
  play(() => {
    (editor, (ann, ann_id), (rae, _)) =
      (signed_in("editor"), invited("ann"), invited("rae", :reporter))
    street = editor.send(Server.streets.add("Mill"))
    editor.send(recording(ann_id, street, "1"))
    (person, address) = (each(ann, rae), AddressFields { street, house: "1" })
    expect person.send(Server.households.list()) fails e and e.kind is :forbidden
    expect person.send(recording(ann_id, street, "2", seen: 1)) fails e and e.kind is :forbidden
    expect person.send(taking_out(ann_id, seen: 1)) fails e and e.kind is :forbidden
    expect person.send(Server.households.correct(1, Edit.of(address, address))) fails e
      and e.kind is :forbidden
  })
}

test "an address can be corrected, but not to another household's" {
  play(() => {
    editor = signed_in("editor")
    street = editor.send(Server.streets.add("Mill"))
    editor.send(recording(invited("ann").1, street, "1"))
    editor.send(recording(invited("bo").1, street, "2b"))
    was = AddressFields { street, house: "1" }
    clash = Server.households.correct(1, Edit.of(was, AddressFields { street, house: "2 B" }))
    expect editor.send(clash) fails e and e.message == "Another household has that address."
    _ = editor.send(Server.households.correct(1, Edit.of(was, AddressFields {
      street,
      house: "3",
    })))

    expect listed(editor) == ["1/2b: bo", "1/3: ann"]
  })
}

// ## Through the page

test "the editor records two housemates, and then one moves away" with test_tabs {
  play(() => {
    (editor, _, _) = (signed_in("editor"), invited("ann"), invited("bo"))
    for name in ["Mill Lane", "Oak Street"] { _ = editor.send(Server.streets.add(name)) }
    tab = editor.open_tab("/people")
    expect tab.texts(css(".standing")) == ["Needs a household", "Needs a household", "Active"]
    tab.click("Record ann's household")
    tab.type(css("dialog select"), "Oak Street")
    tab.type("House number", "12")
    tab.click(css("dialog .primary"))

    tab.click("Record bo's household")
    tab.type(css("dialog select"), "Mill Lane")
    tab.type("House number", "12")
    expect tab.count(css("[role=option]")) == 0
    tab.type(css("dialog select"), "Oak Street")
    tab.type("House number", "1")
    tab.click(css("[role=option]", text: "12 · ann"))
    tab.click(css("dialog .primary"))
    expect tab.texts(css("td .link")) == ["12 Oak Street", "12 Oak Street"]

    wait(1s)
    tab.click("Change ann's household")
    tab.click("Moved away")
    expect listed(editor) == ["2/12: bo"]
  })
}

test "each street shows its households, and counts those that someone lives in" with test_tabs {
  play(() => {
    (editor, (_, cy)) = (signed_in("editor"), invited("cy"))
    (mill, oak) = (editor.send(Server.streets.add("Mill")), editor.send(Server.streets.add("Oak")))
    editor.send(recording(cy, mill, "4"))
    editor.send(recording(cy, oak, "7", seen: 1))
    for name in ["ann", "bo"] { editor.send(recording(invited(name).1, mill, "21")) }
    tab = editor.open_tab("/streets")
    expect tab.texts(css(".tally")) == ["1 household", "1 household"]
    expect tab.texts(css(".street li small")) == ["Nobody now", "ann, bo", "cy"]

    tab.click("Correct 21 Mill")
    tab.type("House number", "2")
    tab.click("Save")
    expect listed(editor) == ["1/2: ann, bo", "1/4: ", "2/7: cy"]
  })
}

// ## The warning before a new household

// Returns the editor, and their dialog for a newcomer, with Mill Lane chosen.
fn recording_a_newcomer() -> (TestClient, BrowserTab) {
  editor = set_up_town()
  _ = four_neighbors(editor)
  others: [(Str, Int, House)] = [
    ("eve", mill_lane, "12 Apt 3"), ("flo", mill_lane, "20"), ("gus", mill_lane, "20"),
    ("hal", mill_lane, "120"), ("ida", oak_street, "20"),
  ]
  for (name, street, house) in others { editor.send(recording(invited(name).1, street, house)) }
  _ = invited("new")
  tab = editor.open_tab("/people")
  tab.click("Record new's household")
  tab.type(css("dialog select"), "Mill Lane")
  (editor, tab)
}

fn warns(tab: BrowserTab) -> Bool {
  is_marked = tab.is_visible("New household")
  expect tab.screen().contains("This will be a new household.") == is_marked
  is_marked
}

test "the editor is warned of a new household, and shown those with a number in common"
    with test_tabs {
  (house, houses, residents): (Str, List<Text>, List<Text>) = each(
    ("12 Flat 3", ["12", "12 Apt 3"], ["cy", "eve"]),
    ("3", ["12 Apt 3"], ["eve"]),
    ("020", ["20"], ["flo, gus"]),
    ("Rose Cottage", [], []),
  )
  play(() => {
    (editor, tab) = recording_a_newcomer()
    expect not warns(tab)
    tab.type("House number", house)
    expect warns(tab)
    expect (tab.texts(css(".similar strong")), tab.texts(css(".similar small")))
      == (houses, residents)

    // It's only a warning.
    tab.press("tab")
    tab.click("Record household")
    expect listed(editor).has("1/{house}: new")
  })
}

test "picking one of those records the newcomer there" with test_tabs {
  play(() => {
    (editor, tab) = recording_a_newcomer()
    tab.type("House number", "020")
    tab.click("Record here: 20")
    expect tab.count(css("dialog[open]")) == 0
    expect listed(editor).filter(row => row.contains("20"))
      == ["1/20: flo, gus, new", "2/20: ida", "1/120: hal"]

    // The spelling that was passed over doesn't come back.
    if each(false, true) { tab.reload() }
    wait(1s)
    tab.click("Change new's household")
    expect tab.value("House number") == "20" and not warns(tab)
  })
}

test "there's no warning for another spelling of an address that the street has" with test_tabs {
  play(() => {
    (editor, tab) = recording_a_newcomer()
    tab.type("House number", "12, Apt. 3")
    tab.type(css("dialog select"), "Oak Street")
    expect warns(tab) and tab.count(css(".similar li")) == 0
    tab.type(css("dialog select"), "Mill Lane")
    expect not warns(tab) and tab.count(css(".similar li")) == 0
    tab.click("Record household")
    expect listed(editor).has("1/12 Apt 3: eve, new")
  })
}

test "an address that a resident gave gets the warning too, with nothing typed" with test_tabs {
  play(() => {
    editor = set_up_town()
    _ = resident(editor, "ann", "12 Apt 3")
    invited("al").0.send(stating(mill_lane, "12 Flat 3"))
    tab = editor.open_tab("/people")
    tab.click("Review al's address")
    expect warns(tab)
    tab.click("Record here: 12 Apt 3")
    expect listed(editor) == ["1/12 Apt 3: al, ann"]
    expect editor.send(Server.households.waiting_count()) == 0
  })
}
