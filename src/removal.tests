// Scenes in which the editor removes a street.
import calls { Edit }
import test_tabs { BrowserTab, css }
import time
import server/scenarios { anonymous, kill, start, TestClient, wait }
import ./account { joined }
import ./following
import ./home
import ./households { AddressFields }
import ./main { play }
import ./people { id_of, invited }
import ./streets { StreetName }
import ./tips
import ./town {
  changing, choosing, closing, couple_and_neighbors, declining, Delay, dry_taps_on, feb_22,
  fill_in_tip, incident_rows, mar_1, mill_lane, newest_tip, oak_street, race, recording, removing,
  renaming, resident, sending, set_up_town, stages, stating, taking_out, withdrawing,
}

with scenarios

// This was listed by mistake. It has the highest number, which a later street mustn't get again.
const mill_ln = 3

data Cast { editor: TestClient, ann: TestClient, bo: TestClient, cy: TestClient, di: TestClient }

// Ann and Bo are in households 1 and 2, on Mill Lane. Cy and Di have none.
fn Cast.new() -> Cast {
  editor = set_up_town()
  _ = editor.send(Server.streets.add("Mill Ln"))
  (ann, bo) = (resident(editor, "ann", "4"), resident(editor, "bo", "9"))
  Cast { editor, ann, bo, cy: joined("cy"), di: joined("di") }
}

const someone_recorded = "can't be removed, because someone is recorded on it."
const address_waiting = "can't be removed, because an address on it is waiting to be confirmed."
const has_tips = "can't be removed, because it has tips."
const already_gone = "That street has already been removed."

fn street_names(editor: TestClient) -> List<Text> {
  editor.send(Server.streets.list()).map(street => Text(street.name))
}

fn addresses(editor: TestClient) -> List<(Int, Text)> {
  editor.send(Server.households.list()).map(it => (it.address.street, Text(it.address.house)))
}

// Also checks that the refusal changes nothing.
fn refusal(editor: TestClient, name: StreetName) -> Text {
  before =
    (editor.send(Server.streets.list()), addresses(editor), editor.send(Server.people.list()))
  editor.send(removing(editor, name)) catch e {
    expect (
      editor.send(Server.streets.list()),
      addresses(editor),
      editor.send(Server.people.list()),
    ) == before
    return e.message.replace("{name} ", "")
  }

  "It was removed."
}

test "only the editor removes a street, open or closed, and it stays removed" {
  play(() => {
    Cast { editor, ann, .. } = Cast()
    removal = removing(editor, "Mill Ln")
    for person in [copy ann, invited("rae", :reporter).0] {
      expect person.send(removal) fails e and e.kind is :forbidden
    }

    expect anonymous().send(removal) fails e and e.kind is :signed_out
    editor.send(removal)
    expect street_names(editor) == ["Mill Lane", "Oak Street"]
    _ = editor.send(closing(oak_street, "Oak Street"))
    editor.send(removing(editor, "Oak Street"))
    kill()
    start([])
    expect street_names(editor) == ["Mill Lane"]
    expect editor.send(Server.streets.add("Ash Row")) == 4
  })
}

test "a street can't be removed while someone is recorded on it, or waiting to be" {
  play(() => {
    Cast { editor, di, .. } = Cast()
    editor.send(recording(id_of(editor, "cy"), mill_ln, "12"))
    di.send(stating(mill_ln, "15"))
    expect refusal(editor, "Mill Ln") == someone_recorded
    editor.send(recording(id_of(editor, "cy"), mill_lane, "12", seen: 3))
    expect refusal(editor, "Mill Ln") == address_waiting
    editor.send(declining(id_of(editor, "di"), mill_ln, "15"))
    editor.send(removing(editor, "Mill Ln"))
    expect addresses(editor) == [(mill_lane, "4"), (mill_lane, "9"), (mill_lane, "12")]
  })
}

test "a street that has open tips can't be removed, and that's the last of the reasons" {
  play(() => {
    Cast { editor, ann, bo, di, .. } = Cast()
    for writer in [ann, bo] { writer.send(sending(dry_taps_on(oak_street), needs: 1)) }
    expect refusal(editor, "Oak Street") == has_tips
    _ = editor.send(closing(oak_street, "Oak Street"))
    expect refusal(editor, "Oak Street") == has_tips
    expect incident_rows(editor) == [("Oak Street", 2, [2])]

    di.send(stating(oak_street, "15"))
    expect refusal(editor, "Oak Street") == address_waiting
    editor.send(recording(id_of(editor, "cy"), oak_street, "1"))
    expect refusal(editor, "Oak Street") == someone_recorded
  })
}

test "a tip from a removed household still counts as its own, beside those of new ones" {
  play(() => {
    Cast { editor, ann, cy, di, .. } = Cast()
    editor.send(recording(id_of(editor, "cy"), mill_ln, "12"))
    for writer in [copy cy, copy ann] { writer.send(sending(needs: 1)) }
    cards = (newest_tip(ann), newest_tip(cy))
    editor.send(recording(id_of(editor, "cy"), mill_lane, "12", seen: 3))
    editor.send(removing(editor, "Mill Ln"))
    expect incident_rows(editor) == [("Mill Lane", 2, [2])]
    expect (newest_tip(ann), newest_tip(cy)) == cards

    if each(false, true) {
      kill()
      start([])
    }

    editor.send(recording(id_of(editor, "di"), mill_lane, "15"))
    di.send(sending(needs: 1))
    expect stages([di]) == [:open] and incident_rows(editor) == [("Mill Lane", 3, [3])]
  })
}

test "a removed street's name is free, for a new street or a renamed one" {
  play(() => {
    editor = Cast().editor
    editor.send(recording(id_of(editor, "cy"), oak_street, "12"))
    editor.send(taking_out(id_of(editor, "cy"), seen: 3))
    _ = editor.send(closing(oak_street, "Oak Street"))
    editor.send(removing(editor, "Oak Street"))
    for name in ["Ash Row", "oak street"] { _ = editor.send(Server.streets.add(name)) }
    expect street_names(editor) == ["Ash Row", "Mill Lane", "Mill Ln", "oak street"]
    expect editor.send(Server.streets.list()).all(street => not street.is_closed)
    expect addresses(editor) == [(mill_lane, "4"), (mill_lane, "9")]

    editor.send(removing(editor, "Ash Row"))
    _ = editor.send(renaming(mill_ln, "Mill Ln", "Ash Row"))
    expect street_names(editor) == ["Ash Row", "Mill Lane", "oak street"]
  })
}

test "a late call about a removed street is refused, even if another has its name" {
  play(() => {
    Cast { editor, ann, di, .. } = Cast()
    (cy, address) = (id_of(editor, "cy"), AddressFields { street: mill_ln, house: "12" })
    editor.send(recording(cy, mill_ln, "12"))
    editor.send(taking_out(cy, seen: 3))
    removal = removing(editor, "Mill Ln")
    editor.send(removal)
    _ = editor.send(Server.streets.add("Mill Ln"))

    expect editor.send(removal) fails e and e.message == already_gone
    expect editor.send(closing(mill_ln, "Mill Ln")) fails e and e.message == already_gone
    expect editor.send(Server.households.correct(3, Edit.of(address, address))) fails e
      and e.message.contains("already been removed")

    unlisted = "Choose one of the listed streets."
    expect ann.send(sending(dry_taps_on(mill_ln), needs: 1)) fails e and e.message == unlisted
    expect di.send(stating(mill_ln, "15")) fails e and e.message == unlisted
    expect editor.send(recording(cy, mill_ln, "12")) fails e and e.message == unlisted
  })
}

test "of a removal and a call that would use its street, made at once, just one works" (
  delays: [Delay; 2],
) {
  set_time_limit(5m)
  reason = each(someone_recorded, address_waiting, has_tips)
  play(() => {
    Cast { editor, ann, bo, di, .. } = Cast()
    ann.send(sending(dry_taps_on(mill_ln), needs: 1))
    rival = if reason == someone_recorded {
      editor.new_call(recording(id_of(editor, "cy"), mill_ln, "12"))
    } else if reason == address_waiting {
      di.new_call(stating(mill_ln, "15"))
    } else {
      bo.new_call(sending(dry_taps_on(mill_ln), needs: 1))
    }

    statuses = race([editor.new_call(removing(editor, "Mill Ln")), rival], delays)
    if statuses[0] == 200 {
      expect statuses[1] == 400 and street_names(editor) == ["Mill Lane", "Oak Street"]
      expect addresses(editor).size == 2 and incident_rows(editor).is_empty()
      expect editor.send(Server.households.waiting_count()) == 0
    } else {
      expect statuses == [403, 200] and refusal(editor, "Mill Ln") == reason
    }
  })
}

// ## Sealed tips

test "sealed tips don't stop a removal, and carry on as they do on a closed street" {
  play(() => {
    Cast { editor, ann, bo, .. } = Cast()
    ann.send(sending(dry_taps_on(mill_ln), needs: 1))
    bo.send(sending(dry_taps_on(mill_ln), needs: 2))
    sent = newest_tip(ann).sent
    editor.send(removing(editor, "Mill Ln"))
    expect newest_tip(ann).sent == sent and stages([ann, bo]) == [:sealed, :sealed]
    expect ann.send(choosing(ann, [feb_22, mar_1])) fails e and e.kind is :invalid

    is_withdrawn = each(false, true)
    if is_withdrawn { ann.send(withdrawing(ann)) }
    _ = bo.send(changing(bo, needs: 1))
    if is_withdrawn {
      expect ann.send(Server.following.mine()).is_empty() and incident_rows(editor).is_empty()
    } else {
      expect incident_rows(editor) == [("Mill Ln (no longer listed)", 2, [2])]
    }
  })
}

test "a removed street's sealed tips don't match those of the next street to be listed" {
  play(() => {
    Cast { editor, ann, bo, .. } = Cast()
    ann.send(sending(dry_taps_on(mill_ln), needs: 1))
    editor.send(removing(editor, "Mill Ln"))
    street = editor.send(Server.streets.add(each("Mill Ln", "Ash Row")))
    bo.send(sending(dry_taps_on(street), needs: 1))
    expect stages([ann, bo]) == [:sealed, :sealed]
    expect newest_tip(ann).street_name == "Mill Ln (no longer listed)"
  })
}

// ## The editor's screen

fn street_cards(office: BrowserTab) -> List<Text> { office.texts(css(".street h2")) }

test "the editor removes a street after a confirmation that names it, and it's in no choice"
    with test_tabs {
  play(() => {
    Cast { editor, ann, di, .. } = Cast()
    office = editor.open_tab("/streets")
    office.click("Remove Mill Ln")
    expect office.has_text(css("dialog[open]"), "Remove Mill Ln?")
    office.click("Cancel")
    expect street_cards(office) == ["Mill Lane", "Mill Ln", "Oak Street"]
    office.click("Remove Mill Ln")
    office.click("Remove it")
    expect street_cards(office) == ["Mill Lane", "Oak Street"]
    expect office.is_visible("Mill Ln has been removed.")

    people = editor.open_tab("/people")
    people.click("Record cy's household")
    for tab in [ann.open_tab("/new-tip"), di.open_tab("/tips"), people] {
      expect tab.texts(css("[name=street] option"))
        == ["Choose a street", "Mill Lane", "Oak Street"]
    }
  })
}

test "a removal goes by how things stand when the editor confirms" with test_tabs {
  // The editor's screen may or may not have caught up when they press.
  delay = each(0s, 5s)
  play(() => {
    Cast { editor, di, .. } = Cast()
    (office, colleague) = (editor.open_tab("/streets"), invited("ed", :editor).0)
    office.click("Remove Mill Ln")
    di.send(stating(mill_ln, "15"))
    wait(delay)
    office.click("Remove it")
    expect office.is_visible("Mill Ln {address_waiting}")
    office.click("Cancel")

    office.click("Remove Oak Street")
    colleague.send(removing(colleague, "Oak Street"))
    wait(delay)
    office.click("Remove it")
    wait(5s)
    expect office.has_text(css("dialog[open]"), already_gone)
    office.click("Cancel")
    expect street_cards(office) == ["Mill Lane", "Mill Ln"]
  })
}

test "a street isn't removed under a name that the confirmation didn't give" with test_tabs {
  play(() => {
    editor = Cast().editor
    office = editor.open_tab("/streets")
    office.click("Remove Mill Ln")
    _ = editor.send(renaming(mill_ln, "Mill Ln", "Mill Close"))
    wait(each(0s, 5s))
    office.click("Remove it")
    expect office.is_visible("That street is now called Mill Close, so it wasn't removed.")
    office.click("Cancel")

    wait(5s)
    office.click("Remove Mill Close")
    office.click("Remove it")
    expect street_cards(office) == ["Mill Lane", "Oak Street"]
  })
}

test "an editor whose street is removed while they edit it is told so" with test_tabs {
  (button, field, told): (Str, Str, Str) = each(
    ("Edit Mill Ln", "Name", already_gone),
    (
      "Correct 12 Mill Ln",
      "House number",
      "That household has already been removed, along with its street.",
    ),
  )
  play(() => {
    editor = Cast().editor
    editor.send(recording(id_of(editor, "cy"), mill_ln, "12"))
    editor.send(taking_out(id_of(editor, "cy"), seen: 3))
    office = editor.open_tab("/streets")
    office.click(button)
    office.type(field, "Mill End")
    editor.send(removing(editor, "Mill Ln"))
    wait(each(0s, 5s))
    office.click("Save")
    wait(5s)
    expect office.has_text(css("dialog[open]"), told)
    office.click("Cancel")
    expect street_cards(office) == ["Mill Lane", "Oak Street"] and addresses(editor).size == 2
  })
}

// ## Forms in which it had been chosen

test "someone who had chosen a removed street has to choose another, and keeps what they typed"
    with test_tabs {
  // Their screens may or may not have caught up when they press.
  delay = each(0s, 5s)
  play(() => {
    Cast { editor, ann, di, .. } = Cast()
    (anns, dis) = (ann.open_tab("/new-tip"), di.open_tab("/tips"))
    fill_in_tip(anns, problem: "Dry taps", street: "Mill Ln", words: "Not a drop.")
    dis.type("Your street", "Mill Ln")
    dis.type("House number", "15")
    editor.send(removing(editor, "Mill Ln"))
    wait(delay)
    for _ in 0..2 {
      anns.click("Seal and send")
      dis.click("Tell the editor")
      wait(5s)
      expect ann.send(Server.following.mine()).is_empty()
      expect di.send(Server.home.mine()).stated is none
    }

    expect (anns.value("In your own words"), dis.value("House number")) == ("Not a drop.", "15")
    fill_in_tip(anns, street: "Mill Lane")
    anns.click("Seal and send")
    dis.type("Your street", "Mill Lane")
    dis.click("Tell the editor")
    tip = newest_tip(ann)
    expect (tip.street_name, tip.sent.details.words) == ("Mill Lane", "Not a drop.")
    expect di.send(Server.home.mine()).stated == "15 Mill Lane"
  })
}

test "a tip that was begun on its writer's old street isn't sent about their new one"
    with test_tabs {
  play(() => {
    Cast { editor, cy, .. } = Cast()
    editor.send(recording(id_of(editor, "cy"), mill_ln, "12"))
    tab = cy.open_tab("/new-tip")
    fill_in_tip(tab, problem: "Dry taps", words: "Not a drop.")
    editor.send(recording(id_of(editor, "cy"), oak_street, "12", seen: 3))
    editor.send(removing(editor, "Mill Ln"))
    wait(5s)
    tab.click("Seal and send")
    expect cy.send(Server.following.mine()).is_empty()
    fill_in_tip(tab, street: "Mill Lane")
    tab.click("Seal and send")
    expect newest_tip(cy).street_name == "Mill Lane"
  })
}

test "an editor who had chosen a removed street for a household has to choose another"
    with test_tabs {
  play(() => {
    editor = Cast().editor
    office = editor.open_tab("/people")
    office.click("Record cy's household")
    office.type(css("dialog select"), "Mill Ln")
    office.type("House number", "12")
    editor.send(removing(editor, "Mill Ln"))
    wait(each(0s, 5s))
    office.click("Record household")
    wait(5s)
    expect addresses(editor).size == 2 and office.value("House number") == "12"
    expect not office.is_visible("New household")
    office.type(css("dialog select"), "Mill Lane")
    office.click("Record household")
    expect addresses(editor).has((mill_lane, "12"))
  })
}

test "the dialog of a tip on a removed street offers no more weeks" with test_tabs {
  play(() => {
    Cast { editor, ann, .. } = Cast()
    ann.send(sending(dry_taps_on(mill_ln), needs: 1))
    editor.send(removing(editor, "Mill Ln"))
    tab = ann.open_tab("/tips")
    tab.click("Change Dry taps on Mill Ln (no longer listed)")
    expect tab.count(css(".boxes input")) == 1
    expect tab.screen().contains("The paper no longer takes tips about this street")
    fill_in_tip(tab, words: "Still dry.")
    tab.click("Save")
    expect tab.texts(css(".words")) == ["Still dry."]
  })
}

// ## The card of a tip on a removed street

const stranded = "This street was removed, so no new tip can come to back this one. You can send another about a listed street."

test "a sealed tip's card says that its street was removed, whoever else has written"
    with test_tabs {
  play(() => {
    Cast { editor, ann, bo, .. } = Cast()
    ann.send(sending(needs: 1))
    ann.send(sending(dry_taps_on(oak_street), needs: 1))
    if each(false, true) { bo.send(sending(dry_taps_on(oak_street), needs: 2)) }
    tab = ann.open_tab("/tips")
    editor.send(removing(editor, "Oak Street"))
    wait(5s)
    (needs, unseen) = (
      "Only you can see this. It needs 1 other household.",
      "Your neighbors' sealed tips aren't shown, just as yours isn't shown to them.",
    )
    expect tab.texts(css(".progress")) == [
      "{needs} {stranded} {unseen}",
      "{needs} No tip on this problem, street and week is open yet. {unseen}",
    ]

    tab.click("Change Dry taps on Oak Street (no longer listed)")
    fill_in_tip(tab, words: "Still dry.")
    tab.click("Save")
    expect tab.texts(css(".words")) == ["Still dry.", "No water."]
    tab.click("Withdraw Dry taps on Oak Street (no longer listed)")
    tab.click("Withdraw it")
    expect tab.texts(css(".tip h2")) == ["Dry taps on Mill Lane"]
  })
}

test "a removed street's sealed weeks say whether reporters have such tips, and those are in the grid"
    with test_tabs {
  play(() => {
    editor = set_up_town()
    (ann, _, bo, cy) = couple_and_neighbors(editor)
    details = tips.Details { words: "Dry.", needs: 5, weeks: [feb_22, mar_1] }
    ann.send(Server.tips.send(details, dry_taps_on(oak_street).subject()))
    bo.send(sending(dry_taps_on(oak_street), needs: 1))
    cy.send(sending(dry_taps_on(oak_street), needs: 2))
    editor.send(removing(editor, "Oak Street"))
    _ = cy.send(changing(cy, needs: 1))
    expect stages([bo, cy]) == [:open, :open]
    expect ann.open_tab("/tips").texts(css(".progress h3, dt, dd, .progress .alert")) == [
      "Sealed in 2 weeks",
      "Feb 22 – Feb 28, 2027",
      "No tip like it is open",
      "Mar 1 – Mar 7, 2027",
      "Reporters already have tips like it",
      stranded,
    ]

    office = editor.open_tab("/incidents")
    office.click("By street and week")
    expect office.texts(css("tbody tr")) == ["Oak Street (no longer listed) 2"]
    expect office.texts(css(".mark")) == ["2"]
  })
}

test "no card on a removed street says to wait, whatever its weeks and their stages"
    with test_tabs {
  set_time_limit(5m)
  weeks: List<time.Date> = each([mar_1], [feb_22, mar_1])
  (is_held, opens_later) = each((false, false), (true, false), (false, true))
  is_removed = each(true, false)
  play(() => {
    Cast { editor, ann, bo, .. } = Cast()
    subject = dry_taps_on(oak_street).subject()
    ann.send(Server.tips.send(tips.Details { words: "Dry.", needs: 1, weeks }, subject))
    bo.send(sending(dry_taps_on(oak_street), needs: 2))
    if is_held { editor.send(taking_out(id_of(editor, "ann"), seen: 1)) }
    if is_removed {
      editor.send(removing(editor, "Oak Street"))
    } else {
      _ = editor.send(closing(oak_street, "Oak Street"))
    }

    if opens_later { _ = bo.send(changing(bo, needs: 1)) }
    card = ann.open_tab("/tips").texts(css(".tip"))[0]
    is_waiting = stages([ann]).any(stage => stage is not :open)
    expect card.contains("yet") == (is_waiting and not is_removed)
    expect card.contains(stranded) == (is_waiting and is_removed)
  })
}
