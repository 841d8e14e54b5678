// The limits on what's typed, which count characters and not bytes.
import test_tabs { css }
import server/scenarios
import ./following
import ./home
import ./main { play }
import ./streets
import ./town { couple_and_neighbors, fill_in_tip, newest_tip, sending, set_up_town, stages }

with scenarios, test_tabs

fn emoji(count: Int) -> Text { "😀".repeat(count) }

test "a tip, a follow-up, a street and a house are accepted at their limits, and refused past them" {
  set_time_limit(5m)
  play(() => {
    editor = set_up_town()
    (ann, _, bo, cy) = couple_and_neighbors(editor)
    anns = ann.open_tab("/new-tip")
    for (words, contact, refusal) in [
      (2_001, 0, "Say what happened, in up to 2,000 characters."),
      (2_000, 201, "Keep that to 200 characters."),
    ] {
      fill_in_tip(anns, problem: "Dry taps", words: emoji(words), contact: emoji(contact), needs: 1)
      anns.click("Seal and send")
      expect anns.texts(css(".field-error")) == [refusal]
      expect ann.send(Server.following.mine()).is_empty()
    }

    fill_in_tip(anns, contact: emoji(200))
    anns.click("Seal and send")
    bo.send(sending(needs: 1))
    details = newest_tip(ann).sent.details
    expect details.words == emoji(2_000) and details.contact == emoji(200)
    expect stages([ann, bo]) == [:open, :open]

    office = editor.open_tab("/incidents/1/2027-03-01/no_water")
    office.type("Message to the residents", emoji(1_001))
    office.click("Save")
    expect office.is_visible("Keep the message to 1,000 characters.")
    expect newest_tip(ann).notes.is_empty()
    office.type("Message to the residents", emoji(1_000))
    office.click("Save")
    expect newest_tip(ann).notes[0].update.details.message == emoji(1_000)

    office.visit("/streets")
    office.type("New street", emoji(81))
    office.click("Add street")
    expect office.is_visible("Enter a street name of up to 80 characters.")
    office.type("New street", emoji(80))
    office.click("Add street")
    expect editor.send(Server.streets.list()).map(street => Text(street.name))
      == ["Mill Lane", "Oak Street", emoji(80)]

    cys = cy.open_tab("/tips")
    cys.click("I've moved")
    cys.type("Your street", "Mill Lane")
    cys.type("House number", emoji(61))
    cys.click("Tell the editor")
    expect cys.is_visible("Enter a house number of up to 60 characters.")
    expect cy.send(Server.home.mine()).stated is none
    cys.type("House number", emoji(60))
    cys.click("Tell the editor")
    expect cy.send(Server.home.mine()).stated == "{emoji(60)} Mill Lane"
  })
}
