// A resident's screen follows other people's changes, and none of those may touch what's typed.
import calls { Edit }
import test_tabs { css }
import server/scenarios { TestClient, wait }
import ../share/topics { Subject }
import ./households { AddressFields }
import ./main { play }
import ./people { id_of }
import ./streets
import ./tips { Details }
import ./town {
  feb_22, fill_in_tip, mar_1, mill_lane, newest_tip, oak_street, recording, renaming, resident,
  sending, sending_weeks, set_up_town, taking_out,
}

with scenarios, test_tabs

// What can happen meanwhile that leaves the writer a resident, and their tip's street open.
type Event =
  | record(is_on_oak: Bool)
  | take_out
  | correct_address(is_on_oak: Bool)
  | add_street
  | rename_street(is_oak: Bool)
  | neighbors_open_tips

type Events = List<Event> where 1 <= it.size <= 4

fn street_id(is_oak: Bool) -> Int {
  if is_oak { oak_street } else { mill_lane }
}

fn household_of_ann(editor: TestClient) -> Int? {
  editor.send(Server.people.list()).first_where(person => person.name == "ann")?.household
}

// `step` is different at each call, and keeps the names apart.
fn happen(editor: TestClient, event: Event, step: Int) {
  (ann, household) = (id_of(editor, "ann"), household_of_ann(editor))
  match event {
    :record(is_on_oak) => editor.send(recording(ann, street_id(is_on_oak), "9", seen: household))
    :take_out => editor.send(taking_out(ann, seen: household))
    :correct_address(is_on_oak) => {
      was = editor.send(Server.households.list()).first_where(it => it.id == 1)?.address
        else panic("its street stays")
      address = AddressFields { street: street_id(is_on_oak), house: "10{step}" }
      _ = editor.send(Server.households.correct(1, Edit.of(was, address)))
    }
    :add_street => _ = editor.send(Server.streets.add("Ash Row {step}"))
    :rename_street(is_oak) => {
      name = editor.send(Server.streets.list()).first_where(it => it.id == street_id(is_oak))?.name
        else panic("those two stay")
      _ = editor.send(renaming(street_id(is_oak), name, "Elm Row {step}"))
    }
    :neighbors_open_tips => for name in ["bo{step}", "cy{step}"] {
      resident(editor, name, name).send(sending(needs: 1))
    }
  }
}

const typed = Details { words: "Not a drop.", needs: 30, contact: "555-0101", weeks: [mar_1] }

// Leaves Ann with a household, since she can't save a tip without one.
fn meanwhile(editor: TestClient, events: Events) {
  for step, event in events {
    happen(editor, event, step)
    wait(2s)
  }

  if household_of_ann(editor) is none { happen(editor, :record(is_on_oak: false), events.size) }
  wait(2s)
}

test "a new tip is sent as it was typed, whatever happens meanwhile" (
  events: Events,
  chooses_oak: Bool,
) {
  set_time_limit(5m)
  play(() => {
    editor = set_up_town()
    ann = resident(editor, "ann", "1")
    tab = ann.open_tab("/new-tip")
    fill_in_tip(tab, problem: "Dry taps")
    if chooses_oak { fill_in_tip(tab, street: "Oak Street") }
    fill_in_tip(tab, words: typed.words, contact: typed.contact, needs: typed.needs)
    meanwhile(editor, events)
    tab.click("Seal and send")
    sent = newest_tip(ann).sent
    expect sent.id.subject == Subject { street: street_id(chooses_oak), problem: :no_water }
    expect sent.details == typed
  })
}

test "a change to a tip is saved as it was typed, whatever happens meanwhile" (events: Events) {
  set_time_limit(5m)
  play(() => {
    editor = set_up_town()
    ann = resident(editor, "ann", "1")
    ann.send(sending(needs: 50))
    tab = ann.open_tab("/tips")
    tab.click("Change Dry taps on Mill Lane")
    fill_in_tip(tab, words: typed.words, contact: typed.contact, needs: typed.needs)
    meanwhile(editor, events)
    tab.click("Save")
    expect newest_tip(ann).sent.details == typed
  })
}

// ## Shared devices

// The first keeps the page from storing a field. The second keeps the browser from saving it with
// the tab, and from offering it again.
const unkept = "form[data-never-store][autocomplete=off]"

test "neither the page nor the browser may keep any field that's about a tip" {
  (address, opening): (Str, Str?) = each(
    ("/new-tip", none),
    ("/tips", none),
    ("/tips", some("Change Dry taps on Mill Lane")),
    ("/tips", some("Withdraw Dry taps on Mill Lane")),
  )
  has_open_week = each(false, true)
  play(() => {
    editor = set_up_town()
    ann = resident(editor, "ann", "1")
    ann.send(sending_weeks([feb_22, mar_1], needs: 1))
    if has_open_week { resident(editor, "bo", "2").send(sending(needs: 1)) }
    tab = ann.open_tab(address)
    if opening is some(button) { tab.click(button) }
    expect tab.count(css("input, select, textarea"))
      == tab.count(css("{unkept} input, {unkept} select, {unkept} textarea"))
    expect tab.count(css("[autocomplete]")) == tab.count(css("[autocomplete=off]"))
  })
}

test "the next to sign in on a tab gets nothing of a tip that was left half-written there" {
  (is_change, signs_out) = (each(false, true), each(true, false))
  play(() => {
    editor = set_up_town()
    (ann, _) = (resident(editor, "ann", "1"), resident(editor, "al", "1"))
    ann.send(sending(needs: 1))
    tab = ann.open_tab("/new-tip")
    tab.click("Your tips")
    tab.click(
      if is_change { "Change Dry taps on Mill Lane" } else { css("nav a", text: "Send a tip") }
    )
    fill_in_tip(tab, words: typed.words, contact: typed.contact, needs: typed.needs)
    if signs_out {
      if is_change { tab.click("Save") }
      tab.click("Sign out")
    } else {
      expect ann.post("/_calls/sign_out", "").status() == 204
      wait(1m)
    }

    expect not tab.screen().contains(typed.words)
    tab.type("Email", "al@example.com")
    tab.type("Password", "a-password")
    tab.click("Sign in")
    expect tab.texts(css(".account-link")) == ["al"] and not tab.screen().contains(typed.words)
    if signs_out { tab.back() }
    expect not tab.screen().contains(typed.words)
    tab.visit("/new-tip")
    expect tab.value("In your own words") == "" and not tab.screen().contains(typed.words)
  })
}
