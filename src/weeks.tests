// Scenes in which a tip names several weeks.
import time
import server/scenarios { TestClient }
import ./following
import ./incidents
import ./main { play }
import ./town {
  choosing, day, editing, feb_15, feb_22, four_neighbors, mar_1, newest_tip, sending_weeks,
  set_up_town, stages, weekly_counts, weeks_that_are, withdrawing,
}

with scenarios

// Each incident's first week and its tips' words, earliest first.
fn incidents_of(reporter: TestClient) -> List<(time.Date, List<Text>)> {
  listed = reporter.send(Server.incidents.list()).sorted_by(summary => summary.topic.week)
  listed.map(summary => {
    quotes = reporter.send(Server.incidents.one(summary.topic)).quotes
    (summary.topic.week, quotes.map(quote => quote.words).sorted())
  })
}

fn counts_of(reporter: TestClient) -> List<List<Int>> {
  reporter.send(Server.incidents.list()).map(weekly_counts)
}

fn open_one_of_two(ann: TestClient, bo: TestClient) {
  ann.send(sending_weeks([feb_22, mar_1], needs: 1, words: "Ann"))
  bo.send(sending_weeks([mar_1], needs: 1, words: "Bo"))
}

test "a tip opens in the week where it has its backing, and stays sealed in the other" {
  play(() => {
    editor = set_up_town()
    (ann, bo, _, _) = four_neighbors(editor)
    open_one_of_two(ann, bo)
    expect incidents_of(editor) == [(mar_1, ["Ann", "Bo"])] and counts_of(editor) == [[2]]
    expect ann.send(Server.following.mine()).size == 1
    expect newest_tip(ann).weeks.map(it => (it.week, it.stage, it.has_incident))
      == [(feb_22, :sealed, false), (mar_1, :open, true)]
  })
}

test "households that name different weeks never add up, and withdrawing leaves the open week" {
  play(() => {
    editor = set_up_town()
    (ann, bo, cy, di) = four_neighbors(editor)
    ann.send(sending_weeks([feb_15, feb_22, mar_1], needs: 2, words: "Ann"))
    bo.send(sending_weeks([feb_15], needs: 1, words: "Bo"))
    cy.send(sending_weeks([mar_1], needs: 1, words: "Cy"))
    expect incidents_of(editor) == []

    (withdrawal, change) = (withdrawing(ann), choosing(ann, [feb_22, mar_1]))
    di.send(sending_weeks([feb_22, mar_1], needs: 2, words: "Di"))
    expect incidents_of(editor) == [(mar_1, ["Ann", "Cy", "Di"])] and counts_of(editor) == [[3]]
    expect ann.send(withdrawal) fails e and e.message.contains("has opened for the week of Mar 1")
    expect ann.send(change) fails e and e.message.contains("has opened for the week of Mar 1")
    expect stages([ann, bo]) == [:sealed, :sealed, :open, :sealed]

    ann.send(withdrawing(ann))
    expect newest_tip(ann).sent.details.weeks == [mar_1] and stages([ann]) == [:open]
  })
}

test "once a week has opened, its writer can only add weeks and drop sealed ones" {
  play(() => {
    editor = set_up_town()
    (ann, bo, cy, di) = four_neighbors(editor)
    open_one_of_two(ann, bo)
    shown = newest_tip(ann)
    changes = [
      editing(ann, typed => { typed.words = "All fine" }),
      editing(ann, typed => { typed.needs = 2 }),
      editing(ann, typed => { typed.contact = "555-0101" }),
    ]
    for change in changes {
      expect ann.send(change) fails e and e.message.contains("can't be changed")
    }

    expect ann.send(choosing(ann, [feb_22])) fails e
      and e.message.contains("Mar 1, which has to stay")
    expect newest_tip(ann) == shown

    _ = ann.send(choosing(ann, [mar_1, feb_15]))
    cy.send(sending_weeks([feb_15, feb_22], needs: 1, words: "Cy"))
    expect incidents_of(editor) == [(feb_15, ["Ann", "Cy"]), (mar_1, ["Ann", "Bo"])]
    cy.send(withdrawing(cy))
    di.send(sending_weeks([feb_22], needs: 1))
    expect weeks_that_are(newest_tip(cy), :open) == [feb_15]
      and stages([cy, di]) == [:open, :sealed]
  })
}

test "a save is judged as a whole, and a refusal saves nothing" {
  play(() => {
    editor = set_up_town()
    (ann, bo, cy, _) = four_neighbors(editor)
    ann.send(sending_weeks([feb_22, mar_1], needs: 3))
    bo.send(sending_weeks([feb_22], needs: 1))
    _ = ann.send(editing(ann, typed => {
      typed.weeks = [mar_1]
      typed.needs = 1
    }))

    expect ann.send(sending_weeks([feb_22, mar_1], needs: 1)) fails e
      and e.message
        == "You've already sent a tip about that problem and street for the week of Mar 1."
    expect cy.send(sending_weeks([], needs: 1)) fails e and e.message == "Choose at least one week."
    expect cy.send(sending_weeks([feb_22, day("2026-08-24")], needs: 1)) fails e
      and e.message == "Choose this week, or one of the 25 before it."
    expect incidents_of(editor) == [] and cy.send(Server.following.mine()).is_empty()
    expect ann.send(Server.following.mine()).map(tip => tip.sent.details.weeks) == [[mar_1]]
  })
}

test "a change can't take another tip's weeks or leave none, and a repeated week counts once" {
  play(() => {
    (ann, _, _, _) = four_neighbors(set_up_town())
    ann.send(sending_weeks([feb_22, feb_15, feb_22], needs: 1))
    ann.send(sending_weeks([mar_1], needs: 1))
    expect ann.send(choosing(ann, [mar_1, feb_22, feb_15])) fails e
      and e.message.ends_with("for the weeks of Feb 15, Feb 22.")
    expect ann.send(choosing(ann, [])) fails e and e.message == "Choose at least one week."
    expect ann.send(Server.following.mine()).map(tip => tip.sent.details.weeks)
      == [[mar_1], [feb_15, feb_22]]
  })
}
