import ./records { Words }

// Two tips that were sent at the same instant, and open together.
fn testimony_after(tips: [(Str, Words)]) -> Testimony {
  var db = State {}
  now = Moment.epoch()
  topic = Topic { street: 1, week: time.date(now), problem: :no_water }
  for household, (author, words) in tips {
    db.homes.put(author, household)
    db.save_tip(
      Resident { id: author },
      topic,
      Tip { household, needs: 1, words, contact: "", sent_at: now },
      now,
    )
  }

  db.testimony(Journalist { id: "rae" }, topic)
}

// The editor knows everyone's id.
test "tips that were sent at the same instant aren't listed in the order of their writers' ids" {
  first = testimony_after([("ann", "No water"), ("bo", "Dry taps")])
  expect first.quotes.size == 2
  expect first == testimony_after([("bo", "No water"), ("ann", "Dry taps")])
}
