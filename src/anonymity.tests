import ./records { Words }

// Two tips that were sent at the same instant, and open together.
fn testimony_after(tips: [(Str, Words)]) -> Testimony {
  var db = State {}
  now = Moment.epoch()
  topic = Topic { street: 1, week: time.date(now), problem: :no_water }
  for household, (author, words) in tips {
    db.homes.put(author, household)
    db.save_tip(
      Resident { id: author },
      topic.subject(),
      [topic.week],
      Tip { household, needs: 1, words, contact: "", sent_at: now },
      now,
    )
  }

  db.testimony(Journalist { id: "rae" }, topic)
}

// The editor knows everyone's id.
test "tips that were sent at the same instant aren't listed in the order of their writers' ids" {
  first = testimony_after([("ann", "No water"), ("bo", "Dry taps")])
  expect first.quotes.size == 2
  expect first == testimony_after([("bo", "No water"), ("ann", "Dry taps")])
}

const taps = Subject { street: 1, problem: :no_water }

fn week_number(number: Int) -> time.Date { time.Date.from_day_number(4 + 7 * number) }

// Each writer is in a household of their own, and all use the same words.
fn send_weeks(edit db: State, household: Int, serial: Int?, numbers: [Int], at: Int) {
  (author, now) = ("{household}", Moment.epoch() + 1m * at)
  db.homes.put(author, household)
  tip = Tip { serial, household, needs: 1, words: "Dry", contact: "", sent_at: now }
  db.save_tip(Resident { id: author }, taps, numbers.map(week_number), tip, now)
}

// Each quote's weeks, and the minute in which it first opened.
fn quoted(db: State, number: Int) -> List<(List<Int>, Int)> {
  db.testimony(Journalist { id: "rae" }, taps.in_week(week_number(number))).quotes.map(quote => {
    (
      quote.weeks.map(week => week.day_number() / 7),
      (quote.opened_at - Moment.epoch()).ms() / 60_000,
    )
  })
}

test "an incident has each tip once, with the weeks that are open there, by when the first opened" {
  var db = State {}
  (ann, bo) = each((1, 2), (2, 1))
  send_weeks(edit db, ann, 1, [0, 2, 3, 4, 5], at: 1)
  send_weeks(edit db, bo, 1, [0], at: 2)
  send_weeks(edit db, bo, 2, [4], at: 3)
  send_weeks(edit db, 3, 1, [2, 3], at: 4)
  expect quoted(db, 0) == [([0], 2), ([0], 2)]
  expect quoted(db, 3) == [([2, 3, 4], 3), ([4], 3), ([2, 3], 4)]
}

test "tips that have no serial stay apart, even with one writer's same words at one instant" {
  var db = State {}
  for household in [1, 2] {
    for number in [0, 1] { send_weeks(edit db, household, none, [number], at: 0) }
  }

  expect quoted(db, 0) == [([0], 0), ([0], 0), ([1], 0), ([1], 0)]
}
