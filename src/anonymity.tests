import server/backend
import ./records { Words }
import ./town { nth_monday }

// Two tips that were sent at the same instant, and open together.
fn testimony_after(tips: [(Str, Words)]) -> Testimony {
  var db = State {}
  now = Moment.epoch()
  topic = Topic { street: 1, week: time.date(now), problem: :no_water }
  for household, (author, words) in tips {
    db.homes.put(author, household)
    db.save_tip(
      Resident { id: author },
      topic.subject(),
      [topic.week],
      Tip { household, needs: 1, words, contact: "", sent_at: now },
      now,
    )
  }

  db.testimony(Journalist { id: "rae" }, topic)
}

// The editor knows everyone's id.
test "tips that were sent at the same instant aren't listed in the order of their writers' ids" {
  first = testimony_after([("ann", "No water"), ("bo", "Dry taps")])
  expect first.quotes.size == 2
  expect first == testimony_after([("bo", "No water"), ("ann", "Dry taps")])
}

const taps = Subject { street: 1, problem: :no_water }

// Each writer is in a household of their own, and all use the same words.
fn send_weeks(edit db: State, household: Int, serial: Int?, numbers: [Int], at: Int) {
  (author, now) = ("{household}", Moment.epoch() + 1m * at)
  db.homes.put(author, household)
  tip = Tip { serial, household, needs: 1, words: "Dry", contact: "", sent_at: now }
  db.save_tip(Resident { id: author }, taps, numbers.map(nth_monday), tip, now)
}

// Each quote's weeks, and the minute in which it first opened.
fn quoted(db: State, number: Int) -> List<(List<Int>, Int)> {
  db.testimony(Journalist { id: "rae" }, taps.in_week(nth_monday(number))).quotes.map(quote => {
    (
      quote.weeks.map(week => week.day_number() / 7),
      (quote.opened_at - Moment.epoch()).ms() / 60_000,
    )
  })
}

test "an incident has each tip once, with the weeks that are open there, by when the first opened" {
  var db = State {}
  (ann, bo) = each((1, 2), (2, 1))
  send_weeks(edit db, ann, 1, [0, 2, 3, 4, 5], at: 1)
  send_weeks(edit db, bo, 1, [0], at: 2)
  send_weeks(edit db, bo, 2, [4], at: 3)
  send_weeks(edit db, 3, 1, [2, 3], at: 4)
  expect quoted(db, 0) == [([0], 2), ([0], 2)]
  expect quoted(db, 3) == [([2, 3, 4], 3), ([4], 3), ([2, 3], 4)]
}

// ## Tips from before they had several weeks

// Ann and Bo each have an open tip for weeks 1 and 2, all with the same words and sent at the same
// instant. Cy has a sealed one for week 0. Each open week has a follow-up, the earlier one's last.
fn older_rows(writers_of_week_2: [Int] = [1, 2]) -> State {
  var db = State {}
  db.streets.put(1, Street { name: "Mill Lane" })
  for household in [1, 2] { send_weeks(edit db, household, none, [1], at: 0) }
  for household in writers_of_week_2 { send_weeks(edit db, household, none, [2], at: 0) }
  send_weeks(edit db, 3, none, [0], at: 0)
  for (number, minute) in [(2, 1), (1, 2)] {
    saved_at = Moment.epoch() + 1m * minute
    follow_up = FollowUp { status: :looking, message: "Week {number}", author: "rae", saved_at }
    db.follow_ups.put(TopicKey(taps.in_week(nth_monday(number))), follow_up)
  }

  db
}

fn own_tips(db: State, household: Int) -> List<following.OwnTip> {
  following.mine(backend.fake_user("{household}"), db)
}

test "older tips stay tips of one week, and their incidents join" {
  (db, rae) = (older_rows(), Journalist { id: "rae" })
  expect quoted(db, 1) == [([1], 0), ([1], 0), ([2], 0), ([2], 0)]
  expect db.testimonies(rae).map(((_, it)) => it.weeks.map(week => week.household_count))
    == [[2, 2]]
  expect db.testimonies(rae) == older_rows(writers_of_week_2: [4, 5]).testimonies(rae)
  expect own_tips(db, 1).map(card => card.notes.map(note => Text(note.update.details.message)))
    == [["Week 1"], ["Week 1"]]
  expect own_tips(db, 3).map(card => card.weeks.map(week => week.stage)) == [[:sealed]]
}

test "an older tip can gain a week and is still one tip" {
  var db = older_rows()
  for (household, numbers) in [(1, [0, 2]), (3, [0, 3]), (3, [0]), (2, [2, 3])] {
    var tx = saved_state.fake_tx("{household}", nth_monday(3).start_of_day())
    card = copy own_tips(db, household)[0]
    open = card.weeks.filter(it => it.stage is :open).map(it => it.week)
    typed = tips.Details { ..card.sent.details, weeks: numbers.map(nth_monday) }
    user = backend.fake_user("{household}")
    _ = tips.change(user, edit db, edit tx, card.sent.id, open, Edit.of(card.sent.details, typed))
  }

  expect quoted(db, 1).map(quote => quote.0) == [[0, 2], [1], [1], [2], [0]]
  expect [1, 2, 3].map(household => own_tips(db, household).size) == [2, 2, 1]
}
