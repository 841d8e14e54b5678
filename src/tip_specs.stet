// What the claims in tips.stet say of a tip's weeks. None of this runs.
part of tips

// ## One writer's week

spec fn week_key(author: Text, subject: Subject, week: time.Date) -> TipKey {
  key_for(subject.in_week(week), author)
}

spec fn saved_in(db: State, author: Text, subject: Subject, week: time.Date) -> Tip? {
  db.saved_tip(week_key(author, subject, week))
}

spec fn is_open_in(db: State, author: Text, subject: Subject, week: time.Date) -> Bool {
  db.is_open(week_key(author, subject, week))
}

spec fn may_add(db: State, author: Text, subject: Subject, week: time.Date, now: Moment) -> Bool {
  db.streets.row(subject.street)?.is_closed == false
    and topics.is_recent_anywhere(week, now)
    and saved_in(db, author, subject, week) is none
}

spec fn is_week_of(db: State, key: TipKey, author: Text, id: TipId) -> Bool {
  key == week_key(author, id.subject, key.0.week)
    and db.saved_tip(key) is some(tip)
    and tip.serial_in(key.0.week) == id.serial
}

spec fn has_week(db: State, author: Text, id: TipId, week: time.Date) -> Bool {
  is_week_of(db, week_key(author, id.subject, week), author, id)
}

// ## A whole tip

spec fn has_just(db: State, author: Text, id: TipId, weeks: [time.Date]) -> Bool {
  every week: time.Date { has_week(db, author, id, week) == weeks.has(week) }
}

spec fn has_seen_open(db: State, author: Text, id: TipId, seen_open: [time.Date]) -> Bool {
  every week: time.Date {
    if has_week(db, author, id, week) and is_open_in(db, author, id.subject, week) {
      seen_open.has(week)
    }
  }
}

spec fn only_adds_offered(
  db: State,
  author: Text,
  id: TipId,
  weeks: [time.Date],
  now: Moment,
) -> Bool {
  weeks.size > 0 and every week in weeks {
    has_week(db, author, id, week) or may_add(db, author, id.subject, week, now)
  }
}

spec fn has_text_of(tip: Tip, details: Details) -> Bool {
  (tip.words, tip.needs, tip.contact) == (details.words, details.needs, details.contact)
}

spec fn has_same_text(one: Details, other: Details) -> Bool {
  (one.words, one.needs, one.contact) == (other.words, other.needs, other.contact)
}

spec fn says_the_same(one: Details, other: Details) -> Bool {
  has_same_text(one, other)
    and every week: time.Date { one.weeks.has(week) == other.weeks.has(week) }
}

// Each week that was chosen, unless it was open, has just what was typed, and counts from its
// writer's household. The other sealed weeks of the tip that was `replaced` are gone. Every other
// row reads as it did, though it may have opened.
spec fn is_all_that_was_saved(
  before: State,
  after: State,
  author: Text,
  subject: Subject,
  typed: Details,
  replaced: TipId?,
) -> Bool {
  every key: TipKey {
    if before.is_open(key) {
      after.saved_tip(key) == before.saved_tip(key)
    } else if is_among(key, author, subject, typed.weeks) {
      after.saved_tip(key) is some(tip)
        and has_text_of(tip, typed)
        and before.homes.row(author) == tip.household
        and after.counts(author, tip)
    } else if replaced is some(id) and is_week_of(before, key, author, id) {
      after.saved_tip(key) is none
    } else {
      after.saved_tip(key) == before.saved_tip(key)
    }
  }
}

// These are all of that tip's rows, and no others.
spec fn are_its_weeks(db: State, author: Text, id: TipId, rows: [OwnWeek]) -> Bool {
  are_as_stored = every row in rows {
    has_week(db, author, id, row.topic.week)
      and saved_in(db, author, id.subject, row.topic.week) == row.tip
      and is_open_in(db, author, id.subject, row.topic.week) == (row.opened_at is not none)
  }

  are_as_stored and every week: time.Date {
    if has_week(db, author, id, week) {
      any row in rows { row.topic.week == week }
    }
  }
}

// What was found has just that tip's weeks and its open ones, with the words of one of them.
spec fn matches_stored_tip(db: State, author: Text, id: TipId, found: Found) -> Bool {
  Found { sent, open } = found
  weeks = sent.details.weeks
  has_its_text = any week in weeks {
    saved_in(db, author, id.subject, week) is some(tip)
      and has_text_of(tip, sent.details)
      and tip.sent_at == sent.sent_at
  }

  sent.id == id
    and has_its_text
    and weeks.strictly_sorted((a, b) => a < b)
    and has_just(db, author, id, weeks)
    and every week: time.Date {
      open.has(week) == (weeks.has(week) and is_open_in(db, author, id.subject, week))
    }
}

// The tip is there, with these details and no open week that its writer hasn't seen.
spec fn is_up_to_date(
  db: State,
  author: Text,
  id: TipId,
  shown: Details,
  seen_open: [time.Date],
) -> Bool {
  shown.weeks.size > 0 and shown.weeks.strictly_sorted((a, b) => a < b) and every week: time.Date {
    shown.weeks.has(week) == has_week(db, author, id, week)
      and if shown.weeks.has(week) and saved_in(db, author, id.subject, week) is some(tip) {
        has_text_of(tip, shown)
          and (seen_open.has(week) or not is_open_in(db, author, id.subject, week))
      }
  }
}

proof fn up_to_date_screen_shows(
  found: Found,
  db: State,
  author: Text,
  id: TipId,
  seen_open: [time.Date],
) {
  claim every shown: Details {
    if matches_stored_tip(db, author, id, found)
        and is_up_to_date(db, author, id, shown, seen_open) {
      found.sent.details == shown
    }
  } by {
    same_members_sorted(found.sent.details.weeks, shown.weeks, (a, b) => a < b)
  }
}

// All of the tip's weeks were sent at the time that's shown, and one of them is sealed.
spec fn has_sealed_week(db: State, author: Text, shown: Sent) -> Bool {
  is_that_tip = every week in shown.details.weeks {
    saved_in(db, author, shown.id.subject, week)?.sent_at == shown.sent_at
  }

  is_that_tip
    and any week in shown.details.weeks { not is_open_in(db, author, shown.id.subject, week) }
}

// ## A change

// The change keeps what has opened, leaves a week, and adds only those that it may.
spec fn is_allowed(
  db: State,
  author: Text,
  id: TipId,
  was: Details,
  typed: Details,
  now: Moment,
) -> Bool {
  keeps_open = every week in was.weeks {
    if is_open_in(db, author, id.subject, week) {
      has_same_text(was, typed) and typed.weeks.has(week)
    }
  }

  keeps_open and typed.weeks.size > 0 and every week in typed.weeks {
    was.weeks.has(week) or may_add(db, author, id.subject, week, now)
  }
}

// The tip has just the weeks and the text that are `saved`, and nothing else has been altered.
spec fn is_all_that_was_changed(
  before: State,
  after: State,
  author: Text,
  id: TipId,
  saved: Details,
) -> Bool {
  if before.is_valid() {
    is_all_that_was_saved(before, after, author, id.subject, saved, id)
      and has_just(after, author, id, saved.weeks)
      and if before.weeks_agree() { after.weeks_agree() }
  }
}

// What's `saved` is what was typed. Its writer has seen each open week, and adds only those that a
// new tip could name.
spec fn may_be_accepted(
  db: State,
  author: Text,
  id: TipId,
  seen_open: [time.Date],
  edited: Edit<Details>,
  saved: Details,
  now: Moment,
) -> Bool {
  is_as_typed = every was: Details {
    every typed: Details {
      if identical(edited, Edit.of(was, typed)) { says_the_same(saved, typed) }
    }
  }

  is_as_typed
    and if db.is_valid() {
      has_seen_open(db, author, id, seen_open)
        and only_adds_offered(db, author, id, saved.weeks, now)
    }
}

// Its writer has a household and has seen their tip as it is, and the rules allow the change.
spec fn must_be_accepted(
  db: State,
  author: Text,
  id: TipId,
  seen_open: [time.Date],
  edited: Edit<Details>,
  now: Moment,
) -> Bool {
  db.is_valid() and db.homes.row(author) is not none and any was: Details {
    any typed: Details {
      identical(edited, Edit.of(was, typed))
        and is_up_to_date(db, author, id, was, seen_open)
        and is_allowed(db, author, id, was, typed, now)
    }
  }
}

// ## A change's plan

// This goes by keys and not weeks, as `save_tip` does, or the proofs in rules.stet can't use it.
spec fn saves_no_open_or_dropped_week(db: State, author: Text, id: TipId, plan: Plan) -> Bool {
  every key: TipKey {
    if is_among(key, author, id.subject, plan.sealed) {
      not db.is_open(key) and not plan.dropped.has(key.0.week)
    }
  }
}

// The plan deals with each of the tip's weeks and with no other tip's, and keeps what has opened.
spec fn covers_each_week(db: State, author: Text, id: TipId, plan: Plan) -> Bool {
  plan.tip.serial == id.serial and has_text_of(plan.tip, plan.details) and every week: time.Date {
    key = week_key(author, id.subject, week)
    (is_chosen, was_its) = (plan.details.weeks.has(week), is_week_of(db, key, author, id))
    plan.sealed.has(week) == (is_chosen and not db.is_open(key))
      and plan.dropped.has(week) == (was_its and not is_chosen)
      and (if is_chosen { was_its or db.saved_tip(key) is none })
      and if was_its and db.is_open(key) and db.saved_tip(key) is some(tip) {
        is_chosen and if db.weeks_agree() { has_text_of(tip, plan.details) }
      }
  }
}

proof fn plan_is_carried_out(before: State, after: State, author: Text, id: TipId, plan: Plan) {
  require after.counts(author, plan.tip) and before.homes.row(author) == plan.tip.household
  require every key: TipKey {
    if is_among(key, author, id.subject, plan.sealed) {
      after.saved_tip(key) == plan.tip
    } else if is_among(key, author, id.subject, plan.dropped) and not before.is_open(key) {
      after.saved_tip(key) is none
    } else {
      after.saved_tip(key) == before.saved_tip(key)
    }
  }

  claim if covers_each_week(before, author, id, plan) {
    is_all_that_was_saved(before, after, author, id.subject, plan.details, id)
  }

  claim if covers_each_week(before, author, id, plan) {
    has_just(after, author, id, plan.details.weeks)
  }

  claim if covers_each_week(before, author, id, plan) and before.weeks_agree() {
    after.weeks_agree()
  }

  prove every key: TipKey {
    if covers_each_week(before, author, id, plan)
        and before.weeks_agree()
        and is_week_of(after, key, author, id)
        and after.saved_tip(key) is some(each) {
      has_text_of(each, plan.details)
    }
  }

  prove every key: TipKey {
    if covers_each_week(before, author, id, plan)
        and not is_week_of(after, key, author, id)
        and after.saved_tip(key) is not none {
      after.saved_tip(key) == before.saved_tip(key)
    }
  }
}
