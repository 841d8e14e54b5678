// What the claims in tips.stet say of a tip's weeks. None of this runs.
part of tips

spec fn may_add(db: State, author: Text, subject: Subject, week: time.Date, now: Moment) -> Bool {
  db.streets.row(subject.street)?.is_closed == false
    and topics.is_recent_anywhere(week, now)
    and db.saved_tip(key_for(subject.in_week(week), author)) is none
}

spec fn is_week_of(db: State, key: TipKey, author: Text, id: TipId) -> Bool {
  key == key_for(id.subject.in_week(key.0.week), author)
    and db.saved_tip(key) is some(tip)
    and tip.serial_in(key.0.week) == id.serial
}

spec fn has_just(db: State, author: Text, id: TipId, weeks: [time.Date]) -> Bool {
  every week: time.Date {
    is_week_of(db, key_for(id.subject.in_week(week), author), author, id) == weeks.has(week)
  }
}

spec fn has_seen_open(db: State, author: Text, id: TipId, seen_open: [time.Date]) -> Bool {
  every week: time.Date {
    key = key_for(id.subject.in_week(week), author)
    if is_week_of(db, key, author, id) and db.is_open(key) { seen_open.has(week) }
  }
}

spec fn only_adds_offered(
  db: State,
  author: Text,
  id: TipId,
  weeks: [time.Date],
  now: Moment,
) -> Bool {
  weeks.size > 0 and every week in weeks {
    is_week_of(db, key_for(id.subject.in_week(week), author), author, id)
      or may_add(db, author, id.subject, week, now)
  }
}

spec fn has_text_of(tip: Tip, details: Details) -> Bool {
  (tip.words, tip.needs, tip.contact) == (details.words, details.needs, details.contact)
}

spec fn has_same_text(one: Details, other: Details) -> Bool {
  (one.words, one.needs, one.contact) == (other.words, other.needs, other.contact)
}

spec fn says_the_same(one: Details, other: Details) -> Bool {
  has_same_text(one, other)
    and every week: time.Date { one.weeks.has(week) == other.weeks.has(week) }
}

// Each week that was chosen, unless it was open, has just what was typed, and counts from its
// writer's household. The other sealed weeks of the tip that was `replaced` are gone. Every other
// row reads as it did, though it may have opened.
spec fn is_all_that_was_saved(
  before: State,
  after: State,
  author: Text,
  subject: Subject,
  typed: Details,
  replaced: TipId?,
) -> Bool {
  every key: TipKey {
    if before.is_open(key) {
      after.saved_tip(key) == before.saved_tip(key)
    } else if is_among(key, author, subject, typed.weeks) {
      after.saved_tip(key) is some(tip)
        and has_text_of(tip, typed)
        and before.homes.row(author) == tip.household
        and after.counts(author, tip)
    } else if replaced is some(id) and is_week_of(before, key, author, id) {
      after.saved_tip(key) is none
    } else {
      after.saved_tip(key) == before.saved_tip(key)
    }
  }
}

// `sent` and `open` have just that tip's weeks and its open ones, with the words of one of them.
spec fn describes(db: State, author: Text, id: TipId, sent: Sent, open: [time.Date]) -> Bool {
  weeks = sent.details.weeks
  has_its_text = any week in weeks {
    db.saved_tip(key_for(id.subject.in_week(week), author)) is some(tip)
      and has_text_of(tip, sent.details)
      and tip.sent_at == sent.sent_at
  }

  sent.id == id
    and has_its_text
    and weeks.strictly_sorted((a, b) => a < b)
    and has_just(db, author, id, weeks)
    and every week: time.Date {
      open.has(week) == (weeks.has(week) and db.is_open(key_for(id.subject.in_week(week), author)))
    }
}

// The tip is there, with these details and no open week that its writer hasn't seen.
spec fn is_up_to_date(
  db: State,
  author: Text,
  id: TipId,
  shown: Details,
  seen_open: [time.Date],
) -> Bool {
  shown.weeks.size > 0 and shown.weeks.strictly_sorted((a, b) => a < b) and every week: time.Date {
    key = key_for(id.subject.in_week(week), author)
    shown.weeks.has(week) == is_week_of(db, key, author, id)
      and if shown.weeks.has(week) and db.saved_tip(key) is some(tip) {
        has_text_of(tip, shown) and (seen_open.has(week) or not db.is_open(key))
      }
  }
}

// The change keeps what has opened, leaves a week, and adds only those that it may.
spec fn is_allowed(
  db: State,
  author: Text,
  id: TipId,
  was: Details,
  typed: Details,
  now: Moment,
) -> Bool {
  keeps_open = every week in was.weeks {
    if db.is_open(key_for(id.subject.in_week(week), author)) {
      has_same_text(was, typed) and typed.weeks.has(week)
    }
  }

  keeps_open and typed.weeks.size > 0 and every week in typed.weeks {
    was.weeks.has(week) or may_add(db, author, id.subject, week, now)
  }
}

// All of the tip's weeks were sent at the time that's shown, and one of them is sealed.
spec fn has_sealed_week(db: State, author: Text, shown: Sent) -> Bool {
  is_that_tip = every week in shown.details.weeks {
    db.saved_tip(key_for(shown.id.subject.in_week(week), author))?.sent_at == shown.sent_at
  }

  is_that_tip and any week in shown.details.weeks {
    not db.is_open(key_for(shown.id.subject.in_week(week), author))
  }
}

// The plan saves over no open week, and drops none that it saves. Its tip counts.
spec fn is_safe(db: State, author: Text, id: TipId, plan: Plan) -> Bool {
  db.counts(author, plan.tip) and every week in plan.sealed {
    not plan.dropped.has(week) and not db.is_open(key_for(id.subject.in_week(week), author))
  }
}

// The plan deals with each of the tip's weeks and with no other tip's, and keeps what has opened.
spec fn is_whole(db: State, author: Text, id: TipId, plan: Plan) -> Bool {
  plan.tip.serial == id.serial and has_text_of(plan.tip, plan.details) and every week: time.Date {
    key = key_for(id.subject.in_week(week), author)
    (is_chosen, was_its) = (plan.details.weeks.has(week), is_week_of(db, key, author, id))
    plan.sealed.has(week) == (is_chosen and not db.is_open(key))
      and plan.dropped.has(week) == (was_its and not is_chosen)
      and (if is_chosen { was_its or db.saved_tip(key) is none })
      and if was_its and db.is_open(key) and db.saved_tip(key) is some(tip) {
        is_chosen and if db.weeks_agree() { has_text_of(tip, plan.details) }
      }
  }
}

proof fn plan_is_carried_out(before: State, after: State, author: Text, id: TipId, plan: Plan) {
  require after.counts(author, plan.tip) and before.homes.row(author) == plan.tip.household
  require every key: TipKey {
    if is_among(key, author, id.subject, plan.sealed) {
      after.saved_tip(key) == plan.tip
    } else if is_among(key, author, id.subject, plan.dropped) and not before.is_open(key) {
      after.saved_tip(key) is none
    } else {
      after.saved_tip(key) == before.saved_tip(key)
    }
  }

  claim if is_whole(before, author, id, plan) {
    is_all_that_was_saved(before, after, author, id.subject, plan.details, id)
  }

  claim if is_whole(before, author, id, plan) { has_just(after, author, id, plan.details.weeks) }
  claim if is_whole(before, author, id, plan) and before.weeks_agree() { after.weeks_agree() }

  prove every key: TipKey {
    if is_whole(before, author, id, plan)
        and before.weeks_agree()
        and is_week_of(after, key, author, id)
        and after.saved_tip(key) is some(each) {
      has_text_of(each, plan.details)
    }
  }

  prove every key: TipKey {
    if is_whole(before, author, id, plan)
        and not is_week_of(after, key, author, id)
        and after.saved_tip(key) is not none {
      after.saved_tip(key) == before.saved_tip(key)
    }
  }
}
