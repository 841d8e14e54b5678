// Sending, changing and withdrawing a resident's own tips. No refusal here depends on anyone else's
// sealed tip.
import calls { Edit, Seen }
import time
import zone
import server/backend { Tx, User }
import ../share/topics
import ../share/topics { in_order, Subject }
import ./corroboration { Needed }
import ./records { Contact, Tip, Words }
import ./roles { Role }
import ./state { as_resident, is_among, key_for, OwnWeek, Resident, State, TipKey }

// The parts of a tip that its writer can change. Once a week has opened, that's only `weeks`.
pub data Details { words: Words, needs: Needed, contact: Contact = "", weeks: List<time.Date> }

// Tells a tip from its writer's others. A serial depends on those, so nobody else is shown it.
pub data TipId { subject: Subject, serial: Int }

pub fn TipId.new(week: OwnWeek) -> TipId {
  TipId { subject: week.topic.subject(), serial: week.tip.serial_in(week.topic.week) }
}

// A tip as its writer saw it, when they chose to withdraw it.
pub data Sent { id: TipId, details: Details, sent_at: Moment }

// Takes all the weeks of one tip.
pub fn Sent.new(weeks: [OwnWeek]) -> Sent {
  Tip { words, needs, contact, sent_at, .. } = weeks[0].tip
  details = Details { words, needs, contact, weeks: in_order(weeks.map(it => it.topic.week)) }
  Sent { id: TipId(weeks[0]), details, sent_at }
}

export mutation send(user: User, edit db: State, edit tx: Tx, details: Details, subject: Subject) {
  // Nobody is refused without one of these reasons, so a refusal says nothing of others' tips.
  claim if (old db).is_valid() {
    succeeds
      == (user.role < Role.reporter.rank()
        and (old db).homes.row(user.id) is not none
        and details.weeks.size > 0
        and every week in details.weeks { may_add(old db, user.id, subject, week, tx.now) })
  }

  claim if succeeds {
    is_all_that_was_saved(old db, db, user.id, subject, details, none)
  }

  resident = as_resident(user)
  (household, stay) = (household_of(db, resident), db.stay_of(resident.id))
  (own, weeks) = (db.own_weeks(resident), checked_weeks(details))
  check_offered(db, subject, weeks, tx.now)
  check_free(own, subject, weeks)
  Details { words, needs, contact, .. } = details
  tip = Tip { serial: next_serial(own), household, stay, needs, words, contact, sent_at: tx.now }
  db.save_tip(resident, subject, weeks, tip, tx.now)
}

// Its sealed weeks are from the resident's present household afterward, which takes them off hold.
// `seen_open` has the weeks that its writer knew were open.
export mutation change(
  user: User,
  edit db: State,
  edit tx: Tx,
  id: TipId,
  seen_open: List<time.Date>,
  edited: Edit<Details>,
) -> Details {
  claim if succeeds {
    is_all_that_was_saved(old db, db, user.id, id.subject, result, id)
  }

  claim every was: Details {
    every typed: Details {
      if succeeds and identical(edited, Edit.of(was, typed)) { says_the_same(result, typed) }
    }
  }

  // A writer who has a household, and has seen their tip as it is, can make any change that the
  // rules allow.
  claim every was: Details {
    every typed: Details {
      if (old db).is_valid()
          and user.role < Role.reporter.rank()
          and (old db).homes.row(user.id) is not none
          and identical(edited, Edit.of(was, typed))
          and is_up_to_date(old db, user.id, id, was, seen_open)
          and is_allowed(old db, user.id, id, was, typed, tx.now) {
        succeeds
      }
    }
  }

  resident = as_resident(user)
  own = db.own_weeks(resident)
  saved = weeks_of(own, id)
  (Sent { details: was, sent_at, .. }, open) = (Sent(saved), open_among(saved))
  check_seen(open, seen_open)
  (household, stay) = (household_of(db, resident), db.stay_of(resident.id))
  typed = edited.over(was)
  weeks = checked_weeks(typed)
  check_keeps_what_opened(was, typed, open)
  added = weeks.filter(week => not was.weeks.has(week))
  if not added.is_empty() { check_offered(db, id.subject, added, tx.now) }
  check_free(own, id.subject, added)

  Details { words, needs, contact, .. } = typed
  tip = Tip { serial: id.serial, household, stay, needs, words, contact, sent_at }
  sealed = weeks.filter(week => not db.has_own_open_tip(resident, id.subject.in_week(week)))
  db.withdraw(resident, id.subject, was.weeks.filter(week => not weeks.has(week)))
  db.save_tip(resident, id.subject, sealed, tip, tx.now)
  Details { words, needs, contact, weeks }
}

// Takes back the sealed weeks, and leaves the open ones.
export mutation withdraw(user: User, edit db: State, seen: Seen<Sent>, seen_open: List<time.Date>) {
  claim if succeeds and (old db).is_valid() {
    db.differs_only_by_sealed_tips(old db) and every key: TipKey {
      if is_week_of(old db, key, user.id, seen.value.id) and not (old db).is_open(key) {
        db.saved_tip(key) is none
      } else {
        db.saved_tip(key) == (old db).saved_tip(key)
      }
    }
  }

  // Sealed weeks can always be withdrawn, even while they're on hold.
  claim if (old db).is_valid()
      and user.role < Role.reporter.rank()
      and is_up_to_date(old db, user.id, seen.value.id, seen.value.details, seen_open)
      and has_sealed_week(old db, user.id, seen.value) {
    succeeds
  }

  (resident, id) = (as_resident(user), seen.value.id)
  saved = weeks_of(db.own_weeks(resident), id)
  if saved.all(week => week.opened_at is not none) {
    fail calls.forbidden("That tip has opened, so it can no longer be withdrawn.")
  }

  check_seen(open_among(saved), seen_open)
  seen.check_unchanged(Sent(saved))
  db.withdraw(resident, id.subject, saved.map(week => week.topic.week))
}

fn household_of(db: State, resident: Resident) -> Int {
  db.homes.get(resident.id)
    else fail calls.forbidden("The editor has to record your household before you can send a tip.")
}

fn next_serial(own: [OwnWeek]) -> Int { (own.map(week => TipId(week).serial).max() else 0) + 1 }

fn weeks_of(own: [OwnWeek], id: TipId) -> List<OwnWeek> {
  weeks = own.filter(week => TipId(week) == id)
  if weeks.is_empty() { fail calls.not_found("That tip has been withdrawn.") }
  weeks
}

fn open_among(weeks: [OwnWeek]) -> List<time.Date> {
  weeks.filter(week => week.opened_at is not none).map(week => week.topic.week)
}

fn checked_weeks(details: Details) -> List<time.Date> {
  if details.weeks.is_empty() {
    fail calls.invalid("Choose at least one week.", field: "weeks")
  }

  in_order(details.weeks)
}

fn check_offered(db: State, subject: Subject, weeks: [time.Date], now: Moment) {
  street = db.streets.get(subject.street)
    else fail calls.invalid("Choose one of the listed streets.", field: "street")
  if street.is_closed {
    fail calls.invalid("The paper no longer takes tips about that street.", field: "street")
  }

  if not weeks.all(week => topics.is_recent_anywhere(week, now)) {
    fail calls.invalid("Choose this week, or one of the 25 before it.", field: "weeks")
  }
}

fn check_free(own: [OwnWeek], subject: Subject, weeks: [time.Date]) {
  taken = weeks.filter(week => own.any(other => other.topic == subject.in_week(week)))
  if not taken.is_empty() {
    message = "You've already sent a tip about that problem and street for {named(taken)}."
    fail calls.invalid(message, field: "weeks")
  }
}

fn check_seen(open: [time.Date], seen_open: [time.Date]) {
  unseen = open.filter(week => not seen_open.has(week))
  if not unseen.is_empty() {
    message =
      "Your tip has opened for {named(unseen)}, so nothing was done. Check it and try again."
    fail calls.forbidden(message).with_code("week_opened")
  }
}

fn check_keeps_what_opened(was: Details, typed: Details, open: [time.Date]) {
  if open.is_empty() { return }
  if (typed.words, typed.needs, typed.contact) != (was.words, was.needs, was.contact) {
    fail calls.forbidden("That tip has opened, so its words, number and contact can't be changed.")
  }

  dropped = open.filter(week => not typed.weeks.has(week))
  if not dropped.is_empty() {
    fail calls.invalid(
      "That tip has opened for {named(dropped)}, which has to stay.",
      field: "weeks",
    )
  }
}

fn named(weeks: [time.Date]) -> Text {
  days = in_order(weeks).map(week => zone.format("%b %-d", week.start_of_day()))
  "the {if days.size == 1 { "week" } else { "weeks" }} of {days.join(", ")}"
}

// ## For proofs

spec fn may_add(db: State, author: Text, subject: Subject, week: time.Date, now: Moment) -> Bool {
  db.streets.row(subject.street)?.is_closed == false
    and topics.is_recent_anywhere(week, now)
    and db.saved_tip(key_for(subject.in_week(week), author)) is none
}

spec fn is_week_of(db: State, key: TipKey, author: Text, id: TipId) -> Bool {
  key == key_for(id.subject.in_week(key.0.week), author)
    and db.saved_tip(key) is some(tip)
    and tip.serial_in(key.0.week) == id.serial
}

spec fn has_text_of(tip: Tip, details: Details) -> Bool {
  (tip.words, tip.needs, tip.contact) == (details.words, details.needs, details.contact)
}

spec fn says_the_same(one: Details, other: Details) -> Bool {
  (one.words, one.needs, one.contact) == (other.words, other.needs, other.contact)
    and every week: time.Date { one.weeks.has(week) == other.weeks.has(week) }
}

// Each week that was chosen, unless it was open, has just what was typed, and counts from its
// writer's household. The other sealed weeks of the tip that was `replaced` are gone. Every other
// row reads as it did, though it may have opened.
spec fn is_all_that_was_saved(
  before: State,
  after: State,
  author: Text,
  subject: Subject,
  typed: Details,
  replaced: TipId?,
) -> Bool {
  every key: TipKey {
    if before.is_open(key) {
      after.saved_tip(key) == before.saved_tip(key)
    } else if is_among(key, author, subject, typed.weeks) {
      after.saved_tip(key) is some(tip)
        and has_text_of(tip, typed)
        and before.homes.row(author) == tip.household
        and after.counts(author, tip)
    } else if replaced is some(id) and is_week_of(before, key, author, id) {
      after.saved_tip(key) is none
    } else {
      after.saved_tip(key) == before.saved_tip(key)
    }
  }
}

// The tip is there, with these details and no open week that its writer hasn't seen.
spec fn is_up_to_date(
  db: State,
  author: Text,
  id: TipId,
  shown: Details,
  seen_open: [time.Date],
) -> Bool {
  shown.weeks.size > 0 and shown.weeks.strictly_sorted((a, b) => a < b) and every week: time.Date {
    key = key_for(id.subject.in_week(week), author)
    shown.weeks.has(week) == is_week_of(db, key, author, id)
      and if shown.weeks.has(week) and db.saved_tip(key) is some(tip) {
        has_text_of(tip, shown) and (seen_open.has(week) or not db.is_open(key))
      }
  }
}

spec fn is_allowed(
  db: State,
  author: Text,
  id: TipId,
  was: Details,
  typed: Details,
  now: Moment,
) -> Bool {
  keeps_text = (typed.words, typed.needs, typed.contact) == (was.words, was.needs, was.contact)
  keeps_open = every week in was.weeks {
    if db.is_open(key_for(id.subject.in_week(week), author)) {
      keeps_text and typed.weeks.has(week)
    }
  }

  keeps_open and typed.weeks.size > 0 and every week in typed.weeks {
    was.weeks.has(week) or may_add(db, author, id.subject, week, now)
  }
}

// All of the tip's weeks were sent at the time that's shown, and one of them is sealed.
spec fn has_sealed_week(db: State, author: Text, shown: Sent) -> Bool {
  is_that_tip = every week in shown.details.weeks {
    db.saved_tip(key_for(shown.id.subject.in_week(week), author))?.sent_at == shown.sent_at
  }

  is_that_tip and any week in shown.details.weeks {
    not db.is_open(key_for(shown.id.subject.in_week(week), author))
  }
}
