// Sending, changing and withdrawing a resident's own tips. No refusal here depends on anyone else's
// sealed tip. tip_specs.stet defines the words that the claims use.
part tip_specs

import calls { Edit, Seen }
import time
import zone
import server/backend { Tx, User }
import ../share/topics
import ../share/topics { in_order, Subject, Topic }
import ./corroboration { Needed }
import ./records { Contact, Tip, Words }
import ./roles { Role }
import ./state { as_resident, is_among, key_for, OwnWeek, Resident, State, TipKey }

// The parts of a tip that its writer can change. Once a week has opened, that's only `weeks`.
pub data Details { words: Words, needs: Needed, contact: Contact = "", weeks: List<time.Date> }

// Tells a tip from its writer's others. A serial depends on those, so nobody else is shown it.
pub data TipId { subject: Subject, serial: Int }

pub fn TipId.new(week: OwnWeek) -> TipId {
  TipId { subject: week.topic.subject(), serial: week.tip.serial_in(week.topic.week) }
}

// A tip as its writer saw it, when they chose to withdraw it.
pub data Sent { id: TipId, details: Details, sent_at: Moment }

// Takes all the weeks of one tip.
pub fn Sent.new(weeks: [OwnWeek]) -> Sent {
  claim result.id == TipId(weeks[0]) and result.sent_at == weeks[0].tip.sent_at
  claim has_text_of(weeks[0].tip, result.details)
  claim result.details.weeks.strictly_sorted((a, b) => a < b)
  claim every day: time.Date {
    result.details.weeks.has(day) == any week in weeks { week.topic.week == day }
  }

  Tip { words, needs, contact, sent_at, .. } = weeks[0].tip
  details = Details { words, needs, contact, weeks: in_order(weeks.map(it => it.topic.week)) }
  Sent { id: TipId(weeks[0]), details, sent_at }
}

export mutation send(user: User, edit db: State, edit tx: Tx, details: Details, subject: Subject) {
  // Nobody is refused without one of these reasons, so a refusal says nothing of others' tips.
  claim if (old db).is_valid() {
    succeeds
      == (user.role < Role.reporter.rank()
        and (old db).homes.row(user.id) is not none
        and details.weeks.size > 0
        and every week in details.weeks { may_add(old db, user.id, subject, week, tx.now) })
  }

  claim if succeeds {
    is_all_that_was_saved(old db, db, user.id, subject, details, none)
  }

  // Its weeks are one tip, and no part of another.
  claim if succeeds and (old db).is_valid() {
    any serial: Int {
      has_just(db, user.id, TipId { subject, serial }, details.weeks)
    }
  }

  resident = as_resident(user)
  (household, stay) = (household_of(db, resident), db.stay_of(resident.id))
  weeks = checked_weeks(details)
  check_offered(db, subject, weeks, tx.now)
  check_free(db, resident, subject, weeks)
  Details { words, needs, contact, .. } = details
  serial = next_serial(db, resident)
  tip = Tip { serial, household, stay, needs, words, contact, sent_at: tx.now }
  db.save_tip(resident, subject, weeks, tip, tx.now)
  prove if (old db).is_valid() {
    has_just(db, user.id, TipId { subject, serial }, details.weeks)
  }
}

// Its sealed weeks are from the resident's present household afterward, which takes them off hold.
// `seen_open` has the weeks that its writer knew were open.
export mutation change(
  user: User,
  edit db: State,
  edit tx: Tx,
  id: TipId,
  seen_open: List<time.Date>,
  edited: Edit<Details>,
) -> Details {
  claim if succeeds { is_all_that_was_changed(old db, db, user.id, id, result) }
  claim if succeeds {
    may_be_accepted(old db, user.id, id, seen_open, edited, result, tx.now)
  }

  claim if user.role < Role.reporter.rank()
      and must_be_accepted(old db, user.id, id, seen_open, edited, tx.now) {
    succeeds
  }

  resident = as_resident(user)
  plan = plan_change(db, resident, id, seen_open, edited, tx.now)
  db.withdraw(resident, id.subject, plan.dropped)
  db.save_tip(resident, id.subject, plan.sealed, plan.tip, tx.now)
  proof plan_is_carried_out(old db, db, resident.id, id, plan)
  plan.details
}

// A change that has been accepted. `tip` is to be saved under the `sealed` weeks.
data Plan { details: Details, tip: Tip, sealed: List<time.Date>, dropped: List<time.Date> }

// Every reason to refuse a change is here, apart from who is asking.
fn plan_change(
  db: State,
  resident: Resident,
  id: TipId,
  seen_open: [time.Date],
  edited: Edit<Details>,
  now: Moment,
) -> Plan {
  claim if succeeds { db.counts(resident.id, result.tip) }
  claim if succeeds { saves_no_open_or_dropped_week(db, resident.id, id, result) }
  claim if succeeds and db.is_valid() { covers_each_week(db, resident.id, id, result) }

  found = find(db, resident, id)
  proof up_to_date_screen_shows(found, db, resident.id, id, seen_open)
  Found { sent: Sent { details: was, sent_at, .. }, open } = found
  check_seen(open, seen_open)
  (household, stay) = (household_of(db, resident), db.stay_of(resident.id))
  typed = edited.over(was)
  weeks = checked_weeks(typed)
  check_keeps_what_opened(was, typed, open)
  added = weeks.filter(week => not was.weeks.has(week))
  prove if is_allowed(db, resident.id, id, was, typed, now) {
    every week in added { may_add(db, resident.id, id.subject, week, now) }
  }

  if not added.is_empty() { check_offered(db, id.subject, added, now) }
  check_free(db, resident, id.subject, added)

  Details { words, needs, contact, .. } = typed
  Plan {
    details: Details { words, needs, contact, weeks },
    tip: Tip { serial: id.serial, household, stay, needs, words, contact, sent_at },
    sealed: weeks.filter(week => not db.has_own_open_tip(resident, id.subject.in_week(week))),
    dropped: was.weeks.filter(week => not weeks.has(week)),
  }
}

// Takes back the sealed weeks, and leaves the open ones.
export mutation withdraw(user: User, edit db: State, seen: Seen<Sent>, seen_open: List<time.Date>) {
  claim if succeeds { db.differs_only_by_sealed_tips(old db) }
  claim if succeeds and (old db).is_valid() {
    has_seen_open(old db, user.id, seen.value.id, seen_open)
  }

  claim if succeeds and (old db).is_valid() {
    every key: TipKey {
      if is_week_of(old db, key, user.id, seen.value.id) and not (old db).is_open(key) {
        db.saved_tip(key) is none
      } else {
        db.saved_tip(key) == (old db).saved_tip(key)
      }
    }
  }

  // Sealed weeks can always be withdrawn, even while they're on hold.
  claim if (old db).is_valid()
      and user.role < Role.reporter.rank()
      and is_up_to_date(old db, user.id, seen.value.id, seen.value.details, seen_open)
      and has_sealed_week(old db, user.id, seen.value) {
    succeeds
  }

  (resident, id) = (as_resident(user), seen.value.id)
  found = find(db, resident, id)
  proof up_to_date_screen_shows(found, db, resident.id, id, seen_open)
  Found { sent, open } = found
  if sent.details.weeks.all(week => open.has(week)) {
    fail calls.forbidden("That tip has opened, so it can no longer be withdrawn.")
  }

  check_seen(open, seen_open)
  seen.check_unchanged(sent)
  db.withdraw(resident, id.subject, sent.details.weeks)
}

fn household_of(db: State, resident: Resident) -> Int {
  db.homes.get(resident.id)
    else fail calls.forbidden("The editor has to record your household before you can send a tip.")
}

fn next_serial(db: State, resident: Resident) -> Int {
  claim every topic: Topic {
    if db.is_valid() and db.saved_tip(key_for(topic, resident.id)) is some(tip) {
      tip.serial_in(topic.week) < result
    }
  }

  (db.own_weeks(resident).map(week => TipId(week).serial).max() else 0) + 1
}

// One of the resident's tips as it's saved, and which of its weeks are open.
data Found { sent: Sent, open: List<time.Date> }

fn find(db: State, resident: Resident, id: TipId) -> Found {
  claim if db.is_valid() {
    if succeeds {
      matches_stored_tip(db, resident.id, id, result)
    } else {
      has_just(db, resident.id, id, [])
    }
  }

  weeks = db.own_weeks(resident).filter(week => TipId(week) == id)
  prove if db.is_valid() { are_its_weeks(db, resident.id, id, weeks) }
  if weeks.is_empty() { fail calls.not_found("That tip has been withdrawn.") }
  open = weeks.filter(week => week.opened_at is not none).map(week => week.topic.week)
  prove every day: time.Date {
    open.has(day) == any week in weeks { week.topic.week == day and week.opened_at is not none }
  }

  Found { sent: Sent(weeks), open }
}

fn checked_weeks(details: Details) -> List<time.Date> {
  if details.weeks.is_empty() {
    fail calls.invalid("Choose at least one week.", field: "weeks")
  }

  in_order(details.weeks)
}

fn check_offered(db: State, subject: Subject, weeks: [time.Date], now: Moment) {
  claim succeeds
    == (db.streets.row(subject.street)?.is_closed == false
      and every week in weeks { topics.is_recent_anywhere(week, now) })

  street = db.streets.get(subject.street)
    else fail calls.invalid("Choose one of the listed streets.", field: "street")
  if street.is_closed {
    fail calls.invalid("The paper no longer takes tips about that street.", field: "street")
  }

  if not weeks.all(week => topics.is_recent_anywhere(week, now)) {
    fail calls.invalid("Choose this week, or one of the 25 before it.", field: "weeks")
  }
}

fn check_free(db: State, resident: Resident, subject: Subject, weeks: [time.Date]) {
  // This is in the form that `save_tip` asks for, which the proofs in rules.stet need.
  claim if succeeds {
    every key: TipKey {
      if is_among(key, resident.id, subject, weeks) { not db.is_open(key) }
    }
  }

  claim if db.is_valid() {
    succeeds == every week in weeks { saved_in(db, resident.id, subject, week) is none }
  }

  own = db.own_weeks(resident)
  taken = weeks.filter(week => own.any(other => other.topic == subject.in_week(week)))
  if not taken.is_empty() {
    message = "You've already sent a tip about that problem and street for {named(taken)}."
    fail calls.invalid(message, field: "weeks")
  }
}

fn check_seen(open: [time.Date], seen_open: [time.Date]) {
  claim succeeds == every week in open { seen_open.has(week) }

  unseen = open.filter(week => not seen_open.has(week))
  if not unseen.is_empty() {
    message =
      "Your tip has opened for {named(unseen)}, so nothing was done. Check it and try again."
    fail calls.forbidden(message).with_code("week_opened")
  }
}

fn check_keeps_what_opened(was: Details, typed: Details, open: [time.Date]) {
  claim succeeds == every week in open { has_same_text(was, typed) and typed.weeks.has(week) }

  if open.is_empty() { return }
  if (typed.words, typed.needs, typed.contact) != (was.words, was.needs, was.contact) {
    fail calls.forbidden("That tip has opened, so its words, number and contact can't be changed.")
  }

  dropped = open.filter(week => not typed.weeks.has(week))
  if not dropped.is_empty() {
    fail calls.invalid(
      "That tip has opened for {named(dropped)}, which has to stay.",
      field: "weeks",
    )
  }
}

fn named(weeks: [time.Date]) -> Text {
  days = in_order(weeks).map(week => zone.format("%b %-d", week.start_of_day()))
  "the {if days.size == 1 { "week" } else { "weeks" }} of {days.join(", ")}"
}
