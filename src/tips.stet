// Sending, changing and withdrawing a resident's own tips. No refusal here depends on anyone else's
// sealed tip.
import calls { Edit, Seen }
import server/backend { Tx, User }
import ../share/topics
import ../share/topics { Topic }
import ./corroboration { Needed }
import ./records { Contact, Tip, Words }
import ./roles { Role }
import ./state { as_resident, key_for, Resident, State, TipKey }

// The parts of a tip that its writer can change while it's sealed.
pub data Details { words: Words, needs: Needed, contact: Contact = "" }

pub fn Details.new(tip: Tip) -> Details {
  Details { words: tip.words, needs: tip.needs, contact: tip.contact }
}

// A sealed tip as its writer saw it, when they chose to withdraw it.
pub data Sent { topic: Topic, details: Details, sent_at: Moment }

export mutation send(user: User, edit db: State, edit tx: Tx, details: Details, topic: Topic) {
  // Nobody is refused without one of these reasons, so a refusal says nothing of others' tips.
  claim if (old db).is_valid() {
    succeeds
      == (user.role < Role.reporter.rank()
        and (old db).homes.row(user.id) is not none
        and (old db).streets.row(topic.street)?.is_closed == false
        and topics.is_recent_anywhere(topic.week, tx.now)
        and (old db).saved_tip(key_for(topic, user.id)) is none)
  }

  claim if succeeds {
    is_all_that_was_saved(old db, db, key_for(topic, user.id), details)
  }

  resident = as_resident(user)
  (household, stay) = (household_of(db, resident), db.stay_of(resident.id))
  check_topic(db, topic, tx.now)
  if db.own_sealed_tip(resident, topic) is not none or db.has_own_open_tip(resident, topic) {
    fail calls.invalid("You've already sent a tip about that problem, street and week.")
  }

  Details { words, needs, contact } = details
  tip = Tip { household, stay, needs, words, contact, sent_at: tx.now }
  db.save_tip(resident, topic.subject(), [topic.week], tip, tx.now)
}

// The tip is from the resident's present household afterward, which takes it off hold.
export mutation change(
  user: User,
  edit db: State,
  edit tx: Tx,
  topic: Topic,
  edited: Edit<Details>,
) -> Details {
  claim if succeeds {
    is_all_that_was_saved(old db, db, key_for(topic, user.id), result)
  }

  claim every was: Details {
    every typed: Details {
      if succeeds and identical(edited, Edit.of(was, typed)) { result == typed }
    }
  }

  // A sealed tip can always be changed, by a writer who has a household and has seen it as it is.
  claim if user.role < Role.reporter.rank()
      and (old db).homes.row(user.id) is not none
      and (old db).is_sealed_for(user.id, topic)
      and (old db).saved_tip(key_for(topic, user.id)) is some(tip)
      and edited.over(Details(tip)) succeeds {
    succeeds
  }

  resident = as_resident(user)
  saved = still_sealed(db, resident, topic)
  (household, stay) = (household_of(db, resident), db.stay_of(resident.id))
  Details { words, needs, contact } = edited.over(Details(saved))
  tip = Tip { ..saved, household, stay, needs, words, contact }
  db.save_tip(resident, topic.subject(), [topic.week], tip, tx.now)
  Details { words, needs, contact }
}

export mutation withdraw(user: User, edit db: State, seen: Seen<Sent>) {
  spec key = key_for(seen.value.topic, user.id)
  claim if succeeds {
    db.saved_tip(key) is none and db.differs_only_by_sealed_tip(old db, key)
  }

  // A sealed tip can always be withdrawn, even while it's on hold.
  claim if user.role < Role.reporter.rank()
      and (old db).is_sealed_for(user.id, seen.value.topic)
      and (old db).saved_tip(key) is some(tip)
      and seen.value.details == Details(tip)
      and seen.value.sent_at == tip.sent_at {
    succeeds
  }

  (resident, topic) = (as_resident(user), seen.value.topic)
  saved = still_sealed(db, resident, topic)
  seen.check_unchanged(Sent { topic, details: Details(saved), sent_at: saved.sent_at })
  db.withdraw(resident, topic.subject(), [topic.week])
}

fn household_of(db: State, resident: Resident) -> Int {
  db.homes.get(resident.id)
    else fail calls.forbidden("The editor has to record your household before you can send a tip.")
}

fn check_topic(db: State, topic: Topic, now: Moment) {
  street = db.streets.get(topic.street)
    else fail calls.invalid("Choose one of the listed streets.", field: "street")
  if street.is_closed {
    fail calls.invalid("The paper no longer takes tips about that street.", field: "street")
  }

  if not topics.is_recent_anywhere(topic.week, now) {
    fail calls.invalid("Choose this week, or one of the 25 before it.", field: "week")
  }
}

fn still_sealed(db: State, resident: Resident, topic: Topic) -> Tip {
  if db.has_own_open_tip(resident, topic) {
    fail calls.forbidden("That tip has opened, so it can no longer be changed or withdrawn.")
  }

  db.own_sealed_tip(resident, topic) else fail calls.not_found("That tip has been withdrawn.")
}

// ## For proofs

// The tip under `key` has just what was typed, and counts from its writer's household. Every other
// tip reads as it did, though it may have opened.
spec fn is_all_that_was_saved(before: State, after: State, key: TipKey, typed: Details) -> Bool {
  after.saved_tip(key) is some(tip)
    and (tip.words, tip.needs, tip.contact) == (typed.words, typed.needs, typed.contact)
    and before.homes.row(key.1) == tip.household
    and after.counts(key.1, tip)
    and every other: TipKey {
      other == key or after.saved_tip(other) == before.saved_tip(other)
    }
}
