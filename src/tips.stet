// Sending, changing and withdrawing a resident's own tips. No refusal here depends on anyone else's
// sealed tip.
import calls { Edit, Seen }
import server/backend { Tx, User }
import ../share/topics
import ../share/topics { Topic }
import ./corroboration { Needed }
import ./records { Contact, Tip, Words }
import ./state { as_resident, Resident, State }

// The parts of a tip that its writer can change while it's sealed.
pub data Details { words: Words, needs: Needed, contact: Contact = "" }

pub fn Details.new(tip: Tip) -> Details {
  Details { words: tip.words, needs: tip.needs, contact: tip.contact }
}

// A sealed tip as its writer saw it, when they chose to withdraw it.
pub data Sent { topic: Topic, details: Details, sent_at: Moment }

export mutation send(user: User, edit db: State, edit tx: Tx, details: Details, topic: Topic) {
  resident = as_resident(user)
  household = household_of(db, resident)
  check_topic(db, topic, tx.now)
  if db.own_sealed_tip(resident, topic) is not none or db.has_own_open_tip(resident, topic) {
    fail calls.invalid("You've already sent a tip about that problem, street and week.")
  }

  Details { words, needs, contact } = details
  db.save_tip(resident, topic, Tip { household, needs, words, contact, sent_at: tx.now }, tx.now)
}

// The tip is from the resident's present household afterward, which takes it off hold.
export mutation change(
  user: User,
  edit db: State,
  edit tx: Tx,
  topic: Topic,
  edited: Edit<Details>,
) -> Details {
  resident = as_resident(user)
  saved = still_sealed(db, resident, topic)
  household = household_of(db, resident)
  Details { words, needs, contact } = edited.over(Details(saved))
  tip = Tip { ..saved, household, needs, words, contact }
  db.save_tip(resident, topic, tip, tx.now)
  Details { words, needs, contact }
}

export mutation withdraw(user: User, edit db: State, seen: Seen<Sent>) {
  (resident, topic) = (as_resident(user), seen.value.topic)
  saved = still_sealed(db, resident, topic)
  seen.check_unchanged(Sent { topic, details: Details(saved), sent_at: saved.sent_at })
  db.withdraw(resident, topic)
}

fn household_of(db: State, resident: Resident) -> Int {
  db.homes.get(resident.id)
    else fail calls.forbidden("The editor has to record your household before you can send a tip.")
}

fn check_topic(db: State, topic: Topic, now: Moment) {
  street = db.streets.get(topic.street)
    else fail calls.invalid("Choose one of the listed streets.", field: "street")
  if street.is_closed {
    fail calls.invalid("The paper no longer takes tips about that street.", field: "street")
  }

  if not topics.is_recent_anywhere(topic.week, now) {
    fail calls.invalid("Choose this week, or one of the 25 before it.", field: "week")
  }
}

fn still_sealed(db: State, resident: Resident, topic: Topic) -> Tip {
  if db.has_own_open_tip(resident, topic) {
    fail calls.forbidden("That tip has opened, so it can no longer be changed or withdrawn.")
  }

  db.own_sealed_tip(resident, topic) else fail calls.not_found("That tip has been withdrawn.")
}
