// What a resident sees of their own tips.
import time
import server/backend { User }
import ../share/topics { Topic }
import ./follow_ups
import ./follow_ups { Update }
import ./state { as_resident, OwnWeek, Resident, State }
import ./tips { Sent, TipId }

// A sealed week is on hold from when its writer leaves their household until they save the tip.
pub type Stage = sealed | on_hold | open

// Its weeks and its notes are in order, earliest first.
pub data OwnTip { sent: Sent, street_name: Text, weeks: List<Week>, notes: List<Note> }

// `has_incident` is whether reporters have any tip on its topic.
pub data Week { key week: time.Date, stage: Stage, has_incident: Bool, opening: Opening? = none }
  where (opening is not none) == (stage is :open)

// `support` is how many other households have matching tips that are open.
pub data Opening { opened_at: Moment, support: Int }

// An incident's follow-up, with the weeks in which this tip is open there.
pub data Note { weeks: List<time.Date>, update: Update }

// Gives the newest first.
export query mine(user: User, db: State) -> List<OwnTip> {
  resident = as_resident(user)
  by_tip(db.own_weeks(resident)).map(weeks => describe(db, resident, weeks))
}

fn by_tip(own: [OwnWeek]) -> List<List<OwnWeek>> {
  found = own.sorted_by(week => week.topic.week).group_by(week => TipId(week)).values()
  found.sorted_by(weeks => (weeks[0].tip.sent_at, TipId(weeks[0]).serial)).reversed()
}

fn describe(db: State, resident: Resident, weeks: [OwnWeek]) -> OwnTip {
  sent = Sent(weeks)
  open = weeks.filter(week => week.opened_at is not none).map(week => week.topic)
  OwnTip {
    street_name: db.street_name(sent.id.subject.street),
    sent,
    weeks: weeks.map(week => describe_week(db, resident, week)),
    notes: db.by_incident(open)
      .map(((incident, own)) => note(db, incident, own))
      .filter_map(it => it),
  }
}

fn describe_week(db: State, resident: Resident, own: OwnWeek) -> Week {
  OwnWeek { topic, tip, opened_at } = own
  (week, has_incident) = (topic.week, db.has_incident(topic))
  if opened_at is some(at) {
    opening = Opening { opened_at: at, support: db.open_company(topic, tip) }
    return Week { week, stage: :open, has_incident, opening }
  }

  Week {
    week,
    stage: if db.is_counted(resident.id, tip) { :sealed } else { :on_hold },
    has_incident,
  }
}

fn note(db: State, incident: [Topic], own: [Topic]) -> Note? {
  Note { weeks: own.map(topic => topic.week), update: try follow_ups.latest(db, incident) }
}
