// What a resident sees of their own tips.
import time
import server/backend { User }
import ../share/topics { Topic }
import ./follow_ups
import ./follow_ups { Update }
import ./state { as_resident, OwnWeek, Resident, State }
import ./tips { Sent, TipId }

// A sealed week is on hold from when its writer leaves their household until they save the tip.
pub type Stage = sealed | on_hold | open

// Its weeks and its notes are in order, earliest first.
pub data OwnTip { sent: Sent, street_name: Text, weeks: List<Week>, notes: List<Note> }

// `has_incident` is whether reporters have any tip on its topic. That's all that a sealed week says
// of other tips, since a count that moved when a neighbor did would show that they had written.
pub data Week { key week: time.Date, stage: Stage, has_incident: Bool, opening: Opening? = none }
  where (opening is not none) == (stage is :open)

// `support` is how many other households have matching tips that are open.
pub data Opening { opened_at: Moment, support: Int }

// An incident's follow-up, with the weeks in which this tip is open there.
pub data Note { weeks: List<time.Date>, update: Update }

// Gives the newest first.
export query mine(user: User, db: State) -> List<OwnTip> {
  resident = as_resident(user)
  own = db.own_weeks(resident).sorted_by(week => week.topic.week)
  rows = own.map(week => Row {
    saved: week,
    street_name: db.street_name(week.topic.street),
    shown: describe_week(db, resident, week),
  })

  incidents = db.incidents_with(open_topics(own))
  into_tips(rows, incidents.map(incident => (incident, follow_ups.latest(db, incident))))
}

// One week of a tip, with what's shown of it.
data Row { saved: OwnWeek, street_name: Text, shown: Week }

fn open_topics(weeks: [OwnWeek]) -> List<Topic> {
  weeks.filter(week => week.opened_at is not none).map(week => week.topic)
}

fn into_tips(rows: [Row], updates: [(List<Topic>, Update?)]) -> List<OwnTip> {
  found = rows.group_by(row => TipId(row.saved)).values().map(tip => describe(tip, updates))
  found.sorted_by(tip => (tip.sent.sent_at, tip.sent.id.serial)).reversed()
}

fn describe(rows: [Row], updates: [(List<Topic>, Update?)]) -> OwnTip {
  saved = rows.map(row => row.saved)
  open = open_topics(saved)
  notes = updates.filter_map(((incident, update)) => {
    weeks = open.filter(topic => incident.has(topic)).map(topic => topic.week)
    if weeks.is_empty() { none } else { some(Note { weeks, update: try update }) }
  })

  OwnTip {
    sent: Sent(saved),
    street_name: rows[0].street_name,
    weeks: rows.map(row => row.shown),
    notes,
  }
}

fn describe_week(db: State, resident: Resident, own: OwnWeek) -> Week {
  OwnWeek { topic, tip, opened_at } = own
  (week, has_incident) = (topic.week, db.has_open_tips(topic))
  if opened_at is some(at) {
    opening = Opening { opened_at: at, support: db.open_company(topic, tip) }
    return Week { week, stage: :open, has_incident, opening }
  }

  Week {
    week,
    stage: if db.is_counted(resident.id, tip) { :sealed } else { :on_hold },
    has_incident,
  }
}
