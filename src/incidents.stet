// What the newsroom sees. An incident is a run of weeks that each have open tips on one problem
// and street.
import calls
import server/backend { User }
import ../share/topics { Topic }
import ./follow_ups
import ./follow_ups { Update }
import ./state { as_journalist, State, Testimony }

// `topic` is that of its first week, and `last_opened_at` is when a tip last opened in any.
pub data Summary {
  topic: Topic,
  street_name: Text,
  weeks: List<WeekCount>,
  tip_count: Int,
  last_opened_at: Moment,
  update: Update?,
}

pub type Quote = state.Quote
pub type WeekCount = state.WeekCount

pub data Incident { summary: Summary, quotes: List<Quote> }

// Gives the most recently opened first.
export query list(user: User, db: State) -> List<Summary> {
  summaries =
    db.testimonies(as_journalist(user)).map(((topic, testimony)) => summarize(db, topic, testimony))

  summaries.sorted_by(summary => summary.last_opened_at).reversed()
}

// Any of an incident's weeks leads to it. A topic that has only sealed tips gets the same refusal
// as one that has none.
export query one(user: User, db: State, topic: Topic) -> Incident {
  testimony = db.testimony(as_journalist(user), topic)
  if testimony.quotes.is_empty() { fail calls.not_found("There's no such incident.") }
  Incident { summary: summarize(db, topic, testimony), quotes: testimony.quotes }
}

fn summarize(db: State, topic: Topic, testimony: Testimony) -> Summary {
  incident = testimony.weeks.map(count => Topic { ..topic, week: count.week })
  Summary {
    topic: incident[0],
    street_name: db.street_name(topic.street),
    weeks: testimony.weeks,
    tip_count: testimony.quotes.size,
    last_opened_at: testimony.last_opened_at else panic("an incident has a tip"),
    update: follow_ups.latest(db, incident),
  }
}
