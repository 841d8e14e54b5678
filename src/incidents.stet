// What the newsroom sees. An incident is a topic that has open tips.
import calls
import server/backend { User }
import ../share/topics { Topic }
import ./state { as_journalist, State, Testimony }

// `last_opened_at` is when the newest of its tips opened.
pub data Summary {
  topic: Topic,
  street_name: Text,
  household_count: Int,
  tip_count: Int,
  last_opened_at: Moment,
}

// An open tip, with nothing that says whose it is unless its writer chose to.
pub data Quote { words: Text, contact: Text?, opened_at: Moment }

// Each of `households` has one household's tips, in the order that they were sent.
pub data Incident { summary: Summary, households: List<List<Quote>> }

// Gives the most recently opened first.
export query list(user: User, db: State) -> List<Summary> {
  journalist = as_journalist(user)
  summaries = db.open_topics(journalist).map(topic => {
    summarize(topic, db.street_name(topic.street), db.testimony(journalist, topic))
  })

  summaries.sorted_by(summary => summary.last_opened_at).reversed()
}

// A topic that has only sealed tips gets the same refusal as one that has none.
export query one(user: User, db: State, topic: Topic) -> Incident {
  households = db.testimony(as_journalist(user), topic)
  if households.is_empty() { fail calls.not_found("There's no such incident.") }
  Incident {
    summary: summarize(topic, db.street_name(topic.street), households),
    households: households.map(tips => tips.map(quote)),
  }
}

fn summarize(topic: Topic, street_name: Str, households: [List<Testimony>]) -> Summary {
  times = households.flat_map(tips => tips.map(tip => tip.opened_at))
  Summary {
    topic,
    street_name,
    household_count: households.size,
    tip_count: times.size,
    last_opened_at: times.max() else panic("an incident has a tip"),
  }
}

fn quote(tip: Testimony) -> Quote {
  contact: Text? = if tip.contact.is_blank() { none } else { tip.contact }
  Quote { words: tip.words, contact, opened_at: tip.opened_at }
}
