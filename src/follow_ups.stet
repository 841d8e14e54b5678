// Where the newsroom's story on an incident stands. It's how a reporter answers residents whose
// names they don't know.
import calls { Edit }
import server/backend { Tx, User }
import server/store
import ../share/status { Status }
import ../share/topics { Topic }
import ./account
import ./records { FollowUp, Message }
import ./state { as_journalist, State, TopicKey }

// An incident that nobody has followed up has these defaults.
pub data Details { status: Status = :new, message: Message = "" }

pub data Update { details: Details, author_name: Text, saved_at: Moment }

// Takes the topics of an incident's weeks, in order.
pub fn latest(db: State, incident: [Topic]) -> Update? {
  saved = try last_saved(incident.map(topic => db.follow_ups.get(TopicKey(topic))))
  Update {
    details: Details { status: saved.status, message: saved.message },
    author_name: account.name_of(db, saved.author),
    saved_at: saved.saved_at,
  }
}

// Incidents that have joined may each have had one. The one that was saved last stands, and on a
// tie, the later week's.
fn last_saved(by_week: [FollowUp?]) -> FollowUp? {
  by_week.filter_map(row => row).sorted_by(saved => saved.saved_at).last()
}

export mutation save(
  user: User,
  edit db: State,
  edit tx: Tx,
  topic: Topic,
  change: Edit<Details>,
) -> Details {
  journalist = as_journalist(user)
  incident = db.incident_at(topic)
  if incident.is_empty() { fail calls.not_found("There's no such incident.") }
  current = latest(db, incident)?.details else Details {}
  wanted = change.over(current)

  // Saving the form as it was mustn't put a colleague's message under a new name.
  if wanted != current {
    follow_up = FollowUp {
      status: wanted.status,
      message: wanted.message,
      author: journalist.id,
      saved_at: tx.now,
    }

    replace_all(edit db.follow_ups, incident, follow_up)
  }

  wanted
}

// It takes the place of every week's, so that it stands even if the clock has been set back.
fn replace_all(edit rows: store.Table<TopicKey, FollowUp>, incident: [Topic], follow_up: FollowUp) {
  claim every topic in incident { rows.row(TopicKey(topic)) == follow_up }
  claim every key: TopicKey {
    rows.row(key) == follow_up or identical(rows.row(key), (old rows).row(key))
  }

  for topic in incident { rows.put(TopicKey(topic), follow_up) }
}
