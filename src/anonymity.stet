// Proves that the newsroom's screens don't depend on who wrote an open tip, or from where, and that
// a resident's don't depend on where anyone else lives. Each `pub` function asks a query in two
// worlds. Nothing calls them.
part of state

// The worlds have the same words, open in the same weeks since the same times, and as many
// households in each week. They may differ in who wrote which and when, in the tips' serials, in
// which came from one household, and in who lives where.
spec fn look_alike(one: Visible, other: Visible) -> Bool {
  is_permutation(one.tips, other.tips)
    and identical(one.counts, other.counts)
    and one.last_opened_at == other.last_opened_at
}

// What may show of one incident. Its tips are in the table's order, which may not.
data Visible { tips: List<Unsigned>, counts: List<WeekCount>, last_opened_at: Moment? }

fn visible_part(opened: OpenTips, weeks: [Entry]) -> Unsigned {
  tip = indexed(opened.get(weeks[0].row)).tip
  Unsigned {
    opened_at: weeks.map(entry => entry.opened_at).min() else panic("a tip has a week"),
    words: tip.words,
    contact: tip.contact,
    weeks: weeks.map(entry => "{entry.row.0.week}").join(" "),
  }
}

spec fn share_newsroom_records(one: State, other: State) -> Bool {
  identical(
    (one.names, one.streets, one.removed_streets, one.follow_ups),
    (other.names, other.streets, other.removed_streets, other.follow_ups),
  )
}

spec fn share_open_topics(one: OpenTips, other: OpenTips) -> Bool {
  every topic: TopicKey { any_open_row(one, topic) == any_open_row(other, topic) }
}

pub fn incident_ignores_writers(
  one: State,
  other: State,
  user: User,
  topic: Topic,
) -> ProofOnly<Bool> fails nothing {
  claim result

  compared = compare_testimony(one, other, Journalist { id: user.id }, topic)
  replies = (
    outcome(() => incidents.one(user, one, topic)),
    outcome(() => incidents.one(user, other, topic)),
  )
  proof_only(
    if share_newsroom_records(one, other) and look_alike(compared.visible.0, compared.visible.1) {
      identical(replies.0, replies.1)
    }
  )
}

pub fn incident_list_ignores_writers(one: State, other: State, user: User) -> ProofOnly<Bool>
    fails nothing {
  proved require share_newsroom_records(one, other)
  proved require share_open_topics(one.opened, other.opened)
  claim result

  journalist = Journalist { id: user.id }
  (keys, other_keys) = (one.open_topic_keys(), other.open_topic_keys())
  proof same_members_sorted(keys, other_keys, (a, b) => a < b)
  topics = first_weeks(keys)
  compared = topics.map(topic => compare_testimony(one, other, journalist, topic))
  (first, second) = (one.testimonies(journalist), other.testimonies(journalist))
  prove if compared.all(it => look_alike(it.visible.0, it.visible.1)) { identical(first, second) }
  replies = (outcome(() => incidents.list(user, one)), outcome(() => incidents.list(user, other)))
  proof_only(
    if compared.all(it => look_alike(it.visible.0, it.visible.1)) {
      identical(replies.0, replies.1)
    }
  )
}

// The editor is told whether a street has open tips, and no more about them.
pub fn removal_ignores_writers(
  edit db: State,
  take others: OpenTips,
  editor: Staff,
  seen: Seen<streets.Named>,
) -> ProofOnly<Bool> fails nothing {
  proved require share_open_topics(db.opened, others)
  claim result

  var other = State { ..copy db, opened: others }
  first = outcome(() => streets.remove(editor, edit db, seen))

  // allow(lost-edit): the second world is only there to be compared
  second = outcome(() => streets.remove(editor, edit other, seen))
  proof_only(identical(first, second))
}

// If a neighbor's move changed what a resident is shown, they could tell that the neighbor wrote.
pub fn own_tips_ignore_where_others_live(one: State, other: State, user: User) -> ProofOnly<Bool>
    fails nothing {
  proved require share_newsroom_records(one, other)
  proved require identical((one.sealed, one.opened), (other.sealed, other.opened))
  proved require one.homes.row(user.id) == other.homes.row(user.id)
  proved require one.stays.row(user.id) == other.stays.row(user.id)
  claim result

  replies = (outcome(() => following.mine(user, one)), outcome(() => following.mine(user, other)))
  proof_only(identical(replies.0, replies.1))
}

// ## Steps

// One incident, in each of the two worlds.
data Compared { visible: (Visible, Visible), testimony: (Testimony, Testimony) }

fn compare_testimony(one: State, other: State, journalist: Journalist, topic: Topic) -> Compared {
  claim if look_alike(result.visible.0, result.visible.1) {
    identical(result.testimony.0, result.testimony.1)
  }

  (first, second) = (hear(one, journalist, topic), hear(other, journalist, topic))

  // No two different tips tie, so there's only one order that they can be sorted in.
  prove if look_alike(first.visible, second.visible) { identical(first.sorted, second.sorted) } by {
    permutation_sorted(first.sorted, second.sorted, (a, b) => a < b)
  }

  Compared {
    visible: (first.visible, second.visible),
    testimony: (first.testimony, second.testimony),
  }
}

data Heard { visible: Visible, sorted: List<Unsigned>, quotes: List<Quote>, testimony: Testimony }

// One incident, in one world. This reads and counts the rows by itself, or a slip in
// `State.testimony` would change the rule along with the code.
fn hear(db: State, journalist: Journalist, topic: Topic) -> Heard {
  claim identical(result.testimony.quotes, result.quotes)
  claim identical(result.testimony.weeks, result.visible.counts)
  claim result.testimony.last_opened_at == result.visible.last_opened_at

  incident = db.incident_at(topic)
  weeks = incident.map(each => {
    (each.week, db.opened.all_with_key(it => it.topic, TopicKey(each)).to_list().map(entry_of))
  })

  codes_weeks = entries_by_week(db.opened, incident)
  prove identical(weeks, codes_weeks)
  entries = all_entries(weeks)
  visible = Visible {
    tips: by_tip(entries).map(tip => visible_part(db.opened, tip)),
    counts: weeks.map(((week, found)) => {
      WeekCount { week, household_count: Set.of(found.map(entry => entry.household)).size }
    }),
    last_opened_at: entries.map(entry => entry.opened_at).max(),
  }

  tips = by_tip(entries).map(tip => unsigned(db.opened, tip))
  prove identical(tips, visible.tips)
  sorted = visible.tips.sorted()
  Heard { visible, quotes: sorted.map(quote), sorted, testimony: db.testimony(journalist, topic) }
}
