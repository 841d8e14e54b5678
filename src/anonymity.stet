// Proves that the newsroom's screens don't depend on who wrote an open tip, or from where, and that
// a resident's don't depend on where anyone else lives. Each `pub` function asks a query in two
// worlds. Nothing calls them.
part of state

// The worlds have the same words, opened in the same weeks at the same times, from as many
// households in each week. They may differ in who wrote which and when, which came from one
// household, and who lives where.
spec fn look_alike(one: Rows, other: Rows) -> Bool {
  is_permutation(one.tips.map(visible_part), other.tips.map(visible_part))
    and one.household_counts == other.household_counts
    and one.last_opened_at == other.last_opened_at
}

spec fn visible_part(weeks: [OpenRow]) -> Unsigned {
  Unsigned {
    opened_at: weeks.map(row => row.1.opened_at).min() else Moment.epoch(),
    words: weeks[0].1.tip.words,
    contact: weeks[0].1.tip.contact,
    weeks: weeks.map(row => row.0.0.week),
  }
}

spec fn share_newsroom_records(one: State, other: State) -> Bool {
  identical(
    (one.names, one.streets, one.follow_ups),
    (other.names, other.streets, other.follow_ups),
  )
}

spec fn has_open_tips(db: State, topic: TopicKey) -> Bool {
  any author: Text { db.opened.row((topic, author)) is not none }
}

pub fn incident_ignores_writers(
  one: State,
  other: State,
  user: User,
  topic: Topic,
) -> ProofOnly<Bool> fails nothing {
  proved require every key: TopicKey { has_open_tips(one, key) == has_open_tips(other, key) }
  claim result

  compared = compare_testimony(one, other, Journalist { id: user.id }, topic)
  replies = (
    outcome(() => incidents.one(user, one, topic)),
    outcome(() => incidents.one(user, other, topic)),
  )
  proof_only(
    if share_newsroom_records(one, other) and look_alike(compared.rows.0, compared.rows.1) {
      identical(replies.0, replies.1)
    }
  )
}

pub fn incident_list_ignores_writers(one: State, other: State, user: User) -> ProofOnly<Bool>
    fails nothing {
  proved require share_newsroom_records(one, other)
  proved require every topic: TopicKey { has_open_tips(one, topic) == has_open_tips(other, topic) }
  claim result

  journalist = Journalist { id: user.id }
  (keys, other_keys) = (one.open_topic_keys(), other.open_topic_keys())
  proof same_members_sorted(keys, other_keys, (a, b) => a < b)
  topics = first_weeks(keys)
  compared = topics.map(topic => compare_testimony(one, other, journalist, topic))
  (first, second) = (one.testimonies(journalist), other.testimonies(journalist))
  prove if compared.all(it => look_alike(it.rows.0, it.rows.1)) { identical(first, second) }
  replies = (outcome(() => incidents.list(user, one)), outcome(() => incidents.list(user, other)))
  proof_only(
    if compared.all(it => look_alike(it.rows.0, it.rows.1)) { identical(replies.0, replies.1) }
  )
}

// If a neighbor's move changed what a resident is shown, they could tell that the neighbor wrote.
pub fn own_tips_ignore_where_others_live(one: State, other: State, user: User) -> ProofOnly<Bool>
    fails nothing {
  proved require share_newsroom_records(one, other)
  proved require identical((one.sealed, one.opened), (other.sealed, other.opened))
  proved require one.homes.row(user.id) == other.homes.row(user.id)
  proved require one.stays.row(user.id) == other.stays.row(user.id)
  claim result

  replies = (outcome(() => following.mine(user, one)), outcome(() => following.mine(user, other)))
  proof_only(identical(replies.0, replies.1))
}

// ## Steps

// What the table has of one incident.
data Rows { tips: List<List<OpenRow>>, household_counts: List<Int>, last_opened_at: Moment? }

// One incident, in each of the two worlds.
data Compared { rows: (Rows, Rows), testimony: (Testimony, Testimony) }

fn compare_testimony(one: State, other: State, journalist: Journalist, topic: Topic) -> Compared {
  claim if look_alike(result.rows.0, result.rows.1) {
    identical(result.testimony.0, result.testimony.1)
  }

  (first, second) = (rows_on(one, topic), rows_on(other, topic))
  (a, b) = (first.tips.map(unsigned).sorted(), second.tips.map(unsigned).sorted())
  prove if look_alike(first, second) { identical(a, b) } by {
    sort_alike(first.tips, second.tips, a, b)
  }

  Compared {
    rows: (first, second),
    testimony: (one.testimony(journalist, topic), other.testimony(journalist, topic)),
  }
}

// This doesn't call `open_rows_on`, or a slip there would change the rule along with the code.
fn rows_on(db: State, topic: Topic) -> Rows {
  weeks = db.incident_at(topic)
    .map(each => db.opened.all_with_key(it => it.topic, TopicKey(each)).to_list())
  Rows {
    tips: weeks.flatten()
      .group_by(((key, open)) => (key.1, open.tip.serial_in(key.0.week)))
      .values(),
    household_counts: weeks.map(rows => Set.of(rows.map(row => row.1.tip.household)).size),
    last_opened_at: weeks.flatten().map(row => row.1.opened_at).max(),
  }
}

proof fn sort_alike(
  one: [List<OpenRow>],
  other: [List<OpenRow>],
  sorted_one: [Unsigned],
  sorted_other: [Unsigned],
) {
  require is_permutation(one.map(visible_part), other.map(visible_part))
  require is_permutation(sorted_one, one.map(unsigned)) and sorted_one.sorted((a, b) => a < b)
  require is_permutation(sorted_other, other.map(unsigned)) and sorted_other.sorted((a, b) => a < b)
  claim identical(sorted_one, sorted_other)

  prove identical(one.map(unsigned), one.map(visible_part))
  prove identical(other.map(unsigned), other.map(visible_part))

  // No two different tips tie, so there's only one order that they can be sorted in.
  permutation_sorted(sorted_one, sorted_other, (a, b) => a < b)
}
