// Which topics have open tips, and the runs of weeks that those make. Each run is an incident.
// Nothing here looks at a sealed tip, since others are told the answers.
part of state

pub fn State.has_open_tips(self, topic: Topic) -> Bool {
  claim result == any_open_row(@opened, TopicKey(topic))

  @opened.count_by(it => it.topic, TopicKey(topic)) > 0
}

pub fn State.street_has_open_tips(self, street: Int) -> Bool {
  claim result == any key: TipKey { key.0.street == street and @is_open(key) }

  @opened.all().keys().any(key => key.0.street == street)
}

// The topics of the incident that has this one, earliest first. It's empty if there's none.
pub fn State.incident_at(self, topic: Topic) -> List<Topic> {
  // Each of its weeks has open tips, they're in a row, and the weeks on either side have none.
  claim result.has(topic) == any_open_row(@opened, TopicKey(topic))
  claim every each in result { any_open_row(@opened, TopicKey(each)) }
  claim every i in 1..result.size { result[i - 1].plus_weeks(1) == result[i] }
  claim if result.first() is some(first) { not @has_open_tips_at(first, -1) }
  claim if result.last() is some(last) { not @has_open_tips_at(last, 1) }

  (back, forward) = (@run_length(topic, -1), @run_length(topic, 1))
  if forward == 0 { return [] }
  List.filled_by(back + forward - 1, i => topic.plus_weeks(i + 1 - back) else panic("it has tips"))
}

// How many weeks in a row have open tips, starting with this one and going in that direction.
fn State.run_length(self, topic: Topic, direction: Int) -> Int {
  claim result >= 0 and not @has_open_tips_at(topic, result * direction)
  claim every steps in 0..result { @has_open_tips_at(topic, steps * direction) }

  var length = 0
  while @has_open_tips_at(topic, length * direction) {
    invariant length >= 0
      and every steps in 0..length { @has_open_tips_at(topic, steps * direction) }

    length += 1
  }

  length
}

// `has_open_tips`, for the week that is `offset` from this one.
fn State.has_open_tips_at(self, topic: Topic, offset: Int) -> Bool {
  topic.plus_weeks(offset) is some(later) and @has_open_tips(later)
}

// The topics of each incident that has any of these.
pub fn State.incidents_with(self, topics: [Topic]) -> List<List<Topic>> {
  var runs = List<List<Topic>>(), covered = Set<Topic>()
  for topic in topics {
    if covered.has(topic) { continue }
    run = @incident_at(topic)
    for each in run { _ = covered.add(each) }
    runs.push(run)
  }

  runs
}

// Every topic that has open tips. The claims leave no way for the list, or its order, to depend on
// who wrote.
fn State.open_topic_keys(self) -> List<TopicKey> {
  claim every topic: TopicKey { result.has(topic) == any_open_row(@opened, topic) }
  claim result.strictly_sorted((a, b) => a < b)

  keys = @opened.all().keys()
  prove every key in keys { any_open_row(@opened, key.0) } by {
    prove @opened.row((key.0, key.1)) is not none
  }

  topics = Set.of(keys.map(key => key.0)).keys()

  prove topics.all_distinct(topic => topic)
  topics.sorted()
}

// Of those, the ones that begin an incident.
fn first_weeks(keys: [TopicKey]) -> List<Topic> {
  topics = keys.map(key => key.topic())
  known = Set.of(topics)
  topics.filter(topic => not (topic.plus_weeks(-1) is some(earlier) and known.has(earlier)))
}

// ## For proofs

// What `has_open_tips` means, in terms of the rows and not of the index that it asks.
spec fn any_open_row(opened: OpenTips, topic: TopicKey) -> Bool {
  any author: Text { opened.row((topic, author)) is not none }
}
