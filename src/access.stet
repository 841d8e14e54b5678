// Who may see and do what. Queries and mutations ask here, and don't test the user themselves. An
// export that's only for editors takes `Staff` instead.
part of state

// A caller who isn't in the newsroom. Only this module can make one, so an export can't skip the
// check, or ask as someone else.
pub check Resident { pub readonly id: Text }

pub fn as_resident(user: User) -> Resident {
  claim succeeds == (user.role < Role.reporter.rank())
  claim if succeeds { result.id == user.id }

  if roles.with_rank(user.role) is not :resident {
    fail calls.forbidden("That's for residents, and you work in the newsroom.")
  }

  Resident { id: user.id }
}

// A reporter or an editor.
pub check Journalist { pub readonly id: Text }

pub fn as_journalist(user: User) -> Journalist {
  claim succeeds == (user.role >= Role.reporter.rank())
  claim if succeeds { result.id == user.id }

  if roles.with_rank(user.role) is :resident { fail calls.forbidden("That's for the newsroom.") }
  Journalist { id: user.id }
}

// ## A resident's own tips

// One week of one of them. It has no `opened_at` while it's sealed.
pub data OwnWeek { topic: Topic, tip: Tip, opened_at: Moment? = none }

pub fn State.own_weeks(self, resident: Resident) -> List<OwnWeek> {
  claim identical(result, @own_sealed_weeks(resident) + own_open_weeks(@opened, resident))
  claim every own in result {
    @is_own_sealed(resident.id, own) or is_own_open(@opened, resident.id, own)
  }

  claim every topic: Topic {
    if @opened.row(key_for(topic, resident.id)) is some(open) {
      result.has(OwnWeek { topic, tip: open.tip, opened_at: open.opened_at })
    }
  }

  claim every topic: Topic {
    if @sealed.row(key_for(topic, resident.id)) is some(stored) and stored.owner == resident.id {
      result.has(OwnWeek { topic, tip: unsealed(stored) })
    }
  }

  @own_sealed_weeks(resident) + own_open_weeks(@opened, resident)
}

spec fn State.is_own_sealed(self, author: Text, own: OwnWeek) -> Bool {
  @sealed.row(key_for(own.topic, author)) is some(stored)
    and stored.owner == author
    and own.tip == unsealed(stored)
    and own.opened_at is none
}

spec fn is_own_open(opened: OpenTips, author: Text, own: OwnWeek) -> Bool {
  opened.row(key_for(own.topic, author)) is some(open)
    and own.tip == open.tip
    and own.opened_at == open.opened_at
}

fn State.own_sealed_weeks(self, resident: Resident) -> List<OwnWeek> {
  claim every own: OwnWeek { result.has(own) == @is_own_sealed(resident.id, own) }

  keys = @own_sealed_keys(resident)
  readable(keys.map(key => own_week(resident, key, indexed(@sealed.get(key)))))
}

fn readable(weeks: [OwnWeek?]) -> List<OwnWeek> {
  claim every own: OwnWeek { result.has(own) == weeks.has(own) }

  weeks.filter_map(week => week)
}

fn own_week(resident: Resident, key: TipKey, stored: Private<Tip>) -> OwnWeek? {
  OwnWeek { topic: key.0.topic(), tip: try read_own(resident, stored) }
}

// These claims leave no way for the list, or its order, to depend on anyone else's tips.
fn State.own_sealed_keys(self, resident: Resident) -> List<TipKey> {
  claim every key: TipKey {
    result.has(key) == (key.1 == resident.id and @sealed.row(key) is not none)
  }

  claim result.strictly_sorted((a, b) => a < b)

  @sealed.all_with_key(it => it.author, resident.id).keys().sorted()
}

// This is the only way for a query to look inside a sealed tip.
pub fn read_own(resident: Resident, stored: Private<Tip>) -> Tip? {
  claim (result is not none) == (stored.owner == resident.id)

  stored.read(private_rows.read_as(resident.id))
}

pub fn State.has_own_open_tip(self, resident: Resident, topic: Topic) -> Bool {
  @opened.has((TopicKey(topic), resident.id))
}

fn own_open_weeks(opened: OpenTips, resident: Resident) -> List<OwnWeek> {
  claim every own: OwnWeek { result.has(own) == is_own_open(opened, resident.id, own) }

  rows = opened.all_with_key(it => it.author, resident.id).to_list()
  rows.map(((key, open)) => OwnWeek {
    topic: key.0.topic(),
    tip: open.tip,
    opened_at: open.opened_at,
  })
}

// All that the writer of a sealed week is told of other tips. A count that moved when a neighbor
// did would show that they had written.
pub fn State.has_incident(self, topic: Topic) -> Bool {
  claim result == has_open_tips(@opened, TopicKey(topic))

  has_any_on(@opened, topic)
}

// How many other households' tips are open beside one of the resident's, as the newsroom counts
// them.
pub fn State.open_company(self, topic: Topic, own_tip: Tip) -> Int {
  households_of(entries_on(@opened, topic)).keys().count(id => id != own_tip.household)
}

// ## Incidents

// The topics of the incident that has this one, earliest first. It's empty if there's none.
pub fn State.incident_at(self, topic: Topic) -> List<Topic> { run_through(@opened, topic) }

// Sealed tips are left out, since the editor is told the answer.
pub fn State.has_incident_on(self, street: Int) -> Bool {
  claim result == any key: TipKey { key.0.street == street and @is_open(key) }

  @opened.all().keys().any(key => key.0.street == street)
}

// The topics of each incident that has any of these.
pub fn State.incidents_with(self, topics: [Topic]) -> List<List<Topic>> {
  runs_through(@opened, topics)
}

fn runs_through(opened: OpenTips, topics: [Topic]) -> List<List<Topic>> {
  var runs = List<List<Topic>>(), covered = Set<Topic>()
  for topic in topics {
    if covered.has(topic) { continue }
    run = run_through(opened, topic)
    for each in run { _ = covered.add(each) }
    runs.push(run)
  }

  runs
}

// Each of its weeks has open tips, they're in a row, and the weeks on either side have none.
fn run_through(opened: OpenTips, topic: Topic) -> List<Topic> {
  claim result.has(topic) == has_open_tips(opened, TopicKey(topic))
  claim every each in result { has_open_tips(opened, TopicKey(each)) }
  claim every i in 1..result.size { result[i - 1].plus_weeks(1) == result[i] }
  claim if result.first() is some(first) { not is_open_at(opened, first, 1, -1) }
  claim if result.last() is some(last) { not is_open_at(opened, last, 1, 1) }

  (back, forward) = (run_length(opened, topic, -1), run_length(opened, topic, 1))
  if forward == 0 { return [] }
  List.filled_by(back + forward - 1, i => topic.plus_weeks(i + 1 - back) else panic("it has tips"))
}

// How many weeks in a row have open tips, starting with this one and going in that direction.
fn run_length(opened: OpenTips, topic: Topic, direction: Int) -> Int {
  claim result >= 0 and not is_open_at(opened, topic, result, direction)
  claim every steps in 0..result { is_open_at(opened, topic, steps, direction) }

  var length = 0
  while is_open_at(opened, topic, length, direction) {
    invariant length >= 0
      and every steps in 0..length { is_open_at(opened, topic, steps, direction) }

    length += 1
  }

  length
}

fn is_open_at(opened: OpenTips, topic: Topic, steps: Int, direction: Int) -> Bool {
  topic.plus_weeks(steps * direction) is some(next) and has_any_on(opened, next)
}

fn has_any_on(opened: OpenTips, topic: Topic) -> Bool {
  claim result == has_open_tips(opened, TopicKey(topic))

  opened.count_by(it => it.topic, TopicKey(topic)) > 0
}

// ## The newsroom's open tips

// The part of an open tip that the newsroom may see. Its writer, its household and the time that it
// was sent are left out, since an editor could put a name to any of them. It has just the weeks
// that are open in one incident, and the time when the first of those opened.
pub data Quote { words: Text, contact: Text?, weeks: List<time.Date>, opened_at: Moment }

// Households are only counted by the week. A total could show that two tips came from one.
pub data WeekCount { key week: time.Date, household_count: Int }

// The quotes are in the order that they opened, and then of their words. Grouping them by household
// would let a writer who gave their name give away their housemates. So would the order that they
// were sent in: if three tips from two households open together, the first two are from one.
pub data Testimony { quotes: List<Quote>, weeks: List<WeekCount>, last_opened_at: Moment? }

// Gives each incident once, with the topic of its first week.
pub fn State.testimonies(self, journalist: Journalist) -> List<(Topic, Testimony)> {
  first_weeks(@open_topic_keys()).map(topic => (topic, @testimony(journalist, topic)))
}

fn first_weeks(keys: [TopicKey]) -> List<Topic> {
  topics = keys.map(key => key.topic())
  known = Set.of(topics)
  topics.filter(topic => not (topic.plus_weeks(-1) is some(earlier) and known.has(earlier)))
}

// These claims leave no way for the list, or its order, to depend on who wrote.
fn State.open_topic_keys(self) -> List<TopicKey> {
  claim every topic: TopicKey { result.has(topic) == has_open_tips(@opened, topic) }
  claim result.strictly_sorted((a, b) => a < b)

  keys = @opened.all().keys()
  prove every key in keys { has_open_tips(@opened, key.0) } by {
    prove @opened.row((key.0, key.1)) is not none
  }

  topics = Set.of(keys.map(key => key.0)).keys()

  prove topics.all_distinct(topic => topic)
  topics.sorted()
}

// What may be seen of the incident that has this topic.
pub fn State.testimony(self, _journalist: Journalist, topic: Topic) -> Testimony {
  weeks = entries_by_week(@opened, @incident_at(topic))
  entries = all_entries(weeks)
  Testimony {
    quotes: by_tip(entries).map(tip => unsigned(@opened, tip)).sorted().map(quote),
    weeks: weeks.map(((week, found)) => WeekCount {
      week,
      household_count: households_of(found).size,
    }),
    last_opened_at: entries.map(entry => entry.opened_at).max(),
  }
}

fn entries_by_week(opened: OpenTips, incident: [Topic]) -> List<(time.Date, List<Entry>)> {
  incident.map(topic => (topic.week, entries_on(opened, topic)))
}

fn all_entries(weeks: [(time.Date, List<Entry>)]) -> List<Entry> {
  weeks.flat_map(((_, found)) => found)
}

// An open week without its words, which only need to be read once for each tip.
data Entry { row: TipKey, serial: Int, household: Int, opened_at: Moment }

fn entries_on(opened: OpenTips, topic: Topic) -> List<Entry> {
  opened.all_with_key(it => it.topic, TopicKey(topic)).to_list().map(entry_of)
}

fn entry_of(found: (TipKey, OpenTip)) -> Entry {
  claim result.row == found.0 and result.serial == found.1.tip.serial_in(found.0.0.week)
  claim result.household == found.1.tip.household and result.opened_at == found.1.opened_at

  (row, OpenTip { tip, opened_at }) = found
  Entry { row, serial: tip.serial_in(row.0.week), household: tip.household, opened_at }
}

fn households_of(entries: [Entry]) -> Set<Int> { Set.of(entries.map(entry => entry.household)) }

// The entries have to be on one problem and street.
fn by_tip(entries: [Entry]) -> List<List<Entry>> {
  // Listing two tips as one would show that they have one writer.
  claim every tip in result {
    every entry in tip {
      entry.row.1 == tip[0].row.1 and entry.serial == tip[0].serial
    }
  }

  entries.group_by(entry => (entry.row.1, entry.serial)).values()
}

// An open tip without its writer or its household. These sort by every field, since a tie would
// leave them in the table's order, which is that of their writers' ids. The weeks are text, since a
// proof can follow how that sorts.
data Unsigned { opened_at: Moment, words: Text, contact: Text, weeks: Text }
Unsigned is Ordered

fn unsigned(opened: OpenTips, weeks: [Entry]) -> Unsigned {
  Tip { words, contact, .. } = indexed(opened.get(weeks[0].row)).tip
  opened_at = weeks.map(entry => entry.opened_at).min() else panic("a tip has a week")
  Unsigned { opened_at, words, contact, weeks: weeks_as_text(weeks) }
}

fn weeks_as_text(weeks: [Entry]) -> Text { weeks.map(entry => "{entry.row.0.week}").join(" ") }

fn quote(tip: Unsigned) -> Quote {
  contact: Text? = if tip.contact.is_blank() { none } else { tip.contact }
  weeks = tip.weeks.words().list().map(text => time.Date.parse(text) else panic("that's a date"))
  Quote { words: tip.words, contact, weeks, opened_at: tip.opened_at }
}
