// What the newsroom reads of an incident's open tips. anonymity.stet proves that it doesn't show
// who wrote them.
part of state

// The part of an open tip that the newsroom may see. Its writer, its household and the time that it
// was sent are left out, since an editor could put a name to any of them. It has just the weeks
// that are open in one incident, and the time when the first of those opened.
pub data Quote { words: Text, contact: Text?, weeks: List<time.Date>, opened_at: Moment }

// Households are only counted by the week. A total could show that two tips came from one.
pub data WeekCount { key week: time.Date, household_count: Int }

// The quotes are in the order that they opened, and then of their words. Grouping them by household
// would let a writer who gave their name give away their housemates. So would the order that they
// were sent in: if three tips from two households open together, the first two are from one.
pub data Testimony { quotes: List<Quote>, weeks: List<WeekCount>, last_opened_at: Moment? }

// Gives each incident once, with the topic of its first week.
pub fn State.testimonies(self, journalist: Journalist) -> List<(Topic, Testimony)> {
  first_weeks(@open_topic_keys()).map(topic => (topic, @testimony(journalist, topic)))
}

// What may be seen of the incident that has this topic.
pub fn State.testimony(self, _journalist: Journalist, topic: Topic) -> Testimony {
  weeks = entries_by_week(@opened, @incident_at(topic))
  entries = all_entries(weeks)
  Testimony {
    quotes: by_tip(entries).map(tip => unsigned(@opened, tip)).sorted().map(quote),
    weeks: weeks.map(((week, found)) => WeekCount {
      week,
      household_count: households_of(found).size,
    }),
    last_opened_at: entries.map(entry => entry.opened_at).max(),
  }
}

// How many other households' tips are open beside a resident's. Their card shows this, and it's
// here so that it's counted as the newsroom's count is.
pub fn State.open_company(self, topic: Topic, own_tip: Tip) -> Int {
  households_of(entries_on(@opened, topic)).keys().count(id => id != own_tip.household)
}

fn entries_by_week(opened: OpenTips, incident: [Topic]) -> List<(time.Date, List<Entry>)> {
  incident.map(topic => (topic.week, entries_on(opened, topic)))
}

fn all_entries(weeks: [(time.Date, List<Entry>)]) -> List<Entry> {
  weeks.flat_map(((_, found)) => found)
}

// An open week without its words, which only need to be read once for each tip.
data Entry { row: TipKey, serial: Int, household: Int, opened_at: Moment }

fn entries_on(opened: OpenTips, topic: Topic) -> List<Entry> {
  opened.all_with_key(it => it.topic, TopicKey(topic)).to_list().map(entry_of)
}

fn entry_of(found: (TipKey, OpenTip)) -> Entry {
  claim result.row == found.0 and result.serial == found.1.tip.serial_in(found.0.0.week)
  claim result.household == found.1.tip.household and result.opened_at == found.1.opened_at

  (row, OpenTip { tip, opened_at }) = found
  Entry { row, serial: tip.serial_in(row.0.week), household: tip.household, opened_at }
}

fn households_of(entries: [Entry]) -> Set<Int> { Set.of(entries.map(entry => entry.household)) }

// The entries have to be on one problem and street.
fn by_tip(entries: [Entry]) -> List<List<Entry>> {
  // Listing two tips as one would show that they have one writer.
  claim every tip in result {
    every entry in tip {
      entry.row.1 == tip[0].row.1 and entry.serial == tip[0].serial
    }
  }

  entries.group_by(entry => (entry.row.1, entry.serial)).values()
}

// An open tip without its writer or its household. These sort by every field, since a tie would
// leave them in the table's order, which is that of their writers' ids. The weeks are text, since a
// proof can follow how that sorts.
data Unsigned { opened_at: Moment, words: Text, contact: Text, weeks: Text }
Unsigned is Ordered

fn unsigned(opened: OpenTips, weeks: [Entry]) -> Unsigned {
  Tip { words, contact, .. } = indexed(opened.get(weeks[0].row)).tip
  opened_at = weeks.map(entry => entry.opened_at).min() else panic("a tip has a week")
  Unsigned { opened_at, words, contact, weeks: weeks_as_text(weeks) }
}

fn weeks_as_text(weeks: [Entry]) -> Text { weeks.map(entry => "{entry.row.0.week}").join(" ") }

fn quote(tip: Unsigned) -> Quote {
  contact: Text? = if tip.contact.is_blank() { none } else { tip.contact }
  weeks = tip.weeks.words().list().map(text => time.Date.parse(text) else panic("that's a date"))
  Quote { words: tip.words, contact, weeks, opened_at: tip.opened_at }
}
