// Who may see and do what. Queries and mutations ask here, and don't test the user themselves. An
// export that's only for editors takes `Staff` instead.
part of state

// A caller who isn't in the newsroom. Only this module can make one, so an export can't skip the
// check, or ask as someone else.
pub check Resident { pub readonly id: Text }

pub fn as_resident(user: User) -> Resident {
  claim succeeds == (user.role < Role.reporter.rank())
  claim if succeeds { result.id == user.id }

  if roles.with_rank(user.role) is not :resident {
    fail calls.forbidden("That's for residents, and you work in the newsroom.")
  }

  Resident { id: user.id }
}

// A reporter or an editor.
pub check Journalist { pub readonly id: Text }

pub fn as_journalist(user: User) -> Journalist {
  claim succeeds == (user.role >= Role.reporter.rank())
  claim if succeeds { result.id == user.id }

  if roles.with_rank(user.role) is :resident { fail calls.forbidden("That's for the newsroom.") }
  Journalist { id: user.id }
}

// ## Sealed tips

pub fn State.own_sealed_tip(self, resident: Resident, topic: Topic) -> Tip? {
  read_own(resident, try @sealed.get((TopicKey(topic), resident.id)))
}

pub fn State.own_sealed_tips(self, resident: Resident) -> List<(Topic, Tip)> {
  read_all_own(resident, @own_sealed_keys(resident).map(key => (key, @sealed.get(key))))
}

fn read_all_own(resident: Resident, rows: [(TipKey, Private<Tip>?)]) -> List<(Topic, Tip)> {
  rows.filter_map(((key, stored)) => some((key.0.topic(), try read_own(resident, indexed(stored)))))
}

// These claims leave no way for the list, or its order, to depend on anyone else's tips.
fn State.own_sealed_keys(self, resident: Resident) -> List<TipKey> {
  claim every key: TipKey {
    result.has(key) == (key.1 == resident.id and @sealed.row(key) is not none)
  }

  claim result.strictly_sorted((a, b) => a < b)

  @sealed.all_with_key(it => it.author, resident.id).keys().sorted()
}

// This is the only way for a query to look inside a sealed tip.
pub fn read_own(resident: Resident, stored: Private<Tip>) -> Tip? {
  claim (result is not none) == (stored.owner == resident.id)

  stored.read(private_rows.read_as(resident.id))
}

// ## A resident's open tips

pub fn State.has_own_open_tip(self, resident: Resident, topic: Topic) -> Bool {
  @opened.has((TopicKey(topic), resident.id))
}

pub fn State.own_open_tips(self, resident: Resident) -> List<(Topic, OpenTip)> {
  rows = @opened.all_with_key(it => it.author, resident.id).to_list()
  rows.map(((key, open)) => (key.0.topic(), open))
}

// All that the writer of a sealed tip is told of other tips. A count that moved when a neighbor did
// would show that they had written.
pub fn State.has_incident(self, topic: Topic) -> Bool {
  claim result == has_open_tips(self, TopicKey(topic))

  @opened.count_by(it => it.topic, TopicKey(topic)) > 0
}

// How many other households' tips are open beside one of the resident's, as the newsroom counts
// them.
pub fn State.open_company(self, topic: Topic, own_tip: Tip) -> Int {
  households = open_tips_on(@opened, topic).map(open => open.tip.household)
  Set.of(households.filter(id => id != own_tip.household)).size
}

// ## The newsroom's open tips

// The part of an open tip that the newsroom may see. Its writer, its household and the time that it
// was sent are left out, since an editor could put a name to any of them.
pub data Quote { words: Text, contact: Text?, opened_at: Moment }

// The quotes are in the order that they opened, and then of their words. Grouping them by household
// would let a writer who gave their name give away their housemates. So would the order that they
// were sent in: if three tips from two households open together, the first two are from one.
pub data Testimony { quotes: List<Quote>, household_count: Int }

pub fn State.testimonies(self, journalist: Journalist) -> List<(Topic, Testimony)> {
  @open_topic_keys().map(key => key.topic()).map(topic => (topic, @testimony(journalist, topic)))
}

// These claims leave no way for the list, or its order, to depend on who wrote.
fn State.open_topic_keys(self) -> List<TopicKey> {
  claim every topic: TopicKey { result.has(topic) == has_open_tips(self, topic) }
  claim result.strictly_sorted((a, b) => a < b)

  keys = @opened.all().keys()
  prove every key in keys { has_open_tips(self, key.0) } by {
    prove @opened.row((key.0, key.1)) is not none
  }

  topics = Set.of(keys.map(key => key.0)).keys()

  prove topics.all_distinct(topic => topic)
  topics.sorted()
}

pub fn State.testimony(self, _journalist: Journalist, topic: Topic) -> Testimony {
  tips = open_tips_on(@opened, topic)
  Testimony {
    quotes: tips.map(unsigned).sorted().map(quote),
    household_count: Set.of(tips.map(open => open.tip.household)).size,
  }
}

fn open_tips_on(opened: OpenTips, topic: Topic) -> List<OpenTip> {
  opened.all_with_key(it => it.topic, TopicKey(topic)).values()
}

// An open tip without its writer or its household. These sort by every field, since a tie would
// leave them in the table's order, which is that of their writers' ids.
data Unsigned { opened_at: Moment, words: Text, contact: Text }
Unsigned is Ordered

fn unsigned(open: OpenTip) -> Unsigned {
  Unsigned { opened_at: open.opened_at, words: open.tip.words, contact: open.tip.contact }
}

fn quote(tip: Unsigned) -> Quote {
  contact: Text? = if tip.contact.is_blank() { none } else { tip.contact }
  Quote { words: tip.words, contact, opened_at: tip.opened_at }
}
