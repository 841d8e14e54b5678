// Every change that can affect which tips count. No other file edits those tables.
part of state

// Saves a resident's tip under these weeks, in place of any sealed one that they have there.
pub fn State.save_tip(
  edit self,
  resident: Resident,
  subject: Subject,
  weeks: [time.Date],
  tip: Tip,
  now: Moment,
) {
  proved require every key: TipKey {
    if is_among(key, resident.id, subject, weeks) { @opened.row(key) is none }
  }

  claim if (old self).keeps_none_waiting() { @keeps_none_waiting() }
  claim only_saves(old self, self, resident.id, subject, weeks, tip)

  for done, week in weeks {
    invariant @differs_only_by_sealed_tips(old self)
    invariant every key: TipKey {
      if is_among(key, resident.id, subject, weeks[..done]) {
        @sealed.row(key) is some(stored) and stored.owner == resident.id and unsealed(stored) == tip
      } else {
        identical(@sealed.row(key), (old self).sealed.row(key))
      }
    }

    @sealed.put((TopicKey(subject.in_week(week)), resident.id), Private(resident.id, tip))
  }

  spec saved = self
  prove every topic: TopicKey {
    if (old self).is_settled(topic) and not is_topic_among(topic, subject, weeks) {
      saved.is_settled(topic)
    }
  }

  @open_weeks(subject, weeks, now)
}

// Each week is judged alone.
fn State.open_weeks(edit self, subject: Subject, weeks: [time.Date], now: Moment) {
  claim only_opens_backed(old self, self)
  claim every key: TipKey {
    if is_newly_open(old self, self, key) { is_topic_among(key.0, subject, weeks) }
  }

  claim every topic: TopicKey {
    if (old self).is_settled(topic) or is_topic_among(topic, subject, weeks) { @is_settled(topic) }
  }

  for done, week in weeks {
    invariant only_opens_backed(old self, self)
    invariant every key: TipKey {
      if is_newly_open(old self, self, key) { is_topic_among(key.0, subject, weeks) }
    }

    invariant every topic: TopicKey {
      if (old self).is_settled(topic) or is_topic_among(topic, subject, weeks[..done]) {
        @is_settled(topic)
      }
    }

    @open_backed_tips(TopicKey(subject.in_week(week)), now)
  }
}

// No table keeps anything of a withdrawn week, so there's nothing that could be counted or opened
// later.
pub fn State.withdraw(edit self, resident: Resident, subject: Subject, weeks: [time.Date]) {
  claim only_withdraws(old self, self, resident.id, subject, weeks)
  claim if (old self).keeps_none_waiting() { @keeps_none_waiting() }

  for done, week in weeks {
    invariant only_withdraws(old self, self, resident.id, subject, weeks[..done])

    @sealed.remove((TopicKey(subject.in_week(week)), resident.id))
  }
}

// This doesn't look at any tip, so not even the time that it takes shows who has written.
pub fn State.move_in(edit self, resident_ids: [Text], household: Int) {
  move_each_in(edit @homes, edit @stays, edit @stated_addresses, resident_ids, household)
}

// It takes just these tables, so that a proof can see that it doesn't depend on the tips.
fn move_each_in(
  edit homes: store.Table<Text, Int>,
  edit stays: store.Table<Text, Int>,
  edit stated_addresses: store.Table<Text, Address>,
  resident_ids: [Text],
  household: Int,
) {
  claim every id: Text {
    is_named = resident_ids.has(id)
    stays.row(id) == next_stay((old homes).row(id), (old stays).row(id), is_named, household)
      and homes.row(id) == (if is_named { some(household) } else { (old homes).row(id) })
      and stated_addresses.row(id) == if is_named { none } else { (old stated_addresses).row(id) }
  }

  for done, id in resident_ids {
    invariant every each: Text {
      is_named = resident_ids[..done].has(each)
      stays.row(each)
          == next_stay((old homes).row(each), (old stays).row(each), is_named, household)
        and homes.row(each) == (if is_named { some(household) } else { (old homes).row(each) })
        and stated_addresses.row(each)
          == if is_named { none } else { (old stated_addresses).row(each) }
    }

    stated_addresses.remove(id)
    if homes.get(id) == household { continue }
    homes.put(id, household)
    stays.put(id, (stays.get(id) else 0) + 1)
  }
}

pub fn State.move_out(edit self, resident_id: Str) {
  @homes.remove(resident_id)
  @stated_addresses.remove(resident_id)
}

pub fn State.open_backed_tips(edit self, topic: TopicKey, now: Moment) {
  claim only_opens_backed(old self, self)
  claim every key: TipKey {
    if is_newly_open(old self, self, key) { key.0 == topic }
  }

  // Any group of tips that count, and that could be open together, is open afterward.
  claim every voices: List<Voice> {
    if (old self).all_count(topic, voices) and corroboration.stands(voices) {
      every voice in voices { @opened.row((topic, voice.author)) is not none }
    }
  }

  claim @is_settled(topic)
  claim every other: TopicKey {
    if (old self).is_settled(other) { @is_settled(other) }
  }

  counted = @open_voices(topic) + @sealed_voices(topic)
  group = corroboration.standing(counted)
  prove every voice in counted {
    if voice.is_open { group.has(voice) }
  } by {
    prove corroboration.is_within([voice], counted)
  }

  for done, voice in group {
    invariant only_opens_counted(old self, self)
    invariant every key: TipKey {
      if is_newly_open(old self, self, key) {
        key.0 == topic and any other in group { not other.is_open and other.author == key.1 }
      }
    }

    invariant every i in 0..done { @is_open_voice(topic, Voice { ..group[i], is_open: true }) }

    if voice.is_open { continue }
    key = (topic, voice.author)
    stored = @sealed.get(key) else panic("each sealed voice has a row of its own")
    @opened.insert(key, OpenTip { tip: unsealed(stored), opened_at: now })
    @sealed.remove(key)
  }

  // The whole group is now open, so the backing that a tip had in it is there in the table.
  prove every voice in group { @has_open_tip_from(topic, voice.household) }
  prove every voice in group {
    if not voice.is_open and @opened.row((topic, voice.author)) is some(open) {
      @backs(topic, open.tip)
    }
  }

  prove every voice: Voice {
    if @is_open_voice(topic, voice) {
      any member in group { member.household == voice.household }
    }
  }

  prove every voice: Voice {
    if @is_sealed_voice(topic, voice) { counted.has(voice) and not group.has(voice) }
  }

  prove every later: List<Voice> {
    if @all_count(topic, later) and corroboration.stands(later) {
      every voice in later { voice.is_open }
    }
  } by {
    corroboration.one_round_is_enough(group, counted, later)
  }
}

// ## For proofs

spec fn next_stay(home: Int?, stay: Int?, is_named: Bool, household: Int) -> Int? {
  if is_named and home != household { some((stay else 0) + 1) } else { stay }
}

pub spec fn key_for(topic: Topic, author: Text) -> TipKey {
  (TopicKey { street: topic.street, week: topic.week, problem: topic.problem.name }, author)
}

pub spec fn is_among(key: TipKey, author: Text, subject: Subject, weeks: [time.Date]) -> Bool {
  key.1 == author and is_topic_among(key.0, subject, weeks)
}

spec fn is_topic_among(topic: TopicKey, subject: Subject, weeks: [time.Date]) -> Bool {
  topic.street == subject.street and topic.problem == subject.problem.name and weeks.has(topic.week)
}

// The tip under this key, whether it's open or sealed.
pub spec fn State.saved_tip(self, key: TipKey) -> Tip? {
  if @opened.row(key) is some(open) { return open.tip }
  unsealed(try @sealed.row(key))
}

pub spec fn State.is_open(self, key: TipKey) -> Bool { @opened.row(key) is not none }

// No tip has opened, and nothing else has changed either.
pub spec fn State.differs_only_by_sealed_tips(self, before: State) -> Bool {
  identical(self, State { ..before, sealed: @sealed })
}

// Those sealed weeks are gone, and nothing else has changed.
spec fn only_withdraws(
  before: State,
  after: State,
  author: Text,
  subject: Subject,
  weeks: [time.Date],
) -> Bool {
  after.differs_only_by_sealed_tips(before) and every key: TipKey {
    if is_among(key, author, subject, weeks) {
      after.sealed.row(key) is none
    } else {
      identical(after.sealed.row(key), before.sealed.row(key))
    }
  }
}

spec fn is_newly_open(before: State, after: State, key: TipKey) -> Bool {
  before.opened.row(key) is none and after.opened.row(key) is not none
}

// Nothing has happened, except that some tips that count have opened.
spec fn only_opens_counted(before: State, after: State) -> Bool {
  identical(after, State { ..before, sealed: after.sealed, opened: after.opened })
    and every key: TipKey {
      if is_newly_open(before, after, key) {
        after.opened.row(key) is some(open)
          and before.sealed.row(key) is some(stored)
          and open.tip == unsealed(stored)
          and before.counts(key.1, open.tip)
          and after.sealed.row(key) is none
      } else {
        identical(after.opened.row(key), before.opened.row(key))
          and identical(after.sealed.row(key), before.sealed.row(key))
      }
    }
}

// And each of those has the backing that it asked for.
spec fn only_opens_backed(before: State, after: State) -> Bool {
  only_opens_counted(before, after) and every key: TipKey {
    if before.opened.row(key) is none and after.opened.row(key) is some(open) {
      after.backs(key.0, open.tip)
    }
  }
}

// The tip has been saved under those weeks, and any rows that opened are in them, count and have
// their backing. Nothing else has happened.
pub spec fn only_saves(
  before: State,
  after: State,
  author: Text,
  subject: Subject,
  weeks: [time.Date],
  tip: Tip,
) -> Bool {
  identical(after, State { ..before, sealed: after.sealed, opened: after.opened })
    and every key: TipKey {
      is_saved = is_among(key, author, subject, weeks)
      if is_newly_open(before, after, key) {
        after.opened.row(key) is some(open)
          and is_topic_among(key.0, subject, weeks)
          and (if is_saved {
            open.tip == tip
          } else {
            before.sealed.row(key) is some(stored) and open.tip == unsealed(stored)
          })
          and before.counts(key.1, open.tip)
          and after.backs(key.0, open.tip)
          and after.sealed.row(key) is none
      } else if is_saved {
        before.opened.row(key) is none
          and after.sealed.row(key) is some(stored)
          and stored.owner == author
          and unsealed(stored) == tip
      } else {
        identical(after.opened.row(key), before.opened.row(key))
          and identical(after.sealed.row(key), before.sealed.row(key))
      }
    }
}
