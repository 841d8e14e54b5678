// Every change that can affect which tips count. No other file edits those tables.
part of state

// Saves a resident's tip in place of any sealed one that they have on that topic.
pub fn State.save_tip(edit self, resident: Resident, topic: Topic, take tip: Tip, now: Moment) {
  @sealed.put((TopicKey(topic), resident.id), Private(resident.id, tip))
  @open_backed_tips(TopicKey(topic), now)
}

// Nothing of a withdrawn tip is kept, so there's nothing that could be counted or opened later.
pub fn State.withdraw(edit self, resident: Resident, topic: Topic) {
  @sealed.remove((TopicKey(topic), resident.id))
}

// If the resident was in this household before, the tips that they sent from it count again.
pub fn State.move_in(edit self, resident_id: Str, household: Int, now: Moment) {
  @homes.put(resident_id, household)
  @stated_addresses.remove(resident_id)
  their_tips = @sealed.all_with_key(it => it.author, resident_id).keys()
    + @opened.all_with_key(it => it.author, resident_id).keys()
  for key in their_tips { @open_backed_tips(key.0, now) }
}

pub fn State.move_out(edit self, resident_id: Str) {
  @homes.remove(resident_id)
  @stated_addresses.remove(resident_id)
}

pub fn State.open_backed_tips(edit self, topic: TopicKey, now: Moment) {
  group = corroboration.standing(@open_voices(topic) + @sealed_voices(topic))
  for voice in group {
    if voice.is_open { continue }
    key = (topic, voice.author)
    stored = @sealed.get(key) else continue
    @opened.insert(key, OpenTip { tip: unsealed(stored), opened_at: now })
    @sealed.remove(key)
  }
}
