// Saving and removing tips. No other file can edit their tables.
part of state

pub fn tip_key(topic: Topic, author: Str) -> TipKey {
  (topic.street, topic.week, topic.problem.name, author)
}

pub fn topic_of(key: TipKey) -> Topic {
  problem = Problem.from_name(key.2) else panic("a key is made from a problem's name")
  Topic { street: key.0, week: key.1, problem }
}

// Saves a resident's tip in place of any sealed one that they have on that topic.
pub fn State.seal(edit self, resident: Resident, topic: Topic, take tip: Tip) {
  @sealed.put(tip_key(topic, resident.id), Private(resident.id, tip))
}

// Nothing of a withdrawn tip is kept, so there's nothing that could be counted or opened later.
pub fn State.withdraw(edit self, resident: Resident, topic: Topic) {
  @sealed.remove(tip_key(topic, resident.id))
}
