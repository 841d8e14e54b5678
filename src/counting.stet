// Which of the stored tips on a topic count. One does until its writer leaves the household that it
// was sent from. Otherwise, correcting a mistake in the editor's record could leave a household
// with two votes. Coming back begins another stay, so the editor can't make a tip count again.
part of state

pub fn State.stay_of(self, resident_id: Str) -> Int {
  claim result == @latest_stay(resident_id)

  @stays.get(resident_id) else 0
}

pub fn State.is_counted(self, author: Str, tip: Tip) -> Bool {
  claim result == @counts(author, tip)

  @homes.get(author) == tip.household and @stay_of(author) == tip.stay
}

fn voice_of(author: Str, tip: Tip, is_open: Bool) -> Voice {
  Voice { author, household: tip.household, needs: tip.needs, is_open }
}

fn State.open_voices(self, topic: TopicKey) -> List<Voice> {
  claim every voice in result { @is_open_voice(topic, voice) }
  claim every voice: Voice {
    if @is_open_voice(topic, voice) { result.has(voice) }
  }

  keys = @opened.all_with_key(it => it.topic, topic).keys()
  prove every author: Text {
    keys.has((topic, author)) == (@opened.row((topic, author)) is not none)
  }

  var voices = List<Voice>()
  for done, key in keys {
    invariant every voice in voices { @is_open_voice(topic, voice) }
    invariant every voice: Voice {
      if @is_open_voice(topic, voice) and keys[..done].has((topic, voice.author)) {
        voices.has(voice)
      }
    }

    tip = indexed(@opened.get(key)).tip
    if @is_counted(key.1, tip) { voices.push(voice_of(key.1, tip, is_open: true)) }
  }

  voices
}

fn State.sealed_voices(self, topic: TopicKey) -> List<Voice> {
  claim every voice in result { @is_sealed_voice(topic, voice) }
  claim every voice: Voice {
    if @is_sealed_voice(topic, voice) { result.has(voice) }
  }

  keys = @sealed.all_with_key(it => it.topic, topic).keys()
  prove every author: Text {
    keys.has((topic, author)) == (@sealed.row((topic, author)) is not none)
  }

  var voices = List<Voice>()
  for done, key in keys {
    invariant every voice in voices { @is_sealed_voice(topic, voice) }
    invariant every voice: Voice {
      if @is_sealed_voice(topic, voice) and keys[..done].has((topic, voice.author)) {
        voices.has(voice)
      }
    }

    tip = unsealed(indexed(@sealed.get(key)))
    if @is_counted(key.1, tip) { voices.push(voice_of(key.1, tip, is_open: false)) }
  }

  voices
}

fn indexed<T>(take row: T?) -> T { row else panic("an index only has the keys of rows") }

fn unsealed(stored: Private<Tip>) -> Tip {
  stored.read(private_rows.read_as(stored.owner)) else panic("that's its owner")
}

// Whether the open tips on a topic are enough for this one.
fn State.is_backed(self, topic: TopicKey, tip: Tip) -> Bool {
  claim result == @backs(topic, tip)

  voices = @open_voices(topic)
  prove every author: Text {
    if @opened.row((topic, author)) is some(open) and @counts(author, open.tip) {
      voices.has(voice_of(author, open.tip, is_open: true))
    }
  }

  prove every id: Int {
    @has_open_tip_from(topic, id) == any voice in voices { voice.household == id }
  }

  corroboration.is_backed(voice_of("", tip, is_open: true), voices)
}

// ## For proofs

pub spec fn State.counts(self, author: Str, tip: Tip) -> Bool {
  @homes.row(author) == tip.household and @latest_stay(author) == tip.stay
}

spec fn State.latest_stay(self, resident_id: Str) -> Int { @stays.row(resident_id) else 0 }

// One can name as many different households as the tip needs, none of them its own, that each have
// an open tip on the topic.
spec fn State.backs(self, topic: TopicKey, tip: Tip) -> Bool {
  any ids: List<Int> {
    ids.size >= tip.needs
      and ids.all_distinct(id => id)
      and every id in ids { id != tip.household and @has_open_tip_from(topic, id) }
  }
}

spec fn State.has_open_tip_from(self, topic: TopicKey, household: Int) -> Bool {
  any author: Text {
    @opened.row((topic, author)) is some(open)
      and open.tip.household == household
      and @counts(author, open.tip)
  }
}

spec fn State.is_open_voice(self, topic: TopicKey, voice: Voice) -> Bool {
  @opened.row((topic, voice.author)) is some(open)
    and voice == voice_of(voice.author, open.tip, is_open: true)
    and @counts(voice.author, open.tip)
}

spec fn State.is_sealed_voice(self, topic: TopicKey, voice: Voice) -> Bool {
  @sealed.row((topic, voice.author)) is some(stored)
    and voice == voice_of(voice.author, unsealed(stored), is_open: false)
    and @counts(voice.author, unsealed(stored))
}

spec fn State.all_count(self, topic: TopicKey, voices: [Voice]) -> Bool {
  every voice in voices {
    @is_open_voice(topic, voice) or @is_sealed_voice(topic, voice)
  }
}

// No sealed tip on the topic is part of a group that could be open together.
spec fn State.is_settled(self, topic: TopicKey) -> Bool {
  every voices: List<Voice> {
    if @all_count(topic, voices) and corroboration.stands(voices) {
      every voice in voices { voice.is_open }
    }
  }
}

pub spec fn State.keeps_none_waiting(self) -> Bool {
  every topic: TopicKey { @is_settled(topic) }
}
