// Which of the stored tips on a topic count. One does while its writer is recorded in the household
// that it was sent from. Otherwise, correcting a mistake in the editor's record could leave a
// household with two votes.
part of state

fn voice_of(author: Str, tip: Tip, is_open: Bool) -> Voice {
  Voice { author, household: tip.household, needs: tip.needs, is_open }
}

fn State.open_voices(self, topic: TopicKey) -> List<Voice> {
  var voices = List<Voice>()
  for (key, open) in @opened.all().under(topic).to_list() {
    if @homes.get(key.1) == open.tip.household {
      voices.push(voice_of(key.1, open.tip, is_open: true))
    }
  }

  voices
}

fn State.sealed_voices(self, topic: TopicKey) -> List<Voice> {
  var voices = List<Voice>()
  for (key, stored) in @sealed.all().under(topic).to_list() {
    tip = unsealed(stored)
    if @homes.get(key.1) == tip.household { voices.push(voice_of(key.1, tip, is_open: false)) }
  }

  voices
}

fn unsealed(stored: Private<Tip>) -> Tip {
  stored.read(private_rows.read_as(stored.owner)) else panic("that's its owner")
}
