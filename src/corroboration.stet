// Which of a set of matching tips have enough backing to be open. This knows nothing of the store.
import ../share/limits { max_needed }

pub type Needed = Int where 1 <= it <= max_needed, "Ask for 1 to 50 other households."

// All that matters about a tip when it's counted. `needs` is how many other households must agree.
pub data Voice { author: Text, household: Int, needs: Needed, is_open: Bool }

// ## The rule

// A voice has backing in a group if one can name as many different households as it needs, none of
// them its own, that each have a voice there.
pub spec fn has_backing(voice: Voice, group: [Voice]) -> Bool {
  any ids: List<Int> {
    are_others(ids, voice.household, group) and ids.size >= voice.needs
  }
}

spec fn are_others(ids: [Int], own: Int, group: [Voice]) -> Bool {
  ids.all_distinct(id => id) and every id in ids {
    id != own and any voice in group { voice.household == id }
  }
}

// A group can be open together if each of its sealed voices has backing within it.
pub spec fn stands(group: [Voice]) -> Bool {
  every voice in group { voice.is_open or has_backing(voice, group) }
}

pub spec fn is_within(few: [Voice], many: [Voice]) -> Bool {
  every voice in few { many.has(voice) }
}

proof fn more_voices_take_no_backing_away(voice: Voice, few: [Voice], many: [Voice]) {
  about has_backing(voice, few), has_backing(voice, many)
  claim if is_within(few, many) and has_backing(voice, few) { has_backing(voice, many) }
}

pub spec fn is_largest_group(group: [Voice], voices: [Voice]) -> Bool {
  is_within(group, voices) and stands(group) and every other: List<Voice> {
    if is_within(other, voices) and stands(other) { is_within(other, group) }
  }
}

// Once the largest group has opened, it can't back a `later` one that has any voice that it left
// out.
pub proof fn one_round_is_enough(group: [Voice], voices: List<Voice>, later: [Voice]) {
  require is_largest_group(group, voices) and stands(later)
  require every voice in later {
    if voice.is_open {
      any member in group { member.household == voice.household }
    } else {
      voices.has(voice)
    }
  }

  claim every voice in later { voice.is_open or group.has(voice) }

  both = voices.filter(voice => group.has(voice) or later.has(voice))
  prove is_within(group, both)
  prove every voice in later {
    any member in both { member.household == voice.household }
  }

  prove every voice in later { voice.is_open or has_backing(voice, both) }
  prove stands(both)

  // The two could have opened together, so the largest group already has them both.
  prove is_within(both, group)
}

// ## The code

// Returns the voices that are open or can open now. Tips that only back each other open together,
// so this starts from all of them, and drops those that lack backing until the rest have it.
pub fn standing(voices: [Voice]) -> List<Voice> {
  claim is_within(result, voices) and stands(result)

  // No tip is kept waiting: any group that could be open together is part of the result.
  claim every other: List<Voice> {
    if is_within(other, voices) and stands(other) { is_within(other, result) }
  }

  // Nobody is left to stand alone, or with only their housemates.
  claim every voice in result {
    voice.is_open or any neighbor in result { neighbor.household != voice.household }
  }

  var group: List<Voice> = voices
  while group.any(voice => not (voice.is_open or is_backed(voice, group))) {
    invariant is_within(group, voices)
    invariant every other: List<Voice> {
      if is_within(other, voices) and stands(other) { is_within(other, group) }
    }

    group = group.filter(voice => voice.is_open or is_backed(voice, group))
  }

  group
}

pub fn is_backed(voice: Voice, group: [Voice]) -> Bool {
  claim result == has_backing(voice, group)

  others = other_households(group, voice.household)
  prove are_others(others, voice.household, group)
  prove every ids: List<Int> {
    if are_others(ids, voice.household, group) { ids.size <= others.size }
  } by {
    pigeonhole(ids, id => id, others)
  }

  others.size >= voice.needs
}

fn other_households(group: [Voice], own: Int) -> List<Int> {
  Set.of(group.map(voice => voice.household).filter(id => id != own)).keys()
}
