// Who may see and do what. Queries and mutations ask here, and don't test the user themselves. An
// export that's only for editors takes `Staff` instead.
part of state

// A caller who isn't in the newsroom. Only this module can make one, so an export can't skip the
// check, or ask as someone else.
pub check Resident { pub readonly id: Text }

pub fn as_resident(user: User) -> Resident {
  claim succeeds == (user.role < Role.reporter.rank())
  claim if succeeds { result.id == user.id }

  if roles.with_rank(user.role) is not :resident {
    fail calls.forbidden("That's for residents, and you work in the newsroom.")
  }

  Resident { id: user.id }
}

// A reporter or an editor.
pub check Journalist { pub readonly id: Text }

pub fn as_journalist(user: User) -> Journalist {
  claim succeeds == (user.role >= Role.reporter.rank())
  claim if succeeds { result.id == user.id }

  if roles.with_rank(user.role) is :resident { fail calls.forbidden("That's for the newsroom.") }
  Journalist { id: user.id }
}

// ## A resident's own tips

// One week of one of them. It has no `opened_at` while it's sealed.
pub data OwnWeek { topic: Topic, tip: Tip, opened_at: Moment? = none }

pub fn State.own_weeks(self, resident: Resident) -> List<OwnWeek> {
  claim identical(result, @own_sealed_weeks(resident) + own_open_weeks(@opened, resident))
  claim every own in result {
    @is_own_sealed(resident.id, own) or is_own_open(@opened, resident.id, own)
  }

  claim every topic: Topic {
    if @opened.row(key_for(topic, resident.id)) is some(open) {
      result.has(OwnWeek { topic, tip: open.tip, opened_at: open.opened_at })
    }
  }

  claim every topic: Topic {
    if @sealed.row(key_for(topic, resident.id)) is some(stored) and stored.owner == resident.id {
      result.has(OwnWeek { topic, tip: unsealed(stored) })
    }
  }

  @own_sealed_weeks(resident) + own_open_weeks(@opened, resident)
}

spec fn State.is_own_sealed(self, author: Text, own: OwnWeek) -> Bool {
  @sealed.row(key_for(own.topic, author)) is some(stored)
    and stored.owner == author
    and own.tip == unsealed(stored)
    and own.opened_at is none
}

spec fn is_own_open(opened: OpenTips, author: Text, own: OwnWeek) -> Bool {
  opened.row(key_for(own.topic, author)) is some(open)
    and own.tip == open.tip
    and own.opened_at == open.opened_at
}

fn State.own_sealed_weeks(self, resident: Resident) -> List<OwnWeek> {
  claim every own: OwnWeek { result.has(own) == @is_own_sealed(resident.id, own) }

  keys = @own_sealed_keys(resident)

  // The proofs can follow a `map` and then a `filter_map`, but not one step that does both.
  keys.map(key => own_week(resident, key, indexed(@sealed.get(key)))).filter_map(week => week)
}

fn own_week(resident: Resident, key: TipKey, stored: Private<Tip>) -> OwnWeek? {
  OwnWeek { topic: key.0.topic(), tip: try read_own(resident, stored) }
}

// These claims leave no way for the list, or its order, to depend on anyone else's tips.
fn State.own_sealed_keys(self, resident: Resident) -> List<TipKey> {
  claim every key: TipKey {
    result.has(key) == (key.1 == resident.id and @sealed.row(key) is not none)
  }

  claim result.strictly_sorted((a, b) => a < b)

  @sealed.all_with_key(it => it.author, resident.id).keys().sorted()
}

// This is the only way for a query to look inside a sealed tip.
pub fn read_own(resident: Resident, stored: Private<Tip>) -> Tip? {
  claim (result is not none) == (stored.owner == resident.id)

  stored.read(private_rows.read_as(resident.id))
}

pub fn State.has_own_open_tip(self, resident: Resident, topic: Topic) -> Bool {
  @opened.has((TopicKey(topic), resident.id))
}

fn own_open_weeks(opened: OpenTips, resident: Resident) -> List<OwnWeek> {
  claim every own: OwnWeek { result.has(own) == is_own_open(opened, resident.id, own) }

  rows = opened.all_with_key(it => it.author, resident.id).to_list()
  rows.map(((key, open)) => OwnWeek {
    topic: key.0.topic(),
    tip: open.tip,
    opened_at: open.opened_at,
  })
}
