// Proves that what others are sent doesn't depend on a sealed tip. Each `pub` function here makes a
// call, swaps the sealed tips for any others or for none, and makes it again. Nothing calls them.
part of state

type Outcome<T, E> = replied(T) | refused(E)

// A refusal can give a secret away too, so it's compared like a reply.
fn outcome<T, E>(ask: fn() -> T fails E) -> Outcome<T, E> {
  :replied(ask() catch failure { return :refused(failure) })
}

fn State.with_sealed(self, take others: SealedTips) -> State {
  var other = copy self
  other.sealed = others
  other
}

fn reads_alike<T: Owned, E: Owned>(
  edit db: State,
  take others: SealedTips,
  ask: fn(State) -> T fails E,
) -> ProofOnly<Bool> {
  first = outcome(() => ask(db))
  db.sealed = others
  second = outcome(() => ask(db))
  proof_only(identical(first, second))
}

// For a mutation that edits sealed tips, and so saves something different in each world.
fn replies_alike<T: Owned, E: Owned>(
  edit db: State,
  take others: SealedTips,
  save: fn(edit State) -> T fails E,
) -> ProofOnly<Bool> {
  var other = db.with_sealed(others)
  first = outcome(() => save(edit db))

  // allow(lost-edit): the second world is only there to be compared
  second = outcome(() => save(edit other))
  proof_only(identical(first, second))
}

// The mutation also saves the same, so it can't copy a secret to where a query would show it.
fn writes_alike<T: Owned, E: Owned>(
  edit db: State,
  take others: SealedTips,
  save: fn(edit State) -> T fails E,
) -> ProofOnly<Bool> {
  var other = db.with_sealed(others)
  first = outcome(() => save(edit db))

  // allow(lost-edit): the second world is only there to be compared
  second = outcome(() => save(edit other))
  proof_only(identical(first, second) and identical(other, State { ..db, sealed: other.sealed }))
}

spec fn agree_on_own_tips(one: SealedTips, other: SealedTips, user: User) -> Bool {
  every topic: TopicKey {
    identical(one.row((topic, user.id)), other.row((topic, user.id)))
  }
}

// A step in the proofs about a resident's own calls, which find their tips by `own_weeks`.
fn compare_own_weeks(db: State, others: SealedTips, user: User) {
  proved require agree_on_own_tips(db.sealed, others, user)
  claim if as_resident(user) returns resident {
    identical(db.own_weeks(resident), State { ..db, sealed: others }.own_weeks(resident))
  }

  other = db.with_sealed(copy others)
  if outcome(() => as_resident(user)) is :replied(resident) {
    (first, second) = (db.own_sealed_keys(resident), other.own_sealed_keys(resident))
    proof same_members_sorted(first, second, (a, b) => a < b)
    (mine, mine_again) = (db.own_sealed_weeks(resident), other.own_sealed_weeks(resident))
    prove identical(mine, mine_again)
    (own, own_again) = (db.own_weeks(resident), other.own_weeks(resident))
    prove identical(own, own_again)
  }
}

// ## Queries

pub fn incident_list_ignores_sealed_tips(
  edit db: State,
  take others: SealedTips,
  user: User,
) -> ProofOnly<Bool> fails nothing {
  claim result

  reads_alike(edit db, others, world => incidents.list(user, world))
}

pub fn incident_ignores_sealed_tips(
  edit db: State,
  take others: SealedTips,
  user: User,
  topic: Topic,
) -> ProofOnly<Bool> fails nothing {
  claim result

  reads_alike(edit db, others, world => incidents.one(user, world, topic))
}

pub fn editors_records_ignore_sealed_tips(
  edit db: State,
  take others: SealedTips,
  editor: Staff,
  accounts: [members.Member],
) -> ProofOnly<Bool> fails nothing {
  claim result

  reads_alike(
    edit db,
    others,
    world => (
      households.list(editor, world),
      households.waiting_count(editor, world),
      people.described(editor, world, accounts),
    ),
  )
}

pub fn everyones_screens_ignore_sealed_tips(
  edit db: State,
  take others: SealedTips,
  user: User,
) -> ProofOnly<Bool> fails nothing {
  claim result

  reads_alike(
    edit db,
    others,
    world => (
      streets.list(user, world),
      account.me(user, world),
      outcome(() => home.mine(user, world)),
    ),
  )
}

// A neighbor or a housemate sees the same, whatever sealed tips everyone else has.
pub fn own_tips_ignore_others_sealed_tips(
  db: State,
  take others: SealedTips,
  user: User,
) -> ProofOnly<Bool> fails nothing {
  proved require agree_on_own_tips(db.sealed, others, user)
  claim result

  compare_own_weeks(db, others, user)
  other = db.with_sealed(others)

  replies = (outcome(() => following.mine(user, db)), outcome(() => following.mine(user, other)))
  proof_only(identical(replies.0, replies.1))
}

// ## Mutations

pub fn following_up_ignores_sealed_tips(
  edit db: State,
  take others: SealedTips,
  user: User,
  edit tx: Tx,
  topic: Topic,
  change: Edit<follow_ups.Details>,
) -> ProofOnly<Bool> fails nothing {
  claim result

  other = db.with_sealed(copy others)
  incident = db.incident_at(topic)
  (current, current_again) = (follow_ups.latest(db, incident), follow_ups.latest(other, incident))
  prove identical(current, current_again)
  writes_alike(edit db, others, world => follow_ups.save(user, edit world, edit tx, topic, change))
}

pub fn editors_changes_ignore_sealed_tips(
  edit db: State,
  take others: SealedTips,
  editor: Staff,
  call: EditorsCall,
) -> ProofOnly<Bool> fails nothing {
  claim result

  match call {
    :add_street(name) =>
      writes_alike(edit db, others, world => streets.add(editor, edit world, name))
    :update_street(id, change) =>
      writes_alike(edit db, others, world => streets.update(editor, edit world, id, change))
    :remove_street(seen) =>
      writes_alike(edit db, others, world => streets.remove(editor, edit world, seen))
    :take_out(seen) =>
      writes_alike(edit db, others, world => households.take_out(editor, edit world, seen))
    :decline(id, seen) =>
      writes_alike(edit db, others, world => households.decline(editor, edit world, id, seen))
    :correct(id, change) =>
      writes_alike(edit db, others, world => households.correct(editor, edit world, id, change))
  }
}

pub type EditorsCall =
  | add_street(streets.StreetName)
  | update_street(Int, Edit<streets.Details>)
  | remove_street(Seen<streets.Named>)
  | take_out(Seen<households.Placement>)
  | decline(Text, Seen<households.AddressFields?>)
  | correct(Int, Edit<households.AddressFields>)

pub fn stating_an_address_ignores_sealed_tips(
  edit db: State,
  take others: SealedTips,
  user: User,
  address: households.AddressFields,
) -> ProofOnly<Bool> fails nothing {
  claim result

  writes_alike(edit db, others, world => home.state_address(user, edit world, address))
}

pub fn recording_ignores_sealed_tips(
  edit db: State,
  take others: SealedTips,
  editor: Staff,
  edit tx: Tx,
  seen: Seen<households.Placement>,
  address: households.AddressFields,
  housemates: Seen<List<households.Housemate>>,
  answers: List<households.Answer>,
) -> ProofOnly<Bool> fails nothing {
  claim result

  other = db.with_sealed(copy others)
  first = outcome(() => households.plan_move(db, tx.members, seen, address, housemates, answers))
  second =
    outcome(() => households.plan_move(other, tx.members, seen, address, housemates, answers))
  prove identical(first, second)
  writes_alike(
    edit db,
    others,
    world => households.record(editor, edit world, edit tx, seen, address, housemates, answers),
  )
}

pub type WritersCall =
  | send(tips.Details, Subject)
  | change(tips.TipId, List<time.Date>, Edit<tips.Details>)
  | withdraw(Seen<tips.Sent>, List<time.Date>)

// This is only about the reply. The writer's tip may then open along with others, as it's meant to.
pub fn writing_ignores_others_sealed_tips(
  edit db: State,
  take others: SealedTips,
  user: User,
  edit tx: Tx,
  call: WritersCall,
) -> ProofOnly<Bool> fails nothing {
  proved require agree_on_own_tips(db.sealed, others, user)
  claim result

  compare_own_weeks(db, others, user)

  match call {
    :send(details, subject) => replies_alike(
      edit db,
      others,
      world => tips.send(user, edit world, edit tx, details, subject),
    )
    :change(id, seen_open, edited) => replies_alike(
      edit db,
      others,
      world => tips.change(user, edit world, edit tx, id, seen_open, edited),
    )
    :withdraw(seen, seen_open) =>
      replies_alike(edit db, others, world => tips.withdraw(user, edit world, seen, seen_open))
  }
}
