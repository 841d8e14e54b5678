// Proves that the newsroom's screens don't depend on the sealed tips. Each function here asks a
// query, swaps every sealed tip for any others or for none, and asks again. Nothing calls them.
part of state

type Outcome<T, E> = replied(T) | refused(E)

// A refusal can give a secret away too, so it's compared like a reply.
fn outcome<T, E>(ask: fn() -> T fails E) -> Outcome<T, E> {
  :replied(ask() catch failure { return :refused(failure) })
}

pub fn incident_list_ignores_sealed_tips(
  edit db: State,
  take others: SealedTips,
  user: User,
) -> ProofOnly<Bool> fails nothing {
  claim result

  before = outcome(() => incidents.list(user, db))
  db.sealed = others
  after = outcome(() => incidents.list(user, db))
  proof_only(identical(before, after))
}

pub fn incident_ignores_sealed_tips(
  edit db: State,
  take others: SealedTips,
  user: User,
  topic: Topic,
) -> ProofOnly<Bool> fails nothing {
  claim result

  before = outcome(() => incidents.one(user, db, topic))
  db.sealed = others
  after = outcome(() => incidents.one(user, db, topic))
  proof_only(identical(before, after))
}

pub fn editors_records_ignore_sealed_tips(
  edit db: State,
  take others: SealedTips,
  user: User,
  editor: Staff,
) -> ProofOnly<Bool> fails nothing {
  claim result

  before = outcome(
    () => (
      streets.list(user, db),
      households.list(editor, db),
      households.waiting_count(editor, db),
    )
  )
  db.sealed = others
  after = outcome(
    () => (
      streets.list(user, db),
      households.list(editor, db),
      households.waiting_count(editor, db),
    )
  )
  proof_only(identical(before, after))
}
