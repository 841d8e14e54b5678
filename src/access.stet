// Who may see and do what. Queries and mutations ask here, and don't test the user themselves. An
// export that's only for editors takes `Staff` instead.
part of state

// A caller who isn't in the newsroom. Only this module can make one, so an export can't skip the
// check, or ask as someone else.
pub check Resident { pub readonly id: Text }

pub fn as_resident(user: User) -> Resident {
  claim succeeds == (user.role < Role.reporter.rank())
  claim if succeeds { result.id == user.id }

  if roles.with_rank(user.role) is not :resident {
    fail calls.forbidden("That's for residents, and you work in the newsroom.")
  }

  Resident { id: user.id }
}
