// Each account has one role, which is saved as its rank (`user.role`). An export that takes `Staff`
// in place of `User` is only for editors.

pub type Role = resident | reporter | editor

// The gap is for roles that are added later, since a saved rank can't change its meaning.
pub table Role.rank(self) -> Int {
  :resident => 0
  :reporter => 1
  :editor   => 5
}

pub fn with_rank(rank: Int) -> Role {
  if rank >= Role.editor.rank() { return :editor }
  if rank >= Role.reporter.rank() { :reporter } else { :resident }
}
