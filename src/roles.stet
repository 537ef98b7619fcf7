// Each account has one role, which is saved as its rank. Families need no account, so both roles
// count as `Staff`.

pub type Role = teacher | head_judge

// The gap is for roles that are added later, since a saved rank can't change its meaning.
pub table Role.rank(self) -> Int {
  :teacher    => 1
  :head_judge => 5
}

pub fn with_rank(rank: Int) -> Role {
  if rank >= Role.head_judge.rank() { :head_judge } else { :teacher }
}
