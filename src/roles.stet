// Each account has one role, which is saved as its rank (`user.role`). An export that takes `Staff`
// in place of `User` is only for curators.
pub table Role | label: Str {
  officer      | "Field officer"
  curator      | "Curator"
}

// The gap is for roles that are added later, since a saved rank can't change its meaning.
pub table Role.rank(self) -> Int {
  :officer => 0
  :curator => 5
}

pub fn with_rank(rank: Int) -> Role {
  if rank >= Role.curator.rank() { :curator } else { :officer }
}
