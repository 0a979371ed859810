// Each account has one role, which is saved as its rank (`user.role`). An export that takes `Staff`
// in place of `User` is for the office, which is the liaisons and the managers.

pub table Role | label: Str | duties: Str {
  crew         | "Crew"     | "Sees the calendar of booked work, and nothing about neighbors."
  liaison      | "Liaison"  | "Keeps the neighbor book, and records answers and dates to avoid."
  manager      | "Manager"  | "Also sets up and books jobs, and decides who has an account."
}

// The gap is for roles that are added later, since a saved rank can't change its meaning.
pub table Role.rank(self) -> Int {
  :crew    => 0
  :liaison => 1
  :manager => 5
}

pub fn with_rank(rank: Int) -> Role {
  Role.all.filter(role => role.rank() <= rank).max_by(role => role.rank()) else :crew
}
