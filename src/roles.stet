// Each account has one role, which is saved as its rank (`user.role`). An export that takes `Staff`
// in place of `User` refuses anyone whose rank is below the office's.

// The gaps are for roles that are added later, since a saved rank can't change its meaning.
pub table Role | rank: Int | label: Str {
  crew         | 0         | "Crew member"
  display      | 2         | "Wall display"
  office       | 4         | "Office"
  manager      | 8         | "Manager"
}

pub fn with_rank(rank: Int) -> Role {
  Role.all.filter(role => role.rank <= rank).max_by(role => role.rank) else :crew
}
