// Each account has one role, which is saved as its rank (`user.role`). Heading a department isn't a
// role, since it's about one department, and someone of any rank may do it.

// The gaps are for later roles, since a saved rank can't change its meaning.
pub table Role | rank: Int | label: Str {
  member       | 0         | "Staff"
  tutor        | 2         | "Tutor"
  admin        | 5         | "Admin"
}

pub fn with_rank(rank: Int) -> Role {
  Role.all.filter(role => role.rank <= rank).max_by(role => role.rank) else :member
}
