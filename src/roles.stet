// Each account has one role, which is saved as its rank (`user.role`). A role may do all that the
// ones below it may.
//
// The library's `Staff` means whoever runs the app, and not the office's staff. So an export that
// takes `Staff` is only for the coordinator.

// The gap is for roles that are added later, since a saved rank can't change its meaning.
pub table Role | rank: Int | title: Str {
  staff        | 0         | "Staff"
  mover        | 1         | "Mover"
  coordinator  | 5         | "Coordinator"
}

pub fn with_rank(rank: Int) -> Role {
  Role.all.filter(role => role.rank <= rank).max_by(role => role.rank) else :staff
}
