// Each account has one role, which is saved as its rank (`user.role`). Chairs are the staff, so an
// export that takes `Staff` in place of `User` refuses everyone else.

// Anyone could make several accounts, so those who join wait for a chair to let them in.
pub type Role = waiting | member | chair

// The gap is for roles that are added later, since a saved rank can't change its meaning.
pub table Role.rank(self) -> Int {
  :waiting => 0
  :member  => 1
  :chair   => 5
}

pub fn with_rank(rank: Int) -> Role {
  Role.all.filter(role => role.rank() <= rank).max_by(role => role.rank()) else :waiting
}
