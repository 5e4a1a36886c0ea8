// Each account has one role, which is saved as its rank (`user.role`). Chairs are the staff, so an
// export that takes `Staff` in place of `User` refuses everyone else.

// Anyone could make several accounts, so those who join wait for a chair to let them in.
pub type Role = waiting | member | chair

// The gap is for roles that are added later, since a saved rank can't change its meaning.
pub table Role.rank(self) -> Int {
  :waiting => 0
  :member  => 1
  :chair   => 5
}

// A new account has rank 0. The other claims and the code both call `rank`, so only this one would
// notice if that made a stranger a member, or a member a chair.
claim 0 == Role.waiting.rank() and 0 < Role.member.rank() < Role.chair.rank()

pub fn with_rank(rank: Int) -> Role {
  Role.all.filter(role => role.rank() <= rank).max_by(role => role.rank()) else :waiting
}
