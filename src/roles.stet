// Each account has one role, which is saved as its rank (`user.role`). A higher role may do all
// that a lower one may, and an export that takes `Staff` refuses drivers.

pub type Role = driver | clerk | manager

// The gap is for roles that are added later, since a saved rank can't change its meaning.
pub table Role.rank(self) -> Int {
  :driver  => 0
  :clerk   => 1
  :manager => 5
}

pub fn with_rank(rank: Int) -> Role {
  Role.all.filter(role => role.rank() <= rank).max_by(role => role.rank()) else :driver
}

pub fn is_staff(rank: Int) -> Bool { rank >= Role.clerk.rank() }
pub fn is_manager(rank: Int) -> Bool { rank >= Role.manager.rank() }

// The rules and the mutations both call those two, so only this would notice a mistake in them.
claim every role: Role {
  is_staff(role.rank()) == (role is not :driver) and is_manager(role.rank()) == (role is :manager)
}
