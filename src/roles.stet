// Each account has one role, which is saved as its rank (`user.role`). An export that takes `Staff`
// in place of `User` is for the owner alone.

pub type Role = supporter | stylist | owner

// The gap is for roles that are added later, since a saved rank can't change its meaning.
pub table Role.rank(self) -> Int {
  :supporter => 0
  :stylist   => 1
  :owner     => 5
}

pub table with_rank(rank: Int) -> Role {
  5    => :owner
  1    => :stylist
  else => :supporter
}

claim every role: Role { with_rank(role.rank()) == role }
