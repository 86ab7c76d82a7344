// Each account has one role, which is saved as its rank (`user.role`). An export that takes `Staff`
// in place of `User` is only for administrators.

pub type Role = family | priest | administrator

// The gap is for roles that are added later, since a saved rank can't change its meaning.
pub table Role.rank(self) -> Int {
  :family        => 0
  :priest        => 1
  :administrator => 5
}

// Every rule about who may do what compares with the administrator's rank.
claim every role: Role {
  (role.rank() >= Role.administrator.rank()) == (role is :administrator)
}

pub fn with_rank(rank: Int) -> Role {
  Role.all.filter(role => role.rank() <= rank).max_by(role => role.rank()) else :family
}
