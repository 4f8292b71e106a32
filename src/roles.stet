// Each account has one role, which is saved as its rank (`user.role`). A higher role doesn't
// include a lower one, so access.stet says what each may do.
pub type Role = client | staff | checker | manager

// A checker ranks above staff, so that staff can't withdraw a checker's invitation. The gap is for
// later roles, since a saved rank can't change its meaning.
pub table Role.rank(self) -> Int {
  :client  => 0
  :staff   => 1
  :checker => 2
  :manager => 5
}

pub table with_rank(rank: Int) -> Role {
  1    => :staff
  2    => :checker
  5    => :manager
  else => :client
}

// The rules and the exports both call `with_rank`, so only this would notice a slip in it.
claim every role: Role { with_rank(role.rank()) == role }
