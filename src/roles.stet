// Each account has one role, which is saved as its rank. A higher rank doesn't include a lower one:
// access.stet says what each role may do.

// Everyone who joins by themselves is `waiting` until an admin gives them another role.
pub type Role = waiting | reader | developer | architect | admin

// A saved rank can't change its meaning, so the gaps leave room for more roles.
pub table Role.rank(self) -> Int {
  :waiting   => 0
  :reader    => 10
  :developer => 20
  :architect => 30
  :admin     => 50
}

pub table with_rank(rank: Int) -> Role {
  10   => :reader
  20   => :developer
  30   => :architect
  50   => :admin
  else => :waiting
}

claim every role: Role { with_rank(role.rank()) == role }
