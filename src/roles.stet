// Each account has one role, which is saved as its rank (`user.role`). A higher role doesn't
// include the lower ones, so access.stet says what each may do.

pub type Role = reader | writer | technical | admin

// A saved rank can't change its meaning, so the gap leaves room for more roles.
pub table Role.rank(self) -> Int {
  :reader    => 0
  :writer    => 1
  :technical => 2
  :admin     => 5
}

pub table with_rank(rank: Int) -> Role {
  1    => :writer
  2    => :technical
  5    => :admin
  else => :reader
}

claim every role: Role { with_rank(role.rank()) == role }
