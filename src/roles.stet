// Each account has one role, which is saved as its rank (`user.role`). access.stet says what each
// may do. Chefs are the server's staff, so an export that takes `Staff` refuses anyone else.

pub type Role = cook | coordinator | chef

// The gap is for roles that are added later, since a saved rank can't change its meaning.
pub table Role.rank(self) -> Int {
  :cook        => 0
  :coordinator => 1
  :chef        => 5
}

pub fn with_rank(rank: Int) -> Role {
  if rank >= Role.chef.rank() { return :chef }
  if rank >= Role.coordinator.rank() { :coordinator } else { :cook }
}

// The rules and access.stet both go by ranks, so they'd agree even if two roles shared one.
claim every role: Role { with_rank(role.rank()) == role }

// Accounts have been saved with these.
expect Role.all.map(role => (role, role.rank())) == [(:cook, 0), (:coordinator, 1), (:chef, 5)]
