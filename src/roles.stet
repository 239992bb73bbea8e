// Each account has one role, which is saved as its rank (`user.role`). An export that takes `Staff`
// in place of `User` refuses anyone below a senior scientist.
import calls

// Whoever created their own account, while anyone could, is a newcomer until a senior scientist
// lets them in.
pub type Role = newcomer | analyst | senior | admin

// The gap is for roles that are added later, since a saved rank can't change its meaning.
pub table Role.rank(self) -> Int {
  :newcomer => 0
  :analyst  => 1
  :senior   => 2
  :admin    => 5
}

pub fn with_rank(rank: Int) -> Role {
  Role.all.filter(role => role.rank() <= rank).max_by(role => role.rank()) else :newcomer
}

pub fn check_is_admin(rank: Int) {
  if rank < Role.admin.rank() {
    fail calls.forbidden("Only an admin can give out that role.")
  }
}
