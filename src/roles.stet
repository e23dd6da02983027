// Each account has one role, which is saved as its rank (`user.role`). An export that takes `Staff`
// in place of `User` refuses anyone whose rank is below a writer's.
import calls

pub type Role = actor | writer | showrunner

// The gap is for roles that are added later, since a saved rank can't change its meaning.
pub table Role.rank(self) -> Int {
  :actor      => 0
  :writer     => 1
  :showrunner => 5
}

pub fn with_rank(rank: Int) -> Role {
  Role.all.filter(role => role.rank() <= rank).max_by(role => role.rank()) else :actor
}

pub fn check_is_showrunner(rank: Int) {
  if rank < Role.showrunner.rank() {
    fail calls.forbidden("Only the showrunner can give out roles.")
  }
}
