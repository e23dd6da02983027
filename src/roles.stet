// Each account has one role, which is saved as its rank (`user.role`). An export that takes `Staff`
// in place of `User` refuses anyone whose rank is below a writer's. There's no rank to spare below
// that, so crew have an actor's, and `State.role_of` tells the two apart.
import calls

pub type Role = actor | crew | writer | showrunner

// The gap is for roles that are added later, since a saved rank can't change its meaning.
pub table Role.rank(self) -> Int {
  :actor or :crew => 0
  :writer         => 1
  :showrunner     => 5
}

pub fn with_rank(rank: Int, is_crew: Bool) -> Role {
  if rank >= Role.showrunner.rank() { return :showrunner }
  if rank >= Role.writer.rank() { return :writer }
  if is_crew { :crew } else { :actor }
}

pub fn Role.writes(self) -> Bool { self is :writer | :showrunner }

pub fn check_is_showrunner(rank: Int) {
  if rank < Role.showrunner.rank() {
    fail calls.forbidden("Only the showrunner can give out roles.")
  }
}
