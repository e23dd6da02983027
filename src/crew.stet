// Giving crew their jobs and episodes.
import calls { Edit }
import server/backend { Staff, Tx }
import ../share/episodes
import ../share/posts { Duties }
import ./state { Post, State }

export mutation assign(
  writer: Staff,
  edit db: State,
  edit tx: Tx,
  id: Text,
  change: Edit<Duties>,
) -> Duties {
  var post = post_of(db, writer, id)
  duties = change.over(post.duties())
  post.job = duties.job
  post.episodes = episodes.parse(duties.episodes)
  if not post.episodes.is_empty() { check_is_enabled(tx, id) }
  db.put_post(writer, id, post)
  post.duties()
}

fn post_of(db: State, writer: Staff, id: Str) -> Post {
  db.post_of(writer, id) else fail calls.invalid("That person isn't in the crew.")
}

// Otherwise enabling them would bring access with it.
fn check_is_enabled(tx: Tx, id: Str) {
  if tx.members.get(id)?.disabled != false {
    fail calls.invalid("Their account is disabled. Enable it first.")
  }
}
