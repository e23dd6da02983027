// Giving crew their jobs, episodes and clearances.
import calls { Edit }
import server/backend { Staff, Tx }
import ../share/episodes
import ../share/parts { Player }
import ../share/posts { CrewMember, Duties }
import ./account
import ./state { Post, State }

export query list(writer: Staff, db: State) -> List<CrewMember> { all_crew(db, writer) }

pub fn all_crew(db: State, writer: Staff) -> List<CrewMember> {
  db.all_posts(writer)
    .map(((id, post)) => CrewMember {
      id,
      name: account.name_of(db, id),
      job: posts.title(post.job),
      episodes: post.episodes,
      cleared: post.cleared,
    })
    .sorted_by(member => member.name.lower_ascii())
}

// Anyone's name, with their job if they're crew.
pub fn person(db: State, writer: Staff, id: Str) -> Player {
  job = db.post_of(writer, id).map(post => posts.title(post.job))
  Player { id, name: account.name_of(db, id), job }
}

export mutation assign(
  writer: Staff,
  edit db: State,
  edit tx: Tx,
  id: Text,
  change: Edit<Duties>,
) -> Duties {
  var post = post_of(db, writer, id)
  duties = change.over(post.duties())
  post.job = duties.job
  post.episodes = episodes.parse(duties.episodes)
  if not post.episodes.is_empty() { check_is_enabled(tx, id) }
  db.put_post(writer, id, post)
  post.duties()
}

// This lists nobody. Opening the line does.
export mutation set_clearance(
  writer: Staff,
  edit db: State,
  edit tx: Tx,
  id: Text,
  secret_id: Text,
  is_cleared: Bool,
) {
  claim if succeeds {
    every person_id: Text, other: Text {
      db.is_cleared(person_id, other)
        == if person_id == id and other == secret_id {
          is_cleared
        } else {
          (old db).is_cleared(person_id, other)
        }
    }
  }

  claim every person_id: Text, other: Text {
    db.is_on_list(other, person_id) == (old db).is_on_list(other, person_id)
  }

  _ = db.secret(writer, secret_id)
  var post = post_of(db, writer, id)
  post.cleared.retain(other => other != secret_id)
  if is_cleared {
    check_is_enabled(tx, id)
    post.cleared.push(secret_id)
  }

  db.put_post(writer, id, post)
}

fn post_of(db: State, writer: Staff, id: Str) -> Post {
  db.post_of(writer, id) else fail calls.invalid("That person isn't in the crew.")
}

// Otherwise enabling them would bring access with it.
fn check_is_enabled(tx: Tx, id: Str) {
  if tx.members.get(id)?.disabled != false {
    fail calls.invalid("Their account is disabled. Enable it first.")
  }
}
