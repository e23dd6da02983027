// An actor's or a crew member's own scenes. No other export gives them anything of the story.
import server/backend { Now, Tx, User }
import ./state { Booking, Pages, State }

// `pages` is none until they've opened the scene as it now stands.
pub data MyScene { booking: Booking, pages: Pages? }

// The scenes that they can open now or later, soonest first.
export query mine(user: User, db: State, now: Now) -> List<Booking> {
  claim if succeeds {
    every booking in result { db.says_who_is_in(booking, user.id, now) }
  }

  db.bookings(user, now).sorted_by(booking => (booking.shoots_on, booking.episode, booking.number))
}

export query one(user: User, db: State, now: Now, id: Text) -> MyScene {
  claim if succeeds {
    result.booking.id == id and db.says_who_is_in(result.booking, user.id, now)
  }

  MyScene { booking: db.booking(user, id, now), pages: db.pages(user, id, now) }
}

// A query can't record anything, so `one` only shows what this has recorded.
export mutation open(edit db: State, edit tx: Tx, id: Text) { db.open_scene(edit tx, id) }
