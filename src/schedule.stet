// The shooting schedule, with which of each scene's cast have opened it.
import time
import server/backend { Now, Staff }
import ../share/calendar { Stage }
import ../share/exposure { Reader }
import ../share/parts { Part }
import ../share/script { Script }
import ./casting
import ./crew
import ./forecast
import ./state { Progress, State }

pub type Shelf = coming_up | drafts | closed

table shelf_for(stage: Stage) -> Shelf {
  :locked or :open => :coming_up
  :draft           => :drafts
  :closed          => :closed
}

pub data Recipient { reader: Reader, progress: Progress }
pub data Tag { key id: Text, title: Text }

pub data Slot {
  id: Text,
  episode: Int,
  number: Int,
  heading: Text,
  shoots_on: time.Date,
  stage: Stage,
  cast: List<Recipient>,
  secrets: List<Tag>,
}

// In shooting order, except that the closed scenes have the latest first.
export query list(writer: Staff, db: State, now: Now, shelf: Shelf) -> List<Slot> {
  parts = casting.all_parts(db, writer)
  scenes = db.scenes_where(writer, written => shelf_for(written.stage(now)) == shelf)
  slots = forecast.in_shooting_order(scenes)
    .map(((id, written)) => slot(db, writer, id, written, parts, now))
  if shelf is :closed { slots.reversed() } else { slots }
}

export query one(writer: Staff, db: State, now: Now, id: Text) -> Slot {
  slot(db, writer, id, db.scene(writer, id).script, casting.all_parts(db, writer), now)
}

// The crew of a scene's episode. They aren't in its slot, since the schedule is about the cast.
export query crew_of(writer: Staff, db: State, id: Text) -> List<Recipient> {
  written = db.scene(writer, id).script
  exposure.crew_of(written.episode, crew.all_crew(db, writer))
    .map(reader => Recipient { reader, progress: db.progress_of(writer, reader.id, id, written) })
}

fn slot(db: State, writer: Staff, id: Str, written: Script, parts: [Part], now: Moment) -> Slot {
  Slot {
    id,
    episode: written.episode,
    number: written.number,
    heading: written.heading,
    shoots_on: written.shoots_on,
    stage: written.stage(now),
    cast: exposure.players_of(written.cast(), parts).map(reader => Recipient {
      reader,
      progress: db.progress_of(writer, reader.id, id, written),
    }),
    secrets: written.secrets().map(tag => Tag { id: tag, title: db.secret(writer, tag).title }),
  }
}
