// Who will learn a secret from the scenes that are coming up.
import time
import ../share/calendar { Stage }
import ../share/exposure { Reader, Giveaway }
import ../share/parts { Part }
import ../share/script { Script }

// Enough of a scene to name it and link to it.
pub data SceneLink { id: Text, label: Text, shoots_on: time.Date, stage: Stage }

pub fn link_to(id: Str, written: Script, now: Moment) -> SceneLink {
  SceneLink { id, label: written.label(), shoots_on: written.shoots_on, stage: written.stage(now) }
}

// Someone's first chance to learn a secret.
pub data Prospect { reader: Reader, scene: SceneLink, giveaway: Giveaway }

pub fn in_shooting_order(scenes: [(Text, Script)]) -> List<(Text, Script)> {
  scenes.sorted_by(((_, written)) => (written.shoots_on, written.episode, written.number))
}

// `known_by` has the ids of those who know already. The result is in the order that the scenes
// open.
pub fn prospects(
  secret_id: Str,
  scenes: [(Text, Script)],
  parts: [Part],
  known_by: [Text],
  now: Moment,
) -> List<Prospect> {
  var found = List<Prospect>()
  for (id, written) in in_shooting_order(scenes) {
    if not written.stage(now).is_coming_up() { continue }
    for reader in exposure.readers(written.cast(), parts) {
      if known_by.has(reader.id) or found.any(earlier => earlier.reader.id == reader.id) {
        continue
      }

      giveaway = exposure.first_giveaway(written.lines, reader.part_ids(), secret_id) else continue
      found.push(Prospect { reader, scene: link_to(id, written, now), giveaway })
    }
  }

  found
}
