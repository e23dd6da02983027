// Who will learn a secret from the scenes that are coming up.
import time
import ../share/calendar { Stage }
import ../share/exposure { Reader, Giveaway }
import ../share/parts { Part }
import ../share/posts { CrewMember }
import ../share/script { Script }

// Enough of a scene to name it and link to it.
pub data SceneLink { id: Text, label: Text, shoots_on: time.Date, stage: Stage }

pub fn link_to(id: Str, written: Script, now: Moment) -> SceneLink {
  SceneLink { id, label: written.label(), shoots_on: written.shoots_on, stage: written.stage(now) }
}

// Someone's first chance to learn a secret. `opens_on` is the day that its scene opens to them.
pub data Prospect { reader: Reader, scene: SceneLink, opens_on: time.Date, giveaway: Giveaway }

pub fn in_shooting_order(scenes: [(Text, Script)]) -> List<(Text, Script)> {
  claim is_permutation(result, scenes)
  claim every j in 0..result.size {
    every i in 0..j { result[i].1.shoots_on <= result[j].1.shoots_on }
  }

  scenes.sorted_by(((_, written)) => (written.shoots_on, written.episode, written.number))
}

// `known_by` has the ids of those who know already. The result is in the order that the scenes
// open to those people.
pub fn prospects(
  secret_id: Str,
  scenes: [(Text, Script)],
  parts: [Part],
  crew: [CrewMember],
  known_by: [Text],
  now: Moment,
) -> List<Prospect> {
  // Everyone who is named doesn't know yet, and will be told by the scene that's named.
  claim every prospect in result {
    not known_by.has(prospect.reader.id) and any (id, written) in scenes {
      prospect.scene.id == id
        and prospect.scene.shoots_on == written.shoots_on
        and will_tell(written, prospect.reader, parts, crew, secret_id, now)
    }
  }

  // The harm is that writers are caught out. Whoever a scene will tell is named, and no later.
  claim every (_, written) in scenes {
    every reader: Reader {
      if will_tell(written, reader, parts, crew, secret_id, now) and not known_by.has(reader.id) {
        is_named_by(result, reader.id, written.shoots_on)
      }
    }
  }

  claim every j in 0..result.size {
    every i in 0..j { result[i].opens_on <= result[j].opens_on }
  }

  ordered = in_shooting_order(scenes)
  var found = List<Prospect>()
  for done, (id, written) in ordered {
    invariant every prospect in found {
      not known_by.has(prospect.reader.id) and any i in 0..done {
        prospect.scene.id == ordered[i].0
          and prospect.scene.shoots_on == ordered[i].1.shoots_on
          and will_tell(ordered[i].1, prospect.reader, parts, crew, secret_id, now)
      }
    }

    invariant every i in 0..done {
      every reader: Reader {
        if will_tell(ordered[i].1, reader, parts, crew, secret_id, now)
            and not known_by.has(reader.id) {
          is_named_by(found, reader.id, ordered[i].1.shoots_on)
        }
      }
    }

    add_prospects(edit found, secret_id, id, written, parts, crew, known_by, now)
  }

  found.sorted_by(prospect => prospect.opens_on)
}

// Adds those whom this scene will tell, unless they know already or have been found before.
fn add_prospects(
  edit found: List<Prospect>,
  secret_id: Str,
  scene_id: Str,
  written: Script,
  parts: [Part],
  crew: [CrewMember],
  known_by: [Text],
  now: Moment,
) {
  claim every prospect in old found { found.has(prospect) }
  claim every prospect in found {
    (old found).has(prospect)
      or (prospect.scene.id == scene_id
        and prospect.scene.shoots_on == written.shoots_on
        and not known_by.has(prospect.reader.id)
        and will_tell(written, prospect.reader, parts, crew, secret_id, now))
  }

  claim every reader: Reader {
    if will_tell(written, reader, parts, crew, secret_id, now) and not known_by.has(reader.id) {
      any prospect in found { prospect.reader.id == reader.id }
    }
  }

  if not written.stage(now).is_coming_up() { return }
  for reader in exposure.readers_of(written, parts, crew) {
    if known_by.has(reader.id) or found.any(earlier => earlier.reader.id == reader.id) { continue }
    giveaway = reader.first_giveaway(written.lines, secret_id) else continue
    opens_on = calendar.opens_on(written.shoots_on, to: reader.audience())
    found.push(Prospect { reader, scene: link_to(scene_id, written, now), opens_on, giveaway })
  }
}

spec fn will_tell(
  written: Script,
  reader: Reader,
  parts: [Part],
  crew: [CrewMember],
  secret_id: Str,
  now: Moment,
) -> Bool {
  written.stage(now) is :locked | :open
    and exposure.readers_of(written, parts, crew).has(reader)
    and reader.first_giveaway(written.lines, secret_id) is not none
}

spec fn is_named_by(found: [Prospect], reader_id: Str, day: time.Date) -> Bool {
  any prospect in found {
    prospect.reader.id == reader_id and prospect.scene.shoots_on <= day
  }
}
