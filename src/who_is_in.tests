// Telling actors and crew who else is in a scene.
import server/scenarios { TestClient, wait }
import ../share/script { Script }
import ./casting { give_part }
import ./clearances { clearing }
import ./crew { show_with_director }
import ./main { play }
import ./scenes
import ./show { Show, line, march }
import ./sides { read_scene }
import ../share/parts

with scenarios

// Nothing in this is tagged.
fn sitting_down(show: Show, day: Int = 3) -> Script {
  Script {
    ..show.parlour(day: day),
    lines: [
      line(1, none, "Rain on the zinc roof."),
      line(2, show.tunde, "I will wait outside."),
      line(3, show.mama, "Sit down, both of you."),
      line(4, show.tunde, "Yes, Mama."),
      line(5, show.ada, "What is it?"),
    ],
  }
}

fn uncast(show: Show, name: parts.CharacterName) -> Text {
  show.writer.send(Server.casting.add(name, none))
}

// Who they're told is in the scene, which has to be the same in their list.
fn named(person: TestClient, id: Str) -> List<Text> {
  others = copy person.send(Server.sides.one(id)).booking.others
  for booking in person.send(Server.sides.mine()) {
    if booking.id == id { expect booking.others == others }
  }

  others
}

test "speakers are named as they first speak, and then the silent as they were added" {
  play(() => {
    (show, kemi, _) = show_with_director()
    (driver, nurse) = (uncast(show, "Driver"), uncast(show, "Nurse"))
    id = show.write(sitting_down(show))
    expect named(kemi, id) == ["Tunde", "Mama", "Ada"] and named(show.femi, id) == ["Mama", "Ada"]
    _ = read_scene(show.bisi, id)

    show.rewrite(id, written => { written.silent = [copy nurse, copy driver] })
    expect named(show.bisi, id) == ["Tunde", "Mama", "Nurse", "Driver"]
    expect show.bisi.send(Server.sides.mine())[0].progress is :opened

    show.rewrite(id, written => written.lines.insert(0, line(6, driver, "The car is ready.")))
    expect named(show.bisi, id) == ["Driver", "Tunde", "Mama", "Nurse"]

    give_part(show.writer, "Nurse", show.bisi_id)
    show.rewrite(id, written => written.lines.retain(it => it.speaker != show.mama))
    expect named(show.bisi, id) == ["Driver", "Tunde"]
  })
}

test "nobody is named before the scene is open to the reader, or after it has closed" {
  play(() => {
    (show, kemi, _) = show_with_director()
    id = show.write(sitting_down(show, day: 7))
    expect named(kemi, id) == ["Tunde", "Mama", "Ada"] and named(show.bisi, id).is_empty()
    wait(24h * 3)
    expect named(show.bisi, id) == ["Tunde", "Mama"]
    _ = (read_scene(show.bisi, id), read_scene(kemi, id))
    if each(true, false) {
      wait(24h * 5)
    } else {
      show.rewrite(id, written => { written.shoots_on = march(20) })
    }

    expect named(show.bisi, id).is_empty() and named(kemi, id).is_empty()
  })
}

test "someone who only speaks behind masks isn't named, until the reader gets one of those lines" {
  play(() => {
    (show, kemi, kemi_id) = show_with_director()
    id = show.write(show.parlour())
    expect named(show.femi, id) == ["Ada"] and named(kemi, id) == ["Tunde", "Ada"]
    expect named(show.bisi, id) == ["Tunde", "Mama"]  // One of Mama's lines is her cue.

    show.writer.send(clearing(kemi_id, show.will))
    expect named(kemi, id) == ["Tunde", "Mama", "Ada"] and show.who_knows(show.will).is_empty()
    show.writer.send(clearing(kemi_id, show.will, is_cleared: false))
    expect named(kemi, id) == ["Tunde", "Ada"]
  })
}

test "a masked line doesn't move its speaker up the order, or out of the silent" {
  play(() => {
    (show, kemi, _) = show_with_director()
    (driver, nurse) = (uncast(show, "Driver"), uncast(show, "Nurse"))
    var written = Script { ..sitting_down(show), silent: [nurse, copy driver] }
    written.lines[0] = line(1, each(copy show.ada, copy driver), "He is alive.", show.alive)
    expect named(kemi, show.write(written)) == ["Tunde", "Mama", "Ada", "Nurse", "Driver"]
  })
}
