import server/scenarios { TestClient, anonymous, wait }
import ../share/script { Script }
import ./casting
import ./main { play }
import ./people { invited }
import ./scenes
import ./show { give_part, march, new_show, read_scene }

with scenarios

fn has_pages(actor: TestClient, id: Str) -> Bool {
  actor.send(Server.sides.one(id)).pages is not none
}

test "each actor gets their own lines and cues, and only once they've opened the scene" {
  play(() => {
    show = new_show()
    id = show.write(show.parlour())
    expect not has_pages(show.bisi, id)
    expect read_scene(show.bisi, id)[2..]
      == ["#", "Your father is not dead.", "Then who did we bury?"]
    expect read_scene(show.femi, id)
      == ["Rain on the zinc roof.", "I will wait outside.", "#", "#", "Then who did we bury?"]
    expect not read_scene(show.uche, id).has("#")
  })
}

test "a scene opens three days before it's shot, and closes after the next day" {
  play(() => {
    show = new_show()
    id = show.write(show.parlour(day: 5))
    expect show.bisi.send(Server.sides.mine())[0].heading is none
    wait(13h + 55m)
    expect read_scene(show.bisi, id) fails e
      and e.message == "This scene doesn't open until 3 days before it's shot."
    wait(10m)
    expect read_scene(show.bisi, id).size == 5
    wait(119h + 50m)
    expect has_pages(show.bisi, id)
    wait(10m)
    expect not has_pages(show.bisi, id) and show.bisi.send(Server.sides.mine()).is_empty()
    expect read_scene(show.bisi, id) fails e and e.message.contains("it's closed")
  })
}

test "nobody outside the cast can open a scene, and nobody at all can open a draft" {
  play(() => {
    (show, (stranger, _)) = (new_show(), invited("Mal"))
    id = show.write(show.parlour())
    draft = show.write(Script { ..show.parlour(number: 2), is_draft: true })
    for (actor, scene_id) in [
      (copy stranger, copy id),
      (copy show.bisi, draft),
      (copy show.bisi, Text("nothing")),
    ] {
      expect actor.send(Server.sides.open(scene_id)) fails e and e.kind is :not_found
      expect actor.send(Server.sides.one(scene_id)) fails e and e.kind is :not_found
    }

    expect stranger.send(Server.sides.mine()).is_empty()
    expect show.bisi.send(Server.sides.mine()).map(booking => booking.number) == [1]
    expect show.bisi.send(Server.scenes.one(id)) fails e and e.kind is :forbidden
    expect anonymous().send(Server.sides.open(id)) fails e and e.kind is :signed_out
  })
}

test "an opened scene is taken back when it's postponed, made a draft, rewritten or recast" {
  play(() => {
    show = new_show()
    id = show.write(show.parlour())
    _ = read_scene(show.bisi, id)
    match each(0..4) {
      0 => show.rewrite(id, written => { written.shoots_on = march(20) })
      1 => show.rewrite(id, written => { written.is_draft = true })
      2 => show.rewrite(id, written => { written.lines[4].speaker = show.tunde })
      else => give_part(show.writer, "Ada", show.femi_id)
    }

    expect not show.bisi.post_call(Server.sides.one(id)).contains("father")
    expect read_scene(show.bisi, id) fails _
  })
}

test "a rewrite has to be opened, unless it's behind a mask" {
  play(() => {
    show = new_show()
    id = show.write(show.parlour())
    _ = (read_scene(show.bisi, id), read_scene(show.femi, id))
    show.rewrite(id, written => { written.lines[3].text = "Your father is in Accra." })
    expect has_pages(show.femi, id) and not has_pages(show.bisi, id)
    expect show.bisi.send(Server.sides.mine())[0].progress is :revised
    expect read_scene(show.bisi, id)[3] == "Your father is in Accra."
    expect show.bisi.send(Server.sides.one(id)).pages?.new_lines == some([4])
  })
}

test "a line that has become an actor's own is marked as new to them" {
  play(() => {
    show = new_show()
    id = show.write(show.parlour())
    _ = read_scene(show.bisi, id)
    if each(true, false) {
      show.rewrite(id, written => { written.lines[1].speaker = show.ada })
    } else {
      give_part(show.writer, "Tunde", show.bisi_id)
    }

    _ = read_scene(show.bisi, id)
    expect show.bisi.send(Server.sides.one(id)).pages?.new_lines == some([2])
  })
}

test "an actor with two parts has the scene once, and one without lines gets no secret" {
  play(() => {
    show = new_show()
    guard = show.writer.send(Server.casting.add("Gateman", show.femi_id))
    id = show.write(Script { ..show.parlour(), silent: [guard] })
    expect show.femi.send(Server.sides.mine()).map(booking => booking.characters.join("+"))
      == ["Tunde+Gateman"]
    give_part(show.writer, "Tunde", none)
    expect read_scene(show.femi, id)[2..4] == ["#", "#"]
  })
}
