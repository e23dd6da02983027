// Each of these plays twice, changing only something that's hidden. Then the actors try every
// route, including any that's added later, and the test fails if they're sent anything different.
import calls { Edit, Seen }
import server/scenarios { anonymous }
import server/two_worlds
import ../share/script { Line, Script }
import ./main { play }
import ./questions { read_harmless_yes }
import ./scenes
import ./secrets { Details }
import ./show { line, march, new_show }
import ./sides { read_scene }
import ./casting

with scenarios

test "an actor can't tell a masked line's words, length, speaker or secret" {
  set_time_limit(5m)
  two_worlds.run(play, worlds => {
    show = new_show()
    chief = show.writer.send(Server.casting.add("Chief", none))
    id = show.write(show.parlour())
    _ = (read_scene(show.bisi, id), read_scene(show.femi, id))
    var first = show.parlour(), second = show.parlour()
    first.lines[2] = line(3, show.mama, "No.", show.will)
    second.lines[2] = line(77, chief, "I never left this compound, woman.", show.alive)
    _ = worlds.secretly_either(
      owner: show.writer,
      outsiders: [show.bisi, show.femi, anonymous()],
      () => show.writer.post_call(Server.scenes.rewrite(id, Edit.of(show.parlour(), first))),
      () => show.writer.post_call(Server.scenes.rewrite(id, Edit.of(show.parlour(), second))),
    )

    _ = (read_scene(show.bisi, id), read_scene(show.femi, id))
  })
}

test "an actor can't tell what's in a scene that's still sealed" {
  set_time_limit(5m)
  two_worlds.run(play, worlds => {
    show = new_show()
    sealed = show.parlour(day: 20)
    other = Script {
      ..sealed,
      heading: "EXT. GRAVEYARD",
      lines: [line(1, show.ada, "Empty!", show.alive)],
    }

    _ = worlds.secretly_either(
      owner: show.writer,
      outsiders: [show.bisi],
      () => show.writer.post_call(Server.scenes.add(sealed)),
      () => show.writer.post_call(Server.scenes.add(other)),
    )
  })
}

test "an actor with two parts can't tell which of them speaks first in a sealed scene" {
  play(() => {
    show = new_show()
    guard = show.writer.send(Server.casting.add("Gateman", show.femi_id))
    lines: List<Line> = [line(1, show.tunde, "Open up."), line(2, guard, "No.")]
    _ = show.write(Script { ..show.parlour(number: 1, day: 20), lines })
    _ = show.write(Script { ..show.parlour(number: 2, day: 20), lines: lines.reversed() })
    expect show.femi.send(Server.sides.mine()).map(booking => booking.characters.join("+"))
      == ["Tunde+Gateman", "Tunde+Gateman"]
  })
}

test "an actor can't tell that there's a draft, or a scene that they aren't in" {
  set_time_limit(5m)
  is_draft = each(true, false)
  two_worlds.run(play, worlds => {
    show = new_show()
    speaker = if is_draft { copy show.ada } else { copy show.mama }
    hidden = Script {
      ..show.parlour(),
      is_draft,
      lines: [line(1, speaker, "He lives.", show.alive)],
    }

    _ = worlds.secretly(
      owner: show.writer,
      outsiders: [show.bisi],
      () => show.writer.post_call(Server.scenes.add(hidden)),
    )
  })
}

test "an actor who has read a secret can't tell its name, or who else has" {
  set_time_limit(5m)
  two_worlds.run(play, worlds => {
    show = new_show()
    id = show.write(show.parlour())
    _ = read_scene(show.bisi, id)
    renaming = Edit.of(
      Details { title: "Chief is alive", notes: "" },
      Details { title: "Chief is in Accra", notes: "Episode 20" },
    )
    _ = worlds.secretly(owner: show.writer, outsiders: [show.bisi], () => {
      show.uche.send(Server.sides.open(id))
      show.writer.post_call(Server.secrets.update(show.alive, renaming))
    })
  })
}

test "an actor can't tell what a writer answered about them" {
  set_time_limit(5m)
  two_worlds.run(play, worlds => {
    show = new_show()
    (tea, _) = read_harmless_yes(show)
    (asking, seen) = (Server.questions.before_deleting(tea), Seen.of(show.tea()))
    (same, unrelated) = (show.answers(asking, :same_line), show.answers(asking, :coincidence))
    _ = worlds.secretly_either(
      owner: show.writer,
      outsiders: [show.femi, show.uche],
      () => show.writer.post_call(Server.scenes.remove(tea, seen, same)),
      () => show.writer.post_call(Server.scenes.remove(tea, seen, unrelated)),
    )
  })
}

test "an actor can't tell that they've been listed by hand" {
  set_time_limit(5m)
  two_worlds.run(play, worlds => {
    show = new_show()
    id = show.write(show.parlour())
    listing = Server.secrets.list_by_hand(show.alive, show.femi_id, march(1), "Overheard it")
    _ = worlds.secretly(
      owner: show.writer,
      outsiders: [show.femi, show.bisi],
      () => show.writer.post_call(listing),
    )
    _ = read_scene(show.femi, id)
  })
}
