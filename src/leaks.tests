// Each of these plays twice, changing only something that's hidden. Then the actors or crew try
// every route, including any that's added later, and the test fails if they're sent anything
// different.
import calls { Edit, Seen }
import server/scenarios { TestClient, anonymous }
import server/two_worlds
import ../share/script { Line, Script }
import ./casting
import ./main { play }
import ./questions
import ./scenes
import ./secrets { Details }
import ./show {
  ask_for_episodes, assigning, clearing, date, line, march, new_show, read_harmless_yes, read_scene,
  show_with_director,
}
import ./sides

with scenarios

test "an actor can't tell a masked line's words, length, speaker or secret" {
  set_time_limit(5m)
  two_worlds.run(play, worlds => {
    show = new_show()
    chief = show.writer.send(Server.casting.add("Chief", none))
    id = show.write(show.parlour())
    _ = (read_scene(show.bisi, id), read_scene(show.femi, id))
    var first = show.parlour(), second = show.parlour()
    first.lines[2] = line(3, show.mama, "No.", show.will)
    second.lines[2] = line(77, chief, "I never left this compound, woman.", show.alive)
    _ = worlds.secretly_either(
      owner: show.writer,
      outsiders: [show.bisi, show.femi, anonymous()],
      () => show.writer.post_call(Server.scenes.rewrite(id, Edit.of(show.parlour(), first))),
      () => show.writer.post_call(Server.scenes.rewrite(id, Edit.of(show.parlour(), second))),
    )

    _ = (read_scene(show.bisi, id), read_scene(show.femi, id))
    ask_for_episodes([show.bisi, show.femi, anonymous()])
  })
}

test "an actor can't tell what's in a scene that's still sealed" {
  set_time_limit(5m)
  two_worlds.run(play, worlds => {
    show = new_show()
    sealed = show.parlour(day: 20)
    other = Script {
      ..sealed,
      heading: "EXT. GRAVEYARD",
      lines: [line(1, show.ada, "Empty!", show.alive)],
    }

    _ = worlds.secretly_either(
      owner: show.writer,
      outsiders: [show.bisi],
      () => show.writer.post_call(Server.scenes.add(sealed)),
      () => show.writer.post_call(Server.scenes.add(other)),
    )
    ask_for_episodes([show.bisi])
  })
}

test "who is named doesn't tell whether a mask hides someone silent, or who speaks later" {
  set_time_limit(5m)
  two_worlds.run(play, worlds => {
    (show, kemi, _) = show_with_director()
    chief = show.writer.send(Server.casting.add("Chief", none))
    var first = Script { ..show.parlour(), silent: [copy chief] }
    first.lines[0] = line(1, chief, "I never left.", show.alive)
    var second = copy first
    second.lines[0].speaker = show.ada
    _ = worlds.secretly_either(
      owner: show.writer,
      outsiders: [copy kemi, copy show.uche],
      () => show.writer.post_call(Server.scenes.add(first)),
      () => show.writer.post_call(Server.scenes.add(second)),
    )
    ask_for_episodes([kemi, copy show.uche])
  })
}

test "while a line is masked for them, nobody can tell who is there without lines" {
  set_time_limit(5m)
  two_worlds.run(play, worlds => {
    (show, kemi, _) = show_with_director()
    chief = show.writer.send(Server.casting.add("Chief", none))
    with_chief = Script { ..show.parlour(), silent: [chief] }
    _ = worlds.secretly_either(
      owner: show.writer,
      outsiders: [copy kemi, copy show.bisi],
      () => show.writer.post_call(Server.scenes.add(show.parlour())),
      () => show.writer.post_call(Server.scenes.add(with_chief)),
    )
    ask_for_episodes([kemi, copy show.bisi])
  })
}

test "nobody can tell who else is in a scene that's sealed or closed" {
  set_time_limit(5m)
  shoots_on = each(date("2027-02-27"), march(9))
  two_worlds.run(play, worlds => {
    (show, kemi, _) = show_with_director()
    shut = Script { ..show.parlour(), shoots_on }
    other = Script { ..shut, silent: [show.mama], lines: [line(1, show.ada, "Who is there?")] }
    _ = worlds.secretly_either(
      owner: show.writer,
      outsiders: [copy kemi, copy show.bisi],
      () => show.writer.post_call(Server.scenes.add(shut)),
      () => show.writer.post_call(Server.scenes.add(other)),
    )
    ask_for_episodes([kemi, copy show.bisi])
  })
}

test "an actor with two parts can't tell which of them speaks first in a sealed scene" {
  play(() => {
    show = new_show()
    guard = show.writer.send(Server.casting.add("Gateman", show.femi_id))
    lines: List<Line> = [line(1, show.tunde, "Open up."), line(2, guard, "No.")]
    _ = show.write(Script { ..show.parlour(number: 1, day: 20), lines })
    _ = show.write(Script { ..show.parlour(number: 2, day: 20), lines: lines.reversed() })
    expect show.femi.send(Server.sides.mine()).map(booking => booking.characters.join("+"))
      == ["Tunde+Gateman", "Tunde+Gateman"]
  })
}

test "an actor can't tell that there's a draft, or a scene that they aren't in" {
  set_time_limit(5m)
  is_draft = each(true, false)
  two_worlds.run(play, worlds => {
    show = new_show()
    speaker = if is_draft { copy show.ada } else { copy show.mama }
    hidden = Script {
      ..show.parlour(),
      is_draft,
      lines: [line(1, speaker, "He lives.", show.alive)],
    }

    _ = worlds.secretly(
      owner: show.writer,
      outsiders: [show.bisi],
      () => show.writer.post_call(Server.scenes.add(hidden)),
    )
    ask_for_episodes([show.bisi])
  })
}

test "an actor who has read a secret can't tell its name, or who else has" {
  set_time_limit(5m)
  two_worlds.run(play, worlds => {
    show = new_show()
    id = show.write(show.parlour())
    _ = read_scene(show.bisi, id)
    renaming = Edit.of(
      Details { title: "Chief is alive", notes: "" },
      Details { title: "Chief is in Accra", notes: "Episode 20" },
    )
    _ = worlds.secretly(owner: show.writer, outsiders: [show.bisi], () => {
      show.uche.send(Server.sides.open(id))
      show.writer.post_call(Server.secrets.update(show.alive, renaming))
    })

    ask_for_episodes([show.bisi])
  })
}

test "an actor can't tell what a writer answered about them" {
  set_time_limit(5m)
  two_worlds.run(play, worlds => {
    show = new_show()
    (tea, _) = read_harmless_yes(show)
    (asking, seen) = (Server.questions.before_deleting(tea), Seen.of(show.tea()))
    (same, unrelated) = (show.answers(asking, :same_line), show.answers(asking, :coincidence))
    _ = worlds.secretly_either(
      owner: show.writer,
      outsiders: [show.femi, show.uche],
      () => show.writer.post_call(Server.scenes.remove(tea, seen, same)),
      () => show.writer.post_call(Server.scenes.remove(tea, seen, unrelated)),
    )
    ask_for_episodes([show.femi, show.uche])
  })
}

test "an actor can't tell that they've been listed by hand" {
  set_time_limit(5m)
  two_worlds.run(play, worlds => {
    show = new_show()
    id = show.write(show.parlour())
    listing = Server.secrets.list_by_hand(show.alive, show.femi_id, march(1), "Overheard it")
    _ = worlds.secretly(
      owner: show.writer,
      outsiders: [show.femi, show.bisi],
      () => show.writer.post_call(listing),
    )
    _ = read_scene(show.femi, id)
    ask_for_episodes([show.femi, show.bisi])
  })
}

test "crew can't tell a masked line's words or speaker, or that they're cleared for part of it" {
  set_time_limit(5m)
  two_worlds.run(play, worlds => {
    (show, kemi, kemi_id) = show_with_director()
    chief = show.writer.send(Server.casting.add("Chief", none))
    id = show.write(show.parlour())
    show.writer.send(clearing(kemi_id, show.alive))
    _ = read_scene(kemi, id)
    var first = show.parlour(), second = show.parlour()
    first.lines[2] = line(3, show.mama, "No.", show.will)
    second.lines[2] = line(77, chief, "I never left this compound, woman.", show.alive)
    second.lines[2].secrets.push(show.will)
    _ = worlds.secretly_either(
      owner: show.writer,
      outsiders: [kemi],
      () => show.writer.post_call(Server.scenes.rewrite(id, Edit.of(show.parlour(), first))),
      () => show.writer.post_call(Server.scenes.rewrite(id, Edit.of(show.parlour(), second))),
    )

    _ = read_scene(kemi, id)
  })
}

test "crew can't tell a secret's name, or that there's a draft or a scene in another episode" {
  set_time_limit(5m)
  two_worlds.run(play, worlds => {
    (show, kemi, kemi_id) = show_with_director()
    show.writer.send(clearing(kemi_id, show.alive))
    _ = read_scene(kemi, show.write(show.parlour()))
    renaming = Edit.of(
      Details { title: "Chief is alive", notes: "" },
      Details { title: "Chief is in Accra", notes: "Episode 20" },
    )
    _ = worlds.secretly(owner: show.writer, outsiders: [kemi], () => {
      _ = show.write(Script { ..show.parlour(number: 2), is_draft: true })
      _ = show.write(Script { ..show.parlour(), episode: 13 })
      show.writer.post_call(Server.secrets.update(show.alive, renaming))
    })
  })
}

test "an actor can't tell what the crew are given, or what they've opened" {
  set_time_limit(5m)
  two_worlds.run(play, worlds => {
    (show, kemi, kemi_id) = show_with_director()
    id = show.write(show.parlour())
    _ = show.write(show.confession())
    _ = read_scene(show.bisi, id)
    _ = worlds.secretly(owner: show.writer, outsiders: [show.bisi, show.femi], () => {
      show.writer.send(clearing(kemi_id, show.will))
      kemi.send(Server.sides.open(id))
      show.writer.post_call(assigning(show, kemi_id, "13-20"))
    })

    _ = read_scene(show.femi, id)
  })
}
