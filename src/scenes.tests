import test_tabs { css }
import server/scenarios { kill, start }
import ./casting
import ./main { play }
import ./show { give_part, line, new_show, part_named, read_scene }
import ./sides

with scenarios

test "a scene is saved once, even if it's sent again after the server is killed" {
  play(() => {
    show = new_show()
    same_call = show.writer.with_header("idempotency-key", "first-scene")
    id = same_call.send(Server.scenes.add(show.parlour()))
    kill()
    start([])
    expect same_call.send(Server.scenes.add(show.parlour())) == id
    expect show.script_of(id) == show.parlour()
  })
}

test "a scene that can't be saved is refused with the reason" {
  play(() => {
    show = new_show()
    _ = show.write(show.parlour(number: 1))
    valid = show.parlour(number: 2)
    too_long = List.filled_by(201, id => line(id, none, "Rain."))
    for (written, reason) in [
      (show.parlour(number: 1), "Ep 12 · Sc 1 already exists"),
      (Script { ..valid, lines: [] }, "at least one line"),
      (Script { ..valid, lines: too_long }, "up to 200 lines"),
      (Script { ..valid, lines: [line(1, none, "Rain."), line(1, none, "Sun.")] }, "the same id"),
      (Script { ..valid, lines: [line(1, "nobody", "Hello.")] }, "characters has been deleted"),
      (Script { ..valid, silent: ["nobody"] }, "characters has been deleted"),
      (Script { ..valid, silent: [show.ada, show.ada] }, "listed twice"),
      (Script { ..valid, lines: [line(1, none, "Rain.", "nothing")] }, "secrets has been deleted"),
    ] {
      expect show.write(written) fails e and e.message.contains(reason)
    }

    _ = show.write(Script { ..valid, lines: [], is_draft: true })
  })
}

test "the longest cast that fits in a request is refused without stalling the server" {
  play(() => {
    show = new_show()
    crowded = Script { ..show.parlour(), silent: List.filled_by(150_000, at => "{at}") }
    expect show.writer.send(Server.scenes.add(crowded)) fails e and e.kind is :invalid
  })
}

test "a screen that's behind can't overwrite or delete a rewritten scene" {
  play(() => {
    show = new_show()
    (old_script, id) = (show.parlour(), show.write(show.parlour()))
    show.rewrite(id, written => { written.lines[4].secrets = [show.alive] })
    stale = Edit.of(old_script, Script { ..old_script, heading: "EXT. YARD" })
    expect show.writer.send(Server.scenes.rewrite(id, stale)) fails e
      and e.code == "changed_elsewhere"
    expect show.writer.send(Server.scenes.remove(id, Seen.of(old_script))) fails e
      and e.code == "changed_elsewhere"
    expect show.script_of(id).lines[4].secrets == [show.alive]
  })
}

test "a character can't be deleted until they're in no scene" {
  play(() => {
    show = new_show()
    id = show.write(show.parlour())
    deleting = Server.casting.remove(Seen.of(part_named(show.writer, "Ada")))
    expect show.writer.send(deleting) fails e
      and e.message == "That character is in 1 scene. Write them out first."
    show.writer.send(Server.scenes.remove(id, Seen.of(show.parlour())))
    show.writer.send(deleting)
  })
}

// ## Through the page

test "a scene's screen has its tags, who gets what, and who has opened it" with test_tabs {
  play(() => {
    show = new_show()
    id = show.write(show.parlour())
    _ = (read_scene(show.uche, id), read_scene(show.femi, id))
    give_part(show.writer, "Tunde", none)
    tab = show.writer.open_tab("/scenes/{id}")
    expect tab.texts(css(".tagged .speech p"))
      == ["I signed that will myself.", "Your father is not dead."]
    expect tab.texts(css(".tagged .secret-tag")) == ["The will is forged", "Chief is alive"]
    expect tab.texts(css(".reader .name")) == ["Whoever plays Tunde", "Uche", "Bisi"]
    expect tab.texts(css(".reader .how"))
      == ["Tunde", "Mama · opened 1 Mar 2027, 10:00", "Ada · not opened yet"]
    expect tab.texts(css(".lessons li")) == [
      "Gets no secrets",
      "Already knows “Chief is alive”",
      "Already knows “The will is forged”",
      "Learns “Chief is alive” from their cue",
    ]
    expect tab.is_visible("No longer in this scene, but opened it: Femi.")
  })
}

test "a writer's preview is what the actor gets, and puts nobody on a list" with test_tabs {
  play(() => {
    show = new_show()
    id = show.write(show.parlour())
    (preview, real) = (show.writer.open_tab("/scenes/{id}"), show.bisi.open_tab("/sides/{id}"))
    preview.click("As Ada")
    expect preview.count(css(".masked")) == 1 and show.who_knows(show.alive).is_empty()
    real.click("Open the pages")
    expect preview.texts(css(".paper li")) == real.texts(css(".paper li"))
  })
}

test "a writer deletes a scene, and its secret's list still says what was read" with test_tabs {
  play(() => {
    show = new_show()
    id = show.write(show.parlour())
    _ = read_scene(show.bisi, id)
    tab = show.writer.open_tab("/scenes/{id}")
    tab.click("Delete scene")
    tab.click("Delete")
    expect tab.address() == "/" and show.bisi.send(Server.sides.mine()).is_empty()
    tab.visit("/secrets/{show.alive}")
    expect tab.texts(css(".knows blockquote")) == ["Your father is not dead."]
  })
}
