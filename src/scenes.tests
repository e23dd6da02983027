import server/scenarios { kill, start }
import ./casting { part_named }
import ./main { play }
import ./show { line, new_show }

with scenarios

test "a scene is saved once, even if it's sent again after the server is killed" {
  play(() => {
    show = new_show()
    same_call = show.writer.with_header("idempotency-key", "first-scene")
    id = same_call.send(Server.scenes.add(show.parlour()))
    kill()
    start([])
    expect same_call.send(Server.scenes.add(show.parlour())) == id
    expect show.script_of(id) == show.parlour()
  })
}

test "a scene that can't be saved is refused with the reason" {
  play(() => {
    show = new_show()
    _ = show.write(show.parlour(number: 1))
    valid = show.parlour(number: 2)
    too_long = List.filled_by(201, id => line(id, none, "Rain."))
    for (written, reason) in [
      (show.parlour(number: 1), "Ep 12 · Sc 1 already exists"),
      (Script { ..valid, lines: [] }, "at least one line"),
      (Script { ..valid, lines: too_long }, "up to 200 lines"),
      (Script { ..valid, lines: [line(1, none, "Rain."), line(1, none, "Sun.")] }, "the same id"),
      (Script { ..valid, lines: [line(1, "nobody", "Hello.")] }, "characters has been deleted"),
      (Script { ..valid, silent: ["nobody"] }, "characters has been deleted"),
      (Script { ..valid, silent: [show.ada, show.ada] }, "listed twice"),
      (Script { ..valid, lines: [line(1, none, "Rain.", "nothing")] }, "secrets has been deleted"),
    ] {
      expect show.write(written) fails e and e.message.contains(reason)
    }

    _ = show.write(Script { ..valid, lines: [], is_draft: true })
  })
}

test "a screen that's behind can't overwrite or delete a rewritten scene" {
  play(() => {
    show = new_show()
    (old_script, id) = (show.parlour(), show.write(show.parlour()))
    show.rewrite(id, written => { written.lines[4].secrets = [show.alive] })
    stale = Edit.of(old_script, Script { ..old_script, heading: "EXT. YARD" })
    expect show.writer.send(Server.scenes.rewrite(id, stale)) fails e
      and e.code == "changed_elsewhere"
    expect show.writer.send(Server.scenes.remove(id, Seen.of(old_script))) fails e
      and e.code == "changed_elsewhere"
    expect show.script_of(id).lines[4].secrets == [show.alive]
  })
}

test "a character can't be deleted until they're in no scene" {
  play(() => {
    show = new_show()
    id = show.write(show.parlour())
    deleting = Server.casting.remove(Seen.of(part_named(show.writer, "Ada")))
    expect show.writer.send(deleting) fails e
      and e.message == "That character is in 1 scene. Write them out first."
    show.writer.send(Server.scenes.remove(id, Seen.of(show.parlour())))
    show.writer.send(deleting)
  })
}
