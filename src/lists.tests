// Who gets onto a secret's list, and that they stay there.
import calls { Edit, Seen }
import tasks
import time
import server/scenarios { kill, start, wait }
import ./main { play }
import ./people { invited }
import ./scenes
import ./secrets { Details }
import ./show { give_part, line, new_show, read_scene }
import ./sides

with scenarios

test "opening a scene lists an actor for just the secrets that they were shown" {
  play(() => {
    show = new_show()
    id = show.write(show.parlour())
    _ = (show.bisi.send(Server.sides.mine()), show.bisi.send(Server.sides.one(id)))
    expect show.who_knows(show.alive).is_empty()

    for actor in [copy show.uche, copy show.femi, copy show.bisi, copy show.bisi] {
      _ = read_scene(actor, id)
      wait(1m)
    }

    expect show.who_knows(show.alive) == ["Uche", "Bisi"] and show.who_knows(show.will) == ["Uche"]
  })
}

test "a line with two tags puts its reader on both lists" {
  play(() => {
    show = new_show()
    id = show.write(show.parlour())
    show.rewrite(id, written => written.lines[3].secrets.push(show.will))
    _ = read_scene(show.bisi, id)
    expect show.who_knows(show.alive) == ["Bisi"] and show.who_knows(show.will) == ["Bisi"]
  })
}

test "an actor stays on the list, whatever ends their access" {
  play(() => {
    show = new_show()
    id = show.write(show.parlour())
    _ = read_scene(show.bisi, id)
    match each(0..6) {
      0 => show.rewrite(id, written => { written.lines = [line(9, show.tunde, "Nobody is home.")] })
      1 => show.rewrite(id, written => written.lines[3].secrets.clear())
      2 => give_part(show.writer, "Ada", show.femi_id)
      3 => show.writer.send(Server.scenes.remove(id, Seen.of(show.parlour())))
      4 => show.writer.send(Server.people.set_disabled(show.bisi_id, true))
      else => wait(240h)
    }

    kill()
    start([])
    expect show.who_knows(show.alive) == ["Bisi"]
  })
}

test "tagging a line lists those who had already read it, from the day that they did" {
  play(() => {
    show = new_show()
    id = show.write(show.parlour())
    _ = read_scene(show.femi, id)
    wait(24h)
    show.rewrite(id, written => { written.lines[4].secrets = [show.alive] })
    insiders = copy show.writer.send(Server.secrets.list())[0].known_by
    expect insiders.map(insider => "{insider.person.name} {time.date(insider.since)}")
      == ["Femi 2027-03-01"]
    expect read_scene(show.femi, id)[4] == "#"
  })
}

test "a twist that's written over a line doesn't list those who read the old words" {
  play(() => {
    show = new_show()
    id = show.write(show.parlour())
    _ = read_scene(show.femi, id)
    show.rewrite(id, written => {
      written.lines[0] = line(1, none, "Chief walks in.", show.alive)
    })

    expect show.who_knows(show.alive).is_empty()

    // It's Tunde's cue, so Femi learns it by opening the new pages.
    expect read_scene(show.femi, id)[0] == "Chief walks in."
    expect show.who_knows(show.alive) == ["Femi"]
  })
}

test "a line that has only marks lists its reader just when it has those marks again" {
  play(() => {
    show = new_show()
    id = show.write(show.parlour())
    show.rewrite(id, written => { written.lines[0].text = "…" })
    _ = read_scene(show.femi, id)
    show.rewrite(id, written => { written.lines[0] = line(1, none, "?!", show.will) })
    expect show.who_knows(show.will).is_empty()
    show.rewrite(id, written => { written.lines[0].text = "…" })
    expect show.who_knows(show.will) == ["Femi"]
  })
}

test "a writer who is made an actor goes on every list" {
  play(() => {
    (show, (_, ngozi_id)) = (new_show(), invited("Ngozi", :writer))
    show.writer.send(Server.people.set_role(show.bisi_id, :actor))
    show.writer.send(Server.people.set_role(ngozi_id, :actor))
    expect show.who_knows(show.alive) == ["Ngozi"] and show.who_knows(show.will) == ["Ngozi"]
  })
}

test "someone who never accepted their invitation to write goes on no list" {
  play(() => {
    show = new_show()
    show.writer.send(Server.people.invite("Ngozi", "ngozi@example.com", :writer))
    invitees = show.writer.send(Server.people.list()).filter(person => person.is_invited)
    show.writer.send(Server.people.set_role(invitees[0].id, :actor))
    expect show.who_knows(show.alive).is_empty()
  })
}

test "a secret can only be deleted while it tags no line and nobody knows it" {
  play(() => {
    show = new_show()
    id = show.write(show.parlour())
    _ = read_scene(show.bisi, id)
    (alive, will) = (
      Server.secrets.remove(show.alive, Seen.of(Details { title: "Chief is alive", notes: "" })),
      Server.secrets.remove(show.will, Seen.of(Details { title: "The will is forged", notes: "" })),
    )
    expect show.writer.send(will) fails e and e.message.contains("tagged in 1 scene")
    show.writer.send(Server.scenes.remove(id, Seen.of(show.parlour())))
    show.writer.send(will)
    expect show.writer.send(alive) fails e and e.message.contains("its list has to stay")
  })
}

test "if an actor opens a scene as it's rewritten, they're listed just if they got the line" {
  play(() => {
    show = new_show()
    id = show.write(show.parlour())
    var rewritten = show.parlour()
    rewritten.lines[0] = line(1, none, "Chief walks in.", show.alive)
    simulate(only: [], () => {
      _ = tasks.map_index(2, i => if i == 0 {
        show.femi.post_call(Server.sides.open(id))
      } else {
        show.writer.post_call(Server.scenes.rewrite(id, Edit.of(show.parlour(), rewritten)))
      })

      got_it = show.femi.post_call(Server.sides.one(id)).contains("Chief walks in.")
      expect show.who_knows(show.alive).has("Femi") == got_it
    })
  })
}

test "a crash or a failing disk never leaves an actor with a line but off its list" {
  play(() => {
    show = new_show()
    id = show.write(show.parlour())
    _ = simulate(() => show.bisi.post_call(Server.sides.open(id)))
    got_it = show.bisi.send(Server.sides.one(id)).pages is not none
    expect show.who_knows(show.alive).has("Bisi") == got_it
  })
}
