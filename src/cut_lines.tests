// Who is listed when a line that they've read is cut, and its words are entered again.
import server/scenarios { kill, start, wait }
import ./main { play }
import ./questions
import ./secrets
import ./show { Show, line, new_show, read_scene }
import ./state { Verdict }

with scenarios

const twist = "Your father lives."

// Bisi opens a scene that has the twist in a line that nobody has tagged. Returns the scene's id.
fn read_untagged(show: Show) -> Text {
  lines: List<Line> = [line(1, show.mama, twist), line(2, show.ada, "Where?")]
  id = show.write(Script { ..show.parlour(), lines })
  _ = read_scene(show.bisi, id)
  wait(24h)
  id
}

fn write_tagged_elsewhere(show: Show, saying: Verdict? = none) {
  lines: List<Line> = [line(7, show.tunde, twist, show.alive)]
  _ = show.write(Script { ..show.parlour(number: 2, day: 20), lines }, saying)
}

fn entries(show: Show) -> List<Text> {
  show.writer.send(Server.secrets.one(show.alive)).known_by.map(insider => {
    :line(evidence) = insider.source else panic("no writer was made an actor")
    "{insider.person.name}, {time.date(insider.since)}, {evidence.label}, {evidence.text}"
  })
}

test "a line that's deleted, entered again and tagged lists whoever read it" {
  play(() => {
    show = new_show()
    id = read_untagged(show)
    if each(true, false) {
      show.rewrite(id, written => { _ = written.lines.remove(0) })
    }

    show.rewrite(id, saying: :same_line, written => {
      written.lines = [line(2, show.ada, "Where?"), line(3, show.mama, twist, show.alive)]
    })

    expect entries(show) == ["Bisi, 2027-03-01, Ep 12 · Sc 1, Your father lives."]
  })
}

test "a line that's tidied or retyped as it's tagged lists whoever read the same words" {
  play(() => {
    show = new_show()
    id = read_untagged(show)
    retyped: script.Words = each("Your father lives. ", "your father lives", "Your father… LIVES!")
    (line_id, verdict) = each((1, none), (3, some(Verdict.same_line)))
    show.rewrite(id, saying: verdict, written => {
      written.lines[0] = line(line_id, show.mama, retyped, show.alive)
    })

    expect entries(show) == ["Bisi, 2027-03-01, Ep 12 · Sc 1, Your father lives."]
  })
}

test "tidying a harmless line doesn't cut it" {
  play(() => {
    show = new_show()
    id = read_untagged(show)
    write_tagged_elsewhere(show)
    show.rewrite(id, written => { written.lines[0].text = "Your father lives. " })
    expect entries(show).is_empty()
  })
}

type Cut = delete_line | reword_line | delete_scene

test "a line that's moved to another scene lists whoever read it, whichever is saved first" {
  play(() => {
    show = new_show()
    id = read_untagged(show)
    (cut, is_cut_first) = (Cut.all[each(0..3)], each(true, false))
    if not is_cut_first { write_tagged_elsewhere(show) }
    match cut {
      :delete_line =>
        show.rewrite(id, saying: :same_line, written => { _ = written.lines.remove(0) })
      :reword_line =>
        show.rewrite(id, saying: :same_line, written => { written.lines[0].text = "Sit down." })
      :delete_scene => show.delete(id, saying: :same_line)
    }

    if is_cut_first {
      kill()
      start([])
      write_tagged_elsewhere(show, saying: :same_line)
    }

    label = if cut is :delete_scene { "a deleted scene" } else { "Ep 12 · Sc 1" }
    expect entries(show) == ["Bisi, 2027-03-01, {label}, Your father lives."]
    expect show.who_knows(show.will).is_empty()
  })
}

test "a line that's still there keeps to its own tags, whatever else has its words" {
  play(() => {
    show = new_show()
    id = read_untagged(show)
    write_tagged_elsewhere(show)
    show.rewrite(id, written => written.lines.push(line(3, show.mama, twist, show.alive)))
    expect read_scene(show.bisi, id) == [twist, "Where?", "#"]
    expect entries(show).is_empty()
  })
}

test "a save that tags two lines lists their reader from the one that was read first" {
  play(() => {
    show = new_show()
    id = read_untagged(show)
    show.rewrite(id, written => written.lines.push(line(3, show.mama, "In Accra.")))
    _ = read_scene(show.bisi, id)
    show.rewrite(id, saying: :same_line, written => {
      written.lines[0] = line(each(1, 5), show.mama, twist, show.alive)
      written.lines[2] = line(4, show.mama, "In Accra.", show.alive)
    })

    expect entries(show) == ["Bisi, 2027-03-01, Ep 12 · Sc 1, Your father lives."]
  })
}

test "a cut line doesn't list someone who only had its mask" {
  play(() => {
    show = new_show()
    id = show.write(show.parlour())
    _ = (read_scene(show.femi, id), read_scene(show.bisi, id))
    show.rewrite(id, saying: :same_line, written => {
      written.lines[3] = line(9, show.mama, "Your father is not dead.", show.will)
    })

    expect show.who_knows(show.will) == ["Bisi"]
  })
}

// Words are an index's keys, which have a limit.
test "the longest scene, in the widest letters, can be opened and entered again" {
  play(() => {
    show = new_show()
    lines = List.filled_by(script.max_lines, at => {
      words = script.Words.of("🎬".repeat(997) + at.zero_pad(3)) else panic("that's the limit")
      line(at, show.ada, words)
    })

    id = show.write(Script { ..show.parlour(), lines })
    _ = read_scene(show.bisi, id)
    retyped = lines.map(it => line(it.id + 1_000, show.mama, it.text, show.alive))
    asking = Server.questions.before_saving(id, Script { ..show.parlour(), lines: retyped })
    asked = show.writer.send(asking).flat_map(topic => topic.questions)
    expect asked.count(it => it.people.map(person => person.name) == ["Bisi"]) == lines.size

    show.rewrite(id, saying: :same_line, written => { written.lines = copy retyped })
    expect show.who_knows(show.alive) == ["Bisi"]
  })
}

// A save holds up every other change, including each actor's opening a scene.
test "a chant of one line that has been read can be tagged without stalling the server" {
  play(() => {
    show = new_show()
    lines = List.filled_by(script.max_lines, at => line(at, show.ada, "He lives!"))
    id = show.write(Script { ..show.parlour(), lines, silent: [copy show.mama, copy show.tunde] })
    for _ in 0..10 {
      show.rewrite(id, written => written.lines.reverse())
      _ = (read_scene(show.bisi, id), read_scene(show.uche, id), read_scene(show.femi, id))
    }

    show.rewrite(id, written => {
      for edit chanted in written.lines { chanted.secrets = [show.alive] }
    })

    expect show.who_knows(show.alive) == ["Bisi", "Uche", "Femi"]
  })
}
