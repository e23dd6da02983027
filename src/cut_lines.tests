// Who is listed when a line that they've read is cut, and its words are entered again.
import server/scenarios { kill, start, wait }
import ./main { play }
import ./questions
import ./show { line, new_show, read_scene, read_untagged, twist }
import ./state { Verdict }

with scenarios

test "a line that's deleted, entered again and tagged lists whoever read it" {
  play(() => {
    show = new_show()
    id = read_untagged(show)
    if each(true, false) {
      show.rewrite(id, written => { _ = written.lines.remove(0) })
    }

    show.rewrite(id, saying: :same_line, written => {
      written.lines = [line(2, show.ada, "Where?"), line(3, show.mama, twist, show.alive)]
    })

    expect show.who_knows(show.alive, in_full: true)
      == ["Bisi, 2027-03-01, Ep 12 · Sc 1, Your father lives."]
  })
}

test "a line that's tidied or retyped as it's tagged lists its reader, unless an accent has changed" {
  tidyings: List<(script.Words, script.Words, Bool)> = [
    (twist, "Your father lives. ", true),
    (twist, "your father lives", true),
    (twist, "Your father… LIVES!", true),
    ("Chiefs alive.", "Chief's alive.", true),
    ("The DNA says so.", "The D.N.A. says so.", true),
    ("My step father.", "My stepfather.", true),
    ("He paid 5000.", "He paid 5,000.", true),
    ("Oko mi.", "Ọkọ mi.", false),
  ]
  (was, now, is_same) = tidyings[each(0..8)]
  play(() => {
    show = new_show()
    id = read_untagged(show, was)
    (line_id, verdict) = each((1, none), (3, some(Verdict.same_line)))
    show.rewrite(id, saying: verdict, written => {
      written.lines[0] = line(line_id, show.mama, now, show.alive)
    })

    expect show.who_knows(show.alive, in_full: true).join("; ")
      == if is_same { "Bisi, 2027-03-01, Ep 12 · Sc 1, {was}" } else { "" }
  })
}

test "a cut line that's corrected in another scene is asked about" {
  play(() => {
    show = new_show()
    show.rewrite(read_untagged(show, "Chiefs alive."), written => { _ = written.lines.remove(0) })
    corrected = show.tagged_elsewhere("Chief's alive.")
    expect show.write(corrected) fails e and e.code == "unanswered"
    expect show.asked_about(Server.questions.before_saving(none, corrected)) == ["Bisi"]
  })
}

test "tidying a harmless line doesn't cut it" {
  play(() => {
    show = new_show()
    id = read_untagged(show)
    _ = show.write(show.tagged_elsewhere())
    show.rewrite(id, written => { written.lines[0].text = "Your father lives. " })
    expect show.who_knows(show.alive, in_full: true).is_empty()
  })
}

type Cut = delete_line | reword_line | delete_scene

test "a line that's moved to another scene lists whoever read it, whichever is saved first" {
  play(() => {
    show = new_show()
    id = read_untagged(show)
    (cut, is_cut_first) = (Cut.all[each(0..3)], each(true, false))
    if not is_cut_first { _ = show.write(show.tagged_elsewhere()) }
    match cut {
      :delete_line =>
        show.rewrite(id, saying: :same_line, written => { _ = written.lines.remove(0) })
      :reword_line =>
        show.rewrite(id, saying: :same_line, written => { written.lines[0].text = "Sit down." })
      :delete_scene => show.delete(id, saying: :same_line)
    }

    if is_cut_first {
      kill()
      start([])
      _ = show.write(show.tagged_elsewhere(), saying: :same_line)
    }

    label = if cut is :delete_scene { "a deleted scene" } else { "Ep 12 · Sc 1" }
    expect show.who_knows(show.alive, in_full: true)
      == ["Bisi, 2027-03-01, {label}, Your father lives."]
    expect show.who_knows(show.will).is_empty()
  })
}

test "a line that's still there keeps to its own tags, whatever else has its words" {
  play(() => {
    show = new_show()
    id = read_untagged(show)
    _ = show.write(show.tagged_elsewhere())
    show.rewrite(id, written => written.lines.push(line(3, show.mama, twist, show.alive)))
    expect read_scene(show.bisi, id) == [twist, "Where?", "#"]
    expect show.who_knows(show.alive, in_full: true).is_empty()
  })
}

test "a save that tags two lines lists their reader from the one that was read first" {
  play(() => {
    show = new_show()
    id = read_untagged(show)
    show.rewrite(id, written => written.lines.push(line(3, show.mama, "In Accra.")))
    _ = read_scene(show.bisi, id)
    show.rewrite(id, saying: :same_line, written => {
      written.lines[0] = line(each(1, 5), show.mama, twist, show.alive)
      written.lines[2] = line(4, show.mama, "In Accra.", show.alive)
    })

    expect show.who_knows(show.alive, in_full: true)
      == ["Bisi, 2027-03-01, Ep 12 · Sc 1, Your father lives."]
  })
}

test "a cut line doesn't list someone who only had its mask" {
  play(() => {
    show = new_show()
    id = show.write(show.parlour())
    _ = (read_scene(show.femi, id), read_scene(show.bisi, id))
    show.rewrite(id, saying: :same_line, written => {
      written.lines[3] = line(9, show.mama, "Your father is not dead.", show.will)
    })

    expect show.who_knows(show.will) == ["Bisi"]
  })
}

// Words are an index's keys, which have a limit.
test "the longest scene, in the widest letters, can be opened and entered again" {
  play(() => {
    show = new_show()
    lines = List.filled_by(script.max_lines, at => {
      words = script.Words.of("🎬".repeat(997) + at.zero_pad(3)) else panic("that's the limit")
      line(at, show.ada, words)
    })

    id = show.write(Script { ..show.parlour(), lines })
    _ = read_scene(show.bisi, id)
    retyped = lines.map(it => line(it.id + 1_000, show.mama, it.text, show.alive))
    asking = Server.questions.before_saving(id, Script { ..show.parlour(), lines: retyped })
    asked = show.writer.send(asking).flat_map(topic => topic.questions)
    expect asked.count(it => it.people.map(person => person.name) == ["Bisi"]) == lines.size

    show.rewrite(id, saying: :same_line, written => { written.lines = copy retyped })
    expect show.who_knows(show.alive) == ["Bisi"]
  })
}

// A save holds up every other change, including each actor's opening a scene.
test "a chant of one line that has been read can be tagged without stalling the server" {
  play(() => {
    show = new_show()
    lines = List.filled_by(script.max_lines, at => line(at, show.ada, "He lives!"))
    id = show.write(Script { ..show.parlour(), lines, silent: [copy show.mama, copy show.tunde] })
    for _ in 0..10 {
      show.rewrite(id, written => written.lines.reverse())
      _ = (read_scene(show.bisi, id), read_scene(show.uche, id), read_scene(show.femi, id))
    }

    show.rewrite(id, written => {
      for edit chanted in written.lines { chanted.secrets = [show.alive] }
    })

    expect show.who_knows(show.alive) == ["Bisi", "Uche", "Femi"]
  })
}
