// Mending a line's spacing or punctuation doesn't keep its readers off a list.
import server/scenarios
import ../share/script { Script, Words }
import ./main { play }
import ./questions
import ./secrets
import ./show { Show, line, new_show, read_scene }

with scenarios

// Femi opens a scene in which Mama says this, with no tag. Returns the scene's id.
fn read_by_femi(show: Show, text: Words) -> Text {
  id = show.write(Script {
    ..show.parlour(),
    lines: [line(1, show.mama, text), line(2, show.tunde, "Eh?")],
  })

  _ = read_scene(show.femi, id)
  id
}

fn corrected_elsewhere(show: Show) -> Script {
  Script { ..show.parlour(number: 2), lines: [line(3, show.mama, "Chief's alive.", show.alive)] }
}

test "correcting a line and tagging it lists its reader, unless an accent has changed" {
  corrections: List<(Words, Words, Text)> = [
    ("Chiefs alive.", "Chief's alive.", "Femi"),
    ("The DNA says so.", "The D.N.A. says so.", "Femi"),
    ("My step father.", "My stepfather.", "Femi"),
    ("He paid 5000.", "He paid 5,000.", "Femi"),
    ("Oko mi.", "Ọkọ mi.", ""),
  ]
  (was, now, listed) = corrections[each(0..5)]
  play(() => {
    show = new_show()
    show.rewrite(read_by_femi(show, was), written => {
      written.lines[0] = line(1, show.mama, now, show.alive)
    })

    expect show.who_knows(show.alive).join(", ") == listed
  })
}

test "a cut line that's corrected in another scene is asked about" {
  play(() => {
    show = new_show()
    show.rewrite(read_by_femi(show, "Chiefs alive."), written => { _ = written.lines.remove(0) })
    expect show.write(corrected_elsewhere(show)) fails e and e.code == "unanswered"
    asked = show.writer.send(Server.questions.before_saving(none, corrected_elsewhere(show)))
    expect asked.flat_map(it => it.questions).flat_map(it => it.people).map(it => it.name)
      == ["Femi"]
  })
}

test "a line that's left alone is an untagged copy of its correction, and lists nobody" {
  play(() => {
    show = new_show()
    _ = (read_by_femi(show, "Chiefs alive."), show.write(corrected_elsewhere(show)))
    expect show.writer.send(Server.secrets.untagged_copies(show.alive)).map(it => it.text)
      == ["Chiefs alive."]
    expect show.who_knows(show.alive).is_empty()
  })
}
