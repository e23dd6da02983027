// Asking a writer whether a cut line is the one that's tagged, or only has the same words.
import calls { Edit, Seen }
import tasks
import server/scenarios { kill, start, wait }
import ../share/script { Script }
import ./main { play }
import ./questions
import ./scenes
import ./show { Show, line, new_show, read_harmless_yes, read_scene }
import ./sides

with scenarios

fn reworded(show: Show) -> Script {
  Script { ..show.tea(), lines: [line(1, show.mama, "Tea?"), line(2, show.tunde, "Yes, please.")] }
}

test "with no answer, cutting a harmless line saves nothing and lists nobody" {
  play(() => {
    show = new_show()
    (tea, _) = read_harmless_yes(show)
    _ = if each(true, false) {
      show.writer.post_call(Server.scenes.rewrite(tea, Edit.of(show.tea(), reworded(show))))
    } else {
      show.writer.post_call(Server.scenes.remove(tea, Seen.of(show.tea())))
    }

    expect show.who_knows(show.alive).is_empty()
    expect show.who_will_learn(show.alive) == ["Femi, Ep 12 · Sc 2, own"]
    expect show.script_of(tea) == show.tea()
  })
}

// A save with no answers would be refused if it raised a question.
test "a coincidence lists nobody, isn't asked again, and leaves the real line to tell" {
  play(() => {
    show = new_show()
    (tea, confession) = read_harmless_yes(show)
    show.rewrite(tea, saying: :coincidence, written => { written = reworded(show) })
    kill()
    start([])
    show.rewrite(confession, written => { written.heading = "EXT. YARD - DAY" })
    expect show.script_of(tea) == reworded(show) and show.who_knows(show.alive).is_empty()
    expect show.who_will_learn(show.alive) == ["Femi, Ep 12 · Sc 2, own"]

    wait(24h * 16)
    _ = read_scene(show.femi, confession)
    expect show.who_knows(show.alive, in_full: true) == ["Femi, 2027-03-17, Ep 12 · Sc 2, Yes!"]
  })
}

test "a coincidence answers for no other secret, and no other line" {
  play(() => {
    show = new_show()
    (tea, confession) = read_harmless_yes(show)
    show.delete(tea, saying: :coincidence)
    expect show.rewrite(confession, written => written.lines[1].secrets.push(show.will)) fails e
      and e.code == "unanswered"

    again = show.write(show.tea())
    _ = read_scene(show.femi, again)
    expect show.delete(again) fails e and e.code == "unanswered"
  })
}

test "a tag after the cut asks too, and a tag on the very line lists whatever was answered" {
  play(() => {
    show = new_show()
    var untagged = show.confession()
    untagged.lines[1].secrets.clear()
    (tea, confession) = (show.write(show.tea()), show.write(untagged))
    _ = read_scene(show.femi, tea)
    show.rewrite(tea, written => { written = reworded(show) })

    expect show.asked_about(Server.questions.before_saving(confession, show.confession()))
      == ["Femi"]
    show.rewrite(confession, saying: :coincidence, written => { written = show.confession() })
    expect show.who_knows(show.alive).is_empty()

    wait(24h)
    show.rewrite(tea, written => { written.lines[1] = line(2, show.tunde, "Yes.", show.alive) })
    expect show.who_knows(show.alive, in_full: true) == ["Femi, 2027-03-01, Ep 12 · Sc 1, Yes."]
  })
}

test "a line that's put back and cut again asks about its new readers, unless it was a coincidence" {
  play(() => {
    show = new_show()
    (tea, _) = read_harmless_yes(show)
    verdict = state.Verdict.all[each(0..2)]
    show.rewrite(tea, saying: verdict, written => { written = reworded(show) })
    show.rewrite(tea, written => { written = show.tea() })
    _ = read_scene(show.uche, tea)
    names = show.asked_about(Server.questions.before_deleting(tea))
    expect names.join(", ") == if verdict is :same_line { "Uche" } else { "" }
  })
}

test "an answer is sent in the form that earlier releases' pages use" {
  play(() => {
    show = new_show()
    (tea, _) = read_harmless_yes(show)
    answers = show.answers(Server.questions.before_deleting(tea), :same_line)
    deleting = Server.scenes.remove(tea, Seen.of(show.tea()), answers)
    expect deleting.body.contains(`"actor_ids":["` + show.femi_id)
  })
}

test "someone who opens the line as the writer answers isn't listed by that answer" {
  play(() => {
    show = new_show()
    (tea, _) = read_harmless_yes(show)
    answers = show.answers(Server.questions.before_deleting(tea), :same_line)
    simulate(only: [], () => {
      replies = tasks.map_index(2, i => if i == 0 {
        show.uche.post_call(Server.sides.open(tea))
      } else {
        show.writer.post_call(Server.scenes.remove(tea, Seen.of(show.tea()), answers))
      })

      (has_opened, is_deleted) = (replies[0].status() < 300, replies[1].status() < 300)
      expect has_opened != is_deleted
      expect show.who_knows(show.alive).join(", ") == if is_deleted { "Femi" } else { "" }
    })
  })
}

test "nothing is kept until every question has an answer, and an actor can give none" {
  play(() => {
    show = new_show()
    (tea, confession) = read_harmless_yes(show)
    show.rewrite(confession, written => written.lines[1].secrets.push(show.will))
    asking = Server.questions.before_deleting(tea)
    var answers = show.answers(asking, :coincidence)
    expect show.femi.send(Server.scenes.remove(tea, Seen.of(show.tea()), answers)) fails e
      and e.kind is :forbidden

    _ = answers.swap_remove(answers.keys()[1])
    expect show.writer.send(Server.scenes.remove(tea, Seen.of(show.tea()), answers)) fails e
      and e.code == "unanswered"
    expect show.writer.send(asking).map(topic => topic.secret_title)
      == ["Chief is alive", "The will is forged"]
  })
}
