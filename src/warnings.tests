// A list can't be undone, so a writer is told or asked before they put anyone on one.
import test_tabs { BrowserTab, css }
import server/scenarios { wait }
import ../share/script { Line, Script }
import ./editor_steps { tag }
import ./main { play }
import ./show { Show, line, new_show, read_harmless_yes, read_scene }

with scenarios

test "a writer who rewords a harmless line is shown both lines, and has to answer" with test_tabs {
  play(() => {
    show = new_show()
    (tea, _) = read_harmless_yes(show)
    tab = show.writer.open_tab("/scenes/{tea}/edit")
    tab.type("Line 2", "Yes, please.")
    tab.click("Save scene")
    expect tab.texts(css(".topic :is(h3, p, small)")) == [
      "Tagged as “Chief is alive”",
      "Tunde: Yes!",
      "In Ep 12 · Sc 2",
      "Tunde: Yes.",
      "Cut from Ep 12 · Sc 1",
      "Read by Femi",
    ]

    tab.click("Same line")
    tab.click("Cancel")
    expect show.script_of(tea) == show.tea() and tab.value("Line 2") == "Yes, please."
    tab.click("Save scene")
    expect chosen(tab).is_empty() and tab.is_disabled("Answer and save")
    tab.click("Coincidence")
    tab.set_network(each(:ok, :lost_reply(1)))
    tab.click("Answer and save")
    wait(10s)
    expect tab.texts(css(".speech p")) == ["Tea?", "Yes, please."]
      and show.who_knows(show.alive).is_empty()
    expect show.who_will_learn(show.alive) == ["Femi, Ep 12 · Sc 2, own"]
  })
}

fn chosen(tab: BrowserTab) -> List<Text> { tab.texts(css(".question [aria-pressed=true]")) }

test "deleting a scene asks too, and the same line lists its reader" with test_tabs {
  play(() => {
    show = new_show()
    (tea, _) = read_harmless_yes(show)
    wait(24h)
    tab = show.writer.open_tab("/scenes/{tea}")
    tab.click("Delete scene")
    tab.click("Delete")
    expect tab.is_visible("Cut from Ep 12 · Sc 1") and show.script_of(tea) == show.tea()
    tab.click("Same line")
    tab.click("Answer and delete")
    expect tab.address() == "/"
    expect show.who_knows(show.alive, in_full: true) == ["Femi, 2027-03-01, a deleted scene, Yes."]
    expect show.who_will_learn(show.alive).is_empty()
  })
}

test "a writer is asked about whoever opens the scene as they type, or as they answer"
    with test_tabs {
  play(() => {
    show = new_show()
    (tea, _) = (show.write(show.tea()), show.write(show.confession()))
    tab = show.writer.open_tab("/scenes/{tea}/edit")
    tab.type("Line 2", "Yes, please.")
    _ = read_scene(show.femi, tea)
    tab.click("Save scene")
    expect tab.is_visible("Read by Femi") and tab.value("Line 2") == "Yes, please."
    expect show.script_of(tea) == show.tea() and show.who_knows(show.alive).is_empty()

    tab.click("Same line")
    _ = read_scene(show.uche, tea)
    tab.click("Answer and save")
    expect tab.is_visible("Read by Femi and Uche") and chosen(tab).is_empty()
    expect show.script_of(tea) == show.tea() and show.who_knows(show.alive).is_empty()
  })
}

test "typing outlasts the questions and a reload, and an answer doesn't undo another's save"
    with test_tabs {
  play(() => {
    show = new_show()
    (tea, _) = read_harmless_yes(show)
    tab = show.writer.open_tab("/scenes/{tea}/edit")
    tab.type("Line 2", "Yes, please.")
    tab.click("Save scene")
    wait(2s)
    tab.reload()
    tab.click("Save scene")
    tab.click("Coincidence")
    show.rewrite(tea, written => { written.lines[0].text = "Coffee?" })
    wait(5s)
    tab.click("Answer and save")
    expect tab.address() == "/scenes/{tea}/edit"  // The first press is stopped, to show the change.
    tab.click("Save scene")
    expect tab.texts(css(".speech p")) == ["Coffee?", "Yes, please."]
      and show.who_knows(show.alive).is_empty()
  })
}

test "one press answers all the questions, or all about the same words" with test_tabs {
  play(() => {
    show = new_show()
    (tea, confession) = read_harmless_yes(show)
    show.rewrite(confession, written => written.lines.push(line(3, none, "Tea!", show.will)))
    show.rewrite(tea, written => written.lines.push(line(3, show.tunde, "Yes…")))
    _ = read_scene(show.femi, tea)
    tab = show.writer.open_tab("/scenes/{tea}")
    tab.click("Delete scene")
    tab.click("Delete")
    tab.click("Same line for these 2")
    expect tab.is_visible("1 question left") and tab.is_disabled("Answer and delete")
    tab.click("Same line for all 3")
    tab.click("Coincidence for these 2")
    expect chosen(tab) == ["Same line", "Coincidence", "Coincidence"]
    tab.click("Answer and delete")
    expect show.who_knows(show.will) == ["Femi"] and show.who_knows(show.alive).is_empty()
  })
}

// With so few words, they often meet.
table Phrase | text: Str {
  yes        | "Yes."
  tidied_yes | "yes!"
  no         | "No."
}

data Drawn { phrase: Phrase, is_tagged: Bool }

type Revision = keep | reword(Phrase) | toggle_tag | delete

// The part has no lines, so its actor reads just those that have no tag.
fn write_drawn(show: Show, number: script.Number, drawn: [Drawn], part: Text) -> Text {
  lines = List.filled_by(drawn.size, at => {
    words = script.Words.of(drawn[at].phrase.text) else panic("that's short enough")
    line(at, none, words, if drawn[at].is_tagged { show.alive } else { none })
  })

  show.write(Script { ..show.parlour(number: number), lines, silent: [part] })
}

// Femi has read this scene, and Bisi another, which may since have been deleted. With no revisions,
// this one is deleted.
test "a writer is warned of or asked about just those whom their change then lists" (
  here: [Drawn; 3],
  elsewhere: [Drawn; 2],
  is_other_deleted: Bool,
  revisions: [Revision; 2]?,
) with test_tabs {
  set_time_limit(5m)
  play(() => {
    show = new_show()
    (id, other_id) =
      (write_drawn(show, 1, here, show.tunde), write_drawn(show, 2, elsewhere, show.ada))
    _ = (read_scene(show.femi, id), read_scene(show.bisi, other_id))
    if is_other_deleted { show.delete(other_id, saying: :same_line) }

    knew = show.who_knows(show.alive)
    tab = show.writer.open_tab("/scenes/{id}")
    tab.click(if revisions is none { "Delete scene" } else { "Edit scene" })
    if revisions is some(each_line) {
      for at, revision in reverse each_line { revise(tab, at + 1, revision) }
    }

    var warnings = tab.texts(css(".alert.warning, dialog")).join(" ")
    tab.click(if revisions is none { "Delete" } else { "Save scene" })
    if tab.count(css(".question")) > 0 {
      warnings += tab.texts(css(".question")).join(" ")
      count = tab.count(css(".question"))
      scope = if tab.count(css(".topic")) > 1 { "all" } else { "these" }
      tab.click(if count > 1 { "Same line for {scope} {count}" } else { "Same line" })
      tab.click(css(".questions .primary"))
    }

    for name in ["Bisi", "Femi"] {
      expect warnings.contains(name)
        == (show.who_knows(show.alive).has(name) and not knew.has(name))
    }
  })
}

fn revise(tab: BrowserTab, number: Int, revision: Revision) {
  match revision {
    :keep => {}
    :reword(phrase) => tab.type("Line {number}", phrase.text)
    :toggle_tag => tag(tab, number, "Chief is alive")
    :delete => tab.click("Delete line {number}")
  }
}
