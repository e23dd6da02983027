// A list can't be undone, so a writer is told before they put anyone on one.
import calls { Seen }
import test_tabs { BrowserTab, css, role }
import server/scenarios
import ../share/script { Line, Script }
import ./main { play }
import ./scenes
import ./show { Show, line, new_show }
import ./sides { read_scene }

with scenarios

test "a writer who cuts a line that's tagged in another scene is told whom that lists"
    with test_tabs {
  play(() => {
    show = new_show()
    id = show.write(Script {
      ..show.parlour(),
      lines: [line(1, show.mama, "Tea?"), line(2, show.tunde, "Yes.")],
    })

    _ = read_scene(show.femi, id)
    _ = show.write(Script {
      ..show.parlour(number: 2, day: 20),
      lines: [line(1, show.mama, "Yes!", show.alive)],
    })

    warning = "“Yes.” is tagged in another scene, so cutting it here puts Femi on the list of “Chief is alive” for good."
    tab = show.writer.open_tab("/scenes/{id}/edit")
    tab.type("Line 2", "Yes…")
    expect tab.count(css(".alert.warning")) == 0
    tab.type("Line 2", "Yes, please.")
    expect tab.texts(css(".alert.warning")) == [warning]

    tab.visit("/scenes/{id}")
    tab.click("Delete scene")
    expect tab.has_text(css("dialog"), warning)
  })
}

// With so few words, they often meet.
table Phrase | text: Str {
  yes        | "Yes."
  tidied_yes | "yes!"
  no         | "No."
}

data Drawn { phrase: Phrase, is_tagged: Bool }

type Revision = keep | reword(Phrase) | toggle_tag | delete

// The part has no lines, so its actor reads just those that have no tag.
fn write_drawn(show: Show, number: script.Number, drawn: [Drawn], part: Text) -> Text {
  lines = List.filled_by(drawn.size, at => {
    words = script.Words.of(drawn[at].phrase.text) else panic("that's short enough")
    line(at, none, words, if drawn[at].is_tagged { show.alive } else { none })
  })

  show.write(Script { ..show.parlour(number: number), lines, silent: [part] })
}

// Femi has read this scene, and Bisi another, which may since have been deleted. With no revisions,
// this one is deleted.
test "a writer is warned of just those whom their change then lists" (
  here: [Drawn; 3],
  elsewhere: [Drawn; 2],
  is_other_deleted: Bool,
  revisions: [Revision; 2]?,
) with test_tabs {
  set_time_limit(5m)
  play(() => {
    show = new_show()
    (id, other_id) =
      (write_drawn(show, 1, here, show.tunde), write_drawn(show, 2, elsewhere, show.ada))
    _ = (read_scene(show.femi, id), read_scene(show.bisi, other_id))
    if is_other_deleted {
      show.writer.send(Server.scenes.remove(other_id, Seen.of(show.script_of(other_id))))
    }

    knew = show.who_knows(show.alive)
    tab = show.writer.open_tab("/scenes/{id}")
    tab.click(if revisions is none { "Delete scene" } else { "Edit scene" })
    if revisions is some(each_line) {
      for at, revision in reverse each_line { revise(tab, at + 1, revision) }
    }

    warnings = tab.texts(css(".alert.warning, dialog")).join(" ")
    tab.click(if revisions is none { "Delete" } else { "Save scene" })
    for name in ["Bisi", "Femi"] {
      expect warnings.contains(name)
        == (show.who_knows(show.alive).has(name) and not knew.has(name))
    }
  })
}

fn revise(tab: BrowserTab, number: Int, revision: Revision) {
  match revision {
    :keep => {}
    :reword(phrase) => tab.type("Line {number}", phrase.text)
    :toggle_tag => {
      tab.click("Tag line {number}")
      tab.click(role(:menuitemcheckbox, "Chief is alive"))
    }
    :delete => tab.click("Delete line {number}")
  }
}
