// Writers are told of a line that lacks a tag which the same words have on another.
import test_tabs { BrowserTab, css }
import server/scenarios { wait }
import ./editor_steps { start_scene, tag, write_line }
import ./main { play }
import ./secrets
import ./show { line, new_show, read_scene, read_untagged }

with scenarios

// What's beside each of the editor's lines, once the typing has paused.
fn notes(tab: BrowserTab) -> List<Text> {
  wait(1s)
  List.filled_by(tab.count(css(".line-fields")), at => {
    tab.texts(css(".lines li:nth-child({at + 1}) .missing-tags")).join("")
  })
}

const alive_note: Text = "Another line with these words is tagged “Chief is alive”."

test "an untagged copy is pointed out until its scene closes, but isn't masked and lists nobody"
    with test_tabs {
  play(() => {
    show = new_show()
    (tea, _) = (show.write(show.tea()), show.write(show.confession()))
    tab = show.writer.open_tab("/scenes/{tea}/edit")
    expect notes(tab) == ["", alive_note]
    tab.visit("/secrets/{show.alive}")
    expect tab.texts(css(".copies :is(.quoted, small)"))
      == ["Tunde: Yes.", "Ep 12 · Sc 1 · Wed 3 Mar"]
    tab.click(css(".copies a"))
    expect tab.address() == "/scenes/{tea}"
    tab.close()

    expect read_scene(show.femi, tea) == ["Tea?", "Yes."]
    expect read_scene(show.uche, tea) == ["Tea?", "Yes."]
    expect show.who_knows(show.alive).is_empty()
    wait(24h * 4)
    expect show.writer.open_tab("/secrets/{show.alive}").texts(css(".quoted")) == ["Tunde: Yes!"]
  })
}

test "a line that's left alone is an untagged copy of its correction, and lists nobody" {
  play(() => {
    show = new_show()
    _ = (read_untagged(show, "Chiefs alive."), show.write(show.tagged_elsewhere("Chief's alive.")))
    expect show.writer.send(Server.secrets.untagged_copies(show.alive)).map(it => it.text)
      == ["Chiefs alive."]
    expect show.who_knows(show.alive).is_empty()
  })
}

test "the editor follows what's typed and tagged, and a copy doesn't stop the save" with test_tabs {
  play(() => {
    show = new_show()
    _ = show.write(show.confession())
    tab = show.writer.open_tab("/write")
    start_scene(tab, "2027-03-02")
    write_line(tab, 1, show.mama, "YES")
    write_line(tab, 2, show.ada, "No.")
    expect notes(tab) == [alive_note, ""]
    tab.type("Line 2", "Yes?")
    tag(tab, 1, "Chief is alive")
    tag(tab, 2, "The will is forged")
    will_note = "Another line with these words is tagged “The will is forged”."
    expect notes(tab) == [will_note, alive_note]

    // A line's own saved tag isn't another line's.
    tab.click("Save scene")
    tab.click("Edit scene")
    tab.click("Untag The will is forged from line 2")
    expect notes(tab) == ["", alive_note]
  })
}
