// The scene editor.
import test_tabs { BrowserTab, css }
import server/scenarios { becomes_true, wait }
import ./casting
import ./editor_steps { start_scene, tag, write_line }
import ./main { play }
import ./people { invited }
import ./show { new_show, read_scene }
import ./sides

with scenarios

test "a writer writes and tags a scene, and sees who'll learn what before saving" with test_tabs {
  play(() => {
    show = new_show()
    _ = show.write(show.parlour(number: 7, day: 20))
    tab = show.writer.open_tab("/write")
    expect tab.value("Episode") == "12" and tab.value("Scene") == "8"
    start_scene(tab, "2027-03-02")
    write_line(tab, 1, show.mama, "He lives.")
    write_line(tab, 2, show.ada, "Who?")
    tag(tab, 1, "Chief is alive")
    tab.type("Also in the scene, without lines", "tun")
    tab.click(css("[role=option]", text: "Tunde"))
    expect tab.texts(css(".lessons li")) == [
      "Learns “Chief is alive” from their own line",
      "Learns “Chief is alive” from their cue",
      "Gets no secrets",
    ]
    expect tab.is_visible("Its cast can open it as soon as you save.")

    tab.press_in("Line 2", "enter")
    expect tab.is_focused("Line 3") and tab.value("Speaker of line 3") == show.mama
    tab.type("Line 3", "Hush.")
    tab.click("Save scene")
    expect tab.texts(css("h1")) == ["Ep 12 · Sc 8"]
    expect read_scene(show.femi, tab.address().replace("/scenes/", "")) == ["#", "Who?", "Hush."]
  })
}

test "the editor says when the cast can open a scene" with test_tabs {
  play(() => {
    tab = new_show().writer.open_tab("/write")
    expect tab.is_visible("Its cast can open it 3 days before it's shot, and crew 7.")
    tab.type("Shooting date", "2027-02-20")
    expect tab.is_visible("That date has passed, so its cast can't open it.")
    tab.type("Shooting date", "2027-03-20")
    expect tab.is_visible("Its cast can open it from Wed 17 Mar.")
    tab.click("Keep as a draft")
    expect tab.is_visible("No actor can see it while it's a draft.")
  })
}

test "a mistake is explained, and the scene survives that and a reload" with test_tabs {
  play(() => {
    show = new_show()
    _ = show.write(show.parlour())
    tab = show.writer.open_tab("/write")
    start_scene(tab, "2027-03-09")
    write_line(tab, 1, show.mama, "He lives.")
    tag(tab, 1, "Chief is alive")
    tab.type("Scene", "1")
    tab.click("Save scene")
    expect tab.is_visible("Ep 12 · Sc 1 already exists. Choose another number.")
    wait(2s)
    tab.reload()
    expect tab.value("Line 1") == "He lives." and tab.count(css(".has-tag")) == 1
  })
}

test "Enter doesn't give out a half-written scene, and Discard asks first" with test_tabs {
  play(() => {
    show = new_show()
    tab = show.writer.open_tab("/write")
    start_scene(tab, "2027-03-02")
    write_line(tab, 1, show.ada, "He lives.")
    tab.press_in("Heading", "enter")
    tab.press_in("Heading", "shift+enter")  // as after typing it in capitals
    expect show.bisi.send(Server.sides.mine()).is_empty()
    tab.click("Discard")
    tab.click("Keep writing")
    expect tab.value("Line 1") == "He lives."
    tab.click("Discard")
    tab.click("Throw it away")
    tab.click("New scene")
    expect tab.count(css("textarea")) == 0
  })
}

test "“Discard changes” asks first, unless nothing has been typed" with test_tabs {
  play(() => {
    show = new_show()
    id = show.write(show.parlour())
    tab = show.writer.open_tab("/scenes/{id}/edit")
    tab.type("Line 2", "I will go home.")
    tab.click("Discard changes")
    expect tab.is_visible("Throw away what you've written?")
    tab.click("Keep writing")
    expect tab.value("Line 2") == "I will go home."
    tab.click("Discard changes")
    tab.click("Throw it away")
    expect tab.address() == "/scenes/{id}"

    tab.click("Edit scene")
    expect tab.value("Line 2") == "I will wait outside."
    tab.click("Discard changes")
    expect tab.address() == "/scenes/{id}"
  })
}

// This goes through the form with Tab, so it also tries any field that's added later.
test "Enter saves the scene from no field, whichever key is held" with test_tabs {
  play(() => {
    show = new_show()
    tab = show.writer.open_tab("/write")
    start_scene(tab, "2027-03-02")
    write_line(tab, 1, show.ada, "He lives.")
    tab.focus("Episode")
    var tried = Set<Text>()
    while not tab.is_focused("Save scene") {
      if tab.count(css("input:focus, select:focus")) > 0 {
        _ = tried.add(tab.name_of(css(":focus")))
        for held in ["", "shift+", "ctrl+", "alt+", "meta+"] { tab.press("{held}enter") }
        expect show.bisi.send(Server.sides.mine()).is_empty()
      }

      tab.press("tab")
    }

    expect tried.size == tab.count(css("#editor input, #editor select"))
  })
}

test "moving or deleting a line changes whose cue it is" with test_tabs {
  play(() => {
    show = new_show()
    id = show.write(show.parlour())
    tab = show.writer.open_tab("/scenes/{id}/edit")
    tab.press_in(css(".lines li:nth-child(3) > button"), "space")
    tab.press("arrowdown")
    tab.press("space")
    expect tab.texts(css(".reader:nth-of-type(3) li"))
      == ["Learns “The will is forged” from their cue"]
    tab.click("Delete line 1")
    tab.click("Save scene")
    expect read_scene(show.bisi, id)
      == ["I will wait outside.", "#", "I signed that will myself.", "Then who did we bury?"]
  })
}

test "a writer who tags a line is told who has already read it" with test_tabs {
  play(() => {
    show = new_show()
    id = show.write(show.parlour())
    _ = (read_scene(show.femi, id), read_scene(show.uche, id))
    tab = show.writer.open_tab("/scenes/{id}/edit")
    expect tab.count(css(".lines .alert")) == 0
    tag(tab, 5, "Chief is alive")
    tab.type("Line 5", "Papa is alive?")
    expect tab.has_text(css(".lines .alert"), "Read in other words by Femi,")
    tab.type("Line 5", "Then WHO did we bury? ")
    expect tab.texts(css(".lines .alert"))
      == ["Already read by Femi. Saving puts them on the list for good."]
    tab.click("Save scene")
    expect show.who_knows(show.alive).sorted() == ["Femi", "Uche"]
  })
}

test "a writer who tags a line that was reworded earlier is shown the words to put back"
    with test_tabs {
  play(() => {
    show = new_show()
    id = show.write(show.parlour())
    _ = read_scene(show.femi, id)
    show.rewrite(id, written => { written.lines[4].text = "Then whom did we bury?" })
    tab = show.writer.open_tab("/scenes/{id}/edit")
    tag(tab, 5, "Chief is alive")
    (_, quoted) = tab.texts(css(".lines .alert"))[0].cut_text("They were: ")
    expect quoted == "“Then who did we bury?”"
    tab.type("Line 5", quoted else "")
    tab.click("Save scene")
    expect show.who_knows(show.alive) == ["Femi"]
  })
}

test "a writer who enters a cut line again is asked about those who read it" with test_tabs {
  play(() => {
    show = new_show()
    id = show.write(show.parlour())
    _ = read_scene(show.femi, id)
    tab = show.writer.open_tab("/scenes/{id}/edit")
    write_line(tab, 6, show.mama, "Then who did we bury?")
    tag(tab, 6, "Chief is alive")
    tab.click("Delete line 5")
    tab.click("Save scene")
    expect tab.is_visible("Read by Femi")
    tab.click("Same line")
    tab.click("Answer and save")
    expect show.who_knows(show.alive) == ["Femi"]

    tab.visit("/write")
    start_scene(tab, "2027-03-20")
    write_line(tab, 1, show.mama, "Then… who did we bury?")
    tag(tab, 1, "Chief is alive")  // He's on that list already.
    tag(tab, 1, "The will is forged")
    tab.click("Save scene")
    expect tab.texts(css(".topic h3")) == ["Tagged as “The will is forged”"]
    tab.click("Same line")
    tab.click("Answer and save")
    expect tab.texts(css("h1")) == ["Ep 12 · Sc 2"] and show.who_knows(show.will) == ["Femi"]
  })
}

test "one writer's save doesn't undo the tag that another has just added" with test_tabs {
  play(() => {
    (show, (ngozi, _)) = (new_show(), invited("Ngozi", :writer))
    id = show.write(show.parlour())
    tab = ngozi.open_tab("/scenes/{id}/edit")
    tab.type("Line 2", "I will wait in the car.")
    show.rewrite(id, written => { written.lines[4].secrets = [show.alive] })
    expect becomes_true(10s, () => tab.count(css(".has-tag")) == 3)
    tab.click("Save scene")
    expect tab.address() == "/scenes/{id}/edit"  // The first press is stopped, to show the change.
    tab.click("Save scene")
    saved = show.script_of(id)
    expect saved.lines[1].text == "I will wait in the car."
      and saved.lines[4].secrets == [show.alive]
  })
}

test "a character and a secret can be added without leaving the scene" with test_tabs {
  play(() => {
    tab = new_show().writer.open_tab("/write")
    write_line(tab, 1, "", "Thunder.")
    tab.click("New character")
    tab.type("Character's name", "Pastor")
    tab.click("Add character")
    tab.click("New secret")
    tab.type("The secret", "Ada has a twin")
    tab.click("Add secret")
    tag(tab, 1, "Ada has a twin")
    expect tab.value("Line 1") == "Thunder." and tab.texts(css(".lines option")).has("Pastor")
  })
}

test "pasted text becomes lines with their speakers" with test_tabs {
  play(() => {
    show = new_show()
    tab = show.writer.open_tab("/write")
    start_scene(tab, "2027-03-02")
    tab.click("Paste lines")
    tab.type("Pasted text", "Thunder.\nMAMA: He lives.\nADA\nWho?")
    expect tab.is_visible("2 speeches and 1 direction")
    tab.click("Add to the scene")
    tab.click("Save scene")
    expect tab.texts(css(".speech b")) == ["Mama", "Ada"]
    expect tab.texts(css(".speech p")) == ["Thunder.", "He lives.", "Who?"]
  })
}

test "a curly apostrophe finds a character, in pasted text and among those without lines"
    with test_tabs {
  play(() => {
    show = new_show()
    wife = show.writer.send(Server.casting.add("Chief's Wife", none))
    tab = show.writer.open_tab("/write")
    tab.click("Paste lines")
    tab.type("Pasted text", "TUNDE\nWhere is he?\nCHIEF’S WIFE\nHe is alive.")
    tab.click("Add to the scene")
    expect tab.value("Line 1") == "Where is he?" and tab.value("Speaker of line 2") == wife
    tab.type("Also in the scene, without lines", "chief’s")
    expect tab.texts(css("[role=option]")) == ["Chief's Wife"]
  })
}
