// Telling actors and crew who else is in a scene.
import calls { Edit }
import test_tabs { BrowserTab, css }
import server/scenarios { TestClient, becomes_true, wait }
import ../share/parts
import ../share/script { Line, Script }
import ./casting
import ./main { play }
import ./scenes
import ./show { Show, clearing, give_part, line, march, read_scene, show_with_director }
import ./sides

with scenarios

// Nothing in this is tagged.
fn sitting_down(show: Show, day: Int = 3) -> Script {
  Script {
    ..show.parlour(day: day),
    lines: [
      line(1, none, "Rain on the zinc roof."),
      line(2, show.tunde, "I will wait outside."),
      line(3, show.mama, "Sit down, both of you."),
      line(4, show.tunde, "Yes, Mama."),
      line(5, show.ada, "What is it?"),
    ],
  }
}

fn uncast(show: Show, name: parts.CharacterName) -> Text {
  show.writer.send(Server.casting.add(name, none))
}

// Who they're told is in the scene, which has to be the same in their list.
fn named(person: TestClient, id: Str) -> List<Text> {
  others = copy person.send(Server.sides.one(id)).booking.others
  for booking in person.send(Server.sides.mine()) {
    if booking.id == id { expect booking.others == others }
  }

  others
}

test "speakers are named as they first speak, and then the silent as they were added" {
  play(() => {
    (show, kemi, _) = show_with_director()
    (driver, nurse) = (uncast(show, "Driver"), uncast(show, "Nurse"))
    id = show.write(sitting_down(show))
    expect named(kemi, id) == ["Tunde", "Mama", "Ada"] and named(show.femi, id) == ["Mama", "Ada"]
    _ = read_scene(show.bisi, id)

    show.rewrite(id, written => { written.silent = [copy nurse, copy driver] })
    expect named(show.bisi, id) == ["Tunde", "Mama", "Nurse", "Driver"]
    expect show.bisi.send(Server.sides.mine())[0].progress is :opened

    show.rewrite(id, written => written.lines.insert(0, line(6, driver, "The car is ready.")))
    expect named(show.bisi, id) == ["Driver", "Tunde", "Mama", "Nurse"]

    give_part(show.writer, "Nurse", show.bisi_id)
    show.rewrite(id, written => written.lines.retain(it => it.speaker != show.mama))
    expect named(show.bisi, id) == ["Driver", "Tunde"]
  })
}

test "nobody is named before the scene is open to the reader, or after it has closed" {
  play(() => {
    (show, kemi, _) = show_with_director()
    id = show.write(sitting_down(show, day: 7))
    expect named(kemi, id) == ["Tunde", "Mama", "Ada"] and named(show.bisi, id).is_empty()
    wait(24h * 3)
    expect named(show.bisi, id) == ["Tunde", "Mama"]
    _ = (read_scene(show.bisi, id), read_scene(kemi, id))
    if each(true, false) {
      wait(24h * 5)
    } else {
      show.rewrite(id, written => { written.shoots_on = march(20) })
    }

    expect named(show.bisi, id).is_empty() and named(kemi, id).is_empty()
  })
}

test "someone who only speaks behind masks isn't named, until the reader opens one of those lines" {
  play(() => {
    (show, kemi, kemi_id) = show_with_director()
    id = show.write(show.parlour())
    expect named(show.femi, id) == ["Ada"] and named(kemi, id) == ["Tunde", "Ada"]
    _ = (read_scene(show.femi, id), read_scene(show.bisi, id))
    expect named(show.femi, id) == ["Ada"]
    expect named(show.bisi, id) == ["Tunde", "Mama"]  // One of Mama's lines is her cue.

    show.writer.send(clearing(kemi_id, show.will))
    expect named(kemi, id) == ["Tunde", "Ada"] and show.who_knows(show.will).is_empty()
    _ = read_scene(kemi, id)
    expect named(kemi, id) == ["Tunde", "Mama", "Ada"]
    show.writer.send(clearing(kemi_id, show.will, is_cleared: false))
    expect named(kemi, id) == ["Tunde", "Ada"]
  })
}

test "a masked line doesn't move its speaker up the order, and hides the silent" {
  play(() => {
    (show, kemi, _) = show_with_director()
    (driver, nurse) = (uncast(show, "Driver"), uncast(show, "Nurse"))
    var written = Script { ..sitting_down(show), silent: [nurse, copy driver] }
    written.lines[0] = line(1, each(copy show.ada, copy driver), "He is alive.", show.alive)
    id = show.write(written)
    _ = read_scene(kemi, id)
    expect named(kemi, id) == ["Tunde", "Mama", "Ada"]
  })
}

// ## On the page

fn with_lines(tab: BrowserTab) -> List<Text> { tab.texts(css(".others")) }

// Whether the line comes to say this without a reload.
fn comes_to_say(tab: BrowserTab, text: Str) -> Bool {
  becomes_true(10s, () => with_lines(tab) == [text])
}

test "the card and the page say who is in the scene, which isn't an opening" with test_tabs {
  play(() => {
    (show, kemi, _) = show_with_director()
    id = show.write(sitting_down(show))
    for before, (person, text) in [
      (kemi, "With Tunde, Mama, and Ada"),
      (copy show.bisi, "With Tunde and Mama"),
      (copy show.femi, "With Mama and Ada"),
    ] {
      tab = person.open_tab("/")
      expect with_lines(tab) == [text]
      tab.visit("/sides/{id}")
      expect tab.texts(css("hgroup .others")) == [text]
      expect show.writer.send(Server.scenes.openings(id)).size == before
      tab.click("Open the pages")
      expect with_lines(tab) == [text]
      expect show.writer.send(Server.scenes.openings(id)).size == before + 1
    }
  })
}

test "the card follows the order that a writer adds the silent, with nothing to open again"
    with test_tabs {
  play(() => {
    (show, _, _) = show_with_director()
    (driver, _) = (uncast(show, "Driver"), uncast(show, "Nurse"))
    id = show.write(sitting_down(show))
    _ = read_scene(show.bisi, id)
    (tab, editor) = (show.bisi.open_tab("/"), show.writer.open_tab("/scenes/{id}/edit"))
    for name in ["Nurse", "Driver"] {
      editor.type("Also in the scene, without lines", name)
      editor.click(css("[role=option]", text: name))
    }

    editor.click("Save scene")
    expect comes_to_say(tab, "With Tunde, Mama, Nurse, and Driver") and tab.is_visible("Read again")
    show.rewrite(id, written => written.lines.insert(0, line(6, driver, "The car is ready.")))
    expect comes_to_say(tab, "With Driver, Tunde, Mama, and Nurse")
  })
}

test "the line comes when the scene opens to the reader, and goes when it closes" with test_tabs {
  play(() => {
    (show, kemi, _) = show_with_director()
    id = show.write(sitting_down(show, day: 7))
    (hers, crews) = (show.bisi.open_tab("/"), kemi.open_tab("/"))
    expect with_lines(crews) == ["With Tunde, Mama, and Ada"]
    expect hers.texts(css("[aria-label='Coming up'] h3")) == ["Ep 12 · Sc 1"]
    hers.visit("/sides/{id}")
    expect not hers.received_text().contains("Tunde") and not hers.received_text().contains("Mama")
    for tab in [hers, crews] { tab.close() }

    wait(24h * 3)
    on_the_fourth = show.bisi.open_tab("/")
    expect with_lines(on_the_fourth) == ["With Tunde and Mama"]
    on_the_fourth.close()

    wait(24h * 5)
    for person in [copy show.bisi, kemi] {
      tab = person.open_tab("/sides/{id}")
      expect tab.is_visible("That's a wrap") and with_lines(tab).is_empty()
    }
  })
}

test "the line follows a renaming and a recasting at once" with test_tabs {
  play(() => {
    (show, _, _) = show_with_director()
    _ = read_scene(show.bisi, show.write(sitting_down(show)))
    tab = show.bisi.open_tab("/")
    _ = show.writer.send(Server.casting.rename(show.mama, Edit.of("Mama", "Mama Ngozi")))
    expect comes_to_say(tab, "With Tunde and Mama Ngozi") and tab.is_visible("Read again")
    give_part(show.writer, "Tunde", show.bisi_id)
    expect comes_to_say(tab, "With Mama Ngozi") and show.femi.send(Server.sides.mine()).is_empty()
  })
}

test "with nobody to name, there's no line" with test_tabs {
  play(() => {
    (show, kemi, _) = show_with_director()
    rain = line(1, none, "Rain on the zinc roof.")
    lines: List<Line> = [copy rain, line(2, show.ada, "Is anyone there?")]
    alone = show.write(Script { ..show.parlour(number: 2), lines })
    _ = show.write(Script { ..show.parlour(number: 3), lines: [rain] })
    (hers, crews) = (show.bisi.open_tab("/"), kemi.open_tab("/"))
    expect hers.count(css(".bookings li")) == 1 and hers.count(css(".others")) == 0
    expect crews.count(css(".bookings li")) == 2 and crews.count(css(".others")) == 1
    expect crews.texts(css("li:first-child .others")) == ["With Ada"]
    for tab in [hers, crews] { tab.visit("/sides/{alone}") }
    expect hers.is_visible("Your pages are ready") and hers.count(css(".others")) == 0
    expect with_lines(crews) == ["With Ada"]
  })
}

test "a long list of long names wraps, and leaves the button on the card" with test_tabs {
  play(() => {
    (show, kemi, _) = show_with_director()
    (letters, width) = each((20, 360), (40, 360), (40, 600))
    names = List.filled_by(12, at => "{"ABCDEFGHIJKL"[at..at + 1]}{"m".repeat(letters - 1)}")
    silent = names.map(name => uncast(show, parts.CharacterName.of(name) else panic("it fits")))
    _ = show.write(Script { ..sitting_down(show), silent })
    tab = kemi.open_tab("/")
    tab.resize(width, 800)
    text = "With Tunde, Mama, Ada, {names[..11].join(", ")}, and {names[11]}"
    (card, button) = (tab.bounding_box(css(".card")), tab.bounding_box("Open Ep 12 · Sc 1"))
    expect with_lines(tab) == [text] and not tab.overflows_horizontally(css("html, .card, .others"))
    expect card.x <= button.x and button.x + button.width <= card.x + card.width
    expect button.y + button.height <= card.y + card.height
    expect not button.overlaps(tab.bounding_box(css(".others")))
    tab.click("Open Ep 12 · Sc 1")
    expect with_lines(tab) == [text] and not tab.overflows_horizontally(css("html, .others"))
  })
}

// ## Tagged lines that are held back

// What their card says, which their page has to say too.
fn told(person: TestClient, id: Str) -> Text {
  tab = person.open_tab("/")
  on_card = with_lines(tab)
  tab.visit("/sides/{id}")
  expect with_lines(tab) == on_card
  tab.close()
  on_card.join(" | ")
}

fn is_sent(person: TestClient, id: Str, name: Str) -> Bool {
  tab = person.open_tab("/")
  on_card = tab.received_text()
  tab.visit("/sides/{id}")
  on_card.contains(name) or tab.received_text().contains(name)
}

const maybe_more: Text = "There may be others."

test "someone who is only in a tagged direction isn't named until the reader has opened it"
    with test_tabs {
  play(() => {
    (show, kemi, kemi_id) = show_with_director()
    lines: List<Line> = [
      line(1, show.ada, "Who is there?"),
      line(2, none, "Chief steps out of the shadows.", show.alive),
    ]
    id = show.write(Script { ..show.parlour(), silent: [uncast(show, "Chief")], lines })
    at_first = "With Ada | {maybe_more}"
    for _ in 0..2 {
      expect told(show.bisi, id) == maybe_more and told(kemi, id) == at_first
      expect not is_sent(show.bisi, id, "Chief") and not is_sent(kemi, id, "Chief")
      _ = (read_scene(show.bisi, id), read_scene(kemi, id))
    }

    show.writer.send(clearing(kemi_id, show.alive))
    expect told(kemi, id) == at_first and show.who_knows(show.alive).is_empty()
    _ = read_scene(kemi, id)
    expect told(kemi, id) == "With Ada and Chief" and show.who_knows(show.alive) == ["Kemi"]
    show.writer.send(clearing(kemi_id, show.alive, is_cleared: false))
    expect told(kemi, id) == at_first
  })
}

test "a tagged cue names its speaker once it's opened, and the silent wait for every tagged line"
    with test_tabs {
  play(() => {
    (show, _, _) = show_with_director()
    id = show.write(Script { ..show.parlour(), silent: [uncast(show, "Nurse")] })
    expect told(show.bisi, id) == "With Tunde | {maybe_more}"
    expect told(show.uche, id) == "With Tunde and Ada | {maybe_more}"
    _ = (read_scene(show.bisi, id), read_scene(show.uche, id))
    expect told(show.bisi, id) == "With Tunde and Mama | {maybe_more}"
    expect told(show.uche, id) == "With Tunde, Ada, and Nurse"

    show.rewrite(id, written => { written.lines[0].text = "Thunder." })
    expect told(show.uche, id) == "With Tunde and Ada | {maybe_more}"
    show.rewrite(id, written => {
      for edit untagged in written.lines { untagged.secrets.clear() }
    })

    expect told(show.femi, id) == "With Mama, Ada, and Nurse"
  })
}
