// Two writers change one scene at once.
import calls { Seen }
import test_tabs { BrowserTab, css }
import server/scenarios { wait }
import ../share/script { Script }
import ./editor_steps { tag }
import ./main { play }
import ./people { invited }
import ./secrets { Details }
import ./show { Show, line, new_show, read_scene }

with scenarios

// Tola has the parlour scene open in her editor.
data Desk { show: Show, id: Text, tab: BrowserTab }

fn new_desk() -> Desk {
  (show, (tola, _)) = (new_show(), invited("Tola", :writer))
  id = show.write(show.parlour())
  Desk { tab: tola.open_tab("/scenes/{id}/edit"), show, id }
}

// The other writer saves a change, and it reaches her editor, or she comes back to that.
fn Desk.meanwhile(self, is_away: Bool = false, change: fn(edit Script)) {
  wait(2s)
  if is_away { @tab.visit("/cast") }
  @show.rewrite(@id, change)
  if is_away { @tab.visit("/scenes/{@id}/edit") }
  wait(2s)
}

fn Desk.saved(self) -> Script { @show.script_of(@id) }

fn Desk.saves_nothing(self) -> Bool {
  before = @saved()
  for _ in 0..2 {
    if @tab.is_visible("Save scene") { @tab.click("Save scene") }
  }

  @saved() == before and @tab.is_visible("Save scene")
}

fn Desk.clashes(self) -> List<Text> { @tab.texts(css(".clash p")) }

fn Desk.shows_a_code(self) -> Bool {
  @tab.texts(css("main")).any(text => {
    [copy @show.ada, copy @show.mama, copy @show.alive, copy @show.will].any(
      id => text.contains(id)
    )
  })
}

const poison = "I forged it, and I poisoned him."

test "a clash names its line and what the other writer did, and waits for a choice" with test_tabs {
  play(() => {
    desk = new_desk()
    Desk { show, tab, .. } = desk
    tag(tab, 2, "The will is forged")
    tab.click("Delete line 5")
    desk.meanwhile(written => {
      written.lines[1].secrets = [show.alive]
      written.lines[4].text = "Who is in the grave?"
    })

    expect desk.saves_nothing() and not desk.shows_a_code()
    expect desk.clashes() == [
      "Line 2 has been tagged “Chief is alive”.",
      "Line 5, which you deleted, now reads “Who is in the grave?”.",
    ]

    expect tab.is_focused(css("#first-clash")) and tab.has_text(css(".save-bar"), "2 clashes")
    tab.click("Keep the tag")
    expect desk.saves_nothing()
    keeps_hers = each(true, false)
    tab.click(if keeps_hers { "Keep mine" } else { "Use theirs" })
    tab.click("Save scene")
    expect desk.saved().lines[1].secrets == [copy show.will, copy show.alive]
    expect desk.saved().lines.get(4)?.text == if keeps_hers { none } else { "Who is in the grave?" }
  })
}

test "rewording against untagging is a clash, whoever saves first, and even after a reload"
    with test_tabs {
  play(() => {
    desk = new_desk()
    Desk { show, id, tab } = desk
    told = if each(true, false) {
      tab.type("Line 3", poison)
      desk.meanwhile(written => written.lines[2].secrets.clear())
      "“The will is forged” was taken off line 3."
    } else {
      tab.click("Untag The will is forged from line 3")
      desk.meanwhile(written => { written.lines[2].text = poison })
      "Line 3, which you took “The will is forged” off, now reads “{poison}”."
    }

    expect desk.saves_nothing()
    if each(false, true) { tab.reload() }
    expect desk.saves_nothing()
    expect desk.clashes() == [told] and tab.value("Line 3") == poison
    keeps_tag = each(true, false)
    tab.click(if keeps_tag { "Keep the tag" } else { "Let it go" })
    tab.click("Save scene")
    expect desk.saved().lines[2].text == poison
    expect read_scene(show.femi, id)[2] == if keeps_tag { "#" } else { poison }
  })
}

// What one writer does to line 3, which is Mama's and is tagged "The will is forged".
data Redraft { rewords: Bool, untags: Bool, adds_a_tag: Bool, gives_away: Bool, deletes: Bool }

fn Redraft.alters(self) -> Bool { @rewords or @untags or @adds_a_tag or @gives_away }

// What Tola has to be told, from the ticket's words.
fn to_be_told(hers: Redraft, other: Redraft) -> List<Text> {
  if other.deletes {
    return if hers.alters() and not hers.deletes { ["has been deleted"] } else { [] }
  }

  retags = hers.deletes or hers.untags or hers.adds_a_tag
  loses_tag = other.untags and (hers.deletes or hers.rewords or (retags and not hers.untags))
  facts: List<(Bool, Text)> = [
    (other.gives_away and (hers.deletes or hers.gives_away), "Tunde"),
    (
      other.rewords and (hers.deletes or hers.rewords or (hers.untags and not other.untags)),
      "“Theirs.”",
    ),
    (other.adds_a_tag and retags, "“Chief is alive”"),
    (loses_tag, "“The will is forged”"),
  ]
  facts.filter(it => it.0).map(it => copy it.1)
}

// How the other writer's save reaches her.
type Arrival = at_once | after_a_reload | while_she_is_away | after_an_outage

test "whatever two writers do to a line, the second is told of each clash and chooses" (
  hers: Redraft,
  other: Redraft,
  arrival: Arrival,
  keeps: Bool,
) with test_tabs {
  set_time_limit(5m)
  play(() => {
    desk = new_desk()
    Desk { show, tab, .. } = desk
    _ = show.writer.send(Server.secrets.add(Details { title: "Ada has a twin", notes: "" }))
    wait(2s)
    desk.redraft(hers)
    if arrival is :after_an_outage { tab.set_network(:offline) }
    is_away = arrival is :while_she_is_away
    desk.meanwhile(is_away: is_away, written => apply(other, show, edit written))
    if arrival is :after_a_reload { tab.reload() }
    tab.set_network(:ok)
    if is_away and tab.value("Heading") != "INT. HALL - DAY" {
      // The form won't put typing back into a line that has changed, and lists it to be copied.
      expect tab.is_visible("INT. HALL - DAY") and not desk.shows_a_code()
      expect tab.is_visible("Hers.") == (hers.rewords and not hers.deletes)
    } else {
      desk.check_outcome(hers, other, keeps)
    }
  })
}

fn Desk.redraft(self, hers: Redraft) {
  @tab.type("Heading", "INT. HALL - DAY")
  if hers.rewords { @tab.type("Line 3", "Hers.") }
  if hers.untags { @tab.click("Untag The will is forged from line 3") }
  if hers.adds_a_tag { tag(@tab, 3, "Ada has a twin") }
  if hers.gives_away { @tab.type("Speaker of line 3", @show.ada) }
  if hers.deletes { @tab.click("Delete line 3") }
}

fn apply(other: Redraft, show: Show, edit written: Script) {
  if other.rewords { written.lines[2].text = "Theirs." }
  if other.untags { written.lines[2].secrets.clear() }
  if other.adds_a_tag { written.lines[2].secrets.push(show.alive) }
  if other.gives_away { written.lines[2].speaker = show.tunde }
  if other.deletes { _ = written.lines.remove(2) }
}

// She either keeps her own version and every tag, or takes the other's and lets the tags go.
fn Desk.check_outcome(self, hers: Redraft, other: Redraft, keeps: Bool) {
  facts = to_be_told(hers, other)
  if not facts.is_empty() {
    expect @saves_nothing() and not @shows_a_code()
    expect facts.all(fact => @clashes().any(it => it.contains(fact)))
    expect @clashes().all(it => it.lower_ascii().contains("line 3"))
  }

  for _ in 0..@clashes().size {
    if @clashes().is_empty() { break }
    @tab.click(css("#first-clash button:nth-of-type({if keeps { 1 } else { 2 }})"))
  }

  expect not @saves_nothing() and @saved().heading == "INT. HALL - DAY"
  is_gone = if facts.is_empty() {
    hers.deletes or other.deletes
  } else if keeps {
    hers.deletes
  } else {
    other.deletes
  }

  line = @saved().lines.first_where(it => it.id == 3)
  expect (line is none) == is_gone and @saved().lines.size == if is_gone { 4 } else { 5 }
  if hers.deletes or other.deletes { return }
  has_hers = hers.rewords and (keeps or not other.rewords)
  expect line?.text
    == if has_hers {
      "Hers."
    } else if other.rewords {
      "Theirs."
    } else {
      "I signed that will myself."
    }

  // The harm is that new words lose a tag which she wanted to keep.
  tags = line?.secrets else []
  if keeps {
    is_untagged = (hers.untags or other.untags)
      and not facts.has("“The will is forged”")
      and not (hers.untags and other.rewords and not other.untags)
    expect tags.has(@show.will) == not is_untagged and tags.has(@show.alive) == other.adds_a_tag
  }
}

test "a choice stands through the other writer's next save, and through a reload" with test_tabs {
  play(() => {
    desk = new_desk()
    Desk { show, tab, .. } = desk
    tab.type("Line 3", poison)
    tab.click("Delete line 5")
    tab.type("Line 1", "Hers.")
    desk.meanwhile(written => {
      written.lines[2].secrets.clear()
      written.lines[4].text = "Who is in the grave?"
      _ = written.lines.remove(0)
    })

    for choice in ["Keep the tag", "Keep mine", "Keep mine"] {
      tab.click(css("#first-clash button", text: choice))
    }

    (saves_again, reloads) = each((true, false), (false, true), (true, true))
    if saves_again {
      desk.meanwhile(written => { written.heading = "INT. HALL - DAY" })
    }

    wait(2s)
    if reloads { tab.reload() }
    expect desk.clashes().is_empty() and not desk.saves_nothing()
    expect desk.saved().lines.map(it => Text(it.text))
      == ["Hers.", "I will wait outside.", poison, "Your father is not dead."]
    expect desk.saved().lines[2].secrets == [show.will]
  })
}

test "a mistake is shown at its field, even while there's a clash" with test_tabs {
  set_time_limit(3m)
  play(() => {
    desk = new_desk()
    tag(desk.tab, 2, "The will is forged")
    desk.tab.type("Episode", "0")
    desk.tab.type("Line 1", "a".repeat(1_001))
    desk.meanwhile(written => { written.lines[1].secrets = [desk.show.alive] })
    expect desk.saves_nothing() and desk.tab.count(css(".field-error")) == 2
    expect desk.tab.is_visible("Enter a number from 1 to 9,999.")
    expect not desk.tab.screen().contains("Keep mine")
  })
}

test "a scene's details clash too, and either version can be kept" with test_tabs {
  play(() => {
    desk = new_desk()
    Desk { show, tab, .. } = desk
    for (label, text) in [("Episode", "13"), ("Scene", "2"), ("Heading", "HERS")] {
      tab.type(label, text)
    }

    tab.type("Shooting date", "2027-03-04")
    tab.type("Also in the scene, without lines", "tun")
    tab.click(css("[role=option]", text: "Tunde"))
    hers = Script { ..show.parlour(2, day: 4), episode: 13, heading: "HERS", silent: [show.tunde] }
    theirs = Script {
      ..show.parlour(3, day: 5),
      episode: 14,
      heading: "THEIRS",
      silent: [show.ada],
    }

    desk.meanwhile(written => { written = copy theirs })
    expect desk.saves_nothing()
    expect desk.clashes() == [
      "The episode is now 14.",
      "The scene's number is now 3.",
      "The heading is now “THEIRS”.",
      "The shooting date is now Fri 5 Mar.",
      "The scene now has Ada without lines.",
    ]

    (choice, kept) = each(("Keep mine", hers), ("Use theirs", theirs))
    for _ in 0..5 { tab.click(css("#first-clash button", text: choice)) }
    tab.click("Save scene")
    expect tab.texts(css("h1")) == [kept.label()] and desk.saved() == kept
  })
}

test "two moves clash, and a line that she has added stays below the one that it follows"
    with test_tabs {
  play(() => {
    desk = new_desk()
    tab = desk.tab
    tab.press_in(css(".lines li:nth-child(3) > button"), "space")
    tab.press("arrowdown")
    tab.press("space")
    tab.press_in("Line 1", "enter")
    tab.type("Line 2", "Thunder.")
    desk.meanwhile(written => written.lines.swap(0, 1))
    expect desk.saves_nothing() and desk.clashes() == ["Line 3 has been moved above line 1."]
    tab.click("Use theirs")
    tab.click("Save scene")
    expect desk.saved().lines.map(it => min(it.id, 9)) == [2, 1, 9, 3, 4, 5]
  })
}

test "a change that doesn't clash is brought in, and stops one press to say what it was"
    with test_tabs {
  play(() => {
    desk = new_desk()
    Desk { show, id, tab } = desk
    tab.click("Delete line 1")
    desk.meanwhile(
      is_away: each(false, true),
      written => written.lines.push(line(6, show.mama, "Hush.", show.alive)),
    )
    expect desk.clashes().is_empty()
    tab.click("Save scene")
    expect tab.texts(css(".news li")) == ["Line 5 is new, and reads “Hush.”."]
    tab.click("Save scene")
    expect desk.saved().lines.map(it => it.id) == [2, 3, 4, 5, 6]
    expect desk.saved().lines[4].secrets == [show.alive]

    // Nothing is left over, and a change from before she begins stops nothing.
    tab.visit("/scenes/{id}/edit")
    desk.meanwhile(written => written.lines[1].secrets.clear())
    tab.reload()
    expect not tab.screen().contains("You typed this earlier")
    desk.meanwhile(written => { written.lines[0].text = "Theirs." })
    tab.type("Line 1", "Hers.")
    tab.click("Save scene")
    expect desk.saved().lines[0].text == "Hers."
  })
}

test "a save that arrives after another's is refused, and then its clash is shown" with test_tabs {
  play(() => {
    desk = new_desk()
    Desk { show, id, tab } = desk
    tab.type("Line 3", poison)
    wait(2s)
    tab.set_network(:late_request(5s))
    tab.click("Save scene")
    show.rewrite(id, written => written.lines[2].secrets.clear())
    tab.set_network(:ok)
    wait(20s)
    expect desk.saves_nothing() and desk.saved().lines[2].text == "I signed that will myself."
    expect desk.clashes() == ["“The will is forged” was taken off line 3."]
  })
}

test "if the scene is deleted, her typing is listed with no code" with test_tabs {
  play(() => {
    desk = new_desk()
    desk.tab.type("Line 3", poison)
    wait(2s)
    desk.show.delete(desk.id)
    wait(2s)
    if each(false, true) { desk.tab.reload() }
    expect desk.tab.is_visible(poison) and not desk.shows_a_code()
  })
}

test "a save whose reply is lost isn't taken for another writer's" with test_tabs {
  play(() => {
    desk = new_desk()
    Desk { id, tab, .. } = desk
    tab.type("Line 3", poison)
    tab.click("Untag The will is forged from line 3")
    wait(2s)
    tab.set_network(:lost_reply(1))
    tab.click("Save scene")
    wait(20s)
    expect tab.address() == "/scenes/{id}" and desk.saved().lines[2].text == poison
    tab.click("Edit scene")
    expect desk.clashes().is_empty() and not tab.screen().contains("You typed this earlier")
  })
}

test "a double click only makes one choice" with test_tabs {
  play(() => {
    desk = new_desk()
    Desk { show, tab, .. } = desk
    tag(tab, 2, "The will is forged")
    twin = show.writer.send(Server.secrets.add(Details { title: "Ada has a twin", notes: "" }))
    desk.meanwhile(written => { written.lines[1].secrets = [copy show.alive, copy twin] })
    tab.double_click(css("#first-clash button", text: "Let it go"))
    expect desk.clashes() == ["Line 2 has been tagged “Ada has a twin”."]
  })
}

test "a line that she has deleted is one clash, whatever was done to it, and can be brought back"
    with test_tabs {
  play(() => {
    desk = new_desk()
    Desk { show, tab, .. } = desk
    tab.type("Line 2", "I will go home.")
    tab.click("Delete line 4")
    desk.meanwhile(written => {
      written.lines[3] = line(4, none, "Your father is not dead.")
      written.is_draft = true
    })

    tab.click("Save scene")
    expect desk.clashes() == [
      "Line 4, which you deleted, has been made a direction and has had “Chief is alive” taken off. It reads “Your father is not dead.”.",
    ]
    expect tab.texts(css(".news li")) == ["The scene is now a draft."]
    tab.click("Use theirs")
    tab.click("Save scene")
    var expected = Script { ..show.parlour(), is_draft: true }
    expected.lines[1].text = "I will go home."
    expected.lines[3] = line(4, none, "Your father is not dead.")
    expect desk.saved() == expected
  })
}

test "a line that she has reworded can be kept after the other writer deletes it" with test_tabs {
  play(() => {
    desk = new_desk()
    Desk { show, tab, .. } = desk
    tab.type("Line 2", "I will go home.")
    desk.meanwhile(written => { _ = written.lines.remove(1) })
    expect desk.clashes() == ["Line 2, “I will wait outside.”, has been deleted."]
    tab.click("Keep mine")
    tab.click("Save scene")
    expect desk.saved().lines.size == 5
    expect desk.saved().lines[1] == line(2, show.tunde, "I will go home.")
  })
}

test "a tag whose secret another writer deletes has to be removed before saving" with test_tabs {
  play(() => {
    Desk { show, id, tab } = new_desk()
    details = Details { title: "Ada has a twin", notes: "" }
    twin = show.writer.send(Server.secrets.add(details))
    wait(2s)
    tag(tab, 2, "Ada has a twin")
    show.writer.send(Server.secrets.remove(twin, Seen.of(details)))
    wait(2s)
    expect tab.texts(css(".lines li:nth-child(2) .note.secret")) == ["A deleted secret"]
    tab.click("Save scene")
    expect tab.is_visible("One of this scene's secrets has been deleted. Remove its tag.")
    tab.click("Untag A deleted secret from line 2")
    tab.click("Save scene")
    expect tab.address() == "/scenes/{id}"
  })
}
