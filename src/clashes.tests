// Two writers change one scene at once.
import test_tabs { BrowserTab, css }
import server/scenarios { wait }
import ../share/script { Script }
import ./main { play }
import ./people { invited }
import ./secrets { Details }
import ./show { Show, new_show }
import ./sides { read_scene }
import ./writing { tag }

with scenarios

// Tola has the parlour scene open in her editor.
data Desk { show: Show, id: Text, tab: BrowserTab }

fn new_desk() -> Desk {
  (show, (tola, _)) = (new_show(), invited("Tola", :writer))
  id = show.write(show.parlour())
  Desk { tab: tola.open_tab("/scenes/{id}/edit"), show, id }
}

// The other writer saves a change, and it reaches her editor.
fn Desk.meanwhile(self, change: fn(edit Script)) {
  wait(2s)
  @show.rewrite(@id, change)
  wait(2s)
}

fn Desk.saved(self) -> Script { @show.script_of(@id) }

fn Desk.saves_nothing(self) -> Bool {
  before = @saved()
  for _ in 0..2 {
    if @tab.is_visible("Save scene") { @tab.click("Save scene") }
  }

  @saved() == before and @tab.is_visible("Save scene")
}

fn Desk.clashes(self) -> List<Text> { @tab.texts(css(".clash p")) }

fn Desk.shows_a_code(self) -> Bool {
  @tab.texts(css("main")).any(text => {
    [copy @show.ada, copy @show.mama, copy @show.alive, copy @show.will].any(
      id => text.contains(id)
    )
  })
}

const poison = "I forged it, and I poisoned him."

test "a clash names its line and what the other writer did, and waits for a choice" with test_tabs {
  play(() => {
    desk = new_desk()
    Desk { show, tab, .. } = desk
    tag(tab, 2, "The will is forged")
    tab.click("Delete line 5")
    desk.meanwhile(written => {
      written.lines[1].secrets = [show.alive]
      written.lines[4].text = "Who is in the grave?"
    })

    expect desk.saves_nothing() and not desk.shows_a_code()
    expect desk.clashes() == [
      "Line 2 has been tagged “Chief is alive”.",
      "Line 5, which you deleted, now reads “Who is in the grave?”.",
    ]

    tab.click("Keep the tag")
    expect desk.saves_nothing()
    keeps_hers = each(true, false)
    tab.click(if keeps_hers { "Keep mine" } else { "Use theirs" })
    tab.click("Save scene")
    expect desk.saved().lines[1].secrets == [copy show.will, copy show.alive]
    expect desk.saved().lines.get(4)?.text == if keeps_hers { none } else { "Who is in the grave?" }
  })
}

test "rewording against untagging is a clash, whoever saves first, and even after a reload"
    with test_tabs {
  play(() => {
    desk = new_desk()
    Desk { show, id, tab } = desk
    told = if each(true, false) {
      tab.type("Line 3", poison)
      desk.meanwhile(written => written.lines[2].secrets.clear())
      "“The will is forged” was taken off line 3."
    } else {
      tab.click("Untag The will is forged from line 3")
      desk.meanwhile(written => { written.lines[2].text = poison })
      "Line 3, which you took “The will is forged” off, now reads “{poison}”."
    }

    if each(false, true) { tab.reload() }
    expect desk.saves_nothing()
    expect desk.clashes() == [told] and tab.value("Line 3") == poison
    keeps_tag = each(true, false)
    tab.click(if keeps_tag { "Keep the tag" } else { "Let it go" })
    tab.click("Save scene")
    expect desk.saved().lines[2].text == poison
    expect read_scene(show.femi, id)[2] == if keeps_tag { "#" } else { poison }
  })
}

// What one writer does to line 3, which is Mama's and is tagged "The will is forged".
data Redraft { rewords: Bool, untags: Bool, adds_a_tag: Bool, gives_away: Bool, deletes: Bool }

fn Redraft.alters(self) -> Bool { @rewords or @untags or @adds_a_tag or @gives_away }

// What Tola has to be told, from the ticket's words.
fn to_be_told(hers: Redraft, other: Redraft) -> List<Text> {
  if other.deletes {
    return if hers.alters() and not hers.deletes { ["has been deleted"] } else { [] }
  }

  retags = hers.deletes or hers.untags or hers.adds_a_tag
  loses_tag = other.untags and (hers.deletes or hers.rewords or (retags and not hers.untags))
  facts: List<(Bool, Text)> = [
    (other.gives_away and (hers.deletes or hers.gives_away), "Tunde"),
    (
      other.rewords and (hers.deletes or hers.rewords or (hers.untags and not other.untags)),
      "“Theirs.”",
    ),
    (other.adds_a_tag and retags, "“Chief is alive”"),
    (loses_tag, "“The will is forged”"),
  ]
  facts.filter(it => it.0).map(it => copy it.1)
}

type Arrival = at_once | after_a_reload | as_she_saves

test "whatever two writers do to a line, the second is told of each clash and chooses" (
  pairs: [(Redraft, Redraft, Arrival, Bool); 4],
) with test_tabs {
  set_time_limit(5m)
  play(() => {
    (show, (tola, _)) = (new_show(), invited("Tola", :writer))
    _ = show.writer.send(Server.secrets.add(Details { title: "Ada has a twin", notes: "" }))
    for at, (hers, other, arrival, keeps) in pairs {
      id = show.write(show.parlour(number: at + 1))
      desk = Desk { show, id, tab: tola.open_tab("/scenes/{id}/edit") }
      desk.redraft(hers)
      if arrival is :as_she_saves { desk.tab.set_network(:offline) }
      desk.meanwhile(written => apply(other, show, edit written))
      if arrival is :after_a_reload { desk.tab.reload() }
      desk.tab.set_network(:ok)
      desk.check_outcome(hers, other, keeps)
      desk.tab.close()
    }
  })
}

fn Desk.redraft(self, hers: Redraft) {
  @tab.type("Heading", "INT. HALL - DAY")
  if hers.rewords { @tab.type("Line 3", "Hers.") }
  if hers.untags { @tab.click("Untag The will is forged from line 3") }
  if hers.adds_a_tag { tag(@tab, 3, "Ada has a twin") }
  if hers.gives_away { @tab.type("Speaker of line 3", @show.ada) }
  if hers.deletes { @tab.click("Delete line 3") }
}

fn apply(other: Redraft, show: Show, edit written: Script) {
  if other.rewords { written.lines[2].text = "Theirs." }
  if other.untags { written.lines[2].secrets.clear() }
  if other.adds_a_tag { written.lines[2].secrets.push(show.alive) }
  if other.gives_away { written.lines[2].speaker = show.tunde }
  if other.deletes { _ = written.lines.remove(2) }
}

// She either keeps her own version and every tag, or takes the other's and lets the tags go.
fn Desk.check_outcome(self, hers: Redraft, other: Redraft, keeps: Bool) {
  facts = to_be_told(hers, other)
  if not facts.is_empty() {
    expect @saves_nothing() and not @shows_a_code()
    expect facts.all(fact => @clashes().any(it => it.contains(fact)))
    expect @clashes().all(it => it.lower_ascii().contains("line 3"))
  }

  for _ in 0..@clashes().size {
    if @clashes().is_empty() { break }
    @tab.click(css("#first-clash button:nth-of-type({if keeps { 1 } else { 2 }})"))
  }

  expect not @saves_nothing() and @saved().heading == "INT. HALL - DAY"
  is_gone = if facts.is_empty() {
    hers.deletes or other.deletes
  } else if keeps {
    hers.deletes
  } else {
    other.deletes
  }

  line = @saved().lines.first_where(it => it.id == 3)
  expect (line is none) == is_gone and @saved().lines.size == if is_gone { 4 } else { 5 }
  if hers.deletes or other.deletes { return }
  has_hers = hers.rewords and (keeps or not other.rewords)
  expect line?.text
    == if has_hers {
      "Hers."
    } else if other.rewords {
      "Theirs."
    } else {
      "I signed that will myself."
    }

  // The harm is that new words lose a tag which she wanted to keep.
  tags = line?.secrets else []
  if keeps {
    is_untagged = (hers.untags or other.untags)
      and not facts.has("“The will is forged”")
      and not (hers.untags and other.rewords and not other.untags)
    expect tags.has(@show.will) == not is_untagged and tags.has(@show.alive) == other.adds_a_tag
  }
}
