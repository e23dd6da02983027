// Two writers change one scene at once.
import test_tabs { BrowserTab, css }
import server/scenarios { wait }
import ../share/script { Script }
import ./main { play }
import ./people { invited }
import ./show { Show, new_show }
import ./sides { read_scene }
import ./writing { tag }

with scenarios

// Tola has the parlour scene open in her editor.
data Desk { show: Show, id: Text, tab: BrowserTab }

fn new_desk() -> Desk {
  (show, (tola, _)) = (new_show(), invited("Tola", :writer))
  id = show.write(show.parlour())
  Desk { tab: tola.open_tab("/scenes/{id}/edit"), show, id }
}

// The other writer saves a change, and it reaches her editor.
fn Desk.meanwhile(self, change: fn(edit Script)) {
  wait(2s)
  @show.rewrite(@id, change)
  wait(2s)
}

fn Desk.saved(self) -> Script { @show.script_of(@id) }

fn Desk.saves_nothing(self) -> Bool {
  before = @saved()
  for _ in 0..2 {
    if @tab.is_visible("Save scene") { @tab.click("Save scene") }
  }

  @saved() == before and @tab.is_visible("Save scene")
}

fn Desk.clashes(self) -> List<Text> { @tab.texts(css(".clash p")) }

fn Desk.shows_a_code(self) -> Bool {
  @tab.texts(css("main")).any(text => {
    [copy @show.ada, copy @show.mama, copy @show.alive, copy @show.will].any(
      id => text.contains(id)
    )
  })
}

const poison = "I forged it, and I poisoned him."

test "a clash names its line and what the other writer did, and waits for a choice" with test_tabs {
  play(() => {
    desk = new_desk()
    Desk { show, tab, .. } = desk
    tag(tab, 2, "The will is forged")
    tab.click("Delete line 5")
    desk.meanwhile(written => {
      written.lines[1].secrets = [show.alive]
      written.lines[4].text = "Who is in the grave?"
    })

    expect desk.saves_nothing() and not desk.shows_a_code()
    expect desk.clashes() == [
      "Line 2 has been tagged “Chief is alive”.",
      "Line 5, which you deleted, now reads “Who is in the grave?”.",
    ]

    tab.click("Keep the tag")
    expect desk.saves_nothing()
    keeps_hers = each(true, false)
    tab.click(if keeps_hers { "Keep mine" } else { "Use theirs" })
    tab.click("Save scene")
    expect desk.saved().lines[1].secrets == [copy show.will, copy show.alive]
    expect desk.saved().lines.get(4)?.text == if keeps_hers { none } else { "Who is in the grave?" }
  })
}

test "rewording against untagging is a clash, whoever saves first, and even after a reload"
    with test_tabs {
  play(() => {
    desk = new_desk()
    Desk { show, id, tab } = desk
    told = if each(true, false) {
      tab.type("Line 3", poison)
      desk.meanwhile(written => written.lines[2].secrets.clear())
      "“The will is forged” was taken off line 3."
    } else {
      tab.click("Untag The will is forged from line 3")
      desk.meanwhile(written => { written.lines[2].text = poison })
      "Line 3, which you took “The will is forged” off, now reads “{poison}”."
    }

    if each(false, true) { tab.reload() }
    expect desk.saves_nothing()
    expect desk.clashes() == [told] and tab.value("Line 3") == poison
    keeps_tag = each(true, false)
    tab.click(if keeps_tag { "Keep the tag" } else { "Let it go" })
    tab.click("Save scene")
    expect desk.saved().lines[2].text == poison
    expect read_scene(show.femi, id)[2] == if keeps_tag { "#" } else { poison }
  })
}
