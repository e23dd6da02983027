// What an actor sees on the page.
import test_tabs { BrowserTab, css }
import server/scenarios { becomes_true, wait }
import ../share/script { Script }
import ./main { play }
import ./show { give_part, new_show }

with scenarios

fn words(tab: BrowserTab, selector: Str) -> List<Text> { tab.texts(css("{selector} .speech p")) }

test "an actor's first screen has their own scenes, soonest first" with test_tabs {
  play(() => {
    show = new_show()
    tab = show.bisi.open_tab("/")
    expect tab.has_text(css(".empty"), "Nothing to learn today.") and tab.count(css("nav a")) == 0
    for (number, day) in [(1, 4), (2, 2), (3, 9), (4, 5)] {
      _ = show.write(show.parlour(number, day))
    }

    _ = show.write(Script { ..show.parlour(5), lines: show.parlour().lines[..4] })
    tab.reload()
    expect tab.texts(css("[aria-label='Open now'] p")) == [
      "Ep 12 · Sc 2 · as Ada",
      "With Tunde",
      "There may be others.",
      "Shoots Tue 2 Mar, tomorrow",
      "Ep 12 · Sc 1 · as Ada",
      "With Tunde",
      "There may be others.",
      "Shoots Thu 4 Mar, in 3 days",
    ]
    expect tab.texts(css(".locked h3")) == ["Ep 12 · Sc 4", "Ep 12 · Sc 3"]
    expect tab.texts(css(".locked .note")) == ["Opens Tue 2 Mar", "Opens Sat 6 Mar"]
  })
}

test "the page marks an actor's lines and cues, and is never sent a masked line" with test_tabs {
  play(() => {
    show = new_show()
    _ = show.write(show.parlour())
    tab = show.bisi.open_tab("/")
    tab.click("Open Ep 12 · Sc 1")
    expect words(tab, ".own") == ["Then who did we bury?"]
    expect words(tab, ".cue") == ["Your father is not dead."]
    expect tab.texts(css(".speech b")) == ["Tunde", "Mama", "Ada"]
    expect tab.texts(css(".cue .note")) == ["Your cue", "Keep this secret"]
    expect tab.count(css(".masked")) == 1 and tab.is_visible("1 line to learn · 1 masked")
    expect tab.is_visible("These pages are yours until the end of Thu 4 Mar.")

    received = tab.received_text()
    expect received.contains("Your father") and not received.contains("signed that will")
    expect not received.contains("Chief is alive") and not received.contains(show.alive)
  })
}

test "an actor rehearses with their lines hidden" with test_tabs {
  play(() => {
    show = new_show()
    tab = show.uche.open_tab("/sides/{show.write(show.parlour())}")
    tab.click("Open the pages")
    expect tab.is_visible("2 lines to learn · 0 masked")
    tab.click("Hide my lines")
    expect words(tab, ".own") == ["Say it, then check", "Say it, then check"]
    expect words(tab, ".cue") == ["I will wait outside."]
    tab.click(css("li:nth-child(3) button"))
    expect words(tab, ".own") == ["I signed that will myself.", "Say it, then check"]
  })
}

test "pages that are left open don't show a rewrite unrecorded, and go at a recasting"
    with test_tabs {
  play(() => {
    show = new_show()
    id = show.write(show.parlour())
    tab = show.bisi.open_tab("/sides/{id}")
    expect show.who_knows(show.alive).is_empty()
    tab.click("Open the pages")

    show.rewrite(id, written => { _ = written.lines.remove(3) })
    expect becomes_true(10s, () => tab.is_visible("Your pages have changed"))
    expect not tab.received_text().contains("signed that will")
      and show.who_knows(show.will).is_empty()
    tab.click("Open the pages")
    expect words(tab, "li:has(.badge)") == ["I signed that will myself."]
    expect show.who_knows(show.will) == ["Bisi"]

    give_part(show.writer, "Ada", none)
    expect becomes_true(10s, () => tab.has_text(css("h1"), "This scene isn't one of yours."))
  })
}

test "a scene opens and closes on a screen that's left alone" with test_tabs {
  play(() => {
    show = new_show()
    id = show.write(show.parlour(day: 5))
    wait(13h + 50m)
    tab = show.bisi.open_tab("/sides/{id}")
    expect tab.is_visible("Sealed until Tue 2 Mar")
    wait(16m)
    expect tab.is_visible("Your pages are ready")
    tab.close()

    wait(119h + 40m)
    later = show.bisi.open_tab("/sides/{id}")
    later.click("Open the pages")
    wait(20m)
    expect later.is_visible("That's a wrap")
  })
}

test "a scene opens, and is recorded, whatever the network does" with test_tabs {
  play(() => {
    show = new_show()
    tab = show.bisi.open_tab("/sides/{show.write(show.parlour())}")
    tab.set_network(each(:lost_request(1), :lost_reply(1), :repeat(5s)))
    tab.click("Open the pages")
    wait(45s)
    expect words(tab, ".cue") == ["Your father is not dead."]
    expect show.who_knows(show.alive) == ["Bisi"]
  })
}
