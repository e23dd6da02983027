import test_tabs { BrowserTab, css }
import server/scenarios { wait }
import ./main { play }
import ./show { give_part, line, new_show, read_scene, show_with_director }

with scenarios

fn listed(tab: BrowserTab) -> List<Text> { tab.texts(css("td a[href^='/scenes']")) }

test "the schedule has each scene on its shelf, with who has opened it" with test_tabs {
  play(() => {
    show = new_show()
    open = show.write(show.parlour(1, day: 5))
    _ = show.write(Script {
      ..show.parlour(2, day: 20),
      heading: "EXT. MARKET",
      lines: [line(1, show.ada, "Yams!")],
    })

    _ = show.write(show.parlour(3, day: 9))
    _ = show.write(Script { ..show.parlour(4), is_draft: true })
    _ = (show.write(show.parlour(5, day: 1)), show.write(show.parlour(6, day: 2)))
    wait(72h)
    _ = (read_scene(show.bisi, open), read_scene(show.uche, open))
    show.rewrite(open, written => { written.lines[2].text = "I forged it." })
    give_part(show.writer, "Tunde", none)

    tab = show.writer.open_tab("/")
    expect tab.texts(css(".stats dd")) == ["1", "1", "2", "1"]
    expect listed(tab) == ["Ep 12 · Sc 1", "Ep 12 · Sc 3", "Ep 12 · Sc 2"]
    expect tab.texts(css("td .day")) == ["Fri 5 Mar", "Tue 9 Mar", "Sat 20 Mar"]
    expect tab.texts(css("td .badge")) == ["Open to cast", "Opens Sat 6 Mar", "Opens Wed 17 Mar"]
    expect tab.texts(css(".opened .name")) == ["Ada"]
      and tab.texts(css(".revised .name")) == ["Mama"]
    expect tab.texts(css(".uncast .name")) == ["Tunde", "Tunde"]
    expect tab.texts(css(".secret-tag"))[..2] == ["The will is forged", "Chief is alive"]

    tab.click("Drafts")
    expect listed(tab) == ["Ep 12 · Sc 4"]
    tab.click("Closed")
    expect listed(tab) == ["Ep 12 · Sc 6", "Ep 12 · Sc 5"]
    tab.click("Coming up")
    tab.type("Search scenes", "market")
    wait(1s)
    expect listed(tab) == ["Ep 12 · Sc 2"]
  })
}

test "“Unopened copies” counts the cast who haven't opened a scene as it stands, and no crew"
    with test_tabs {
  play(() => {
    (show, _, _) = show_with_director()
    id = show.write(show.parlour())
    _ = (read_scene(show.bisi, id), read_scene(show.uche, id))
    (tab, unopened) = (show.writer.open_tab("/"), css(".stats div:nth-child(2) :is(dt, dd)"))
    expect tab.texts(unopened) == ["Unopened copies", "1"]
    show.rewrite(id, written => { written.lines[2].text = "I forged it." })
    tab.reload()
    expect tab.texts(unopened) == ["Unopened copies", "2"]
    offers = [copy show.uche, copy show.bisi, copy show.femi].flat_map(
      actor => actor.open_tab("/").texts(css(".bookings :is(button, .button)"))
    )
    expect offers == ["Open new pages", "Read again", "Open scene"]
  })
}

test "an empty schedule says what to do" with test_tabs {
  play(() => {
    tab = new_show().writer.open_tab("/")
    expect tab.texts(css(".stats dd")) == ["0", "0", "0", "0"]
    expect tab.has_text(css("main"), "No scenes are coming up.")
  })
}
