// What a scene's page and its editor say of the crew.
import test_tabs { css }
import server/scenarios { wait }
import ./editor_steps { tag }
import ./main { play }
import ./show { assigning, clearing, read_scene, show_with_director }

with scenarios

const last_reader = ".reader:nth-of-type(4) :is(.name, .job, .how, li)"

test "a scene's page says what its crew get, and whether they've opened it" with test_tabs {
  play(() => {
    (show, kemi, kemi_id) = show_with_director()
    id = show.write(show.parlour())
    _ = read_scene(kemi, id)
    tab = show.writer.open_tab("/scenes/{id}")
    expect tab.texts(css(last_reader))
      == ["Kemi", "Director", "Crew · opened 1 Mar 2027, 10:00", "Gets no secrets"]
    expect tab.count(css(".former")) == 0

    show.writer.send(clearing(kemi_id, show.alive))
    tab.reload()
    expect tab.texts(css(last_reader))[2..] == [
      "Crew · hasn't opened the changes",
      "Learns “Chief is alive” from a line cleared for them",
    ]

    _ = show.writer.send(assigning(show, kemi_id, "13"))
    tab.reload()
    expect tab.texts(css(".reader .name")) == ["Femi", "Uche", "Bisi"]
    expect tab.is_visible("No longer in this scene, but opened it: Kemi (Director).")
  })
}

test "the editor's crew follow the episode and the tags as they're typed" with test_tabs {
  play(() => {
    (show, _, kemi_id) = show_with_director()
    show.writer.send(clearing(kemi_id, show.alive))
    tab = show.writer.open_tab("/scenes/{show.write(show.parlour())}/edit")
    expect tab.is_visible("Its cast and crew can open it as soon as you save.")
    expect tab.texts(css(last_reader))
      == ["Kemi", "Director", "Crew", "Learns “Chief is alive” from a line cleared for them"]
    tag(tab, 4, "The will is forged")
    expect tab.texts(css(last_reader))[3..] == ["Gets no secrets"]
    tab.click("Keep as a draft")
    expect tab.is_visible("Its cast and crew can't see it while it's a draft.")
    tab.click("Keep as a draft")
    tab.type("Episode", "13")
    expect tab.texts(css(".reader .name")) == ["Femi", "Uche", "Bisi"]
    expect tab.is_visible("Its cast can open it as soon as you save.")
  })
}

test "a scene that only crew can open says so, but the schedule stays about the cast"
    with test_tabs {
  set_time_limit(2m)
  play(() => {
    (show, kemi, kemi_id) = show_with_director()
    id = show.write(show.parlour(day: 20))
    (badge_and_note, both_days) = (
      css("hgroup .badge, .panel .alert"),
      "Its crew can open it from Sat 13 Mar, and its cast from Wed 17 Mar.",
    )
    wait(24h * 11)
    early = show.writer.open_tab("/scenes/{id}")
    expect early.texts(badge_and_note) == ["Opens Wed 17 Mar", both_days]
    early.visit("/scenes/{id}/edit")
    expect early.texts(badge_and_note) == [both_days]
    early.close()

    wait(24h)
    _ = read_scene(kemi, id)
    tab = show.writer.open_tab("/scenes/{id}")
    expect tab.texts(badge_and_note)
      == ["Open to crew", "Its crew can open it now, but its cast can't until Wed 17 Mar."]
    tab.visit("/scenes/{id}/edit")
    expect tab.texts(badge_and_note)
      == ["Its crew can open it as soon as you save, but its cast can't until Wed 17 Mar."]
    tab.visit("/")
    expect tab.texts(css(".stats dd, td .badge")) == ["0", "0", "1", "0", "Opens Wed 17 Mar"]
    expect tab.texts(css(".cast-chips .name")) == ["Tunde", "Mama", "Ada"]

    _ = show.writer.send(assigning(show, kemi_id, ""))
    tab.visit("/scenes/{id}")
    expect tab.texts(badge_and_note) == ["Opens Wed 17 Mar"]
  })
}
