// Crew on the secrets' lists, and in their forecasts.
import test_tabs { css }
import server/scenarios { wait }
import ../share/script { Script }
import ./editor_steps { tag }
import ./main { play }
import ./people { invited }
import ./secrets
import ./secrets
import ./show { assigning, clearing, march, read_scene, show_with_director }

with scenarios

test "cleared crew will learn a secret first, and have their job beside their name" with test_tabs {
  play(() => {
    (show, _, kemi_id) = show_with_director()
    _ = show.write(show.parlour(day: 20))
    show.writer.send(clearing(kemi_id, show.alive))
    tab = show.writer.open_tab("/secrets/{show.alive}")
    expect tab.texts(css(".will-learn :is(.name, .job, small)")) == [
      "Kemi", "Director", "From Sat 13 Mar", "Uche", "From Wed 17 Mar", "Bisi", "From Wed 17 Mar",
    ]
    expect tab.texts(css(".will-learn .how"))[0]
      == "From a line cleared for them in Ep 12 · Sc 1, which shoots Sat 20 Mar"
    tab.close()

    wait(24h * 12)
    grid = show.writer.open_tab("/secrets?by=actor")
    expect grid.texts(css("td :is(strong, .job, .badge, .muted)")) == [
      "Bisi", "From Wed 17 Mar", "No",
      "Kemi", "Director", "Any time now", "No",
      "Uche", "From Wed 17 Mar", "From Wed 17 Mar",
    ]
  })
}

test "the forecast goes by the day that each person can open their scene, and not the shooting" {
  play(() => {
    (show, _, kemi_id) = show_with_director()
    show.writer.send(clearing(kemi_id, show.alive))
    _ = show.write(Script { ..show.parlour(day: 18), episode: 11 })
    _ = show.write(Script { ..show.confession(), shoots_on: march(21) })
    expect show.who_will_learn(show.alive) == [
      "Kemi, Ep 12 · Sc 2, cleared",
      "Uche, Ep 11 · Sc 1, own",
      "Bisi, Ep 11 · Sc 1, cue",
      "Femi, Ep 12 · Sc 2, own",
    ]
  })
}

test "a crew member's entry has their job and the line, and shows when they no longer get it"
    with test_tabs {
  set_time_limit(2m)
  play(() => {
    (show, kemi, kemi_id) = show_with_director()
    id = show.write(show.parlour())
    show.writer.send(clearing(kemi_id, show.alive))
    _ = read_scene(kemi, id)
    (tab, entry) = (
      show.writer.open_tab("/secrets/{show.alive}"),
      css(".knows li :is(.name, small, .how, blockquote)"),
    )
    expected: List<Text> = [
      "Kemi",
      "1 Mar 2027, 10:00",
      "From a line cleared for them in Ep 12 · Sc 1",
      "Your father is not dead.",
    ]
    expect tab.texts(entry) == expected
      and tab.texts(css(".knows :is(.job, .badge)")) == ["Director"]
    match each(0..7) {
      0 => show.writer.send(clearing(kemi_id, show.alive, false))
      1 => _ = show.writer.send(assigning(show, kemi_id, "13"))
      2 => show.rewrite(id, written => written.lines[3].secrets.push(show.will))
      3 => show.rewrite(id, written => { written.is_draft = true })
      4 => show.delete(id)
      5 => show.writer.send(Server.people.set_disabled(kemi_id, true))
      else => show.writer.send(Server.people.set_role(kemi_id, :actor))
    }

    tab.reload()
    expect tab.texts(entry) == expected and tab.texts(css(".knows .badge")) == ["No longer gets it"]
  })
}

test "an entry has its person's job as it is today, and still says how they found out"
    with test_tabs {
  play(() => {
    ((show, kemi, kemi_id), (_, tola_id)) = (show_with_director(), invited("Tola", :writer))
    show.writer.send(clearing(kemi_id, show.alive))
    _ = read_scene(kemi, show.write(show.parlour()))
    show.writer.send(Server.people.set_role(kemi_id, :actor))
    show.writer.send(Server.people.set_role(tola_id, :crew))
    tab = show.writer.open_tab("/secrets/{show.alive}")
    expect tab.texts(css(".knows li :is(.name, .job, .badge, .how)")) == [
      "Kemi",
      "No longer gets it",
      "From a line cleared for them in Ep 12 · Sc 1",
      "Tola",
      "Crew",
      "Was a writer until then",
    ]
  })
}

test "making a scene a draft marks its crew's entries, but not its cast's" {
  play(() => {
    (show, kemi, kemi_id) = show_with_director()
    id = show.write(show.parlour())
    show.writer.send(clearing(kemi_id, show.alive))
    _ = (read_scene(show.bisi, id), read_scene(kemi, id))
    show.rewrite(id, written => { written.is_draft = true })
    entries = show.writer.send(Server.secrets.one(show.alive)).known_by
    expect entries.map(it => "{it.person.name} {it.is_cut_off}") == ["Bisi false", "Kemi true"]
  })
}

test "a later tag lists crew, after a warning, and a cut line asks about them" with test_tabs {
  play(() => {
    (show, kemi, _) = show_with_director()
    id = show.write(show.parlour())
    _ = read_scene(kemi, id)
    wait(24h)
    tab = show.writer.open_tab("/scenes/{id}/edit")
    tag(tab, 2, "Chief is alive")
    expect tab.texts(css(".line-fields .alert"))
      == ["Already read by Kemi (Director). Saving puts them on the list for good."]
    tab.click("Save scene")
    expect show.who_knows(show.alive, in_full: true)
      == ["Kemi, 2027-03-01, Ep 12 · Sc 1, I will wait outside."]
    expect read_scene(kemi, id)[1] == "#"

    show.rewrite(id, written => { _ = written.lines.remove(0) })
    other = show.write(Script { ..show.tea(), number: 2 })
    tab.visit("/scenes/{other}/edit")
    tab.type("Line 1", "Rain on the zinc roof.")
    tag(tab, 1, "The will is forged")
    tab.click("Save scene")
    expect tab.is_visible("Read by Kemi (Director)")
    is_same_line = each(false, true)
    tab.click(if is_same_line { "Same line" } else { "Coincidence" })
    tab.click("Answer and save")
    expect show.script_of(other).lines[0].secrets == [copy show.will]
    expect show.who_knows(show.will).has("Kemi") == is_same_line
  })
}

test "a writer lists crew by hand, which unmasks nothing" with test_tabs {
  play(() => {
    (show, kemi, kemi_id) = show_with_director()
    id = show.write(show.parlour())
    tab = show.writer.open_tab("/secrets/{show.will}")
    tab.click("List someone by hand")
    expect tab.texts(css("dialog option")).has("Kemi, Director (kemi@example.com)")
    tab.type("Actor or crew member", kemi_id)
    tab.type("How they found out", "Was at the story meeting")
    tab.click("Add to the list")
    tab.click("List for good")
    expect tab.texts(css(".knows :is(.name, .job)")) == ["Kemi", "Director"]
    expect read_scene(kemi, id)[2] == "#"
  })
}
