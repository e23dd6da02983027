// Which scenes crew get, and when.
import test_tabs { css }
import server/scenarios { TestClient, becomes_true, wait }
import ../share/script { Script }
import ./main { play }
import ./people
import ./show { assigning, read_scene, show_with_director }
import ./sides

with scenarios

fn episodes_listed(person: TestClient) -> List<Int> {
  person.send(Server.sides.mine()).map(booking => booking.episode)
}

test "crew open a scene with a press, and get every untagged line, with none as their own"
    with test_tabs {
  play(() => {
    (show, kemi, _) = show_with_director()
    id = show.write(show.parlour())
    tab = kemi.open_tab("/")
    expect tab.texts(css("[aria-label='Open now'] :is(h3, p)")) == [
      "INT. PARLOUR - NIGHT",
      "Ep 12 · Sc 1",
      "With Tunde and Ada",
      "There may be others.",
      "Shoots Wed 3 Mar, in 2 days",
    ]
    expect kemi.send(Server.sides.one(id)).pages is none
    tab.click("Open Ep 12 · Sc 1")
    expect tab.texts(css(".harmless .speech p"))
      == ["Rain on the zinc roof.", "I will wait outside.", "Then who did we bury?"]
    expect tab.count(css(".masked")) == 2 and tab.is_visible("5 lines · 2 masked")
    expect tab.is_visible("Shoots Wed 3 Mar, in 2 days") and not tab.is_visible("Hide my lines")
    expect tab.texts(css(".watermark span"))[0] == "Kemi"
    expect not tab.received_text().contains("Mama")
    expect show.who_knows(show.alive).is_empty() and show.who_knows(show.will).is_empty()

    show.rewrite(id, written => { written.lines[1].text = "I will wait in the car." })
    expect becomes_true(10s, () => tab.is_visible("Your pages have changed"))
    tab.click("Open the pages")
    expect tab.texts(css("li:has(.badge) .speech p")) == ["I will wait in the car."]
  })
}

test "a scene opens to crew seven days before it's shot, and closes as it does for its cast"
    with test_tabs {
  play(() => {
    (show, kemi, _) = show_with_director()
    id = show.write(show.parlour(day: 20))
    tab = kemi.open_tab("/")
    expect tab.is_visible("Nothing to read today. Each scene opens 7 days before it's shot.")
    expect tab.texts(css(".locked :is(h3, p, .note)"))
      == ["Ep 12 · Sc 1", "Shoots Sat 20 Mar", "Opens Sat 13 Mar"]
    tab.visit("/sides/{id}")
    expect tab.is_visible("Sealed until Sat 13 Mar") and not tab.received_text().contains("PARLOUR")
    tab.close()

    // It's five to midnight on 12 March in Lagos.
    wait(24h * 11 + 13h + 55m)
    expect read_scene(kemi, id) fails e
      and e.message == "This scene doesn't open until 7 days before it's shot."
    wait(10m)
    expect read_scene(kemi, id).size == 5
    expect read_scene(show.bisi, id) fails e and e.kind is :forbidden
    wait(24h * 8)
    for person in [copy kemi, copy show.bisi] { expect read_scene(person, id).size == 5 }
    wait(24h)
    for person in [copy kemi, copy show.bisi] {
      expect read_scene(person, id) fails e and e.message.contains("it's closed")
      expect episodes_listed(person).is_empty()
    }
  })
}

test "crew get the scenes that are in their episodes now, but never a draft" {
  play(() => {
    (show, kemi, kemi_id) = show_with_director()
    first = show.write(show.parlour())
    _ = show.writer.send(assigning(show, kemi_id, "12, 15-18"))
    _ = show.write(Script { ..show.parlour(), episode: 18 })
    in_13 = show.write(Script { ..show.parlour(number: 2), episode: 13 })
    draft = show.write(Script { ..show.parlour(number: 3), is_draft: true })
    expect episodes_listed(kemi) == [12, 18]
    refusal = "This scene isn't one of yours. It may have been rewritten or recast."
    for id in [in_13, draft, Text("nothing")] {
      expect kemi.send(Server.sides.open(id)) fails e
        and e.kind is :not_found
        and e.message == refusal
      expect kemi.send(Server.sides.one(id)) fails e
        and e.kind is :not_found
        and e.message == refusal
    }

    show.rewrite(first, written => { written.episode = 13 })
    expect episodes_listed(kemi) == [18]
    show.rewrite(first, written => { written.episode = 15 })
    expect episodes_listed(kemi) == [15, 18]
  })
}

test "pages that are left open go as soon as the episode is withdrawn" with test_tabs {
  play(() => {
    (show, kemi, kemi_id) = show_with_director()
    tab = kemi.open_tab("/sides/{show.write(show.parlour())}")
    tab.click("Open the pages")
    _ = show.writer.send(assigning(show, kemi_id, ""))
    expect becomes_true(10s, () => tab.has_text(css("h1"), "This scene isn't one of yours."))
    expect episodes_listed(kemi).is_empty()
  })
}

test "an actor who is made crew no longer gets the lines that they had opened as their own" {
  play(() => {
    (show, _, _) = show_with_director()
    id = show.write(show.parlour())
    _ = read_scene(show.uche, id)
    show.writer.send(Server.people.set_role(show.uche_id, :crew))
    expect episodes_listed(show.uche).is_empty()
    _ = show.writer.send(assigning(show, show.uche_id, "12"))
    expect show.uche.send(Server.sides.one(id)).pages is none
    expect read_scene(show.uche, id)[2..4] == ["#", "#"] and show.who_knows(show.will) == ["Uche"]
  })
}
