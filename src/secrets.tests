import test_tabs { css }
import server/scenarios { becomes_true, wait }
import ./account { signed_in }
import ./main { play }
import ./people { invited }
import ./show { Show, give_part, line, new_show, read_scene }

with scenarios

test "a writer names, renames and deletes a secret, which no actor can list" with test_tabs {
  play(() => {
    tab = signed_in("admin").open_tab("/secrets")
    tab.click("New secret")
    tab.type("The secret", " ")
    tab.click("Add secret")
    expect tab.is_visible("Name the secret, in up to 80 characters.")
    tab.type("The secret", "Chief is alive")
    tab.click("Add secret")
    expect tab.texts(css(".secret-card h2")) == ["Chief is alive"]
    expect invited("bisi").0.send(Server.secrets.list()) fails e and e.kind is :forbidden

    tab.click(css("h2 a"))
    tab.click("Edit")
    tab.type("The secret", "Chief is in Accra")
    tab.click("Save")
    expect tab.texts(css("h1")) == ["Chief is in Accra"]
    tab.click("Delete secret")
    tab.click("Delete")
    expect tab.address() == "/secrets" and tab.count(css(".secret-card")) == 0
  })
}

// Uche has read the parlour scene and Bisi hasn't. Femi learns that Chief is alive from a later
// one.
fn half_read_show() -> (Show, Text) {
  show = new_show()
  id = show.write(show.parlour())
  _ = show.write(Script {
    ..show.parlour(2, day: 12),
    lines: [line(1, show.tunde, "I saw Chief.", show.alive)],
  })

  _ = read_scene(show.uche, id)
  (show, id)
}

test "each secret's card has who knows and who will learn, and keeps up" with test_tabs {
  play(() => {
    (show, id) = half_read_show()
    tab = show.writer.open_tab("/secrets")
    expect tab.texts(css(".secret-card hgroup p")) == ["Tagged in 2 scenes", "Tagged in 1 scene"]
    expect tab.texts(css(".secret-card h3"))
      == ["Already know · 1", "Will learn · 2", "Already know · 1", "Will learn · 0"]
    expect tab.texts(css(".will-learn .name")) == ["Bisi", "Femi"]
    expect tab.texts(css(".will-learn small")) == ["Any time now", "From Tue 9 Mar"]

    wait(1m)
    _ = read_scene(show.bisi, id)
    expect becomes_true(10s, () => tab.texts(css(".knows .name")) == ["Uche", "Bisi", "Uche"])
    expect tab.texts(css(".will-learn .name")) == ["Femi"]

    tab.visit("/secrets/{show.alive}")
    expect tab.texts(css(".trail h2")) == ["Already know · 2", "Will learn · 1"]
    expect tab.texts(css(".will-learn .how"))
      == ["From their own line in Ep 12 · Sc 2, which shoots Fri 12 Mar"]
  })
}

test "the grid has each actor's standing with each secret" with test_tabs {
  play(() => {
    tab = half_read_show().0.writer.open_tab("/secrets")
    tab.click("By person")
    expect tab.texts(css("td strong")) == ["Bisi", "Femi", "Uche"]
    expect tab.texts(css("td :is(.badge, .muted)"))
      == ["Any time now", "No", "From Tue 9 Mar", "No", "Knows", "Knows"]
  })
}

test "a secret's screen says how each person found out, even after a rewrite and a recasting"
    with test_tabs {
  play(() => {
    (show, id) = half_read_show()
    wait(2h)
    _ = read_scene(show.bisi, id)
    give_part(show.writer, "Ada", none)
    show.rewrite(id, written => { written.lines[3].text = "He is in Accra." })
    tab = show.writer.open_tab("/secrets/{show.alive}")
    expect tab.texts(css(".knows .name")) == ["Uche", "Bisi"]
    expect tab.texts(css(".knows small")) == ["1 Mar 2027, 10:00", "1 Mar 2027, 12:00"]
    expect tab.texts(css(".knows .how"))
      == ["From their own line in Ep 12 · Sc 1", "From their cue in Ep 12 · Sc 1"]
    expect tab.texts(css(".knows blockquote"))
      == ["Your father is not dead.", "Your father is not dead."]
    expect tab.texts(css(".knows li:has(.badge) .name")) == ["Bisi"]
    expect tab.is_visible("The writers' room knows too: Showrunner.")
    expect tab.texts(css(".will-learn .name")) == ["Whoever plays Ada", "Femi"]
    expect tab.texts(css(".quoted")) == ["Mama: He is in Accra.", "Tunde: I saw Chief."]
    expect not tab.is_visible("Delete secret")
  })
}
