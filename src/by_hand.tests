// A writer's listing someone by hand.
import calls
import tasks
import test_tabs { css }
import time
import server/scenarios { kill, start, wait }
import ./casting
import ./main { play }
import ./people { invited }
import ./secrets
import ./show { Show, date, march, new_show, read_scene }
import ./sides
import ./state

with scenarios

const heard: state.HowNote = "Heard it at the table read"

fn listing(show: Show, person_id: Str, day: time.Date = march(1)) -> calls.ExportCall<()> {
  Server.secrets.list_by_hand(show.alive, person_id, day, heard)
}

// Returns the id of an actor who hasn't accepted.
fn only_invited(show: Show, name: state.UserName) -> Text {
  show.writer.send(Server.people.invite(name, "{name.lower_ascii()}@example.com", :actor))
  copy show.writer.send(Server.people.list()).filter(person => person.name == name)[0].id
}

test "a writer lists an actor by hand, and a later reading doesn't change the entry"
    with test_tabs {
  play(() => {
    (show, (amaka, _)) = (new_show(), invited("Amaka", :writer))
    id = show.write(show.confession())
    tab = amaka.open_tab("/secrets/{show.alive}")
    tab.click("List someone by hand")
    tab.type("Actor or crew member", show.femi_id)
    tab.type("When they found out", "2027-02-26")
    tab.type("How they found out", heard)
    tab.click("Add to the list")
    expect tab.is_visible("Put Femi on the list for good?")
    tab.press("escape")
    expect show.who_knows(show.alive).is_empty()
    tab.click("Add to the list")
    tab.click("List for good")
    expect tab.texts(css(".knows :is(.name, small, .how)"))
      == ["Femi", "26 Feb 2027", "Listed by Amaka: Heard it at the table read"]
    expect tab.texts(css(".trail h2")) == ["Already know · 1", "Will learn · 0"]
    tab.close()

    entries = copy amaka.send(Server.secrets.one(show.alive)).known_by
    kill()
    start([])
    wait(24h * 16)
    _ = read_scene(show.femi, id)
    expect amaka.send(listing(show, show.femi_id)) fails e
      and e.message == "They're already on this list."
    expect amaka.send(Server.secrets.one(show.alive)).known_by == entries
  })
}

test "only a writer lists by hand, and only an actor, with a note and a day that has come" {
  play(() => {
    (show, (_, amaka_id)) = (new_show(), invited("Amaka", :writer))
    expect show.femi.send(listing(show, show.bisi_id)) fails e and e.kind is :forbidden
    for id in [amaka_id, Text("nobody")] {
      expect show.writer.send(listing(show, id)) fails e and e.field == "actor_id"
    }

    no_secret = Server.secrets.list_by_hand("nothing", show.bisi_id, march(1), heard)
    expect show.writer.send(no_secret) fails e and e.kind is :not_found
    valid = listing(show, show.bisi_id)
    for note in [Text(""), " ", "ọ".repeat(201)] {
      expect show.writer.send(with_note(valid, note)) fails e and e.kind is :invalid
    }

    // 2 March begins in Lagos while it's still 1 March in UTC.
    tomorrow = with_note(listing(show, show.bisi_id, march(2)), "ọ".repeat(200))
    wait(13h + 55m)
    expect show.writer.send(tomorrow) fails e and e.field == "day"
    expect show.who_knows(show.alive).is_empty()
    wait(10m)
    show.writer.send(tomorrow)
    expect show.who_knows(show.alive) == ["Bisi"] and show.who_knows(show.will).is_empty()
  })
}

// A request can have a note that the call's type wouldn't allow.
fn with_note(call: calls.ExportCall<()>, note: Str) -> calls.ExportCall<()> {
  calls.ExportCall { ..call, body: call.body.replace(heard, note) }
}

test "an entry takes its place by its day, even the calendar's first" with test_tabs {
  play(() => {
    show = new_show()
    _ = read_scene(show.uche, show.write(show.parlour()))
    wait(48h)
    show.writer.send(listing(show, show.bisi_id, march(2)))
    show.writer.send(listing(show, only_invited(show, "Ngozi"), march(1)))
    show.writer.send(listing(show, show.femi_id, date("0000-01-01")))
    tab = show.writer.open_tab("/secrets/{show.alive}")
    expect tab.texts(css(".knows .name")) == ["Femi", "Ngozi", "Uche", "Bisi"]
    expect tab.texts(css(".knows small"))
      == ["1 Jan 0000", "1 Mar 2027", "1 Mar 2027, 10:00", "2 Mar 2027"]
  })
}

test "being listed by hand unmasks nothing" {
  play(() => {
    show = new_show()
    id = show.write(show.confession())
    show.writer.send(listing(show, show.uche_id))
    wait(24h * 16)
    expect read_scene(show.uche, id) == ["Is he alive?", "#"]
  })
}

test "a disabled or invited actor can be listed, and stays by name when uninvited" with test_tabs {
  play(() => {
    show = new_show()
    ngozi_id = only_invited(show, "Ngozi")
    show.writer.send(Server.people.set_disabled(show.bisi_id, true))
    show.writer.send(listing(show, show.femi_id))
    tab = show.writer.open_tab("/secrets/{show.alive}")
    tab.click("List someone by hand")
    expect tab.texts(css("dialog option"))[1..]
      == ["Bisi (bisi@example.com)", "Ngozi (ngozi@example.com)", "Uche (uche@example.com)"]

    show.writer.send(listing(show, show.bisi_id))
    show.writer.send(listing(show, ngozi_id))
    show.writer.send(Server.people.withdraw(ngozi_id))
    expect show.who_knows(show.alive).sorted() == ["Bisi", "Femi", "Ngozi"]
  })
}

test "someone who is uninvited and invited again can be listed a second time" with test_tabs {
  play(() => {
    show = new_show()
    id = show.write(show.parlour())
    first_id = only_invited(show, "Dayo")
    show.writer.send(listing(show, first_id))
    show.writer.send(Server.people.withdraw(first_id))
    second_id = only_invited(show, "Dayo")
    chief = show.writer.send(Server.casting.add("Chief", second_id))
    show.rewrite(id, written => { written.lines[3].speaker = chief })
    tab = show.writer.open_tab("/secrets/{show.alive}")
    expect tab.texts(css(".knows .name")) == ["Dayo"]
    expect tab.texts(css(".will-learn .name")) == ["Dayo", "Bisi"]

    tab.click("List someone by hand")
    tab.type("Actor or crew member", second_id)
    tab.type("How they found out", heard)
    tab.click("Add to the list")
    tab.click("List for good")
    expect tab.texts(css(".knows .name")) == ["Dayo", "Dayo"]
    expect tab.texts(css(".will-learn .name")) == ["Bisi"]
  })
}

test "if an actor opens the line as they're listed by hand, whichever came first is the entry" {
  play(() => {
    show = new_show()
    id = show.write(show.parlour())
    simulate(only: [], () => {
      replies = tasks.map_index(2, i => if i == 0 {
        show.bisi.post_call(Server.sides.open(id))
      } else {
        show.writer.post_call(listing(show, show.bisi_id))
      })

      entries = show.writer.send(Server.secrets.one(show.alive)).known_by
      expect entries.map(it => it.source is :by_hand(_)) == [replies[1].status() < 300]
    })
  })
}
