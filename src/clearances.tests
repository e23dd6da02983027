// Clearing crew for a secret, and withdrawing that.
import calls { Edit, Seen }
import tasks
import test_tabs { css }
import server/scenarios { becomes_true, kill, start }
import ./account { signed_in }
import ./crew
import ./main { play }
import ./people { invited }
import ./scenes
import ./secrets { Details }
import ./show { Show, assigning, clearing, read_scene, show_with_director }
import ./sides

with scenarios

fn cleared(show: Show) -> List<Text> {
  show.writer.send(Server.crew.list()).flat_map(member => member.cleared)
}

test "a writer clears the director, who opens the scene again and is then listed" with test_tabs {
  play(() => {
    (show, kemi, kemi_id) = show_with_director()
    phone = kemi.open_tab("/sides/{show.write(show.parlour())}")
    phone.click("Open the pages")
    office = show.writer.open_tab("/secrets/{show.alive}")
    expect office.is_visible("Nobody in the crew is cleared for this.")
    expect office.texts(css(".clearances option"))[1..] == ["Kemi, Director (kemi@example.com)"]
    office.type("Crew member to clear", kemi_id)
    office.click("Clear for this secret")
    expect office.texts(css(".clearances :is(h2, .name, .job)"))
      == ["Cleared crew · 1", "Kemi", "Director"]
    expect office.texts(css(".will-learn .name")).has("Kemi")
    expect becomes_true(10s, () => phone.is_visible("Your pages have changed"))
    expect show.who_knows(show.alive).is_empty() and not phone.received_text().contains("father")

    phone.click("Open the pages")
    expect phone.texts(css(".cleared :is(.speech p, .note, .badge)"))
      == ["Your father is not dead.", "Keep this secret", "Revised"]
    expect phone.count(css(".masked")) == 1 and phone.count(css(".paper .badge")) == 1
    expect show.who_knows(show.alive) == ["Kemi"] and show.who_knows(show.will).is_empty()
    for hidden in [
      Text("Chief is alive"),
      "is forged",
      "signed that will",
      copy show.alive,
      copy show.will,
    ] {
      expect not phone.received_text().contains(hidden)
    }

    office.click("Withdraw Kemi's clearance")
    expect office.texts(css(".clearances h2")) == ["Cleared crew · 0"]
    expect becomes_true(10s, () => phone.is_visible("Your pages have changed"))
  })
}

test "a line with two tags needs both clearances" {
  play(() => {
    (show, kemi, kemi_id) = show_with_director()
    id = show.write(show.parlour())
    show.rewrite(id, written => written.lines[3].secrets.push(show.will))
    show.writer.send(clearing(kemi_id, show.alive))
    expect read_scene(kemi, id)[2..4] == ["#", "#"]
    for secret_id in [copy show.alive, copy show.will] {
      expect show.who_knows(secret_id).is_empty()
      expect show.who_will_learn(secret_id)
        == ["Uche, Ep 12 · Sc 1, own", "Bisi, Ep 12 · Sc 1, cue"]
    }

    show.writer.send(clearing(kemi_id, show.will))
    expect not read_scene(kemi, id).has("#")
    expect show.who_knows(show.alive) == ["Kemi"] and show.who_knows(show.will) == ["Kemi"]
  })
}

test "a withdrawn line is never sent again, and its reader stays on the list" {
  play(() => {
    (show, kemi, kemi_id) = show_with_director()
    id = show.write(show.parlour())
    show.writer.send(clearing(kemi_id, show.alive))
    _ = read_scene(kemi, id)
    show.writer.send(clearing(kemi_id, show.alive, false))
    expect kemi.send(Server.sides.one(id)).pages is none
    expect read_scene(kemi, id)[2..4] == ["#", "#"]
    expect not kemi.post_call(Server.sides.one(id)).contains("father")

    _ = show.writer.send(assigning(show, kemi_id, ""))
    show.delete(id)
    kill()
    start([])
    expect show.who_knows(show.alive) == ["Kemi"]
  })
}

test "a change of clearance that alters nothing in a scene leaves it open" {
  play(() => {
    (show, kemi, kemi_id) = show_with_director()
    id = show.write(show.tea())
    _ = read_scene(kemi, id)
    show.writer.send(clearing(kemi_id, show.alive))
    expect kemi.send(Server.sides.one(id)).pages is not none
  })
}

test "crew who are disabled or given another role lose their episodes and clearances for good" {
  play(() => {
    (show, _, kemi_id) = show_with_director()
    _ = show.write(show.parlour())
    for secret_id in [copy show.alive, copy show.will] {
      show.writer.send(clearing(kemi_id, secret_id))
    }

    if each(true, false) {
      show.writer.send(Server.people.set_disabled(kemi_id, true))
      expect show.writer.send(clearing(kemi_id, show.alive)) fails e and e.kind is :invalid
      show.writer.send(Server.people.set_disabled(kemi_id, false))
    } else {
      show.writer.send(Server.people.set_role(kemi_id, :actor))
      show.writer.send(Server.people.set_role(kemi_id, :crew))
    }

    expect show.writer.send(Server.crew.list()).map(it => it.episodes.size + it.cleared.size) == [0]
    expect signed_in("kemi").send(Server.sides.mine()).is_empty()
  })
}

test "only a writer clears someone or does a writer's other work, and only crew can be cleared" {
  play(() => {
    (show, kemi, kemi_id) = show_with_director()
    id = show.write(show.parlour())
    for person in [copy kemi, copy show.bisi] {
      expect [
        person.post_call(clearing(kemi_id, show.alive)).status(),
        person.post_call(assigning(show, kemi_id, "12-13")).status(),
        person.post_call(Server.crew.list()).status(),
        person.post_call(Server.secrets.one(show.alive)).status(),
        person.post_call(Server.people.invite("Dayo", "dayo@example.com", :crew)).status(),
        person.post_call(Server.scenes.rewrite(id, Edit.of(show.parlour(), show.tea()))).status(),
      ].all(status => status == 403)
    }

    for other_id in [copy show.bisi_id, invited("Tola", :writer).1, Text("nobody")] {
      expect show.writer.send(clearing(other_id, show.alive)) fails e and e.kind is :invalid
    }

    expect show.writer.send(clearing(kemi_id, "nothing")) fails e and e.kind is :not_found
    expect cleared(show).is_empty()
  })
}

test "a clearance doesn't stop a secret being deleted, and goes with it" {
  play(() => {
    (show, _, kemi_id) = show_with_director()
    for secret_id in [copy show.alive, copy show.will, copy show.will] {
      show.writer.send(clearing(kemi_id, secret_id))
    }

    details = Details { title: "Chief is alive", notes: "" }
    show.writer.send(Server.secrets.remove(show.alive, Seen.of(details)))
    expect cleared(show) == [copy show.will]
  })
}

test "if crew open a scene as their clearance is withdrawn, they're listed just if it had the line" {
  play(() => {
    (show, kemi, kemi_id) = show_with_director()
    id = show.write(show.parlour())
    show.writer.send(clearing(kemi_id, show.alive))
    simulate(only: [], () => {
      _ = tasks.map_index(2, i => if i == 0 {
        kemi.post_call(Server.sides.open(id))
      } else {
        show.writer.post_call(clearing(kemi_id, show.alive, false))
      })

      had_it = show.writer.post_call(Server.scenes.openings(id)).contains("father")
      expect show.who_knows(show.alive).has("Kemi") == had_it
      expect not kemi.post_call(Server.sides.one(id)).contains("father")
    })
  })
}
