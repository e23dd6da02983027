// Joining the crew, and leaving it.
import test_tabs { css }
import server/scenarios { kill, start }
import ./account
import ./casting
import ./main { play }
import ./people { id_of, invited }
import ./roles { Role }
import ./secrets
import ./show { Show, give_part, new_show, part_named }

with scenarios

fn role_of(show: Show, id: Str) -> Role? {
  show.writer.send(Server.people.list()).first_where(it => it.id == id)?.role
}

test "a writer invites, uninvites and disables crew, but can't change a role" {
  play(() => {
    (show, (tola, _), (kemi, kemi_id)) =
      (new_show(), invited("Tola", :writer), invited("Kemi", :crew))
    tola.send(Server.people.invite("Dayo", "dayo@example.com", :crew))
    dayo_id = id_of(tola, "dayo")
    kill()
    start([])
    expect role_of(show, dayo_id) is some(:crew) and kemi.send(Server.account.me()).role is :crew
    expect tola.send(Server.people.set_role(kemi_id, :actor)) fails e and e.kind is :forbidden
    expect tola.send(Server.people.set_role(show.bisi_id, :crew)) fails e and e.kind is :forbidden
    tola.send(Server.people.withdraw(dayo_id))
    expect role_of(show, dayo_id) is none
    tola.send(Server.people.set_disabled(kemi_id, true))
    expect kemi.send(Server.account.me()) fails e and e.kind is :signed_out
  })
}

test "only the showrunner can invite someone again in another role" {
  (first, second) = each((Role.actor, Role.crew), (Role.crew, Role.actor))
  play(() => {
    (show, (tola, _)) = (new_show(), invited("Tola", :writer))
    for _ in 0..2 {
      tola.send(Server.people.invite("Dayo", "dayo@example.com", first))
    }

    id = id_of(tola, "dayo")
    if first is :actor { give_part(tola, "Ada", id) }
    again = Server.people.invite("Dayo", "dayo@example.com", second)
    expect tola.send(again) fails e and e.kind is :forbidden
    expect role_of(show, id) == first
    show.writer.send(again)
    expect role_of(show, id) == second and part_named(tola, "Ada").player?.id != id
  })
}

test "a writer who is made crew goes on every list, and isn't in the writers' room" with test_tabs {
  play(() => {
    (show, (tola, tola_id)) = (new_show(), invited("Tola", :writer))
    show.writer.send(Server.people.set_role(tola_id, :crew))
    expect show.who_knows(show.alive) == ["Tola"] and show.who_knows(show.will) == ["Tola"]
    expect tola.send(Server.secrets.list()) fails e and e.kind is :forbidden
    expect show.writer.open_tab("/secrets/{show.alive}")
      .is_visible("The writers' room knows too: Showrunner.")
    tab = tola.open_tab("/")
    expect tab.texts(css("h1")) == ["Your scenes"] and tab.count(css("nav a")) == 0
  })
}

test "an actor who is made crew loses their parts, can't be cast, and goes on no list"
    with test_tabs {
  play(() => {
    (show, (_, kemi_id)) = (new_show(), invited("Kemi", :crew))
    _ = show.write(show.parlour())
    tab = show.writer.open_tab("/people")
    tab.click("Manage femi@example.com")
    tab.click("Make crew")
    expect tab.is_visible("They'll lose any parts that they play, and go on no new list.")
    tab.click("Change role")
    expect part_named(show.writer, "Tunde").player is none
    for id in [copy show.femi_id, kemi_id] {
      expect give_part(show.writer, "Tunde", id) fails e and e.field == "actor_id"
      expect show.writer.send(Server.casting.add("Gateman", id)) fails e and e.field == "actor_id"
    }

    tab.visit("/cast")
    tab.click("Cast Tunde")
    expect tab.texts(css("dialog option"))
      == ["Nobody yet", "Bisi (bisi@example.com)", "Uche (uche@example.com)"]

    show.writer.send(Server.people.set_role(show.femi_id, :actor))
    give_part(show.writer, "Tunde", show.femi_id)
    expect show.who_knows(show.alive).is_empty() and show.who_knows(show.will).is_empty()
  })
}
