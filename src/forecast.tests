import server/scenarios { wait }
import ./main { play }
import ./secrets
import ./show { Show, clearing, give_part, new_show, read_scene, show_with_director }

with scenarios

test "the forecast has each person's first chance, and leaves out drafts and closed scenes" {
  play(() => {
    show = new_show()
    _ = show.write(Script { ..show.parlour(number: 1, day: 5), is_draft: true })
    _ = show.write(show.parlour(number: 2, day: 20))
    _ = show.write(show.parlour(number: 3, day: 10))
    _ = show.write(show.parlour(number: 4, day: 1))
    expect show.who_will_learn(show.will) == ["Uche, Ep 12 · Sc 4, own"]
    wait(48h)
    expect show.who_will_learn(show.alive) == ["Uche, Ep 12 · Sc 3, own", "Bisi, Ep 12 · Sc 3, cue"]
  })
}

test "those who were going to learn a secret are just those who know it once everyone has read" {
  play(() => {
    show = new_show()
    id = show.write(show.parlour())
    _ = read_scene(show.uche, id)
    expect show.who_will_learn(show.alive) == ["Bisi, Ep 12 · Sc 1, cue"]
    _ = (read_scene(show.bisi, id), read_scene(show.femi, id))
    expect show.who_will_learn(show.alive).is_empty()
      and show.who_knows(show.alive) == ["Uche", "Bisi"]
  })
}

test "the forecast follows a recasting, and the old actor is marked as cut off" {
  play(() => {
    show = new_show()
    id = show.write(show.parlour())
    _ = (read_scene(show.uche, id), read_scene(show.bisi, id))
    give_part(show.writer, "Ada", none)
    expect show.who_will_learn(show.alive) == ["Whoever plays Ada, Ep 12 · Sc 1, cue"]
    give_part(show.writer, "Ada", show.femi_id)
    expect show.who_will_learn(show.alive) == ["Femi, Ep 12 · Sc 1, cue"]
    expect show.writer.send(Server.secrets.one(show.alive)).known_by.map(it => it.is_cut_off)
      == [false, true]
  })
}

test "each kind of reader is sent in the form that earlier releases' pages expect" {
  play(() => {
    (show, _, kemi_id) = show_with_director()
    _ = show.write(show.parlour())
    give_part(show.writer, "Ada", none)
    show.writer.send(clearing(kemi_id, show.alive))
    sent = show.writer.post_call(Server.secrets.one(show.alive))
    expect sent.contains(`"name":"Uche","is_cast":true,"parts":[{"id":"` + show.mama)
    expect sent.contains(`"name":"Whoever plays Ada","is_cast":false,"parts":[{"id":"` + show.ada)
    expect sent.contains(`"is_cast":false,"parts":[],"job":"Director","cleared":["` + show.alive)
  })
}
