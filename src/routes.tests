import calls { Edit, Seen }
import server/access_test { Customer }
import server/request_search
import server/scenarios { anonymous }
import server/two_worlds
import ../share/posts { Duties }
import ../share/script { Script }
import ./account { signed_in }
import ./casting
import ./crew
import ./main { play }
import ./people { invited }
import ./secrets { Details }
import ./show { ask_for_episodes, give_part, line, march, new_show, part_named }

// This fails if an actor or a crew member can see or change what's another's, or use what's only
// for writers. It finds each export by itself, so one that's added later is tested too.
test "each route keeps actors apart, and out of the writers' room" with scenarios {
  set_time_limit(5m)
  access_test.run(play, set_up_users, [:shared("/_calls/reset/*")])
}

// The test above can't repeat a call that only works once, so these are tried by hand.
test "an actor can't write a scene, take a part or delete a character" with scenarios {
  play(() => {
    show = new_show()
    mama = Seen.of(part_named(show.writer, "Mama"))
    expect show.bisi.send(Server.scenes.add(show.parlour())) fails e and e.kind is :forbidden
    untagged =
      Edit.of(show.parlour(), Script { ..show.parlour(), lines: [line(1, show.ada, "Me.")] })
    rewriting = Server.scenes.rewrite(show.write(show.parlour()), untagged)
    expect show.bisi.send(rewriting) fails e and e.kind is :forbidden
    expect show.bisi.send(Server.casting.recast(mama, show.bisi_id)) fails e
      and e.kind is :forbidden
    expect show.bisi.send(Server.casting.remove(mama)) fails e and e.kind is :forbidden
  })
}

// This sends thousands of generated requests, and fails if any breaks a rule or gets a 500.
test "no request breaks a rule" (seed: request_search.Seed) with scenarios {
  set_time_limit(5m)
  request_search.run(play, seed, set_up_users)
}

// This plays a scene twice, changing only a secret, and fails if any route then sends an outsider
// something different.
test "only writers can tell what an actor's email address is" with scenarios {
  set_time_limit(5m)
  two_worlds.run(play, worlds => {
    (admin, (bo, bo_id)) = (signed_in("admin"), invited("bo"))
    _ = worlds.secretly_either(
      owner: admin,
      outsiders: [bo, anonymous()],
      () => admin.post_call(Server.people.invite("Ann", "ann@example.com", :actor)),
      () => admin.post_call(Server.people.invite("Ann", "amy@example.com", :actor)),
    )

    // It can't make up these calls' arguments by itself.
    listing = Server.secrets.list_by_hand("nothing", bo_id, march(1), "Overheard it")
    clearing = Server.crew.set_clearance(bo_id, "nothing", true)
    for call in [listing, clearing] { _ = (bo.post_call(call), anonymous().post_call(call)) }
    ask_for_episodes([bo, anonymous()])
  })
}

// What a writer may use comes after `except`, so that a route that's added later is refused too.
const only_for_showrunners = """
  /_calls/people/* except /_calls/people/list /_calls/people/invite /_calls/people/withdraw
  /_calls/people/set_disabled
  """

// This is called for each of two actors, on one server. Each has an episode, with its own crew.
fn set_up_users(name: Str) -> Customer {
  ((actor, actor_id), (signed_out, signed_out_id), admin) =
    (invited(name), invited("old-{name}"), signed_in("admin"))
  expect signed_out.post("/_calls/sign_out", "").status() == 204
  ((writer, _), (leaver, leaver_id)) =
    (invited("writer-{name}", :writer), invited("left-{name}", :writer))
  part = admin.send(Server.casting.add("Part of {name}", actor_id))
  give_part(admin, "Part of {name}", actor_id)
  secret = admin.send(Server.secrets.add(Details { title: "Secret of {name}", notes: "" }))
  is_first = name == access_test.names[0]
  scene = admin.send(Server.scenes.add(Script {
    episode: if is_first { 1 } else { 2 },
    number: 1,
    heading: "Room of {name}",
    shoots_on: march(2),
    lines: [line(1, part, "Words of {name}", secret)],
  }))

  actor.send(Server.sides.open(scene))

  (director, director_id) = invited("director-{name}", :crew)
  duties = Duties { job: "Director of {name}", episodes: if is_first { "1" } else { "2" } }
  _ = admin.send(Server.crew.assign(director_id, Edit.of(Duties { job: "", episodes: "" }, duties)))
  admin.send(Server.crew.set_clearance(director_id, secret, true))
  director.send(Server.sides.open(scene))

  // These give the search for a broken rule a working request of each kind to start from.
  unused = Details { title: "Unused by {name}", notes: "" }
  admin.send(Server.secrets.remove(admin.send(Server.secrets.add(unused)), Seen.of(unused)))
  extra = admin.send(Server.casting.add("Extra of {name}", none))
  _ = admin.send(Server.casting.rename(extra, Edit.of("Extra of {name}", "Guard of {name}")))
  _ = admin.send(Server.casting.add("Cameo of {name}", none))
  admin.send(Server.casting.remove(Seen.of(part_named(admin, "Cameo of {name}"))))
  saved = copy admin.send(Server.scenes.one(scene)).script
  spare = Script { ..saved, number: 2 }
  admin.send(Server.scenes.remove(admin.send(Server.scenes.add(spare)), Seen.of(spare)))

  // An edit only works on the value that it began from, so each is undone for the replays.
  (rewritten, renamed) =
    (Script { ..saved, silent: [copy part] }, Duties { ..duties, job: "Grip of {name}" })
  _ = admin.send(Server.scenes.rewrite(scene, Edit.of(saved, rewritten)))
  _ = admin.send(Server.scenes.rewrite(scene, Edit.of(rewritten, saved)))
  _ = admin.send(Server.crew.assign(director_id, Edit.of(duties, renamed)))
  _ = admin.send(Server.crew.assign(director_id, Edit.of(renamed, duties)))

  admin.send(Server.secrets.list_by_hand(secret, signed_out_id, march(1), "Overheard it"))
  admin.send(Server.people.set_role(invited("demoted-{name}", :writer).1, :actor))

  Customer {
    people: [actor, director],
    staff: [copy admin, copy writer],
    staff_only: [
      "/_calls/casting/*", "/_calls/crew/*", "/_calls/people/*", "/_calls/questions/*",
      "/_calls/scenes/*", "/_calls/schedule/*", "/_calls/secrets/*",
    ],
    refused: [(signed_out, "/_calls/account/me"), (writer, only_for_showrunners)],
    leavers: [(leaver, admin.new_call(Server.people.set_disabled(leaver_id, true)))],
  }
}
