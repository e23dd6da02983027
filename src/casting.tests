import test_tabs { BrowserTab, css }
import server/scenarios { TestClient }
import ../share/pasting { Spelling }
import ../share/script { Script }
import ./account { signed_in }
import ./main { play }
import ./people { invited }
import ./show { give_part, line, new_show, part_named }

with scenarios

fn characters(tab: BrowserTab) -> List<Text> { tab.texts(css("td strong")) }

test "a writer adds, casts, renames and deletes characters" with test_tabs {
  play(() => {
    (bisi_id, tab) = (invited("bisi").1, signed_in("admin").open_tab("/cast"))
    for name in ["Mama", "Ada"] {
      tab.click("New character")
      tab.type("Character's name", name)
      tab.click("Add character")
    }

    expect characters(tab) == ["Ada", "Mama"] and tab.count(css(".badge", text: "Not cast")) == 2

    tab.click("Cast Ada")
    tab.type("Actor", bisi_id)
    tab.click("Save casting")
    expect tab.texts(css("td .name")) == ["bisi"]

    tab.click("More for Ada")
    tab.click("Rename")
    tab.type("Character's name", "mama")
    tab.click("Save name")
    expect tab.is_visible("There's already a character with that name.")
    tab.type("Character's name", "Nneka")
    tab.click("Save name")
    expect characters(tab) == ["Mama", "Nneka"]

    tab.click("More for Mama")
    tab.click("Delete")
    tab.click("Delete")
    expect characters(tab) == ["Nneka"]
  })
}

test "a recasting from a screen that's behind doesn't undo another writer's" {
  play(() => {
    (writer, bisi_id, uche_id) = (signed_in("admin"), invited("bisi").1, invited("uche").1)
    _ = writer.send(Server.casting.add("Ada", none))
    seen = Seen.of(part_named(writer, "Ada"))
    give_part(writer, "Ada", bisi_id)
    expect writer.send(Server.casting.recast(seen, uche_id)) fails e
      and e.code == "changed_elsewhere"
    expect part_named(writer, "Ada").player?.name == "bisi"
  })
}

test "an actor who is disabled or made a writer loses their parts, and can't be given one" {
  play(() => {
    (writer, bisi_id, uche_id) = (signed_in("admin"), invited("bisi").1, invited("uche").1)
    _ = writer.send(Server.casting.add("Ada", bisi_id))
    _ = writer.send(Server.casting.add("Mama", uche_id))
    writer.send(
      each(Server.people.set_disabled(bisi_id, true), Server.people.set_role(bisi_id, :writer))
    )
    expect writer.send(Server.casting.list()).map(part => part.player?.name else "") == ["", "uche"]
    expect give_part(writer, "Ada", bisi_id) fails e
      and e.message.contains("isn't one of the show's actors")
  })
}

test "an invitee can be cast before they accept, until the invitation is withdrawn" {
  play(() => {
    writer = signed_in("admin")
    writer.send(Server.people.invite("Bisi", "bisi@example.com", :actor))
    bisi = copy writer.send(Server.people.list()).filter(person => person.is_invited)[0]
    _ = writer.send(Server.casting.add("Ada", bisi.id))
    expect part_named(writer, "Ada").player?.name == "Bisi"
    writer.send(Server.people.withdraw(bisi.id))
    expect part_named(writer, "Ada").player is none
  })
}

test "before a recasting, a writer is told which secrets come with the part" with test_tabs {
  play(() => {
    show = new_show()
    _ = show.write(show.parlour())
    _ = show.write(Script {
      ..show.parlour(2),
      is_draft: true,
      lines: [line(1, show.ada, "Forged!", show.will)],
    })

    tab = show.writer.open_tab("/cast")
    tab.click("Recast Ada")
    expect tab.texts(css("dialog .alert"))
      == ["Whoever plays Ada will learn “Chief is alive” from the scenes coming up."]
    expect tab.value("Actor") == show.bisi_id
    tab.click("Cancel")
    tab.click("Recast Tunde")
    expect tab.count(css("dialog .alert")) == 0
  })
}

test "a name is taken, whichever apostrophe it has" {
  play(() => {
    (writer, (first, second)) =
      (signed_in("admin"), each(("Chief's Wife", "Chief’s Wife"), ("Chief’s Wife", "Chief's Wife")))
    (name, twin) = (as_name(first), as_name(second))
    _ = writer.send(Server.casting.add(name, none))
    nurse = writer.send(Server.casting.add("Nurse", none))
    taken = "There's already a character with that name."
    expect writer.send(Server.casting.add(twin, none)) fails e and e.message == taken
    expect writer.send(Server.casting.rename(nurse, Edit.of("Nurse", twin))) fails e
      and e.message == taken
  })
}

fn as_name(text: Str) -> CharacterName { CharacterName.of(text) else panic("it fits") }

// Each step tries to give the name to a new character, or to one of two that are there already.
test "only one character at a time has a name, however it's spelled" (
  steps: [(Spelling, Bool?); 5],
) {
  play(() => {
    writer = signed_in("admin")
    ids = [
      writer.send(Server.casting.add("Ada", none)),
      writer.send(Server.casting.add("Mama", none)),
    ]

    var holder: Text? = none
    for (spelling, which) in steps {
      id = which.map(is_first => copy ids[if is_first { 0 } else { 1 }])
      reply = match writer.send(Server.casting.list()).first_where(it => it.id == id) {
        some(part) =>
          writer.post_call(Server.casting.rename(part.id, Edit.of(part.name, spelling.name())))
        none => writer.post_call(Server.casting.add(spelling.name(), none))
      }

      expect (reply.status() < 300) == (holder is none or holder == id)
      wives = writer.send(Server.casting.list()).filter(it => it.name.ends_with("Wife"))
      expect wives.size == 1
      holder = wives[0].id
    }
  })
}
