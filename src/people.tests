import test_tabs { css }
import server/scenarios { TestClient, anonymous, checkpoint, wait }
import ./account { mailed_code, signed_in }
import ./casting
import ./main { play }
import ./people
import ./reset
import ./roles { Role }
import ./secrets
import ./show { march, new_show, part_named }

// Returns someone whom the admin has invited, and their account's id.
pub fn invited(name: Str, role: Role = :actor) -> (TestClient, Text) {
  (admin, since) = (signed_in("admin"), checkpoint())
  login = name.lower_ascii().replace(" ", ".")
  admin.send(Server.people.invite(name, "{login}@example.com", role))
  anonymous().send(Server.reset.set_password(mailed_code(login, since), "a-password"))
  (signed_in(login), id_of(admin, login))
}

pub fn id_of(staff: TestClient, name: Str) -> Text {
  everyone = staff.send(Server.people.list())
  copy (everyone.first_where(it => it.email == "{name}@example.com") else panic("not listed")).id
}

test "the showrunner invites a writer, demotes them, and disables them" with scenarios, test_tabs {
  play(() => {
    (office, since) = (signed_in("admin").open_tab("/account"), checkpoint())
    office.click("People")
    office.click("Invite someone")
    office.type("Their name", "ann")
    office.type("Their email", "ann@example.com")
    office.type("Their role", "writer")
    office.click("Invite")
    anonymous().send(Server.reset.set_password(mailed_code("ann", since), "a-password"))

    ann = signed_in("ann")
    expect ann.send(Server.people.list()).size == 2
    office.click("Manage ann@example.com")
    office.click("Make actor")
    office.click("Change role")
    expect ann.send(Server.people.list()) fails e and e.kind is :forbidden
    office.click("Manage ann@example.com")
    office.click("Disable account")
    office.click("Disable")
    expect office.texts(css("td .badge")) == ["Disabled"]
    expect ann.send(Server.people.list()) fails e and e.kind is :signed_out
  })
}

test "writers can't give a role, or change their equals or the showrunner" with scenarios {
  play(() => {
    ((ann, _), _) = (invited("ann", :writer), invited("bo", :writer))
    inviting = Server.people.invite("cy", "cy@example.com", :writer)
    expect ann.send(inviting) fails e and e.kind is :forbidden
    for person in ann.send(Server.people.list()) {
      expect ann.send(Server.people.set_disabled(person.id, true)) fails e and e.kind is :forbidden
    }
  })
}

test "a showrunner can disable another, even the first, but not themselves" with scenarios {
  play(() => {
    ((ann, ann_id), first) = (invited("ann", :showrunner), signed_in("admin"))
    ann.send(Server.people.set_disabled(id_of(ann, "admin"), true))
    expect first.send(Server.people.list()) fails e and e.kind is :signed_out
    expect ann.send(Server.people.set_disabled(ann_id, true)) fails e and e.kind is :forbidden
  })
}

test "a writer can only invite actors and crew, and can send a new link or withdraw it"
    with scenarios, test_tabs {
  play(() => {
    tab = invited("ngozi", :writer).0.open_tab("/people")
    tab.click("Invite someone")
    expect tab.texts(css("dialog option")) == ["Actor", "Crew"]
    tab.type("Their name", "Bisi")
    tab.type("Their email", "bisi@example.com")
    tab.click("Invite")
    expect tab.texts(css("td .name")) == ["Bisi", "ngozi", "Showrunner"]
      and tab.count(css("td button")) == 1

    since = checkpoint()
    tab.click("Manage bisi@example.com")
    tab.click("Send a new link")
    code = mailed_code("bisi", since)
    tab.click("Manage bisi@example.com")
    tab.click("Withdraw invitation")
    expect tab.texts(css("td .name")) == ["ngozi", "Showrunner"]
    expect anonymous().send(Server.reset.set_password(code, "a-password")) fails _
  })
}

// That would make them an actor without putting them on the lists.
test "a writer who has accepted can't be invited again as an actor" with scenarios {
  play(() => {
    (ngozi, _) = invited("ngozi", :writer)
    expect signed_in("admin")
      .send(Server.people.invite("ngozi", "ngozi@example.com", :actor)) fails _
    expect ngozi.send(Server.account.me()).role is :writer
  })
}

fn names_at(writer: TestClient, email: Str) -> List<Text> {
  writer.send(Server.people.list()).filter(it => it.email == email).map(it => Text(it.name))
}

test "someone else can't be invited at a pending invitation's address, until it's withdrawn"
    with scenarios, test_tabs {
  play(() => {
    (show, (tola, _), start) = (new_show(), invited("Tola", :writer), checkpoint())
    tola.send(Server.people.invite("Dayo", "agent@example.com", :actor))
    (dayo_id, code) = (id_of(tola, "agent"), mailed_code("agent", start))
    _ = tola.send(Server.casting.add("Chief", dayo_id))
    tola.send(Server.secrets.list_by_hand(show.alive, dayo_id, march(1), "Told at his audition"))

    (tab, since) = (tola.open_tab("/people"), checkpoint())
    tab.click("Invite someone")
    tab.type("Their name", "Sade")
    for email in ["agent@example.com", "AGENT@example.com"] {
      tab.type("Their email", email)
      tab.click("Invite")
      expect tab.has_text(css("dialog"), "Dayo has been invited at that address")
    }

    tab.click("Cancel")
    wait(1m)
    expect since.outgoing_calls("MAIL").is_empty()
    expect names_at(tola, "agent@example.com") == ["Dayo"]
      and show.who_knows(show.alive) == ["Dayo"]
    expect part_named(tola, "Chief").player?.name == "Dayo"

    tab.click("Manage agent@example.com")
    match each(0..3) {
      0 => anonymous().send(Server.reset.set_password(code, "a-password"))
      1 => {
        tab.click("Send a new link")
        anonymous().send(Server.reset.set_password(mailed_code("agent", since), "a-password"))
      }
      else => {
        tab.click("Withdraw invitation")
        tola.send(Server.people.invite("Sade", "agent@example.com", :actor))
        expect names_at(tola, "agent@example.com") == ["Sade"]
        expect part_named(tola, "Chief").player is none and show.who_knows(show.alive) == ["Dayo"]
        return
      }
    }

    expect signed_in("agent").send(Server.account.me()).name == "Dayo"
  })
}

test "a pending invitation is renewed under its own name, and refused under any other"
    with scenarios {
  play(() => {
    ((tola, _), admin) = (invited("Tola", :writer), signed_in("admin"))
    admin.send(Server.people.invite("Dayo O'Neil", "agent@example.com", Role.all[each(0..4)]))
    for writer in [tola, copy admin] {
      expect writer.send(Server.people.invite("Sade", "Agent@Example.com", :actor)) fails e
        and e.message.starts_with("Dayo O'Neil has been invited")
    }

    for email in [" agent@example.com ", "agent@example.com\n"] {
      expect admin.send(Server.people.invite("Sade", email, :actor)) fails e and e.kind is :invalid
    }

    admin.send(Server.people.invite("DAYO O’NEIL", "agent@example.com", :actor))
    expect names_at(admin, "agent@example.com") == ["DAYO O’NEIL"]
  })
}
