// Giving crew their jobs and episodes.
import calls { Edit }
import test_tabs { css }
import server/scenarios { TestClient }
import ../share/posts { Duties }
import ./main { play }
import ./people { id_of, invited }
import ./show { Show, assigning, duties_of, new_show, show_with_director }

with scenarios

test "a writer sets a crew member's job and episodes, and sees them by the name" with test_tabs {
  play(() => {
    (_, tab) = (invited("Kemi", :crew), invited("Tola", :writer).0.open_tab("/people"))
    expect tab.texts(css("td :is(.job, .episodes)")) == ["Crew", "No episodes"]
    tab.click("Manage kemi@example.com")
    tab.click("Set job and episodes")
    tab.type("Job", "Director")
    tab.type("Episodes", "18-15")
    tab.click("Save")
    expect tab.is_visible("Enter episodes from 1 to 9,999, as in “12, 15-18”.")
    tab.type("Episodes", "15-18,12, 16")
    tab.click("Save")
    expect tab.texts(css("td :is(.job, .episodes)")) == ["Director", "Ep 12, 15-18"]

    tab.click("Manage kemi@example.com")
    tab.click("Set job and episodes")
    expect tab.value("Episodes") == "12, 15-18"
    tab.type("Job", " ")
    tab.type("Episodes", "")
    tab.click("Save")
    expect tab.texts(css("td :is(.job, .episodes)")) == ["Crew", "No episodes"]
  })
}

test "the server refuses bad episodes, a long job and anyone but crew, and changes nothing" {
  play(() => {
    (show, _, kemi_id) = show_with_director()
    (before, valid) = (duties_of(show, kemi_id), assigning(show, kemi_id, "7777"))
    for (was, now) in [
      ("7777", Text("18-15")),
      ("7777", "0"),
      ("7777", "10000"),
      ("7777", "twelve"),
      (kemi_id[..], copy show.bisi_id),
    ] {
      call = calls.ExportCall { ..valid, body: valid.body.replace("\"{was}\"", "\"{now}\"") }
      expect show.writer.send(call) fails e and e.kind is :invalid
    }

    longest = Duties { job: posts.Job.of("ọ".repeat(40)) else panic("it fits"), episodes: "12" }
    renaming = Server.crew.assign(kemi_id, Edit.of(before, longest))
    too_long = calls.ExportCall {
      ..renaming,
      body: renaming.body.replace(longest.job, "ọ".repeat(41)),
    }

    expect show.writer.send(too_long) fails e and e.kind is :invalid
    expect duties_of(show, kemi_id) == before
    expect show.writer.send(renaming) == longest
  })
}

test "a disabled crew member loses their episodes, and can't be given any until they're enabled" {
  play(() => {
    (show, _, kemi_id) = show_with_director()
    from_an_old_form = assigning(show, kemi_id, "12-13")
    show.writer.send(Server.people.set_disabled(kemi_id, true))
    expect show.writer.send(assigning(show, kemi_id, "12")) fails e and e.kind is :invalid
    show.writer.send(Server.people.set_disabled(kemi_id, false))
    expect show.writer.send(from_an_old_form) fails _
    expect duties_of(show, kemi_id) == Duties { job: "Director", episodes: "" }
  })
}

test "a new link keeps a crew member's post, but a new role or a new account doesn't" {
  play(() => {
    (show, inviting) = (new_show(), Server.people.invite("Dayo", "dayo@example.com", :crew))
    show.writer.send(inviting)
    id = id_of(show.writer, "dayo")
    _ = show.writer.send(assigning(show, id, "12"))
    show.writer.send(inviting)
    expect duties_of(show, id) == Duties { job: "Director", episodes: "12" }
    match each(0..3) {
      0 => show.writer.send(Server.people.set_role(id, :actor))
      1 => show.writer.send(Server.people.set_role(id, :writer))
      else => show.writer.send(Server.people.withdraw(id))
    }

    show.writer.send(inviting)
    expect duties_of(show, id_of(show.writer, "dayo")) == Duties { job: "", episodes: "" }
  })
}
