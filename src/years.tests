// A date outside the current Lagos year is shown with its year.
import test_tabs { css }
import time
import server/scenarios { TestClient, wait }
import ../share/script { Script }
import ./main { play }
import ./show { Show, date, new_show }
import ./sides

with scenarios

test "a scene that's dated next year shows its year, to writers and to its cast" with test_tabs {
  play(() => {
    show = new_show()
    _ = show.write(show.tea())
    _ = show.write(Script { ..show.confession(), shoots_on: date("2028-03-03") })
    (office, phone) = (show.writer.open_tab("/"), show.femi.open_tab("/"))
    expect office.texts(css("td .day")) == ["Wed 3 Mar", "Fri 3 Mar 2028"]
    expect office.texts(css("td .badge")) == ["Open to cast", "Opens Tue 29 Feb 2028"]
    expect phone.is_visible("Shoots Wed 3 Mar, in 2 days")
    expect phone.texts(css(".locked p, .locked .note"))
      == ["As Tunde · shoots Fri 3 Mar 2028", "Opens Tue 29 Feb 2028"]
  })
}

// It's half an hour either side of midnight in Lagos, where the year turns an hour before UTC's.
test "on every screen, a date in another year has its year" with test_tabs {
  set_time_limit(2m)
  (now, other_month, other_year) =
    each(("2027-12-31T22:30:00Z", "Jan", "2028"), ("2027-12-31T23:30:00Z", "Dec", "2027"))
  play(() => {
    wait((time.parse(now) else panic("that isn't a time")) - Clock.now())
    screens = every_screen(new_show(), ["2027-12-20", "2027-12-31", "2028-01-02", "2028-01-20"])
    expect screens.count(screen => screen.contains(other_month)) > 5
    for screen in screens {
      shortened = screen.replace("January", "Jan").replace("December", "Dec")
      for after_month in shortened.split_text(other_month).list()[1..] {
        expect after_month.trim().first_bytes(4) == other_year
      }
    }
  })
}

// What a writer and an actor are shown, with a scene on each of these days. Only the last tells
// Bisi anything, so that the forecast has a sealed scene too.
fn every_screen(show: Show, days: [Str]) -> List<Text> {
  var writers: List<Text> = [
    "/",
    "/?shelf=closed",
    "/secrets",
    "/secrets?by=actor",
    "/secrets/{show.alive}",
  ]
  var actors: List<Text> = ["/"]
  for at, day in days {
    var written = Script { ..show.confession(), number: at + 1, shoots_on: date(day) }
    if at == days.size - 1 { written.lines[1].speaker = show.ada }
    id = show.write(written)
    _ = show.uche.post_call(Server.sides.open(id))
    writers.extend(["/scenes/{id}", "/scenes/{id}/edit"])
    actors.push("/sides/{id}")
  }

  writers.map(address => screen_at(show.writer, address))
    + actors.map(address => screen_at(show.uche, address))
}

fn screen_at(person: TestClient, address: Str) -> Text {
  tab = person.open_tab(address)
  screen = tab.screen()
  tab.close()
  screen
}
