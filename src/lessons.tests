// What the panel beside a scene says that each of its cast gets from it.
import test_tabs { css }
import server/scenarios { wait }
import ../share/script { Script }
import ./main { play }
import ./secrets
import ./show { march, new_show }
import ./sides

with scenarios

test "a closed scene says that its actor never opened the line" with test_tabs {
  play(() => {
    show = new_show()
    id = show.write(show.confession())
    wait(24h * 21)
    tab = show.writer.open_tab("/scenes/{id}")
    expect tab.texts(css(".reader .name")) == ["Uche", "Femi"]
    expect tab.texts(css(".lessons li"))
      == ["Gets no secrets", "Never opened the line that gives away “Chief is alive”"]
  })
}

// The forecast is proved to name just those whom a scene can still tell. The writer looks on
// 5 March, when these days give scenes that are closed, open and sealed.
test "a scene and its editor say that someone learns a secret just if the forecast does"
    with test_tabs {
  set_time_limit(2m)
  (day, is_draft, tries_to_open) = (each(2, 3, 4, 8, 9), each(false, true), each(false, true))
  play(() => {
    show = new_show()
    id = show.write(Script { ..show.confession(), shoots_on: march(day), is_draft })
    if tries_to_open { _ = show.femi.post_call(Server.sides.open(id)) }
    wait(24h * 4)
    secret = show.writer.send(Server.secrets.one(show.alive))
    expected = if not secret.known_by.is_empty() {
      "Already knows “Chief is alive”"
    } else if is_draft or not secret.will_learn.is_empty() {
      "Learns “Chief is alive” from their own line"
    } else {
      "Never opened the line that gives away “Chief is alive”"
    }

    for address in ["/scenes/{id}", "/scenes/{id}/edit"] {
      tab = show.writer.open_tab(address)
      expect tab.texts(css(".lessons li")) == ["Gets no secrets", expected]
    }
  })
}
