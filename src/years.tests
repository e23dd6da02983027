// A date outside the current Lagos year is shown with its year.
import test_tabs { css }
import time
import server/scenarios
import ../share/script { Script }
import ./main { play }
import ./show { new_show }

with scenarios

fn date(text: Str) -> time.Date { time.Date.parse(text) else panic("that isn't a date") }

test "a scene that's dated next year shows its year, to writers and to its cast" with test_tabs {
  play(() => {
    show = new_show()
    _ = show.write(show.tea())
    _ = show.write(Script { ..show.confession(), shoots_on: date("2028-03-03") })
    (office, phone) = (show.writer.open_tab("/"), show.femi.open_tab("/"))
    expect office.texts(css("td .day")) == ["Wed 3 Mar", "Fri 3 Mar 2028"]
    expect office.texts(css("td .badge")) == ["Open to cast", "Opens Tue 29 Feb 2028"]
    expect phone.is_visible("Shoots Wed 3 Mar, in 2 days")
    expect phone.texts(css(".locked p, .locked .note"))
      == ["As Tunde · shoots Fri 3 Mar 2028", "Opens Tue 29 Feb 2028"]
  })
}
