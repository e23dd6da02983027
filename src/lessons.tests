// What the panel beside a scene says that each of its cast gets from it.
import test_tabs { css }
import server/scenarios { wait }
import ./main { play }
import ./show { new_show }

with scenarios

test "a closed scene says that its actor never opened the line" with test_tabs {
  play(() => {
    show = new_show()
    id = show.write(show.confession())
    wait(24h * 21)
    tab = show.writer.open_tab("/scenes/{id}")
    expect tab.texts(css(".reader .name")) == ["Uche", "Femi"]
    expect tab.texts(css(".lessons li"))
      == ["Gets no secrets", "Never opened the line that gives away “Chief is alive”"]
  })
}
