// A list can't be undone, so a writer is told before they put anyone on one.
import test_tabs { css }
import server/scenarios
import ../share/script { Script }
import ./main { play }
import ./show { line, new_show }
import ./sides { read_scene }

with scenarios

test "a writer who cuts a line that's tagged in another scene is told whom that lists"
    with test_tabs {
  play(() => {
    show = new_show()
    id = show.write(Script {
      ..show.parlour(),
      lines: [line(1, show.mama, "Tea?"), line(2, show.tunde, "Yes.")],
    })

    _ = read_scene(show.femi, id)
    _ = show.write(Script {
      ..show.parlour(number: 2, day: 20),
      lines: [line(1, show.mama, "Yes!", show.alive)],
    })

    warning = "“Yes.” is tagged in another scene, so cutting it here puts Femi on the list of “Chief is alive” for good."
    tab = show.writer.open_tab("/scenes/{id}/edit")
    tab.type("Line 2", "Yes…")
    expect tab.count(css(".alert.warning")) == 0
    tab.type("Line 2", "Yes, please.")
    expect tab.texts(css(".alert.warning")) == [warning]

    tab.visit("/scenes/{id}")
    tab.click("Delete scene")
    expect tab.has_text(css("dialog"), warning)
  })
}
