// Asking a writer whether a cut line is the one that's tagged, or only has the same words.
import calls { Edit, Seen }
import server/scenarios
import ../share/script { Script }
import ./main { play }
import ./scenes
import ./show { Show, line, new_show }
import ./sides { read_scene }

with scenarios

// Femi reads his harmless "Yes.", while the "Yes!" of a later scene is tagged. Returns both ids.
pub fn read_harmless_yes(show: Show) -> (Text, Text) {
  ids = (show.write(show.tea()), show.write(show.confession()))
  _ = read_scene(show.femi, ids.0)
  ids
}

fn reworded(show: Show) -> Script {
  Script { ..show.tea(), lines: [line(1, show.mama, "Tea?"), line(2, show.tunde, "Yes, please.")] }
}

test "with no answer, cutting a harmless line saves nothing and lists nobody" {
  play(() => {
    show = new_show()
    (tea, _) = read_harmless_yes(show)
    _ = if each(true, false) {
      show.writer.post_call(Server.scenes.rewrite(tea, Edit.of(show.tea(), reworded(show))))
    } else {
      show.writer.post_call(Server.scenes.remove(tea, Seen.of(show.tea())))
    }

    expect show.who_knows(show.alive).is_empty()
    expect show.who_will_learn(show.alive) == ["Femi, Ep 12 · Sc 2"]
    expect show.script_of(tea) == show.tea()
  })
}
