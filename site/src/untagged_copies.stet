// Tells a writer when a line lacks a tag that the same words have on another.
import calls
import icons { Icon }
import locale
import ../../share/script { Line }
import ../../share/wording
import ../../src/scenes
import ../../src/secrets { Tracked }

// `by_words` has the ids of the secrets that each line's words are tagged with, in this scene as
// it's typed or in any other as it's saved. `scene_id` is none for a new scene.
pub helper tags_anywhere(scene_id: Text?, lines: [Line]) {
  live typed = script.distinct(lines.map(line => wording.of(line.text)))
  var asked = @typed
  live latest = Server.scenes.tags_elsewhere(scene_id, @asked)
  live elsewhere = calls.keep_previous(@latest)
  pub live by_words: Map<Text, List<Text>> = with_tags_of(lines, @elsewhere.value else Map())

  // Each request has the whole scene's words, so it waits for a pause in the typing.
  task ask {
    restart on @typed

    await sleep(300ms)
    @asked = @typed
  }
}

fn with_tags_of(lines: [Line], take tags: Map<Text, List<Text>>) -> Map<Text, List<Text>> {
  for line in lines {
    for id in line.secrets { tags.get_or_insert(wording.of(line.text), []).push(id) }
  }

  tags
}

pub view MissingTags(line: Line, tags_by_words: Map<Text, List<Text>>, tracked: [Tracked]) {
  live ids = tags_by_words.get(wording.of(line.text)) else []
  live titles = tracked
    .filter(secret => @ids.has(secret.id) and not line.secrets.has(secret.id))
    .map(secret => "“{secret.details.title}”")

  if not @titles.is_empty() {
    <span class="note missing-tags">
      <Icon name={icons.triangle_alert}/>
      "Another line with these words is tagged {locale.list(@titles)}."
    </span>
  }
}
