// Warns a writer who tags a line that someone has already read, since a list can't be undone.
import locale
import ../../share/masking { ShownLine }
import ../../share/parts { Player }
import ../../share/script { Line }
import ../../src/scenes { CutReaders, PastOpening }
import ../../src/secrets { Tracked }

// What the editor knows of who has read what. `openings` are this scene's, and `lines` is the scene
// as it's typed now.
pub data ReadSoFar { openings: List<PastOpening>, cut_readers: List<CutReaders>, lines: List<Line> }

pub view EarlierReaders(line: Line, tracked: [Tracked], so_far: ReadSoFar) {
  live tags = tracked.filter(secret => line.secrets.has(secret.id))
  live same_words = unlisted_names(so_far.readers_of(line), @tags)
  live other_words = unlisted_names(so_far.readers_of_any_wording(line.id), @tags)
    .filter(name => not @same_words.has(name))

  if not @same_words.is_empty() {
    <p class="alert warning">
      "Already read by {locale.list(@same_words)}. Saving puts them on the list for good."
    </p>
  }
  if not @other_words.is_empty() {
    <p class="alert">
      "Read in other words by {locale.list(@other_words)}, which won't put them on the list. If those words gave it away too, save the tag before you reword the line."
    </p>
  }
}

fn is_known_by(secret: Tracked, person_id: Str) -> Bool {
  secret.known_by.any(insider => insider.person.id == person_id)
}

fn unlisted_names(people: [Player], tags: [Tracked]) -> List<Text> {
  unlisted = people.filter(person => tags.any(secret => not is_known_by(secret, person.id)))
  script.distinct(unlisted.map(person => person.name))
}

// Those who read this line, or read its words in one that's been cut or that this save would cut.
fn ReadSoFar.readers_of(self, line: Line) -> List<Player> {
  here = @readers_where(given => {
    given.text == line.text
      and (given.id == line.id or not @lines.any(it => it.id == given.id and it.text == given.text))
  })

  here + @cut_readers.filter(it => it.words == line.text).flat_map(it => it.people)
}

fn ReadSoFar.readers_of_any_wording(self, line_id: Int) -> List<Player> {
  @readers_where(given => given.id == line_id)
}

fn ReadSoFar.readers_where(self, is_wanted: fn(ShownLine) -> Bool) -> List<Player> {
  @openings
    .filter(opening => masking.shown_lines(opening.sides).any(given => is_wanted(given)))
    .map(opening => opening.person)
}
