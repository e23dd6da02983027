// Warns a writer who tags a line that someone has already read, since a list can't be undone.
import locale
import ../../share/masking
import ../../share/script { Line }
import ../../src/scenes { PastOpening }
import ../../src/secrets { Tracked }

pub view EarlierReaders(line: Line, tracked: [Tracked], openings: [PastOpening]) {
  live tags = tracked.filter(secret => line.secrets.has(secret.id))
  live unlisted =
    openings.filter(opening => @tags.any(secret => not is_known_by(secret, opening.person.id)))
  live same_words =
    names(@unlisted.filter(opening => masking.has_line(opening.sides, line.id, line.text)))
  live other_words = names(@unlisted.filter(opening => had_any_wording(opening, line.id)))
    .filter(name => not @same_words.has(name))

  if not @same_words.is_empty() {
    <p class="alert warning">
      "Already read by {locale.list(@same_words)}. Saving puts them on the list for good."
    </p>
  }
  if not @other_words.is_empty() {
    <p class="alert">
      "Read in other words by {locale.list(@other_words)}, which won't put them on the list. If those words gave it away too, save the tag before you reword the line."
    </p>
  }
}

fn is_known_by(secret: Tracked, person_id: Str) -> Bool {
  secret.known_by.any(insider => insider.person.id == person_id)
}

fn had_any_wording(opening: PastOpening, line_id: Int) -> Bool {
  masking.shown_lines(opening.sides).any(line => line.id == line_id)
}

fn names(openings: [PastOpening]) -> List<Text> {
  script.distinct(openings.map(it => it.person.name))
}
