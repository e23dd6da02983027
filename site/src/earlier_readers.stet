// Warns a writer who tags a line that someone has already read, since a list can't be undone.
import locale
import ../../share/masking
import ../../share/parts { Player }
import ../../share/script { Line }
import ../../share/wording
import ../../src/scenes { PastOpening }
import ../../src/secrets { Tracked }
import ./insiders { is_on_list }

// One of this scene's lines, as someone opened it. `words` is its text in the standard form.
pub data OpenedLine { person: Player, line_id: Int, text: Text, words: Text }

pub fn lines_in(openings: [PastOpening]) -> List<OpenedLine> {
  openings.flat_map(opening => masking.shown_lines(opening.sides).map(line => OpenedLine {
    person: opening.person,
    line_id: line.id,
    text: line.text,
    words: wording.of(line.text),
  }))
}

pub view EarlierReaders(line: Line, tracked: [Tracked], opened_lines: [OpenedLine]) {
  live tags = tracked.filter(secret => line.secrets.has(secret.id))
  live words = wording.of(line.text)
  live readers = opened_lines.filter(it => it.line_id == line.id and it.words == @words)
  live same_words = unlisted_names(@readers.map(it => it.person), @tags)
  live missed = opened_lines.filter(it => {
    it.line_id == line.id
      and is_unlisted(it.person, @tags)
      and not @same_words.has(it.person.label())
  })

  live other_words = script.distinct(@missed.map(it => it.person.label()))
  live quotes = script.distinct(@missed.map(it => "“{it.text}”")).join(", ")

  if not @same_words.is_empty() {
    <p class="alert warning">
      "Already read by {locale.list(@same_words)}. Saving puts them on the list for good."
    </p>
  }
  if not @other_words.is_empty() {
    <p class="alert">
      "Read in other words by {locale.list(@other_words)}, which won't put them on the list. If those words gave it away too, put them back and save the tag before you reword the line. They were: {@quotes}"
    </p>
  }
}

fn is_unlisted(person: Player, tags: [Tracked]) -> Bool {
  tags.any(secret => not is_on_list(secret, person.id))
}

fn unlisted_names(people: [Player], tags: [Tracked]) -> List<Text> {
  script.distinct(people.filter(person => is_unlisted(person, tags)).map(person => person.label()))
}
