// Warns a writer who tags or cuts a line that someone has already read, since a list can't be
// undone.
import locale
import ../../share/masking
import ../../share/parts { Player }
import ../../share/script { Line }
import ../../share/wording
import ../../src/scenes { CutReaders, CutRisk, PastOpening }
import ../../src/secrets { Tracked }

// Someone's being given one of this scene's lines. `words` is its text in the standard form.
pub data Reading { person: Player, line_id: Int, text: Text, words: Text }

pub fn readings_in(openings: [PastOpening]) -> List<Reading> {
  openings.flat_map(opening => masking.shown_lines(opening.sides).map(line => Reading {
    person: opening.person,
    line_id: line.id,
    text: line.text,
    words: wording.of(line.text),
  }))
}

// What the editor knows of who has read what. `typed` has each line's words as they are now, by id.
pub data ReadSoFar { readings: List<Reading>, cut_readers: List<CutReaders>, typed: Map<Int, Text> }

pub view EarlierReaders(line: Line, tracked: [Tracked], so_far: ReadSoFar) {
  live tags = tracked.filter(secret => line.secrets.has(secret.id))
  live same_words = unlisted_names(so_far.readers_of(line), @tags)
  live missed = so_far.readings.filter(it => {
    it.line_id == line.id and is_unlisted(it.person, @tags) and not @same_words.has(it.person.name)
  })

  live other_words = script.distinct(@missed.map(it => it.person.name))
  live quotes = script.distinct(@missed.map(it => "“{it.text}”")).join(", ")

  if not @same_words.is_empty() {
    <p class="alert warning">
      "Already read by {locale.list(@same_words)}. Saving puts them on the list for good."
    </p>
  }
  if not @other_words.is_empty() {
    <p class="alert">
      "Read in other words by {locale.list(@other_words)}, which won't put them on the list. If those words gave it away too, put them back and save the tag before you reword the line. They were: {@quotes}"
    </p>
  }
}

// `lines` is the scene as it's typed now.
pub view CutWarnings(risks: [CutRisk], lines: [Line]) {
  live taken = risks.filter(risk => {
    not lines.any(
      line => line.id == risk.line_id and wording.of(line.text) == wording.of(risk.text)
    )
  })

  for at, risk in @taken key at { <p class="alert warning">{cut_warning(risk)}</p> }
}

pub fn cut_warning(risk: CutRisk) -> Text {
  names = locale.list(risk.people.map(person => person.name))
  "“{risk.text}” is tagged in another scene, so cutting it here puts {names} on the list of “{risk.secret_title}” for good."
}

fn is_known_by(secret: Tracked, person_id: Str) -> Bool {
  secret.known_by.any(insider => insider.person.id == person_id)
}

fn is_unlisted(person: Player, tags: [Tracked]) -> Bool {
  tags.any(secret => not is_known_by(secret, person.id))
}

fn unlisted_names(people: [Player], tags: [Tracked]) -> List<Text> {
  script.distinct(people.filter(person => is_unlisted(person, tags)).map(person => person.name))
}

// Those who read this line, or read its words in one that's been cut or that this save would cut.
fn ReadSoFar.readers_of(self, line: Line) -> List<Player> {
  words = wording.of(line.text)
  here = @readings.filter(it => it.words == words and (it.line_id == line.id or @is_cut(it)))
  here.map(it => it.person) + @cut_readers.filter(it => it.words == words).flat_map(it => it.people)
}

fn ReadSoFar.is_cut(self, reading: Reading) -> Bool { @typed.get(reading.line_id) != reading.words }
