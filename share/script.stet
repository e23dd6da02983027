// A scene as the writers see it, with nothing masked.
import json { Json }
import time
import ./calendar { Audience, Stage }
import ./wording

pub const max_lines = 200

pub type Number = Int where 1 <= it <= 9_999, "Enter a number from 1 to 9,999."

pub type Heading = Text
  where not it.is_blank() and it.char_count() <= 100, "Enter a heading of up to 100 characters."

pub type Words = Text
  where not it.is_blank() and it.char_count() <= 1_000, "Write the line, in up to 1,000 characters."

// `speaker` is a character's id, or none for a stage direction. `secrets` has the ids of those that
// the line gives away. A line keeps its `id` when it's moved or reworded.
pub data Line { key id: Int, speaker: Text?, text: Words, secrets: List<Text> = [] }

// `silent` has the ids of the characters who are there without any lines.
pub data Script {
  episode: Number,
  number: Number,
  heading: Heading,
  shoots_on: time.Date,
  is_draft: Bool = false,
  silent: List<Text> = [],
  lines: List<Line> = [],
}

pub Line is Json
pub Script is Json

pub fn label(episode: Int, number: Int) -> Text { "Ep {episode} · Sc {number}" }

pub fn Script.label(self) -> Text { label(@episode, @number) }

// Where the line with this id comes, counting from 0.
pub fn Script.place(self, id: Int) -> Size? { @lines.find_where(line => line.id == id) }

pub fn Script.line(self, id: Int) -> Line? { @lines.first_where(line => line.id == id) }

pub fn Script.stage(self, now: Moment, to: Audience = :cast) -> Stage {
  spec notice = if to is :crew { 7 } else { 3 }
  claim (result is :open)
    == (not @is_draft
      and -1 <= @shoots_on.day_number() - calendar.today(now).day_number() <= notice)

  calendar.stage(@is_draft, @shoots_on, calendar.today(now), to: to)
}

// The ids of the characters in a scene, in the order that they first speak.
pub fn cast_of(lines: [Line], silent: [Text]) -> List<Text> {
  claim every line in lines {
    if line.speaker is some(id) { result.has(id) }
  }

  claim every id in silent { result.has(id) }
  claim every id in result { silent.has(id) or lines.any(line => line.speaker == id) }

  distinct(lines.filter_map(line => line.speaker) + silent)
}

pub fn Script.cast(self) -> List<Text> {
  claim every id: Text { result.has(id) == @casts(id) }

  cast_of(@lines, @silent)
}

pub spec fn Script.casts(self, character_id: Str) -> Bool {
  @silent.has(character_id)
    or any line in @lines { line.speaker is some(id) and id == character_id }
}

// The ids of the secrets that any of its lines gives away.
pub fn Script.secrets(self) -> List<Text> {
  claim every id: Text { result.has(id) == @tags(id) }

  distinct(@lines.flat_map(line => line.secrets))
}

pub spec fn Script.tags(self, secret_id: Str) -> Bool {
  any line in @lines { line.secrets.has(secret_id) }
}

// The words of each line that gives a secret away, in their standard form.
pub fn tagged_words(lines: [Line]) -> List<Text> {
  claim every line in lines {
    if line.secrets.size > 0 { result.has(wording.of_any(line.text)) }
  }

  lines.filter(line => not line.secrets.is_empty()).map(line => wording.of(line.text))
}

pub fn Script.tagged_words(self) -> List<Text> { tagged_words(@lines) }

pub fn distinct(ids: [Text]) -> List<Text> {
  claim every id in ids { result.has(id) }
  claim every id in result { ids.has(id) }
  claim every j in 0..result.size {
    every i in 0..j { result[i] != result[j] }
  }

  var found = List<Text>(), seen = Set<Text>()
  for id in ids {
    invariant every other: Text { seen.has(other) == found.has(other) }

    if seen.add(id) { found.push(id) }
  }

  found
}
