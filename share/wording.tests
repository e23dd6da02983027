test of {
  " “Don’t,” she said—twice…\n" => "dontshesaidtwice"
  "O\u{323}LA\u{301} lives."    => "ọlálives"
  "He li\u{ad}ves\u{200b}."     => "helives"
  "₦5,000 🎬"                   => "₦5000🎬"
  " … "                         => "…"
  "? !"                         => "? !"
}

test "other words are never the same" {
  lines = ["He is here.", "Here he is.", "Well.", "Will.", "Ọkọ.", "Oko.", "Ọkọ̀.", "…", "?"]
  expect Set.of(lines.map(line => of(line))).size == lines.size
}

expect of("We'll.") == of("Well.") and of("He is now here.") == of("He is nowhere.")

expect of("\u{1d160}".repeat(1_000)).size <= 4_000

const marks = (unicode.category_ranges("P") else []) + (unicode.category_ranges("Z") else [])

// Any of Unicode's spaces and punctuation marks.
fn mark(range: u16, offset: u8) -> Char {
  at = Int(range) * 2 % marks.size
  Char.of(marks[at] + Int(offset) % (marks[at + 1] - marks[at] + 1)) else panic("it's a mark")
}

test "a space or a mark makes no difference, wherever it's put in a line that has words" (
  rest: Text,
  insertions: List<(u8, u16, u8)>,
) {
  text = "Ọlá paid 5000{rest}"
  var letters = List<Char>()
  for letter in text.chars { letters.push(letter) }
  for (at, range, offset) in insertions {
    letters.insert(Int(at) % (letters.size + 1), mark(range, offset))
  }

  expect of(letters.map(it => "{it}").join("")) == of(text)
}
