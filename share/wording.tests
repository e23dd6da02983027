test of {
  " “Don’t,” she said—twice…\n" => "don t she said twice"
  "O\u{323}LA\u{301} lives."    => "ọlá lives"
  "He li\u{ad}ves\u{200b}."     => "he lives"
  "₦5,000 🎬"                   => "₦5 000 🎬"
  " … "                         => "…"
}

test "other words are never the same" {
  lines = ["He is now here.", "He is nowhere.", "We'll.", "Well.", "Ọkọ.", "Oko.", "Ọkọ̀.", "…", "?"]
  expect Set.of(lines.map(line => of(line))).size == lines.size
}

expect of("\u{1d160}".repeat(1_000)).size <= 4_000
