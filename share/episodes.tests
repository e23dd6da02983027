fn tidied(typed: Str) -> Text? { Typed.of(typed).map(valid => Text(as_typed(parse(valid)))) }

test "episodes are shown back in order, with overlaps joined" {
  expect tidied("12, 15-18") == "12, 15-18"
  expect tidied(" 17 - 20,12,15-18 , 12-12,16") == "12, 15-20"
  expect tidied("9999, 2, 1") == "1-2, 9999"
  expect tidied("") == "" and tidied("  ") == ""
}

test "anything else is refused" {
  expect tidied(each("18-15", "0", "10000", "twelve", "0-3", "1-10000", "12, 18-15")) is none
  expect tidied(each("12,", ",", "12 15", "-3", "3-", "+3", "1-2-3", "1.5", "1e3", "12;13")) is none
  expect tidied("9".repeat(30)) is none
}

type Small = Int where 1 <= it <= 30

test "what's typed has just the episodes in its ranges" (ranges: List<(Small, Small)>) {
  typed = ranges.map(((a, b)) => "{min(a, b)}-{max(a, b)}").join(", ")
  spans = parse(Typed.of(typed) else panic("each range goes forward"))
  for episode in 0..=31 {
    expect include(spans, episode) == ranges.any(((a, b)) => a <= episode <= b or b <= episode <= a)
  }

  expect parse(as_typed(spans)) == spans
}
