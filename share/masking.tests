fn said(id: Int, speaker: Text?, is_secret: Bool = false) -> Line {
  Line { id, speaker, text: "Words", secrets: if is_secret { ["alive"] } else { [] } }
}

fn outline(lines: [Line], parts: [Text], cleared: [Text] = []) -> Text {
  words = sides(lines, parts, cleared: cleared).map(given => match given {
    :masked => Text("masked")
    :shown(line) => Text(line.reason.name)
  })

  words.join(" ")
}

test "an actor gets their lines and cues, but no other secret line" {
  lines = [
    said(1, "mama", true),
    said(2, "mama", true),
    said(3, "ada", true),
    said(4, "chief", true),
    said(5, "mama"),
    said(6, none, true),
  ]

  expect outline(lines, ["ada"]) == "masked cue own masked harmless masked"
  expect outline(lines, ["mama"]) == "own own masked cue own masked"
  expect outline(lines, ["ada", "chief"]) == "masked cue own own harmless masked"
  expect outline(lines, ["guard"]) == "masked masked masked masked harmless masked"
}

test "crew get a tagged line only if they're cleared for all of its secrets" {
  lines = [
    said(1, none),
    said(2, "mama", true),
    Line { ..said(3, "ada"), secrets: ["alive", "will"] },
  ]
  expect outline(lines, []) == "harmless masked masked"
  expect outline(lines, [], cleared: ["will"]) == "harmless masked masked"
  expect outline(lines, [], cleared: ["alive"]) == "harmless cleared masked"
  expect outline(lines, [], cleared: ["will", "twin", "alive"]) == "harmless cleared cleared"
}

test "a stage direction counts as the line before" {
  expect outline([said(1, "mama", true), said(2, none, true), said(3, "ada")], ["ada"])
    == "masked cue own"
}

test "the first line has no cue, and the last is nobody's" {
  expect outline([said(1, "ada"), said(2, "mama", true)], ["ada"]) == "own masked"
  expect outline([], ["ada"]) == ""
}

test "a line has only been read if it had the same id and the same words" {
  given = sides([said(1, "ada"), said(2, "mama", true)], ["ada"])
  expect has_line(given, 1, "Words")
  expect not has_line(given, 1, "Other words") and not has_line(given, 2, "Words")
}
