import time
import ./script { Words }

fn said(id: Int, text: Words = "Yes.", secrets: [Text] = []) -> Line {
  Line { id, speaker: none, text, secrets }
}

fn scene(lines: [Line]) -> Script {
  shoots_on = time.Date.of(2027, 3, 3) else panic("that's a date")
  Script { episode: 12, number: 1, heading: "PARLOUR", shoots_on, lines }
}

fn in_order(ids: [Int]) -> Script { scene(ids.map(id => said(id))) }

test "a detail only clashes if saving would undo the other writer's" {
  base = scene([])
  (hall, yard) = (Script { ..base, heading: "HALL" }, Script { ..base, heading: "YARD" })
  expect between(base, hall, yard) == [:detail(:heading)]
  expect between(base, yard, yard).is_empty() and between(base, hall, base).is_empty()
}

test "two moves only clash if one undoes the other" {
  (base, saved) = (in_order([1, 2, 3, 4]), in_order([2, 1, 3, 4]))
  expect between(base, in_order([1, 2, 4, 3]), saved) == [:moved(2, 1)]
  expect between(base, in_order([2, 1, 9, 4, 3]), saved).is_empty()
}

test "a deletion clashes with a change, but not with a deletion" {
  (base, reworded, gone) = (in_order([1]), scene([said(1, "No.")]), scene([]))
  expect between(base, gone, reworded) == [:changed(1)] and between(base, gone, gone).is_empty()
  expect between(base, reworded, gone) == [:deleted(1)] and changes(gone, base) == [:added(1)]
}

test "a new line is no clash, but isn't agreed while it's missing from the editor" {
  (base, saved) = (in_order([1]), in_order([1, 2]))
  expect between(base, base, saved).is_empty() and missing_lines(base, base, saved) == [2]
  expect next_base(base, saved, [], [2]) == base and missing_lines(base, saved, saved).is_empty()
}

test "every change is listed, and a clash over a deleted line covers those to that line" {
  base = scene([said(1, secrets: ["will"]), said(2), said(3)])
  saved = Script { ..scene([said(2), said(4), said(1, "No.", ["alive"])]), is_draft: true }
  to_line: List<Change> = [
    :in_line(1, :words), :in_line(1, :tag("alive")), :in_line(1, :tag("will")),
  ]
  expect changes(base, saved)
    == [Change.detail(:is_draft), :added(4)] + to_line + [Change.deleted(3), :moved(2, 1)]
  expect changes(base, saved).filter(it => Clash.changed(1).covers(it)) == to_line
}

test "a tag that arrives while another line is in dispute can't then be lost unseen" {
  typed = scene([said(1, "Mine."), said(2, secrets: ["will"])])
  saved = scene([said(1, "Theirs."), said(2, secrets: ["will"])])
  base = next_base(in_order([1, 2]), saved, between(in_order([1, 2]), typed, saved), [])
  reworded = scene([said(1, "Mine."), said(2, "I forged it.")])
  expect between(base, reworded, scene([said(1, "Theirs."), said(2)]))
    == [:in_line(1, :words), :in_line(2, :tag("will"))]
}
