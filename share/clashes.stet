// Where a writer's unsaved scene clashes with what someone else has saved meanwhile. Throughout,
// `typed` is what's in their editor, `saved` is the scene now, and `base` is the last that the two
// agreed on. A clash is anything that saving would undo, or a tag that one writer took off words
// which the other has changed.
import ./script { Line, Script }

pub type Detail = episode | number | heading | shoots_on | is_draft | silent

// A tag may have been put on or taken off, and goes by its secret's id.
pub type LineChange = speaker | words | tag(Text)

// Something that the other writer did, whether or not it clashes. An Int is a line's id.
pub type Change =
  | detail(Detail)
  | moved(Int, Int)  // The first is now above the second.
  | added(Int)
  | deleted(Int)
  | in_line(Int, LineChange)

// Something that this writer has to choose about. Each is named for what the other writer did.
pub type Clash =
  | detail(Detail)
  | moved(Int, Int)
  | deleted(Int)
  | in_line(Int, LineChange)
  | changed(Int)  // In any number of ways, while this writer has deleted it.

// None if it isn't about just one line.
pub fn Clash.line_id(self) -> Int? {
  match self {
    :detail(_) | :moved(_, _) => none
    :deleted(id) | :in_line(id, _) | :changed(id) => id
  }
}

// Whether asking about this clash tells the writer of that change.
pub fn Clash.covers(self, change: Change) -> Bool {
  match self {
    :detail(detail) => change == :detail(detail)
    :moved(id, passed) => change == :moved(id, passed)
    :deleted(id) => change == :deleted(id)
    :in_line(id, what) => change == :in_line(id, what)
    :changed(id) => change is :added(other) | :in_line(other, _) and other == id
  }
}

// ## What the other writer did

pub fn changes(base: Script, saved: Script) -> List<Change> {
  var found = Detail.all.filter(it => differ_in(it, base, saved)).map(it => Change.detail(it))
  for theirs in saved.lines {
    match base.line(theirs.id) {
      some(was) => found.extend(line_changes(was, theirs).map(it => Change.in_line(theirs.id, it)))
      none => found.push(:added(theirs.id))
    }
  }

  for was in base.lines {
    if saved.place(was.id) is none { found.push(:deleted(was.id)) }
  }

  if first_move(base, saved, against: base) is some((id, passed)) { found.push(:moved(id, passed)) }
  found
}

pub fn line_changes(was: Line, theirs: Line) -> List<LineChange> {
  var found = List<LineChange>()
  if theirs.speaker != was.speaker { found.push(:speaker) }
  if theirs.text != was.text { found.push(:words) }
  put_on = theirs.secrets.filter(id => not was.secrets.has(id))
  taken_off = was.secrets.filter(id => not theirs.secrets.has(id))
  found + (put_on + taken_off).map(id => LineChange.tag(id))
}

// A line that the other writer has moved above another, though `against` still has it below.
fn first_move(base: Script, saved: Script, against: Script) -> (Int, Int)? {
  places = saved.lines.filter_map(
    line => some((line.id, try base.place(line.id), try against.place(line.id)))
  )
  for at, (id, was_at, still_at) in places {
    passed = places[at + 1..].first_where(it => it.1 < was_at and it.2 < still_at) else continue
    return (id, passed.0)
  }

  none
}

fn differ_in(detail: Detail, a: Script, b: Script) -> Bool {
  match detail {
    :episode => a.episode != b.episode
    :number => a.number != b.number
    :heading => a.heading != b.heading
    :shoots_on => a.shoots_on != b.shoots_on
    :is_draft => a.is_draft != b.is_draft
    :silent => a.silent != b.silent
  }
}

// ## Where that clashes with the typing

pub fn between(base: Script, typed: Script, saved: Script) -> List<Clash> {
  if base == saved { return [] }
  var found = Detail.all
    .filter(it => differ_in(it, base, saved) and differ_in(it, typed, saved))
    .map(it => Clash.detail(it))
  for theirs in saved.lines {
    match (base.line(theirs.id), typed.line(theirs.id)) {
      (was, some(mine)) =>
        found.extend(on_line(was else mine, mine, theirs).map(it => Clash.in_line(theirs.id, it)))
      (some(was), none) => if not line_changes(was, theirs).is_empty() {
        found.push(:changed(theirs.id))
      }
      (none, none) => {}
    }
  }

  for was in base.lines {
    if saved.line(was.id) is none and typed.line(was.id) is not none {
      found.push(:deleted(was.id))
    }
  }

  if first_move(base, saved, against: typed) is some((id, passed)) {
    found.push(:moved(id, passed))
  }

  found
}

// What this writer is asked about a line that both have kept.
fn on_line(was: Line, mine: Line, theirs: Line) -> List<LineChange> {
  // The harm is a tag that's lost unseen. Unless this writer is asked about it, a tag is only left
  // off by a writer who had the words that will be saved in front of them.
  claim every id in was.secrets + theirs.secrets {
    mine.secrets.has(id)
      or result.has(:tag(id))
      or (not theirs.secrets.has(id) and theirs.text == mine.text)
      or (theirs.secrets.has(id) and was.secrets.has(id) and theirs.text == was.text)
  }

  // Nobody is asked about a line that only they have changed.
  claim if theirs == was { result.size == 0 }

  var found = List<LineChange>()
  if theirs.speaker != was.speaker and theirs.speaker != mine.speaker { found.push(:speaker) }

  if theirs.text != was.text and theirs.text != mine.text { found.push(:words) }
  put_on = theirs.secrets.filter(id => {
    not mine.secrets.has(id) and (not was.secrets.has(id) or theirs.text != was.text)
  })

  taken_off = was.secrets.filter(id => {
    not theirs.secrets.has(id) and (mine.secrets.has(id) or theirs.text != mine.text)
  })

  found + (put_on + taken_off).map(id => LineChange.tag(id))
}

// The ids of the other writer's new lines that aren't in the editor. They need no choice.
pub fn missing_lines(base: Script, typed: Script, saved: Script) -> List<Int> {
  if base == saved { return [] }
  saved.lines.map(line => line.id).filter(id => base.place(id) is none and typed.place(id) is none)
}

// The base to go on from. Each line is agreed unless it has an open clash, or is missing.
pub fn next_base(base: Script, saved: Script, open: [Clash], missing: [Int]) -> Script {
  if open.is_empty() and missing.is_empty() { return saved }
  disputed = open.filter_map(clash => clash.line_id()) + missing
  known = base.lines.filter_map(was => if disputed.has(was.id) {
    some(copy was)
  } else {
    saved.line(was.id)
  })

  new = saved.lines.filter(line => base.line(line.id) is none and not disputed.has(line.id))
  Script { ..base, lines: known + new }
}
