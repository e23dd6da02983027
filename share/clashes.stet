// Where a writer's unsaved scene clashes with what someone else has saved meanwhile. Throughout,
// `typed` is what's in their editor, `saved` is the scene now, and `base` is the last that the two
// agreed on. A clash is anything that saving would undo, or a tag that one writer took off words
// which the other has changed.
import ./script { Line, Script }

pub type Detail = episode | number | heading | shoots_on | is_draft | silent

// Each is named for what the other writer did. An Int is a line's id.
pub type Clash =
  | detail(Detail)
  | moved(Int, Int)  // The first is now above the second.
  | added(Int)
  | changed(Int)  // This writer has deleted it.
  | deleted(Int)
  | speaker(Int)
  | words(Int)
  | tag(Int, Text)

// None if it isn't about just one line.
pub fn Clash.line_id(self) -> Int? {
  match self {
    :detail(_) | :moved(_, _) => none
    :added(id) | :changed(id) | :deleted(id) | :speaker(id) | :words(id) | :tag(id, _) => id
  }
}

pub fn between(base: Script, typed: Script, saved: Script) -> List<Clash> {
  if base == saved { return [] }
  var found = Detail.all
    .filter(it => differ_in(it, base, saved) and differ_in(it, typed, saved))
    .map(it => Clash.detail(it))
  for theirs in saved.lines {
    match (base.line(theirs.id), typed.line(theirs.id)) {
      (was, some(mine)) => found.extend(on_line(was else mine, mine, theirs))
      (none, none) => found.push(:added(theirs.id))
      (some(was), none) => if not on_line(was, was, theirs).is_empty() {
        found.push(:changed(theirs.id))
      }
    }
  }

  for was in base.lines {
    if saved.line(was.id) is none and typed.line(was.id) is not none {
      found.push(:deleted(was.id))
    }
  }

  if undone_move(base, typed, saved) is some(moved) { found.push(moved) }
  found
}

// All that the other writer did.
pub fn changes(base: Script, saved: Script) -> List<Clash> { between(base, base, saved) }

fn differ_in(detail: Detail, a: Script, b: Script) -> Bool {
  match detail {
    :episode => a.episode != b.episode
    :number => a.number != b.number
    :heading => a.heading != b.heading
    :shoots_on => a.shoots_on != b.shoots_on
    :is_draft => a.is_draft != b.is_draft
    :silent => a.silent != b.silent
  }
}

pub fn on_line(was: Line, mine: Line, theirs: Line) -> List<Clash> {
  // The harm is a tag that's lost unseen. Unless this writer is asked about it, a tag is only left
  // off by a writer who had the words that will be saved in front of them.
  claim every id in was.secrets + theirs.secrets {
    mine.secrets.has(id)
      or result.has(:tag(theirs.id, id))
      or (not theirs.secrets.has(id) and theirs.text == mine.text)
      or (theirs.secrets.has(id) and was.secrets.has(id) and theirs.text == was.text)
  }

  // Nobody is asked about a line that only they have changed.
  claim if theirs == was { result.size == 0 }

  var found = List<Clash>()
  if theirs.speaker != was.speaker and theirs.speaker != mine.speaker {
    found.push(:speaker(theirs.id))
  }

  if theirs.text != was.text and theirs.text != mine.text { found.push(:words(theirs.id)) }
  put_on = theirs.secrets.filter(id => {
    not mine.secrets.has(id) and (not was.secrets.has(id) or theirs.text != was.text)
  })

  taken_off = was.secrets.filter(id => {
    not theirs.secrets.has(id) and (mine.secrets.has(id) or theirs.text != mine.text)
  })

  found + (put_on + taken_off).map(id => Clash.tag(theirs.id, id))
}

fn undone_move(base: Script, typed: Script, saved: Script) -> Clash? {
  places = saved.lines.filter_map(
    line => some((line.id, try base.place(line.id), try typed.place(line.id)))
  )
  for at, (id, was_at, typed_at) in places {
    passed = places[at + 1..].first_where(it => it.1 < was_at and it.2 < typed_at) else continue
    return :moved(id, passed.0)
  }

  none
}

// The base to go on from, given the clashes that are still open. Each line that has none is agreed.
pub fn next_base(base: Script, saved: Script, open: [Clash]) -> Script {
  if open.is_empty() { return saved }
  disputed = open.filter_map(clash => clash.line_id())
  known = base.lines.filter_map(was => if disputed.has(was.id) {
    some(copy was)
  } else {
    saved.line(was.id)
  })

  new = saved.lines.filter(line => base.line(line.id) is none and not disputed.has(line.id))
  Script { ..base, lines: known + new }
}
