// A crew member's episodes, and how a writer types them.
import ./script { Number }

// Both ends are included.
pub data Span { first: Number, last: Number } where first <= last

pub type Typed = Text
  where read_spans(it) is not none, "Enter episodes from 1 to 9,999, as in “12, 15-18”."

pub fn include(spans: [Span], episode: Int) -> Bool {
  spans.any(span => span.first <= episode <= span.last)
}

pub fn parse(typed: Typed) -> List<Span> {
  joined(read_spans(typed) else panic("its type has checked that"))
}

// Reads text such as "12, 15-18". Returns none if it's anything else, unless it's blank.
fn read_spans(typed: Str) -> List<Span>? {
  var spans = List<Span>()
  if typed.is_blank() { return spans }
  for item in typed.split(',') {
    (before, after) = item.cut('-')
    (first, last) = (try parse_number(before), try parse_number(after else before))
    if first > last { return none }
    spans.push(Span { first, last })
  }

  spans
}

fn parse_number(typed: Str) -> Number? { Number.of(try typed.trim().parse_digits(10)) }

// Puts spans in order, and makes one of any that overlap or touch.
fn joined(spans: [Span]) -> List<Span> {
  claim every episode: Int { include(result, episode) == include(spans, episode) }

  ordered = spans.sorted_by(it => it.first)
  var found = List<Span>()
  for done, span in ordered {
    invariant every episode: Int { include(found, episode) == include(ordered[..done], episode) }
    invariant if found.last() is some(latest) and done < ordered.size {
      latest.first <= ordered[done].first
    }

    if found.last() is some(latest) and span.first <= latest.last + 1 {
      found[found.size - 1] = Span { first: latest.first, last: max(latest.last, span.last) }
    } else {
      found.push(span)
    }
  }

  found
}

pub fn as_typed(spans: [Span]) -> Typed {
  items = spans.map(it => if it.first == it.last { "{it.first}" } else { "{it.first}-{it.last}" })
  Typed.of(items.join(", ")) else panic("spans read back")
}
