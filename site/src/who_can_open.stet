// Who can open a scene and from when, as its page and its editor tell a writer.
import time
import ../../share/calendar { Audience }
import ./dates

// A date is the day that the scene opens to them.
pub type Access =
  | draft
  | cast_later(cast_day: time.Date)  // Its episode has no crew.
  | both_later(crew_day: time.Date, cast_day: time.Date)
  | crew_only(cast_day: time.Date)
  | open
  | closed

pub fn Access.of(is_draft: Bool, shoots_on: time.Date, today: time.Date, has_crew: Bool) -> Access {
  (crew_day, cast_day) = (calendar.opens_on(shoots_on, to: :crew), calendar.opens_on(shoots_on))
  match calendar.stage(is_draft, shoots_on, today) {
    :draft => :draft
    :locked if not has_crew => :cast_later(cast_day)
    :locked if today < crew_day => :both_later(crew_day, cast_day)
    :locked => :crew_only(cast_day)
    :open => :open
    :closed => :closed
  }
}

// Whether crew get it before its cast, who can't open it yet.
pub fn Access.is_crew_first(self) -> Bool { self is :both_later(_, _) | :crew_only(_) }

// `now` is how to say that someone can open it already.
pub fn Access.describe(self, today: time.Date, has_crew: Bool, now: Str) -> Text {
  who = if has_crew { "cast and crew" } else { "cast" }
  match self {
    :draft if has_crew => "Its cast and crew can't see it while it's a draft."
    :draft => "No actor can see it while it's a draft."
    :cast_later(cast_day) => "Its cast can open it from {dates.day(cast_day, today)}."
    :both_later(crew_day, cast_day) => "Its crew can open it from {dates.day(crew_day, today)}, and its cast from {dates.day(cast_day, today)}."
    :crew_only(cast_day) =>
      "Its crew can open it {now}, but its cast can't until {dates.day(cast_day, today)}."
    :open => "Its {who} can open it {now}."
    :closed => "That date has passed, so its {who} can't open it."
  }
}

pub const with_no_date: Text = "Its cast can open it {Audience.cast.days_before} days before it's shot, and crew {Audience.crew.days_before}."
