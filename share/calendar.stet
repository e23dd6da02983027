// When a scene's cast and crew can open it.
import time

// Crew need longer to prepare.
pub table Audience | days_before: Int {
  cast             | 3
  crew             | 7
}

// A night shoot runs into the next day.
pub const days_after = 1

pub type Stage = draft | locked | open | closed

// Lagos is an hour ahead of UTC all year.
pub const lagos_offset = 1h

pub fn today(now: Moment) -> time.Date { time.date(now + lagos_offset) }

pub fn start_of(day: time.Date) -> Moment { day.start_of_day() - lagos_offset }

pub fn stage(is_draft: Bool, shoots_on: time.Date, day: time.Date, to: Audience = :cast) -> Stage {
  spec notice = if to is :crew { 7 } else { 3 }
  claim (result is :open)
    == (not is_draft and -1 <= shoots_on.day_number() - day.day_number() <= notice)
  claim (result is :locked) == (not is_draft and shoots_on.day_number() - day.day_number() > notice)
  claim (result is :draft) == is_draft

  days_to_go = shoots_on.day_number() - day.day_number()
  if is_draft { return :draft }
  if days_to_go > to.days_before { return :locked }
  if days_to_go < -days_after { :closed } else { :open }
}

// Whether it can be opened now or later, which is the same for its cast and its crew.
pub fn Stage.is_coming_up(self) -> Bool { self is :locked | :open }

// The calendar's first days have none before them, and its last has none after.
pub fn opens_on(shoots_on: time.Date, to: Audience = :cast) -> time.Date {
  shoots_on.plus_days(-to.days_before) else shoots_on
}

pub fn last_open_day(shoots_on: time.Date) -> time.Date {
  shoots_on.plus_days(days_after) else shoots_on
}
