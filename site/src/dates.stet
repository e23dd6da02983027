// Dates as a call sheet has them. They're always Lagos's, wherever the reader is.
import locale
import time
import zone
import ../../share/calendar

// As in "Wed 3 Mar", or in another year, "Fri 3 Mar 2028".
pub fn day(date: time.Date, today: time.Date) -> Text {
  zone.format(
    if date.year == today.year { "%a %-d %b" } else { "%a %-d %b %Y" },
    date.start_of_day(),
  )
}

pub fn long_day(date: time.Date) -> Text { zone.format("%A %-d %B %Y", date.start_of_day()) }

pub fn day_of(at: Moment) -> Text { zone.format("%-d %b %Y", at + calendar.lagos_offset) }

pub fn moment(at: Moment) -> Text { zone.format("%-d %b %Y, %H:%M", at + calendar.lagos_offset) }

// As in "Wed 3 Mar, in 2 days".
pub fn day_and_distance(date: time.Date, today: time.Date) -> Text {
  "{day(date, today)}, {locale.relative_date(date, today)}"
}

// A leaf from a desk calendar.
pub view DateLeaf(date: time.Date, today: time.Date) {
  live start = date.start_of_day()

  <span class="date-leaf" aria-hidden="true">
    <small>{zone.format("%a", @start)}</small>
    <b>{date.day}</b>
    <small>{zone.format("%b", @start)}</small>
    if date.year != today.year { <small>{zone.format("%Y", @start)}</small> }
  </span>
}
