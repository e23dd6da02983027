// The first screen for actors and crew: the scenes that they can open now, and those still to come.
import icons { Icon }
import locale
import router
import time
import ../../share/calendar { Audience }
import ../../share/script
import ../../src/roles { Role }
import ../../src/sides
import ../../src/state { Booking }
import ./dates { DateLeaf }

pub fn audience_of(role: Role) -> Audience {
  if role is :crew { :crew } else { :cast }
}

pub view MyScenes(today: time.Date, audience: Audience) {
  live work = if audience is :crew { "read" } else { "learn" }
  live bookings = Server.sides.mine()

  <title>"Your scenes"</title>
  <div class="reading-column stack">
    <hgroup><h1>"Your scenes"</h1><p>{dates.long_day(today)}</p></hgroup>
    if @bookings is some(all) {
      (open, locked) = (all.filter(it => it.stage is :open), all.filter(it => it.stage is :locked))
      <h2>"Open now"</h2>
      if open.is_empty() {
        <p class="empty">
          "Nothing to {@work} today. Each scene opens {audience.days_before} days before it's shot."
        </p>
      }
      <ul class="bookings" aria-label="Open now">
        for booking in open { <OpenBooking booking={booking} today={today}/> }
      </ul>
      if not locked.is_empty() {
        <h2>"Coming up"</h2>
        <ul class="bookings" aria-label="Coming up">
          for booking in locked {
            <LockedBooking booking={booking} today={today} audience={audience}/>
          }
        </ul>
      }
    } else {
      <div class="skeleton" style.height="6rem"></div>
    }
  </div>
}

view OpenBooking(booking: Booking, today: time.Date) {
  live label = script.label(booking.episode, booking.number)

  <li class="card">
    <DateLeaf date={booking.shoots_on} today={today}/>
    <div>
      <h3>{booking.heading else ""}</h3>
      <p>
        {@label}
        if not booking.characters.is_empty() { " · as {locale.list(booking.characters)}" }
      </p>
      <Others booking={booking}/>
      <p>"Shoots {dates.day_and_distance(booking.shoots_on, today)}"</p>
    </div>
    if booking.progress is :opened {
      <a class="button" href="/sides/{booking.id}" aria-label="Read {@label}">"Read again"</a>
    } else {
      <button
        class="primary"
        aria-label="Open {@label}"
        on.click={
          await Server.sides.open(booking.id)
          router.push("/sides/{booking.id}")
        }
      >
        if booking.progress is :revised { "Open new pages" } else { "Open scene" }
      </button>
    }
  </li>
}

pub view Others(booking: Booking) {
  if not booking.others.is_empty() { <p class="others">"With {locale.list(booking.others)}"</p> }
  if booking.may_have_more { <p class="others">"There may be others."</p> }
}

view LockedBooking(booking: Booking, today: time.Date, audience: Audience) {
  <li class="card locked">
    <DateLeaf date={booking.shoots_on} today={today}/>
    <div>
      <h3>{script.label(booking.episode, booking.number)}</h3>
      <p>
        if booking.characters.is_empty() {
          "Shoots "
        } else {
          "As {locale.list(booking.characters)} · shoots "
        }
        {dates.day(booking.shoots_on, today)}
      </p>
    </div>
    <span class="note">
      <Icon name={icons.lock}/>
      "Opens {dates.day(calendar.opens_on(booking.shoots_on, to: audience), today)}"
    </span>
  </li>
}
