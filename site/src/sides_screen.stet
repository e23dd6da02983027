// Where an actor reads one scene.
import icons { Icon }
import locale
import time
import ../../share/calendar
import ../../share/script
import ../../src/account
import ../../src/sides
import ../../src/state { Booking, Pages }
import ./dates
import ./layout { BackLink, Shell }
import ./paper { Paper, Sides }

view SidesScreen(id: Text) at "/sides/{id}" in Shell {
  live me = await Server.account.me()
  live scene = await Server.sides.one(id)
  live booking = @scene.booking
  live label = script.label(@booking.episode, @booking.number)

  <title>{@label}</title>
  <div class="reading-column stack">
    <BackLink href="/">"Your scenes"</BackLink>
    <hgroup>
      <h1>{@label}</h1>
      <p>
        "As {locale.list(@booking.characters)} · {dates.day_and_distance(@booking.shoots_on, @me.today)}"
      </p>
    </hgroup>
    if @scene.pages is some(pages) {
      <Reader booking={@booking} pages={pages} name={@me.name} today={@me.today}/>
    } else {
      <Envelope booking={@booking} today={@me.today}/>
    }
  </div>
}

view Reader(booking: Booking, pages: Pages, name: Str, today: time.Date) {
  var is_rehearsing = false
  live own_count = pages.lines.count(side => side is :shown(line) and line.reason is :own)
  live masked_count = pages.lines.count(side => side is :masked)

  <div class="row reader-bar">
    <p class="muted">"{@own_count.with_noun("line", "lines")} to learn · {@masked_count} masked"</p>
    if @own_count > 0 {
      <label class="end">
        <input type="checkbox" role="switch" checked={edit @is_rehearsing}/>"Hide my lines"
      </label>
    }
  </div>
  <Paper heading={booking.heading else ""} watermark={name}>
    <Sides
      lines={pages.lines}
      speakers={pages.speakers}
      new_lines={pages.new_lines}
      is_rehearsing={@is_rehearsing}
    />
  </Paper>
  <p class="muted">
    "These pages are yours until the end of {dates.day(calendar.last_open_day(booking.shoots_on), today)}."
  </p>
}

// Takes the place of pages that the actor can't read, or hasn't opened as they now stand.
view Envelope(booking: Booking, today: time.Date) {
  <div class="card envelope">
    match booking.stage {
      :open => {
        <Icon name={icons.mail}/>
        <h2>
          if booking.progress is :revised {
            "Your pages have changed"
          } else {
            "Your pages are ready"
          }
        </h2>
        <p>"The writers will see that you've opened them, and which secrets were in them."</p>
        <button class="primary" on.click={await Server.sides.open(booking.id)}>
          "Open the pages"
        </button>
      }
      :locked | :draft => {
        <Icon name={icons.lock}/>
        <h2>"Sealed until {dates.day(calendar.opens_on(booking.shoots_on), today)}"</h2>
        <p>"Each scene opens {calendar.days_before} days before it's shot."</p>
      }
      :closed => {
        <Icon name={icons.clapperboard}/>
        <h2>"That's a wrap"</h2>
        <p>"This scene's shooting date has passed, so it's closed."</p>
      }
    }
  </div>
}
