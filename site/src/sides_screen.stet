// Where an actor or a crew member reads one scene.
import icons { Icon }
import locale
import time
import ../../share/calendar { Audience }
import ../../share/script
import ../../src/account
import ../../src/sides
import ../../src/state { Booking, Pages }
import ./dates
import ./layout { BackLink, Shell }
import ./my_scenes { Others }
import ./paper { Paper, Sides }

view SidesScreen(id: Text) at "/sides/{id}" in Shell {
  live me = await Server.account.me()
  live scene = await Server.sides.one(id)
  live booking = @scene.booking
  live audience = my_scenes.audience_of(@me.role)
  live label = script.label(@booking.episode, @booking.number)

  <title>{@label}</title>
  <div class="reading-column stack">
    <BackLink href="/">"Your scenes"</BackLink>
    <hgroup>
      <h1>{@label}</h1>
      <p>
        if @audience is :crew { "Shoots " } else { "As {locale.list(@booking.characters)} · " }
        {dates.day_and_distance(@booking.shoots_on, @me.today)}
      </p>
      <Others booking={@booking}/>
    </hgroup>
    if @scene.pages is some(pages) {
      <OpenedPages
        booking={@booking}
        pages={pages}
        name={@me.name}
        today={@me.today}
        audience={@audience}
      />
    } else {
      <Envelope booking={@booking} today={@me.today} audience={@audience}/>
    }
  </div>
}

view OpenedPages(booking: Booking, pages: Pages, name: Str, today: time.Date, audience: Audience) {
  var is_rehearsing = false
  live own_count = pages.lines.count(side => side is :shown(line) and line.reason is :own)
  live masked_count = pages.lines.count(side => side is :masked)

  <div class="row reader-bar">
    <p class="muted">
      match audience {
        :cast => "{@own_count.with_noun("line", "lines")} to learn"
        :crew => "{pages.lines.size.with_noun("line", "lines")}"
      }
      " · {@masked_count} masked"
    </p>
    if @own_count > 0 {
      <label class="end">
        <input type="checkbox" role="switch" checked={edit @is_rehearsing}/>"Hide my lines"
      </label>
    }
  </div>
  <Paper heading={booking.heading else ""} watermark={name}>
    <Sides
      lines={pages.lines}
      speakers={pages.speakers}
      new_lines={pages.new_lines}
      is_rehearsing={@is_rehearsing}
    />
  </Paper>
  <p class="muted">
    "These pages are yours until the end of {dates.day(calendar.last_open_day(booking.shoots_on), today)}."
  </p>
}

// Takes the place of pages that they can't read, or haven't opened as they now stand.
view Envelope(booking: Booking, today: time.Date, audience: Audience) {
  <div class="card envelope">
    match booking.stage {
      :open => {
        <Icon name={icons.mail}/>
        <h2>
          if booking.progress is :revised {
            "Your pages have changed"
          } else {
            "Your pages are ready"
          }
        </h2>
        <p>"The writers will see that you've opened them, and which secrets were in them."</p>
        <button class="primary" on.click={await Server.sides.open(booking.id)}>
          "Open the pages"
        </button>
      }
      :locked | :draft => {
        <Icon name={icons.lock}/>
        <h2>
          "Sealed until {dates.day(calendar.opens_on(booking.shoots_on, to: audience), today)}"
        </h2>
        <p>"Each scene opens {audience.days_before} days before it's shot."</p>
      }
      :closed => {
        <Icon name={icons.clapperboard}/>
        <h2>"That's a wrap"</h2>
        <p>"This scene's shooting date has passed, so it's closed."</p>
      }
    }
  </div>
}
