// One secret: how each person found out, how the next will, and the lines that give it away.
import calls
import icons { Icon }
import locale
import router
import time
import widgets/dialog
import ../../src/account
import ../../src/crew
import ../../src/forecast { Prospect }
import ../../src/people
import ../../src/secrets { Insider, FoundLine }
import ./by_hand_dialog { ByHandDialog }
import ./clearances { Clearances }
import ./dates
import ./layout { BackLink, Shell }
import ./marks { Person, ReaderName, StageBadge }
import ./secret_dialogs { EditSecretDialog }

view SecretScreen(id: Text) at "/secrets/{id}" in Shell {
  live me = await Server.account.me()
  live secret = await Server.secrets.one(id)
  live lines = await Server.secrets.lines(id)
  live copies = await Server.secrets.untagged_copies(id)
  live members = await Server.crew.list()
  live everyone = await Server.people.list()
  live writers = @everyone
    .filter(it => it.role is :writer | :showrunner and not it.is_invited)
    .map(it => it.name)
  live decision = calls.deciding_on(@secret.details)
  var is_editing = false
  var is_listing = false

  action remove() {
    skip if running

    if await dialog.confirm("Delete this secret?", accept: "Delete", is_destructive: true) {
      await Server.secrets.remove(id, @decision.seen)
      router.replace("/secrets")
    }
  }

  <title>"Secret"</title>
  <BackLink href="/secrets">"Secrets"</BackLink>
  <header>
    <hgroup><h1>{@secret.details.title}</h1><p class="as-typed">{@secret.details.notes}</p></hgroup>
    if @secret.known_by.is_empty() and @lines.is_empty() {
      <button class="ghost" on.click={remove()}><Icon name={icons.trash_2}/>"Delete secret"</button>
    }
    <button on.click={@is_editing = true}><Icon name={icons.pencil}/>"Edit"</button>
  </header>
  <div class="columns">
    <div class="card trail knows">
      <h2>"Already know · {@secret.known_by.size}"</h2>
      if @secret.known_by.is_empty() {
        <p class="empty">"Nobody has opened a line that gives this away."</p>
      }
      <ol>
        for insider in @secret.known_by key insider.person.id { <InsiderEntry insider={insider}/> }
      </ol>
      <p class="muted">"The writers' room knows too: {locale.list(@writers)}."</p>
      <div>
        <button on.click={@is_listing = true}>
          <Icon name={icons.user_plus}/>"List someone by hand"
        </button>
      </div>
    </div>
    <div class="card trail will-learn">
      <h2>"Will learn · {@secret.will_learn.size}"</h2>
      if @secret.will_learn.is_empty() {
        <p class="empty">"The scenes coming up tell nobody new."</p>
      }
      <ol>
        for prospect in @secret.will_learn key prospect.reader.id {
          <ProspectEntry prospect={prospect} today={@me.today}/>
        }
      </ol>
    </div>
  </div>
  <Clearances secret_id={id} members={@members} everyone={@everyone}/>
  <section>
    <h2>"Lines that give it away"</h2>
    if @lines.is_empty() {
      <p class="empty">"None yet. Tag them as you write a scene."</p>
    }
    <ul class="list tagged-lines">
      for at, line in @lines key at { <LineRow line={line} today={@me.today}/> }
    </ul>
  </section>
  if not @copies.is_empty() {
    <section class="copies">
      <h2>"Untagged copies"</h2>
      <p class="muted">
        "These have the same words without this tag, so they aren't masked for it and put nobody on its list."
      </p>
      <ul class="list">
        for at, line in @copies key at { <LineRow line={line} today={@me.today}/> }
      </ul>
    </section>
  }
  if @is_listing {
    <ByHandDialog
      secret={@secret}
      everyone={@everyone}
      today={@me.today}
      on.close={@is_listing = false}
    />
  }
  if @is_editing {
    <EditSecretDialog id={id} details={@secret.details} on.close={@is_editing = false}/>
  }
}

view InsiderEntry(insider: Insider) {
  // They may have left the crew since they read it.
  live is_of_crew = insider.person.job is not none
    or (insider.source is :line(evidence) and evidence.reason is :cleared)

  <li>
    <div class="row">
      <Person name={insider.person.name} job={insider.person.job}/>
      if insider.is_cut_off {
        <span class="badge">
          if @is_of_crew { "No longer gets it" } else { "Since rewritten or recast" }
        </span>
      }
      <small class="end">
        {
          if insider.source is :by_hand(_) {
            dates.day_of(insider.since)
          } else {
            dates.moment(insider.since)
          }
        }
      </small>
    </div>
    match insider.source {
      :line(evidence) => {
        <p class="how">
          "From {marks.how(evidence.reason)} in "
          if insider.is_cut_off {
            {evidence.label}
          } else {
            <a href="/scenes/{evidence.scene_id}">{evidence.label}</a>
          }
        </p>
        <blockquote>{evidence.text}</blockquote>
      }
      :writers_room => <p class="how">"Was a writer until then"</p>
      :by_hand(report) => if insider.listed_by is some(name) {
        <p class="how">"Listed by {name}: {report.note}"</p>
      }
    }
  </li>
}

view ProspectEntry(prospect: Prospect, today: time.Date) {
  live scene = prospect.scene

  <li>
    <div class="row">
      <ReaderName reader={prospect.reader}/>
      <small class="end">{marks.from_when(prospect.opens_on, today)}</small>
    </div>
    <p class="how">
      "From {marks.how(prospect.giveaway.reason)} in "
      <a href="/scenes/{@scene.id}">{@scene.label}</a>
      ", which shoots {dates.day(@scene.shoots_on, today)}"
    </p>
    <blockquote>{prospect.giveaway.text}</blockquote>
  </li>
}

view LineRow(line: FoundLine, today: time.Date) {
  <li>
    <div>
      <p class="quoted">
        if line.speaker is some(name) { <b>"{name}: "</b> } {line.text}
      </p>
      <small>
        <a href="/scenes/{line.scene.id}">{line.scene.label}</a>
        " · {dates.day(line.scene.shoots_on, today)}"
      </small>
    </div>
    <StageBadge stage={line.scene.stage} shoots_on={line.scene.shoots_on} today={today}/>
  </li>
}
