// A writer's first screen: the scenes, by shooting date.
import fields
import icons { Icon }
import time
import extra/data_table
import widgets/tabs
import ../../share/script
import ../../src/schedule { Recipient, Shelf, Slot }
import ./dates
import ./marks { SecretTag, StageBadge }

table title_of(shelf: Shelf) -> Str {
  :coming_up => "Coming up"
  :drafts    => "Drafts"
  :closed    => "Closed"
}

table when_empty(shelf: Shelf) -> Str {
  :coming_up => "No scenes are coming up. Write one, and give it a shooting date."
  :drafts    => "No drafts. A scene that's kept as a draft is hidden from its cast and crew."
  :closed    => "Scenes come here once they've been shot."
}

// The texts are what the table sorts and searches by.
data Row { scene: Text, shoots_on: time.Date, cast: Text, secrets: Text, slot: Slot }

Row is fields.Fields

fn as_row(slot: Slot) -> Row {
  Row {
    scene: "{script.label(slot.episode, slot.number)} {slot.heading}",
    shoots_on: slot.shoots_on,
    cast: slot.cast.map(it => "{it.reader.characters()} {it.reader.name}").join(" "),
    secrets: slot.secrets.map(tag => tag.title).join(" "),
    slot,
  }
}

const columns = [
  data_table.column("scene", "Scene", sortable: false, cell_class: "wrap"),
  data_table.column("shoots_on", "Shoots"),
  data_table.column("cast", "Cast", sortable: false, cell_class: "wrap cast-cell"),
  data_table.column("secrets", "Secrets", sortable: false, cell_class: "wrap secrets-cell"),
]

pub view Schedule(today: time.Date, edit shelf: Shelf) {
  live coming_up = Server.schedule.list(:coming_up)
  live slots = Server.schedule.list(@shelf)
  live table = data_table.table(@slots.map(all => all.map(as_row)), row => row.slot.id, columns)

  <title>"Scenes"</title>
  <header>
    <hgroup><h1>"Scenes"</h1><p>{dates.long_day(today)}</p></hgroup>
    <a class="button primary" href="/write"><Icon name={icons.plus}/>"New scene"</a>
  </header>
  <Figures coming_up={@coming_up}/>
  <div class="row shelves">
    <tabs.Tabs
      id="shelves"
      aria-label="Scenes"
      items={Shelf.all}
      selected={@shelf}
      on.select={@shelf = value}
    >
      view label(choice) { {title_of(choice)} }
    </tabs.Tabs>
    <data_table.Search table={@table} label="Search scenes"/>
  </div>
  <tabs.Panel id="shelves" class="stack">
    <data_table.Table
      table={@table}
      label="Scenes"
      empty={when_empty(@shelf)}
      class="schedule roomy"
    >
      view cell(row, field) { <Cell slot={row.slot} field={field} today={today}/> }
    </data_table.Table>
    if @table.total != 0 { <Legend/> }
    if @table.page_count > 1 { <data_table.Footer table={@table}/> }
  </tabs.Panel>
}

view Figures(coming_up: List<Slot>?) {
  live all = coming_up else []
  live open = @all.filter(slot => slot.stage is :open)
  live unread = @open.sum(
    slot => slot.cast.count(it => not it.reader.is_vacant() and it.progress is not :opened)
  )
  live uncast = script.distinct(
    @all.flat_map(slot => slot.cast.filter(it => it.reader.is_vacant()).map(it => it.reader.id))
  )

  <dl class="stats" aria-busy={coming_up is none}>
    <div><dt>"Scenes open to cast"</dt><dd>{@open.size}</dd></div>
    <div><dt>"Unopened copies"</dt><dd>{@unread}</dd></div>
    <div><dt>"Scenes still sealed"</dt><dd>{@all.size - @open.size}</dd></div>
    <div><dt>"Parts to cast"</dt><dd>{@uncast.size}</dd></div>
  </dl>
}

view Cell(slot: Slot, field: Str, today: time.Date) {
  match field {
    "scene" => <div class="two-lines">
      <a href="/scenes/{slot.id}">{script.label(slot.episode, slot.number)}</a>
      <span class="slug">{slot.heading}</span>
    </div>
    "shoots_on" => <div class="two-lines">
      <span class="day">{dates.day(slot.shoots_on, today)}</span>
      <StageBadge stage={slot.stage} shoots_on={slot.shoots_on} today={today}/>
    </div>
    "cast" => <ul class="cast-chips">
      for member in slot.cast key member.reader.id { <CastChip member={member}/> }
    </ul>
    else => <div class="two-lines">
      for tag in slot.secrets { <SecretTag id={tag.id} title={tag.title}/> }
      if slot.secrets.is_empty() { <span class="muted">"None"</span> }
    </div>
  }
}

view CastChip(member: Recipient) {
  live tip = if member.reader.is_vacant() {
    "Not cast yet"
  } else {
    "{member.reader.name}: {marks.progress_words(member.progress)}"
  }

  <li class={member.progress.name} class.uncast={member.reader.is_vacant()} data-tip={@tip}>
    match member.progress {
      :opened => <Icon name={icons.check}/>
      :revised => <Icon name={icons.refresh_cw}/>
      :unopened => {}
    }
    <span class="name">{member.reader.characters()}</span>
    <span class="sr-only">{@tip}</span>
  </li>
}

view Legend() {
  <div class="row" aria-hidden="true">
    <span class="note"><Icon name={icons.check}/>"Has opened it"</span>
    <span class="note"><Icon name={icons.refresh_cw}/>"Hasn't opened the changes"</span>
    <span class="note"><Icon name={icons.circle_dashed}/>"Not cast yet"</span>
  </div>
}
