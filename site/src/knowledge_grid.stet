// A table with a row for each person who knows or will learn anything, and a column for each
// secret.
import fields
import icons { Icon }
import time
import extra/data_table
import ../../share/parts { Player }
import ../../src/secrets { Tracked }
import ./insiders { is_on_list }
import ./marks

data Row { id: Text, name: Text, job: Text? }

Row is fields.Fields

fn people_in(tracked: [Tracked]) -> List<Row> {
  var rows = Map<Text, Row>()
  for secret in tracked {
    for insider in secret.known_by {
      Player { id, name, job } = insider.person
      rows[id] = Row { id, name, job }
    }

    for prospect in secret.will_learn {
      reader = prospect.reader
      rows[reader.id] = Row { id: reader.id, name: reader.name, job: reader.job() }
    }
  }

  rows.values()
}

pub view KnowledgeGrid(tracked: [Tracked], today: time.Date) {
  live columns = [data_table.column("name", "Person", width: 150, cell_class: "wrap")]
    + tracked.map(
      secret => data_table.column(secret.id, secret.details.title, width: 160, has_data: false)
    )
  live table = data_table.table(
    people_in(tracked),
    row => row.id,
    @columns,
    default_sort: "name",
    is_paged: false,
  )

  <data_table.Table
    table={@table}
    label="Who knows what"
    class="pin-first knowledge-grid roomy"
    cards={false}
    empty="Nobody but the writers knows a secret, or is about to."
  >
    view cell(row, field) {
      if tracked.first_where(it => it.id == field) is some(secret) {
        <Standing secret={secret} person_id={row.id} today={today}/>
      } else {
        <div>
          <strong>{row.name}</strong>
          if row.job is some(job) { <div class="job">{job}</div> }
        </div>
      }
    }
  </data_table.Table>
  <p class="note">"Yellow marks when someone can first open a line that gives the secret away."</p>
}

view Standing(secret: Tracked, person_id: Str, today: time.Date) {
  if is_on_list(secret, person_id) {
    <span class="badge danger"><Icon name={icons.eye}/>"Knows"</span>
  } else if secret.will_learn.first_where(it => it.reader.id == person_id) is some(prospect) {
    <span class="badge warning">{marks.from_when(prospect.opens_on, today)}</span>
  } else {
    <span class="muted">"No"</span>
  }
}
