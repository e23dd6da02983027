// Every secret in the plot, with who knows it and who is about to.
import icons { Icon }
import time
import widgets/tabs
import ../../src/account
import ../../src/secrets { Tracked }
import ./knowledge_grid { KnowledgeGrid }
import ./layout { Shell }
import ./marks { Person, ReaderName }
import ./secret_dialogs { NewSecretDialog }

table Grouping | label: Str {
  secret       | "By secret"
  actor        | "By person"
}

view SecretsScreen(edit by: Grouping = :secret) at "/secrets" in Shell {
  live me = await Server.account.me()
  live tracked = await Server.secrets.list()
  var is_adding = false

  <title>"Secrets"</title>
  <header>
    <hgroup>
      <h1>"Secrets"</h1><p>"Who outside the writers' room knows, and who is next."</p>
    </hgroup>
    <button class="primary" on.click={@is_adding = true}>
      <Icon name={icons.plus}/>"New secret"
    </button>
  </header>
  if @tracked.is_empty() {
    <p class="empty">"Name a twist here, and then tag the lines that give it away."</p>
  } else {
    <tabs.Tabs
      id="grouping"
      aria-label="Grouping"
      items={Grouping.all}
      selected={@by}
      on.select={@by = value}
    >
      view label(grouping) { {grouping.label} }
    </tabs.Tabs>
    <tabs.Panel id="grouping">
      match @by {
        :secret => <div class="secret-cards">
          for secret in @tracked { <SecretCard secret={secret} today={@me.today}/> }
        </div>
        :actor => <KnowledgeGrid tracked={@tracked} today={@me.today}/>
      }
    </tabs.Panel>
  }
  if @is_adding { <NewSecretDialog on.close={@is_adding = false}/> }
}

view SecretCard(secret: Tracked, today: time.Date) {
  <article class="card secret-card" aria-label={secret.details.title}>
    <hgroup>
      <h2><a href="/secrets/{secret.id}">{secret.details.title}</a></h2>
      <p>"Tagged in {secret.scene_count.with_noun("scene", "scenes")}"</p>
    </hgroup>
    <div class="knows">
      <h3>"Already know · {secret.known_by.size}"</h3>
      if secret.known_by.is_empty() { <p class="muted">"Only the writers."</p> }
      <ul>
        for insider in secret.known_by key insider.person.id {
          <li><Person name={insider.person.name} job={insider.person.job}/></li>
        }
      </ul>
    </div>
    <div class="will-learn">
      <h3>"Will learn · {secret.will_learn.size}"</h3>
      if secret.will_learn.is_empty() {
        <p class="muted">"Nobody new, in the scenes coming up."</p>
      }
      <ul>
        for prospect in secret.will_learn key prospect.reader.id {
          <li>
            <ReaderName reader={prospect.reader}/>
            <small>{marks.from_when(prospect.opens_on, today)}</small>
          </li>
        }
      </ul>
    </div>
  </article>
}
