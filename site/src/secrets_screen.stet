// Every secret in the plot.
import icons { Icon }
import widgets/dialog
import ../../src/secrets
import ./layout { Field, Shell }

view SecretsScreen() at "/secrets" in Shell {
  live listed = await Server.secrets.list()
  var is_adding = false

  <title>"Secrets"</title>
  <header>
    <hgroup><h1>"Secrets"</h1><p>"Actors never see these names or notes."</p></hgroup>
    <button class="primary" on.click={@is_adding = true}>
      <Icon name={icons.plus}/>"New secret"
    </button>
  </header>
  if @listed.is_empty() {
    <p class="empty">"Name a twist here, and then tag the lines that give it away."</p>
  }
  <ul class="list">
    for secret in @listed { <li>{secret.details.title}</li> }
  </ul>
  if @is_adding { <NewSecretDialog on.close={@is_adding = false}/> }
}

pub view NewSecretDialog(on.close) {
  <dialog.Dialog aria-label="New secret" on.close={on.close()}>
    <h2>"New secret"</h2>
    <form
      on.submit={
        _ = await Server.secrets.add(form)
        await on.close()
      }
    >
      <Field
        label="The secret"
        name="title"
        placeholder="Chief is alive"
        required
        autofocus
        autocomplete="off"
      />
      <div><label>"Notes for the writers" <textarea name="notes"></textarea></label></div>
      <footer>
        <button class="primary">"Add secret"</button>
        <button type="button" on.click={on.close()}>"Cancel"</button>
      </footer>
    </form>
  </dialog.Dialog>
}
