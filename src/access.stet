// What writers may see and do. Each function takes a `Staff`, which the server only supplies for a
// writer or the showrunner, so an export that actors can call has no way to use them.
part of state

// ## Secrets

pub fn State.all_secrets(self, _writer: Staff) -> List<(Text, Secret)> { @secrets.all().to_list() }

pub fn State.put_secret(edit self, _writer: Staff, id: Str, take secret: Secret) {
  @secrets.put(id, secret)
}
