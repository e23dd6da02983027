// Characters, with the actors who play them today.

pub type CharacterName = Text
  where not it.is_blank() and it.char_count() <= 40, "Enter a name of up to 40 characters."

// Only crew have a `job`.
pub data Player { id: Text, name: Text, job: Text? = none }

// Their name, for the middle of a sentence.
pub fn Player.label(self) -> Text {
  if @job is some(job) { "{@name} ({job})" } else { @name }
}

// `player` is none until the part is cast.
pub data Part { key id: Text, name: CharacterName, player: Player? }
