// What each crew member does on the show, and what they're given for it.
import unicode
import ./episodes { Span, Typed }

pub type Job = Text where it.char_count() <= 40, "Keep the job to 40 characters."

// A job as it's shown beside a name.
pub fn title(job: Job) -> Text {
  trimmed = unicode.trim(job)
  if trimmed.is_empty() { "Crew" } else { trimmed }
}

// What a writer types for a crew member.
pub data Duties { job: Job, episodes: Typed }

// `job` is its title, and `cleared` has the ids of the secrets that they're cleared for.
pub data CrewMember {
  key id: Text,
  name: Text,
  job: Text,
  episodes: List<Span>,
  cleared: List<Text>,
}
