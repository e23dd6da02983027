// Small things that several of the writers' screens show.
import avatar { Avatar }
import icons { Icon }
import time
import ../../share/calendar { Stage }
import ../../share/exposure { Reader }
import ../../share/masking { Reason }
import ../../share/posts
import ../../src/people
import ../../src/state { Progress }
import ./dates

// Only crew have a `job`.
pub view Person(name: Str, job: Text? = none) {
  <span class="person">
    <Avatar name={name} aria-hidden="true"/>
    <span class="name-and-job">
      <span class="name">{name}</span>
      if job is some(title) { <span class="job">{title}</span> }
    </span>
  </span>
}

// The address tells apart two people who have the same name.
pub view PersonOption(person: people.Person) {
  live job = person.duties.map(it => ", {posts.title(it.job)}") else ""

  <option value={person.id}>"{person.name}{@job} ({person.email})"</option>
}

pub view ReaderName(reader: Reader) {
  if not reader.is_vacant() {
    <Person name={reader.name} job={reader.job()}/>
  } else {
    <span class="person">
      <span class="vacant"><Icon name={icons.user}/></span><span class="name">{reader.name}</span>
    </span>
  }
}

pub view SecretTag(id: Str, title: Str) {
  <a class="secret-tag" href="/secrets/{id}"><Icon name={icons.key_round}/>{title}</a>
}

pub view StageBadge(stage: Stage, shoots_on: time.Date, today: time.Date) {
  match stage {
    :draft => <span class="badge warning">"Draft"</span>
    :locked => <span class="badge">"Opens {dates.day(calendar.opens_on(shoots_on), today)}"</span>
    :open => <span class="badge success">"Open to cast"</span>
    :closed => <span class="badge">"Closed"</span>
  }
}

// When someone can read a scene that's coming up.
pub fn from_when(opens_on: time.Date, today: time.Date) -> Text {
  if opens_on <= today { "Any time now" } else { "From {dates.day(opens_on, today)}" }
}

// How a secret line reaches someone. It's only harmless if it had no tag when they read it.
pub table how(reason: Reason) -> Str {
  :own      => "their own line"
  :cue      => "their cue"
  :harmless => "a line that was tagged later"
  :cleared  => "a line cleared for them"
}

pub table progress_words(progress: Progress) -> Str {
  :unopened => "not opened yet"
  :opened   => "opened"
  :revised  => "hasn't opened the changes"
}
