// The list of scenes that an actor or a crew member is needed for, and what they're told of each.
part of state

// What someone is told about a scene without opening it. It has no heading and no `others` unless
// it's open.
pub data Booking {
  key id: Text,
  episode: Int,
  number: Int,
  heading: Text?,
  shoots_on: time.Date,
  stage: Stage,
  characters: List<Text>,  // The names of those that they play in it.
  others: List<Text>,      // The names of the other characters that they may know are in it.
  may_have_more: Bool,     // Whether a line is held back, so that `others` may not be everyone.
  progress: Progress,
}

pub fn State.bookings(self, user: User, now: Moment) -> List<Booking> {
  claim every id: Text {
    (any booking in result { booking.id == id }) == @is_booked(user.id, id, now)
  }

  claim every booking in result { @says_who_is_in(booking, user.id, now) }

  @booked_ids(user.id, now).map(id => @find_booking(user.id, id, now) else panic("it's booked"))
}

// The ids of the scenes that they can open now, or will be able to.
fn State.booked_ids(self, user_id: Str, now: Moment) -> List<Text> {
  claim every id: Text { result.has(id) == @is_booked(user_id, id, now) }
  claim ids.is_in_order(result)

  ids.in_order(@scenes_for(user_id).filter(id => @is_coming_up(id, now)))
}

// The ids of every scene that's theirs, drafts included. One may come twice.
fn State.scenes_for(self, user_id: Str) -> List<Text> {
  claim every id: Text {
    result.has(id) == (@scenes.row(id) is some(scene) and @is_theirs(scene.script, user_id))
  }

  post = @crew.get(user_id) else return @scenes_played_in(user_id)
  @scenes.all().keys().filter(id => {
    @scenes.get(id) is some(scene) and episodes.include(post.episodes, scene.script.episode)
  })
}

fn State.scenes_played_in(self, user_id: Str) -> List<Text> {
  proved require @crew.row(user_id) is none
  claim every id: Text {
    result.has(id) == (@scenes.row(id) is some(scene) and @is_cast_in(scene.script, user_id))
  }

  my_characters = @characters.all_with_key(it => it.actor, user_id).keys()
  prove every id: Text { my_characters.has(id) == @plays(user_id, id) }
  found = my_characters.flat_map(id => @scenes_with(id))
  prove every character_id in my_characters {
    every id in @scenes_with(character_id) { found.has(id) }
  }

  prove every id: Text, character_id: Text {
    if @scenes.row(id) is some(scene)
        and scene.script.casts(character_id)
        and @plays(user_id, character_id) {
      found.has(id)
    }
  } by {
    prove my_characters.has(character_id) and @scenes_with(character_id).has(id)
  }

  found
}

fn State.scenes_with(self, character_id: Str) -> List<Text> {
  claim every id: Text {
    result.has(id) == (@scenes.row(id) is some(scene) and scene.script.casts(character_id))
  }

  @scenes.all_with_key(it => it.character, character_id).keys()
}

fn State.is_coming_up(self, scene_id: Str, now: Moment) -> Bool {
  claim result == (@scenes.row(scene_id) is some(scene) and is_yet_to_close(scene.script, now))

  @scenes.get(scene_id) is some(scene) and scene.script.stage(now).is_coming_up()
}

// A draft, someone else's scene and one that doesn't exist all get the same refusal.
pub fn State.booking(self, user: User, scene_id: Str, now: Moment) -> Booking {
  @find_booking(user.id, scene_id, now) else fail calls.not_found(not_theirs)
}

const not_theirs = "This scene isn't one of yours. It may have been rewritten or recast."

fn State.find_booking(self, user_id: Str, scene_id: Str, now: Moment) -> Booking? {
  claim if result is some(booking) {
    booking.id == scene_id and @says_who_is_in(booking, user_id, now)
  }

  written = (try @scenes.get(scene_id)).script
  stage = written.stage(now, to: @audience_of(user_id))
  if not @needs(written, user_id) or stage is :draft { return none }

  own = @parts_in(written, user_id)
  while_shut = Booking {
    id: scene_id,
    episode: written.episode,
    number: written.number,
    heading: none,
    shoots_on: written.shoots_on,
    stage,
    characters: @character_names(own),
    others: [],
    may_have_more: false,
    progress: :unopened,
  }

  if stage is not :open { return while_shut }
  progress = @progress(user_id, scene_id, written)
  known = @known_lines(written, user_id, progress)
  Booking {
    ..while_shut,
    heading: written.heading,
    others: @character_names(others_in(known, known_silent(written, known), own)),
    may_have_more: known.has(:masked),
    progress,
  }
}

fn State.character_names(self, character_ids: [Text]) -> List<Text> {
  character_ids.map(id => @character_name(id))
}

fn State.character_name(self, id: Str) -> Text {
  @characters.get(id)?.name else panic("a scene's characters exist")
}

// ## For the claims

spec fn State.is_booked(self, user_id: Str, scene_id: Str, now: Moment) -> Bool {
  @scenes.row(scene_id) is some(scene)
    and is_yet_to_close(scene.script, now)
    and @is_theirs(scene.script, user_id)
}

spec fn is_yet_to_close(written: Script, now: Moment) -> Bool {
  not written.is_draft and written.shoots_on.day_number() - calendar.today(now).day_number() >= -1
}
