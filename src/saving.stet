// Saving or deleting a scene, which may change what a line that's been read gives away.
part of state

// Saves a scene or deletes it, and lists whoever has read a line that now gives a secret away. It
// fails if a cut line raises a question that has no answer, and nothing is saved then.
fn State.set_scene(edit self, id: Str, take scene: Scene?, answers: Answers) {
  claim identical(self, State {
    ..old self,
    scenes: @scenes,
    knowers: @knowers,
    verdicts: @verdicts,
  })

  claim @scenes.differs_only_at(old @scenes, id) and identical(@scenes.row(id), old scene)
  claim has_only_grown(@knowers, old @knowers)
  claim keeps_coincidences(@verdicts, old @verdicts)
  claim has_cause_for_each(@knowers, old @knowers, @scenes, @openings, @verdicts)
  claim if succeeds and (old self).lists_all_readers() { @lists_all_readers() }
  claim if succeeds {
    every words in (old self).words_in(id) + @words_in(id) {
      settles_readers_of(@knowers, @verdicts, @scenes, @openings, words)
    }
  }

  // The harm is a wrong name. Whoever is added has read a tagged line, or is named in this very
  // save's answer of "Same line".
  claim every key: (Text, Text) {
    if (old @knowers).row(key) is none and @knowers.row(key) is not none {
      has_read_its_tag(@scenes, @openings, key.1, key.0) or says_same_line(answers, key.1, key.0)
    }
  }

  claim if fails {
    any doubt: Doubt {
      is_real(doubt, old @knowers, old @verdicts, @scenes, @openings)
        and not is_answered(doubt, answers)
    }
  }

  spec before = self
  found = @replace_scene(id, scene)
  @settle(found, answers)
  prove every words in before.words_in(id) + @words_in(id) {
    settles_readers_of(@knowers, @verdicts, @scenes, @openings, words)
      and lists_readers_of(@knowers, @scenes, @openings, words)
  } by {
    @disclosures_cover(found, words)
  }

  proof readers_stay_listed(before.knowers, @knowers, @scenes, @openings)
  prove every words: Text {
    if lists_readers_of(before.knowers, before.scenes, @openings, words) {
      lists_readers_of(@knowers, @scenes, @openings, words)
    }
  } by {
    other_words_stay_listed(before.knowers, before.scenes, @scenes, @openings, id, words)
  }
}

// The first half of `set_scene`. Returns the readings that the change may bear on.
fn State.replace_scene(edit self, id: Str, take scene: Scene?) -> List<Disclosure> {
  claim identical(self, State { ..old self, scenes: @scenes })
  claim @scenes.differs_only_at(old @scenes, id) and identical(@scenes.row(id), old scene)
  claim every disclosure in result { is_sound(@scenes, @openings, disclosure) }
  claim every words in (old self).words_in(id) + @words_in(id) {
    has_each_disclosure(result, @scenes, @openings, words)
  }

  earlier_words = @words_in(id)
  match take scene {
    some(written) => @scenes.put(id, written)
    none => @scenes.remove(id)
  }

  disclosures(@scenes, @openings, Set.of(earlier_words + @words_in(id)))
}

// The second half, which records the answers and then lists the readers.
fn State.settle(edit self, found: [Disclosure], answers: Answers) {
  proved require every disclosure in found { is_sound(@scenes, @openings, disclosure) }
  claim identical(self, State { ..old self, knowers: @knowers, verdicts: @verdicts })
  claim has_only_grown(@knowers, old @knowers)
  claim keeps_coincidences(@verdicts, old @verdicts)
  claim has_cause_for_each(@knowers, old @knowers, @scenes, @openings, @verdicts)
  claim if succeeds {
    every disclosure in found { is_settled(@knowers, @verdicts, disclosure) }
  }

  claim every key: (Text, Text) {
    if (old @knowers).row(key) is none and @knowers.row(key) is not none {
      is_certain(found, key.1, key.0) or says_same_line(answers, key.1, key.0)
    }
  }

  claim if fails {
    any doubt: Doubt {
      is_real(doubt, old @knowers, old @verdicts, @scenes, @openings)
        and not is_answered(doubt, answers)
    }
  }

  record_answers(edit @verdicts, doubts_in(found, @knowers, @verdicts), answers)
  @enter_disclosures(found)
}

// ## Lemmas

// A change to a scene only matters to the words that it had, and those that it has now.
proof fn other_words_stay_listed(
  knowers: Knowers,
  before: Scenes,
  after: Scenes,
  openings: Openings,
  id: Str,
  words: Str,
) {
  require after.differs_only_at(before, id)
  claim if lists_readers_of(knowers, before, openings, words)
      and not has_words(before, id, words)
      and not has_words(after, id, words) {
    lists_readers_of(knowers, after, openings, words)
  }
}

proof fn readers_stay_listed(before: Knowers, after: Knowers, scenes: Scenes, openings: Openings) {
  require has_only_grown(after, before)
  claim every words: Text {
    if lists_readers_of(before, scenes, openings, words) {
      lists_readers_of(after, scenes, openings, words)
    }
  }
}
