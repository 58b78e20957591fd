// How a device asks which branch of a story to keep, and saves the answer.
part of device

// Only the story's own question has changed.
spec fn is_asked(after: Device, before: Device, name: Text) -> Bool {
  identical(after.saved, before.saved)
    and identical(after.memory.unsaved, before.memory.unsaved)
    and every other: Text {
      other == name
        or identical(after.memory.questions.get(other), before.memory.questions.get(other))
    }
}

// Opens the question to show the player, if the saved story has diverged.
pub fn Device.ask(edit self, name: Text) {
  claim @memory.questions.has(name) == rivals.has_diverged(@saved.story(name))
  claim is_asked(self, old self, name)

  // It's the saved story's question, and the one that a choice will answer.
  claim identical(@memory.questions.get(name), choosing.ask(@saved.story(name)))

  if choosing.ask(@saved.story(name)) is some(question) {
    @memory.questions[name] = question
  } else {
    @memory.questions.swap_remove(name)
  }
}

pub fn Device.last_question(self, name: Text) -> read Question? { @memory.questions.get(name) }

// The chosen branch is in `after`. Any other was there before, and wasn't shown.
spec fn is_answered(after: Story, before: Device, name: Text, asked: Question, at: Int) -> Bool {
  chosen = asked.rivals.get(at) else return false
  after.branches.values().has(chosen) and every stamp, branch in after.branches {
    was_there = before.saved.story(name).branches.get(stamp) == branch
      or before.memory.unsaved.story(name).branches.get(stamp) == branch
    branch == chosen or (was_there and not asked.shown.has(stamp))
  }
}

// Every other field is saved just as `save` would have it, and other questions stay open.
spec fn saves_the_rest(after: Device, before: Device, name: Text) -> Bool {
  keeps_progress(after.saved, before.memory.unsaved)
    and save.is_merge_but_for(name, after.saved, before.saved, before.memory.unsaved)
    and identical(after.memory.unsaved, Save {})
    and every other: Text {
      identical(
        after.memory.questions.get(other),
        if other == name { none } else { before.memory.questions.get(other) },
      )
    }
}

// A branch that wasn't shown stays, unless the player's own unsaved steps carried on from it. So do
// those steps, which no question has shown.
spec fn keeps_unshown(after: Story, before: Device, name: Text, asked: Question) -> Bool {
  (every stamp, branch in before.saved.story(name).branches {
    asked.shown.has(stamp)
      or before.memory.unsaved.story(name).has_replaced(stamp)
      or after.branches.get(stamp) == branch
  })
    and every stamp: Stamp {
      if before.new_branch(name, stamp) is some(branch) { after.branches.get(stamp) == branch }
    }
}

// Answers the question that was last shown for a story, and saves.
pub fn Device.choose(edit self, name: Text, at: Int) {
  claim match (old @memory).questions.get(name) {
    none => fails Refusal.not_asked
    some(asked) => if 0 <= at < asked.rivals.size {
      succeeds and is_answered(@saved.story(name), old self, name, asked, at)
    } else {
      fails Refusal.no_such_branch
    }
  }

  claim if fails { identical(self, old self) }
  claim save.is_own_change(@saved, old @saved, @name)
  claim if succeeds { saves_the_rest(self, old self, name) }
  claim if succeeds and (old @memory).questions.get(name) is some(asked) {
    keeps_unshown(@saved.story(name), old self, name, asked)
  }

  question = @memory.questions.get(name) else fail Refusal.not_asked
  if not (0 <= at < question.rivals.size) { fail Refusal.no_such_branch }

  // This has to come first, or the choice could take a stamp that an unsaved step already has.
  @save()
  var chosen = @saved.story(name)
  prove keeps_unshown(chosen, old self, name, question)
  prove every stamp in question.shown { (old self).new_branch(name, stamp) is none }
  choosing.choose(edit chosen, @name, question, at)
  prove keeps_unshown(chosen, old self, name, question)
  @saved.edit_value(saved => { saved.stories[name] = chosen })
  @revision += 1
  @memory.questions.swap_remove(name)
}
