// How play is refused, or noted in memory until the next save.
part of device

// All that was added to a total on this device, whether or not it's saved yet.
pub fn Device.own_share(self, total: Total) -> Count {
  max(@saved.share(total, @name), @memory.unsaved.share(total, @name))
}

pub fn Device.owns(self, item: Item) -> Bool {
  claim result == (@saved.inventory.items.has(item) or @memory.unsaved.inventory.items.has(item))

  @saved.inventory.has(item) or @memory.unsaved.inventory.has(item)
}

// The copy of a story that the next step is played on.
spec fn Device.session(self, name: Text) -> Story {
  @memory.unsaved.stories.get(name) else @saved.story(name)
}

// Each story that's being played knows of all the writes that this device has saved.
pub spec fn Device.sessions_know_own_writes(self) -> Bool {
  every name: Text {
    every stamp: Stamp {
      if stamp.device == @name and @saved.story(name).has_seen(stamp) {
        @session(name).has_seen(stamp)
      }
    }
  }
}

// A branch that was played, and that the disk has never seen. The next save is sure to keep it.
spec fn Device.new_branch(self, name: Text, stamp: Stamp) -> Branch? {
  if @saved.story(name).has_seen(stamp) { return none }
  @memory.unsaved.story(name).branches.get(stamp)
}

// What's played is noted in its own field, and in no other.
spec fn is_played(after: Device, before: Device, play: Play) -> Bool {
  now = after.memory.unsaved
  was = before.memory.unsaved
  notes_score = every field: scores.Field {
    if play is :score(played, score) and played == field {
      scores.is_better_of(field.goal, now.scores.get(field), was.scores.get(field), score)
    } else {
      now.scores.get(field) == was.scores.get(field)
    }
  }

  notes_item = every item: Item {
    is_collected = (play is :collect(collected) | :buy(_, _, collected)) and collected == item
    now.inventory.has(item) == (is_collected or was.inventory.has(item))
  }

  notes_payment = every item: Item {
    if play is :buy(wallet, price, bought) and bought == item {
      now.payment(item) == Payment { wallet: wallet.id, price }
    } else {
      now.payment(item) == was.payment(item)
    }
  }

  notes_amount = every total: Total {
    after.own_share(total) == before.own_share(total) + play.adds_to(total)
  }

  notes_step = every name: Text {
    if play is :advance(played, opening, step) and played == name {
      stepping.is_advance(now.story(name), before.session(name), before.name, opening, step)
    } else {
      identical(now.stories.get(name), was.stories.get(name))
    }
  }

  identical(after.saved, before.saved)
    and identical(after.memory.questions, before.memory.questions)
    and notes_score
    and notes_item
    and notes_payment
    and notes_amount
    and notes_step
}

spec fn Device.overflows(self, total: Total, amount: Count) -> Bool {
  @own_share(total) + amount > Int.max_value()
}

// The first reason that applies.
spec fn Device.refusal(self, play: Play) -> Refusal? {
  match play {
    :buy(_, _, item) if @owns(item) => :already_owned
    :spend(wallet, amount) | :buy(wallet, amount, _) if amount > @funds(wallet) => :not_enough
    :spend(wallet, amount) if @overflows(:spent(wallet.id), amount) => :too_large
    :earn(id, amount) if @overflows(:earned(id), amount) => :too_large
    :add(name, amount) if @overflows(:field(name), amount) => :too_large
    :advance(name, _, _) if rivals.has_diverged(@session(name)) => :diverged
    else => none
  }
}

fn Device.add(edit self, total: Total, amount: Count) {
  share = @own_share(total).checked_add(amount) else fail Refusal.too_large
  @memory.unsaved.totals.get_or_insert(total, Tally()).raise(@name, share)
}

pub fn Device.play(edit self, play: Play) {
  claim if (old self).refusal(play) is some(reason) {
    fails Refusal(given) and given == reason
  } else {
    succeeds
  }

  claim if fails { identical(self, old self) }
  claim if succeeds { is_played(self, old self, play) }

  // The player pays just what was asked, and never goes into debt knowingly.
  claim if succeeds and (play is :spend(wallet, amount) | :buy(wallet, amount, _)) {
    @funds(wallet) == (old self).funds(wallet) - amount and @funds(wallet) >= 0
  }

  // A step never replaces a branch that arrived during its session.
  claim every name: Text {
    story.is_own_change(@session(name), (old self).session(name), @name)
  }

  // The disk won't take a step for one that was replaced.
  claim if (old self).sessions_know_own_writes() {
    @sessions_know_own_writes() and every name: Text {
      every stamp, branch in @session(name).branches {
        (old self).session(name).branches.has(stamp) or @new_branch(name, stamp) == branch
      }
    }
  }

  match play {
    :score(field, score) => @memory.unsaved.scores.record(field, score)
    :collect(item) => @memory.unsaved.inventory.collect(item)
    :add(name, amount) => @add(:field(name), amount)
    :advance(name, opening, step) => {
      var playing = @saved.story_with(@memory.unsaved, name)
      stepping.advance(edit playing, @name, opening, step) catch _ { fail Refusal.diverged }
      @memory.unsaved.stories[name] = playing
    }
    :earn(id, amount) => @add(:earned(id), amount)
    :spend(wallet, amount) => {
      if amount > @balance(wallet) { fail Refusal.not_enough }
      @add(:spent(wallet.id), amount)
    }
    :buy(wallet, price, item) => {
      if @owns(item) { fail Refusal.already_owned }
      if price > @balance(wallet) { fail Refusal.not_enough }
      @memory.unsaved.inventory.buy(item, Payment { wallet: wallet.id, price })
      prove inventory.charges_with(@saved.inventory, @memory.unsaved.inventory, wallet.id)
        == inventory.charges_with(@saved.inventory, (old @memory).unsaved.inventory, wallet.id)
          + price
    }
  }
}
