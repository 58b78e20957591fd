// A saved game, and how two copies of it are merged, field by field.
import ./basics { Count, DeviceName }
import ./inventory { Inventory, Item, WalletId }
import ./scores { Scores }
import ./story { Stamp, Story }
import ./tally { Tally }

// What devices count up, each in its own share: a `total` field, or one side of a wallet.
pub type Total = field(Text) | earned(WalletId) | spent(WalletId)

// A field that nobody has played yet is missing.
pub data Save {
  scores: Scores = Scores(),
  inventory: Inventory = Inventory(),
  totals: Map<Total, Tally> = Map(),
  stories: Map<Text, Story> = Map(),
}

pub fn Save.share(self, total: Total, device: DeviceName) -> Count {
  if @totals.get(total) is some(counted) { counted.share(device) } else { 0 }
}

pub fn Save.sum(self, total: Total) -> i128 {
  if @totals.get(total) is some(counted) { counted.sum() } else { 0 }
}

pub fn Save.story(self, name: Text) -> Story { @stories.get(name) else Story() }

// What `sum` would be after a merge with one device's unsaved play.
pub fn Save.sum_with(self, unsaved: Save, total: Total) -> i128 {
  claim every author: DeviceName {
    if unsaved.counts_only(author, total) {
      result == @sum(total) + max(unsaved.share(total, author) - @share(total, author), 0)
    }
  }

  var sum = @sum(total)
  played = unsaved.totals.get(total) else return sum
  for device, share in played.shares {
    invariant every author: DeviceName {
      added = max(played.share(author) - @share(total, author), 0)
      if unsaved.counts_only(author, total) {
        sum == @sum(total) + if _rest.has(author) { 0 } else { added }
      }
    }

    sum += max(share - @share(total, device), 0)
  }

  sum
}

pub spec fn Save.counts_only(self, author: DeviceName, total: Total) -> Bool {
  every other: DeviceName { other == author or @share(total, other) == 0 }
}

// A session stays on the branch that it began on, whatever has reached the disk since.
pub fn Save.story_with(self, unsaved: Save, name: Text) -> Story {
  unsaved.stories.get(name) else @story(name)
}

pub spec fn Save.payment(self, item: Item) -> inventory.Payment? { @inventory.payments.get(item) }

// No best score is worse in `later`, no item is missing, no payment has given way but to a
// preferred one, no device's share has shrunk, and no story has gone back in time.
pub spec fn keeps_progress(later: Save, earlier: Save) -> Bool {
  (every field: scores.Field {
    scores.is_no_worse(field.goal, later.scores.get(field), earlier.scores.get(field))
  })
    and (every item in earlier.inventory.items { later.inventory.has(item) })
    and (every item: Item {
      inventory.is_preferred(later.payment(item), earlier.payment(item))
    })
    and (every total: Total {
      every device: DeviceName { later.share(total, device) >= earlier.share(total, device) }
    })
    and every name: Text { story.keeps_history(later.story(name), earlier.story(name)) }
}

pub proof fn progress_carries_over(last: Save, middle: Save, first: Save) {
  claim if keeps_progress(last, middle) and keeps_progress(middle, first) {
    keeps_progress(last, first)
  }
}

// `==` ignores the order of fields and of devices, but no progress.
pub proof fn equal_saves_keep_progress(a: Save, b: Save) {
  claim if a == b { keeps_progress(b, a) }

  if a == b {
    prove every total: Total { a.totals.get(total) == b.totals.get(total) }
    prove every name: Text { a.stories.get(name) == b.stories.get(name) }
    prove every name: Text { story.keeps_history(b.story(name), a.story(name)) }
  }
}

// They have the same best scores, items, payments, counts and branches.
pub spec fn is_same(a: Save, b: Save) -> Bool {
  (every field: scores.Field { a.scores.get(field) == b.scores.get(field) })
    and (every item: Item { a.inventory.has(item) == b.inventory.has(item) })
    and (every item: Item { a.payment(item) == b.payment(item) })
    and (every total: Total {
      every device: DeviceName { a.share(total, device) == b.share(total, device) }
    })
    and every name: Text {
      every stamp: Stamp {
        a.story(name).branches.get(stamp) == b.story(name).branches.get(stamp)
      }
    }
}

pub proof fn same_if_neither_lacks_progress(a: Save, b: Save) {
  require keeps_progress(a, b) and keeps_progress(b, a) and stamps_agree(a, b)
  claim is_same(a, b)
}

pub spec fn stamps_agree(a: Save, b: Save) -> Bool {
  every name: Text { story.stamps_agree(a.story(name), b.story(name)) }
}

// `disk` has all that `other` says that `author` has counted and written.
pub spec fn is_up_to_date(disk: Save, other: Save, author: DeviceName) -> Bool {
  (every total: Total { other.share(total, author) <= disk.share(total, author) })
    and every name: Text {
      every stamp: Stamp {
        if stamp.device == author and other.story(name).has_seen(stamp) {
          disk.story(name).has_seen(stamp)
        }
      }
    }
}

// What `device` may do to a save by itself. Only a sync or an import brings other devices' counts
// and writes.
pub spec fn is_own_change(after: Save, before: Save, device: DeviceName) -> Bool {
  keeps_progress(after, before)
    and (every total: Total {
      every other: DeviceName {
        other == device or after.share(total, other) == before.share(total, other)
      }
    })
    and every name: Text {
      story.is_own_change(after.story(name), before.story(name), device)
    }
}

// Each best score, collection and total of `merged` is the merge of that field in `a` and `b`.
spec fn is_combined(merged: Save, a: Save, b: Save) -> Bool {
  scores.is_merge(merged.scores, a.scores, b.scores)
    and inventory.is_merge(merged.inventory, a.inventory, b.inventory)
    and (every total: Total {
      every device: DeviceName {
        merged.share(total, device) == max(a.share(total, device), b.share(total, device))
      }
    })
}

// Each field of `merged` is the merge of that field in `a` and `b`.
pub spec fn is_merge(merged: Save, a: Save, b: Save) -> Bool {
  is_combined(merged, a, b) and every name: Text {
    story.is_merge(merged.story(name), a.story(name), b.story(name))
  }
}

// The same, for all fields but one story.
pub spec fn is_merge_but_for(left_out: Text, merged: Save, a: Save, b: Save) -> Bool {
  is_combined(merged, a, b) and every name: Text {
    name == left_out or story.is_merge(merged.story(name), a.story(name), b.story(name))
  }
}

// Merging in a save that has all of this one's progress makes a copy of it.
pub proof fn merge_makes_a_copy(merged: Save, own: Save, other: Save) {
  require is_merge(merged, own, other) and stamps_agree(own, other)
  claim if keeps_progress(other, own) { is_same(merged, other) }
}

pub fn Save.merge(edit self, other: Save) {
  claim is_merge(self, old self, other)
  claim keeps_progress(self, old self) and keeps_progress(self, other)

  @scores.merge(other.scores)
  @inventory.merge(other.inventory)
  merge_totals(edit @totals, other.totals)
  merge_stories(edit @stories, other.stories)
}

spec fn tally_in(totals: Map<Total, Tally>, name: Total) -> Tally { totals.get(name) else Tally() }

fn merge_totals(edit totals: Map<Total, Tally>, others: Map<Total, Tally>) {
  claim every name: Total {
    tally.is_merge(tally_in(totals, name), tally_in(old totals, name), tally_in(others, name))
  }

  for name, other in others {
    invariant every key: Total {
      if others.has(key) and not _rest.has(key) {
        tally.is_merge(tally_in(totals, key), tally_in(old totals, key), tally_in(others, key))
      } else {
        identical(totals.get(key), (old totals).get(key))
      }
    }

    totals.get_or_insert(name, Tally()).merge(other)
  }
}

spec fn story_in(stories: Map<Text, Story>, name: Text) -> Story { stories.get(name) else Story() }

fn merge_stories(edit stories: Map<Text, Story>, others: Map<Text, Story>) {
  claim every name: Text {
    story.is_merge(story_in(stories, name), story_in(old stories, name), story_in(others, name))
  }

  for name, other in others {
    invariant every key: Text {
      if others.has(key) and not _rest.has(key) {
        story.is_merge(story_in(stories, key), story_in(old stories, key), story_in(others, key))
      } else {
        identical(stories.get(key), (old stories).get(key))
      }
    }

    stories.get_or_insert(name, Story()).merge(other)
  }
}
