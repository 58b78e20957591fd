// A linked story state. Its fields only make sense together, so a merge never looks inside a
// branch: it keeps each one whole, until a player who has seen it plays on or chooses another.
import ./basics { DeviceName }
import ./scene { Scene }
import ./tally { Tally }

// Every scene that a player went through, from the opening on. It's shared, since branches are
// copied at every step and every sync.
pub type Route = Frozen<List<Scene>>

// A scene that was played on from, and how many steps it had taken to get there.
pub data Visit { scene: Scene, steps: Int }

// A step or a choice can take the place of branches that came by different routes. One of those
// becomes its path, and the others' visits that aren't on it are kept as side visits.
pub data Branch {
  path: Route,
  played_on: DeviceName,
  side_visits: Frozen<List<Visit>> = Frozen.of([]),
} where not path.is_empty() and every visit in side_visits.value { visit.steps < path.size - 1 }

pub fn Branch.steps(self) -> Int { @path.size - 1 }

pub fn Branch.scene(self) -> read Scene {
  claim @path.last() == result

  @path[@path.size - 1]
}

// Identifies one write of a branch. Its number is above that of every write that its device had
// seen, by any device.
pub data Stamp { device: DeviceName, number: Int } where number >= 1

// `seen` counts the writes of each device that this copy knows of. A write that it has seen, and no
// longer has a branch for, was replaced, and a merge mustn't bring it back.
pub type Story { pub readonly branches: Map<Stamp, Branch> = Map(), seen: Tally = Tally() }
  claim every stamp, _ in @branches { stamp.number <= @seen.share(stamp.device) }
  // A write is only replaced by one with a higher number, so the highest is always still there.
  claim every stamp: Stamp {
    if stamp.number == @seen.share(stamp.device) and stamp.number == @seen.largest() {
      @branches.has(stamp)
    }
  }

pub fn Story.new() -> Story { Story {} }

pub fn Story.has_seen(self, stamp: Stamp) -> Bool { stamp.number <= @seen.share(stamp.device) }

pub fn Story.has_replaced(self, stamp: Stamp) -> Bool {
  @has_seen(stamp) and not @branches.has(stamp)
}

pub spec fn Story.has_begun(self) -> Bool {
  any stamp: Stamp { @has_seen(stamp) }
}

// However it was written, chosen and merged, a story that has begun has a branch.
pub proof fn always_has_a_branch(story: Story) {
  claim story.has_begun() == not story.branches.is_empty()

  prove every device, number in story.seen.shares {
    if number >= 1 and number == story.seen.largest() {
      story.branches.has(Stamp { device, number })
    }
  }
}

// `merged` has each branch of `a` and `b`, whole, unless the other side has replaced it. It has no
// others.
pub spec fn is_merge(merged: Story, a: Story, b: Story) -> Bool {
  every stamp: Stamp {
    merged.has_seen(stamp) == (a.has_seen(stamp) or b.has_seen(stamp))
      and merged.branches.get(stamp)
        == if a.has_replaced(stamp) or b.has_replaced(stamp) {
          none
        } else if a.branches.has(stamp) {
          a.branches.get(stamp)
        } else {
          b.branches.get(stamp)
        }
  }
}

pub fn Story.merge(edit self, other: Story) {
  claim is_merge(self, old self, other)

  var branches = @branches.filter((stamp, _) => not other.has_replaced(stamp))
  spec kept = branches
  for stamp, branch in other.branches {
    invariant every any_stamp: Stamp {
      is_new =
        other.branches.has(any_stamp) and not _rest.has(any_stamp) and not @has_seen(any_stamp)
      branches.get(any_stamp)
        == if is_new { other.branches.get(any_stamp) } else { kept.get(any_stamp) }
    }

    if not @has_seen(stamp) { branches[stamp] = branch }
  }

  @branches = branches
  @seen.merge(other.seen)
}

// Whether `stamp` is the last write by `device` that this copy knows of.
pub spec fn Story.is_last_by(self, device: DeviceName, stamp: Stamp) -> Bool {
  stamp.device == device and stamp.number == @seen.share(device)
}

// `later` knows of every write that `earlier` does, and nothing that was replaced has come back.
pub spec fn keeps_history(later: Story, earlier: Story) -> Bool {
  every stamp: Stamp {
    (if earlier.has_seen(stamp) { later.has_seen(stamp) })
      and if earlier.has_replaced(stamp) { later.has_replaced(stamp) }
  }
}

// No stamp is on one branch in `a`, and on a different one in `b`.
pub spec fn stamps_agree(a: Story, b: Story) -> Bool {
  every stamp: Stamp {
    if a.branches.has(stamp) and b.branches.has(stamp) {
      a.branches.get(stamp) == b.branches.get(stamp)
    }
  }
}

// What `device` may do to a story by itself. Above all, it never counts another device's write as
// seen, or a later merge would discard a branch that nobody was shown.
pub spec fn is_own_change(after: Story, before: Story, device: DeviceName) -> Bool {
  keeps_history(after, before) and stamps_agree(after, before) and every stamp: Stamp {
    if stamp.device != device { after.has_seen(stamp) == before.has_seen(stamp) }
  }
}

// Puts `branch` in the place of the `replaced` ones, under a stamp that nobody has seen.
pub fn Story.write(edit self, device: DeviceName, take branch: Branch, replaced: Set<Stamp>) {
  claim is_own_change(self, old self, device)
  claim any stamp, written in @branches { not (old self).has_seen(stamp) and written == old branch }
  claim every stamp, kept in old @branches {
    @branches.get(stamp) == if replaced.has(stamp) { none } else { kept }
  }

  claim every stamp, written in @branches {
    (old @branches).has(stamp) or (@is_last_by(device, stamp) and written == old branch)
  }

  number = @seen.largest() + 1
  @seen.raise(device, number)
  @branches.retain((stamp, _) => not replaced.has(stamp))
  @branches[Stamp { device, number }] = branch
}
