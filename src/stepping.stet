// How a player takes one step in a story.
import ./basics { DeviceName }
import ./rivals { has_diverged, is_behind, is_behind_any }
import ./scene { Scene, Step, is_step }
import ./story { Branch, Story, Visit, is_own_change }
import ./visits { joined, remembers }

// `branch` is all of `path`, and then the scene that `step` leads to.
spec fn extends(branch: Branch, path: [Scene], step: Step) -> Bool {
  path.size >= 1
    and branch.path.size == path.size + 1
    and branch.path[..path.size] == path
    and is_step(path[path.size - 1], step, branch.scene())
}

// One new branch, which extends `path`, has replaced all the others, unless the step changes
// nothing.
spec fn is_played_on(
  after: Story,
  before: Story,
  device: DeviceName,
  path: [Scene],
  step: Step,
) -> Bool {
  scene = path.last() else return false
  if is_step(scene, step, scene) { return identical(after, before) }
  not after.branches.is_empty() and every stamp, branch in after.branches {
    after.is_last_by(device, stamp)
      and not before.has_seen(stamp)
      and branch.played_on == device
      and extends(branch, path, step)
  }
}

spec fn is_end_of(path: [Scene], visit: Visit) -> Bool {
  path.last() == visit.scene and visit.steps == path.size - 1
}

// A step never makes a rival of anything that was played before it, whenever that arrives. Nor does
// it hide a rival: it remembers the scene at the end of `path`, what the branches that it replaces
// did, and nothing else. The count goes on from the longest of those.
spec fn keeps_visits(after: Story, before: Story, path: [Scene]) -> Bool {
  if identical(after, before) { return true }
  (every _, was in before.branches { is_behind_any(was, after) and was.path.size <= path.size })
    and (every earlier: Branch {
      if is_behind_any(earlier, before) { is_behind_any(earlier, after) }
    })
    and every _, played in after.branches {
      every visit: Visit {
        remembers(played, visit)
          == (is_end_of(path, visit) or any _, was in before.branches { remembers(was, visit) })
      }
    }
}

// The step was played from a branch that was behind no other, or from the opening. So the fields
// that it leaves alone all come from one branch.
pub spec fn is_advance(
  after: Story,
  before: Story,
  device: DeviceName,
  opening: Scene,
  step: Step,
) -> Bool {
  if before.branches.is_empty() {
    return is_played_on(after, before, device, [opening], step)
      and keeps_visits(after, before, [opening])
  }

  any _, base in before.branches {
    not is_behind_any(base, before)
      and is_played_on(after, before, device, base.path.value, step)
      and keeps_visits(after, before, base.path.value)
  }
}

// No branch of `story` had made `visit`, or got far enough to.
spec fn is_since(story: Story, visit: Visit) -> Bool {
  every _, was in story.branches { not remembers(was, visit) and visit.steps > was.steps() }
}

// A step, even one back to an earlier scene, is never behind another branch for anything that was
// played before it. That branch has to have been there since, after more steps than any had then.
pub proof fn going_back_is_kept(
  after: Story,
  before: Story,
  device: DeviceName,
  opening: Scene,
  step: Step,
) {
  require is_advance(after, before, device, opening, step) and not identical(after, before)
  claim every _, played in after.branches {
    every other: Branch {
      if is_behind(played, other) {
        any visit: Visit {
          remembers(other, visit) and visit.scene == played.scene() and is_since(before, visit)
        }
      }
    }
  }
}

// Whatever is behind `branch`, even if it has yet to arrive, is behind `heir` too.
spec fn inherits(heir: Branch, branch: Branch) -> Bool {
  every earlier: Branch {
    if is_behind(earlier, branch) { is_behind(earlier, heir) }
  }
}

// The step takes the place of all the story's branches.
fn play_on(edit story: Story, device: DeviceName, base: Branch, step: Step) {
  claim is_played_on(story, old story, device, base.path.value, step)
  claim is_own_change(story, old story, device)
  claim identical(story, old story) or every _, played in story.branches {
    is_behind(base, played) and every visit: Visit {
      remembers(played, visit) == (remembers(base, visit) or is_end_of(base.path.value, visit))
    }
  }

  scene = base.scene()
  next = scene.after(step)

  // A step that changes nothing mustn't make a rival for real progress on another device.
  if next == scene { return }
  var path = copy base.path.value
  path.push(next)
  played = Branch { ..base, path: Frozen.of(path), played_on: device }
  prove remembers(played, Visit { scene, steps: base.steps() })
  story.write(device, played, Set.of(story.branches.keys()))
}

pub data Diverged {}

// Plays one step on from the story's only ending, or from `opening` if it hasn't begun.
pub fn advance(edit story: Story, device: DeviceName, opening: Scene, step: Step) {
  claim fails == has_diverged(old story)
  claim if fails { identical(story, old story) }
  claim if succeeds { is_advance(story, old story, device, opening, step) }
  claim is_own_change(story, old story, device)

  match rivals.of(story) {
    [] => play_on(
      edit story,
      device,
      Branch { path: Frozen.of([opening]), played_on: device },
      step,
    )
    [only] => {
      others = story.branches.values().filter(branch => branch != only)
      base = joined(only, others)
      prove every visit: Visit {
        remembers(base, visit) == any _, was in story.branches { remembers(was, visit) }
      }

      play_on(edit story, device, base, step)

      // Each branch ended as `only` does, or was behind one whose visits the step remembers.
      prove identical(story, old story) or every _, played in story.branches {
        every _, was in (old story).branches { inherits(played, was) and is_behind(was, played) }
      }

      // `only` is the branch that `is_advance` asks for.
      prove keeps_visits(story, old story, only.path.value)
    }
    else => fail Diverged {}
  }
}
