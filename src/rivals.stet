// What a player sees of a story, and may do with it. A story can hold several branches without
// having diverged: one may be an earlier point on another's path, or two may end in the same scene.
//
// Those are folded together here, when the story is read, and not in the merge. If a merge dropped
// them, two opposite choices could between them drop every branch.
import ./story { Branch, Scene, Stamp, Story, is_own_change }
import ./tally { DeviceName }

// `later` went through all of `earlier`'s scenes, in the same order, from the opening on.
spec fn continues(later: Branch, earlier: Branch) -> Bool {
  earlier.path.size <= later.path.size
    and every at in 0..earlier.path.size { later.path[at] == earlier.path[at] }
}

// `later` carries on from `earlier`, and got further.
spec fn overtakes(later: Branch, earlier: Branch) -> Bool {
  continues(later, earlier) and later.path.size > earlier.path.size
}

pub spec fn is_overtaken(story: Story, branch: Branch) -> Bool {
  any _, other in story.branches { overtakes(other, branch) }
}

// Whatever is behind `branch`, even if it has yet to arrive, is behind `heir` too.
spec fn inherits(heir: Branch, branch: Branch) -> Bool {
  every earlier: Branch {
    if overtakes(branch, earlier) { overtakes(heir, earlier) }
  }
}

// Two branches got as far as any did along their paths, and ended in different scenes.
pub spec fn has_diverged(story: Story) -> Bool {
  any _, a in story.branches {
    any _, b in story.branches {
      a.scene() != b.scene() and not is_overtaken(story, a) and not is_overtaken(story, b)
    }
  }
}

// `rival` ends in the scene that `branch` is in, or that it was played on to.
pub spec fn stands_for(story: Story, rival: Branch, branch: Branch) -> Bool {
  any _, other in story.branches { continues(other, branch) and other.scene() == rival.scene() }
}

// Returns the branch that got furthest along `start`'s path.
fn furthest(branches: [Branch], start: Branch) -> read Branch {
  require branches.has(start)
  claim branches.has(result) and continues(result, start)
  claim every other in branches {
    if continues(other, start) { other.path.size <= result.path.size }
  }

  var longest: read Branch = start
  for other in branches {
    if other.path.size > longest.path.size and other.path[..start.path.size] == start.path.value {
      longest = other
    }
  }

  longest
}

// Returns one branch for each different ending, in an order that all devices agree on.
pub fn of(story: Story) -> List<Branch> {
  claim every rival in result { story.branches.values().has(rival) }
  claim every _, branch in story.branches {
    any rival in result { stands_for(story, rival, branch) }
  }

  claim every rival in result { not is_overtaken(story, rival) }
  claim (result.size >= 2) == has_diverged(story)
  claim every i in 0..result.size {
    every j in 0..i { result[i].scene() != result[j].scene() }
  }

  branches =
    story.branches.values().sorted_by(branch => (branch.path.value[..], branch.played_on[..]))
  var rivals = List<Branch>()
  for at, branch in branches {
    invariant every done in branches[..at] {
      any rival in rivals { stands_for(story, rival, done) }
    }

    invariant every rival in rivals { story.branches.values().has(rival) }
    invariant every rival in rivals { not is_overtaken(story, rival) }

    leader = furthest(branches, branch)
    if not rivals.any(rival => rival.scene() == leader.scene()) { rivals.push(leader) }
  }

  prove if rivals.size >= 2 {
    rivals[0].scene() != rivals[1].scene()
      and story.branches.values().has(rivals[0])
      and not is_overtaken(story, rivals[0])
      and story.branches.values().has(rivals[1])
      and not is_overtaken(story, rivals[1])
  }

  rivals
}

// `shown` is what the answer may discard. It's fixed when the question is asked, since more
// branches can arrive while the player thinks.
pub type Question { pub readonly rivals: List<Branch>, pub readonly shown: Set<Stamp> }

pub fn ask(story: Story) -> Question? {
  claim (result is not none) == has_diverged(story)
  claim if result is some(question) {
    every stamp in question.shown {
      story.branches.get(stamp) is some(branch)
        and any rival in question.rivals { stands_for(story, rival, branch) }
    }
  }

  claim if result is some(question) {
    every rival in question.rivals { story.branches.values().has(rival) }
  }

  // It lists the rivals just as they're printed, and an answer settles all that's here now.
  claim if result is some(question) {
    question.rivals == of(story) and every stamp, _ in story.branches { question.shown.has(stamp) }
  }

  // Choosing an ending never makes a rival of an earlier point on any route to it.
  claim if result is some(question) {
    every rival in question.rivals {
      every _, branch in story.branches {
        if branch.scene() == rival.scene() and not is_overtaken(story, branch) {
          inherits(rival, branch)
        }
      }
    }
  }

  rivals = of(story)
  if rivals.size < 2 { return none }
  Question { rivals, shown: Set.of(story.branches.keys()) }
}

// The chosen branch is written again under a new stamp, so that it survives an opposite choice on
// another device. The player is then asked once more.
pub fn choose(edit story: Story, device: DeviceName, question: Question, at: Size) {
  require at < question.rivals.size
  claim is_own_change(story, old story, device)
  claim story.branches.values().has(question.rivals[at])
  claim every stamp, branch in (old story).branches {
    story.branches.get(stamp) == if question.shown.has(stamp) { none } else { branch }
  }

  claim every stamp, branch in story.branches {
    (old story).branches.has(stamp) or branch == question.rivals[at]
  }

  story.write(device, question.rivals[at], question.shown)
}

// New values for some of a scene's fields, by position.
pub type Step = Map<Int, Text>

spec fn is_step(before: Scene, step: Step, after: Scene) -> Bool {
  after.size == before.size
    and every at in 0..before.size { after[at] == (step.get(at) else before[at]) }
}

// `branch` is all of `path`, and then the scene that `step` leads to.
spec fn extends(branch: Branch, path: [Scene], step: Step) -> Bool {
  path.size >= 1
    and branch.path.size == path.size + 1
    and branch.path[..path.size] == path
    and is_step(path[path.size - 1], step, branch.scene())
}

// One new branch, which extends `path`, has replaced all the others, unless the step changes
// nothing.
spec fn is_played_on(
  after: Story,
  before: Story,
  device: DeviceName,
  path: [Scene],
  step: Step,
) -> Bool {
  scene = path.last() else return false
  if is_step(scene, step, scene) { return identical(after, before) }
  not after.branches.is_empty() and every stamp, branch in after.branches {
    after.is_last_by(device, stamp)
      and not before.has_seen(stamp)
      and branch.played_on == device
      and extends(branch, path, step)
  }
}

// The step was played from a branch that nobody had gone beyond, or from the opening.
pub spec fn is_advance(
  after: Story,
  before: Story,
  device: DeviceName,
  opening: Scene,
  step: Step,
) -> Bool {
  if before.branches.is_empty() { return is_played_on(after, before, device, [opening], step) }
  any _, base in before.branches {
    not is_overtaken(before, base) and is_played_on(after, before, device, base.path.value, step)
  }
}

fn play_on(edit story: Story, device: DeviceName, take path: List<Scene>, step: Step) {
  require not path.is_empty()
  claim is_played_on(story, old story, device, old path, step)
  claim is_own_change(story, old story, device)

  scene = path[path.size - 1]
  next = List.filled_by(scene.size, at => step.get(at) else scene[at])

  // A step that changes nothing mustn't make a rival for real progress on another device.
  if next == scene { return }
  path.push(next)
  story.write(
    device,
    Branch { path: Frozen.of(path), played_on: device },
    Set.of(story.branches.keys()),
  )
}

pub data Diverged {}

// Plays one step on from the story's only ending, or from `opening` if it hasn't begun.
pub fn advance(edit story: Story, device: DeviceName, opening: Scene, step: Step) {
  claim fails == has_diverged(old story)
  claim if fails { identical(story, old story) }
  claim if succeeds { is_advance(story, old story, device, opening, step) }
  claim is_own_change(story, old story, device)

  // A step never makes a rival of anything that was played before it, whenever that arrives.
  claim every earlier: Branch {
    if is_overtaken(old story, earlier) { is_overtaken(story, earlier) }
  }

  claim identical(story, old story)
    or every _, was in (old story).branches { is_overtaken(story, was) }

  // The fields that the step leaves alone all come from one branch.
  claim every stamp, branch in story.branches {
    (old story).branches.has(stamp)
      or ((old story).branches.is_empty() and is_step(opening, step, branch.scene()))
      or any _, base in (old story).branches { is_step(base.scene(), step, branch.scene()) }
  }

  match of(story) {
    [] => play_on(edit story, device, [opening], step)
    [only] => play_on(edit story, device, only.path.value, step)
    else => fail Diverged {}
  }
}
