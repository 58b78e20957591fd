// What a player sees of a story, and may do with it. A story can hold several branches without
// having diverged: one may be an earlier point on another's way, or two may end in the same scene.
//
// Those are folded together here, when the story is read, and not in the merge. If a merge dropped
// them, two opposite choices could between them drop every branch.
import ./story { Branch, Route, Scene, Stamp, Story, is_own_change }
import ./tally { DeviceName }

spec fn begins_with(route: [Scene], start: [Scene]) -> Bool {
  start.size <= route.size and every at in 0..start.size { route[at] == start[at] }
}

// One of `later`'s routes went through all of `earlier`'s scenes, in the same order.
spec fn continues(later: Branch, earlier: Branch) -> Bool {
  begins_with(later.path.value, earlier.path.value)
    or any route in later.side_routes { begins_with(route.value, earlier.path.value) }
}

// `later` carries on from `earlier`, and got further.
spec fn overtakes(later: Branch, earlier: Branch) -> Bool {
  continues(later, earlier) and later.path.size > earlier.path.size
}

pub spec fn is_overtaken(story: Story, branch: Branch) -> Bool {
  any _, other in story.branches { overtakes(other, branch) }
}

// Whatever is behind `branch`, even if it has yet to arrive, is behind `heir` too.
spec fn inherits(heir: Branch, branch: Branch) -> Bool {
  every earlier: Branch {
    if overtakes(branch, earlier) { overtakes(heir, earlier) }
  }
}

// Two branches got as far as any did along their paths, and ended in different scenes.
pub spec fn has_diverged(story: Story) -> Bool {
  any _, a in story.branches {
    any _, b in story.branches {
      a.scene() != b.scene() and not is_overtaken(story, a) and not is_overtaken(story, b)
    }
  }
}

// A player who has been shown `rivals` has no need to see `branch`.
spec fn is_covered(story: Story, rivals: [Branch], branch: Branch) -> Bool {
  is_overtaken(story, branch) or any rival in rivals { rival.scene() == branch.scene() }
}

// `branch` ends in `scene`, or was played on to it, and nobody went further.
spec fn leads_to(story: Story, branch: Branch, scene: Scene) -> Bool {
  any _, leader in story.branches {
    leader.scene() == scene
      and not is_overtaken(story, leader)
      and (leader == branch or overtakes(leader, branch))
  }
}

// So a branch that's overtaken is always behind one that's listed, however many lie between.
proof fn longest_is_a_leader(story: Story) {
  claim story.branches.is_empty() or any _, longest in story.branches {
    not is_overtaken(story, longest)
      and every _, other in story.branches { other.path.size <= longest.path.size }
  }

  if story.branches.values().max_by(branch => branch.path.size) is some(longest) {
    prove every _, other in story.branches { other.path.size <= longest.path.size }
  }
}

fn starts_with(route: Route, start: Route) -> Bool {
  claim result == begins_with(route.value, start.value)

  start.size <= route.size and route[..start.size] == start.value
}

fn is_beyond(later: Branch, earlier: Branch) -> Bool {
  claim result == overtakes(later, earlier)

  later.path.size > earlier.path.size
    and (starts_with(later.path, earlier.path)
      or later.side_routes.any(route => starts_with(route, earlier.path)))
}

// The branches that nobody has gone beyond, in an order that all devices agree on.
fn leaders_of(story: Story) -> List<Branch> {
  claim every leader in result {
    story.branches.values().has(leader) and not is_overtaken(story, leader)
  }

  claim every _, branch in story.branches { is_overtaken(story, branch) or result.has(branch) }

  branches = story.branches.values()
  branches
    .filter(branch => not branches.any(other => is_beyond(other, branch)))
    .sorted_by(branch => (branch.path.value[..], branch.played_on[..]))
}

// Returns the first of the longest branches that end as `one` does.
fn longest_like(branches: [Branch], one: Branch) -> read Branch {
  require branches.has(one)
  claim branches.has(result) and result.scene() == one.scene()
  claim every other in branches {
    if other.scene() == one.scene() { other.path.size <= result.path.size }
  }

  var longest: read Branch = one
  for other in branches {
    if other.path.size > longest.path.size and other.scene() == one.scene() { longest = other }
  }

  longest
}

// Returns one branch for each different ending, in an order that all devices agree on.
pub fn of(story: Story) -> List<Branch> {
  claim every rival in result { story.branches.values().has(rival) }
  claim every _, branch in story.branches { is_covered(story, result, branch) }
  claim result.is_empty() == story.branches.is_empty()
  claim if result is [only] {
    every _, branch in story.branches { branch.path.size <= only.path.size }
  }

  claim every rival in result { not is_overtaken(story, rival) }
  claim (result.size >= 2) == has_diverged(story)
  claim every i in 0..result.size {
    every j in 0..i { result[i].scene() != result[j].scene() }
  }

  // It's the longest, so that what's played on from it is beyond all the others.
  claim every rival in result {
    every _, branch in story.branches {
      if branch.scene() == rival.scene() and not is_overtaken(story, branch) {
        branch.path.size <= rival.path.size
      }
    }
  }

  proof longest_is_a_leader(story)
  leaders = leaders_of(story)
  var rivals = List<Branch>()
  for at, leader in leaders {
    invariant every done in leaders[..at] {
      any rival in rivals { rival.scene() == done.scene() }
    }

    invariant every rival in rivals {
      leaders.has(rival) and every other in leaders {
        if other.scene() == rival.scene() { other.path.size <= rival.path.size }
      }
    }

    if not rivals.any(rival => rival.scene() == leader.scene()) {
      rivals.push(longest_like(leaders, leader))
    }
  }

  prove if rivals.size >= 2 {
    rivals[0].scene() != rivals[1].scene()
      and story.branches.values().has(rivals[0])
      and not is_overtaken(story, rivals[0])
      and story.branches.values().has(rivals[1])
      and not is_overtaken(story, rivals[1])
  }

  rivals
}

// Returns `base`, with the routes of `others` beside its own.
fn joined(base: Branch, others: [Branch]) -> Branch {
  claim result.path == base.path and result.played_on == base.played_on
  claim every earlier: Branch {
    continues(result, earlier)
      == (continues(base, earlier) or any other in others { continues(other, earlier) })
  }

  var side_routes = copy base.side_routes
  for other in others {
    if not starts_with(base.path, other.path) { side_routes.push_unique(other.path) }
    for route in other.side_routes { side_routes.push_unique(route) }
  }

  Branch { ..base, side_routes }
}

// `heir` is `rival`, with no routes but those that led to its ending.
spec fn is_heir(story: Story, heir: Branch, rival: Branch) -> Bool {
  heir.path == rival.path and heir.played_on == rival.played_on and every earlier: Branch {
    continues(heir, earlier) == any _, branch in story.branches {
      leads_to(story, branch, rival.scene()) and continues(branch, earlier)
    }
  }
}

// The branch that choosing `rival` saves.
fn heir_of(story: Story, rival: Branch) -> Branch {
  require story.branches.values().has(rival)
  claim if not is_overtaken(story, rival) { is_heir(story, result, rival) }

  alike = leaders_of(story).filter(leader => leader.scene() == rival.scene())
  behind = story.branches.values().filter(branch => alike.any(leader => is_beyond(leader, branch)))
  joined(rival, alike + behind)
}

// `shown` is what the answer may discard. It's fixed when the question is asked, since more
// branches can arrive while the player thinks.
pub type Question { pub readonly rivals: List<Branch>, pub readonly shown: Set<Stamp> }

pub fn ask(story: Story) -> Question? {
  claim (result is not none) == has_diverged(story)
  claim if result is some(question) {
    every stamp in question.shown {
      story.branches.get(stamp) is some(branch) and is_covered(story, question.rivals, branch)
    }
  }

  // It lists the rivals just as they're printed, and an answer settles all that's here now.
  claim if result is some(question) {
    listed = of(story)
    question.rivals.size == listed.size
      and (every at, rival in listed { is_heir(story, question.rivals[at], rival) })
      and every stamp, _ in story.branches { question.shown.has(stamp) }
  }

  // Choosing an ending never makes a rival of an earlier point on any route to it.
  claim if result is some(question) {
    every rival in question.rivals {
      every _, branch in story.branches {
        if branch.scene() == rival.scene() and not is_overtaken(story, branch) {
          inherits(rival, branch)
        }
      }
    }
  }

  rivals = of(story)
  if rivals.size < 2 { return none }
  Question {
    rivals: rivals.map(rival => heir_of(story, rival)),
    shown: Set.of(story.branches.keys()),
  }
}

// The chosen branch is written again under a new stamp, so that it survives an opposite choice on
// another device. The player is then asked once more.
pub fn choose(edit story: Story, device: DeviceName, question: Question, at: Size) {
  require at < question.rivals.size
  claim is_own_change(story, old story, device)
  claim story.branches.values().has(question.rivals[at])
  claim every stamp, branch in (old story).branches {
    story.branches.get(stamp) == if question.shown.has(stamp) { none } else { branch }
  }

  claim every stamp, branch in story.branches {
    (old story).branches.has(stamp) or branch == question.rivals[at]
  }

  story.write(device, question.rivals[at], question.shown)
}

// New values for some of a scene's fields, by position.
pub type Step = Map<Int, Text>

spec fn is_step(before: Scene, step: Step, after: Scene) -> Bool {
  after.size == before.size
    and every at in 0..before.size { after[at] == (step.get(at) else before[at]) }
}

// `branch` is all of `path`, and then the scene that `step` leads to.
spec fn extends(branch: Branch, path: [Scene], step: Step) -> Bool {
  path.size >= 1
    and branch.path.size == path.size + 1
    and branch.path[..path.size] == path
    and is_step(path[path.size - 1], step, branch.scene())
}

// One new branch, which extends `path`, has replaced all the others, unless the step changes
// nothing.
spec fn is_played_on(
  after: Story,
  before: Story,
  device: DeviceName,
  path: [Scene],
  step: Step,
) -> Bool {
  scene = path.last() else return false
  if is_step(scene, step, scene) { return identical(after, before) }
  not after.branches.is_empty() and every stamp, branch in after.branches {
    after.is_last_by(device, stamp)
      and not before.has_seen(stamp)
      and branch.played_on == device
      and extends(branch, path, step)
  }
}

// A step never makes a rival of anything that was played before it, whenever that arrives. Nor does
// it hide a rival, by counting a route as played that wasn't.
spec fn keeps_routes(after: Story, before: Story, opening: Scene) -> Bool {
  if identical(after, before) { return true }
  (every _, was in before.branches { is_overtaken(after, was) }) and every earlier: Branch {
    was_played = if before.branches.is_empty() {
      begins_with([opening], earlier.path.value)
    } else {
      any _, was in before.branches { continues(was, earlier) }
    }

    (if is_overtaken(before, earlier) { is_overtaken(after, earlier) })
      and if is_overtaken(after, earlier) { was_played }
  }
}

// The step was played from a branch that nobody had gone beyond, or from the opening.
pub spec fn is_advance(
  after: Story,
  before: Story,
  device: DeviceName,
  opening: Scene,
  step: Step,
) -> Bool {
  if not keeps_routes(after, before, opening) { return false }
  if before.branches.is_empty() { return is_played_on(after, before, device, [opening], step) }
  any _, base in before.branches {
    not is_overtaken(before, base) and is_played_on(after, before, device, base.path.value, step)
  }
}

// The step takes the place of all the story's branches.
fn play_on(edit story: Story, device: DeviceName, base: Branch, step: Step) {
  claim is_played_on(story, old story, device, base.path.value, step)
  claim is_own_change(story, old story, device)
  claim identical(story, old story) or every earlier: Branch {
    is_overtaken(story, earlier)
      == (continues(base, earlier) and earlier.path.size <= base.path.size)
  }

  scene = base.scene()
  next = List.filled_by(scene.size, at => step.get(at) else scene[at])

  // A step that changes nothing mustn't make a rival for real progress on another device.
  if next == scene { return }
  var path = copy base.path.value
  path.push(next)
  played = Branch { ..base, path: Frozen.of(path), played_on: device }
  prove every earlier: Branch {
    overtakes(played, earlier) == (continues(base, earlier) and earlier.path.size <= base.path.size)
  }

  story.write(device, played, Set.of(story.branches.keys()))
}

pub data Diverged {}

// Plays one step on from the story's only ending, or from `opening` if it hasn't begun.
pub fn advance(edit story: Story, device: DeviceName, opening: Scene, step: Step) {
  claim fails == has_diverged(old story)
  claim if fails { identical(story, old story) }
  claim if succeeds { is_advance(story, old story, device, opening, step) }
  claim is_own_change(story, old story, device)

  // The fields that the step leaves alone all come from one branch.
  claim every stamp, branch in story.branches {
    (old story).branches.has(stamp)
      or ((old story).branches.is_empty() and is_step(opening, step, branch.scene()))
      or any _, base in (old story).branches { is_step(base.scene(), step, branch.scene()) }
  }

  match of(story) {
    [] => play_on(
      edit story,
      device,
      Branch { path: Frozen.of([opening]), played_on: device },
      step,
    )
    [only] => {
      others = story.branches.values().filter(branch => branch != only)
      base = joined(only, others)
      prove every earlier: Branch {
        continues(base, earlier) == any _, was in story.branches { continues(was, earlier) }
      }

      prove every _, was in story.branches {
        continues(base, was) and was.path.size <= base.path.size
      }

      play_on(edit story, device, base, step)
    }
    else => fail Diverged {}
  }
}
