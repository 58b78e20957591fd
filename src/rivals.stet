// What a player sees of a story, and may do with it. A story can hold several branches without
// having diverged: one may be behind another, or two may end in the same scene.
//
// Those are folded together here, when the story is read, and not in the merge. If a merge dropped
// them, two opposite choices could between them drop every branch.
import ./scene { Scene, Step, is_step }
import ./story { Branch, Stamp, Story, Visit, is_own_change }
import ./tally { DeviceName }

spec fn is_on_path(branch: Branch, visit: Visit) -> Bool {
  0 <= visit.steps < branch.path.size - 1 and branch.path[visit.steps] == visit.scene
}

spec fn remembers(branch: Branch, visit: Visit) -> Bool {
  is_on_path(branch, visit) or branch.side_visits.has(visit)
}

// `earlier` is behind `later`, which was at its ending, after at least as many steps, and played on
// from there.
spec fn overtakes(later: Branch, earlier: Branch) -> Bool {
  any visit: Visit {
    remembers(later, visit) and visit.scene == earlier.scene() and visit.steps >= earlier.steps()
  }
}

pub spec fn is_overtaken(story: Story, branch: Branch) -> Bool {
  any _, other in story.branches { overtakes(other, branch) }
}

// Whatever is behind `branch`, even if it has yet to arrive, is behind `heir` too.
spec fn inherits(heir: Branch, branch: Branch) -> Bool {
  every earlier: Branch {
    if overtakes(branch, earlier) { overtakes(heir, earlier) }
  }
}

// Two branches that are behind no other end in different scenes.
pub spec fn has_diverged(story: Story) -> Bool {
  any _, a in story.branches {
    any _, b in story.branches {
      a.scene() != b.scene() and not is_overtaken(story, a) and not is_overtaken(story, b)
    }
  }
}

// A player who has been shown `rivals` has no need to see `branch`.
spec fn is_covered(story: Story, rivals: [Branch], branch: Branch) -> Bool {
  is_overtaken(story, branch) or any rival in rivals { rival.scene() == branch.scene() }
}

// `branch` is, or is behind, one that ends in `scene` and is behind no other.
spec fn leads_to(story: Story, branch: Branch, scene: Scene) -> Bool {
  any _, leader in story.branches {
    leader.scene() == scene
      and not is_overtaken(story, leader)
      and (leader == branch or overtakes(leader, branch))
  }
}

// Of the branches that end as `rival` does and are behind no other, none took more steps.
spec fn is_longest_like(story: Story, rival: Branch) -> Bool {
  every _, branch in story.branches {
    if branch.scene() == rival.scene() and not is_overtaken(story, branch) {
      branch.path.size <= rival.path.size
    }
  }
}

// So a branch that's overtaken is always behind one that's listed, however many lie between.
proof fn longest_is_a_leader(story: Story) {
  claim story.branches.is_empty() or any _, longest in story.branches {
    not is_overtaken(story, longest)
      and every _, other in story.branches { other.path.size <= longest.path.size }
  }

  if story.branches.values().max_by(branch => branch.path.size) is some(longest) {
    prove every _, other in story.branches { other.path.size <= longest.path.size }
  }
}

fn is_beyond(later: Branch, earlier: Branch) -> Bool {
  claim result == overtakes(later, earlier)

  ending = earlier.scene()
  steps = earlier.steps()
  if steps >= later.steps() { return false }
  for at in steps..later.steps() {
    if later.path[at] == ending {
      prove remembers(later, Visit { scene: ending, steps: at })
      return true
    }
  }

  later.side_visits.any(visit => visit.steps >= steps and visit.scene == ending)
}

// The branches that nobody has gone beyond, in an order that all devices agree on.
fn leaders_of(story: Story) -> List<Branch> {
  claim every leader in result {
    story.branches.values().has(leader) and not is_overtaken(story, leader)
  }

  claim every _, branch in story.branches { is_overtaken(story, branch) or result.has(branch) }

  branches = story.branches.values()
  branches
    .filter(branch => not branches.any(other => is_beyond(other, branch)))
    .sorted_by(branch => (branch.path.value[..], branch.played_on[..]))
}

// Returns the first of the longest branches that end as `one` does.
fn longest_like(branches: [Branch], one: Branch) -> read Branch {
  require branches.has(one)
  claim branches.has(result) and result.scene() == one.scene()
  claim every other in branches {
    if other.scene() == one.scene() { other.path.size <= result.path.size }
  }

  var longest: read Branch = one
  for other in branches {
    if other.path.size > longest.path.size and other.scene() == one.scene() { longest = other }
  }

  longest
}

// Returns one branch for each different ending, in an order that all devices agree on.
pub fn of(story: Story) -> List<Branch> {
  claim every rival in result { story.branches.values().has(rival) }
  claim every _, branch in story.branches { is_covered(story, result, branch) }
  claim result.is_empty() == story.branches.is_empty()
  claim if result is [only] {
    every _, branch in story.branches { branch.path.size <= only.path.size }
  }

  claim every rival in result { not is_overtaken(story, rival) }
  claim (result.size >= 2) == has_diverged(story)
  claim every i in 0..result.size {
    every j in 0..i { result[i].scene() != result[j].scene() }
  }

  // It's the longest, so that what's played on from it is beyond all the others.
  claim every rival in result { is_longest_like(story, rival) }

  proof longest_is_a_leader(story)
  leaders = leaders_of(story)
  var rivals = List<Branch>()
  for at, leader in leaders {
    invariant every done in leaders[..at] {
      any rival in rivals { rival.scene() == done.scene() }
    }

    invariant every rival in rivals {
      leaders.has(rival) and every other in leaders {
        if other.scene() == rival.scene() { other.path.size <= rival.path.size }
      }
    }

    if not rivals.any(rival => rival.scene() == leader.scene()) {
      rivals.push(longest_like(leaders, leader))
    }
  }

  prove if rivals.size >= 2 {
    rivals[0].scene() != rivals[1].scene()
      and story.branches.values().has(rivals[0])
      and not is_overtaken(story, rivals[0])
      and story.branches.values().has(rivals[1])
      and not is_overtaken(story, rivals[1])
  }

  rivals
}

// `other` remembers `visit`, and not by a step that its path shares with `base`'s.
spec fn is_side_visit(other: Branch, base: Branch, visit: Visit) -> Bool {
  other.side_visits.has(visit) or (is_on_path(other, visit) and not is_on_path(base, visit))
}

fn add_side_visits(edit visits: Set<Visit>, other: Branch, base: Branch) {
  require other.path.size <= base.path.size
  claim every visit: Visit {
    visits.has(visit) == ((old visits).has(visit) or is_side_visit(other, base, visit))
  }

  for steps in 0..other.steps() {
    invariant every visit: Visit {
      visits.has(visit)
        == ((old visits).has(visit)
          or (visit.steps < steps and is_on_path(other, visit) and not is_on_path(base, visit)))
    }

    scene = other.path[steps]
    if scene != base.path[steps] { visits.add(Visit { scene, steps }) }
  }

  visits.extend(other.side_visits.value)
}

// Returns `base`, which now remembers all that `others` do as well.
fn joined(base: Branch, others: [Branch]) -> Branch {
  proved require every other in others { other.path.size <= base.path.size }
  claim result.path == base.path and result.played_on == base.played_on
  claim every visit: Visit {
    remembers(result, visit)
      == (remembers(base, visit) or any other in others { remembers(other, visit) })
  }

  if others.is_empty() { return base }

  // Branches share the visits from before they parted, so a list would double each time they met.
  var visits = Set.of(base.side_visits.value)
  for at, other in others {
    invariant every visit: Visit {
      visits.has(visit)
        == (base.side_visits.has(visit)
          or any done in others[..at] { is_side_visit(done, base, visit) })
    }

    add_side_visits(edit visits, other, base)
  }

  // So Branch's `where` can't fail.
  prove every visit in visits.keys() { visit.steps < base.steps() }

  Branch { ..base, side_visits: Frozen.of(visits.keys()) }
}

// `heir` is `rival`, and remembers just what the branches that led to its ending do.
spec fn is_heir(story: Story, heir: Branch, rival: Branch) -> Bool {
  heir.path == rival.path and heir.played_on == rival.played_on and every visit: Visit {
    remembers(heir, visit) == any _, branch in story.branches {
      leads_to(story, branch, rival.scene()) and remembers(branch, visit)
    }
  }
}

// The branch that choosing `rival` saves.
fn heir_of(story: Story, rival: Branch) -> Branch {
  require story.branches.values().has(rival)
  proved require not is_overtaken(story, rival) and is_longest_like(story, rival)
  claim is_heir(story, result, rival)

  alike = leaders_of(story).filter(leader => leader.scene() == rival.scene())
  behind = story.branches.values().filter(branch => alike.any(leader => is_beyond(leader, branch)))
  joined(rival, alike + behind)
}

// `shown` is what the answer may discard. It's fixed when the question is asked, since more
// branches can arrive while the player thinks.
pub type Question { pub readonly rivals: List<Branch>, pub readonly shown: Set<Stamp> }

pub fn ask(story: Story) -> Question? {
  claim (result is not none) == has_diverged(story)
  claim if result is some(question) {
    every stamp in question.shown {
      story.branches.get(stamp) is some(branch) and is_covered(story, question.rivals, branch)
    }
  }

  // It lists the rivals just as they're printed, and an answer settles all that's here now.
  claim if result is some(question) {
    listed = of(story)
    question.rivals.size == listed.size
      and (every at, rival in listed { is_heir(story, question.rivals[at], rival) })
      and every stamp, _ in story.branches { question.shown.has(stamp) }
  }

  // Choosing an ending never makes a rival of an earlier point on any route to it.
  claim if result is some(question) {
    every rival in question.rivals {
      every _, branch in story.branches {
        if branch.scene() == rival.scene() and not is_overtaken(story, branch) {
          inherits(rival, branch)
        }
      }
    }
  }

  rivals = of(story)
  if rivals.size < 2 { return none }
  Question {
    rivals: rivals.map(rival => heir_of(story, rival)),
    shown: Set.of(story.branches.keys()),
  }
}

// The chosen branch is written again under a new stamp, so that it survives an opposite choice on
// another device. The player is then asked once more.
pub fn choose(edit story: Story, device: DeviceName, question: Question, at: Size) {
  require at < question.rivals.size
  claim is_own_change(story, old story, device)
  claim story.branches.values().has(question.rivals[at])
  claim every stamp, branch in (old story).branches {
    story.branches.get(stamp) == if question.shown.has(stamp) { none } else { branch }
  }

  claim every stamp, branch in story.branches {
    (old story).branches.has(stamp) or branch == question.rivals[at]
  }

  story.write(device, question.rivals[at], question.shown)
}

// `branch` is all of `path`, and then the scene that `step` leads to.
spec fn extends(branch: Branch, path: [Scene], step: Step) -> Bool {
  path.size >= 1
    and branch.path.size == path.size + 1
    and branch.path[..path.size] == path
    and is_step(path[path.size - 1], step, branch.scene())
}

// One new branch, which extends `path`, has replaced all the others, unless the step changes
// nothing.
spec fn is_played_on(
  after: Story,
  before: Story,
  device: DeviceName,
  path: [Scene],
  step: Step,
) -> Bool {
  scene = path.last() else return false
  if is_step(scene, step, scene) { return identical(after, before) }
  not after.branches.is_empty() and every stamp, branch in after.branches {
    after.is_last_by(device, stamp)
      and not before.has_seen(stamp)
      and branch.played_on == device
      and extends(branch, path, step)
  }
}

spec fn is_end_of(path: [Scene], visit: Visit) -> Bool {
  path.last() == visit.scene and visit.steps == path.size - 1
}

// A step never makes a rival of anything that was played before it, whenever that arrives. Nor does
// it hide a rival: it remembers the scene at the end of `path`, what the branches that it replaces
// did, and nothing else. The count goes on from the longest of those.
spec fn keeps_visits(after: Story, before: Story, path: [Scene]) -> Bool {
  if identical(after, before) { return true }
  (every _, was in before.branches { is_overtaken(after, was) and was.path.size <= path.size })
    and (every earlier: Branch {
      if is_overtaken(before, earlier) { is_overtaken(after, earlier) }
    })
    and every _, played in after.branches {
      every visit: Visit {
        remembers(played, visit)
          == (is_end_of(path, visit) or any _, was in before.branches { remembers(was, visit) })
      }
    }
}

// The step was played from a branch that nobody had gone beyond, or from the opening.
pub spec fn is_advance(
  after: Story,
  before: Story,
  device: DeviceName,
  opening: Scene,
  step: Step,
) -> Bool {
  if before.branches.is_empty() {
    return is_played_on(after, before, device, [opening], step)
      and keeps_visits(after, before, [opening])
  }

  any _, base in before.branches {
    not is_overtaken(before, base)
      and is_played_on(after, before, device, base.path.value, step)
      and keeps_visits(after, before, base.path.value)
  }
}

// No branch of `story` had made `visit`, or got far enough to.
spec fn is_since(story: Story, visit: Visit) -> Bool {
  every _, was in story.branches { not remembers(was, visit) and visit.steps > was.steps() }
}

// A step, even one back to an earlier scene, is never behind another branch for anything that was
// played before it. That branch has to have been there since, after more steps than any had then.
pub proof fn going_back_is_kept(
  after: Story,
  before: Story,
  device: DeviceName,
  opening: Scene,
  step: Step,
) {
  require is_advance(after, before, device, opening, step) and not identical(after, before)
  claim every _, played in after.branches {
    every other: Branch {
      if overtakes(other, played) {
        any visit: Visit {
          remembers(other, visit) and visit.scene == played.scene() and is_since(before, visit)
        }
      }
    }
  }
}

// The step takes the place of all the story's branches.
fn play_on(edit story: Story, device: DeviceName, base: Branch, step: Step) {
  claim is_played_on(story, old story, device, base.path.value, step)
  claim is_own_change(story, old story, device)
  claim identical(story, old story) or every _, played in story.branches {
    overtakes(played, base) and every visit: Visit {
      remembers(played, visit) == (remembers(base, visit) or is_end_of(base.path.value, visit))
    }
  }

  scene = base.scene()
  next = scene.after(step)

  // A step that changes nothing mustn't make a rival for real progress on another device.
  if next == scene { return }
  var path = copy base.path.value
  path.push(next)
  played = Branch { ..base, path: Frozen.of(path), played_on: device }
  prove remembers(played, Visit { scene, steps: base.steps() })
  story.write(device, played, Set.of(story.branches.keys()))
}

pub data Diverged {}

// Plays one step on from the story's only ending, or from `opening` if it hasn't begun.
pub fn advance(edit story: Story, device: DeviceName, opening: Scene, step: Step) {
  claim fails == has_diverged(old story)
  claim if fails { identical(story, old story) }
  claim if succeeds { is_advance(story, old story, device, opening, step) }
  claim is_own_change(story, old story, device)

  // The fields that the step leaves alone all come from one branch.
  claim every stamp, branch in story.branches {
    (old story).branches.has(stamp)
      or ((old story).branches.is_empty() and is_step(opening, step, branch.scene()))
      or any _, base in (old story).branches { is_step(base.scene(), step, branch.scene()) }
  }

  match of(story) {
    [] => play_on(
      edit story,
      device,
      Branch { path: Frozen.of([opening]), played_on: device },
      step,
    )
    [only] => {
      others = story.branches.values().filter(branch => branch != only)
      base = joined(only, others)
      prove every visit: Visit {
        remembers(base, visit) == any _, was in story.branches { remembers(was, visit) }
      }

      play_on(edit story, device, base, step)

      // Each branch ended as `only` does, or was behind one whose visits the step remembers.
      prove identical(story, old story) or every _, played in story.branches {
        every _, was in (old story).branches { inherits(played, was) and overtakes(played, was) }
      }

      // `only` is the branch that `is_advance` asks for.
      prove keeps_visits(story, old story, only.path.value)
    }
    else => fail Diverged {}
  }
}
