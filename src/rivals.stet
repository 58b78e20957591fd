// Which branches of a story are listed for the player. A story can hold several without having
// diverged: one may be behind another, or two may end in the same scene.
//
// Those are folded together here, when the story is read, and not in the merge. If a merge dropped
// them, two opposite choices could between them drop every branch.
import ./story { Branch, Story, Visit }
import ./visits { remembers }

// `earlier` is behind `later`, which was at its ending, after at least as many steps, and played on
// from there.
pub spec fn is_behind(earlier: Branch, later: Branch) -> Bool {
  any visit: Visit {
    remembers(later, visit) and visit.scene == earlier.scene() and visit.steps >= earlier.steps()
  }
}

pub spec fn is_behind_any(branch: Branch, story: Story) -> Bool {
  any _, other in story.branches { is_behind(branch, other) }
}

// Two branches that are behind no other end in different scenes.
pub spec fn has_diverged(story: Story) -> Bool {
  any _, a in story.branches {
    any _, b in story.branches {
      a.scene() != b.scene() and not is_behind_any(a, story) and not is_behind_any(b, story)
    }
  }
}

// A player who has been shown `rivals` has no need to see `branch`.
pub spec fn is_covered(story: Story, rivals: [Branch], branch: Branch) -> Bool {
  is_behind_any(branch, story) or any rival in rivals { rival.scene() == branch.scene() }
}

// Of the branches that end as `rival` does and are behind no other, none took more steps.
pub spec fn is_longest_like(story: Story, rival: Branch) -> Bool {
  every _, branch in story.branches {
    if branch.scene() == rival.scene() and not is_behind_any(branch, story) {
      branch.path.size <= rival.path.size
    }
  }
}

// So a branch that's behind another always leads to one that's listed, however many lie between.
proof fn longest_is_a_leader(story: Story) {
  claim story.branches.is_empty() or any _, longest in story.branches {
    not is_behind_any(longest, story)
      and every _, other in story.branches { other.path.size <= longest.path.size }
  }

  if story.branches.values().max_by(branch => branch.path.size) is some(longest) {
    prove every _, other in story.branches { other.path.size <= longest.path.size }
  }
}

pub fn compute_is_behind(earlier: Branch, later: Branch) -> Bool {
  claim result == is_behind(earlier, later)

  ending = earlier.scene()
  steps = earlier.steps()
  if steps >= later.steps() { return false }
  for at in steps..later.steps() {
    if later.path[at] == ending {
      prove remembers(later, Visit { scene: ending, steps: at })
      return true
    }
  }

  later.side_visits.any(visit => visit.steps >= steps and visit.scene == ending)
}

// The branches that are behind no other, in an order that all devices agree on.
pub fn leaders_of(story: Story) -> List<Branch> {
  claim every leader in result {
    story.branches.values().has(leader) and not is_behind_any(leader, story)
  }

  claim every _, branch in story.branches { is_behind_any(branch, story) or result.has(branch) }

  branches = story.branches.values()
  branches
    .filter(branch => not branches.any(other => compute_is_behind(branch, other)))
    .sorted_by(branch => (branch.path.value[..], branch.played_on[..]))
}

// Returns the first of the longest branches that end as `one` does.
fn longest_like(branches: [Branch], one: Branch) -> read Branch {
  require branches.has(one)
  claim branches.has(result) and result.scene() == one.scene()
  claim every other in branches {
    if other.scene() == one.scene() { other.path.size <= result.path.size }
  }

  var longest: read Branch = one
  for other in branches {
    if other.path.size > longest.path.size and other.scene() == one.scene() { longest = other }
  }

  longest
}

// Returns one branch for each different ending, in an order that all devices agree on.
pub fn of(story: Story) -> List<Branch> {
  claim every rival in result { story.branches.values().has(rival) }
  claim every _, branch in story.branches { is_covered(story, result, branch) }
  claim result.is_empty() == story.branches.is_empty()
  claim if result is [only] {
    every _, branch in story.branches { branch.path.size <= only.path.size }
  }

  claim every rival in result { not is_behind_any(rival, story) }
  claim (result.size >= 2) == has_diverged(story)
  claim every i in 0..result.size {
    every j in 0..i { result[i].scene() != result[j].scene() }
  }

  // It's the longest, so that all the others are behind what's played on from it.
  claim every rival in result { is_longest_like(story, rival) }

  proof longest_is_a_leader(story)
  leaders = leaders_of(story)
  var rivals = List<Branch>()
  for at, leader in leaders {
    invariant every done in leaders[..at] {
      any rival in rivals { rival.scene() == done.scene() }
    }

    invariant every rival in rivals {
      leaders.has(rival) and every other in leaders {
        if other.scene() == rival.scene() { other.path.size <= rival.path.size }
      }
    }

    if not rivals.any(rival => rival.scene() == leader.scene()) {
      rivals.push(longest_like(leaders, leader))
    }
  }

  prove if rivals.size >= 2 {
    rivals[0].scene() != rivals[1].scene()
      and story.branches.values().has(rivals[0])
      and not is_behind_any(rivals[0], story)
      and story.branches.values().has(rivals[1])
      and not is_behind_any(rivals[1], story)
  }

  rivals
}
