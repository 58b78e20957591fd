// What a player sees of a story, and may do with it. A story can hold several branches without
// having diverged: one may be an earlier point on another's path, or two may end in the same scene.
//
// Those are folded together here, when the story is read, and not in the merge. If a merge dropped
// them, two opposite choices could between them drop every branch.
import ./story { Branch, Scene, Stamp, Story }

// `later` went through all of `earlier`'s scenes, in the same order, from the opening on.
spec fn continues(later: Branch, earlier: Branch) -> Bool {
  earlier.path.size <= later.path.size
    and every at in 0..earlier.path.size { later.path[at] == earlier.path[at] }
}

// Some branch of the story carries on from `branch`, and got further.
pub spec fn is_overtaken(story: Story, branch: Branch) -> Bool {
  any _, other in story.branches {
    continues(other, branch) and other.path.size > branch.path.size
  }
}

// `rival` ends in the scene that `branch` is in, or that it was played on to.
pub spec fn stands_for(story: Story, rival: Branch, branch: Branch) -> Bool {
  any _, other in story.branches { continues(other, branch) and other.scene() == rival.scene() }
}

// Returns the branch that got furthest along `start`'s path.
fn furthest(branches: [Branch], start: Branch) -> Branch {
  require branches.has(start)
  claim branches.has(result) and continues(result, start)
  claim every other in branches {
    if continues(other, start) { other.path.size <= result.path.size }
  }

  longest = branches
    .filter(other => other.path.first_items(start.path.size) == start.path)
    .max_by(other => other.path.size)
  longest else panic("a branch continues itself")
}

// Returns one branch for each different ending, in an order that all devices agree on.
pub fn of(story: Story) -> List<Branch> {
  claim every rival in result { story.branches.values().has(rival) }
  claim every _, branch in story.branches {
    any rival in result { stands_for(story, rival, branch) }
  }

  claim every rival in result { not is_overtaken(story, rival) }
  claim every i in 0..result.size {
    every j in 0..i { result[i].scene() != result[j].scene() }
  }

  branches = story.branches.values().sorted_by(branch => (branch.path, branch.played_on))
  var rivals = List<Branch>()
  for at, branch in branches {
    invariant every done in branches[..at] {
      any rival in rivals { stands_for(story, rival, done) }
    }

    leader = furthest(branches, branch)
    if not rivals.any(rival => rival.scene() == leader.scene()) { rivals.push(leader) }
  }

  rivals
}
