// The question that a diverged story puts to the player, and what the answer does to it.
import ./basics { DeviceName }
import ./rivals { compute_is_behind, is_behind, is_behind_any, is_covered, is_longest_like }
import ./scene { Scene }
import ./story { Branch, Stamp, Story, Visit, is_own_change }
import ./visits { joined, remembers }

// `branch` is, or is behind, one that ends in `scene` and is behind no other.
spec fn leads_to(story: Story, branch: Branch, scene: Scene) -> Bool {
  any _, leader in story.branches {
    leader.scene() == scene
      and not is_behind_any(leader, story)
      and (leader == branch or is_behind(branch, leader))
  }
}

// `heir` is `rival`, and remembers just what the branches that led to its ending do. So choosing an
// ending never makes a rival of an earlier point on any route to it.
spec fn is_heir(story: Story, heir: Branch, rival: Branch) -> Bool {
  heir.path == rival.path and heir.played_on == rival.played_on and every visit: Visit {
    remembers(heir, visit) == any _, branch in story.branches {
      leads_to(story, branch, rival.scene()) and remembers(branch, visit)
    }
  }
}

// The branch that choosing `rival` saves.
fn heir_of(story: Story, rival: Branch) -> Branch {
  require story.branches.values().has(rival)
  proved require not is_behind_any(rival, story) and is_longest_like(story, rival)
  claim is_heir(story, result, rival)

  alike = rivals.leaders_of(story).filter(leader => leader.scene() == rival.scene())
  behind =
    story.branches.values().filter(branch => alike.any(leader => compute_is_behind(branch, leader)))
  joined(rival, alike + behind)
}

// `shown` is what the answer may discard. It's fixed when the question is asked, since more
// branches can arrive while the player thinks.
pub type Question { pub readonly rivals: List<Branch>, pub readonly shown: Set<Stamp> }

pub fn ask(story: Story) -> Question? {
  claim (result is not none) == rivals.has_diverged(story)
  claim if result is some(question) {
    every stamp in question.shown {
      story.branches.get(stamp) is some(branch) and is_covered(story, question.rivals, branch)
    }
  }

  // It lists the rivals just as they're printed, and an answer settles all that's here now.
  claim if result is some(question) {
    listed = rivals.of(story)
    question.rivals.size == listed.size
      and (every at, rival in listed { is_heir(story, question.rivals[at], rival) })
      and every stamp, _ in story.branches { question.shown.has(stamp) }
  }

  branches = rivals.of(story)
  if branches.size < 2 { return none }
  Question {
    rivals: branches.map(rival => heir_of(story, rival)),
    shown: Set.of(story.branches.keys()),
  }
}

// The chosen branch is written again under a new stamp, so that it survives an opposite choice on
// another device. The player is then asked once more.
pub fn choose(edit story: Story, device: DeviceName, question: Question, at: Size) {
  require at < question.rivals.size
  claim is_own_change(story, old story, device)
  claim story.branches.values().has(question.rivals[at])
  claim every stamp, branch in (old story).branches {
    story.branches.get(stamp) == if question.shown.has(stamp) { none } else { branch }
  }

  claim every stamp, branch in story.branches {
    (old story).branches.has(stamp) or branch == question.rivals[at]
  }

  story.write(device, question.rivals[at], question.shown)
}
