import ./quest { branch_of, place_of }

fn merged(a: Story, b: Story) -> Story {
  var story = a
  story.merge(b)
  story
}

fn rewritten(story: Story, device: Str, places: Str) -> Story {
  var next = story
  next.write(device, branch_of(places, device), Set.of(story.branches.keys()))
  next
}

// Every branch counts here, even one that's behind another.
fn all_endings(story: Story) -> Text { story.branches.values().map(place_of).sorted().join(" ") }

test "a branch that was replaced doesn't come back with an old copy" {
  early = rewritten(Story {}, "phone", "gate cave")
  late = rewritten(early, "console", "gate cave lair")
  expect all_endings(merged(early, late)) == "lair"
  expect all_endings(merged(late, early)) == "lair"
}

test "branches that were written apart are both kept" {
  start = rewritten(Story {}, "phone", "gate")
  cave = rewritten(start, "phone", "gate cave")
  tower = rewritten(start, "console", "gate tower")
  expect all_endings(merged(cave, tower)) == "cave tower"
}

test "writing often doesn't hide a branch that another device wrote meanwhile" {
  start = rewritten(Story {}, "console", "gate")
  var busy = copy start
  for place in ["cave", "lair", "hoard"] { busy = rewritten(busy, "phone", place) }
  expect all_endings(merged(busy, rewritten(start, "console", "gate tower"))) == "hoard tower"
}

// With a count of each device's own writes for a number, each side here had replaced the other's
// only branch, and the merge had none.
test "a merge leaves a branch, even if devices have lost their disks and started again" {
  before = rewritten(rewritten(Story {}, "phone", "gate cave"), "console", "gate cave lair")
  after = rewritten(rewritten(Story {}, "console", "gate tower"), "phone", "gate tower roof")
  expect all_endings(merged(before, after)) == "lair roof"
}

type Copy3 = Int where 0 <= it <= 2
type Move = write(Copy3) | pull(into: Copy3, from: Copy3)

test "the order and number of merges make no difference" (moves: List<Move>) {
  var copies = [Story {}, Story {}, Story {}]
  for at, move in moves {
    match move {
      :write(own) => copies[own] = rewritten(copies[own], "device{own}", "place{at}")
      :pull(into, from) => copies[into] = merged(copies[into], copies[from])
    }
  }

  [a, b, c] = copies
  expect merged(a, a) == a
  expect merged(a, b) == merged(b, a)
  expect merged(merged(a, b), c) == merged(a, merged(b, c))
}
