// A branch of a story that has one field, as in "gate cave".
fn branch_of(places: Str, device: Str) -> Branch {
  Branch { path: places.words().map(place => [place]), played_on: device }
}

// Each path is played on a device of its own.
fn story_of(paths: [Str]) -> Story {
  var story = Story()
  for at, places in paths {
    story.write("device{at}", branch_of(places, "device{at}"), Set())
  }

  story
}

fn endings(story: Story) -> Text { of(story).map(rival => rival.scene()[0]).join(" ") }

test "only branches that have truly diverged are rivals" {
  expect endings(story_of([])) == ""
  expect endings(story_of(["gate tower", "gate cave"])) == "cave tower"
  expect endings(story_of(["gate cave", "gate cave"])) == "cave"
  expect endings(story_of(["gate cave", "gate cave lair"])) == "lair"
  expect endings(story_of(["gate cave lair", "gate tower lair"])) == "lair"
  expect endings(story_of(["gate cave", "gate cave lair", "gate cave pit"])) == "lair pit"
}

test "going back to an earlier scene is progress too" {
  expect endings(story_of(["gate cave gate", "gate cave lair"])) == "gate lair"
  expect endings(story_of(["gate cave tower", "gate tower cave"])) == "tower cave"
}

test "the rivals don't depend on the order in which branches arrived" {
  var first = Story(), second = Story()
  first.write("phone", branch_of("gate cave", "phone"), Set())
  second.write("console", branch_of("gate cave", "console"), Set())
  var here = copy first, there = copy second
  here.merge(second)
  there.merge(first)
  expect of(here) == of(there)
}
