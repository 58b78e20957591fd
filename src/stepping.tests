import ./choosing { ask }
import ./quest { diverged, go_to, listed_endings, pick, story_of }

test "a step keeps the fields that it doesn't name" {
  var story = Story()
  advance(edit story, "phone", Scene(["1", "none"]), Map.of_pairs([(1, "bow")]))
  advance(edit story, "console", Scene(["1", "none"]), Map.of_pairs([(0, "2")]))
  path: List<Scene> = [Scene(["1", "none"]), Scene(["1", "bow"]), Scene(["2", "bow"])]
  expect story.branches.values() == [Branch { path: Frozen.of(path), played_on: "console" }]
}

test "a step that changes nothing makes no branch" {
  var story = Story()
  go_to(edit story, "phone", "gate")
  expect story == Story()
}

test "a story that has diverged waits for a choice" {
  var story = diverged()
  expect go_to(edit story, "phone", "lair") fails Diverged {}
  pick(edit story, "phone", ask(story), "tower")
  expect ask(story) is none
  go_to(edit story, "phone", "roof")
  expect listed_endings(story) == "roof"
}

test "playing on from an ending that two branches share leaves neither behind" {
  var story = story_of(["gate cave", "gate cave lair", "gate tower lair"])
  go_to(edit story, "phone", "hoard")
  expect listed_endings(story) == "hoard"
}
