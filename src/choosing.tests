import ./quest { branch_of, diverged, go_to, listed_endings, pick, story_of }

test "a choice keeps a third branch that arrived after the question" {
  var story = diverged(), third = Story()
  question = ask(story)
  go_to(edit third, "handheld", "swamp")
  story.merge(third)
  pick(edit story, "phone", question, "cave")
  expect listed_endings(story) == "cave swamp"
}

test "a branch that's only behind a rejected one goes with it" {
  var story = story_of(["gate lair", "gate cave lair hoard", "gate tower"])
  pick(edit story, "phone", ask(story), "tower")
  expect listed_endings(story) == "tower"
}

test "another device's copy of a rejected route is asked about again" {
  var story = diverged()
  pick(edit story, "phone", ask(story), "cave")
  story.write("handheld", branch_of("gate tower", "handheld"), Set())
  expect listed_endings(story) == "cave tower"
}

test "two choices that were made apart are asked again only if they differ" {
  (other_choice, expected) = each(("cave", "cave"), ("tower", "cave tower"))
  var here = diverged(), there = diverged()
  pick(edit here, "phone", ask(here), "cave")
  pick(edit there, "console", ask(there), other_choice)
  here.merge(there)
  expect listed_endings(here) == expected
}

test "a branch that was played on before the choice arrived is kept" {
  (chosen, expected) = each(("cave", "lair"), ("tower", "lair tower"))
  var here = diverged(), there = story_of(["gate cave"])
  pick(edit here, "phone", ask(here), chosen)
  go_to(edit there, "device0", "lair")
  here.merge(there)
  expect listed_endings(here) == expected
}

test "playing on, and then choosing the other's old branch, on both sides, leaves both" {
  var here = story_of(["gate cave"]), there = Story()
  go_to(edit there, "device1", "tower")
  cave = here
  tower = there
  go_to(edit here, "device0", "lair")
  go_to(edit there, "device1", "roof")
  here.merge(tower)
  there.merge(cave)
  pick(edit here, "device0", ask(here), "tower")
  pick(edit there, "device1", ask(there), "cave")
  here.merge(there)
  expect listed_endings(here) == "cave tower"
}
