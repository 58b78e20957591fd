import random
import ./quest { branch_of, listed_endings, place_of }

// Each path is played on a device of its own.
fn story_of(paths: [Str]) -> Story {
  var story = Story()
  for at, places in paths {
    story.write("device{at}", branch_of(places, "device{at}"), Set())
  }

  story
}

test "only branches that have truly diverged are rivals" {
  expect listed_endings(story_of([])) == ""
  expect listed_endings(story_of(["gate tower", "gate cave"])) == "cave tower"
  expect listed_endings(story_of(["gate cave", "gate cave"])) == "cave"
  expect listed_endings(story_of(["gate cave", "gate cave lair"])) == "lair"
  expect listed_endings(story_of(["gate cave lair", "gate tower lair"])) == "lair"
  expect listed_endings(story_of(["gate cave", "gate cave lair", "gate cave pit"])) == "lair pit"
}

test "going back to an earlier scene is progress too" {
  expect listed_endings(story_of(["gate cave gate", "gate cave lair"])) == "gate lair"
  expect listed_endings(story_of(["gate cave tower", "gate tower cave"])) == "tower cave"
}

test "a scene that the other branch passed is a rival only if it took more steps to reach" {
  expect listed_endings(story_of(["gate lair", "gate cave lair hoard"])) == "hoard"
  expect listed_endings(story_of(["gate moat lair", "gate cave lair hoard"])) == "hoard"
  expect listed_endings(story_of(["gate moat pit lair", "gate cave lair hoard home"]))
    == "home lair"

  // If it passed there twice, the later time counts.
  expect listed_endings(story_of(["gate moat pit lair", "gate lair cave lair hoard"])) == "hoard"

  var story = story_of(["gate cave lair", "gate tower lair"])
  for place in ["hoard", "throne"] { go_to(edit story, "phone", place) }
  story.write("handheld", branch_of("gate {each("cave", "tower")} lair hoard", "handheld"), Set())
  expect listed_endings(story) == "throne"
}

// The first branch is behind the second, and that's behind the third.
test "a step remembers a whole chain of branches, and a choice just those behind the chosen one" {
  var story = story_of(["gate moat cave", "gate wood cave lair", "gate field keep lair hoard"])
  is_chosen = each(false, true)
  if is_chosen {
    story.write("laptop", branch_of("gate swamp", "laptop"), Set())
    pick(edit story, "phone", ask(story), "hoard")
  }

  go_to(edit story, "phone", "home")
  for place in ["moat", "wood"] { story.write(place, branch_of("gate {place}", place), Set()) }
  expect listed_endings(story) == if is_chosen { "home moat" } else { "home" }
}

test "a branch that's only behind a rejected one goes with it" {
  var story = story_of(["gate lair", "gate cave lair hoard", "gate tower"])
  pick(edit story, "phone", ask(story), "tower")
  expect listed_endings(story) == "tower"
}

test "another device's copy of a rejected route is asked about again" {
  var story = diverged()
  pick(edit story, "phone", ask(story), "cave")
  story.write("handheld", branch_of("gate tower", "handheld"), Set())
  expect listed_endings(story) == "cave tower"
}

test "the rivals don't depend on the order in which branches arrived" {
  var first = Story(), second = Story()
  first.write("phone", branch_of("gate cave", "phone"), Set())
  second.write("console", branch_of("gate cave", "console"), Set())
  var here = copy first, there = copy second
  here.merge(second)
  there.merge(first)
  expect of(here) == of(there)
}

fn go_to(edit story: Story, device: Str, place: Str) {
  advance(edit story, device, Scene(["gate"]), Map.of_pairs([(0, place)]))
}

fn pick(edit story: Story, device: Str, question: Question?, place: Str) {
  asked = question else panic("there's no question")
  at = asked.rivals.find_where(rival => place_of(rival) == place) else panic("it isn't a rival")
  choose(edit story, device, asked, at)
}

fn diverged() -> Story { story_of(["gate cave", "gate tower"]) }

test "a step keeps the fields that it doesn't name" {
  var story = Story()
  advance(edit story, "phone", Scene(["1", "none"]), Map.of_pairs([(1, "bow")]))
  advance(edit story, "console", Scene(["1", "none"]), Map.of_pairs([(0, "2")]))
  path: List<Scene> = [Scene(["1", "none"]), Scene(["1", "bow"]), Scene(["2", "bow"])]
  expect story.branches.values() == [Branch { path: Frozen.of(path), played_on: "console" }]
}

test "a step that changes nothing makes no branch" {
  var story = Story()
  go_to(edit story, "phone", "gate")
  expect story == Story()
}

test "a story that has diverged waits for a choice" {
  var story = diverged()
  expect go_to(edit story, "phone", "lair") fails Diverged {}
  pick(edit story, "phone", ask(story), "tower")
  expect ask(story) is none
  go_to(edit story, "phone", "roof")
  expect listed_endings(story) == "roof"
}

test "playing on from an ending that two branches share leaves neither behind" {
  var story = story_of(["gate cave", "gate cave lair", "gate tower lair"])
  go_to(edit story, "phone", "hoard")
  expect listed_endings(story) == "hoard"
}

test "a choice keeps a third branch that arrived after the question" {
  var story = diverged(), third = Story()
  question = ask(story)
  go_to(edit third, "handheld", "swamp")
  story.merge(third)
  pick(edit story, "phone", question, "cave")
  expect listed_endings(story) == "cave swamp"
}

test "two choices that were made apart are asked again only if they differ" {
  (other_choice, expected) = each(("cave", "cave"), ("tower", "cave tower"))
  var here = diverged(), there = diverged()
  pick(edit here, "phone", ask(here), "cave")
  pick(edit there, "console", ask(there), other_choice)
  here.merge(there)
  expect listed_endings(here) == expected
}

test "a branch that was played on before the choice arrived is kept" {
  (chosen, expected) = each(("cave", "lair"), ("tower", "lair tower"))
  var here = diverged(), there = story_of(["gate cave"])
  pick(edit here, "phone", ask(here), chosen)
  go_to(edit there, "device0", "lair")
  here.merge(there)
  expect listed_endings(here) == expected
}

test "playing on, and then choosing the other's old branch, on both sides, leaves both" {
  var here = story_of(["gate cave"]), there = Story()
  go_to(edit there, "device1", "tower")
  cave = here
  tower = there
  go_to(edit here, "device0", "lair")
  go_to(edit there, "device1", "roof")
  here.merge(tower)
  there.merge(cave)
  pick(edit here, "device0", ask(here), "tower")
  pick(edit there, "device1", ask(there), "cave")
  here.merge(there)
  expect listed_endings(here) == "cave tower"
}

type Place = cave | tower | moat

// Every route leaves the gate and ends in the lair.
fn route_by(places: [Place]) -> Text { "gate {places.map(place => place.name).join(" ")} lair" }

test "no point on a route that was played on or chosen is a rival when it turns up" (
  first: List<Place>,
  second: List<Place>,
  third: List<Place>,
) {
  routes = [first, second, third].map(places => route_by(places.first_items(6)))
  var story = story_of([routes[0], routes[1], routes[2]])
  is_chosen = each(false, true)
  if is_chosen {
    story.write("laptop", branch_of("gate swamp", "laptop"), Set())
    pick(edit story, "phone", ask(story), "lair")
  } else {
    go_to(edit story, "phone", "hoard")
  }

  for route in routes {
    places = route.words().list()
    for count in 1..=places.size {
      var late = copy story
      late.write("handheld", branch_of(places[..count].join(" "), "handheld"), Set())
      expect listed_endings(late) == if is_chosen { "lair" } else { "hoard" }
    }
  }
}

test "no repeat of the steps since two routes met is a rival" (
  first: List<Place>,
  second: List<Place>,
) {
  routes = [first, second].map(places => route_by(places.first_items(6)))
  var story = story_of([routes[0], routes[1]])
  for place in ["hoard", "home"] { go_to(edit story, "phone", place) }
  story.write("handheld", branch_of("{routes[each(0, 1)]} hoard", "handheld"), Set())
  expect listed_endings(story) == "home"
}

// Has the devices play, hear from each other and choose at random. Returns each story that any of
// them held. The seed picks a place or a device by its position, and never by its name.
fn wander(seed: Int, devices: [Str], places: [Str]) -> List<Story> {
  var rng = random.new(seed), copies = List.filled(devices.size, Story()), held = List<Story>()
  for _ in 0..60 {
    own = rng.below(devices.size)
    place = places[rng.below(places.size)]
    question = ask(copies[own])
    if rng.below(3) == 0 {
      heard = copies[rng.below(devices.size)]
      copies[own].merge(heard)
    } else if question is none {
      go_to(edit copies[own], devices[own], place)
    } else if is_listed(copies[own], place) {
      pick(edit copies[own], devices[own], question, place)
    }

    held.push(copies[own])
  }

  held
}

fn is_listed(story: Story, place: Str) -> Bool { listed_endings(story).words().has(place) }

test "the rivals don't depend on how places or devices are spelled" (seed: Int) {
  places = ["gate", "cave", "moat", "tower"]
  respelled = ["gate", "wood", "ditch", "belfry"]
  stories = wander(seed, ["console", "laptop", "phone"], places)
  others = wander(seed, ["tv", "pc", "mobile"], respelled)
  for at, story in stories {
    expect places.map(place => is_listed(story, place))
      == respelled.map(place => is_listed(others[at], place))
  }
}

test "going back is never undone by a device that passed there before the two parted" (seed: Int) {
  places = ["gate", "cave", "moat", "tower"]
  for shared in wander(seed, ["console", "laptop", "phone"], places) {
    if of(shared).size != 1 { continue }
    var onward = copy shared
    for place in ["hoard", "home", "feast"] { go_to(edit onward, "console", place) }
    for place in places {
      if is_listed(shared, place) { continue }
      var back = copy shared
      go_to(edit back, "phone", place)
      back.merge(onward)
      expect is_listed(back, place) and is_listed(back, "feast")
    }
  }
}
