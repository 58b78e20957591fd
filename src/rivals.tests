import random
import ./choosing { ask }
import ./quest { branch_of, go_to, listed_endings, pick, story_of }

type Place = cave | tower | moat

// Every route leaves the gate and ends in the lair.
fn route_by(places: [Place]) -> Text { "gate {places.map(place => place.name).join(" ")} lair" }

fn is_listed(story: Story, place: Str) -> Bool { listed_endings(story).words().has(place) }

// Has the devices play, hear from each other and choose at random. Returns each story that any of
// them held. The seed picks a place or a device by its position, and never by its name.
fn wander(seed: Int, devices: [Str], places: [Str]) -> List<Story> {
  var rng = random.new(seed), copies = List.filled(devices.size, Story()), held = List<Story>()
  for _ in 0..60 {
    own = rng.below(devices.size)
    place = places[rng.below(places.size)]
    question = ask(copies[own])
    if rng.below(3) == 0 {
      heard = copies[rng.below(devices.size)]
      copies[own].merge(heard)
    } else if question is none {
      go_to(edit copies[own], devices[own], place)
    } else if is_listed(copies[own], place) {
      pick(edit copies[own], devices[own], question, place)
    }

    held.push(copies[own])
  }

  held
}

test "only branches that have truly diverged are rivals" {
  expect listed_endings(story_of([])) == ""
  expect listed_endings(story_of(["gate tower", "gate cave"])) == "cave tower"
  expect listed_endings(story_of(["gate cave", "gate cave"])) == "cave"
  expect listed_endings(story_of(["gate cave", "gate cave lair"])) == "lair"
  expect listed_endings(story_of(["gate cave lair", "gate tower lair"])) == "lair"
  expect listed_endings(story_of(["gate cave", "gate cave lair", "gate cave pit"])) == "lair pit"
}

test "going back to an earlier scene is progress too" {
  expect listed_endings(story_of(["gate cave gate", "gate cave lair"])) == "gate lair"
  expect listed_endings(story_of(["gate cave tower", "gate tower cave"])) == "tower cave"
}

test "a scene that the other branch passed is a rival only if it took more steps to reach" {
  expect listed_endings(story_of(["gate lair", "gate cave lair hoard"])) == "hoard"
  expect listed_endings(story_of(["gate moat lair", "gate cave lair hoard"])) == "hoard"
  expect listed_endings(story_of(["gate moat pit lair", "gate cave lair hoard home"]))
    == "home lair"

  // If it passed there twice, the later time counts.
  expect listed_endings(story_of(["gate moat pit lair", "gate lair cave lair hoard"])) == "hoard"

  var story = story_of(["gate cave lair", "gate tower lair"])
  for place in ["hoard", "throne"] { go_to(edit story, "phone", place) }
  story.write("handheld", branch_of("gate {each("cave", "tower")} lair hoard", "handheld"), Set())
  expect listed_endings(story) == "throne"
}

// The first branch is behind the second, and that's behind the third.
test "a step remembers a whole chain of branches, and a choice just those behind the chosen one" {
  var story = story_of(["gate moat cave", "gate wood cave lair", "gate field keep lair hoard"])
  is_chosen = each(false, true)
  if is_chosen {
    story.write("laptop", branch_of("gate swamp", "laptop"), Set())
    pick(edit story, "phone", ask(story), "hoard")
  }

  go_to(edit story, "phone", "home")
  for place in ["moat", "wood"] { story.write(place, branch_of("gate {place}", place), Set()) }
  expect listed_endings(story) == if is_chosen { "home moat" } else { "home" }
}

test "the rivals don't depend on the order in which branches arrived" {
  var first = Story(), second = Story()
  first.write("phone", branch_of("gate cave", "phone"), Set())
  second.write("console", branch_of("gate cave", "console"), Set())
  var here = copy first, there = copy second
  here.merge(second)
  there.merge(first)
  expect of(here) == of(there)
}

test "no point on a route that was played on or chosen is a rival when it turns up" (
  first: List<Place>,
  second: List<Place>,
  third: List<Place>,
) {
  routes = [first, second, third].map(places => route_by(places.first_items(6)))
  var story = story_of([routes[0], routes[1], routes[2]])
  is_chosen = each(false, true)
  if is_chosen {
    story.write("laptop", branch_of("gate swamp", "laptop"), Set())
    pick(edit story, "phone", ask(story), "lair")
  } else {
    go_to(edit story, "phone", "hoard")
  }

  for route in routes {
    places = route.words().list()
    for count in 1..=places.size {
      var late = copy story
      late.write("handheld", branch_of(places[..count].join(" "), "handheld"), Set())
      expect listed_endings(late) == if is_chosen { "lair" } else { "hoard" }
    }
  }
}

test "no repeat of the steps since two routes met is a rival" (
  first: List<Place>,
  second: List<Place>,
) {
  routes = [first, second].map(places => route_by(places.first_items(6)))
  var story = story_of([routes[0], routes[1]])
  for place in ["hoard", "home"] { go_to(edit story, "phone", place) }
  story.write("handheld", branch_of("{routes[each(0, 1)]} hoard", "handheld"), Set())
  expect listed_endings(story) == "home"
}

test "the rivals don't depend on how places or devices are spelled" (seed: Int) {
  places = ["gate", "cave", "moat", "tower"]
  respelled = ["gate", "wood", "ditch", "belfry"]
  stories = wander(seed, ["console", "laptop", "phone"], places)
  others = wander(seed, ["tv", "pc", "mobile"], respelled)
  for at, story in stories {
    expect places.map(place => is_listed(story, place))
      == respelled.map(place => is_listed(others[at], place))
  }
}

test "going back is never undone by a device that passed there before the two parted" (seed: Int) {
  places = ["gate", "cave", "moat", "tower"]
  for shared in wander(seed, ["console", "laptop", "phone"], places) {
    if of(shared).size != 1 { continue }
    var onward = copy shared
    for place in ["hoard", "home", "feast"] { go_to(edit onward, "console", place) }
    for place in places {
      if is_listed(shared, place) { continue }
      var back = copy shared
      go_to(edit back, "phone", place)
      back.merge(onward)
      expect is_listed(back, place) and is_listed(back, "feast")
    }
  }
}
