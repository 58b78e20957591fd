// Helpers for the tests of stories. The quest has one field, a place, and it opens at the gate.
import ./choosing { Question }
import ./rivals
import ./scene { Scene }
import ./stepping
import ./story { Branch, Story }

// `places` is the whole route, as in "gate cave".
pub fn branch_of(places: Str, device: Str) -> Branch {
  Branch { path: Frozen.of(places.words().map(place => Scene([place]))), played_on: device }
}

pub fn place_of(branch: Branch) -> Text { branch.scene().values()[0] }

// The endings that a player is shown, in the order that they're listed.
pub fn listed_endings(story: Story) -> Text { rivals.of(story).map(place_of).join(" ") }

// Each path is played on a device of its own.
pub fn story_of(paths: [Str]) -> Story {
  var story = Story()
  for at, places in paths {
    story.write("device{at}", branch_of(places, "device{at}"), Set())
  }

  story
}

pub fn diverged() -> Story { story_of(["gate cave", "gate tower"]) }

pub fn go_to(edit story: Story, device: Str, place: Str) {
  stepping.advance(edit story, device, Scene(["gate"]), Map.of_pairs([(0, place)]))
}

pub fn pick(edit story: Story, device: Str, question: Question?, place: Str) {
  asked = question else panic("there's no question")
  at = asked.rivals.find_where(rival => place_of(rival) == place) else panic("it isn't a rival")
  choosing.choose(edit story, device, asked, at)
}
