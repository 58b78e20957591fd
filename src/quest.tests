// Helpers for the tests of stories. The quest has one field, a place, and it opens at the gate.
import ./rivals
import ./scene { Scene }
import ./story { Branch, Story }

// `places` is the whole route, as in "gate cave".
pub fn branch_of(places: Str, device: Str) -> Branch {
  Branch { path: Frozen.of(places.words().map(place => Scene([place]))), played_on: device }
}

pub fn place_of(branch: Branch) -> Text { branch.scene().values()[0] }

// The endings that a player is shown, in the order that they're listed.
pub fn listed_endings(story: Story) -> Text { rivals.of(story).map(place_of).join(" ") }
