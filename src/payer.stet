// What a story pays a wallet. It's read from the story's ending, and never added to a total, so a
// quest that's finished on two devices pays once, and a rejected branch pays nothing.
import ./basics { Count }
import ./rivals
import ./scene { Scene }
import ./story { Branch, Story }

// The fields of one story that pay one wallet, by position.
pub data Payer { story: Text, opening: Scene, fields: List<Int> }

// A number has only one spelling, or two endings that pay alike would count as different.
pub fn coins_in(value: Str) -> Count? {
  coins = try Count.of(try value.to_int())
  if "{coins}" == value { coins } else { none }
}

spec fn Payer.sum_in(self, scene: Scene) -> Int {
  @fields.sum(at => if scene.parts().get(at) is some(value) { value.to_int() else 0 } else { 0 })
}

spec fn Payer.least_in(self, branches: [Branch]) -> Int {
  claim every branch in branches { result <= @sum_in(branch.scene()) }
  claim branches.size == 0 or any branch in branches { result == @sum_in(branch.scene()) }

  last = branches.last() else return 0
  pay = @sum_in(last.scene())
  if branches.size == 1 { pay } else { min(@least_in(branches[..branches.size - 1]), pay) }
}

// The least that the fields add up to in any branch that's behind no other.
pub spec fn Payer.due(self, story: Story) -> Int {
  leaders = story.branches.values().filter(branch => not rivals.is_behind_any(branch, story))
  if leaders.size == 0 { @sum_in(@opening) } else { @least_in(leaders) }
}

fn Payer.pay_at(self, scene: Scene) -> i128 {
  claim result == @sum_in(scene)

  values = scene.values()
  @fields.sum(at => i128(coins_in(values[at]) else panic("a paying field holds a number")))
}

// While the story has diverged, this is the least that any listed branch pays.
pub fn Payer.payout(self, story: Story) -> i128 {
  claim result == @due(story)

  // All of it comes from one branch, and no choice between them could leave the player with less.
  claim story.branches.is_empty() or any _, branch in story.branches {
    not rivals.is_behind_any(branch, story) and result == @sum_in(branch.scene())
  }

  claim every _, branch in story.branches {
    rivals.is_behind_any(branch, story) or result <= @sum_in(branch.scene())
  }

  rivals.of(story).map(rival => @pay_at(rival.scene())).min() else @pay_at(@opening)
}
