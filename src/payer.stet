// What a story pays a wallet. It's read from the story's ending, and never added to a total, so a
// quest that's finished on two devices pays once, and a rejected branch pays nothing.
import ./rivals
import ./story { Scene, Story }
import ./tally { Count }

// The fields of one story that pay one wallet, by position.
pub data Payer { story: Text, opening: Scene, fields: List<Int> }

// A number has only one spelling, or two endings that pay alike would count as different.
pub fn coins_in(value: Str) -> Count? {
  coins = try Count.of(try value.to_int())
  if "{coins}" == value { coins } else { none }
}

fn Payer.pay_at(self, scene: Scene) -> i128 {
  @fields.sum(at => i128(coins_in(scene[at]) else panic("a paying field holds a number")))
}

// While the story has diverged, this is the least that any listed branch pays.
pub fn Payer.payout(self, story: Story) -> i128 {
  rivals.of(story).map(rival => @pay_at(rival.scene())).min() else @pay_at(@opening)
}
