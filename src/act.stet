// What a player can do on a device, and why the device may refuse.
import ./basics { Count }
import ./inventory { Item, WalletId }
import ./save { Total }
import ./scene { Scene, Step }
import ./scores
import ./wallet { Wallet }

pub type Play =
  | score(scores.Field, Int)
  | collect(Item)
  | add(total: Text, amount: Count)
  | advance(story: Text, opening: Scene, step: Step)
  | earn(WalletId, amount: Count)
  | spend(Wallet, amount: Count)
  | buy(Wallet, price: Count, Item)

pub spec fn Play.adds_to(self, total: Total) -> Int {
  match self {
    :add(name, amount) if total == :field(name) => amount
    :earn(id, amount) if total == :earned(id) => amount
    :spend(wallet, amount) if total == :spent(wallet.id) => amount
    else => 0
  }
}

// All that can happen on a device, apart from a sync or an import.
pub type Act = play(Play) | save | crash | ask(story: Text) | choose(story: Text, at: Int)

pub table Refusal | message: Str {
  too_large       | "that total is too large to add to"
  diverged        | "that story has diverged, so a branch has to be chosen first"
  not_asked       | "no choice has been shown for that story"
  no_such_branch  | "no branch with that number was shown"
  already_owned   | "that item is already owned"
  not_enough      | "that wallet doesn't hold enough"
}
