// A wallet of coins. A save never holds a balance, which couldn't be merged. It holds what each
// device has earned and spent, and what was paid for items. The balance is worked out from those.
import ./save { Save }
import ./tally { Count }

// A wallet's place among the game's fields.
pub type WalletId = Int

pub data Wallet { id: WalletId, opening: Count }

pub fn Wallet.earned(self, save: Save) -> i128 { @opening + save.sum(:earned(@id)) }

pub fn Wallet.spent(self, save: Save) -> i128 {
  save.sum(:spent(@id)) + save.inventory.charged(@id)
}
