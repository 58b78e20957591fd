// A wallet of coins. A save never holds a balance, which couldn't be merged. It holds what each
// device has earned and spent, and what was paid for items. The balance is worked out from those,
// and from the stories that pay it.
import ./basics { Count }
import ./inventory { WalletId }
import ./payer { Payer }
import ./save { Save }
import ./scene { Scene }

pub data Wallet {
  id: WalletId,
  opening: Count,
  payers: Frozen<List<Payer>> = Frozen.of([]),  // It's shared by every line that spends.
}

// A story's fields are kept together, since they have to be counted from the same branch.
pub fn Wallet.add_paying_field(edit self, story: Text, opening: Scene, field: Int) {
  @payers.edit_value(payers => {
    if edit payers.first_where(payer => payer.story == story) is some(payer) {
      payer.fields.push(field)
    } else {
      payers.push(Payer { story, opening, fields: [field] })
    }
  })
}

pub fn Wallet.earned(self, save: Save) -> i128 {
  claim result
    == @opening + save.sum(:earned(@id)) + @payers.sum(payer => payer.due(save.story(payer.story)))

  payouts = @payers.sum(payer => payer.payout(save.story(payer.story)))
  @opening + save.sum(:earned(@id)) + payouts
}

pub fn Wallet.spent(self, save: Save) -> i128 {
  claim result == save.sum(:spent(@id)) + inventory.charges(save.inventory, @id)

  save.sum(:spent(@id)) + save.inventory.charged(@id)
}
