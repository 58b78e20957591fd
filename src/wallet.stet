// A wallet of coins. A save never holds a balance, which couldn't be merged. It holds what each
// device has earned and spent, and what was paid for items. The balance is worked out from those,
// and from the stories that pay it.
import ./basics { Count }
import ./inventory { WalletId }
import ./payer { Payer }
import ./save { Save }
import ./scene { Scene }

pub data Wallet {
  id: WalletId,
  opening: Count,
  payers: Frozen<List<Payer>> = Frozen.of([]),  // It's shared by every line that spends.
}

// A story's fields are kept together, since they have to be counted from the same branch.
pub fn Wallet.add_paying_field(edit self, story: Text, opening: Scene, field: Int) {
  @payers.edit_value(payers => {
    if edit payers.first_where(payer => payer.story == story) is some(payer) {
      payer.fields.push(field)
    } else {
      payers.push(Payer { story, opening, fields: [field] })
    }
  })
}

pub data Statement { earned: i128, spent: i128 }

pub fn Statement.balance(self) -> i128 { @earned - @spent }

const no_play = Save {}

// Counts a save, and any play that a device has yet to merge into it.
pub fn Wallet.statement(self, saved: Save, unsaved: Save = no_play) -> Statement {
  // What a device's unsaved play adds is claimed by `Device.balance`.
  claim if identical(unsaved, Save {}) {
    due = @payers.sum(payer => payer.due(saved.story(payer.story)))
    result.earned == @opening + saved.sum(:earned(@id)) + due
      and result.spent == saved.sum(:spent(@id)) + inventory.charges(saved.inventory, @id)
  }

  payouts = @payers.sum(payer => payer.payout(saved.story_with(unsaved, payer.story)))
  prices = saved.inventory.charged_with(unsaved.inventory, @id)
  Statement {
    earned: @opening + saved.sum_with(unsaved, :earned(@id)) + payouts,
    spent: saved.sum_with(unsaved, :spent(@id)) + prices,
  }
}
