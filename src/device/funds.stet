// What a device knows a wallet to hold, which is all that it may pay from it.
part of device

// The saved sum, and what this device has added since it saved.
spec fn Device.counted(self, total: Total) -> Int {
  @saved.sum(total) + max(@memory.unsaved.share(total, @name) - @saved.share(total, @name), 0)
}

spec fn Device.funds(self, wallet: Wallet) -> Int {
  wallet.opening
    + @counted(:earned(wallet.id))
    + wallet.payers.sum(payer => payer.due(@session(payer.story)))
    - @counted(:spent(wallet.id))
    - inventory.charges_with(@saved.inventory, @memory.unsaved.inventory, wallet.id)
}

// Counts the save, with whatever has synced in, and the unsaved play.
pub fn Device.balance(self, wallet: Wallet) -> i128 {
  claim result == @funds(wallet)

  wallet.statement(@saved, @memory.unsaved).balance()
}
