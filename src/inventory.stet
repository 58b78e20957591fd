// The items of every collection, and what was paid for those that were bought. An item that was
// bought on several devices keeps just one payment, so it's charged once.
import ./basics { Count }

// Wallets are numbered in the order that they were declared. That order matters: an item that was
// bought from several wallets is charged to the one with the lowest number.
pub type WalletId = Int

pub data Item { collection: Text, name: Text }

pub data Payment { wallet: WalletId, price: Count }

fn Payment.comes_before(self, other: Payment) -> Bool {
  (@wallet, @price) < (other.wallet, other.price)
}

fn Payment.charge_to(self, wallet: WalletId) -> Count {
  if @wallet == wallet { @price } else { 0 }
}

// The first declared wallet is preferred, and then the lowest price. Any payment is preferred to
// none, so a free copy refunds nothing.
pub spec fn is_preferred(payment: Payment?, to: Payment?) -> Bool {
  other = to else return true
  own = payment else return false
  own.wallet < other.wallet or (own.wallet == other.wallet and own.price <= other.price)
}

pub spec fn is_preferred_of(kept: Payment?, a: Payment?, b: Payment?) -> Bool {
  is_preferred(kept, a) and is_preferred(kept, b) and (kept == a or kept == b)
}

pub type Inventory {
  pub readonly items: Set<Item> = Set(),
  pub readonly payments: Map<Item, Payment> = Map(),
}
  // Nobody pays for an item without having it.
  claim every item, _ in @payments { @items.has(item) }

pub fn Inventory.new() -> Inventory { Inventory {} }

pub fn Inventory.has(self, item: Item) -> Bool { @items.has(item) }

pub fn Inventory.collect(edit self, item: Item) { @items.add(item) }

pub fn Inventory.buy(edit self, item: Item, payment: Payment) {
  claim every other: Item { @has(other) == (other == item or (old self).has(other)) }
  claim is_preferred_of(@payments.get(item), (old @payments).get(item), payment)
  claim every other: Item {
    other == item or @payments.get(other) == (old @payments).get(other)
  }

  claim every wallet: WalletId {
    charges(self, wallet)
      == charges(old self, wallet) + extra_charge((old @payments).get(item), payment, wallet)
  }

  // An item that's new to the save as well will add its whole price there.
  claim every saved: Inventory {
    every wallet: WalletId {
      if not (old self).has(item) and not saved.has(item) {
        charges_with(saved, self, wallet)
          == charges_with(saved, old self, wallet) + share_of(payment, wallet)
      }
    }
  }

  @items.add(item)
  edit kept = @payments.get_or_insert(item, payment)
  if payment.comes_before(kept) { kept = payment }
}

// `merged` has all the items of `a` and `b`, each with the preferred payment.
pub spec fn is_merge(merged: Inventory, a: Inventory, b: Inventory) -> Bool {
  every item: Item {
    merged.has(item) == (a.has(item) or b.has(item))
      and is_preferred_of(merged.payments.get(item), a.payments.get(item), b.payments.get(item))
  }
}

pub fn Inventory.merge(edit self, other: Inventory) {
  claim is_merge(self, old self, other)
  claim every wallet: WalletId {
    charges(self, wallet) == charges_with(old self, other, wallet)
  }

  @items.add_all(other.items)
  for item, payment in other.payments {
    invariant every key: Item {
      was = (old @payments).get(key)
      @has(key) == ((old self).has(key) or other.has(key))
        and if _rest.has(key) {
          @payments.get(key) == was
        } else {
          is_preferred_of(@payments.get(key), was, other.payments.get(key))
        }
    }

    invariant every wallet: WalletId {
      charges(self, wallet) + extra_charges(old self, _rest.entry_list(), wallet)
        == charges_with(old self, other, wallet)
    }

    @buy(item, payment)
  }
}

pub spec fn charges(inventory: Inventory, wallet: WalletId) -> Int {
  inventory.payments.values()
    .sum(payment => if payment.wallet == wallet { payment.price } else { 0 })
}

// The prices of all the items that are charged to `wallet`.
fn Inventory.charged(self, wallet: WalletId) -> i128 {
  claim result == charges(self, wallet)

  var sum: i128 = 0
  for _, payment in @payments { sum += payment.charge_to(wallet) }
  sum
}

spec fn share_of(payment: Payment?, wallet: WalletId) -> Int {
  if payment is some(made) and made.wallet == wallet { made.price } else { 0 }
}

spec fn extra_charge(kept: Payment?, payment: Payment, wallet: WalletId) -> Int {
  if is_preferred(kept, payment) { 0 } else { share_of(payment, wallet) - share_of(kept, wallet) }
}

spec fn extra_charges(
  inventory: Inventory,
  entries: [MapEntry<Item, Payment>],
  wallet: WalletId,
) -> Int {
  entries.sum(entry => extra_charge(inventory.payments.get(entry.key), entry.value, wallet))
}

pub spec fn charges_with(inventory: Inventory, other: Inventory, wallet: WalletId) -> Int {
  charges(inventory, wallet) + extra_charges(inventory, other.payments.entry_list(), wallet)
}

// What `charged` would be after a merge with `other`. It's asked at each spend, so it copies
// nothing.
pub fn Inventory.charged_with(self, other: Inventory, wallet: WalletId) -> i128 {
  claim result == charges_with(self, other, wallet)

  var sum = @charged(wallet)
  for item, payment in other.payments { sum += @change_in_charge(item, payment, wallet) }
  sum
}

fn Inventory.change_in_charge(self, item: Item, payment: Payment, wallet: WalletId) -> Int {
  kept = @payments.get(item) else return payment.charge_to(wallet)
  if payment.comes_before(kept) { payment.charge_to(wallet) - kept.charge_to(wallet) } else { 0 }
}
