// For proofs. Works out what a total should be from what the players did, without looking at a
// save.
import ./act { Act }
import ./basics { DeviceName }
import ./save { Total }

// An act that wasn't refused. A ledger lists them all, oldest first.
pub data Entry { device: DeviceName, act: Act }

// What `device` has added to `total` since it last saved, chose or crashed.
pub spec fn pending(ledger: [Entry], device: DeviceName, total: Total) -> Int {
  last = ledger.last() else return 0
  before = pending(ledger[..ledger.size - 1], device, total)
  if last.device != device { return before }
  match last.act {
    :play(play) => before + play.adds_to(total)
    :ask(_) => before
    :save | :choose(_, _) | :crash => 0
  }
}

// All that `device` has added to `total`, and then saved before it next crashed.
pub spec fn recorded(ledger: [Entry], device: DeviceName, total: Total) -> Int {
  last = ledger.last() else return 0
  earlier = ledger[..ledger.size - 1]
  has_saved = last.device == device and last.act is :save | :choose(_, _)
  recorded(earlier, device, total) + if has_saved { pending(earlier, device, total) } else { 0 }
}

pub proof fn others_are_unchanged(ledger: [Entry], entry: Entry, device: DeviceName) {
  claim if device != entry.device {
    every total: Total {
      recorded(ledger + [entry], device, total) == recorded(ledger, device, total)
        and pending(ledger + [entry], device, total) == pending(ledger, device, total)
    }
  }
}

// All that `device` has added to `total`, and not lost in a crash.
pub spec fn played(ledger: [Entry], device: DeviceName, total: Total) -> Int {
  recorded(ledger, device, total) + pending(ledger, device, total)
}

// By `later`, the device has saved just what it had played by `earlier`.
pub spec fn has_recorded_all(later: [Entry], earlier: [Entry], device: DeviceName) -> Bool {
  every total: Total {
    recorded(later, device, total) == played(earlier, device, total)
  }
}
