// A count that several devices add to. Each device adds only to its own share, so the larger of two
// copies of a share is the later one, and merging the same copy twice counts nothing twice.
import ./basics { Count, DeviceName }

pub type Tally { pub readonly shares: Map<DeviceName, Count> = Map() }

pub fn Tally.new() -> Tally { Tally {} }

pub fn Tally.share(self, device: DeviceName) -> Count { @shares.get(device) else 0 }

// The shares can add up to more than an Int holds.
pub fn Tally.sum(self) -> i128 {
  claim result == @shares.values().sum()

  var sum: i128 = 0
  for _, share in @shares { sum += share }
  sum
}

// Adding up the shares device by device gives the sum.
pub proof fn sum_is_by_device(tally: Tally, names: [DeviceName]) {
  require names.all_distinct(name => name)
  require every device: DeviceName { names.has(device) or tally.share(device) == 0 }
  claim tally.shares.values().sum() == names.sum(name => tally.share(name))

  entries = tally.shares.entry_list()
  prove every entry in entries { entry.value == names.sum(name => share_in(entry, name)) } by {
    if names.find(entry.key) is some(at) {
      sum_differs_at(names, at, name => share_in(entry, name), _ => 0)
    }
  }

  prove every name in names {
    tally.share(name) == entries.sum(entry => share_in(entry, name))
  } by {
    if entries.find_where(entry => entry.key == name) is some(at) {
      sum_differs_at(entries, at, entry => share_in(entry, name), _ => 0)
    }
  }

  sum_by_rows_or_columns(
    entries,
    names,
    (entry, name) => share_in(entry, name),
    entry => entry.value,
    name => tally.share(name),
  )
}

spec fn share_in(entry: MapEntry<DeviceName, Count>, name: DeviceName) -> Int {
  if entry.key == name { entry.value } else { 0 }
}

pub fn Tally.largest(self) -> Count {
  claim every device: DeviceName { @share(device) <= result }
  claim result == 0 or any device, _ in @shares { @share(device) == result }

  var largest: Count = 0
  for _, share in @shares { largest = max(largest, share) }
  largest
}

pub fn Tally.raise(edit self, device: DeviceName, share: Count) {
  claim @share(device) == max((old self).share(device), share)
  claim every other: DeviceName { other == device or @share(other) == (old self).share(other) }

  if share > @share(device) { @shares[device] = share }
}

// `merged` has the later of each device's shares in `a` and `b`.
pub spec fn is_merge(merged: Tally, a: Tally, b: Tally) -> Bool {
  every device: DeviceName {
    merged.share(device) == max(a.share(device), b.share(device))
  }
}

pub fn Tally.merge(edit self, other: Tally) {
  claim is_merge(self, old self, other)

  for device, share in other.shares { @raise(device, share) }
}
