// For proofs about all devices together. A history lists every save that has ever been on a disk.
//
// The fact that the rest follows from is that no save knows more about a device than that device's
// own disk does. So no sync or import changes what a device has counted or written itself.
import ./basics { DeviceName }
import ./device { Device }
import ./save { Save, is_up_to_date }

pub type Devices = Map<DeviceName, Device>

pub spec fn disk_of(devices: Devices, name: DeviceName) -> Save {
  if devices.get(name) is some(device) { device.saved } else { Save {} }
}

pub spec fn includes(history: [Save], saved: Save) -> Bool {
  any past in history { identical(past, saved) }
}

pub spec fn is_sound(history: [Save], devices: Devices) -> Bool {
  every author: DeviceName {
    includes(history, disk_of(devices, author))
      and every past in history { is_up_to_date(disk_of(devices, author), past, author) }
  }
}

// Only `name`'s disk has changed, by its own doing or by a merge with a save from the history.
pub spec fn is_disk_change(
  history: [Save],
  after: Devices,
  before: Devices,
  name: DeviceName,
) -> Bool {
  now = disk_of(after, name)
  was = disk_of(before, name)
  (every other: DeviceName {
    other == name or identical(disk_of(after, other), disk_of(before, other))
  })
    and save.keeps_progress(now, was)
    and (save.is_own_change(now, was, name)
      or any past in history { save.is_merge(now, was, past) })
}

pub proof fn stays_sound(history: [Save], after: Devices, before: Devices, name: DeviceName) {
  require is_sound(history, before) and is_disk_change(history, after, before, name)
  claim is_sound(history + [disk_of(after, name)], after)
}

pub spec fn has_unique_stamps(history: [Save]) -> Bool {
  every a in history {
    every b in history { save.stamps_agree(a, b) }
  }
}

// A new write has a stamp that its own device hasn't seen, and so nobody has.
proof fn own_change_agrees(now: Save, was: Save, name: DeviceName, other: Save) {
  require save.is_own_change(now, was, name) and is_up_to_date(was, other, name)
  require save.stamps_agree(was, other)
  claim save.stamps_agree(now, other)
}

proof fn merge_agrees(now: Save, was: Save, offered: Save, other: Save) {
  require save.is_merge(now, was, offered)
  require save.stamps_agree(was, other) and save.stamps_agree(offered, other)
  claim save.stamps_agree(now, other)
}

pub proof fn stamps_stay_unique(
  history: [Save],
  after: Devices,
  before: Devices,
  name: DeviceName,
) {
  require is_sound(history, before) and is_disk_change(history, after, before, name)
  require has_unique_stamps(history)
  claim has_unique_stamps(history + [disk_of(after, name)])

  now = disk_of(after, name)
  was = disk_of(before, name)
  prove every past in history { save.stamps_agree(now, past) } by {
    if history.first_where(offered => save.is_merge(now, was, offered)) is some(offered) {
      merge_agrees(now, was, offered, past)
    } else {
      own_change_agrees(now, was, name, past)
    }
  }
}
