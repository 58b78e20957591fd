// Why the claims on World hold, and what follows from them. None of this runs.
part of world

// All that was ever on a disk, once device `name` of `was` has changed. Each method that changes a
// device goes through this, which carries over what's known of the history and the receipts.
spec fn saves_after(was: World, devices: Devices, name: DeviceName) -> List<Save> {
  require history.is_disk_change(was.saves, devices, was.devices, name)
  require receipts.moves_on(devices, was.devices)
  claim identical(result, was.saves + [disk_of(devices, name)])
  claim history.is_sound(result, devices) and history.has_unique_stamps(result)
  claim receipts.carry_over(devices, was.devices)

  proof history.stays_sound(was.saves, devices, was.devices, name)
  proof history.stamps_stay_unique(was.saves, devices, was.devices, name)
  proof receipts.stay_true(devices, was.devices)

  was.saves + [disk_of(devices, name)]
}

// An act is counted on its own device, and on no other.
proof fn act_is_counted(was: World, devices: Devices, name: DeviceName, act: Act) {
  require was.devices.has(name) and devices.has(name)
  require device.counts_act(devices[name], was.devices[name], act)
  require every other: DeviceName {
    other == name or identical(devices.get(other), was.devices.get(other))
  }

  claim every other, device in devices {
    counts_its_own(device, was.ledger + [Entry { device: name, act }])
  } by {
    ledger.others_are_unchanged(was.ledger, Entry { device: name, act }, other)
  }
}

// What a device is sent, or imports, is never ahead of its own counts, so it leaves them alone.
proof fn news_is_not_counted(was: World, now: Device) {
  require was.devices.get(now.name) is some(before)
    and device.keeps_session(now, before)
    and save.keeps_progress(now.saved, before.saved)
    and save.is_up_to_date(before.saved, now.saved, now.name)
  claim counts_its_own(now, was.ledger)
}

// No device ever counts a minute twice, or one that wasn't saved.
pub proof fn never_overcounts(world: World, name: DeviceName, author: DeviceName, total: Total) {
  claim disk_of(world.devices, name).share(total, author)
    <= if world.devices.has(author) { recorded(world.ledger, author, total) } else { 0 }
}

// Once they have synced, any two online devices hold the same save.
pub proof fn synced_devices_agree(world: World, a: DeviceName, b: DeviceName) {
  require world.is_synced() and world.is_online(a) and world.is_online(b)
  claim save.is_same(disk_of(world.devices, a), disk_of(world.devices, b))

  save.same_if_neither_lacks_progress(disk_of(world.devices, a), disk_of(world.devices, b))
}

// Once they have all synced, each device's total has every saved minute, exactly once.
pub proof fn synced_total_is_exact(world: World, name: DeviceName, total: Total) {
  require world.is_synced() and world.offline.is_empty() and world.devices.has(name)
  claim disk_of(world.devices, name).sum(total) == world.all_recorded(total)

  saved = disk_of(world.devices, name)
  names = world.devices.keys()
  counted = saved.totals.get(total) else tally.Tally()
  prove every author in names {
    counted.share(author) == recorded(world.ledger, author, total)
  } by {
    synced_devices_agree(world, name, author)
  }

  prove every author: DeviceName { names.has(author) or counted.share(author) == 0 } by {
    never_overcounts(world, name, author, total)
  }

  tally.sum_is_by_device(counted, names)
}
