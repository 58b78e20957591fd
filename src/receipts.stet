// For proofs. A device stops offering its save once a peer has confirmed it, so a confirmation of
// its current revision has to be true, however late it comes and whatever has crashed since.
import ./basics { DeviceName }
import ./device { is_later }
import ./history { Devices, disk_of }
import ./packet { Packet, Revision }
import ./save { Save, keeps_progress }

// `owner` has reached `revision`, and unless it has gone beyond it, `held` has all that it saved.
pub spec fn covers(held: Save, devices: Devices, owner: DeviceName, revision: Revision) -> Bool {
  device = devices.get(owner) else return false
  revision < device.revision or (revision == device.revision and keeps_progress(held, device.saved))
}

pub spec fn is_truthful(packet: Packet, devices: Devices) -> Bool {
  match packet.message {
    :offer(revision, offered) => covers(offered.value, devices, packet.from, revision)
    :confirm(revision) => covers(disk_of(devices, packet.from), devices, packet.to, revision)
  }
}

pub spec fn are_true(devices: Devices) -> Bool {
  every name, device in devices {
    every peer: DeviceName {
      covers(disk_of(devices, peer), devices, name, device.confirmed_by(peer))
    }
  }
}

spec fn has_moved_on(after: Devices, before: Devices, name: DeviceName) -> Bool {
  keeps_progress(disk_of(after, name), disk_of(before, name))
    and if before.get(name) is some(was) { after.get(name) is some(now) and is_later(now, was) }
}

// They're the same devices, at a later time.
pub spec fn moves_on(after: Devices, before: Devices) -> Bool {
  every name: DeviceName { has_moved_on(after, before, name) }
}

pub proof fn moves_on_again(last: Devices, middle: Devices, first: Devices) {
  require moves_on(last, middle) and moves_on(middle, first)
  claim moves_on(last, first)

  prove every name: DeviceName { has_moved_on(last, first, name) } by {
    save.progress_carries_over(disk_of(last, name), disk_of(middle, name), disk_of(first, name))
  }
}

proof fn still_covers(
  held: Save,
  was_held: Save,
  after: Devices,
  before: Devices,
  owner: DeviceName,
  revision: Revision,
) {
  require has_moved_on(after, before, owner) and keeps_progress(held, was_held)
  claim if covers(was_held, before, owner, revision) { covers(held, after, owner, revision) }

  save.progress_carries_over(held, was_held, disk_of(before, owner))
}

// The packets and the confirmations that were true `before` still are.
pub spec fn carry_over(after: Devices, before: Devices) -> Bool {
  (every packet: Packet {
    if is_truthful(packet, before) { is_truthful(packet, after) }
  })
    and every name, device in before {
      every peer: DeviceName {
        covers(disk_of(after, peer), after, name, device.confirmed_by(peer))
      }
    }
}

pub proof fn stay_true(after: Devices, before: Devices) {
  require moves_on(after, before) and are_true(before)
  claim carry_over(after, before)

  prove every packet: Packet {
    if is_truthful(packet, before) { is_truthful(packet, after) }
  } by {
    match packet.message {
      :offer(revision, offered) =>
        still_covers(offered.value, offered.value, after, before, packet.from, revision)
      :confirm(revision) => still_covers(
        disk_of(after, packet.from),
        disk_of(before, packet.from),
        after,
        before,
        packet.to,
        revision,
      )
    }
  }

  prove every name, device in before {
    every peer: DeviceName {
      covers(disk_of(after, peer), after, name, device.confirmed_by(peer))
    }
  } by {
    still_covers(
      disk_of(after, peer),
      disk_of(before, peer),
      after,
      before,
      name,
      device.confirmed_by(peer),
    )
  }
}

// A device that has merged an offer may confirm it.
pub proof fn reply_is_true(packet: Packet, devices: Devices) {
  require is_truthful(packet, devices)
  require if packet.message is :offer(_, offered) {
    keeps_progress(disk_of(devices, packet.to), offered.value)
  }

  claim if packet.message is :offer(revision, _) {
    covers(disk_of(devices, packet.to), devices, packet.from, revision)
  }
}
