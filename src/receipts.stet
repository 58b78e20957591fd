// For proofs. A device stops offering its save once a peer has confirmed it, so a confirmation of
// its current revision has to be true, however late it comes and whatever has crashed since.
import ./device { Packet, Revision, is_later }
import ./history { Devices, disk_of }
import ./save { Save, keeps_progress }
import ./tally { DeviceName }

// `owner` has reached `revision`, and unless it has gone beyond it, `held` has all that it saved.
pub spec fn covers(held: Save, devices: Devices, owner: DeviceName, revision: Revision) -> Bool {
  device = devices.get(owner) else return false
  revision < device.revision or (revision == device.revision and keeps_progress(held, device.saved))
}

pub spec fn is_truthful(packet: Packet, devices: Devices) -> Bool {
  match packet.message {
    :offer(revision, offered) => covers(offered.value, devices, packet.from, revision)
    :confirm(revision) => covers(disk_of(devices, packet.from), devices, packet.to, revision)
  }
}

pub spec fn are_true(devices: Devices) -> Bool {
  every name, device in devices {
    every peer: DeviceName {
      covers(disk_of(devices, peer), devices, name, device.confirmed_by(peer))
    }
  }
}

// They're the same devices, at a later time.
pub spec fn moves_on(after: Devices, before: Devices) -> Bool {
  every name: DeviceName {
    keeps_progress(disk_of(after, name), disk_of(before, name))
      and if before.get(name) is some(was) { after.get(name) is some(now) and is_later(now, was) }
  }
}

pub proof fn stay_true(after: Devices, before: Devices) {
  require moves_on(after, before)
  claim every packet: Packet {
    if is_truthful(packet, before) { is_truthful(packet, after) }
  }

  claim every name, device in before {
    every peer: DeviceName {
      if are_true(before) {
        covers(disk_of(after, peer), after, name, device.confirmed_by(peer))
      }
    }
  }
}

// A device that has merged an offer may confirm it.
pub proof fn reply_is_true(packet: Packet, devices: Devices) {
  require is_truthful(packet, devices)
  require if packet.message is :offer(_, offered) {
    keeps_progress(disk_of(devices, packet.to), offered.value)
  }

  claim if packet.message is :offer(revision, _) {
    covers(disk_of(devices, packet.to), devices, packet.from, revision)
  }
}
