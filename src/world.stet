// One player's devices, and the network between them.
part world/proofs

import ./act { Act }
import ./basics { Count, DeviceName }
import ./device { Device }
import ./history { Devices, disk_of }
import ./ledger { Entry, has_recorded_all, pending, recorded }
import ./network { Conditions, Network }
import ./packet { Packet }
import ./receipts { is_truthful }
import ./save { Save, Total }
import ./tally

// Other modules can't replace a device or make up a packet, so the rules here cover every run.
pub type World {
  pub readonly devices: Devices,
  pub offline: Set<DeviceName>,
  pub readonly network: Network,
  saves: ProofOnly<List<Save>> = proof_only([Save {}]),  // All that was ever on a disk.
  pub readonly ledger: ProofOnly<List<Entry>> = proof_only([]),
}
  // No two devices have the same name.
  claim every name, device in @devices { device.name == name }
  // No device is dropped, or loses what it has saved.
  claim every method { receipts.moves_on(@devices, old @devices) }
  // No save is ahead of the device that it has news of.
  claim history.is_sound(@saves, @devices)
  claim every packet in @network.in_flight { is_genuine(packet, @saves) }
  // Two different branches of a story never have the same stamp, on any disks at any times.
  claim history.has_unique_stamps(@saves)
  // Nor will an unsaved step, since its session knows of all that its device has written.
  claim every _, device in @devices { device.sessions_know_own_writes() }
  // Each device has counted exactly what was played on it, whatever it has been sent.
  claim every _, device in @devices { counts_its_own(device, @ledger) }
  // A device only believes that a peer has its save if it does.
  claim receipts.are_true(@devices)
  claim every packet in @network.in_flight { is_truthful(packet, @devices) }

spec fn counts_its_own(device: Device, entries: [Entry]) -> Bool {
  every total: Total {
    saved = recorded(entries, device.name, total)
    device.saved.share(total, device.name) == saved
      and device.own_share(total) == saved + pending(entries, device.name, total)
  }
}

// All that was added to a total, and saved, on any device.
pub spec fn World.all_recorded(self, total: Total) -> Int {
  @devices.keys().sum(author => recorded(@ledger, author, total))
}

spec fn is_genuine(packet: Packet, saves: [Save]) -> Bool {
  if packet.message is :offer(_, offered) { history.includes(saves, offered.value) } else { true }
}

spec fn keeps_sessions(after: Devices, before: Devices) -> Bool {
  every name: DeviceName {
    match (after.get(name), before.get(name)) {
      (some(now), some(was)) => device.keeps_session(now, was)
      (none, none) => true
      else => false
    }
  }
}

pub fn World.new(names: [DeviceName], seed: Int) -> World {
  devices = Map.of(names, name => (name, Device(name)))
  World { devices, offline: Set(), network: Network(seed) }
}

fn acted(device: Device, act: Act) -> Device {
  var after = copy device
  after.act(act)
  after
}

pub fn World.act(edit self, name: DeviceName, act: Act) {
  require @devices.has(name)
  claim if acted((old @devices)[name], act) returns after {
    succeeds and identical(@devices.get(name), after)
  } else {
    fails and identical(self, old self)
  }

  claim every other: DeviceName {
    other == name or identical(@devices.get(other), (old @devices).get(other))
  }

  claim if succeeds {
    identical(@ledger, old @ledger + [Entry { device: name, act }])
  }

  @devices[name].act(act)
  proof act_is_counted(old self, @devices, name, act)
  @ledger = proof_only(@ledger + [Entry { device: name, act }])
  @saves = proof_only(saves_after(old self, @devices, name))
}

// Brings `source`'s save to `name` by cable, so it doesn't matter who is online.
pub fn World.import_save(edit self, name: DeviceName, source: DeviceName) {
  require @devices.has(name) and @devices.has(source) and name != source

  // Only what's saved comes across. It makes a copy, unless that would lose progress.
  claim save.is_merge(
    @devices[name].saved,
    (old @devices)[name].saved,
    (old @devices)[source].saved,
  )
  claim if save.keeps_progress((old @devices)[source].saved, (old @devices)[name].saved) {
    save.is_same(@devices[name].saved, @devices[source].saved)
  }

  // It disturbs no other device, no unsaved play and no question, and doesn't use the network.
  claim every other: DeviceName {
    other == name or identical(@devices.get(other), (old @devices).get(other))
  }

  claim keeps_sessions(@devices, old @devices) and identical(@ledger, old @ledger)
  claim identical(@network, old @network) and identical(@offline, old @offline)

  saved = copy @devices[source].saved  // This only shares it.
  prove history.includes(@saves, disk_of(@devices, source))
  prove save.is_up_to_date(@devices[name].saved, saved, name)
  prove save.stamps_agree(@devices[name].saved, saved)
  @devices[name].take_in(saved)
  proof save.merge_makes_a_copy(@devices[name].saved, (old @devices)[name].saved, saved)
  proof news_is_not_counted(old self, @devices[name])
  @saves = proof_only(saves_after(old self, @devices, name))
}

pub fn World.set_conditions(edit self, conditions: Conditions) { @network.conditions = conditions }

fn World.offer(edit self, name: DeviceName, peers: [DeviceName]) {
  claim identical(@devices, old @devices)
  claim if not peers.any(peer => @devices[name].has_news_for(peer)) { identical(self, old self) }

  for packet in @devices[name].offers(peers) { @network.send(packet) }
}

fn World.deliver(edit self, packet: Packet) {
  proved require is_genuine(packet, @saves) and is_truthful(packet, @devices)
  claim every other: Packet {
    if is_truthful(other, old @devices) { is_truthful(other, @devices) }
  }

  claim every other: Packet {
    if is_genuine(other, old @saves) { is_genuine(other, @saves) }
  }

  claim keeps_sessions(@devices, old @devices) and identical(@ledger, old @ledger)

  if @devices[packet.to].receive(packet) is some(reply) { @network.send(reply) }
  proof news_is_not_counted(old self, @devices[packet.to])
  @saves = proof_only(saves_after(old self, @devices, packet.to))
  proof receipts.reply_is_true(packet, @devices)
}

fn World.online(self) -> List<DeviceName> {
  claim every name: DeviceName { result.has(name) == @is_online(name) }

  @devices.keys().filter(name => not @offline.has(name))
}

// Devices don't know who is offline, so they offer to everyone. What reaches an offline one is
// lost.
pub fn World.run_round(edit self) {
  claim keeps_sessions(@devices, old @devices) and identical(@ledger, old @ledger)

  // So a wait can leave such rounds out. They don't even draw one of the network's numbers.
  claim if (old self).is_quiet() { identical(self, old self) }

  peers = @devices.keys()
  for name in @online() {
    invariant if (old self).is_quiet() { identical(self, old self) }

    @offer(name, peers)
  }

  arrived = @network.arrivals()
  for packet in arrived {
    // What's still to be delivered stays deliverable.
    invariant every other in arrived { is_genuine(other, @saves) and is_truthful(other, @devices) }
    invariant receipts.moves_on(@devices, old @devices)
    invariant if (old self).is_quiet() { arrived.is_empty() and identical(self, old self) }

    if @offline.has(packet.to) { continue }
    spec before = @devices
    @deliver(packet)
    proof receipts.moves_on_again(@devices, before, old @devices)
  }
}

// No packet is on its way, and no online device has anything to offer, even to an offline one.
fn World.is_quiet(self) -> Bool {
  @network.in_flight.is_empty() and @devices.all((name, device) => {
    @offline.has(name) or not @devices.any((peer, _) => device.has_news_for(peer))
  })
}

pub fn World.wait(edit self, rounds: Count) {
  for _ in 0..rounds {
    if @is_quiet() { break }
    spec before = @devices
    @run_round()
    proof receipts.moves_on_again(@devices, before, old @devices)
  }
}

spec fn World.is_online(self, name: DeviceName) -> Bool {
  @devices.has(name) and not @offline.has(name)
}

// No online device has anything left to offer to another.
pub spec fn World.is_synced(self) -> Bool {
  every name, device in @devices {
    every peer: DeviceName {
      if @is_online(name) and @is_online(peer) { not device.has_news_for(peer) }
    }
  }
}

// Runs until each online device has had its save confirmed by all the others. Old packets may still
// be on their way after that.
pub fn World.sync(edit self) {
  claim keeps_sessions(@devices, old @devices) and identical(@ledger, old @ledger)
  claim identical(@offline, old @offline) and @is_synced()

  online = @online()
  while online.any(name => online.any(peer => @devices[name].has_news_for(peer))) {
    invariant every name: DeviceName { online.has(name) == @is_online(name) }
    invariant receipts.moves_on(@devices, old @devices)

    spec before = @devices
    @run_round()
    proof receipts.moves_on_again(@devices, before, old @devices)
  }
}

fn World.save_all(edit self) {
  claim every name: DeviceName { @devices.has(name) == (old @devices).has(name) }
  claim every name, _ in @devices { has_recorded_all(@ledger, old @ledger, name) }

  names = @devices.keys()
  for at, name in names {
    invariant every other: DeviceName {
      every total: Total {
        ledger.played(@ledger, other, total) == ledger.played(old @ledger, other, total)
      }
    }

    invariant every done in names[..at] { has_recorded_all(@ledger, old @ledger, done) }

    spec before = @devices
    @act(name, :save) catch _ { panic("a save is never refused") }
    proof receipts.moves_on_again(@devices, before, old @devices)
  }
}

// Has every device save, come online and sync.
pub fn World.sync_all(edit self) {
  claim every name, _ in @devices { has_recorded_all(@ledger, old @ledger, name) }
  claim every a, first in @devices {
    every b, second in @devices { save.is_same(first.saved, second.saved) }
  } by {
    synced_devices_agree(self, a, b)
  }

  claim every name, device in @devices {
    every total: Total { device.saved.sum(total) == @all_recorded(total) }
  } by {
    synced_total_is_exact(self, name, total)
  }

  @save_all()
  @offline.clear()
  @sync()
}
