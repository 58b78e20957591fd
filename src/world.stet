// One player's devices, and the network between them.
import ./device { Device }
import ./network { Network }
import ./tally { DeviceName }

pub data World { devices: Map<DeviceName, Device>, offline: Set<DeviceName>, network: Network }

pub fn World.new(names: [DeviceName], seed: Int) -> World {
  devices = Map.of(names, name => (name, Device(name)))
  World { devices, offline: Set(), network: Network(seed) }
}

fn World.online(self) -> List<DeviceName> { @devices.keys().filter(name => not @offline.has(name)) }

// Devices don't know who is offline, so they offer to everyone. What reaches an offline one is
// lost.
pub fn World.run_round(edit self) {
  peers = @devices.keys()
  for name in @online() {
    for packet in @devices[name].offers(peers) { @network.send(packet) }
  }

  for packet in @network.arrivals() {
    if @offline.has(packet.to) { continue }
    if @devices[packet.to].receive(packet) is some(reply) { @network.send(reply) }
  }
}

// Runs until each online device has had its save confirmed by all the others. Old packets may still
// be on their way after that.
pub fn World.sync(edit self) {
  online = @online()
  while online.any(name => online.any(peer => @devices[name].has_news_for(peer))) { @run_round() }
}
