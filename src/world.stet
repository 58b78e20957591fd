// One player's devices, and the network between them.
import ./device { Act, Device, Packet }
import ./network { Conditions, Network }
import ./tally { DeviceName }

// Other modules can't replace a device or make up a packet, so the rules here cover every run.
pub type World {
  pub readonly devices: Map<DeviceName, Device>,
  pub offline: Set<DeviceName>,
  pub readonly network: Network,
}
  // No two devices have the same name.
  claim every name, device in @devices { device.name == name }

pub fn World.new(names: [DeviceName], seed: Int) -> World {
  devices = Map.of(names, name => (name, Device(name)))
  World { devices, offline: Set(), network: Network(seed) }
}

pub fn World.act(edit self, name: DeviceName, act: Act) { @devices[name].act(act) }

pub fn World.set_conditions(edit self, conditions: Conditions) { @network.conditions = conditions }

fn World.offer(edit self, name: DeviceName, peers: [DeviceName]) {
  for packet in @devices[name].offers(peers) { @network.send(packet) }
}

fn World.deliver(edit self, packet: Packet) {
  if @devices[packet.to].receive(packet) is some(reply) { @network.send(reply) }
}

fn World.online(self) -> List<DeviceName> { @devices.keys().filter(name => not @offline.has(name)) }

// Devices don't know who is offline, so they offer to everyone. What reaches an offline one is
// lost.
pub fn World.run_round(edit self) {
  peers = @devices.keys()
  for name in @online() { @offer(name, peers) }
  for packet in @network.arrivals() {
    if not @offline.has(packet.to) { @deliver(packet) }
  }
}

// Runs until each online device has had its save confirmed by all the others. Old packets may still
// be on their way after that.
pub fn World.sync(edit self) {
  online = @online()
  while online.any(name => online.any(peer => @devices[name].has_news_for(peer))) { @run_round() }
}
