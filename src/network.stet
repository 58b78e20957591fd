// A simulated network that loses, repeats, delays and reorders packets. A seed repeats it exactly.
import random
import ./packet { Packet }

// At 100, a sync could never finish.
pub type Percent = Int where 0 <= it <= 99

pub data Conditions {
  loss: Percent = 30,    // That a packet is lost as it's sent.
  delay: Percent = 50,   // That it's held for another round, each round.
  repeat: Percent = 20,  // That it will arrive once more, each time that it arrives.
}

pub data Traffic { sent: Int = 0, lost: Int = 0, repeated: Int = 0 }

pub type Network {
  pub conditions: Conditions = Conditions {},
  pub readonly traffic: Traffic = Traffic {},
  pub readonly in_flight: List<Packet> = [],
  rng: random.Rng,
}

pub fn Network.new(seed: Int) -> Network { Network { rng: random.new(seed) } }

pub spec fn Network.holds(self, packet: Packet) -> Bool {
  any held in @in_flight { identical(held, packet) }
}

fn Network.happens(edit self, chance: Percent) -> Bool { @rng.below(100) < chance }

pub fn Network.send(edit self, take packet: Packet) {
  claim every sent in @in_flight { identical(sent, old packet) or (old self).holds(sent) }

  @traffic.sent += 1
  if @happens(@conditions.loss) { @traffic.lost += 1 } else { @in_flight.push(packet) }
}

// Runs one round, and returns the packets that arrive in it, in any order.
pub fn Network.arrivals(edit self) -> List<Packet> {
  // It never makes up a packet, or changes one.
  claim every packet in result { (old self).holds(packet) }
  claim every packet in @in_flight { (old self).holds(packet) }
  claim if (old @in_flight).is_empty() { result.is_empty() and identical(self, old self) }

  var arrived = List<Packet>()
  for packet in replace(edit @in_flight, []) {
    if @happens(@conditions.delay) {
      @in_flight.push(packet)
      continue
    }

    if @happens(@conditions.repeat) {
      @traffic.repeated += 1
      @in_flight.push(packet)
    }

    arrived.push(packet)
  }

  @rng.shuffle(edit arrived)
  arrived
}
