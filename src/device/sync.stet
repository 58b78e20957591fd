// To sync, a device offers its whole save to each peer, over and over, until that peer confirms it.
// Merging an offer twice, or late, does no harm, so the network needn't promise anything.
part of device

// The unsaved play and the open questions are the same, and the disk can still take the steps.
pub spec fn keeps_session(after: Device, before: Device) -> Bool {
  identical(after.memory.unsaved, before.memory.unsaved)
    and identical(after.memory.questions, before.memory.questions)
    and every name: Text {
      every stamp: Stamp {
        after.new_branch(name, stamp) == before.new_branch(name, stamp)
      }
    }
}

pub fn Device.confirmed_by(self, peer: DeviceName) -> Revision { @memory.confirmed.share(peer) }

pub fn Device.has_news_for(self, peer: DeviceName) -> Bool {
  peer != @name and @confirmed_by(peer) < @revision
}

// One is sent in every round that a peer is away, so it mustn't cost more as the save grows.
fn Device.offer(self) -> Message {
  claim never allocates

  :offer(@revision, @saved)
}

pub fn Device.offers(self, peers: [DeviceName]) -> List<Packet> {
  // Only what's saved may leave. After a crash, this device would count unsaved minutes and number
  // unsaved branches afresh, and its peers would take the new ones for those that they already had.
  claim every packet in result {
    packet.message is :offer(revision, offered)
      and identical(offered.value, @saved)
      and revision == @revision
      and packet.from == @name
  }

  claim every peer in peers {
    @has_news_for(peer) == any packet in result { packet.to == peer }
  }

  waiting = peers.filter(peer => @has_news_for(peer))
  waiting.map(peer => Packet { from: @name, to: peer, message: @offer() })
}

// Merges in another device's save, which came by the network or by cable. Copying it over this one
// would lose whatever was only saved here.
pub fn Device.take_in(edit self, other: Save) {
  claim save.is_merge(@saved, old @saved, other)
  claim identical(@memory, old @memory)
  claim if save.is_up_to_date(old @saved, other, @name) { keeps_session(self, old self) }

  before = @saved
  @saved.edit_value(saved => saved.merge(other))
  proof save.equal_saves_keep_progress(@saved, before)

  // What's new here is passed on, so progress reaches devices that are never online together.
  if @saved != before { @revision += 1 }
}

// Returns the reply, if there is one.
pub fn Device.receive(edit self, packet: Packet) -> Packet? {
  claim if packet.message is :offer(_, offered) {
    save.is_merge(@saved, old @saved, offered.value)
  } else {
    identical(@saved, old @saved)
  }

  // A sync disturbs neither the session nor a question that the player is thinking about.
  claim identical(@memory.unsaved, old @memory.unsaved)
  claim identical(@memory.questions, old @memory.questions)
  claim if packet.message is :offer(_, offered)
      and save.is_up_to_date(old @saved, offered.value, @name) {
    keeps_session(self, old self)
  }

  // It confirms each offer, and believes only the confirmations that it's sent.
  claim match packet.message {
    :offer(revision, _) => identical(@memory, old @memory)
      and identical(result, Packet { from: @name, to: packet.from, message: :confirm(revision) })
    :confirm(revision) => result is none and every peer: DeviceName {
      @confirmed_by(peer)
        == max((old self).confirmed_by(peer), if peer == packet.from { revision } else { 0 })
    }
  }

  match packet.message {
    :offer(revision, offered) => {
      @take_in(offered.value)
      Packet { from: @name, to: packet.from, message: :confirm(revision) }
    }
    :confirm(revision) => {
      @memory.confirmed.raise(packet.from, revision)
      none
    }
  }
}
