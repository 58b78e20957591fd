// The rules that each console or phone follows.
//
// Play goes to memory, and a save merges it into the disk in one write, as if it had come from
// another device. So a sync can arrive in the middle of a session without disturbing it.
//
// This file has a device's state, and how it saves and crashes. The rest is in parts of this
// module, so that the claims on Device cover all that can change one.
part device/play, device/funds, device/questions, device/sync

import ./act { Act, Play, Refusal }
import ./basics { Count, DeviceName }
import ./choosing { Question }
import ./inventory { Item, Payment }
import ./packet { Message, Packet, Revision }
import ./rivals
import ./save { Save, Total, keeps_progress }
import ./scores
import ./stepping
import ./story { Branch, Stamp, Story }
import ./tally { Tally }
import ./wallet { Wallet }

// All that a crash loses.
type Memory {
  unsaved: Save = Save {},                 // Just the fields that were played since the last save.
  questions: Map<Text, Question> = Map(),  // What the player was last shown, by story.
  confirmed: Tally = Tally(),              // The latest of our revisions that each peer has saved.
}

// The revision is on the disk with the save, so a confirmation from before a crash can't be taken
// for one of something newer.
pub type Device {
  pub readonly name: DeviceName,
  pub readonly saved: Frozen<Save>,  // It's shared with the offers that are on their way.
  pub readonly revision: Revision = 0,
  memory: Memory,
}
  // Whatever happens to a device, it keeps its best scores, its items and what it has counted. A
  // branch that was replaced never comes back, and one that's kept never changes.
  claim every method { keeps_progress(@saved, old @saved) }
  claim every method { save.stamps_agree(@saved, old @saved) }
  // The save only gains something under a new revision.
  claim @revision > 0 or keeps_progress(Save {}, @saved)
  claim every method { is_later(self, old self) }
  // A device only adds to its own share of a total.
  claim every _, counted in @memory.unsaved.totals {
    every other: DeviceName { other == @name or counted.share(other) == 0 }
  }
  // A session only knows of another device's write from the disk.
  claim every name: Text {
    every stamp: Stamp {
      if stamp.device != @name and @memory.unsaved.story(name).has_seen(stamp) {
        @saved.story(name).has_seen(stamp)
      }
    }
  }
  // A question only covers branches that have been on the disk.
  claim every name, question in @memory.questions {
    every stamp in question.shown { @saved.story(name).has_seen(stamp) }
  }

pub spec fn is_later(after: Device, before: Device) -> Bool {
  after.revision > before.revision
    or (after.revision == before.revision and keeps_progress(before.saved, after.saved))
}

pub fn Device.new(name: Str) -> Device {
  Device { name, saved: Frozen.of(Save {}), memory: Memory {} }
}

pub fn Device.has_unsaved(self) -> Bool { @memory.unsaved != Save {} }

spec fn is_saved(after: Device, before: Device) -> Bool {
  save.is_merge(after.saved, before.saved, before.memory.unsaved)
    and identical(after.memory, Memory { ..before.memory, unsaved: Save {} })
}

pub fn Device.save(edit self) {
  claim is_saved(self, old self)
  claim save.is_own_change(@saved, old @saved, @name)
  claim every total: Total {
    every device: DeviceName {
      @saved.share(total, device)
        == if device == @name {
          (old self).own_share(total)
        } else {
          (old @saved).share(total, device)
        }
    }
  }

  claim every name: Text {
    every stamp: Stamp {
      if (old self).new_branch(name, stamp) is some(branch) {
        @saved.story(name).branches.get(stamp) == branch
      }
    }
  }

  if @has_unsaved() { @revision += 1 }
  unsaved = replace(edit @memory.unsaved, Save {})
  @saved.edit_value(saved => saved.merge(unsaved))
}

spec fn has_crashed(after: Device, before: Device) -> Bool {
  identical(after.saved, before.saved) and identical(after.memory, Memory {})
}

// The device starts again at once.
pub fn Device.crash(edit self) {
  claim has_crashed(self, old self)

  @memory = Memory {}
}

// What `act` does to the device's own share of each total, in memory and on the disk.
pub spec fn counts_act(after: Device, before: Device, act: Act) -> Bool {
  after.name == before.name and every total: Total {
    played = before.own_share(total)
    saved = before.saved.share(total, before.name)
    now_played = after.own_share(total)
    now_saved = after.saved.share(total, after.name)
    match act {
      :play(play) => now_played == played + play.adds_to(total) and now_saved == saved
      :ask(_) => now_played == played and now_saved == saved
      :save | :choose(_, _) => now_played == played and now_saved == played
      :crash => now_played == saved and now_saved == saved
    }
  }
}

spec fn Device.refuses(self, act: Act) -> Bool {
  match act {
    :play(play) => @refusal(play) is not none
    :choose(name, at) =>
      not (@memory.questions.get(name) is some(asked) and 0 <= at < asked.rivals.size)
    else => false
  }
}

// A World only plays through this, so it has to pass on what each act's method guarantees.
pub fn Device.act(edit self, act: Act) {
  claim fails == (old self).refuses(act)
  claim if succeeds {
    match act {
      :play(play) => is_played(self, old self, play)
      :save => is_saved(self, old self)
      :crash => has_crashed(self, old self)
      :ask(name) => is_asked(self, old self, name)
        and identical(@memory.questions.get(name), choosing.ask(@saved.story(name)))
      :choose(name, at) => (old @memory).questions.get(name) is some(asked)
        and is_answered(@saved.story(name), old self, name, asked, at)
        and keeps_unshown(@saved.story(name), old self, name, asked)
        and saves_the_rest(self, old self, name)
    }
  }

  claim if fails { identical(self, old self) }
  claim save.is_own_change(@saved, old @saved, @name)
  claim if (old self).sessions_know_own_writes() { @sessions_know_own_writes() }
  claim every peer: DeviceName { @confirmed_by(peer) <= (old self).confirmed_by(peer) }
  claim if succeeds { counts_act(self, old self, act) }

  match act {
    :play(play) => @play(play)
    :save => @save()
    :crash => @crash()
    :ask(name) => @ask(name)
    :choose(name, at) => @choose(name, at)
  }
}
