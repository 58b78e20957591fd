// The rules that each console or phone follows.
//
// Play goes to memory, and a save merges it into the disk in one write, as if it had come from
// another device. So a sync can arrive in the middle of a session without disturbing it.
//
// To sync, a device offers its whole save to each peer, over and over, until that peer confirms it.
// Merging an offer twice, or late, does no harm, so the network needn't promise anything.
import ./act { Act, Play, Refusal }
import ./inventory { Item, Payment }
import ./packet { Message, Packet, Revision }
import ./rivals { Question }
import ./save { Save, Total, keeps_progress }
import ./scores
import ./story { Branch, Stamp, Story }
import ./tally { Count, DeviceName, Tally }
import ./wallet { Wallet }

// All that a crash loses.
type Memory {
  unsaved: Save = Save {},                 // Just the fields that were played since the last save.
  questions: Map<Text, Question> = Map(),  // What the player was last shown, by story.
  confirmed: Tally = Tally(),              // The latest of our revisions that each peer has saved.
}

// The revision is on the disk with the save, so a confirmation from before a crash can't be taken
// for one of something newer.
pub type Device {
  pub readonly name: DeviceName,
  pub readonly saved: Frozen<Save>,  // It's shared with the offers that are on their way.
  pub readonly revision: Revision = 0,
  memory: Memory,
}
  // Whatever happens to a device, it keeps its best scores, its items and what it has counted. A
  // branch that was replaced never comes back, and one that's kept never changes.
  claim every method { keeps_progress(@saved, old @saved) }
  claim every method { save.stamps_agree(@saved, old @saved) }
  // The save only gains something under a new revision.
  claim @revision > 0 or keeps_progress(Save {}, @saved)
  claim every method { is_later(self, old self) }
  // A device only adds to its own share of a total.
  claim every _, counted in @memory.unsaved.totals {
    every other: DeviceName { other == @name or counted.share(other) == 0 }
  }
  // A session only knows of another device's write from the disk.
  claim every name: Text {
    every stamp: Stamp {
      if stamp.device != @name and @memory.unsaved.story(name).has_seen(stamp) {
        @saved.story(name).has_seen(stamp)
      }
    }
  }
  // A question only covers branches that have been on the disk.
  claim every name, question in @memory.questions {
    every stamp in question.shown { @saved.story(name).has_seen(stamp) }
  }

pub spec fn is_later(after: Device, before: Device) -> Bool {
  after.revision > before.revision
    or (after.revision == before.revision and keeps_progress(before.saved, after.saved))
}

pub fn Device.new(name: Str) -> Device {
  Device { name, saved: Frozen.of(Save {}), memory: Memory {} }
}

pub fn Device.has_unsaved(self) -> Bool { @memory.unsaved != Save {} }

// All that was added to a total on this device, whether or not it's saved yet.
pub fn Device.own_share(self, total: Total) -> Count {
  max(@saved.share(total, @name), @memory.unsaved.share(total, @name))
}

// The copy of a story that the next step is played on.
spec fn Device.session(self, name: Text) -> Story {
  @memory.unsaved.stories.get(name) else @saved.story(name)
}

// A session stays on the branch that it began on, whatever has reached the disk since.
fn Device.current_story(self, name: Text) -> Story {
  claim identical(result, @session(name))

  @memory.unsaved.stories.get(name) else @saved.story(name)
}

// The saved sum, and what this device has added since it saved.
spec fn Device.counted(self, total: Total) -> Int {
  @saved.sum(total) + max(@memory.unsaved.share(total, @name) - @saved.share(total, @name), 0)
}

spec fn Device.funds(self, wallet: Wallet) -> Int {
  wallet.opening
    + @counted(:earned(wallet.id))
    + wallet.payers.sum(payer => payer.due(@session(payer.story)))
    - @counted(:spent(wallet.id))
    - inventory.charges_with(@saved.inventory, @memory.unsaved.inventory, wallet.id)
}

// What the other devices are known to have added to a total, and all that this one has.
fn Device.known_sum(self, total: Total) -> i128 {
  @saved.sum(total) - @saved.share(total, @name) + @own_share(total)
}

// Counts the save, with whatever has synced in, and the unsaved play.
pub fn Device.balance(self, wallet: Wallet) -> i128 {
  claim result == @funds(wallet)

  payouts = wallet.payers.sum(payer => payer.payout(@current_story(payer.story)))
  earned = wallet.opening + @known_sum(:earned(wallet.id)) + payouts
  prices = @saved.inventory.charged_with(@memory.unsaved.inventory, wallet.id)
  earned - @known_sum(:spent(wallet.id)) - prices
}

pub fn Device.owns(self, item: Item) -> Bool {
  claim result == (@saved.inventory.items.has(item) or @memory.unsaved.inventory.items.has(item))

  @saved.inventory.has(item) or @memory.unsaved.inventory.has(item)
}

// Each story that's being played knows of all the writes that this device has saved.
pub spec fn Device.sessions_know_own_writes(self) -> Bool {
  every name: Text {
    every stamp: Stamp {
      if stamp.device == @name and @saved.story(name).has_seen(stamp) {
        @session(name).has_seen(stamp)
      }
    }
  }
}

// A branch that was played, and that the disk has never seen. The next save is sure to keep it.
spec fn Device.new_branch(self, name: Text, stamp: Stamp) -> Branch? {
  if @saved.story(name).has_seen(stamp) { return none }
  @memory.unsaved.story(name).branches.get(stamp)
}

// The unsaved play and the open questions are the same, and the disk can still take the steps.
pub spec fn keeps_session(after: Device, before: Device) -> Bool {
  identical(after.memory.unsaved, before.memory.unsaved)
    and identical(after.memory.questions, before.memory.questions)
    and every name: Text {
      every stamp: Stamp {
        after.new_branch(name, stamp) == before.new_branch(name, stamp)
      }
    }
}

// What's played is noted in its own field, and in no other.
spec fn is_played(after: Device, before: Device, play: Play) -> Bool {
  now = after.memory.unsaved
  was = before.memory.unsaved
  notes_score = every field: scores.Field {
    if play is :score(played, score) and played == field {
      scores.is_better_of(field.goal, now.scores.get(field), was.scores.get(field), score)
    } else {
      now.scores.get(field) == was.scores.get(field)
    }
  }

  notes_item = every item: Item {
    is_collected = (play is :collect(collected) | :buy(_, _, collected)) and collected == item
    now.inventory.has(item) == (is_collected or was.inventory.has(item))
  }

  notes_payment = every item: Item {
    if play is :buy(wallet, price, bought) and bought == item {
      now.payment(item) == Payment { wallet: wallet.id, price }
    } else {
      now.payment(item) == was.payment(item)
    }
  }

  notes_amount = every total: Total {
    after.own_share(total) == before.own_share(total) + play.adds_to(total)
  }

  notes_step = every name: Text {
    if play is :advance(played, opening, step) and played == name {
      rivals.is_advance(now.story(name), before.session(name), before.name, opening, step)
    } else {
      identical(now.stories.get(name), was.stories.get(name))
    }
  }

  identical(after.saved, before.saved)
    and identical(after.memory.questions, before.memory.questions)
    and notes_score
    and notes_item
    and notes_payment
    and notes_amount
    and notes_step
}

spec fn Device.overflows(self, total: Total, amount: Count) -> Bool {
  @own_share(total) + amount > Int.max_value()
}

// The first reason that applies.
spec fn Device.refusal(self, play: Play) -> Refusal? {
  match play {
    :buy(_, _, item) if @owns(item) => :already_owned
    :spend(wallet, amount) | :buy(wallet, amount, _) if amount > @funds(wallet) => :not_enough
    :spend(wallet, amount) if @overflows(:spent(wallet.id), amount) => :too_large
    :earn(id, amount) if @overflows(:earned(id), amount) => :too_large
    :add(name, amount) if @overflows(:field(name), amount) => :too_large
    :advance(name, _, _) if rivals.has_diverged(@session(name)) => :diverged
    else => none
  }
}

fn Device.add(edit self, total: Total, amount: Count) {
  share = @own_share(total).checked_add(amount) else fail Refusal.too_large
  @memory.unsaved.totals.get_or_insert(total, Tally()).raise(@name, share)
}

pub fn Device.play(edit self, play: Play) {
  claim if (old self).refusal(play) is some(reason) {
    fails Refusal(given) and given == reason
  } else {
    succeeds
  }

  claim if fails { identical(self, old self) }
  claim if succeeds { is_played(self, old self, play) }

  // The player pays just what was asked, and never goes into debt knowingly.
  claim if succeeds and (play is :spend(wallet, amount) | :buy(wallet, amount, _)) {
    @funds(wallet) == (old self).funds(wallet) - amount and @funds(wallet) >= 0
  }

  // A step never replaces a branch that arrived during its session.
  claim every name: Text {
    story.is_own_change(@session(name), (old self).session(name), @name)
  }

  // The disk won't take a step for one that was replaced.
  claim if (old self).sessions_know_own_writes() {
    @sessions_know_own_writes() and every name: Text {
      every stamp, branch in @session(name).branches {
        (old self).session(name).branches.has(stamp) or @new_branch(name, stamp) == branch
      }
    }
  }

  match play {
    :score(field, score) => @memory.unsaved.scores.record(field, score)
    :collect(item) => @memory.unsaved.inventory.collect(item)
    :add(name, amount) => @add(:field(name), amount)
    :advance(name, opening, step) => {
      var playing = @current_story(name)
      rivals.advance(edit playing, @name, opening, step) catch _ { fail Refusal.diverged }
      @memory.unsaved.stories[name] = playing
    }
    :earn(id, amount) => @add(:earned(id), amount)
    :spend(wallet, amount) => {
      if amount > @balance(wallet) { fail Refusal.not_enough }
      @add(:spent(wallet.id), amount)
    }
    :buy(wallet, price, item) => {
      if @owns(item) { fail Refusal.already_owned }
      if price > @balance(wallet) { fail Refusal.not_enough }
      @memory.unsaved.inventory.buy(item, Payment { wallet: wallet.id, price })
      prove inventory.charges_with(@saved.inventory, @memory.unsaved.inventory, wallet.id)
        == inventory.charges_with(@saved.inventory, (old @memory).unsaved.inventory, wallet.id)
          + price
    }
  }
}

spec fn is_saved(after: Device, before: Device) -> Bool {
  save.is_merge(after.saved, before.saved, before.memory.unsaved)
    and identical(after.memory, Memory { ..before.memory, unsaved: Save {} })
}

pub fn Device.save(edit self) {
  claim is_saved(self, old self)
  claim save.is_own_change(@saved, old @saved, @name)
  claim every total: Total {
    every device: DeviceName {
      @saved.share(total, device)
        == if device == @name {
          (old self).own_share(total)
        } else {
          (old @saved).share(total, device)
        }
    }
  }

  claim every name: Text {
    every stamp: Stamp {
      if (old self).new_branch(name, stamp) is some(branch) {
        @saved.story(name).branches.get(stamp) == branch
      }
    }
  }

  if @has_unsaved() { @revision += 1 }
  unsaved = replace(edit @memory.unsaved, Save {})
  @saved.edit_value(saved => saved.merge(unsaved))
}

spec fn has_crashed(after: Device, before: Device) -> Bool {
  identical(after.saved, before.saved) and identical(after.memory, Memory {})
}

// The device starts again at once.
pub fn Device.crash(edit self) {
  claim has_crashed(self, old self)

  @memory = Memory {}
}

// Only the story's own question has changed.
spec fn is_asked(after: Device, before: Device, name: Text) -> Bool {
  identical(after.saved, before.saved)
    and identical(after.memory.unsaved, before.memory.unsaved)
    and every other: Text {
      other == name
        or identical(after.memory.questions.get(other), before.memory.questions.get(other))
    }
}

// Returns the question to show the player, if the saved story has diverged.
pub fn Device.ask(edit self, name: Text) -> Question? {
  claim (result is not none) == rivals.has_diverged(@saved.story(name))
  claim is_asked(self, old self, name)

  // It's the saved story's question, and the one that a choice will answer.
  claim identical(result, rivals.ask(@saved.story(name)))
  claim identical(@memory.questions.get(name), result)

  question = rivals.ask(@saved.story(name))
  if question is some(asked) {
    @memory.questions[name] = asked
  } else {
    @memory.questions.swap_remove(name)
  }

  question
}

pub fn Device.last_question(self, name: Text) -> read Question? { @memory.questions.get(name) }

// The chosen branch is in `after`. Any other was there before, and wasn't shown.
spec fn is_answered(after: Story, before: Device, name: Text, asked: Question, at: Int) -> Bool {
  chosen = asked.rivals.get(at) else return false
  after.branches.values().has(chosen) and every stamp, branch in after.branches {
    was_there = before.saved.story(name).branches.get(stamp) == branch
      or before.memory.unsaved.story(name).branches.get(stamp) == branch
    branch == chosen or (was_there and not asked.shown.has(stamp))
  }
}

// Every other field is saved just as `save` would have it, and other questions stay open.
spec fn saves_the_rest(after: Device, before: Device, name: Text) -> Bool {
  keeps_progress(after.saved, before.memory.unsaved)
    and save.is_merge_but_for(name, after.saved, before.saved, before.memory.unsaved)
    and identical(after.memory.unsaved, Save {})
    and every other: Text {
      identical(
        after.memory.questions.get(other),
        if other == name { none } else { before.memory.questions.get(other) },
      )
    }
}

// A branch that wasn't shown stays, unless the player's own unsaved steps carried on from it. So do
// those steps, which no question has shown.
spec fn keeps_unshown(after: Story, before: Device, name: Text, asked: Question) -> Bool {
  (every stamp, branch in before.saved.story(name).branches {
    asked.shown.has(stamp)
      or before.memory.unsaved.story(name).has_replaced(stamp)
      or after.branches.get(stamp) == branch
  })
    and every stamp: Stamp {
      if before.new_branch(name, stamp) is some(branch) { after.branches.get(stamp) == branch }
    }
}

// Answers the question that was last shown for a story, and saves.
pub fn Device.choose(edit self, name: Text, at: Int) {
  claim match (old @memory).questions.get(name) {
    none => fails Refusal.not_asked
    some(asked) => if 0 <= at < asked.rivals.size {
      succeeds and is_answered(@saved.story(name), old self, name, asked, at)
    } else {
      fails Refusal.no_such_branch
    }
  }

  claim if fails { identical(self, old self) }
  claim save.is_own_change(@saved, old @saved, @name)
  claim if succeeds { saves_the_rest(self, old self, name) }
  claim if succeeds and (old @memory).questions.get(name) is some(asked) {
    keeps_unshown(@saved.story(name), old self, name, asked)
  }

  question = @memory.questions.get(name) else fail Refusal.not_asked
  if not (0 <= at < question.rivals.size) { fail Refusal.no_such_branch }

  // This has to come first, or the choice could take a stamp that an unsaved step already has.
  @save()
  var chosen = @saved.story(name)
  prove keeps_unshown(chosen, old self, name, question)
  prove every stamp in question.shown { (old self).new_branch(name, stamp) is none }
  rivals.choose(edit chosen, @name, question, at)
  prove keeps_unshown(chosen, old self, name, question)
  @saved.edit_value(saved => { saved.stories[name] = chosen })
  @revision += 1
  @memory.questions.swap_remove(name)
}

// What `act` does to the device's own share of each total, in memory and on the disk.
pub spec fn counts_act(after: Device, before: Device, act: Act) -> Bool {
  after.name == before.name and every total: Total {
    played = before.own_share(total)
    saved = before.saved.share(total, before.name)
    now_played = after.own_share(total)
    now_saved = after.saved.share(total, after.name)
    match act {
      :play(play) => now_played == played + play.adds_to(total) and now_saved == saved
      :ask(_) => now_played == played and now_saved == saved
      :save | :choose(_, _) => now_played == played and now_saved == played
      :crash => now_played == saved and now_saved == saved
    }
  }
}

spec fn Device.refuses(self, act: Act) -> Bool {
  match act {
    :play(play) => @refusal(play) is not none
    :choose(name, at) =>
      not (@memory.questions.get(name) is some(asked) and 0 <= at < asked.rivals.size)
    else => false
  }
}

// A World only plays through this, so it has to pass on what the methods above guarantee.
pub fn Device.act(edit self, act: Act) {
  claim fails == (old self).refuses(act)
  claim if succeeds {
    match act {
      :play(play) => is_played(self, old self, play)
      :save => is_saved(self, old self)
      :crash => has_crashed(self, old self)
      :ask(name) => is_asked(self, old self, name)
        and identical(@memory.questions.get(name), rivals.ask(@saved.story(name)))
      :choose(name, at) => (old @memory).questions.get(name) is some(asked)
        and is_answered(@saved.story(name), old self, name, asked, at)
        and keeps_unshown(@saved.story(name), old self, name, asked)
        and saves_the_rest(self, old self, name)
    }
  }

  claim if fails { identical(self, old self) }
  claim save.is_own_change(@saved, old @saved, @name)
  claim if (old self).sessions_know_own_writes() { @sessions_know_own_writes() }
  claim every peer: DeviceName { @confirmed_by(peer) <= (old self).confirmed_by(peer) }
  claim if succeeds { counts_act(self, old self, act) }

  match act {
    :play(play) => @play(play)
    :save => @save()
    :crash => @crash()
    :ask(name) => _ = @ask(name)
    :choose(name, at) => @choose(name, at)
  }
}

pub fn Device.confirmed_by(self, peer: DeviceName) -> Revision { @memory.confirmed.share(peer) }

pub fn Device.has_news_for(self, peer: DeviceName) -> Bool {
  peer != @name and @confirmed_by(peer) < @revision
}

// One is sent in every round that a peer is away, so it mustn't cost more as the save grows.
fn Device.offer(self) -> Message {
  claim never allocates

  :offer(@revision, @saved)
}

pub fn Device.offers(self, peers: [DeviceName]) -> List<Packet> {
  // Only what's saved may leave. After a crash, this device would count unsaved minutes and number
  // unsaved branches afresh, and its peers would take the new ones for those that they already had.
  claim every packet in result {
    packet.message is :offer(revision, offered)
      and identical(offered.value, @saved)
      and revision == @revision
      and packet.from == @name
  }

  claim every peer in peers {
    @has_news_for(peer) == any packet in result { packet.to == peer }
  }

  waiting = peers.filter(peer => @has_news_for(peer))
  waiting.map(peer => Packet { from: @name, to: peer, message: @offer() })
}

// Merges in another device's save, which came by the network or by cable. Copying it over this one
// would lose whatever was only saved here.
pub fn Device.take_in(edit self, other: Save) {
  claim save.is_merge(@saved, old @saved, other)
  claim identical(@memory, old @memory)
  claim if save.is_up_to_date(old @saved, other, @name) { keeps_session(self, old self) }

  before = @saved
  @saved.edit_value(saved => saved.merge(other))
  proof save.equal_saves_keep_progress(@saved, before)

  // What's new here is passed on, so progress reaches devices that are never online together.
  if @saved != before { @revision += 1 }
}

// Returns the reply, if there is one.
pub fn Device.receive(edit self, packet: Packet) -> Packet? {
  claim if packet.message is :offer(_, offered) {
    save.is_merge(@saved, old @saved, offered.value)
  } else {
    identical(@saved, old @saved)
  }

  // A sync disturbs neither the session nor a question that the player is thinking about.
  claim identical(@memory.unsaved, old @memory.unsaved)
  claim identical(@memory.questions, old @memory.questions)
  claim if packet.message is :offer(_, offered)
      and save.is_up_to_date(old @saved, offered.value, @name) {
    keeps_session(self, old self)
  }

  // It confirms each offer, and believes only the confirmations that it's sent.
  claim match packet.message {
    :offer(revision, _) => identical(@memory, old @memory)
      and identical(result, Packet { from: @name, to: packet.from, message: :confirm(revision) })
    :confirm(revision) => result is none and every peer: DeviceName {
      @confirmed_by(peer)
        == max((old self).confirmed_by(peer), if peer == packet.from { revision } else { 0 })
    }
  }

  match packet.message {
    :offer(revision, offered) => {
      @take_in(offered.value)
      Packet { from: @name, to: packet.from, message: :confirm(revision) }
    }
    :confirm(revision) => {
      @memory.confirmed.raise(packet.from, revision)
      none
    }
  }
}
