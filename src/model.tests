// Compares devices with a model that never merges anything. It keeps one diary of all that was ever
// saved, and notes which entries each device has heard of. The test itself is the network.
import random
import ./act { Play, Refusal }
import ./device { Device }
import ./inventory { Item, WalletId }
import ./packet { Packet }
import ./rivals
import ./scene { Scene, Value }
import ./scores
import ./story { Branch }
import ./wallet { Wallet }

type Route = List<List<Text>>

// `passed` has each scene that it remembers playing on from, with the count of steps to there. Only
// the route's last scene has a say in what's asked.
data Trail { route: Route, steps: Int, passed: Set<(List<Text>, Int)> }

type Entry =
  | score(field: Text, Int)
  | item(Item)
  | amount(total: Text, Int)
  | branch(story: Text, Trail, replaces: Set<Int>)
  | earning(WalletId, Int)
  | spending(WalletId, Int)
  | purchase(Item, WalletId, price: Int)

// `known` is what the device had heard of as it began on the story.
data Session { known: Set<Int>, trail: Trail }

// The sets hold positions in the diary, and the maps are by story.
data Player {
  device: Device,
  heard: Set<Int> = Set(),
  unsaved: Set<Int> = Set(),
  sessions: Map<Text, Session> = Map(),
  shown: Map<Text, (List<Trail>, Set<Int>)> = Map(),
}

data Model {
  players: List<Player>,
  diary: List<Entry> = [],
  in_flight: List<(Packet, Set<Int>)> = [],
}

const names: List<Text> = ["console", "phone", "handheld"]
const opening: List<Value> = ["0", "0"]

// There are two fields of each kind, so that it shows if one disturbs the other.
const fields: List<Text> = ["main", "side"]

const opening_coins = 6

// For each wallet, the story and the position of each field that pays it.
const paying: List<List<(Text, Int)>> = [[("main", 0), ("side", 0), ("main", 1)], [("side", 1)]]

fn declared_wallet(id: WalletId) -> Wallet {
  var wallet = Wallet { id, opening: opening_coins }
  for (story, field) in paying[id] { wallet.add_paying_field(story, Scene(opening), field) }
  wallet
}

fn Model.live(self, story: Text, heard: Set<Int>) -> Set<Int> {
  var written = Set<Int>(), replaced = Set<Int>()
  for at in heard {
    if @diary[at] is :branch(name, _, replaces) and name == story {
      written.add(at)
      replaced.add_all(replaces)
    }
  }

  written.difference(replaced)
}

fn Model.trails(self, story: Text, heard: Set<Int>) -> List<Trail> {
  @live(story, heard).filter_map(at => {
    if @diary[at] is :branch(_, trail, _) { trail } else { none }
  })
}

fn Trail.is_behind(self, other: Trail) -> Bool {
  other.passed.any(((scene, steps)) => @route.last() == scene and steps >= @steps)
}

fn leaders(trails: [Trail]) -> List<Trail> {
  trails.filter(trail => not trails.any(other => trail.is_behind(other)))
}

// The routes of the branches that are behind no other.
fn Model.leading(self, story: Text, heard: Set<Int>) -> List<Route> {
  leaders(@trails(story, heard)).map(trail => trail.route)
}

fn joined(route: Route, trails: [Trail]) -> Trail {
  var passed = Set<(List<Text>, Int)>()
  for trail in trails { passed.add_all(trail.passed) }
  met = trails.filter(trail => trail.route.last() == route.last())
  Trail { route, steps: met.map(trail => trail.steps).max() else 0, passed }
}

// Choosing a route keeps the others that end alike, and all that's behind them.
fn chosen(route: Route, trails: [Trail]) -> Trail {
  alike = leaders(trails).filter(leader => leader.route.last() == route.last())
  behind = trails.filter(trail => alike.any(leader => trail.is_behind(leader)))
  joined(route, alike + behind)
}

fn endings(routes: [Route]) -> List<List<Text>> {
  routes.map(route => route[route.size - 1]).sorted()
}

fn Model.endings(self, story: Text, heard: Set<Int>) -> List<List<Text>> {
  var different = endings(@leading(story, heard))
  different.dedup()
  different
}

fn route_of(branch: Branch) -> Route {
  branch.path.map(scene => scene.values().map(value => "{value}"))
}

fn offered_routes(device: Device, story: Text) -> List<Route> {
  rivals.of(device.saved.story(story)).map(route_of)
}

fn Model.items(self, known: Set<Int>) -> Set<Item> {
  Set.of(known.filter_map(at => {
    if @diary[at] is :item(item) | :purchase(item, _, _) { item } else { none }
  }))
}

fn pay_at(id: WalletId, story: Text, scene: List<Text>) -> Int {
  paying[id].filter(field => field.0 == story).sum(field => Int(scene[field.1][0] - '0'))
}

fn Model.earned(self, id: WalletId, known: Set<Int>, sessions: Map<Text, Session>) -> Int {
  var sum = opening_coins
  for at in known {
    if @diary[at] is :earning(wallet, amount) and wallet == id { sum += amount }
  }

  for story in fields {
    scenes = if sessions.get(story) is some(session) {
      endings([session.trail.route])
    } else {
      @endings(story, known)
    }

    sum += (scenes.map(scene => pay_at(id, story, scene)).min() else pay_at(id, story, opening))
  }

  sum
}

fn Model.spent(self, id: WalletId, known: Set<Int>) -> Int {
  var sum = 0, bought = Map<Item, List<(WalletId, Int)>>()
  for at in known {
    if @diary[at] is :spending(wallet, amount) and wallet == id { sum += amount }
    if @diary[at] is :purchase(item, wallet, price) {
      bought.get_or_insert(item, []).push((wallet, price))
    }
  }

  for _, payments in bought {
    if payments.min() is some((wallet, price)) and wallet == id { sum += price }
  }

  sum
}

fn Model.balance(self, id: WalletId, player: Player) -> Int {
  known = player.heard.union(player.unsaved)
  @earned(id, known, player.sessions) - @spent(id, known)
}

fn Model.check(self, player: Player) {
  saved = player.device.saved
  expect saved.inventory.items == @items(player.heard)
  for id in 0..paying.size {
    statement = declared_wallet(id).statement(saved)
    expect statement.earned == @earned(id, player.heard, Map())
    expect statement.spent == @spent(id, player.heard)
  }

  for name in fields {
    var played = List<Int>(), sum = 0
    for at in player.heard {
      if @diary[at] is :score(field, score) and field == name { played.push(score) }
      if @diary[at] is :amount(total, amount) and total == name { sum += amount }
    }

    expect saved.scores.get(scores.Field { name, goal: :highest }) == played.max()
    expect saved.scores.get(scores.Field { name, goal: :lowest }) == played.min()
    expect saved.sum(:field(name)) == sum

    routes = offered_routes(player.device, name)
    expect endings(routes) == @endings(name, player.heard)
    expect routes.all(route => @leading(name, player.heard).has(route))
  }
}

fn Model.note(edit self, who: Int, entry: Entry) {
  @players[who].unsaved.add(@diary.size)
  @diary.push(entry)
}

fn Model.end_session(edit self, who: Int, is_saved: Bool) {
  edit player = @players[who]
  if is_saved { player.heard.add_all(player.unsaved) }
  player.unsaved.clear()
  player.sessions.clear()
}

fn Model.advance(edit self, who: Int, story: Text, field: Int, value: Text) {
  play = Play.advance(story, Scene(opening), Map.of_pairs([(field, value)]))
  if not @players[who].sessions.has(story) {
    if @endings(story, @players[who].heard).size > 1 {
      expect @players[who].device.play(play) fails Refusal.diverged
      return
    }

    // Where several routes end alike, the model lets the device pick one. `check` has vetted it.
    route = offered_routes(@players[who].device, story).first() else [opening]
    known = copy @players[who].heard
    @players[who].sessions[story] = Session { known, trail: joined(route, @trails(story, known)) }
  }

  edit player = @players[who]
  player.device.play(play)
  edit session = player.sessions[story]
  edit trail = session.trail
  var scene = trail.route[trail.route.size - 1]
  if scene[field] == value { return }
  trail.passed.add((scene, trail.steps))
  trail.steps += 1
  scene[field] = value
  trail.route.push(scene)
  played = copy trail
  known = session.known.union(player.unsaved)
  @note(who, :branch(story, played, @live(story, known)))
}

fn Model.ask(edit self, who: Int, story: Text) {
  @players[who].device.ask(story)
  question = @players[who].device.last_question(story)
  expect (question is not none) == (@endings(story, @players[who].heard).size > 1)
  live = @live(story, @players[who].heard)
  if question is some(asked) {
    routes = asked.rivals.map(route_of)
    expect routes == offered_routes(@players[who].device, story)
    trails = @trails(story, @players[who].heard)
    @players[who].shown[story] = (routes.map(route => chosen(route, trails)), live)
  } else {
    @players[who].shown.swap_remove(story)
  }
}

fn Model.choose(edit self, who: Int, story: Text, pick: Int) {
  (listed, shown) = @players[who].shown.swap_remove(story) else {
    expect @players[who].device.choose(story, 0) fails Refusal.not_asked
    return
  }

  @players[who].device.choose(story, pick % listed.size)
  @note(who, :branch(story, listed[pick % listed.size], shown))
  @end_session(who, true)
}

// It buys the item, or just spends if there's none.
fn Model.pay(edit self, who: Int, id: WalletId, amount: Int, item: Item?) {
  wallet = declared_wallet(id)
  balance = @balance(id, @players[who])
  owned = @items(@players[who].heard.union(@players[who].unsaved))
  expect @players[who].device.balance(wallet) == balance

  (play, entry) = match item {
    some(bought) => (Play.buy(wallet, amount, bought), Entry.purchase(bought, id, amount))
    none => (Play.spend(wallet, amount), Entry.spending(id, amount))
  }

  if item is some(bought) and owned.has(bought) {
    expect @players[who].device.play(play) fails Refusal.already_owned
  } else if amount > balance {
    expect @players[who].device.play(play) fails Refusal.not_enough
  } else {
    @players[who].device.play(play)
    @note(who, entry)
    expect @players[who].device.balance(wallet) == balance - amount
  }
}

// A packet is never removed, so it can arrive any number of times, at any later moment.
fn Model.deliver(edit self, at: Int) {
  (packet, heard) = copy @in_flight[at]
  edit player = @players[names.find(packet.to) else panic("it's for a known device")]
  player.heard.add_all(heard)
  if player.device.receive(packet) is some(reply) { @in_flight.push((reply, Set())) }
}

fn Model.offer(edit self, who: Int) {
  for packet in @players[who].device.offers(names) {
    @in_flight.push((packet, @players[who].heard))
  }
}

// It makes a copy, unless the device has heard of something that the source hasn't.
fn Model.import_save(edit self, who: Int, from: Int) {
  source = copy @players[from]
  edit player = @players[who]
  player.device.take_in(source.device.saved)
  player.heard.add_all(source.heard)
  if player.heard == source.heard { expect player.device.saved == source.device.saved }
}

fn Model.act(edit self, edit rng: random.Rng) {
  who = rng.below(names.size)
  number = rng.below(100)
  name = fields[rng.below(fields.size)]
  id = rng.below(paying.size)
  match rng.below(26) {
    0 => {
      for goal in scores.Goal.all {
        @players[who].device.play(:score(scores.Field { name, goal }, number - 50))
      }

      @note(who, :score(name, number - 50))
    }
    1 => {
      item = Item { collection: name, name: "{number % 9}" }
      @players[who].device.play(:collect(item))
      @note(who, :item(item))
    }
    2 | 3 => {
      @players[who].device.play(:add(name, number % 4))
      @note(who, :amount(name, number % 4))
    }
    // There are so few values that branches often meet.
    4..=6 => @advance(who, name, number % 2, "{rng.below(3)}")
    7..=9 => {
      @players[who].device.save()
      @end_session(who, true)
    }
    10 => {
      @players[who].device.crash()
      @players[who].shown.clear()
      @end_session(who, false)
    }
    11 => @ask(who, name)
    12 | 13 => @choose(who, name, number)
    14 | 15 => @offer(who)
    16 => if not @in_flight.is_empty() { @deliver(rng.below(@in_flight.size)) }
    17 | 18 => {
      @players[who].device.play(:earn(id, 1 + number % 6))
      @note(who, :earning(id, 1 + number % 6))
    }
    19 => @pay(who, id, 1 + number % 6, none)
    20 | 21 => @pay(who, id, 1 + number % 6, Item { collection: name, name: "{rng.below(9)}" })
    22 => @import_save(who, (who + 1 + number % 2) % names.size)
    else => if not @in_flight.is_empty() { @deliver(max(@in_flight.size - 1 - number % 4, 0)) }
  }
}

test "devices that play at once hold exactly what they've heard of, and end up with it all" (
  seed: Int,
) {
  var rng = random.new(seed)
  var model = Model { players: names.map(name => Player { device: Device(name) }) }
  for _ in 0..250 * fields.size {
    model.act(edit rng)
    for player in model.players { model.check(player) }
  }

  // One round that loses nothing is enough, whatever has been confirmed so far.
  var everything = Set<Int>()
  for player in model.players { everything.add_all(player.heard) }
  start = model.in_flight.size
  for who in 0..names.size { model.offer(who) }
  for at in start..model.in_flight.size { model.deliver(at) }
  for player in model.players {
    model.check(player)
    expect player.heard == everything
    expect player.device.saved == model.players[0].device.saved
  }
}
