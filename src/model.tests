// Compares devices with a model that never merges anything. It keeps one diary of all that was ever
// saved, and notes which entries each device has heard of. The test itself is the network.
import random
import ./device { Device, Packet, Refusal }
import ./rivals
import ./save { Item }
import ./scores

type Route = List<List<Text>>

type Entry = score(Int) | badge(Text) | minutes(Int) | branch(Route, replaces: Set<Int>)

// The sets hold positions in the diary. `session` is what the device knew as it began on the story.
data Player {
  device: Device,
  heard: Set<Int> = Set(),
  unsaved: Set<Int> = Set(),
  session: Set<Int>? = none,
  route: Route = [],
  shown: (List<Route>, Set<Int>)? = none,
}

data Model {
  players: List<Player>,
  diary: List<Entry> = [],
  in_flight: List<(Packet, Set<Int>)> = [],
}

const names: List<Text> = ["console", "phone", "handheld"]
const points = scores.Field { name: "points", goal: :highest }
const lap = scores.Field { name: "lap", goal: :lowest }
const opening: List<Text> = ["0", "0"]

fn Model.live(self, heard: Set<Int>) -> Set<Int> {
  heard.filter(at => {
    @diary[at] is :branch(_, _)
      and not heard.any(other => @diary[other] is :branch(_, replaces) and replaces.has(at))
  })
}

// The routes that nobody has gone further along.
fn Model.leading(self, heard: Set<Int>) -> List<Route> {
  var routes = List<Route>()
  for at in @live(heard) {
    if @diary[at] is :branch(route, _) { routes.push(route) }
  }

  routes.filter(route => {
    not routes.any(other => other.size > route.size and other[..route.size] == route)
  })
}

fn endings(routes: [Route]) -> List<List<Text>> {
  routes.map(route => route[route.size - 1]).sorted()
}

fn Model.endings(self, heard: Set<Int>) -> List<List<Text>> {
  var different = endings(@leading(heard))
  different.dedup()
  different
}

fn offered_routes(device: Device) -> List<Route> {
  rivals.of(device.saved.story("war")).map(rival => rival.path.value)
}

fn Model.check(self, player: Player) {
  saved = player.device.saved
  entries = player.heard.map(at => @diary[at])
  played = entries.filter_map(entry => if entry is :score(score) { score } else { none })
  expect saved.scores.get(points) == played.max() and saved.scores.get(lap) == played.min()
  badges = entries.filter_map(entry => if entry is :badge(name) { name } else { none })
  expect saved.items == Set.of(badges.map(name => Item { collection: "badges", name }))
  expect saved.sum("minutes") == entries.sum(entry => if entry is :minutes(n) { n } else { 0 })

  routes = offered_routes(player.device)
  expect endings(routes) == @endings(player.heard)
  expect routes.all(route => @leading(player.heard).has(route))
}

fn Model.note(edit self, who: Int, entry: Entry) {
  @players[who].unsaved.add(@diary.size)
  @diary.push(entry)
}

fn Model.end_session(edit self, who: Int, is_saved: Bool) {
  edit player = @players[who]
  if is_saved { player.heard.add_all(player.unsaved) }
  player.unsaved.clear()
  player.session = none
}

fn Model.advance(edit self, who: Int, field: Int, value: Text) {
  play = device.Play.advance("war", opening, Map.of_pairs([(field, value)]))
  if @players[who].session is none {
    if @endings(@players[who].heard).size > 1 {
      expect @players[who].device.play(play) fails Refusal.diverged
      return
    }

    // Where several routes end alike, the model lets the device pick one. `check` has vetted it.
    @players[who].route = offered_routes(@players[who].device).first() else [opening]
    @players[who].session = @players[who].heard
  }

  edit player = @players[who]
  player.device.play(play)
  var scene = player.route[player.route.size - 1]
  if scene[field] == value { return }
  scene[field] = value
  player.route.push(scene)
  known = (player.session else panic("it has begun")).union(player.unsaved)
  @note(who, :branch(@players[who].route, @live(known)))
}

fn Model.ask(edit self, who: Int) {
  question = @players[who].device.ask("war")
  expect (question is not none) == (@endings(@players[who].heard).size > 1)
  live = @live(@players[who].heard)
  @players[who].shown = question.map(asked => (asked.rivals.map(rival => rival.path.value), live))
}

fn Model.choose(edit self, who: Int, pick: Int) {
  (routes, shown) = @players[who].shown.take() else {
    expect @players[who].device.choose("war", 0) fails Refusal.not_asked
    return
  }

  @players[who].device.choose("war", pick % routes.size)
  @note(who, :branch(routes[pick % routes.size], shown))
  @end_session(who, true)
}

// A packet is never removed, so it can arrive any number of times, at any later moment.
fn Model.deliver(edit self, at: Int) {
  (packet, heard) = copy @in_flight[at]
  edit player = @players[names.find(packet.to) else panic("it's for a known device")]
  player.heard.add_all(heard)
  if player.device.receive(packet) is some(reply) { @in_flight.push((reply, Set())) }
}

fn Model.offer(edit self, who: Int) {
  for packet in @players[who].device.offers(names) {
    @in_flight.push((packet, @players[who].heard))
  }
}

fn Model.act(edit self, edit rng: random.Rng) {
  who = rng.below(names.size)
  number = rng.below(100)
  match rng.below(20) {
    0 => {
      for field in [points, lap] { @players[who].device.play(:score(field, number - 50)) }
      @note(who, :score(number - 50))
    }
    1 => {
      @players[who].device.play(:collect(Item { collection: "badges", name: "{number % 9}" }))
      @note(who, :badge("{number % 9}"))
    }
    2 | 3 => {
      @players[who].device.play(:add("minutes", number % 4))
      @note(who, :minutes(number % 4))
    }
    4..=6 => @advance(who, number % 2, "{rng.below(3)}")  // So few values that branches often meet.
    7..=9 => {
      @players[who].device.save()
      @end_session(who, true)
    }
    10 => {
      @players[who].device.crash()
      @players[who].shown = none
      @end_session(who, false)
    }
    11 => @ask(who)
    12 | 13 => @choose(who, number)
    14 | 15 => @offer(who)
    16 => if not @in_flight.is_empty() { @deliver(rng.below(@in_flight.size)) }
    else => if not @in_flight.is_empty() { @deliver(max(@in_flight.size - 1 - number % 4, 0)) }
  }
}

test "devices that play at once hold exactly what they've heard of, and end up with it all" (
  seed: Int,
) {
  var rng = random.new(seed)
  var model = Model { players: names.map(name => Player { device: Device(name) }) }
  for _ in 0..200 {
    model.act(edit rng)
    for player in model.players { model.check(player) }
  }

  // One round that loses nothing is enough, whatever has been confirmed so far.
  var everything = Set<Int>()
  for player in model.players { everything.add_all(player.heard) }
  start = model.in_flight.size
  for who in 0..names.size { model.offer(who) }
  for at in start..model.in_flight.size { model.deliver(at) }
  for player in model.players {
    model.check(player)
    expect player.heard == everything
    expect player.device.saved == model.players[0].device.saved
  }
}
