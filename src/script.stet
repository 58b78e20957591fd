// Reads a script: the game's fields and devices, and then what happens to them. README.md lists
// the lines.
import ./act { Act, Play }
import ./basics { Count, DeviceName }
import ./game { Game, Kind, Plot }
import ./inventory { Item }
import ./network { Conditions, Percent }
import ./payer
import ./scene { Scene, Step, Value }
import ./scores { Goal }
import ./wallet { Wallet }

// What follows `DEVICE:` on a line.
pub type Action = act(Act) | go_offline | go_online | show | import_save(source: DeviceName)

pub type Event = on_device(DeviceName, Action) | network(Conditions) | wait(rounds: Count) | sync

pub data Line { number: Int, event: Event }

pub type Script {
  pub readonly game: Game = Map(),
  pub readonly devices: List<DeviceName> = [],
  pub readonly lines: List<Line> = [],
  conditions: Conditions = Conditions {},  // As the latest `network` line left them.
}

// `line` is none if the script as a whole is at fault.
pub data Invalid { line: Int?, message: Text }

data Mistake { message: Text }

fn mistake(message: Str) -> Mistake { Mistake { message } }

fn parse_int(word: Str, least: Int) -> Int {
  if word.to_int() is some(number) and number >= least { return number }
  fail mistake("expected a whole number from {least} to {Int.max_value()}, but found '{word}'")
}

// Reads words such as `ally=crown`.
fn parse_settings(words: [Str]) -> Map<Text, Value> {
  var settings = Map<Text, Value>()
  for word in words {
    (name, rest) = word.cut('=')
    value = rest else ""
    if name == "" or value == "" { fail mistake("expected NAME=VALUE, but found '{word}'") }
    if settings.has(name) { fail mistake("'{name}' is given twice") }
    settings[name] = value
  }

  settings
}

fn Script.check_not_begun(self, declared: Str) {
  if not @lines.is_empty() {
    fail mistake("{declared} have to be declared before anything happens")
  }
}

fn Script.declare(edit self, name: Str, kind: Kind) {
  @check_not_begun("fields")
  if @game.has(name) { fail mistake("the field '{name}' is already declared") }
  @game[name] = kind
}

fn Script.add_device(edit self, name: Str) {
  @check_not_begun("devices")
  if @devices.has(name) { fail mistake("the device '{name}' is already declared") }
  @devices.push(name)
}

fn Script.check_device(self, name: Str) {
  if not @devices.has(name) { fail mistake("no device is called '{name}'") }
}

fn Script.kind(self, name: Str) -> read Kind {
  @game.get(name) else fail mistake("no field is called '{name}'")
}

fn Script.plot(self, name: Str) -> read Plot {
  :story(plot) = @kind(name) else fail mistake("'{name}' isn't a story")
  plot
}

fn Script.item(self, collection: Str, name: Str) -> Item {
  if @kind(collection) is not :collection { fail mistake("'{collection}' isn't a collection") }
  Item { collection, name }
}

fn Script.wallet(self, name: Str) -> Wallet {
  :wallet(wallet) = @kind(name) else fail mistake("'{name}' isn't a wallet")
  wallet
}

fn position_in(plot: Plot, story: Str, field: Str) -> Int {
  plot.fields.position(field) else fail mistake("the story '{story}' has no field '{field}'")
}

fn check_coins(field: Str, value: Str) {
  if payer.coins_in(value) is none {
    fail mistake(
      "'{field}' pays a wallet, so it takes a number from 0 to {Int.max_value()} "
        + "in plain digits with no leading zero, and not '{value}'"
    )
  }
}

fn Script.declare_pays(edit self, story: Str, field: Str, wallet_name: Str) {
  @check_not_begun("paying fields")
  var plot = copy @plot(story)
  at = position_in(plot, story, field)
  var wallet = @wallet(wallet_name)
  if plot.paying.has(at) {
    fail mistake("the field '{field}' of '{story}' already pays a wallet")
  }

  check_coins(field, plot.opening.values()[at])

  plot.paying.add(at)
  wallet.add_paying_field(story, plot.opening, at)
  @game[story] = :story(plot)
  @game[wallet_name] = :wallet(wallet)
}

fn Script.parse_advance(self, name: Str, words: [Str]) -> Play {
  plot = @plot(name)
  var step: Step = Map()
  for field, value in parse_settings(words) {
    at = position_in(plot, name, field)
    if plot.paying.has(at) { check_coins(field, value) }
    step[at] = value
  }

  :advance(name, plot.opening, step)
}

// It's tried last, so its mistake lists every action.
fn Script.parse_play(self, words: [Str]) -> Play {
  match words {
    ["score", name, score] => {
      :best(goal) = @kind(name) else fail mistake("'{name}' isn't a best score")
      :score(scores.Field { name, goal }, parse_int(score, Int.min_value()))
    }
    ["collect", collection, name] => :collect(@item(collection, name))
    ["add", name, amount] => {
      if @kind(name) is not :total { fail mistake("'{name}' isn't a total") }
      :add(name, parse_int(amount, 0))
    }
    ["advance", name, _, ..] => @parse_advance(name, words[2..])
    ["earn", name, amount] => :earn(@wallet(name).id, parse_int(amount, 1))
    ["spend", name, amount] => :spend(@wallet(name), parse_int(amount, 1))
    ["buy", name, price, collection, item] =>
      :buy(@wallet(name), parse_int(price, 1), @item(collection, item))
    else => fail mistake(
      "expected score FIELD N, collect FIELD ITEM, add FIELD N, advance STORY NAME=VALUE..., "
        + "earn WALLET N, spend WALLET N, buy WALLET N COLLECTION ITEM, "
        + "choose STORY N, import DEVICE, save, crash, offline, online or show"
    )
  }
}

fn Script.parse_action(self, actor: Str, words: [Str]) -> Action {
  match words {
    ["choose", name, number] => {
      _ = @plot(name)
      :act(:choose(name, parse_int(number, 1) - 1))
    }
    ["import", source] => {
      @check_device(source)
      if source == actor { fail mistake("'{actor}' can't import from itself") }
      :import_save(source)
    }
    ["save"] => :act(:save)
    ["crash"] => :act(:crash)
    ["offline"] => :go_offline
    ["online"] => :go_online
    ["show"] => :show
    else => :act(:play(@parse_play(words)))
  }
}

fn Script.change_conditions(edit self, words: [Str]) {
  for name, value in parse_settings(words) {
    some(number) = value.to_int() else fail mistake("'{value}' isn't a percentage from 0 to 99")
    percent = Percent.of(number) else fail mistake("'{value}' isn't a percentage from 0 to 99")
    match name {
      "loss" => @conditions.loss = percent
      "delay" => @conditions.delay = percent
      "repeat" => @conditions.repeat = percent
      else => fail mistake("expected loss, delay or repeat, but found '{name}'")
    }
  }
}

// Returns none for a declaration.
fn Script.parse_line(edit self, words: [Str]) -> Event? {
  match words {
    [] => {}
    ["best", name, word] => {
      goal =
        Goal.from_name(word) else fail mistake("expected highest or lowest, but found '{word}'")
      @declare(name, :best(goal))
    }
    ["collection", name] => @declare(name, :collection)
    ["total", name] => @declare(name, :total)
    ["story", name, _, ..] => {
      settings = parse_settings(words[2..])
      plot = Plot { fields: Set.of(settings.keys()), opening: Scene(settings.values()) }
      @declare(name, :story(plot))
    }
    ["wallet", name, opening] =>
      @declare(name, :wallet(Wallet { id: @game.size, opening: parse_int(opening, 0) }))
    ["pays", story, field, wallet] => @declare_pays(story, field, wallet)
    ["device", name] => @add_device(name)
    ["network", _, ..] => {
      @change_conditions(words[1..])
      return :network(@conditions)
    }
    ["wait", rounds] => return :wait(parse_int(rounds, 0))
    ["sync"] => return :sync
    [first, ..] => {
      name = first.strip_suffix(":") else fail mistake(
        "expected best NAME highest|lowest, collection NAME, total NAME, story NAME NAME=VALUE..., "
          + "wallet NAME OPENING, pays STORY FIELD WALLET, "
          + "device NAME, network NAME=PERCENT..., wait N, sync or DEVICE: ACTION"
      )
      @check_device(name)
      return :on_device(name, @parse_action(name, words[1..]))
    }
  }

  none
}

// Leaves out any comment. The words end up on a terminal, so they can't hold control characters.
fn words_of(line: Str) -> List<Str> {
  var words = List<Str>()
  for word in line.words() {
    if word.starts_with("#") { break }
    if word.chars.any(c => c.is_unsafe_to_print()) { fail mistake("it has a control character") }
    words.push(word)
  }

  words
}

// Reads a line that the program made up itself.
pub fn Script.event_of(edit self, line: Str) -> Event {
  event = @parse_line(words_of(line)) catch e { panic("{line}: {e.message}") }
  event else panic("it isn't an event")
}

pub fn parse(text: Str) -> Script {
  var script = Script {}

  // `lines` doesn't end one at a lone carriage return.
  with_line_feeds = text.trim_prefix("\u{feff}").replace("\r\n", "\n").replace("\r", "\n")
  for at, line in with_line_feeds.lines() {
    parsed = script.parse_line(words_of(line)) catch e {
      fail Invalid { line: at + 1, message: e.message }
    }

    if parsed is some(event) { script.lines.push(Line { number: at + 1, event }) }
  }

  if script.devices.is_empty() {
    fail Invalid { line: none, message: "no device is declared" }
  }

  script
}
