// Reads a script: the game's fields and devices, and then what happens to them. README.md lists
// the lines.
part script/declarations

import ./act { Act, Play }
import ./basics { Count, DeviceName }
import ./game { Fields, Game, Kind, Plot }
import ./inventory { Item }
import ./network { Conditions, Percent }
import ./payer
import ./scene { Step, Value }
import ./scores { Goal }
import ./wallet { Wallet }

// What follows `DEVICE:` on a line.
pub type Action = act(Act) | go_offline | go_online | show | import_save(source: DeviceName)

pub type Event = on_device(DeviceName, Action) | network(Conditions) | wait(rounds: Count) | sync

pub data Line { number: Int, event: Event }

pub type Script {
  pub readonly game: Game,
  pub readonly devices: List<DeviceName>,
  pub readonly lines: List<Line> = [],
  conditions: Conditions = Conditions {},  // As the latest `network` line left them.
}

// `line` is none if the script as a whole is at fault.
pub data Invalid { line: Int?, message: Text }

data Mistake { message: Text }

fn mistake(message: Str) -> Mistake { Mistake { message } }

fn Mistake.on_line(self, number: Int) -> Invalid { Invalid { line: number, message: @message } }

fn parse_int(word: Str, least: Int) -> Int {
  if word.to_int() is some(number) and number >= least { return number }
  fail mistake("expected a whole number from {least} to {Int.max_value()}, but found '{word}'")
}

// Reads words such as `ally=crown`.
fn parse_settings(words: [Str]) -> Map<Text, Value> {
  var settings = Map<Text, Value>()
  for word in words {
    (name, rest) = word.cut('=')
    value = rest else ""
    if name == "" or value == "" { fail mistake("expected NAME=VALUE, but found '{word}'") }
    if settings.has(name) { fail mistake("'{name}' is given twice") }
    settings[name] = value
  }

  settings
}

fn kind_of(fields: Fields, name: Str) -> edit Kind fails Mistake {
  fields.get(name) else fail mistake("no field is called '{name}'")
}

fn plot_of(fields: Fields, name: Str) -> edit Plot fails Mistake {
  :story(plot) = edit kind_of(edit fields, name) else fail mistake("'{name}' isn't a story")
  plot
}

fn check_wallet(fields: Fields, name: Str) {
  if kind_of(fields, name) is not :wallet(_) { fail mistake("'{name}' isn't a wallet") }
}

fn position_in(plot: Plot, story: Str, field: Str) -> Int {
  plot.fields.position(field) else fail mistake("the story '{story}' has no field '{field}'")
}

fn check_coins(field: Str, value: Str) {
  if payer.coins_in(value) is none {
    fail mistake(
      "'{field}' pays a wallet, so it takes a number from 0 to {Int.max_value()} "
        + "in plain digits with no leading zero, and not '{value}'"
    )
  }
}

fn Script.check_device(self, name: Str) {
  if not @devices.has(name) { fail mistake("no device is called '{name}'") }
}

fn Script.item(self, collection: Str, name: Str) -> Item {
  if kind_of(@game.fields, collection) is not :collection {
    fail mistake("'{collection}' isn't a collection")
  }

  Item { collection, name }
}

fn Script.wallet(self, name: Str) -> read Wallet {
  check_wallet(@game.fields, name)
  @game.wallets[name]
}

fn Script.parse_advance(self, name: Str, words: [Str]) -> Play {
  plot = plot_of(@game.fields, name)
  var step: Step = Map()
  for field, value in parse_settings(words) {
    at = position_in(plot, name, field)
    if plot.pays.has(at) { check_coins(field, value) }
    step[at] = value
  }

  :advance(name, plot.opening, step)
}

// It's tried last, so its mistake lists every action.
fn Script.parse_play(self, words: [Str]) -> Play {
  match words {
    ["score", name, score] => {
      :best(goal) = kind_of(@game.fields, name) else fail mistake("'{name}' isn't a best score")
      :score(scores.Field { name, goal }, parse_int(score, Int.min_value()))
    }
    ["collect", collection, name] => :collect(@item(collection, name))
    ["add", name, amount] => {
      if kind_of(@game.fields, name) is not :total { fail mistake("'{name}' isn't a total") }
      :add(name, parse_int(amount, 0))
    }
    ["advance", name, _, ..] => @parse_advance(name, words[2..])
    ["earn", name, amount] => :earn(@wallet(name).id, parse_int(amount, 1))
    ["spend", name, amount] => :spend(@wallet(name), parse_int(amount, 1))
    ["buy", name, price, collection, item] =>
      :buy(@wallet(name), parse_int(price, 1), @item(collection, item))
    else => fail mistake(
      "expected score FIELD N, collect FIELD ITEM, add FIELD N, advance STORY NAME=VALUE..., "
        + "earn WALLET N, spend WALLET N, buy WALLET N COLLECTION ITEM, "
        + "choose STORY N, import DEVICE, save, crash, offline, online or show"
    )
  }
}

fn Script.parse_action(self, actor: Str, words: [Str]) -> Action {
  match words {
    ["choose", name, number] => {
      _ = plot_of(@game.fields, name)
      :act(:choose(name, parse_int(number, 1) - 1))
    }
    ["import", source] => {
      @check_device(source)
      if source == actor { fail mistake("'{actor}' can't import from itself") }
      :import_save(source)
    }
    ["save"] => :act(:save)
    ["crash"] => :act(:crash)
    ["offline"] => :go_offline
    ["online"] => :go_online
    ["show"] => :show
    else => :act(:play(@parse_play(words)))
  }
}

fn Script.change_conditions(edit self, words: [Str]) {
  for name, value in parse_settings(words) {
    some(number) = value.to_int() else fail mistake("'{value}' isn't a percentage from 0 to 99")
    percent = Percent.of(number) else fail mistake("'{value}' isn't a percentage from 0 to 99")
    match name {
      "loss" => @conditions.loss = percent
      "delay" => @conditions.delay = percent
      "repeat" => @conditions.repeat = percent
      else => fail mistake("expected loss, delay or repeat, but found '{name}'")
    }
  }
}

// Returns none for a line with no words.
fn Script.parse_event(edit self, words: [Str]) -> Event? {
  if parse_declaration(words) is some(late) {
    fail mistake("{plural_of(late)} have to be declared before anything happens")
  }

  match words {
    [] => none
    ["network", _, ..] => {
      @change_conditions(words[1..])
      :network(@conditions)
    }
    ["wait", rounds] => :wait(parse_int(rounds, 0))
    ["sync"] => :sync
    [first, ..] => {
      name = first.strip_suffix(":") else fail mistake(
        "expected best NAME highest|lowest, collection NAME, total NAME, story NAME NAME=VALUE..., "
          + "wallet NAME OPENING, pays STORY FIELD WALLET, "
          + "device NAME, network NAME=PERCENT..., wait N, sync or DEVICE: ACTION"
      )
      @check_device(name)
      :on_device(name, @parse_action(name, words[1..]))
    }
  }
}

// Leaves out any comment. The words end up on a terminal, so they can't hold control characters.
fn words_of(line: Str) -> List<Str> {
  var words = List<Str>()
  for word in line.words() {
    if word.starts_with("#") { break }
    if word.chars.any(c => c.is_unsafe_to_print()) { fail mistake("it has a control character") }
    words.push(word)
  }

  words
}

// Reads a line that the program made up itself.
pub fn Script.event_of(edit self, line: Str) -> Event {
  event = @parse_event(words_of(line)) catch e { panic("{line}: {e.message}") }
  event else panic("it isn't an event")
}

pub fn parse(text: Str) -> Script {
  // `lines` doesn't end one at a lone carriage return.
  with_line_feeds = text.trim_prefix("\u{feff}").replace("\r\n", "\n").replace("\r", "\n")
  lines = with_line_feeds.lines()
  (declared, first_event) = read_declarations(lines)
  var script = Script { game: Game(declared.fields), devices: declared.devices }
  for at in first_event..lines.size {
    parsed = script.parse_event(words_of(lines[at])) catch e { fail e.on_line(at + 1) }
    if parsed is some(event) { script.lines.push(Line { number: at + 1, event }) }
  }

  if script.devices.is_empty() {
    fail Invalid { line: none, message: "no device is declared" }
  }

  script
}
