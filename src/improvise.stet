// Makes up the next line of a script, as a restless player with unreliable devices would.
import random
import ./choosing
import ./device { Device }
import ./game { Game, Plot }
import ./inventory { Item }
import ./world { World }

fn story_action(edit rng: random.Rng, device: Device, name: Text, plot: Plot) -> Text {
  if choosing.ask(device.saved.story(name)) is none {
    // One number for all the fields makes it plain to see that they stay together.
    number = rng.below(1000)
    settings = List.filled_by(plot.fields.size, at => {
      value = if plot.pays.has(at) { "{number}" } else { "{device.name}-{number}" }
      "{plot.fields.key_at(at)}={value}"
    })

    return "advance {name} {settings.join(" ")}"
  }

  // The answer comes in a later line, so other branches have time to arrive.
  question = device.last_question(name) else return "show"
  "choose {name} {1 + rng.below(question.rivals.size)}"
}

// There are few enough items that two devices often buy the same one. Half can be collected too.
fn item_to_buy(edit rng: random.Rng, game: Game, device: Device) -> Item? {
  collection = try rng.choice(game.fields.keys().filter(name => game.fields[name] is :collection))
  item = Item { collection, name: "item-{rng.below(60)}" }
  if device.owns(item) { none } else { item }
}

fn wallet_action(edit rng: random.Rng, game: Game, device: Device, name: Text) -> Text {
  wallet = game.wallets[name]
  amount = 1 + rng.below(100)
  if amount > device.balance(wallet) or rng.below(3) == 0 { return "earn {name} {amount}" }
  if rng.below(2) == 0 and item_to_buy(edit rng, game, device) is some(item) {
    return "buy {name} {amount} {item.collection} {item.name}"
  }

  "spend {name} {amount}"
}

fn play_action(edit rng: random.Rng, game: Game, device: Device) -> Text {
  name = rng.choice(game.fields.keys()) else return "save"
  match game.fields[name] {
    :best(_) => "score {name} {rng.below(1000)}"
    :collection => "collect {name} item-{rng.below(30)}"
    :total => "add {name} {1 + rng.below(60)}"
    :story(plot) => story_action(edit rng, device, name, plot)
    :wallet(_) => wallet_action(edit rng, game, device, name)
  }
}

pub fn next_line(edit rng: random.Rng, game: Game, world: World) -> Text {
  device = world.devices.value_at(rng.below(world.devices.size))
  action: Text = match rng.below(20) {
    0..=3 => return "wait {1 + rng.below(3)}"
    4 => "crash"
    5 | 6 => if world.offline.has(device.name) { "online" } else { "offline" }
    7..=10 => "save"
    else => play_action(edit rng, game, device)
  }

  "{device.name}: {action}"
}
