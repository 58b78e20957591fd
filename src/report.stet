// Words a save for the player. Devices that hold the same save print the same text.
import ./game { Game, Kind, Plot }
import ./rivals
import ./save { Save }
import ./scene { Scene }
import ./scores
import ./story { Branch }
import ./wallet { Wallet }

fn scene_text(plot: Plot, scene: Scene) -> Text {
  values = scene.values()
  List.filled_by(values.size, at => "{plot.fields.key_at(at)}={values[at]}").join(" ")
}

// One line for each branch, with the number that chooses it.
fn choices(plot: Plot, branches: [Branch]) -> Text {
  List
    .filled_by(branches.size, at => {
      branch = branches[at]
      "    {at + 1}) {scene_text(plot, branch.scene())} (played on {branch.played_on})"
    })
    .join("\n")
}

fn total_text(save: Save, name: Text) -> Text {
  counted = save.totals.get(:field(name)) else return "0"
  if counted.shares.is_empty() { return "0" }
  shares = counted.shares.keys().sorted().map(device => "{device} {counted.share(device)}")
  "{save.sum(:field(name))} ({shares.join(", ")})"
}

fn wallet_text(save: Save, wallet: Wallet) -> Text {
  statement = wallet.statement(save)
  "{statement.balance()} (earned {statement.earned}, spent {statement.spent})"
}

fn field_text(game: Game, save: Save, name: Text, kind: Kind) -> Text {
  match kind {
    :best(goal) => save.scores.get(scores.Field { name, goal }).map(best => "{best}") else "-"
    :collection => {
      items = save.inventory.items.keys().filter(item => item.collection == name)
      names = items.map(item => item.name)
      if names.is_empty() { "-" } else { names.sorted().join(", ") }
    }
    :total => total_text(save, name)
    :story(plot) => match rivals.of(save.story(name)) {
      [] => scene_text(plot, plot.opening)
      [only] => scene_text(plot, only.scene())
      several => "has diverged:\n{choices(plot, several)}"
    }
    :wallet(_) => wallet_text(save, game.wallets[name])
  }
}

pub fn of(game: Game, save: Save, title: Str) -> Text {
  width = game.fields.map((name, _) => name.char_count()).max() else 0
  var text = "{title}:"
  for name, kind in game.fields {
    text.add("\n  {name.pad_end(width)}  {field_text(game, save, name, kind)}")
  }

  text
}
