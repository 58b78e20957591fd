// The fields that a developer declares for a game.
import ./basics { Count }
import ./scene { Scene, Value }
import ./scores { Goal }
import ./wallet { Wallet }

// The linked fields of one story, in order, and the value that each has before it's played.
pub type Plot {
  pub readonly fields: Set<Text>,
  pub readonly opening: Scene,
  pub pays: Map<Int, Text> = Map(),  // The name of the wallet that a field pays, by its position.
}
  claim not @fields.is_empty() and @fields.size == @opening.parts().size

pub fn Plot.new(openings: Map<Text, Value>) -> Plot {
  require not openings.is_empty()

  Plot { fields: Set.of(openings.keys()), opening: Scene(openings.values()) }
}

pub type Kind = best(Goal) | collection | total | story(Plot) | wallet(opening: Count)

// By name, in the order that they were declared.
pub type Fields = Map<Text, Kind>

// The wallets are worked out from the fields, once, so that a spend needn't search every story for
// what pays it. Neither can change after that.
pub type Game { pub readonly fields: Fields, pub readonly wallets: Map<Text, Wallet> }

pub fn Game.new(take fields: Fields) -> Game {
  var wallets = Map<Text, Wallet>()
  for name, kind in fields {
    :wallet(opening) = kind else continue

    // An item that was bought from several wallets is charged to the lowest id, which has to be
    // that of the first one declared.
    wallets[name] = Wallet { id: wallets.size, opening }
  }

  for name, kind in fields {
    :story(plot) = kind else continue
    for field, wallet in plot.pays { wallets[wallet].add_paying_field(name, plot.opening, field) }
  }

  Game { fields, wallets }
}

pub fn Game.story_names(self) -> List<Text> {
  @fields.filter_map((name, kind) => if kind is :story(_) { name } else { none })
}
