// The fields that a developer declares for a game.
import ./scene { Scene }
import ./scores { Goal }
import ./wallet { Wallet }

// The linked fields of one story, in order, and the value that each has before it's played.
// `paying` has the positions of those that pay a wallet.
pub data Plot { fields: Set<Text>, opening: Scene, paying: Set<Int> = Set() }
  where not fields.is_empty() and fields.size == opening.values().size

pub type Kind = best(Goal) | collection | total | story(Plot) | wallet(Wallet)

// By name, in the order that they were declared.
pub type Game = Map<Text, Kind>
