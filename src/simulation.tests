import ./basics { Count }
import ./network { Conditions }

const declarations = """
  total minutes
  story war ally=none
  device console
  device phone
  device handheld
  """

// At higher chances, the network could take more than `settling_rounds` to go quiet.
type Chance = Int where 0 <= it <= 60

const settling_rounds = 500

// Leaves something to send, so that the packet counts show which numbers the network draws next.
fn closing_text(take simulation: Simulation) -> Text {
  simulation.must_act("phone", :play(:add("minutes", 1)))
  simulation.merge_all()
}

fn Simulation.check_wait(edit self, rounds: Count, same_as_rounds: Int) {
  var plain = copy self
  for _ in 0..same_as_rounds { plain.world.run_round() }
  _ = @perform(:wait(rounds))
  expect @world.devices == plain.world.devices
  expect @world.network.in_flight == plain.world.network.in_flight
  expect closing_text(self) == closing_text(plain)
}

test "a wait does what running all of its rounds would, and ends if the network goes quiet" (
  seed: Int,
  loss: Chance,
  delay: Chance,
  repeat: Chance,
  waits: List<u8>,
) {
  var parsed = script.parse(declarations)
  var simulation = Simulation(parsed, seed)
  simulation.world.set_conditions(Conditions { loss, delay, repeat })
  for rounds in waits.first_items(8) {
    for _ in 0..10 {
      _ = simulation.perform(parsed.event_of(simulation.improvise()))
    }

    simulation.check_wait(rounds, same_as_rounds: rounds)
  }

  // With all devices online, or none, no offer goes on for ever.
  simulation.world.offline = Set.of(each(List<Text>(), parsed.devices))
  simulation.check_wait(Int.max_value(), same_as_rounds: settling_rounds)
}
