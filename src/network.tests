// Sends the numbers from 0 to 99, and returns those that arrive in each round.
fn rounds(conditions: Conditions) -> List<List<Int>> {
  var network = Network(1), arrived = List<List<Int>>()
  network.conditions = conditions
  for number in 0..100 {
    network.send(Packet { from: "a", to: "b", message: :confirm(number) })
  }

  while not network.in_flight.is_empty() {
    arrived.push(network.arrivals().map(packet => {
      :confirm(number) = packet.message else panic("only confirmations were sent")
      Int(number)
    }))
  }

  arrived
}

const perfect = Conditions { loss: 0, delay: 0, repeat: 0 }
const numbers: List<Int> = List.filled_by(100, number => number)

test "at its best, it only reorders packets" {
  [arrived] = rounds(perfect) else panic("it should take one round")
  expect arrived != numbers and arrived.sorted() == numbers
}

test "it loses packets" {
  expect 30 < rounds(Conditions { ..perfect, loss: 50 })[0].size < 70
}

test "it delays packets, without losing them" {
  arrived = rounds(Conditions { ..perfect, delay: 50 })
  expect arrived.size > 3 and arrived.flat_map(round => round).sorted() == numbers
}

test "it repeats packets in later rounds" {
  arrived = rounds(Conditions { ..perfect, repeat: 50 })
  expect arrived[0].sorted() == numbers and 30 < arrived[1].size < 70
}
