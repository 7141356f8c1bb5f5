import ./network { terrace }

// Silences each home in turn, and sees whether the news still reaches all the others.
fn gets_round_everybody(ties: [List<Home>]) -> Bool {
  for silent in 0..ties.size {
    var told: List<Home> = [if silent == 0 { 1 } else { 0 }], next = 0
    while next < told.size {
      for other in ties[told[next]] {
        if other != silent and not told.has(other) { told.push(other) }
      }

      next += 1
    }

    if told.size < ties.size - 1 { return false }
  }

  true
}

test "a terrace has bottlenecks until its ends are joined" {
  var network = terrace(5)
  expect not are_ruled_out(network)

  network.tie(0, 4)
  expect are_ruled_out(network)
}

test "two rings that share a home have a bottleneck, though everybody knows two people" {
  var network = terrace(5)
  network.tie(0, 2)
  network.tie(2, 4)
  expect not are_ruled_out(network)
}

test "the check agrees with a plain search, on every network of six homes" {
  set_time_limit(2m)
  var networks: List<Network> = [Network()]
  for home in 1..6 {
    networks = networks.flat_map(
      network => List.filled_by((1 << home) - 1, k => with_newcomer(network, k + 1))
    )
  }

  expect networks.size == 3 * 7 * 15 * 31
  for network in networks {
    expect are_ruled_out(network) == gets_round_everybody(network.ties)
  }
}

// `known` has a bit for each home that the newcomer knows.
fn with_newcomer(take network: Network, known: Int) -> Network {
  neighbours =
    List.filled_by(network.home_count(), home => home).filter(home => (known >> home) & 1 == 1)
  newcomer = network.add_home(neighbours[0])
  for neighbour in neighbours { network.tie(newcomer, neighbour) }
  network
}
