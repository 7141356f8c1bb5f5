import ./means { Means }

test "a city has forty thousand homes, each with a window of its own in its block" {
  city = City(each(0, 1, 2, 3, 4_294_967_295))
  expect city.plan.addresses.size == 40_000 and city.network.home_count() == 40_000
  for home, address in city.plan.addresses {
    block = city.plan.blocks[address.block]
    expect city.home_at(address.column, address.row) == home
    expect block.left <= address.column < block.left + block.width
    expect block.base <= address.row < block.top
  }
}

test "a seed always builds the same city, and another builds another" {
  expect City(1) == City(1)
  expect City(1).plan.skyline != City(2).plan.skyline
}

test "homes talk by all four means, and only to those nearby" {
  city = City(u32(each(0..30)))
  var seen = Set<Means>()
  for home, others in city.network.ties {
    for other in others {
      (here, there) = (city.address(home), city.address(other))
      _ = seen.add(Means.between(here, there))
      expect (Int(here.column) - there.column).abs() < 34 and (Int(here.row) - there.row).abs() < 60
    }
  }

  expect seen.size == 4
}

test "a home whose pipe would be 67 rows long talks to somebody nearer" {
  city = City(5)
  expect city.address(32_914).row - city.address(15_695).row == 67
  expect not city.network.are_tied(32_914, 15_695)
  expect city.network.ties[32_914].any(other => city.address(other).row < city.address(32_914).row)
}

test "nobody lives in the sea or the sky" {
  city = City(1)
  for (column, row) in [(-1, 0), (400, 0), (200, -1), (200, city.height()), (0, 150)] {
    expect city.home_at(column, row) is none
  }
}

// The homes whose silence would cut others off, by Hopcroft and Tarjan's depth-first search.
fn bottlenecks_in(ties: [List<Home>]) -> List<Home> {
  var depth = List.filled(ties.size, -1)
  var highest = List.filled(ties.size, 0)
  var tried = List.filled(ties.size, 0)
  var path: List<Home> = [0], found = List<Home>()
  depth[0] = 0
  while path.last() is some(home) {
    if ties[home].get(tried[home]) is some(other) {
      tried[home] += 1
      if depth[other] < 0 {
        (depth[other], highest[other]) = (path.size, path.size)
        path.push(other)
      }

      highest[home] = min(highest[home], depth[other])
      continue
    }

    _ = path.pop()
    parent = path.last() else break
    highest[parent] = min(highest[parent], highest[home])
    if highest[home] >= depth[parent] and home != ties[0][0] { found.push(parent) }
  }

  found
}

test "news can get round any one home" {
  expect bottlenecks_in([[1], [0, 2, 3], [1, 3], [1, 2]]) == [1]
  expect bottlenecks_in(City(u32(each(0..30))).network.ties) == []
}

fn first_draft(seed: u32) -> Draft {
  var rng = random.new(seed)
  Draft(edit rng)
}

test "a draft whose west end hangs on one home is drawn again" {
  expect bottlenecks_in(first_draft(9083).network.ties) == [75]
  expect bottlenecks_in(City(9083).network.ties) == []
}

test "so is the only other draft in the first million that has a bottleneck" {
  expect bottlenecks_in(first_draft(150_253).network.ties) != []
  expect bottlenecks_in(City(150_253).network.ties) == []
}

test "so is the only one that has a string of 61 rows" {
  draft = first_draft(530_188)
  expect draft.network.are_tied(21_434, 2344)
  expect draft.plan.addresses[21_434].row - draft.plan.addresses[2344].row == 61
  expect City(530_188).plan != draft.plan
}

test "a draft with a tie that's out of reach is refused" {
  var draft = first_draft(5)
  draft.network.tie(32_914, 15_695)
  expect inspected(draft) is none
}

// The inspection would hide a fault in the drafting, and the page would only be slow to load.
test "an ordinary seed's first draft is sound" {
  expect inspected(first_draft(u32(each(0..30)))) is not none
}

test "any seed builds a city" (seed: u32) { expect bottlenecks_in(City(seed).network.ties) == [] }
