import ./means { Means }

test "a city has forty thousand homes, each with a window of its own in its block" {
  city = City(each(0, 1, 2, 3, 4_294_967_295))
  expect city.plan.addresses.size == 40_000 and city.network.home_count() == 40_000
  for home, address in city.plan.addresses {
    block = city.plan.blocks[address.block]
    expect city.home_at(address.column, address.row) == home
    expect block.left <= address.column < block.left + block.width
    expect block.base <= address.row < block.top
  }
}

test "a seed always builds the same city, and another builds another" {
  expect City(1) == City(1)
  expect City(1).plan.skyline != City(2).plan.skyline
}

test "homes talk by all four means, and only to those nearby" {
  city = City(each(1, 2))
  var seen = Set<Means>()
  for home, others in city.network.ties {
    for other in others {
      (here, there) = (city.address(home), city.address(other))
      _ = seen.add(Means.between(here, there))
      expect (Int(here.column) - there.column).abs() < 34 and (Int(here.row) - there.row).abs() < 60
    }
  }

  expect seen.size == 4
}

test "nobody lives in the sea or the sky" {
  city = City(1)
  for (column, row) in [(-1, 0), (400, 0), (200, -1), (200, city.height()), (0, 150)] {
    expect city.home_at(column, row) is none
  }
}
