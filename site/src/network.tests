// Homes in a row, each of which knows only those on either side.
pub fn terrace(length: Int) -> Network {
  var network = Network()
  for home in 1..length { _ = network.add_home(home - 1) }
  network
}

test "a tie works both ways, and isn't made twice" {
  var network = terrace(3)
  network.tie(0, 2)
  network.tie(2, 0)
  expect network.ties == [[1, 2], [0, 2], [1, 0]]
}

test "signposts take a short cut" {
  var network = terrace(6)
  network.tie(0, 4)
  signposts = network.signposts_to(0).filter_map(signpost => signpost)
  expect signposts.map(signpost => signpost.next) == [0, 0, 1, 4, 0, 4]
  expect signposts.map(signpost => signpost.distance) == [0, 1, 2, 2, 1, 2]
}
