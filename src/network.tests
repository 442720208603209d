fn network_of(feature_count: Size, pairs: [(Size, Size)]) -> Network {
  Network(feature_count, pairs.map(((older, younger)) => Link { older, younger }))
}

test "a chain follows links from older to younger, and takes a shortcut" {
  network = network_of(5, [(0, 1), (1, 2), (2, 3), (1, 3)])
  expect network.shortest_chain(0, 2) == [0, 1]
  expect network.shortest_chain(0, 3) == [0, 3]
  expect network.shortest_chain(3, 0) is none
  expect network.shortest_chain(0, 4) is none
}

test "a chain only leads back to its start around a loop" {
  network = network_of(4, [(0, 1), (1, 2), (2, 1), (3, 3)])
  expect network.shortest_chain(0, 0) is none
  expect network.shortest_chain(1, 1) == [1, 2]
  expect network.shortest_chain(3, 3) == [3]
}
