// The contacts are numbered first, and then each tie, forward and back.
pub fn network_of(
  feature_count: Size,
  pairs: [(Size, Size)],
  ties: [(Size, Size)] = [],
) -> Network {
  var links = List<Link>()
  for source, (older, younger) in pairs + ties {
    is_tie = source >= pairs.size
    links.push(Link { older, younger, is_tie, source })
    if is_tie {
      links.push(Link { older: younger, younger: older, is_tie, source })
    }
  }

  Network(feature_count, links)
}

test "a chain follows links from older to younger, and takes a shortcut" {
  network = network_of(5, [(0, 1), (1, 2), (2, 3), (1, 3)])
  expect network.shortest_chain(0, 2) == [0, 1]
  expect network.shortest_chain(0, 3) == [0, 3]
  expect network.shortest_chain(3, 0) is none
  expect network.shortest_chain(0, 4) is none
}

test "a chain only leads back to its start around a loop" {
  network = network_of(4, [(0, 1), (1, 2), (2, 1), (3, 3)])
  expect network.shortest_chain(0, 0) is none
  expect network.shortest_chain(1, 1) == [1, 2]
  expect network.shortest_chain(3, 3) == [3]
}

test "a chain crosses a tie either way, unless ties are ruled out" {
  network = network_of(4, [(0, 1), (1, 2), (2, 3)], ties: [(3, 1)])
  expect network.shortest_chain(0, 3) == [0, 4]
  expect network.shortest_chain(3, 2) == [3, 1]
  expect network.shortest_chain(0, 3, :no_ties) == [0, 1, 2]
  expect network.shortest_chain(3, 2, :no_ties) is none
}

type Feature = Size where it < 8
pub type Pairs = List<(Feature, Feature)>

pub fn widened(pairs: Pairs) -> List<(Size, Size)> { pairs.map(((a, b)) => (Size(a), Size(b))) }
