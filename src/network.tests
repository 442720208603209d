import random

// The contacts are numbered first, and then each tie, forward and back.
pub fn network_of(
  feature_count: Size,
  pairs: [(Size, Size)],
  ties: [(Size, Size)] = [],
) -> Network {
  var links = List<Link>()
  for source, (older, younger) in pairs + ties {
    is_tie = source >= pairs.size
    links.push(Link { older, younger, is_tie, source })
    if is_tie {
      links.push(Link { older: younger, younger: older, is_tie, source })
    }
  }

  Network(feature_count, links)
}

test "a chain follows links from older to younger, and takes a shortcut" {
  network = network_of(5, [(0, 1), (1, 2), (2, 3), (1, 3)])
  expect network.shortest_chain(0, 2) == [0, 1]
  expect network.shortest_chain(0, 3) == [0, 3]
  expect network.shortest_chain(3, 0) is none
  expect network.shortest_chain(0, 4) is none
}

test "a chain only leads back to its start around a loop" {
  network = network_of(4, [(0, 1), (1, 2), (2, 1), (3, 3)])
  expect network.shortest_chain(0, 0) is none
  expect network.shortest_chain(1, 1) == [1, 2]
  expect network.shortest_chain(3, 3) == [3]
}

test "a chain crosses a tie either way, unless ties are ruled out" {
  network = network_of(4, [(0, 1), (1, 2), (2, 3)], ties: [(3, 1)])
  expect network.shortest_chain(0, 3) == [0, 4]
  expect network.shortest_chain(3, 2) == [3, 1]
  expect network.shortest_chain(0, 3, :no_ties) == [0, 1, 2]
  expect network.shortest_chain(3, 2, :no_ties) is none
}

pub type Feature = Size where it < 8

// The speed of `loops.shortest` rests on this. A network this small has too few peaks to lift any.
test "a link only leads to a lower rank if it's part of a loop" (pairs: List<(Feature, Feature)>) {
  network = network_of(8, pairs.map(((older, younger)) => (Size(older), Size(younger))))
  for link in network.links {
    if network.ranks[link.younger] <= network.ranks[link.older] {
      expect network.shortest_chain(link.younger, link.older) is not none
    }
  }
}

pub type Pairs = List<(Feature, Feature)>

pub fn widened(pairs: Pairs) -> List<(Size, Size)> { pairs.map(((a, b)) => (Size(a), Size(b))) }

test "with ties too, only a contact in a loop starts a long search" (pairs: Pairs, ties: Pairs) {
  network = network_of(8, widened(pairs), widened(ties))
  for link in network.links {
    if link.is_tie {
      expect network.ranks[link.younger] == network.ranks[link.older]
    } else if network.ranks[link.younger] <= network.ranks[link.older] {
      expect network.shortest_chain(link.younger, link.older) is not none
    }
  }
}

// Sections of 1,000 beds, each lying on the one below it and on one in another section.
fn correlated_sections(section_count: Size, edit rng: random.Rng) -> List<(Size, Size)> {
  var pairs = List<(Size, Size)>()
  for bed in section_count..1000 * section_count {
    level_below = (bed / section_count - 1) * section_count
    pairs.push((bed - section_count, bed))
    pairs.push((level_below + rng.below(section_count), bed))
  }

  pairs
}

// A search ends at once unless its feature has a link to a lower rank, and otherwise it may cross
// the whole network. The seeds are fixed, since no ranks are known that make every network fast.
test "a few mistakes bring few long searches, however the features are numbered" {
  section_count: Size = each(2, 3, 10)
  mistake_count = each(1, 2, 3)
  var rng = random.new(each(0..5))
  var pairs = correlated_sections(section_count, edit rng)

  // Each mistake puts one of the top beds under one of the bottom ones.
  count = 1000 * section_count
  for _ in 0..mistake_count {
    pairs.push((count - 1 - rng.below(count / 4), rng.below(count / 4)))
  }

  var numbers = List<Size>.filled_by(count, bed => bed)
  rng.shuffle(edit numbers)
  network = network_of(count, pairs.map(((older, younger)) => (numbers[older], numbers[younger])))
  downward = network.links.filter(link => network.ranks[link.younger] < network.ranks[link.older])
  expect Set.of(downward.map(link => link.older)).size <= 40
}
