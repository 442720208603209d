import random
import ./network { Pairs, network_of, widened }

// The speed of `loops.shortest` rests on this. A network this small has too few peaks to lift any.
test "ties are level, and only a contact in a loop makes a peak" (pairs: Pairs, ties: Pairs) {
  for network in [network_of(8, widened(pairs)), network_of(8, widened(pairs), widened(ties))] {
    for link in network.links {
      if link.is_tie {
        expect network.ranks[link.younger] == network.ranks[link.older]
      } else if network.ranks[link.younger] <= network.ranks[link.older] {
        expect network.shortest_chain(link.younger, link.older) is not none
      }
    }
  }
}

// Sections of 1,000 beds, each lying on the one below it and on one in another section.
fn interfingering_sections(section_count: Size, edit rng: random.Rng) -> List<(Size, Size)> {
  var pairs = List<(Size, Size)>()
  for bed in section_count..1000 * section_count {
    level_below = (bed / section_count - 1) * section_count
    pairs.push((bed - section_count, bed))
    pairs.push((level_below + rng.below(section_count), bed))
  }

  pairs
}

// A search ends at once unless its feature has a link to a lower rank, and otherwise it may cross
// the whole network. The seeds are fixed, since no ranks are known that make every network fast.
test "a few mistakes bring few long searches, however the features are numbered" {
  section_count: Size = each(2, 3, 10)
  mistake_count = each(1, 2, 3)
  var rng = random.new(each(0..5))
  var pairs = interfingering_sections(section_count, edit rng)

  // Each mistake puts one of the top beds under one of the bottom ones.
  count = 1000 * section_count
  for _ in 0..mistake_count {
    pairs.push((count - 1 - rng.below(count / 4), rng.below(count / 4)))
  }

  var numbers = List<Size>.filled_by(count, bed => bed)
  rng.shuffle(edit numbers)
  network = network_of(count, pairs.map(((older, younger)) => (numbers[older], numbers[younger])))
  downward = network.links.filter(link => network.ranks[link.younger] < network.ranks[link.older])
  expect Set.of(downward.map(link => link.older)).size <= 40
}
