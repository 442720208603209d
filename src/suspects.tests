import random
import ./network { Pairs, network_of, widened }
import ./peaks

// Small networks have few peaks, so `loops.shortest` wouldn't look for a suspect in them.
fn expect_suspect_exactly_if_one_mistake(network: Network) {
  shortest = peaks.shortest_loop(network)
  is_one_mistake = shortest is not none and network.links.any(doubted => {
    rest = network.links.filter(link => not link.says_same(doubted))
    peaks.shortest_loop(Network(network.feature_count, rest)) is none
  })

  found = find(network)
  expect (found is not none) == is_one_mistake
  if found is some(suspect) {
    expect suspect.explains(network.links)
    expect shortest_loop_through(network, suspect.number)?.size == shortest?.size
  }

  expect shortest_loop(network)?.size == if is_one_mistake { shortest?.size } else { none }
}

test "there's a suspect exactly when one mistake explains every loop" (pairs: Pairs, ties: Pairs) {
  expect_suspect_exactly_if_one_mistake(network_of(8, widened(pairs), widened(ties)))
}

test "one or two links that are added to a true network are suspected likewise" (seed: u32) {
  var rng = random.new(seed), pairs = List<(Size, Size)>(), ties = List<(Size, Size)>()
  ages = List.filled_by(30, _ => rng.below(8))
  for _ in 0..200 {
    (a, b): (Size, Size) = (rng.below(30), rng.below(30))
    if ages[a] == ages[b] { ties.push((a, b)) }
    if ages[a] == ages[b] + 1 { pairs.push((a, b)) }
  }

  for _ in 0..2 {
    edit list = if rng.below(2) == 0 { pairs } else { ties }
    list.insert(rng.below(list.size + 1), (rng.below(30), rng.below(30)))
    expect_suspect_exactly_if_one_mistake(network_of(30, pairs, ties))
  }
}
