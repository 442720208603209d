import ./network { Pairs, network_of, widened }

test "two ways to the same feature aren't a loop" {
  expect shortest(network_of(0, [])) is none
  expect shortest(network_of(4, [(0, 1), (0, 2), (1, 3), (2, 3), (0, 1)])) is none
}

test "the shortest loop is found, whether it comes before, after or inside a longer one" {
  long: List<(Size, Size)> = [(0, 1), (1, 2), (2, 3), (3, 0)]
  expect shortest(network_of(6, [(4, 5), (5, 4)] + long))?.sorted() == [0, 1]
  expect shortest(network_of(6, long + [(4, 5), (5, 4)]))?.sorted() == [4, 5]
  expect shortest(network_of(4, long + [(1, 3)]))?.sorted() == [0, 3, 4]
  expect shortest(network_of(4, long + [(2, 2)])) == [4]
}

test "ties alone aren't a loop, and don't hide a longer one" {
  ring: List<(Size, Size)> = [(0, 1), (1, 2), (2, 0), (0, 0), (1, 0)]
  expect shortest(network_of(3, [], ties: ring)) is none
  expect shortest(network_of(5, [(0, 3), (3, 4), (4, 2)], ties: ring))?.sorted() == [0, 1, 2, 7]
}

test "a tie counts toward the size of a loop, as a contact does" {
  ties: List<(Size, Size)> = [(1, 2), (2, 3), (3, 0)]
  expect shortest(network_of(4, [(0, 1)], ties)) == [0, 1, 3, 5]
  expect shortest(network_of(7, [(0, 1), (4, 5), (5, 6), (6, 4)], ties))?.sorted() == [1, 2, 3]
}

test "a loop is listed the same way wherever it was entered" (pairs: Pairs, ties: Pairs, by: u8) {
  network = network_of(8, widened(pairs), widened(ties))
  if shortest(network) is some(chain) {
    at = Int(by) % chain.size
    expect turn_to_start(network, chain[at..] + chain[..at]) == turn_to_start(network, chain)
  }
}
