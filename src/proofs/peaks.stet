// Why every loop can be started at its top, with a contact.
part of peaks

// A loop in which no feature outranks the first, and no tie leads out of it.
spec fn starts_at_top(links: [Link], ranks: [Size], chain: [Size]) -> Bool {
  is_loop(links, chain)
    and links[chain[0]].older < ranks.size
    and stays_below(links, ranks, chain, ranks[links[chain[0]].older])
    and keeps_to(links, chain, :not_from(links[chain[0]].older))
}

// The position in a chain of the feature with the highest rank.
spec fn top_of(links: [Link], ranks: [Size], chain: [Size]) -> Int {
  require chain.size > 0
  require every number in chain { number < links.size and links[number].older < ranks.size }
  claim 0 <= result < chain.size
  claim stays_below(links, ranks, chain, ranks[links[chain[result]].older])

  last = chain.size - 1
  if last == 0 { return 0 }
  earlier = top_of(links, ranks, chain[..last])
  if ranks[links[chain[last]].older] > ranks[links[chain[earlier]].older] { last } else { earlier }
}

// Any loop can be turned so that it starts there, and cut short where it first comes back.
proof fn can_start_at_top(links: [Link], ranks: [Size], chain: List<Size>) {
  require is_loop(links, chain) and chain.size <= Size.max_items()
  require ties_are_level(links, ranks)
  require every link in links { link.older < ranks.size }
  claim any turned: List<Size> {
    turned.size <= chain.size and starts_at_top(links, ranks, turned)
  }

  at = top_of(links, ranks, chain)
  turned = chain[at..] + chain[..at]
  if turned.find_where(number => not links[number].is_tie) is some(contact_at) {
    can_start_at_contact(links, ranks, turned, contact_at)
  }
}

// A tie leads to another feature of the highest rank, so the loop can be turned past it.
proof fn can_start_at_contact(links: [Link], ranks: [Size], chain: List<Size>, contact_at: Int) {
  require is_loop(links, chain) and chain.size <= Size.max_items()
  require ties_are_level(links, ranks)
  require every link in links { link.older < ranks.size }
  require stays_below(links, ranks, chain, ranks[links[chain[0]].older])
  require 0 <= contact_at < chain.size and not links[chain[contact_at]].is_tie
  decreases contact_at
  claim any turned: List<Size> {
    turned.size <= chain.size and starts_at_top(links, ranks, turned)
  }

  first = links[chain[0]]
  if first.is_tie {
    can_start_at_contact(links, ranks, chain[1..] + chain[..1], contact_at - 1)
  } else if chain.find_where(number => links[number].younger == first.older) is some(end) {
    prove is_loop(links, chain[..end + 1])
  }
}
