// Ranks the features, so that tied ones are level and contacts climb, as far as the loops allow. A
// *peak* is a feature with a contact that doesn't climb, and the search for a loop is only fast if
// there are few of them, or the loops are short. loops.stet has the plan. Where there's no loop,
// the ranks also tell a search for a chain how high to go.
import graph
import ./chains { Link }

// Each peak, and each lift, may cost a pass over all the links.
const few_peaks = 8
const max_lifts = 32

pub spec fn ties_are_level(links: [Link], ranks: [Size]) -> Bool {
  every link in links {
    if link.is_tie { ranks.get(link.older) == ranks.get(link.younger) }
  }
}

pub fn has_many_peaks(links: [Link], ranks: [Size]) -> Bool {
  var peaks = Set<Size>()
  for link in links {
    if link.fits(ranks) { continue }
    peaks.add(link.older)
    if peaks.size > few_peaks { return true }
  }

  false
}

// With no feature lifted, a link only fails to fit the ranks if it's a contact in a loop.
pub fn rank_plainly(feature_count: Size, links: [Link]) -> List<Size> {
  rank_features(feature_count, links, may_lift: false)
}

// Features that ties join are ranked as one, with the first of them standing for the rest.
pub fn rank_features(feature_count: Size, links: [Link], may_lift: Bool = true) -> List<Size> {
  require every link in links { link.older < feature_count and link.younger < feature_count }
  claim result.size == feature_count and ties_are_level(links, result)

  var tied = graph.UnionFind.new()
  for at, link in links {
    invariant every done in links[..at] {
      if done.is_tie {
        tied.smallest_in_set(done.older) == tied.smallest_in_set(done.younger)
      }
    }

    if link.is_tie { _ = tied.union(link.older, link.younger) }
  }

  firsts = tied.labels(feature_count)
  var contacts = links.filter(link => not link.is_tie)
  for edit link in contacts {
    link.older = firsts[link.older]
    link.younger = firsts[link.younger]
  }

  // A contact within one set of tied features is level whatever the ranks. It makes a peak for the
  // search, but no lift would cure it, so it isn't counted here.
  contacts.retain(link => link.older != link.younger)

  ranks = if may_lift {
    lifted_ranks(feature_count, contacts)
  } else {
    depth_first_ranks(feature_count, contacts)
  }

  firsts.map(first => ranks[first])
}

// One mistake can close thousands of loops, and depth-first order may give each its own peak. So
// this lifts a feature that many of them pass through above all the others, and ranks those again.
fn lifted_ranks(feature_count: Size, take contacts: List<Link>) -> List<Size> {
  claim result.size == feature_count

  var ranks = depth_first_ranks(feature_count, contacts), rest = contacts, lifted = List<Size>()
  for _ in 0..max_lifts {
    if not has_many_peaks(rest, ranks) { break }

    peak = busiest_peak(ranks, downward: rest.filter(link => not link.fits(ranks)))
    lifted.push(peak)
    rest.retain(link => link.older != peak)
    ranks = depth_first_ranks(feature_count, rest)
  }

  for at, feature in lifted { ranks[feature] = feature_count + at }

  ranks
}

// In depth-first postorder, a link only leads to a lower rank if it's part of a loop.
fn depth_first_ranks(feature_count: Size, links: [Link]) -> List<Size> {
  claim result.size == feature_count

  edges = links.map(link => (Int(link.younger), Int(link.older)))
  to_older = graph.Graph.from_edges(feature_count, edges) else panic("over 2^30 features or links")
  var ranks = List<Size>.filled(feature_count, 0)
  for rank, feature in to_older.postorder(List.filled_by(feature_count, feature => feature)) {
    ranks[feature] = rank
  }

  ranks
}

// The peak whose rank the most downward links pass. Each of them closes a loop that climbs back
// through the ranks in between, so that's where the most loops are likely to meet.
fn busiest_peak(ranks: [Size], downward: [Link]) -> Size {
  var passing = List.filled(ranks.size + 1, 0)
  for link in downward {
    passing[ranks[link.younger] + 1] += 1
    passing[ranks[link.older] + 1] -= 1
  }

  for rank in 1..passing.size { passing[rank] += passing[rank - 1] }

  // Of equals, the lowest is the nearest to where the loops meet.
  busiest = downward.max_by(link => (passing[ranks[link.older]], -ranks[link.older]))
    else panic("there's a peak")
  busiest.older
}
