// Chooses the first stations to accept, before there are any to check the others against.

import parallel
import ./network { Network, Wanted }
import ./settings { Settings }
import ./station { Site }

// A waiting site, and the waiting neighbors that agree with it. Their support is how much they say
// about the leader's place.
data Group { leader: Size, backers: List<Size>, support: F64 }

pub spec fn are_first_copies(is_in: [Bool], network: Network) -> Bool {
  every site in 0..min(is_in.size, network.sites.size) {
    not (is_in[site] and network.is_later_copy(site))
  }
}

// Returns, for each site, whether it was accepted as part of a group.
//
// Those that agree closely go first, so that a slightly wrong reading meets accepted neighbors
// before a distant leader can bring it in.
pub fn accept_groups(network: Network, settings: Settings) -> List<Bool> {
  claim result.size == network.sites.size and are_first_copies(result, network)

  var is_in = List.filled(network.sites.size, false)
  threshold = F64(settings.rejection_threshold)
  for tolerance in [threshold / 4.0, threshold / 2.0] {
    accept_best_first(edit is_in, tolerance, network, settings)
  }

  is_in
}

// Accepts the best group, again and again, until there are none.
//
// Each winner is accepted whole, so a site that's rejected in the end only ever backed losers.
// Without it they'd be no better, and the same groups would win.
fn accept_best_first(edit is_in: [Bool], tolerance: F64, network: Network, settings: Settings) {
  proved require is_in.size == network.sites.size
  claim if are_first_copies(old is_in, network) { are_first_copies(is_in, network) }

  groups =
    parallel.filled_by(is_in.size, site => group_of(site, is_in, tolerance, network, settings))
  var queue = Heap.of(groups.filter_map(group => group), goes_before)
  while queue.pop(goes_before) is some(queued) {
    // Accepting others can only weaken a group, so one that's as good as it was is the best.
    group = group_of(queued.leader, is_in, tolerance, network, settings) else continue
    if goes_before(queued, group) {
      queue.push(group, goes_before)
    } else {
      is_in[group.leader] = true
      for backer in group.backers { is_in[backer] = true }
    }
  }
}

// The larger group is the better, then the one with more support, and then the earlier leader's.
fn goes_before(a: Group, b: Group) -> Bool {
  (a.backers.size, a.support, b.leader) > (b.backers.size, b.support, a.leader)
}

// Returns the group that a waiting site leads, unless the accepted sites around it outnumber its
// backers. They're then the better judges.
fn group_of(
  leader: Size,
  is_in: [Bool],
  tolerance: F64,
  network: Network,
  settings: Settings,
) -> Group? {
  proved require is_in.size == network.sites.size
  claim if result is some(group) {
    group.leader == leader
      and leader < is_in.size
      and not network.is_later_copy(leader)
      and every backer in group.backers {
        backer < is_in.size and not network.is_later_copy(backer)
      }
  }

  // A reading mustn't back itself or count twice, so its most precise copy stands for it. No other
  // copy would do any better in its place.
  if is_in[leader] or network.is_later_copy(leader) { return none }

  own = network.sites[leader]
  around = network.strongest<1>([own.place], Wanted.neighbors(settings), other => {
    if is_in[other] { return true }
    other != leader
      and not network.is_later_copy(other)
      and disagreement(own, network.sites[other], network, settings) <= tolerance
  })[0]

  backers = around.filter(neighbor => not is_in[neighbor.site])
  if backers.is_empty() or backers.size < around.size - backers.size { return none }

  // This adds what they were ranked by, in that order, so even with rounding, it can't rise when
  // one of them is taken away.
  var support = 0.0
  for backer in backers { support += network.strength(backer) }
  Group { leader, backers: backers.map(backer => backer.site), support }
}

// The noise of two stations whose errors are each a quarter of the forecast's.
const usual_noise = 0.125

// Returns how many standard deviations apart two departures are. It ignores the sites' own errors,
// or a very noisy one would agree with everything, and bring in good and bad readings alike.
pub fn disagreement(a: Site, b: Site, network: Network, settings: Settings) -> F64 {
  variance = 2.0 * (1.0 - network.scales.correlation(a.place, b.place)) + usual_noise
  settings.standardize((a.departure - b.departure).abs(), variance)
}
