// Chooses the first stations to accept, before there are enough to check the others against.

part proofs/groups

import parallel
import ./bars { are_at_most, bar_of, clear_each_other, clears }
import ./copies { has_copies_together, is_later_copy }
import ./method { Method, PlainGroup }
import ./network { Bar, Neighbor, Network, Subset, are_finite, found_is_top, sites_in }
import ./objection { disagreement }
import ./proofs/plain_groups
import ./ranking { top }
import ./rules { is_weaker }
import ./settings { Settings }
import ./station { Site }
import ./wanted { Wanted }

// A waiting site, and the waiting neighbors that agree with it. Their support is how much they say
// about the leader's place.
data Group { leader: Size, backers: List<Size>, support: F64 }

pub spec fn are_first_copies(is_in: [Bool], network: Network) -> Bool {
  every site in 0..min(is_in.size, network.sites.size) {
    not (is_in[site] and is_later_copy(site, network.sites))
  }
}

pub spec fn are_trusted_in(is_in: [Bool], sites: [Site]) -> Bool {
  every at, site in sites { not site.is_trusted or method.has(is_in, at) }
}

// Returns the sites that are trusted, or were accepted as part of a group.
//
// Those that agree closely go first, so that a slightly wrong reading meets accepted neighbors
// before a distant leader can bring it in.
pub fn accept_groups(network: Network, settings: Settings) -> Subset {
  proved require has_copies_together(network.sites)
  claim network.owns(result) and are_first_copies(result.is_in, network)
  claim are_trusted_in(result.is_in, network.sites)
  claim if network.is_sound(settings) {
    result.is_in == Method { sites: network.sites, settings }.after_groups()
  }

  var accepted = network.subset(network.sites.map(site => site.is_trusted))
  threshold = F64(settings.rejection_threshold)
  accept_best_first(edit accepted, threshold / 4.0, network, settings)
  accept_best_first(edit accepted, threshold / 2.0, network, settings)
  accepted
}

// Accepts the best group, again and again, until there are none.
//
// Each winner is accepted whole, so a site that's rejected in the end only ever backed losers.
// Without it they'd be no better, and the same groups would win.
fn accept_best_first(edit accepted: Subset, tolerance: F64, network: Network, settings: Settings) {
  spec plain = Method { sites: network.sites, settings }
  proved require network.owns(accepted)
  claim network.owns(accepted) and method.grows(old accepted.is_in, accepted.is_in)
  claim if are_first_copies(old accepted.is_in, network) {
    are_first_copies(accepted.is_in, network)
  }

  claim if network.is_sound(settings) {
    accepted.is_in == plain.after_pass(old accepted.is_in, tolerance)
  }

  // No reading leads or backs a group on the word of a weaker station.
  spec is_ordinary =
    network.is_sound(settings) and are_finite(network.sites) and settings.find_bad() is none
  claim before accept(group, before, _) {
    not is_ordinary or every backer in group.backers {
      not is_weaker(backer, group.leader, network.sites, before.is_in, settings)
        and not is_weaker(group.leader, backer, network.sites, before.is_in, settings)
    }
  }

  // Bars are slow to find, so these may be out of date, and then they're too low.
  var bars = List.filled(accepted.is_in.size, 0.0)
  var queue = queue_of(accepted, bars, tolerance, network, settings)
  loop {
    invariant if are_first_copies(old accepted.is_in, network) {
      are_first_copies(accepted.is_in, network)
    }

    invariant if network.is_sound(settings) {
      plain.after_pass(accepted.is_in, tolerance) == plain.after_pass(old accepted.is_in, tolerance)
        and is_queue(queue.items())
        and is_hopeful(queue.items(), accepted.is_in, tolerance, plain)
        and are_at_most(bars, plain.bars(accepted.is_in))
    }

    spec items = queue.items()
    queued = take_best(edit queue) else {
      proof none_is_left(items, accepted.is_in, tolerance, plain)
      return
    }

    // Accepting others or raising bars can only weaken a group. So one that's as good as it was,
    // and clears its members' true bars, is the best.
    spec rest = queue.items()
    current = group_of(queued.leader, accepted, bars, tolerance, network, settings)
    proof old_bars_flatter(current, queued.leader, accepted.is_in, bars, tolerance, plain)
    if current is some(group) {
      if not goes_before(queued, group)
          and holds_up(group, accepted, edit bars, network, settings) {
        proof best_is_accepted(group, queued, items, rest, accepted.is_in, tolerance, plain)
        proof no_member_is_weaker(group, accepted.is_in, plain)
        accept(group, edit accepted, network)
        continue
      }

      put_back(group, edit queue)
    }

    proof hope_is_renewed(
      current,
      queued,
      items,
      rest,
      queue.items(),
      accepted.is_in,
      tolerance,
      plain,
    )
  }
}

fn queue_of(
  accepted: Subset,
  bars: [F64],
  tolerance: F64,
  network: Network,
  settings: Settings,
) -> Heap<Group> {
  spec plain = Method { sites: network.sites, settings }
  proved require network.owns(accepted) and bars.size == network.sites.size
  claim if network.is_sound(settings) and are_at_most(bars, plain.bars(accepted.is_in)) {
    is_queue(result.items()) and is_hopeful(result.items(), accepted.is_in, tolerance, plain)
  }

  groups = parallel.filled_by(
    accepted.is_in.size,
    site => group_of(site, accepted, bars, tolerance, network, settings),
  )
  found = groups.filter_map(group => group)
  proof groups_are_ordered(found)
  prove every site, group in groups {
    not (network.is_sound(settings) and are_at_most(bars, plain.bars(accepted.is_in)))
      or is_no_worse(group, plain.group_of(site, accepted.is_in, tolerance))
  } by {
    old_bars_flatter(group, Size(site), accepted.is_in, bars, tolerance, plain)
  }

  prove if network.is_sound(settings) and are_at_most(bars, plain.bars(accepted.is_in)) {
    (every group in found { group.support >= 0.0 })
      and is_hopeful(found, accepted.is_in, tolerance, plain)
  }

  Heap.of(found, goes_before)
}

fn take_best(edit queue: Heap<Group>) -> Group? {
  claim if is_queue((old queue).items()) {
    is_queue(queue.items())
      and if result is some(best) {
        was_best(best, (old queue).items(), queue.items())
      } else {
        (old queue).items().is_empty()
      }
  }

  queue.pop(goes_before)
}

fn put_back(group: Group, edit queue: Heap<Group>) {
  claim if is_queue((old queue).items()) and group.support >= 0.0 { is_queue(queue.items()) }
  claim is_within((old queue).items() + [group], queue.items())

  queue.push(group, goes_before)
}

// Brings the bars of a group's members up to date, and returns whether it still clears them.
fn holds_up(
  group: Group,
  accepted: Subset,
  edit bars: [F64],
  network: Network,
  settings: Settings,
) -> Bool {
  spec plain = Method { sites: network.sites, settings }
  spec fresh = plain.bars(accepted.is_in)
  proved require network.owns(accepted) and group.leader < bars.size == network.sites.size
  proved require every backer in group.backers { backer < accepted.is_in.size }
  claim if network.is_sound(settings) and are_at_most(old bars, fresh) {
    are_at_most(bars, fresh) and result == group.clears(fresh, plain)
  }

  bars[group.leader] = bar_of(group.leader, accepted, network, settings)
  for at, backer in group.backers {
    invariant if network.is_sound(settings) and are_at_most(old bars, fresh) {
      are_at_most(bars, fresh)
        and bars[group.leader] == fresh[group.leader]
        and every done in group.backers[..at] { bars[done] == fresh[done] }
    }

    bars[backer] = bar_of(backer, accepted, network, settings)
  }

  group.backers.all(backer => clear_each_other(group.leader, backer, bars, network, settings))
}

fn accept(group: Group, edit accepted: Subset, network: Network) {
  proved require network.owns(accepted) and group.leader < network.sites.size
  proved require every backer in group.backers { backer < network.sites.size }
  claim network.owns(accepted) and accepted.is_in == group.plain().added_to(old accepted.is_in)

  accepted.add(group.leader, network)
  for at, backer in group.backers {
    invariant network.owns(accepted) and every site, is_in in accepted.is_in {
      is_in == ((old accepted.is_in)[site] or site == group.leader or group.backers[..at].has(site))
    }

    accepted.add(backer, network)
  }
}

// The larger group is the better, then the one with more support, and then the earlier leader's.
fn goes_before(a: Group, b: Group) -> Bool {
  (a.backers.size, a.support, b.leader) > (b.backers.size, b.support, a.leader)
}

// Returns the group that a waiting site leads, unless the accepted sites around it outnumber its
// backers. They're then the better judges.
fn group_of(
  leader: Size,
  accepted: Subset,
  bars: [F64],
  tolerance: F64,
  network: Network,
  settings: Settings,
) -> Group? {
  proved require network.owns(accepted) and bars.size == network.sites.size
  claim if result is some(group) {
    group.leader == leader
      and leader < accepted.is_in.size
      and group.is_waiting(accepted.is_in)
      and not is_later_copy(leader, network.sites)
      and every backer in group.backers {
        backer < accepted.is_in.size and not is_later_copy(backer, network.sites)
      }
  }

  spec plain = Method { sites: network.sites, settings }
  claim if network.is_sound(settings) {
    is_same_group(result, plain.group_given(leader, accepted.is_in, bars, tolerance))
  }

  // A reading mustn't back itself or count twice, so its most precise copy stands for it. No other
  // copy would do any better in its place.
  if accepted.is_in[leader] or is_later_copy(leader, network.sites) { return none }

  around = heard_by(leader, accepted, bars, tolerance, network, settings)
  spec scores = plain.group_scores(leader, accepted.is_in, bars, tolerance)
  backers = around.filter(neighbor => not accepted.is_in[neighbor.site])
  proof waiting_are_among(around, accepted.is_in)
  prove sites_in(backers) == method.among(sites_in(around), accepted.is_in, false)
  if backers.is_empty() or backers.size < around.size - backers.size { return none }

  // This adds what they were ranked by, in that order, so even with rounding, it can't rise when
  // one of them is taken away.
  var support = 0.0
  for at, backer in backers {
    invariant if network.is_sound(settings) {
      identical(support, method.support_of(sites_in(backers), scores, at))
    }

    support += network.strength(backer)
  }

  Group { leader, backers: backers.map(backer => backer.site), support }
}

// Returns the strongest of the accepted sites, and of the waiting ones that could back the leader.
fn heard_by(
  leader: Size,
  accepted: Subset,
  bars: [F64],
  tolerance: F64,
  network: Network,
  settings: Settings,
) -> List<Neighbor> {
  spec scores =
    Method { sites: network.sites, settings }.group_scores(leader, accepted.is_in, bars, tolerance)
  proved require network.owns(accepted) and leader < bars.size == network.sites.size
  claim every neighbor in result {
    neighbor.site < accepted.is_in.size
      and (accepted.is_in[neighbor.site] or not is_later_copy(neighbor.site, network.sites))
  }

  claim if network.is_sound(settings) {
    sites_in(result) == top(scores, settings.max_stations) and every neighbor in result {
      identical(network.strength(neighbor), scores[neighbor.site]) and scores[neighbor.site] > 0.0
    }
  }

  own = network.sites[leader]
  wanted = Wanted.neighbors(settings)

  // The search holds the others to the leader's bar, which leaves the leader to clear theirs.
  bar = Bar { strength: bars[leader], exempt: accepted }
  around = network.strongest<1>([own.place], wanted, other => {
    if accepted.is_in[other] { return true }
    other != leader
      and not is_later_copy(other, network.sites)
      and disagreement(own, network.sites[other], network.scales, settings) <= tolerance
      and clears(leader, other, bars[other], network, settings)
  }, bar)[0]

  proof {
    if network.is_sound(settings) { found_is_top(around, scores, network, own.place, wanted) }
  }

  around
}
