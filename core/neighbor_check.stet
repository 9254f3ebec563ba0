// Checks each station against what its neighbors predict for it.

part proofs/neighbor_check

import parallel
import ./groups
import ./assessment { Assessment, assess }
import ./network { Neighbor, Network, Wanted }
import ./correlation { Scales }
import ./rules { both_object, have_witnesses, is_neighbor }
import ./settings { Settings }
import ./station { Site, Status }

pub data Verdict {
  status: Status,
  // The neighbors that it was checked against.
  witnesses: List<Neighbor>,
  // How many standard deviations it's above their prediction, or none if it wasn't checked.
  score: F64?,
  // How many degrees it's above their prediction, or above the forecast if there are none.
  miss: F64,
}

pub spec fn has_neighbor(network: Network, site: Int) -> Bool {
  0 <= site < network.sites.size and any other in 0..network.sites.size {
    other != site
      and (network.is_in_reach(other, network.sites[site].place)
        or network.sites[other].place == network.sites[site].place)
  }
}

// Whether every site that has no other in reach, or at its place, is reported as isolated.
pub spec fn spares_the_isolated(verdicts: [Verdict], network: Network) -> Bool {
  every site, verdict in verdicts { verdict.status is :isolated or has_neighbor(network, site) }
}

// Returns a verdict for each of the network's sites.
//
// Every site starts out waiting, and those that are still waiting at the end are rejected. That
// they have no influence rests on two things, which any change has to keep:
// - A site that's accepted stays accepted.
// - What's accepted next depends only on those that already are, and on those that come in with it.
pub fn check(network: Network, settings: Settings) -> List<Verdict> {
  proved require identical(network.scales, Scales.of(settings))
  claim result.size == network.sites.size
  claim have_witnesses(
    network.sites.map(site => some(site)),
    result.map(verdict => verdict.status),
    settings,
  )
  claim every verdict in result { verdict.status.is_verdict() or verdict.status is :duplicate }
  claim spares_the_isolated(result, network)

  // Unless it's a copy, a station is only rejected on the word of two or more, all accepted.
  claim every verdict in result {
    verdict.status.is_accepted
      or verdict.status is :duplicate
      or (verdict.witnesses.size >= 2 and every witness in verdict.witnesses {
        witness.site < result.size and result[witness.site].status.is_accepted
      })
  }

  var is_in = groups.accept_groups(network, settings)
  while accept_singles(edit is_in, network, settings)
    or accept_pairs(edit is_in, network, settings) {}

  verdicts = parallel.filled_by(is_in.size, site => verdict_of(site, is_in, network, settings))
  proof verdicts_have_witnesses(verdicts, is_in, network, settings)
  verdicts
}

fn verdict_of(site: Size, is_in: [Bool], network: Network, settings: Settings) -> Verdict {
  proved require identical(network.scales, Scales.of(settings))
    and site < is_in.size == network.sites.size
  claim result.is_final(site, is_in, network, settings)
  claim result.status is :isolated or has_neighbor(network, site)

  if not is_in[site] and (network.is_later_copy(site) or has_copy_in(site, is_in, network)) {
    return Verdict { status: :duplicate, witnesses: [], score: none, miss: 0.0 }
  }

  verdict = judge(site, other => is_in[other], network, settings)

  // Rejecting it now would undo the choices that it has had a say in.
  is_doubtful = is_in[site] and verdict.status is :contradicted
  if is_doubtful { Verdict { ..verdict, status: :disputed } } else { verdict }
}

// Accepts the waiting sites that aren't contradicted, and returns whether there were any. Those
// that fit best go first, so that they're there to check the rest.
fn accept_singles(edit is_in: [Bool], network: Network, settings: Settings) -> Bool {
  misses = parallel.filled_by(is_in.size, site => {
    if not is_waiting(site, is_in, network) { return none }
    verdict = judge(site, other => is_in[other], network, settings)
    if verdict.status is :contradicted { none } else { some((verdict.miss.abs(), site)) }
  })

  queue = misses.filter_map(entry => entry).sorted_by(entry => entry)
  for (_, site) in queue {
    if can_join([site], is_in, network, settings) { is_in[site] = true }
  }

  not queue.is_empty()
}

// Accepts pairs that bear each other out, such as two stations in a cold hollow beside a town, and
// returns whether there were any.
fn accept_pairs(edit is_in: [Bool], network: Network, settings: Settings) -> Bool {
  pairs = parallel.filled_by(is_in.size, site => {
    pairs_with(site, is_in, network, settings)
      .filter(pair => can_join(pair, is_in, network, settings))
  })

  queue = pairs.flat_map(found => found)
  for pair in queue {
    if can_join(pair, is_in, network, settings) {
      for site in pair { is_in[site] = true }
    }
  }

  not queue.is_empty()
}

// Pairs a waiting site with each waiting one that agrees with it, and says more about its place
// than any accepted one does. There's no limit, or one that's rejected could crowd out another. But
// there are few, since many would have made a group.
fn pairs_with(site: Size, is_in: [Bool], network: Network, settings: Settings) -> List<[Size; 2]> {
  if not is_waiting(site, is_in, network) { return [] }

  own = network.sites[site]
  wanted = Wanted.neighbors(settings)
  witnesses = network.strongest<1>([own.place], wanted, other => is_in[other])[0]
  strongest = witnesses.first() else return []
  stronger = Wanted { ..wanted, limit: Int.max_value(), stronger_than: network.strength(strongest) }
  partners = network.strongest<1>([own.place], stronger, other => {
    not own.repeats(network.sites[other])
      and groups.disagreement(own, network.sites[other], network, settings)
        <= F64(settings.rejection_threshold) / 2.0
  })[0]

  partners.map(partner => [site, partner.site])
}

// Whether these sites are all waiting, and none would be contradicted if they came in together.
fn can_join(party: [Size], is_in: [Bool], network: Network, settings: Settings) -> Bool {
  party.all(site => {
    is_waiting(site, is_in, network)
      and judge(site, other => is_in[other] or party.has(other), network, settings).status
        is not :contradicted
  })
}

// Whether a site may still be accepted. A reading that came by two feeds would vouch for itself, so
// only one of its copies ever is.
fn is_waiting(site: Size, is_in: [Bool], network: Network) -> Bool {
  not (is_in[site] or has_copy_in(site, is_in, network))
}

fn has_copy_in(site: Size, is_in: [Bool], network: Network) -> Bool {
  claim if result { has_neighbor(network, site) }

  for step in [-1, 1] {
    var other = site + step
    while 0 <= other < network.sites.size and network.sites[other].repeats(network.sites[site]) {
      if is_in[other] { return true }
      other += step
    }
  }

  false
}

// Judges one site by the others that `is_heard` allows.
fn judge(site: Size, is_heard: fn(Size) -> Bool, network: Network, settings: Settings) -> Verdict {
  claim result.status.is_verdict()
  claim every witness in result.witnesses { is_heard(witness.site) }
  claim if identical(network.scales, Scales.of(settings)) {
    result.is_founded(site, network, settings)
  }

  claim result.status is :isolated or has_neighbor(network, site)

  own = network.sites[site]
  wanted = Wanted.neighbors(settings)
  witnesses =
    network.strongest<1>([own.place], wanted, other => other != site and is_heard(other))[0]
  heard = witnesses.map(witness => network.sites[witness.site])
  Assessment { status, score, miss } = assess(own, heard, network.scales, settings)
  Verdict { status, witnesses, score, miss }
}
