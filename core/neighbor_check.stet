// Checks each station against what its neighbors predict for it.

part proofs/neighbor_check

import parallel
import ./assessment { Assessment, assess, size_of }
import ./copies { has_copies_together, is_later_copy }
import ./correlation { Scales }
import ./groups
import ./method { Method }
import ./network { Bar, Neighbor, Network, Subset, found_is_top, sites_in }
import ./objection { disagreement }
import ./ranking { is_candidate, ranked, top }
import ./rules {
  accept_one_copy, duplicates_have_originals, have_witnesses, is_neighbor, two_object,
}
import ./settings { Settings }
import ./station { Site, Status }
import ./wanted { Wanted }

pub data Verdict {
  status: Status,
  // The neighbors that it was checked against.
  witnesses: List<Neighbor>,
  // How many standard deviations it's above their prediction, or none if it wasn't checked.
  score: F64?,
  // How many degrees it's above their prediction, or above the forecast if there are none.
  miss: F64,
}

pub spec fn statuses_of(verdicts: [Verdict]) -> [Status] { verdicts.map(verdict => verdict.status) }

pub spec fn follow_the_method(verdicts: [Verdict], plain: Method) -> Bool {
  every site, verdict in verdicts {
    verdict.status.is_accepted == method.has(plain.accepted(), site)
      and (not verdict.status.is_accepted or plain.outcome(site) == verdict.status)
  }
}

pub spec fn has_neighbor(network: Network, site: Int) -> Bool {
  0 <= site < network.sites.size and any other in 0..network.sites.size {
    other != site
      and (network.is_in_reach(other, network.sites[site].place)
        or network.sites[other].place == network.sites[site].place)
  }
}

// Whether every site that has no other in reach, or at its place, is reported as isolated.
pub spec fn spares_the_isolated(verdicts: [Verdict], network: Network) -> Bool {
  every site, verdict in verdicts { verdict.status is :isolated or has_neighbor(network, site) }
}

// Returns a verdict for each of the network's sites.
//
// Every site but the trusted ones starts out waiting, and those that still wait at the end are
// rejected. That they have no influence rests on two things, which any change has to keep:
// - A site that's accepted stays accepted.
// - What's accepted next depends only on those that already are, and on those that come in with it.
pub fn check(network: Network, settings: Settings) -> List<Verdict> {
  proved require identical(network.scales, Scales.of(settings))
    and has_copies_together(network.sites)
  claim result.size == network.sites.size
  spec sites = network.sites.map(site => some(site))
  claim have_witnesses(sites, statuses_of(result), settings)
  claim duplicates_have_originals(sites, statuses_of(result))
  claim accept_one_copy(sites, statuses_of(result))
  claim every verdict in result { verdict.status.is_verdict() or verdict.status is :duplicate }
  claim spares_the_isolated(result, network)
  claim every at, site in network.sites { not site.is_trusted or result[at].status.is_accepted }

  // It accepts the sites that the plain method does, with the same statuses.
  claim if network.is_sound(settings) {
    follow_the_method(result, Method { sites: network.sites, settings })
  }

  // Unless it's a copy, a station is only rejected on the word of two or more, all accepted.
  claim every verdict in result {
    verdict.status.is_accepted
      or verdict.status is :duplicate
      or (verdict.witnesses.size >= 2 and every witness in verdict.witnesses {
        witness.site < result.size and result[witness.site].status.is_accepted
      })
  }

  accepted = choose(network, settings)
  verdicts =
    parallel.filled_by(accepted.is_in.size, site => verdict_of(site, accepted, network, settings))
  proof verdicts_have_witnesses(verdicts, accepted.is_in, network, settings)
  proof verdicts_keep_one_copy(verdicts, accepted.is_in, network)
  verdicts
}

// Returns the sites that are accepted.
fn choose(network: Network, settings: Settings) -> Subset {
  spec plain = Method { sites: network.sites, settings }
  proved require has_copies_together(network.sites)
  claim network.owns(result) and has_no_copies_in(result.is_in, network.sites)
  claim groups.are_trusted_in(result.is_in, network.sites)
  claim every site in 0..network.sites.size { not can_join(site, site, result, network, settings) }
  claim if network.is_sound(settings) { result.is_in == plain.accepted() }

  var accepted = groups.accept_groups(network, settings)
  loop {
    invariant network.owns(accepted) and groups.are_trusted_in(accepted.is_in, network.sites)
    invariant if network.is_sound(settings) {
      plain.after_rounds(accepted.is_in) == plain.accepted()
    }

    if accept_singles(edit accepted, network, settings) { continue }
    if not accept_pairs(edit accepted, network, settings) { return accepted }
  }
}

fn verdict_of(site: Size, accepted: Subset, network: Network, settings: Settings) -> Verdict {
  proved require network.owns(accepted)
  proved require identical(network.scales, Scales.of(settings)) and site < network.sites.size
  proved require has_copies_together(network.sites)
  spec plain = Method { sites: network.sites, settings }
  claim if network.is_sound(settings)
      and accepted.is_in == plain.accepted()
      and accepted.is_in[site] {
    plain.outcome(site) == result.status
  }

  claim result.is_final(site, accepted.is_in, network, settings)
  claim (result.status is :duplicate) == is_spare(site, accepted.is_in, network)
  claim result.status.is_accepted == accepted.is_in[site]
    or can_join(site, site, accepted, network, settings)
  claim result.status is :isolated or has_neighbor(network, site)

  if not accepted.is_in[site]
      and (is_later_copy(site, network.sites) or has_copy_in(site, accepted.is_in, network)) {
    return Verdict { status: :duplicate, witnesses: [], score: none, miss: 0.0 }
  }

  verdict = judge(site, site, accepted, network, settings)

  // Rejecting it now would undo the choices that it has had a say in.
  is_doubtful = accepted.is_in[site] and verdict.status is :contradicted
  if is_doubtful { Verdict { ..verdict, status: :disputed } } else { verdict }
}

// Accepts the waiting sites that aren't contradicted, and returns whether there were any. Those
// that fit best go first, so that they're there to check the rest.
fn accept_singles(edit accepted: Subset, network: Network, settings: Settings) -> Bool {
  spec plain = Method { sites: network.sites, settings }
  proved require network.owns(accepted) and has_copies_together(network.sites)
  proved require has_no_copies_in(accepted.is_in, network.sites)
  claim network.owns(accepted) and (result or identical(accepted, old accepted))
  claim has_no_copies_in(accepted.is_in, network.sites)
    and result == (accepted.is_in != old accepted.is_in)
  claim method.grows(old accepted.is_in, accepted.is_in)
  claim result
    or every site in 0..network.sites.size { not can_join(site, site, accepted, network, settings) }
  claim if network.is_sound(settings) { accepted.is_in == plain.after_singles(old accepted.is_in) }

  take_turns(none, singles_in_order(accepted, network, settings), edit accepted, network, settings)
}

fn singles_in_order(accepted: Subset, network: Network, settings: Settings) -> List<Size> {
  spec plain = Method { sites: network.sites, settings }
  proved require network.owns(accepted)
  proved require has_copies_together(network.sites)
  claim every site in result { site < accepted.is_in.size }
  claim every site in 0..network.sites.size {
    not can_join(site, site, accepted, network, settings) or result.has(site)
  }

  claim if network.is_sound(settings) {
    as_ints(result) == ranked(plain.single_scores(accepted.is_in))
  }

  misses =
    parallel.filled_by(accepted.is_in.size, site => miss_of(site, accepted, network, settings))
  queue = smallest_first(misses)
  proof {
    if network.is_sound(settings) {
      queue_is_ranked(queue, misses, plain.single_scores(accepted.is_in))
    }
  }

  queue
}

// Returns the indexes that have a miss.
fn smallest_first(misses: [F64?]) -> List<Size> {
  proved require every miss in misses { miss is none or miss == miss }
  claim is_queue_for(result, misses)

  var queue = List<(F64, Size)>()
  for site, slot in misses {
    invariant queue.all_distinct(entry => entry.1)
    invariant every entry in queue { entry.1 < site and identical(misses[entry.1], some(entry.0)) }
    invariant every done in 0..site {
      misses[done] is none or any entry in queue { entry.1 == done }
    }

    if slot is some(miss) { queue.push((miss, site)) }
  }

  queue.sort_by(entry => entry)
  queue.map(entry => entry.1)
}

// Returns how far a site is from what's predicted for it, or none if it can't come in alone.
fn miss_of(site: Size, accepted: Subset, network: Network, settings: Settings) -> F64? {
  spec plain = Method { sites: network.sites, settings }
  proved require network.owns(accepted) and site < network.sites.size
  proved require has_copies_together(network.sites)
  claim (result is not none) == can_join(site, site, accepted, network, settings)
  claim result is none or result == result
  claim if network.is_sound(settings) {
    is_score_for(plain.single_score(site, accepted.is_in), result)
  }

  if not is_waiting(site, accepted.is_in, network) { return none }
  verdict = judge(site, site, accepted, network, settings)
  if verdict.status is :contradicted { none } else { size_of(verdict.miss) }
}

// Accepts pairs that bear each other out, such as two stations in a cold hollow beside a town, and
// returns whether there were any.
fn accept_pairs(edit accepted: Subset, network: Network, settings: Settings) -> Bool {
  spec plain = Method { sites: network.sites, settings }
  spec start = old accepted.is_in
  proved require network.owns(accepted) and has_copies_together(network.sites)
  proved require has_no_copies_in(accepted.is_in, network.sites)
  claim network.owns(accepted) and (result or identical(accepted, old accepted))
  claim has_no_copies_in(accepted.is_in, network.sites) and result == (accepted.is_in != start)
  claim method.grows(start, accepted.is_in)
  claim if network.is_sound(settings) { accepted.is_in == plain.after_pairs(0, start, start) }

  partners =
    parallel.filled_by(accepted.is_in.size, site => partners_of(site, accepted, network, settings))
  var has_joined = false
  for site, queue in partners {
    invariant has_no_copies_in(accepted.is_in, network.sites)
      and method.grows(start, accepted.is_in)
      and has_joined == (accepted.is_in != start)
    invariant if network.is_sound(settings) {
      plain.after_pairs(site, start, accepted.is_in) == plain.after_pairs(0, start, start)
    }

    if take_turns(site, queue, edit accepted, network, settings) { has_joined = true }
  }

  has_joined
}

// Returns the suitors that could come in with a site now, strongest first.
fn partners_of(site: Size, accepted: Subset, network: Network, settings: Settings) -> List<Size> {
  spec plain = Method { sites: network.sites, settings }
  spec scores = plain.partner_scores(site, accepted.is_in)
  proved require network.owns(accepted) and site < network.sites.size
  proved require has_copies_together(network.sites)
  claim every partner in result {
    partner < accepted.is_in.size and not network.sites[site].repeats(network.sites[partner])
  }

  claim if network.is_sound(settings) { as_ints(result) == ranked(scores) }

  suitors = if is_waiting(site, accepted.is_in, network) {
    suitors_of(site, accepted, network, settings)
  } else {
    List<Neighbor>()
  }

  var partners = List<Size>()
  for at, suitor in suitors {
    invariant every partner in partners {
      any done in 0..at { suitors[done].site == partner }
    }

    invariant if network.is_sound(settings) {
      ranking.is_ranked(as_ints(partners), scores) and every done in 0..at {
        not is_candidate(scores, suitors[done].site) or partners.has(suitors[done].site)
      }
    }

    if can_join(site, suitor.site, accepted, network, settings) { partners.push(suitor.site) }
  }

  proof {
    if network.is_sound(settings) { ranking.ranked_is_unique(as_ints(partners), scores) }
  }

  partners
}

// Returns the sites that agree with this one, and say more about its place than any accepted one
// does. There's no limit, or one that's rejected could crowd out another. But apart from copies
// there are few, since many would have made a group.
fn suitors_of(
  site: Size,
  accepted: Subset,
  network: Network,
  settings: Settings,
) -> List<Neighbor> {
  spec plain = Method { sites: network.sites, settings }
  proved require network.owns(accepted) and site < network.sites.size
  claim every suitor in result {
    suitor.site < accepted.is_in.size
      and not network.sites[site].repeats(network.sites[suitor.site])
  }

  claim if network.is_sound(settings) {
    ranking.is_whole_ranking(sites_in(result), plain.suitor_scores(site, accepted.is_in))
  }

  own = network.sites[site]
  wanted = Wanted.neighbors(settings)
  strongest = witnesses_of(site, site, accepted, network, settings).first() else return []
  stronger = Wanted { ..wanted, limit: Int.max_value(), stronger_than: network.strength(strongest) }
  suitors = network.strongest<1>([own.place], stronger, other => {
    not own.repeats(network.sites[other])
      and disagreement(own, network.sites[other], network.scales, settings)
        <= F64(settings.rejection_threshold) / 2.0
  })[0]

  proof {
    if network.is_sound(settings) {
      suitors_are_ranked(suitors, site, accepted.is_in, stronger, network, settings)
    }
  }

  suitors
}

// Accepts each site in the queue that can come in at its turn, with the leader if there is one.
// Returns whether any did.
fn take_turns(
  leader: Size?,
  queue: [Size],
  edit accepted: Subset,
  network: Network,
  settings: Settings,
) -> Bool {
  spec plain = Method { sites: network.sites, settings }
  spec lead = if leader is some(site) { some(Int(site)) } else { none }
  proved require network.owns(accepted) and has_copies_together(network.sites)
  proved require has_no_copies_in(accepted.is_in, network.sites)
  proved require every next in queue {
    next < accepted.is_in.size
      and (leader is none
        or (leader is some(site)
          and site < accepted.is_in.size
          and not network.sites[site].repeats(network.sites[next])))
  }

  claim network.owns(accepted) and (result or identical(accepted, old accepted))
  claim has_no_copies_in(accepted.is_in, network.sites)
    and method.grows(old accepted.is_in, accepted.is_in)
    and result == (accepted.is_in != old accepted.is_in)
  claim result or every next in queue {
    not can_join(leader else next, next, accepted, network, settings)
  }

  claim if network.is_sound(settings) {
    accepted.is_in == plain.after_turns(lead, as_ints(queue), old accepted.is_in)
  }

  var has_joined = false
  for at, next in queue {
    invariant if network.is_sound(settings) {
      plain.after_turns(lead, as_ints(queue)[at..], accepted.is_in)
        == plain.after_turns(lead, as_ints(queue), old accepted.is_in)
    }

    if join(leader else next, next, edit accepted, network, settings) { has_joined = true }
  }

  has_joined
}

// Accepts a site and its partner if they can come in, and returns whether they did. Here and below,
// a site that comes alone is its own partner.
fn join(
  site: Size,
  partner: Size,
  edit accepted: Subset,
  network: Network,
  settings: Settings,
) -> Bool {
  spec plain = Method { sites: network.sites, settings }
  proved require network.owns(accepted) and has_copies_together(network.sites)
  proved require has_no_copies_in(accepted.is_in, network.sites)
  proved require site < accepted.is_in.size and partner < accepted.is_in.size
  proved require site == partner or not network.sites[site].repeats(network.sites[partner])
  claim network.owns(accepted) and (result or identical(accepted, old accepted))
  claim has_no_copies_in(accepted.is_in, network.sites)
    and method.grows(old accepted.is_in, accepted.is_in)
  claim result == can_join(site, partner, old accepted, network, settings)
  claim if result { accepted.is_in[site] and not (old accepted.is_in)[site] }
  claim if network.is_sound(settings) {
    accepted.is_in == plain.after_turn(site, partner, old accepted.is_in)
  }

  if not can_join(site, partner, accepted, network, settings) { return false }
  accepted.add(site, network)
  accepted.add(partner, network)
  true
}

// Whether both are waiting, and neither would be contradicted if they came in together.
fn can_join(
  site: Size,
  partner: Size,
  accepted: Subset,
  network: Network,
  settings: Settings,
) -> Bool {
  spec plain = Method { sites: network.sites, settings }
  proved require network.owns(accepted)
  claim if network.is_sound(settings) and has_copies_together(network.sites) {
    result == plain.can_join(site, partner, accepted.is_in)
  }

  is_borne_out(site, partner, accepted, network, settings)
    and (site == partner or is_borne_out(partner, site, accepted, network, settings))
}

fn is_borne_out(
  site: Size,
  partner: Size,
  accepted: Subset,
  network: Network,
  settings: Settings,
) -> Bool {
  proved require network.owns(accepted)

  is_waiting(site, accepted.is_in, network)
    and judge(site, partner, accepted, network, settings).status is not :contradicted
}

// Whether a site may still be accepted. A reading that came by two feeds would vouch for itself, so
// only one of its copies ever is.
fn is_waiting(site: Size, is_in: [Bool], network: Network) -> Bool {
  not (is_in[site] or has_copy_in(site, is_in, network))
}

fn has_copy_in(site: Size, is_in: [Bool], network: Network) -> Bool {
  claim if result { is_copied_in(site, is_in, network.sites) }
  claim if has_copies_together(network.sites) and is_in.size == network.sites.size {
    result == is_copied_in(site, is_in, network.sites)
  }

  own = network.sites[site]
  for other in reverse 0..site {
    if not network.sites[other].repeats(own) { break }
    if is_in[other] { return true }
  }

  for other in site + 1..network.sites.size {
    if not network.sites[other].repeats(own) { break }
    if is_in[other] { return true }
  }

  false
}

// Judges one site by its partner and the accepted ones.
fn judge(
  site: Size,
  partner: Size,
  accepted: Subset,
  network: Network,
  settings: Settings,
) -> Verdict {
  proved require network.owns(accepted)
  require site < network.sites.size
  spec plain = Method { sites: network.sites, settings }
  claim if network.is_sound(settings) {
    identical(
      plain.opinion(site, partner, accepted.is_in),
      some(Assessment { status: result.status, score: result.score, miss: result.miss }),
    )
  }

  claim result.status.is_verdict()
  claim every witness in result.witnesses {
    witness.site < accepted.is_in.size and (witness.site == partner or accepted.is_in[witness.site])
  }

  claim if identical(network.scales, Scales.of(settings)) {
    result.is_founded(site, network, settings)
  }

  claim result.status is :isolated or has_neighbor(network, site)

  witnesses = witnesses_of(site, partner, accepted, network, settings)
  heard = witnesses.map(witness => network.sites[witness.site])
  prove if network.is_sound(settings) {
    identical(plain.witnesses(site, partner, accepted.is_in), heard)
  }

  Assessment { status, score, miss } = assess(network.sites[site], heard, network.scales, settings)
  Verdict { status, witnesses, score, miss }
}

// Returns the strongest of a site's neighbors that are accepted or are its partner.
pub fn witnesses_of(
  site: Size,
  partner: Size,
  accepted: Subset,
  network: Network,
  settings: Settings,
) -> List<Neighbor> {
  proved require network.owns(accepted)
  require site < network.sites.size
  spec plain = Method { sites: network.sites, settings }
  spec scores = plain.witness_scores(site, partner, accepted.is_in)
  claim if network.is_sound(settings) {
    sites_in(result) == top(scores, settings.max_stations)
      and every witness in result { identical(network.strength(witness), scores[witness.site]) }
  }

  claim every witness in result {
    witness.site != site
      and network.is_in_reach(witness.site, network.sites[site].place)
      and (witness.site == partner or accepted.is_in[witness.site])
  }

  claim if identical(network.scales, Scales.of(settings)) {
    are_heard_by(network.sites[site], result, network, settings)
  }

  (place, wanted) = (network.sites[site].place, Wanted.neighbors(settings))

  // No waiting site is heard but the partner, so the search can pass over any that's weaker.
  strength = if partner == site {
    F64.infinity()
  } else {
    wanted.strength_at(network.sites[partner], place, network.scales)
  }

  witnesses = network.strongest<1>(
    [place],
    wanted,
    other => other != site and (accepted.is_in[other] or other == partner),
    Bar { strength, exempt: accepted },
  )[0]
  proof {
    if network.is_sound(settings) { found_is_top(witnesses, scores, network, place, wanted) }
  }

  witnesses
}
