// The terms in which the search is claimed and proved.

part of network

pub spec fn Network.is_in_reach(self, site: Int, place: Place) -> Bool {
  0 <= site < @sites.size and @scales.reaches(place, @sites[site].place)
}

pub spec fn Network.strength_at(self, site: Int, place: Place, wanted: Wanted) -> F64 {
  if 0 <= site < @sites.size { wanted.strength_at(@sites[site], place, @scales) } else { 0.0 }
}

// Whether these are all wanted at the place, and are strongest first, so that none comes twice.
pub spec fn Network.are_ranked(self, neighbors: [Neighbor], place: Place, wanted: Wanted) -> Bool {
  neighbors.size <= wanted.limit and every at, neighbor in neighbors {
    @is_in_reach(neighbor.site, place)
      and @strength_at(neighbor.site, place, wanted) > 0.0
      and identical(neighbor.correlation, @scales.correlation(place, @sites[neighbor.site].place))
      and every earlier in 0..at {
        beats(
          @strength_at(neighbors[earlier].site, place, wanted),
          neighbors[earlier].site,
          @strength_at(neighbor.site, place, wanted),
          neighbor.site,
        )
      }
  }
}

// Whether a site is among the neighbors, isn't wanted, or is crowded out by stronger ones.
pub spec fn Network.accounts_for(
  self,
  site: Int,
  neighbors: [Neighbor],
  place: Place,
  wanted: Wanted,
) -> Bool {
  strength = @strength_at(site, place, wanted)
  strength == 0.0
    or (any neighbor in neighbors { neighbor.site == site })
    or (neighbors.size == wanted.limit and every neighbor in neighbors {
      beats(@strength_at(neighbor.site, place, wanted), neighbor.site, strength, site)
    })
}

// Whether there's a bar that keeps a site out at this place.
pub spec fn Network.is_barred(self, site: Int, place: Place, wanted: Wanted, bar: Bar?) -> Bool {
  bar is some(it)
    and not @strength_at(site, place, wanted) >= it.strength
    and it.exempt.is_in.get(site) == false
}

// Whether each lane has real sites with their strengths, in order.
spec fn Network.is_ranking<lanes>(
  self,
  ranking: [Rank<lanes>],
  places: Places<lanes>,
  wanted: Wanted,
) -> Bool {
  opaque

  every lane in 0..lanes {
    is_in_order(ranking, lane) and every rank in ranking {
      0 <= rank.site[lane] < @sites.size
        and identical(
          rank.strength[lane],
          wanted.strength_at(@sites[rank.site[lane]], places.at(lane), @scales),
        )
    }
  }
}

// Whether a lane has no more use for a site, as it's unwanted, ranked or crowded out.
spec fn Network.is_settled<lanes>(
  self,
  site: Int,
  ranking: [Rank<lanes>],
  places: Places<lanes>,
  lane: Int,
  wanted: Wanted,
) -> Bool {
  opaque

  require 0 <= lane < lanes, 0 <= site < @sites.size

  strength = wanted.strength_at(@sites[site], places.at(lane), @scales)
  strength == 0.0
    or (any rank in ranking { rank.site[lane] == site })
    or (ranking.size == wanted.limit
      and beats(
        ranking[ranking.size - 1].strength[lane],
        ranking[ranking.size - 1].site[lane],
        strength,
        site,
      ))
}

spec fn Network.is_pending<lanes>(self, at: Int, pending: [Pending<lanes>]) -> Bool {
  any entry in pending { @spans(entry.node, at) }
}

spec fn Network.are_apart<lanes>(self, pending: [Pending<lanes>]) -> Bool {
  every j in 0..pending.size {
    every i in 0..j {
      every at in 0..@order.size {
        not (@spans(pending[i].node, at) and @spans(pending[j].node, at))
      }
    }
  }
}

spec fn Network.are_bounded<lanes>(self, pending: [Pending<lanes>], places: Places<lanes>) -> Bool {
  every entry in pending {
    entry.node < @nodes.size and every lane in 0..lanes {
      identical(entry.bounds[lane], @nodes[entry.node].bound(places.at(lane), @scales))
    }
  }
}

// Whether the neighbors are one lane of the ranking, up to its first empty position.
spec fn Network.is_column<lanes>(
  self,
  neighbors: [Neighbor],
  ranking: [Rank<lanes>],
  lane: Int,
  place: Place,
) -> Bool {
  neighbors.size <= ranking.size
    and (neighbors.size == ranking.size
      or (0 <= lane < lanes and ranking[neighbors.size].strength[lane] == 0.0))
    and every at, neighbor in neighbors {
      0 <= lane < lanes
        and ranking[at].strength[lane] != 0.0
        and neighbor.site == ranking[at].site[lane]
        and neighbor.site < @sites.size
        and identical(neighbor.correlation, @scales.correlation(place, @sites[neighbor.site].place))
    }
}

proof fn column_is_ranked<lanes>(
  network: Network,
  neighbors: [Neighbor],
  ranking: [Rank<lanes>],
  places: Places<lanes>,
  lane: Int,
  wanted: Wanted,
) {
  require 0 <= lane < lanes,
    ranking.size <= wanted.limit,
    network.is_ranking(ranking, places, wanted)
  require network.is_column(neighbors, ranking, lane, places.at(lane))
  claim network.are_ranked(neighbors, places.at(lane), wanted)
  claim every neighbor in neighbors {
    neighbor.site < network.sites.size and not is_unranked(neighbor.site, ranking)
  }

  claim every site in 0..network.sites.size {
    if network.is_settled(site, ranking, places, lane, wanted) {
      network.accounts_for(site, neighbors, places.at(lane), wanted)
    }
  }
}

// An insertion settles its own site, and a site that it pushes out is crowded out.
proof fn insertion_settles<lanes>(
  network: Network,
  site: Int,
  entry: Rank<lanes>,
  before: [Rank<lanes>],
  after: [Rank<lanes>],
  places: Places<lanes>,
  wanted: Wanted,
) {
  require 0 <= site < network.sites.size, is_unranked(site, before)
  require every lane in 0..lanes {
    entry.site[lane] == site
      and identical(
        entry.strength[lane],
        wanted.strength_at(network.sites[site], places.at(lane), network.scales),
      )
  }

  require before.size <= wanted.limit, network.is_ranking(before, places, wanted)
  require is_insertion(after, before, entry, wanted.limit)
  claim after.size <= wanted.limit and network.is_ranking(after, places, wanted)
  claim every other in 0..network.sites.size {
    if other != site and is_unranked(other, before) { is_unranked(other, after) }
  }

  claim every other in 0..network.sites.size {
    every lane in 0..lanes {
      if other == site or network.is_settled(other, before, places, lane, wanted) {
        network.is_settled(other, after, places, lane, wanted)
      }
    }
  }

  prove every lane in 0..lanes { is_in_order(after, lane) } by {
    insertion_keeps_order(before, after, entry, wanted.limit, lane)
  }

  prove every lane in 0..lanes {
    every at, rank in before {
      after[at].matches(rank, lane)
        or (at + 1 < after.size and after[at + 1].matches(rank, lane))
        or (at + 1 == wanted.limit and after[at].beats(rank, lane))
    }
  }

  prove every lane in 0..lanes {
    (any rank in after { rank.site[lane] == site })
      or (after.size == wanted.limit and after[after.size - 1].beats(entry, lane))
  } by {
    entry_has_a_position(before, after, entry, wanted.limit, lane, after.size)
  }
}

proof fn weak_node_is_settled<lanes>(
  network: Network,
  entry: Pending<lanes>,
  needed: [F64; lanes],
  ranking: [Rank<lanes>],
  places: Places<lanes>,
  wanted: Wanted,
) {
  require entry.node < network.nodes.size, is_needed(needed, ranking, wanted)
  require every lane in 0..lanes {
    identical(entry.bounds[lane], network.nodes[entry.node].bound(places.at(lane), network.scales))
      and is_of_no_use(
        entry.bounds[lane],
        network.nodes[entry.node].earliest_site,
        needed,
        ranking,
        lane,
        wanted,
      )
  }

  claim every lane in 0..lanes {
    if network.has_sound_bounds(places.at(lane)) {
      every at, site in network.order {
        if network.spans(entry.node, at) { network.is_settled(site, ranking, places, lane, wanted) }
      }
    }
  }
}

proof fn weak_node_is_barred<lanes>(
  network: Network,
  entry: Pending<lanes>,
  bar: Bar,
  places: Places<lanes>,
  wanted: Wanted,
) {
  require entry.node < network.nodes.size, network.owns(bar.exempt), bar.strength > 0.0
  require bar.exempt.is_occupied.get(entry.node) == false, not entry.bounds[0] >= bar.strength
  require identical(entry.bounds[0], network.nodes[entry.node].bound(places.at(0), network.scales))

  claim if network.has_sound_bounds(places.at(0)) {
    every at, site in network.order {
      if network.spans(entry.node, at) { network.is_barred(site, places.at(0), wanted, bar) }
    }
  }
}

pub spec fn sites_in(neighbors: [Neighbor]) -> [Int] {
  neighbors.map(neighbor => Int(neighbor.site))
}

// A search's answer is the plain ranking of `scores`, if those are the admitted sites' strengths.
pub proof fn found_is_top(
  neighbors: [Neighbor],
  scores: [F64],
  network: Network,
  place: Place,
  wanted: Wanted,
) {
  require network.are_ranked(neighbors, place, wanted), scores.size == network.sites.size
  require every neighbor in neighbors { is_candidate(scores, neighbor.site) }
  require every site in 0..scores.size {
    if is_candidate(scores, site) {
      scores[site] > 0.0
        and identical(scores[site], network.strength_at(site, place, wanted))
        and network.accounts_for(site, neighbors, place, wanted)
    }
  }

  claim sites_in(neighbors) == top(scores, wanted.limit)
  claim every neighbor in neighbors { identical(network.strength(neighbor), scores[neighbor.site]) }

  top_is_unique(sites_in(neighbors), scores, wanted.limit)
}
