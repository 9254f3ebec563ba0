// The terms in which the tree and its search are proved.

part of network

spec fn lists_each_once(order: [Size], size: Int) -> Bool {
  order.size == size
    and order.all_distinct(site => site)
    and (every site in order { site < size })
    and every site in 0..size { order.has(site) }
}

// Whether the first node spans all of `size` positions, and each node's halves share out its own.
spec fn is_tree(nodes: [Node], size: Int) -> Bool {
  (if nodes.is_empty() { size == 0 } else { nodes[0].start == 0 and nodes[0].end == size })
    and every node in nodes {
      node.start <= node.end <= size
        and if node.children is some(first) {
          first + 1 < nodes.size
            and nodes[first].start == node.start
            and nodes[first].end == nodes[first + 1].start
            and nodes[first + 1].end == node.end
        } else {
          true
        }
    }
}

// Whether the nodes that overlap an earlier one come no sooner than its halves. So a walk down to a
// position passes every node that spans it.
spec fn are_descending(nodes: [Node]) -> Bool {
  every inner, small in nodes {
    every outer in 0..inner {
      nodes[outer].end <= small.start
        or small.end <= nodes[outer].start
        or (nodes[outer].children is some(first) and first <= inner)
    }
  }
}

spec fn is_inverse(positions: [Size], order: [Size]) -> Bool {
  positions.size == order.size and every at, site in order { positions.get(site) == some(Size(at)) }
}

// Whether every node that has one of the sites is occupied.
spec fn Network.marks(self, is_occupied: [Bool], is_in: [Bool]) -> Bool {
  opaque

  is_occupied.size == @nodes.size and every index, node in @nodes {
    is_occupied[index] or every at in node.start..node.end { is_in.get(@order[at]) == false }
  }
}

spec fn Rank.matches(self, other: Rank<lanes>, lane: Int) -> Bool {
  require 0 <= lane < lanes

  identical(@strength[lane], other.strength[lane]) and @site[lane] == other.site[lane]
}

spec fn Rank.beats(self, other: Rank<lanes>, lane: Int) -> Bool {
  require 0 <= lane < lanes

  beats(@strength[lane], @site[lane], other.strength[lane], other.site[lane])
}

spec fn is_in_order<lanes>(ranking: [Rank<lanes>], lane: Int) -> Bool {
  require 0 <= lane < lanes

  every j in 0..ranking.size {
    ranking[j].strength[lane] >= 0.0 and every i in 0..j { ranking[i].beats(ranking[j], lane) }
  }
}

// What an insertion is moving down when it gets to `at`.
spec fn displaced<lanes>(
  ranking: [Rank<lanes>],
  entry: Rank<lanes>,
  at: Int,
  lane: Int,
) -> Rank<lanes> {
  require 0 <= lane < lanes, 0 <= at <= ranking.size

  if at > 0 and entry.beats(ranking[at - 1], lane) { ranking[at - 1] } else { entry }
}

spec fn after_insert<lanes>(
  ranking: [Rank<lanes>],
  entry: Rank<lanes>,
  at: Int,
  lane: Int,
) -> Rank<lanes> {
  require 0 <= lane < lanes, 0 <= at <= ranking.size

  if at < ranking.size and not entry.beats(ranking[at], lane) {
    ranking[at]
  } else {
    displaced(ranking, entry, at, lane)
  }
}

spec fn is_insertion<lanes>(
  after: [Rank<lanes>],
  before: [Rank<lanes>],
  entry: Rank<lanes>,
  limit: Int,
) -> Bool {
  opaque

  after.size == before.size + (if before.size < limit { 1 } else { 0 }) and every lane in 0..lanes {
    if is_in_order(before, lane) and entry.strength[lane] >= 0.0 {
      every at, rank in after { rank.matches(after_insert(before, entry, at, lane), lane) }
    }
  }
}

// Whether each lane has real sites with their merits, in order.
spec fn Network.is_ranking<lanes>(
  self,
  ranking: [Rank<lanes>],
  places: Places<lanes>,
  wanted: Wanted,
) -> Bool {
  opaque

  every lane in 0..lanes {
    is_in_order(ranking, lane) and every rank in ranking {
      0 <= rank.site[lane] < @sites.size
        and identical(
          rank.strength[lane],
          wanted.merit(@sites[rank.site[lane]], places.at(lane), @scales),
        )
    }
  }
}

spec fn is_unranked<lanes>(site: Int, ranking: [Rank<lanes>]) -> Bool {
  every rank in ranking {
    every lane in 0..lanes { rank.site[lane] != site }
  }
}

// Whether a lane has no more use for a site, as it's unwanted, ranked or crowded out.
spec fn Network.is_settled<lanes>(
  self,
  site: Int,
  ranking: [Rank<lanes>],
  places: Places<lanes>,
  lane: Int,
  wanted: Wanted,
) -> Bool {
  opaque

  require 0 <= lane < lanes, 0 <= site < @sites.size

  merit = wanted.merit(@sites[site], places.at(lane), @scales)
  merit == 0.0
    or (any rank in ranking { rank.site[lane] == site })
    or (ranking.size == wanted.limit
      and beats(
        ranking[ranking.size - 1].strength[lane],
        ranking[ranking.size - 1].site[lane],
        merit,
        site,
      ))
}

// Whether a site that's weaker than `needed` is of no use.
spec fn is_needed<lanes>(needed: [F64; lanes], ranking: [Rank<lanes>], wanted: Wanted) -> Bool {
  every lane in 0..lanes {
    needed[lane] <= F64.smallest_normal()
      or needed[lane] <= wanted.stronger_than
      or (ranking.size == wanted.limit and needed[lane] <= ranking[ranking.size - 1].strength[lane])
  }
}

spec fn Network.spans(self, node: Int, at: Int) -> Bool {
  0 <= node < @nodes.size and @nodes[node].start <= at < @nodes[node].end
}

spec fn Network.is_pending<lanes>(self, at: Int, pending: [Pending<lanes>]) -> Bool {
  any entry in pending { @spans(entry.node, at) }
}

spec fn Network.are_apart<lanes>(self, pending: [Pending<lanes>]) -> Bool {
  every j in 0..pending.size {
    every i in 0..j {
      every at in 0..@order.size {
        not (@spans(pending[i].node, at) and @spans(pending[j].node, at))
      }
    }
  }
}

spec fn Network.are_bounded<lanes>(self, pending: [Pending<lanes>], places: Places<lanes>) -> Bool {
  every entry in pending {
    entry.node < @nodes.size and every lane in 0..lanes {
      identical(entry.bounds[lane], @nodes[entry.node].bound(places.at(lane), @scales))
    }
  }
}

// Whether the neighbors are one lane of the ranking, up to its first empty position.
spec fn Network.is_column<lanes>(
  self,
  neighbors: [Neighbor],
  ranking: [Rank<lanes>],
  lane: Int,
  place: Place,
) -> Bool {
  neighbors.size <= ranking.size
    and (neighbors.size == ranking.size
      or (0 <= lane < lanes and ranking[neighbors.size].strength[lane] == 0.0))
    and every at, neighbor in neighbors {
      0 <= lane < lanes
        and ranking[at].strength[lane] != 0.0
        and neighbor.site == ranking[at].site[lane]
        and neighbor.site < @sites.size
        and identical(neighbor.correlation, @scales.correlation(place, @sites[neighbor.site].place))
    }
}

proof fn column_is_ranked<lanes>(
  network: Network,
  neighbors: [Neighbor],
  ranking: [Rank<lanes>],
  places: Places<lanes>,
  lane: Int,
  wanted: Wanted,
) {
  require 0 <= lane < lanes,
    ranking.size <= wanted.limit,
    network.is_ranking(ranking, places, wanted)
  require network.is_column(neighbors, ranking, lane, places.at(lane))
  claim network.are_ranked(neighbors, places.at(lane), wanted)
  claim every neighbor in neighbors {
    neighbor.site < network.sites.size and not is_unranked(neighbor.site, ranking)
  }

  claim every site in 0..network.sites.size {
    if network.is_settled(site, ranking, places, lane, wanted) {
      network.accounts_for(site, neighbors, places.at(lane), wanted)
    }
  }
}

// An insertion settles its own site, and a site that it pushes out is crowded out.
proof fn insertion_settles<lanes>(
  network: Network,
  site: Int,
  entry: Rank<lanes>,
  before: [Rank<lanes>],
  after: [Rank<lanes>],
  places: Places<lanes>,
  wanted: Wanted,
) {
  require 0 <= site < network.sites.size, is_unranked(site, before)
  require every lane in 0..lanes {
    entry.site[lane] == site
      and identical(
        entry.strength[lane],
        wanted.merit(network.sites[site], places.at(lane), network.scales),
      )
  }

  require before.size <= wanted.limit, network.is_ranking(before, places, wanted)
  require is_insertion(after, before, entry, wanted.limit)
  claim after.size <= wanted.limit and network.is_ranking(after, places, wanted)
  claim every other in 0..network.sites.size {
    if other != site and is_unranked(other, before) { is_unranked(other, after) }
  }

  claim every other in 0..network.sites.size {
    every lane in 0..lanes {
      if other == site or network.is_settled(other, before, places, lane, wanted) {
        network.is_settled(other, after, places, lane, wanted)
      }
    }
  }

  prove every lane in 0..lanes { is_in_order(after, lane) } by {
    insertion_keeps_order(before, after, entry, wanted.limit, lane)
  }

  prove every lane in 0..lanes {
    every at, rank in before {
      after[at].matches(rank, lane)
        or (at + 1 < after.size and after[at + 1].matches(rank, lane))
        or (at + 1 == wanted.limit and after[at].beats(rank, lane))
    }
  }

  prove every lane in 0..lanes {
    (any rank in after { rank.site[lane] == site })
      or (after.size == wanted.limit and after[after.size - 1].beats(entry, lane))
  } by {
    entry_has_a_position(before, after, entry, wanted.limit, lane, after.size)
  }
}

proof fn insertion_keeps_needs<lanes>(
  needed: [F64; lanes],
  entry: Rank<lanes>,
  before: [Rank<lanes>],
  after: [Rank<lanes>],
  wanted: Wanted,
) {
  require every lane in 0..lanes { is_in_order(before, lane) and entry.strength[lane] >= 0.0 }
  require is_insertion(after, before, entry, wanted.limit), is_needed(needed, before, wanted)
  claim is_needed(needed, after, wanted)
}

proof fn insertion_keeps_order<lanes>(
  before: [Rank<lanes>],
  after: [Rank<lanes>],
  entry: Rank<lanes>,
  limit: Int,
  lane: Int,
) {
  require 0 <= lane < lanes, is_insertion(after, before, entry, limit)
  require is_in_order(before, lane), entry.strength[lane] >= 0.0
  require every rank in before { rank.beats(entry, lane) or entry.beats(rank, lane) }
  claim is_in_order(after, lane)

  prove every j in 0..after.size {
    every i in 0..j {
      after_insert(before, entry, i, lane).beats(after_insert(before, entry, j, lane), lane)
    }
  }
}

proof fn entry_has_a_position<lanes>(
  before: [Rank<lanes>],
  after: [Rank<lanes>],
  entry: Rank<lanes>,
  limit: Int,
  lane: Int,
  count: Int,
) {
  require 0 <= lane < lanes, 0 <= count <= after.size, is_insertion(after, before, entry, limit)
  require is_in_order(before, lane), entry.strength[lane] >= 0.0
  claim (any rank in after { rank.matches(entry, lane) })
    or (count <= before.size and every at in 0..count { not entry.beats(before[at], lane) })

  if count > 0 {
    entry_has_a_position(before, after, entry, limit, lane, count - 1)
  }
}

// Whether a lane would have no use for a site that's no stronger and no earlier than this.
spec fn is_of_no_use<lanes>(
  strength: F64,
  site: Int,
  needed: [F64; lanes],
  ranking: [Rank<lanes>],
  lane: Int,
  wanted: Wanted,
) -> Bool {
  require 0 <= lane < lanes

  not strength >= needed[lane]
    or (ranking.size == wanted.limit
      and strength <= ranking[ranking.size - 1].strength[lane]
      and ranking[ranking.size - 1].site[lane] < site)
}

proof fn weak_node_is_settled<lanes>(
  network: Network,
  entry: Pending<lanes>,
  needed: [F64; lanes],
  ranking: [Rank<lanes>],
  places: Places<lanes>,
  wanted: Wanted,
) {
  require entry.node < network.nodes.size, is_needed(needed, ranking, wanted)
  require every lane in 0..lanes {
    identical(entry.bounds[lane], network.nodes[entry.node].bound(places.at(lane), network.scales))
      and is_of_no_use(
        entry.bounds[lane],
        network.nodes[entry.node].earliest_site,
        needed,
        ranking,
        lane,
        wanted,
      )
  }

  claim every lane in 0..lanes {
    if network.has_sound_bounds(places.at(lane)) {
      every at, site in network.order {
        if network.spans(entry.node, at) { network.is_settled(site, ranking, places, lane, wanted) }
      }
    }
  }
}

proof fn weak_node_is_barred<lanes>(
  network: Network,
  entry: Pending<lanes>,
  bar: F64,
  exempt: Subset,
  places: Places<lanes>,
  wanted: Wanted,
) {
  require entry.node < network.nodes.size, network.owns(exempt), bar > 0.0
  require exempt.is_occupied.get(entry.node) == false
  require every lane in 0..lanes {
    identical(entry.bounds[lane], network.nodes[entry.node].bound(places.at(lane), network.scales))
      and not entry.bounds[lane] >= bar
  }

  claim every lane in 0..lanes {
    if network.has_sound_bounds(places.at(lane)) {
      every at, site in network.order {
        if network.spans(entry.node, at) {
          is_barred(site, network.merit(site, places.at(lane), wanted), bar, exempt)
        }
      }
    }
  }
}

pub spec fn sites_in(neighbors: [Neighbor]) -> [Int] {
  neighbors.map(neighbor => Int(neighbor.site))
}

// A search's answer is the plain ranking of `scores`, if those are the admitted sites' merits.
pub proof fn found_is_top(
  neighbors: [Neighbor],
  scores: [F64],
  network: Network,
  place: Place,
  wanted: Wanted,
) {
  require network.are_ranked(neighbors, place, wanted), scores.size == network.sites.size
  require every neighbor in neighbors { is_candidate(scores, neighbor.site) }
  require every site in 0..scores.size {
    if is_candidate(scores, site) {
      scores[site] > 0.0
        and identical(scores[site], network.merit(site, place, wanted))
        and network.accounts_for(site, neighbors, place, wanted)
    }
  }

  claim sites_in(neighbors) == top(scores, wanted.limit)
  claim every neighbor in neighbors { identical(network.strength(neighbor), scores[neighbor.site]) }

  top_is_unique(sites_in(neighbors), scores, wanted.limit)
}

spec fn Node.holds(self, site: Site) -> Bool {
  place = site.place
  @low.x <= place.x <= @high.x
    and @low.y <= place.y <= @high.y
    and @low.height <= place.height <= @high.height
    and @low.land_fraction <= place.land_fraction <= @high.land_fraction
    and 0.0 <= @least_noise <= site.noise
}

spec fn Node.holds_its_sites(self, sites: [Site], order: [Size]) -> Bool {
  every at in @start..@end {
    at < order.size and @earliest_site <= order[at] < sites.size and @holds(sites[order[at]])
  }
}

// Whether each node from `next` on only overlaps earlier ones that contain it.
spec fn are_nested(nodes: [Node], next: Int) -> Bool {
  every inner, small in nodes {
    every outer, large in nodes {
      inner < next
        or inner == outer
        or large.end <= small.start
        or small.end <= large.start
        or (outer < next and large.start <= small.start and small.end <= large.end)
    }
  }
}

pub proof fn noise_weakens(correlation: F64, less: F64, more: F64) {
  require 0.0 <= less <= more
  claim if strength_of(correlation, more) > 0.0 {
    strength_of(correlation, more) <= strength_of(correlation, less)
  }

  prove 1.0 <= 1.0 + less <= 1.0 + more
  prove 0.0 <= 1.0 / (1.0 + more) <= 1.0 / (1.0 + less) <= 1.0
}

proof fn bound_holds(node: Node, site: Site, place: Place, settings: Settings) {
  spec strength = strength_of(Scales.of(settings).correlation(place, site.place), site.noise)

  require settings.has_ordinary_scales(),
    place.is_finite(),
    site.place.is_finite(),
    node.holds(site),
    strength > 0.0

  claim strength <= node.bound(place, Scales.of(settings))

  (scales, nearest) = (Scales.of(settings), node.nearest_to(place))
  margin = if node.low.x == node.high.x and node.low.y == node.high.y { 0.0 } else { taper_margin }
  correlation.nearer_correlates_more(place, nearest, site.place, margin, settings)
  correlation_strengthens(
    scales.correlation(place, site.place),
    scales.most_correlation(place, nearest, margin),
    site.noise,
  )
  noise_weakens(scales.most_correlation(place, nearest, margin), node.least_noise, site.noise)
}

proof fn correlation_strengthens(less: F64, more: F64, noise: F64) {
  require 0.0 <= less <= more, noise >= 0.0, strength_of(less, noise) > 0.0
  claim strength_of(less, noise) <= strength_of(more, noise)

  correlation.squares_keep_order(less, more)
  prove 0.0 < 1.0 / (1.0 + noise) <= 1.0
}

pub proof fn bounds_hold(network: Network, settings: Settings) {
  require settings.has_ordinary_scales(),
    are_finite(network.sites),
    identical(network.scales, Scales.of(settings))
  claim every place: Place { not place.is_finite() or network.has_sound_bounds(place) }
  claim network.is_sound(settings)

  prove every place: Place {
    every node in network.nodes {
      every at in node.start..node.end {
        site = network.sites[network.order[at]]
        strength = strength_of(network.scales.correlation(place, site.place), site.noise)
        if place.is_finite() and strength > 0.0 {
          strength <= node.bound(place, network.scales)
        } else {
          true
        }
      }
    }
  } by {
    site = network.sites[network.order[at]]
    if place.is_finite()
        and strength_of(network.scales.correlation(place, site.place), site.noise) > 0.0 {
      bound_holds(node, site, place, settings)
    }
  }
}
