// The stations as a tree, with a bound on how much those in each node can tell a place.

part network/search, network/subset, proofs/network, proofs/search

import ./correlation { Place, Places, Scales, taper_margin }
import ./lane_ranking {
  Rank, any_meets, entry_has_a_position, insert, insertion_keeps_needs, insertion_keeps_order,
  is_in_order, is_insertion, is_needed, is_of_no_use, is_unranked, loses_every_tie, raise,
}
import ./ranking { is_candidate, top, top_is_unique }
import ./settings { Settings }
import ./station { Site }
import ./wanted { Wanted, beats, correlation_strengthens, noise_weakens, strength_of }

// A k-d tree over position, height and land fraction. It splits on terrain too, so that a cell at
// sea or on a peak can pass over the thousands of stations in a town beside it.
pub type Network {
  pub readonly sites: List<Site>,
  pub readonly scales: Scales,
  // The sites' indexes, arranged so that each node's are together.
  order: List<Size>,
  // Where each site is in `order`.
  positions: List<Size>,
  nodes: List<Node>,
}
  claim lists_each_once(@order, @sites.size) and is_inverse(@positions, @order)
  claim is_tree(@nodes, @order.size) and are_descending(@nodes)
  claim if are_finite(@sites) {
    every node in @nodes { node.holds_its_sites(@sites, @order) }
  }

// The sites in `order[start..end]` lie between the corners `low` and `high`. Unless the node is a
// leaf, its two halves are at `children` and just after it.
data Node {
  start: Size,
  end: Size,
  low: Place,
  high: Place,
  least_noise: F64,
  earliest_site: Size,
  children: Size? = none,
}

const leaf_size = 8

pub fn Network.new(take sites: List<Site>, scales: Scales) -> Network {
  claim identical(result.sites, sites) and identical(result.scales, scales)

  var order = List<Size>.filled_by(sites.size, index => index), nodes = List<Node>()
  if not sites.is_empty() { nodes.push(Node.around(sites, order, 0, sites.size)) }

  var at = 0
  while at < nodes.size {
    invariant is_tree(nodes, order.size)
    invariant are_nested(nodes, at) and are_descending(nodes)
    invariant if are_finite(sites) {
      every node in nodes { node.holds_its_sites(sites, order) }
    }

    Node { start, end, .. } = nodes[at]
    if end - start > leaf_size {
      axis = nodes[at].widest_axis(scales)
      sort_along(axis, edit order, start, end, sites)
      middle = (start + end) / 2
      nodes[at].children = nodes.size
      nodes.push(Node.around(sites, order, start, middle))
      nodes.push(Node.around(sites, order, middle, end))
    }

    at += 1
  }

  Network { sites, scales, positions: inverse_of(order), order, nodes }
}

fn inverse_of(order: [Size]) -> List<Size> {
  proved require lists_each_once(order, order.size)
  claim is_inverse(result, order)

  var positions = List<Size>.filled(order.size, 0)
  for at, site in order { positions[site] = at }

  positions
}

type Axis = x | y | height | land_fraction

fn Axis.of(self, place: Place) -> F64 {
  match self {
    :x => place.x
    :y => place.y
    :height => place.height
    :land_fraction => place.land_fraction
  }
}

fn sort_along(axis: Axis, edit order: [Size], start: Size, end: Size, sites: [Site]) {
  proved require lists_each_once(order, sites.size) and start <= end <= order.size
  claim lists_each_once(order, sites.size)
  claim every at in 0..order.size {
    if start <= at < end {
      any from in start..end { order[at] == (old order)[from] }
    } else {
      order[at] == (old order)[at]
    }
  }

  order[start..end].sort_by(index => axis.of(sites[index].place))
  proof pigeonhole_in_range(order, site => Int(site), 0, sites.size)
}

fn Node.around(sites: [Site], order: [Size], start: Size, end: Size) -> Node {
  claim result.start == start and result.end == end and result.children is none
  claim if are_finite(sites) { result.holds_its_sites(sites, order) }

  first = sites[order[start]]
  var low = first.place, high = first.place, least_noise = first.noise
  var earliest_site = order[start]
  for at in start..end {
    invariant if are_finite(sites) {
      low.is_finite()
        and high.is_finite()
        and least_noise >= 0.0
        and Node { start, end: Size(at), low, high, least_noise, earliest_site }.holds_its_sites(
          sites, order,
        )
    }

    index = order[at]
    low = combine(low, sites[index].place, (a, b) => min(a, b))
    high = combine(high, sites[index].place, (a, b) => max(a, b))
    least_noise = min(least_noise, sites[index].noise)
    earliest_site = min(earliest_site, index)
  }

  Node { start, end, low, high, least_noise, earliest_site }
}

fn combine(a: Place, b: Place, choose: fn(F64, F64) -> F64) -> Place {
  Place {
    x: choose(a.x, b.x),
    y: choose(a.y, b.y),
    height: choose(a.height, b.height),
    land_fraction: choose(a.land_fraction, b.land_fraction),
  }
}

// Returns the axis along which correlation falls the most from one side of the node to the other.
fn Node.widest_axis(self, scales: Scales) -> Axis {
  // If the fall is lost in rounding on every axis, the sites tie, and are best kept in their order.
  var widest = if @low.y < @high.y { Axis.y } else { Axis.x }, greatest_fall = F64.epsilon()
  for axis in Axis.all {
    // This is the slope of the correlation against the squared difference, near zero.
    slope = match axis {
      :x | :y => 10.0 / scales.reach_squared
      :height => 4.0 * scales.height_weight
      :land_fraction => 4.0 * scales.land_weight
    }

    fall = slope * (axis.of(@high) - axis.of(@low)).powi(2)
    if fall > greatest_fall { (widest, greatest_fall) = (axis, fall) }
  }

  widest
}

// Returns a strength that none of the node's sites exceeds at this place.
inline fn Node.bound(self, place: Place, scales: Scales) -> F64 {
  nearest = @nearest_to(place)

  // Only distances round out of order. So sites at one position need no margin, whatever their
  // terrain, and it would hide that they tie.
  margin = if @low.x == @high.x and @low.y == @high.y { 0.0 } else { taper_margin }
  strength = strength_of(scales.most_correlation(place, nearest, margin), @least_noise)
  if scales.reaches(place, nearest) { strength } else { 0.0 }
}

inline fn Node.nearest_to(self, place: Place) -> Place {
  Place {
    x: nearest_in(place.x, @low.x, @high.x),
    y: nearest_in(place.y, @low.y, @high.y),
    height: nearest_in(place.height, @low.height, @high.height),
    land_fraction: nearest_in(place.land_fraction, @low.land_fraction, @high.land_fraction),
  }
}

inline fn nearest_in(value: F64, low: F64, high: F64) -> F64 {
  raised = if value > low { value } else { low }
  if raised < high { raised } else { high }
}
