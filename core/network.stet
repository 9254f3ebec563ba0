// Finds the stations that say the most about a place.

import ./correlation { Place, Scales }
import ./station { Site }

pub data Neighbor {
  // An index in the network's sites.
  site: Size,
  correlation: F64,
  // The share of the forecast's variance at the place that this station alone would remove.
  strength: F64,
}

// A k-d tree over position, height and land fraction. It splits on terrain too, so that a cell at
// sea or on a peak can pass over the thousands of stations in a town beside it.
pub type Network {
  pub readonly sites: List<Site>,
  pub readonly scales: Scales,
  // The sites' indexes, arranged so that each node's are together.
  order: List<Size>,
  nodes: List<Node>,
}

// The sites in `order[start..end]` lie between the corners `low` and `high`. Unless the node is a
// leaf, its two halves are at `children` and just after it.
data Node { start: Size, end: Size, low: Place, high: Place, least_noise: F64, children: Size? }

const leaf_size = 8

pub fn Network.new(take sites: List<Site>, scales: Scales) -> Network {
  var order = List<Size>.filled_by(sites.size, index => index), nodes = List<Node>()
  if not sites.is_empty() { nodes.push(Node.around(sites, order, 0, sites.size)) }

  var at = 0
  while at < nodes.size {
    Node { start, end, .. } = nodes[at]
    if end - start > leaf_size {
      axis = nodes[at].widest_axis(scales)
      order[start..end].sort_by(index => axis.of(sites[index].place))
      middle = (start + end) / 2
      nodes[at].children = nodes.size
      nodes.push(Node.around(sites, order, start, middle))
      nodes.push(Node.around(sites, order, middle, end))
    }

    at += 1
  }

  Network { sites, scales, order, nodes }
}

type Axis = x | y | height | land_fraction

fn Axis.of(self, place: Place) -> F64 {
  match self {
    :x => place.x
    :y => place.y
    :height => place.height
    :land_fraction => place.land_fraction
  }
}

fn Node.around(sites: [Site], order: [Size], start: Size, end: Size) -> Node {
  first = sites[order[start]]
  var low = first.place, high = first.place, least_noise = first.noise
  for index in order[start..end] {
    low = combine(low, sites[index].place, (a, b) => min(a, b))
    high = combine(high, sites[index].place, (a, b) => max(a, b))
    least_noise = min(least_noise, sites[index].noise)
  }

  Node { start, end, low, high, least_noise, children: none }
}

fn combine(a: Place, b: Place, choose: fn(F64, F64) -> F64) -> Place {
  Place {
    x: choose(a.x, b.x),
    y: choose(a.y, b.y),
    height: choose(a.height, b.height),
    land_fraction: choose(a.land_fraction, b.land_fraction),
  }
}

// Returns the axis along which correlation falls the most from one side of the node to the other.
fn Node.widest_axis(self, scales: Scales) -> Axis {
  var widest = Axis.x, greatest_fall = 0.0
  for axis in Axis.all {
    // This is the slope of the correlation against the squared difference, near zero.
    slope = match axis {
      :x | :y => 10.0 / scales.reach_squared
      :height => 4.0 * scales.height_weight
      :land_fraction => 4.0 * scales.land_weight
    }

    fall = slope * (axis.of(@high) - axis.of(@low)).powi(2)
    if fall > greatest_fall { (widest, greatest_fall) = (axis, fall) }
  }

  widest
}

// No site in the node is stronger at the place than this. It has a margin for rounding.
fn Node.greatest_strength(self, place: Place, scales: Scales) -> F64 {
  nearest = combine(combine(place, @low, (a, b) => max(a, b)), @high, (a, b) => min(a, b))
  strength_of(scales.correlation(place, nearest), @least_noise) * 1.000_001
}

fn strength_of(correlation: F64, noise: F64) -> F64 { correlation * correlation / (1.0 + noise) }

// Returns the `limit` strongest sites in reach that `admits` allows, strongest first. Of two that
// tie, the earlier site is the stronger.
pub fn Network.strongest(
  self,
  place: Place,
  limit: Int,
  admits: fn(Neighbor) -> Bool,
) -> List<Neighbor> {
  require limit > 0

  var found = List<Neighbor>(), pending = List<(Size, F64)>()
  if not @nodes.is_empty() {
    pending.push((0, @nodes[0].greatest_strength(place, @scales)))
  }

  while pending.pop() is some((at, bound)) {
    if bound == 0.0 or (found.size == limit and bound < found[limit - 1].strength) { continue }

    node = @nodes[at]
    if node.children is some(first) {
      a = (first, @nodes[first].greatest_strength(place, @scales))
      b = (first + 1, @nodes[first + 1].greatest_strength(place, @scales))

      // The more promising half is searched first, so that the other can often be passed over.
      pending.push(if a.1 < b.1 { a } else { b })
      pending.push(if a.1 < b.1 { b } else { a })
      continue
    }

    for site in @order[node.start..node.end] {
      if not @scales.reaches(place, @sites[site].place) { continue }
      correlation = @scales.correlation(place, @sites[site].place)
      neighbor = Neighbor {
        site,
        correlation,
        strength: strength_of(correlation, @sites[site].noise),
      }

      if neighbor.strength > 0.0 and admits(neighbor) { offer(edit found, neighbor, limit) }
    }
  }

  found
}

// Adds a neighbor to a list that's strongest first, and keeps no more than `limit`.
fn offer(edit found: List<Neighbor>, neighbor: Neighbor, limit: Int) {
  var at = found.size
  while at > 0 and neighbor.is_stronger_than(found[at - 1]) { at -= 1 }
  found.insert(at, neighbor)
  found.truncate(limit)
}

fn Neighbor.is_stronger_than(self, other: Neighbor) -> Bool {
  @strength > other.strength or (@strength == other.strength and @site < other.site)
}
