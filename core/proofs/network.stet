// The terms in which the tree and its bounds are proved.

part of network

spec fn lists_each_once(order: [Size], size: Int) -> Bool {
  order.size == size
    and order.all_distinct(site => site)
    and (every site in order { site < size })
    and every site in 0..size { order.has(site) }
}

// Whether the first node spans all of `size` positions, and each node's halves share out its own.
spec fn is_tree(nodes: [Node], size: Int) -> Bool {
  (if nodes.is_empty() { size == 0 } else { nodes[0].start == 0 and nodes[0].end == size })
    and every node in nodes {
      node.start <= node.end <= size
        and if node.children is some(first) {
          first + 1 < nodes.size
            and nodes[first].start == node.start
            and nodes[first].end == nodes[first + 1].start
            and nodes[first + 1].end == node.end
        } else {
          true
        }
    }
}

// Whether the nodes that overlap an earlier one come no sooner than its halves. So a walk down to a
// position passes every node that spans it.
spec fn are_descending(nodes: [Node]) -> Bool {
  every inner, small in nodes {
    every outer in 0..inner {
      nodes[outer].end <= small.start
        or small.end <= nodes[outer].start
        or (nodes[outer].children is some(first) and first <= inner)
    }
  }
}

spec fn is_inverse(positions: [Size], order: [Size]) -> Bool {
  positions.size == order.size and every at, site in order { positions.get(site) == some(Size(at)) }
}

spec fn Network.spans(self, node: Int, at: Int) -> Bool {
  0 <= node < @nodes.size and @nodes[node].start <= at < @nodes[node].end
}

spec fn Node.holds(self, site: Site) -> Bool {
  place = site.place
  @low.x <= place.x <= @high.x
    and @low.y <= place.y <= @high.y
    and @low.height <= place.height <= @high.height
    and @low.land_fraction <= place.land_fraction <= @high.land_fraction
    and 0.0 <= @least_noise <= site.noise
}

spec fn Node.holds_its_sites(self, sites: [Site], order: [Size]) -> Bool {
  every at in @start..@end {
    at < order.size and @earliest_site <= order[at] < sites.size and @holds(sites[order[at]])
  }
}

// Whether each node from `next` on only overlaps earlier ones that contain it.
spec fn are_nested(nodes: [Node], next: Int) -> Bool {
  every inner, small in nodes {
    every outer, large in nodes {
      inner < next
        or inner == outer
        or large.end <= small.start
        or small.end <= large.start
        or (outer < next and large.start <= small.start and small.end <= large.end)
    }
  }
}

pub spec fn are_finite(sites: [Site]) -> Bool {
  every site in sites { site.is_finite() }
}

// Whether no site is stronger at this place than the bound of a node that it's in, or comes before
// the node's earliest. `bounds_hold` shows that it's so unless a value or a setting is absurd.
pub spec fn Network.has_sound_bounds(self, place: Place) -> Bool {
  every node in @nodes {
    every at in node.start..node.end {
      site = @sites[@order[at]]
      strength = strength_of(@scales.correlation(place, site.place), site.noise)
      node.earliest_site <= @order[at]
        and (not strength >= F64.smallest_normal() or strength <= node.bound(place, @scales))
    }
  }
}

// Whether the network has these settings' scales, and its bounds hold at each of its sites.
pub spec fn Network.is_sound(self, settings: Settings) -> Bool {
  opaque

  identical(@scales, Scales.of(settings)) and every site in @sites { @has_sound_bounds(site.place) }
}

proof fn bound_holds(node: Node, site: Site, place: Place, settings: Settings) {
  spec strength = strength_of(Scales.of(settings).correlation(place, site.place), site.noise)

  require settings.has_ordinary_scales(),
    place.is_finite(),
    site.place.is_finite(),
    node.holds(site),
    strength > 0.0

  claim strength <= node.bound(place, Scales.of(settings))

  (scales, nearest) = (Scales.of(settings), node.nearest_to(place))
  margin = if node.low.x == node.high.x and node.low.y == node.high.y { 0.0 } else { taper_margin }
  correlation.nearer_correlates_more(place, nearest, site.place, margin, settings)
  correlation_strengthens(
    scales.correlation(place, site.place),
    scales.most_correlation(place, nearest, margin),
    site.noise,
  )
  noise_weakens(scales.most_correlation(place, nearest, margin), node.least_noise, site.noise)
}

pub proof fn bounds_hold(network: Network, settings: Settings) {
  require settings.has_ordinary_scales(),
    are_finite(network.sites),
    identical(network.scales, Scales.of(settings))
  claim every place: Place { not place.is_finite() or network.has_sound_bounds(place) }
  claim network.is_sound(settings)

  prove every place: Place {
    every node in network.nodes {
      every at in node.start..node.end {
        site = network.sites[network.order[at]]
        strength = strength_of(network.scales.correlation(place, site.place), site.noise)
        if place.is_finite() and strength > 0.0 {
          strength <= node.bound(place, network.scales)
        } else {
          true
        }
      }
    }
  } by {
    site = network.sites[network.order[at]]
    if place.is_finite()
        and strength_of(network.scales.correlation(place, site.place), site.noise) > 0.0 {
      bound_holds(node, site, place, settings)
    }
  }
}
