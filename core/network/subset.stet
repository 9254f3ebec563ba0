// A set of a network's sites that knows which nodes of the tree they're in.

part of network

// Some of a network's sites. A search for them can pass over the nodes that have none.
pub type Subset {
  pub readonly is_in: List<Bool> = [],
  // For each node, whether any of its sites is in.
  is_occupied: List<Bool> = [],
}

// Whether it's a subset of this network's sites.
pub spec fn Network.owns(self, subset: Subset) -> Bool {
  subset.is_in.size == @sites.size and @marks(subset.is_occupied, subset.is_in)
}

pub fn Network.subset(self, take is_in: List<Bool>) -> Subset {
  proved require is_in.size == @sites.size
  claim @owns(result) and result.is_in == is_in

  is_occupied = @nodes.map(node => @order[node.start..node.end].any(site => is_in[site]))
  Subset { is_in, is_occupied }
}

pub fn Subset.add(edit self, site: Size, network: Network) {
  proved require network.owns(self) and site < network.sites.size
  claim network.owns(self) and @is_in == (old @is_in).with_item_at(site, true)

  position = network.positions[site]
  var at: Size = 0
  loop {
    invariant network.owns(self) and network.spans(at, position)
    invariant every above in 0..at { not network.spans(above, position) or @is_occupied[above] }

    @is_occupied[at] = true
    first = network.nodes[at].children else break
    at = if position < network.nodes[first].end { first } else { first + 1 }
  }

  @is_in[site] = true
}

// Whether every node that has one of the sites is occupied.
spec fn Network.marks(self, is_occupied: [Bool], is_in: [Bool]) -> Bool {
  opaque

  is_occupied.size == @nodes.size and every index, node in @nodes {
    is_occupied[index] or every at in node.start..node.end { is_in.get(@order[at]) == false }
  }
}
