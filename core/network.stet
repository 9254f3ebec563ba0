// Finds the stations that say the most about a place.

part proofs/network

import ./correlation { Place, Places, Scales, taper_margin }
import ./ranking { is_candidate, top, top_is_unique }
import ./settings { Settings }
import ./station { Site }

// `site` is an index in the network's sites.
pub data Neighbor { site: Size, correlation: F64 }

// A k-d tree over position, height and land fraction. It splits on terrain too, so that a cell at
// sea or on a peak can pass over the thousands of stations in a town beside it.
pub type Network {
  pub readonly sites: List<Site>,
  pub readonly scales: Scales,
  // The sites' indexes, arranged so that each node's are together.
  order: List<Size>,
  // Where each site is in `order`.
  positions: List<Size>,
  nodes: List<Node>,
}
  claim lists_each_once(@order, @sites.size) and is_inverse(@positions, @order)
  claim is_tree(@nodes, @order.size) and are_descending(@nodes)
  claim if are_finite(@sites) {
    every node in @nodes { node.holds_its_sites(@sites, @order) }
  }

// The sites in `order[start..end]` lie between the corners `low` and `high`. Unless the node is a
// leaf, its two halves are at `children` and just after it.
data Node {
  start: Size,
  end: Size,
  low: Place,
  high: Place,
  least_noise: F64,
  earliest_site: Size,
  children: Size? = none,
}

const leaf_size = 8

pub fn Network.new(take sites: List<Site>, scales: Scales) -> Network {
  claim identical(result.sites, sites) and identical(result.scales, scales)

  var order = List<Size>.filled_by(sites.size, index => index), nodes = List<Node>()
  if not sites.is_empty() { nodes.push(Node.around(sites, order, 0, sites.size)) }

  var at = 0
  while at < nodes.size {
    invariant is_tree(nodes, order.size)
    invariant are_nested(nodes, at) and are_descending(nodes)
    invariant if are_finite(sites) {
      every node in nodes { node.holds_its_sites(sites, order) }
    }

    Node { start, end, .. } = nodes[at]
    if end - start > leaf_size {
      axis = nodes[at].widest_axis(scales)
      sort_along(axis, edit order, start, end, sites)
      middle = (start + end) / 2
      nodes[at].children = nodes.size
      nodes.push(Node.around(sites, order, start, middle))
      nodes.push(Node.around(sites, order, middle, end))
    }

    at += 1
  }

  Network { sites, scales, positions: inverse_of(order), order, nodes }
}

fn inverse_of(order: [Size]) -> List<Size> {
  proved require lists_each_once(order, order.size)
  claim is_inverse(result, order)

  var positions = List<Size>.filled(order.size, 0)
  for at, site in order { positions[site] = at }

  positions
}

// Some of a network's sites. A search for them can pass over the nodes that have none.
pub type Subset {
  pub readonly is_in: List<Bool> = [],
  // For each node, whether any of its sites is in.
  is_occupied: List<Bool> = [],
}

// Whether it's a subset of this network's sites.
pub spec fn Network.owns(self, subset: Subset) -> Bool {
  subset.is_in.size == @sites.size and @marks(subset.is_occupied, subset.is_in)
}

pub fn Network.subset(self, take is_in: List<Bool>) -> Subset {
  proved require is_in.size == @sites.size
  claim @owns(result) and result.is_in == is_in

  is_occupied = @nodes.map(node => @order[node.start..node.end].any(site => is_in[site]))
  Subset { is_in, is_occupied }
}

pub fn Subset.add(edit self, site: Size, network: Network) {
  proved require network.owns(self) and site < network.sites.size
  claim network.owns(self) and @is_in == (old @is_in).with_item_at(site, true)

  position = network.positions[site]
  var at: Size = 0
  loop {
    invariant network.owns(self) and network.spans(at, position)
    invariant every above in 0..at { not network.spans(above, position) or @is_occupied[above] }

    @is_occupied[at] = true
    first = network.nodes[at].children else break
    at = if position < network.nodes[first].end { first } else { first + 1 }
  }

  @is_in[site] = true
}

type Axis = x | y | height | land_fraction

fn Axis.of(self, place: Place) -> F64 {
  match self {
    :x => place.x
    :y => place.y
    :height => place.height
    :land_fraction => place.land_fraction
  }
}

fn sort_along(axis: Axis, edit order: [Size], start: Size, end: Size, sites: [Site]) {
  proved require lists_each_once(order, sites.size) and start <= end <= order.size
  claim lists_each_once(order, sites.size)
  claim every at in 0..order.size {
    if start <= at < end {
      any from in start..end { order[at] == (old order)[from] }
    } else {
      order[at] == (old order)[at]
    }
  }

  order[start..end].sort_by(index => axis.of(sites[index].place))
  proof pigeonhole_in_range(order, site => Int(site), 0, sites.size)
}

fn Node.around(sites: [Site], order: [Size], start: Size, end: Size) -> Node {
  claim result.start == start and result.end == end and result.children is none
  claim if are_finite(sites) { result.holds_its_sites(sites, order) }

  first = sites[order[start]]
  var low = first.place, high = first.place, least_noise = first.noise
  var earliest_site = order[start]
  for at in start..end {
    invariant if are_finite(sites) {
      low.is_finite()
        and high.is_finite()
        and least_noise >= 0.0
        and Node { start, end: Size(at), low, high, least_noise, earliest_site }.holds_its_sites(
          sites, order,
        )
    }

    index = order[at]
    low = combine(low, sites[index].place, (a, b) => min(a, b))
    high = combine(high, sites[index].place, (a, b) => max(a, b))
    least_noise = min(least_noise, sites[index].noise)
    earliest_site = min(earliest_site, index)
  }

  Node { start, end, low, high, least_noise, earliest_site }
}

fn combine(a: Place, b: Place, choose: fn(F64, F64) -> F64) -> Place {
  Place {
    x: choose(a.x, b.x),
    y: choose(a.y, b.y),
    height: choose(a.height, b.height),
    land_fraction: choose(a.land_fraction, b.land_fraction),
  }
}

// Returns the axis along which correlation falls the most from one side of the node to the other.
fn Node.widest_axis(self, scales: Scales) -> Axis {
  // If the fall is lost in rounding on every axis, the sites tie, and are best kept in their order.
  var widest = if @low.y < @high.y { Axis.y } else { Axis.x }, greatest_fall = F64.epsilon()
  for axis in Axis.all {
    // This is the slope of the correlation against the squared difference, near zero.
    slope = match axis {
      :x | :y => 10.0 / scales.reach_squared
      :height => 4.0 * scales.height_weight
      :land_fraction => 4.0 * scales.land_weight
    }

    fall = slope * (axis.of(@high) - axis.of(@low)).powi(2)
    if fall > greatest_fall { (widest, greatest_fall) = (axis, fall) }
  }

  widest
}

// The share of the forecast's variance at a place that one station would remove by itself.
fn strength_of(correlation: F64, noise: F64) -> F64 {
  correlation * correlation * (1.0 / (1.0 + noise))
}

pub fn Network.strength(self, neighbor: Neighbor) -> F64 {
  strength_of(neighbor.correlation, @sites[neighbor.site].noise)
}

// What a search looks for: at each place, the `limit` strongest sites that are in reach, have at
// least this correlation with it, and are above this strength.
pub data Wanted {
  limit: Int where it > 0,
  least_correlation: F64 = 0.0,
  stronger_than: F64 where it >= 0.0 = 0.0,
}

// A site's strength at a place, or zero if it isn't wanted there. A strength that has underflowed
// is too coarse for the tree's bounds, and counts for nothing.
pub inline fn Wanted.merit(self, site: Site, place: Place, scales: Scales) -> F64 {
  correlation = scales.correlation(place, site.place)
  strength = strength_of(correlation, site.noise)
  is_wanted = scales.reaches(place, site.place)
    & (correlation >= @least_correlation)
    & (strength > @stronger_than)
    & (strength >= F64.smallest_normal())
  if is_wanted { strength } else { 0.0 }
}

// The sites that have a say in whether another is accepted.
pub fn Wanted.neighbors(settings: Settings) -> Wanted {
  Wanted { limit: settings.max_stations, least_correlation: F64(settings.neighbor_correlation) }
}

pub spec fn Network.is_in_reach(self, site: Int, place: Place) -> Bool {
  0 <= site < @sites.size and @scales.reaches(place, @sites[site].place)
}

// Whether one site comes before another among a place's neighbors.
pub spec fn beats(merit: F64, site: Int, other_merit: F64, other: Int) -> Bool {
  merit > other_merit or (merit == other_merit and site < other)
}

pub spec fn Network.merit(self, site: Int, place: Place, wanted: Wanted) -> F64 {
  if 0 <= site < @sites.size { wanted.merit(@sites[site], place, @scales) } else { 0.0 }
}

// Whether these are all wanted at the place, and are strongest first, so that none comes twice.
pub spec fn Network.are_ranked(self, neighbors: [Neighbor], place: Place, wanted: Wanted) -> Bool {
  neighbors.size <= wanted.limit and every at, neighbor in neighbors {
    @is_in_reach(neighbor.site, place)
      and @merit(neighbor.site, place, wanted) > 0.0
      and identical(neighbor.correlation, @scales.correlation(place, @sites[neighbor.site].place))
      and every earlier in 0..at {
        beats(
          @merit(neighbors[earlier].site, place, wanted),
          neighbors[earlier].site,
          @merit(neighbor.site, place, wanted),
          neighbor.site,
        )
      }
  }
}

// Whether a site is among the neighbors, isn't wanted, or is crowded out by stronger ones.
pub spec fn Network.accounts_for(
  self,
  site: Int,
  neighbors: [Neighbor],
  place: Place,
  wanted: Wanted,
) -> Bool {
  merit = @merit(site, place, wanted)
  merit == 0.0
    or (any neighbor in neighbors { neighbor.site == site })
    or (neighbors.size == wanted.limit and every neighbor in neighbors {
      beats(@merit(neighbor.site, place, wanted), neighbor.site, merit, site)
    })
}

// Whether a search with this bar may pass over a site.
pub spec fn is_barred(site: Int, merit: F64, bar: F64, exempt: Subset) -> Bool {
  merit < bar and exempt.is_in.get(site) == false
}

pub spec fn are_finite(sites: [Site]) -> Bool {
  every site in sites { site.is_finite() }
}

// Whether no site is stronger at this place than the bound of a node that it's in, or comes before
// the node's earliest. `bounds_hold` shows that it's so unless a value or a setting is absurd.
pub spec fn Network.has_sound_bounds(self, place: Place) -> Bool {
  every node in @nodes {
    every at in node.start..node.end {
      site = @sites[@order[at]]
      strength = strength_of(@scales.correlation(place, site.place), site.noise)
      node.earliest_site <= @order[at]
        and (not strength >= F64.smallest_normal() or strength <= node.bound(place, @scales))
    }
  }
}

// Whether the network has these settings' scales, and its bounds hold at each of its sites.
pub spec fn Network.is_sound(self, settings: Settings) -> Bool {
  opaque

  identical(@scales, Scales.of(settings)) and every site in @sites { @has_sound_bounds(site.place) }
}

// Returns the neighbors of up to `lanes` places, strongest first, from the sites that `admits`
// allows. Of two that tie, the earlier site is the stronger. A place that's none has no neighbors.
//
// The places share one walk of the tree, so it's quickest if they're close together.
//
// If `admits` refuses every site that's weaker than some `bar`, apart from those in `exempt`, pass
// those two as well. Otherwise the search has to ask about each site of a crowd that's refused.
pub fn Network.strongest<lanes>(
  self,
  places: [Place?],
  wanted: Wanted,
  admits: fn(Size) -> Bool,
  bar: F64 = 0.0,
  exempt: Subset = Subset {},
) -> List<List<Neighbor>> {
  require places.size <= lanes
  proved require bar == 0.0 or @owns(exempt)
  claim result.size == places.size
  claim every lane, neighbors in result {
    if places[lane] is some(place) {
      @are_ranked(neighbors, place, wanted)
        and every neighbor in neighbors { admits(neighbor.site) }
    } else {
      neighbors.is_empty()
    }
  }

  // None that belongs there is left out.
  claim every lane, neighbors in result {
    if places[lane] is some(place) and @has_sound_bounds(place) {
      every site in 0..@sites.size {
        not admits(site)
          or is_barred(site, @merit(site, place, wanted), bar, exempt)
          or @accounts_for(site, neighbors, place, wanted)
      }
    }
  }

  // An unused lane is infinitely far from every site.
  var side_by_side = Places<lanes> { x: [F64.infinity(); lanes] }
  for lane, slot in places {
    invariant every done in 0..lane {
      if places[done] is some(place) { identical(side_by_side.at(done), place) }
    }

    if slot is some(place) { side_by_side.put(lane, place) }
  }

  ranking = @search(side_by_side, wanted, admits, bar, exempt)
  List.filled_by(places.size, lane => {
    place = places[lane] else return List<Neighbor>()
    neighbors = @neighbors_in(ranking, lane, place)
    proof column_is_ranked(self, neighbors, ranking, side_by_side, lane, wanted)
    neighbors
  })
}

fn Network.neighbors_in<lanes>(
  self,
  ranking: [Rank<lanes>],
  lane: Int,
  place: Place,
) -> List<Neighbor> {
  claim @is_column(result, ranking, lane, place)

  var neighbors = List<Neighbor>()
  neighbors.reserve(ranking.size)
  for rank in ranking {
    if rank.strength[lane] == 0.0 { break }
    site = rank.site[lane]
    neighbors.push(Neighbor { site, correlation: @scales.correlation(place, @sites[site].place) })
  }

  neighbors
}

// One position in each lane's ranking. It's empty in a lane where the strength is zero.
data Rank<lanes> { strength: [F64; lanes], site: [Int; lanes] }

// A node that's still to be searched. No site in it is stronger in any lane than `bounds`.
data Pending<lanes> { node: Size, bounds: [F64; lanes] }

simd fn Network.search<lanes>(
  self,
  places: Places<lanes>,
  wanted: Wanted,
  admits: fn(Size) -> Bool,
  bar: F64,
  exempt: Subset,
) -> List<Rank<lanes>> {
  proved require bar == 0.0 or @owns(exempt)
  claim result.size <= wanted.limit
  claim @is_ranking(result, places, wanted)
  claim every site in 0..@sites.size { admits(site) or is_unranked(site, result) }

  claim every lane in 0..lanes {
    if @has_sound_bounds(places.at(lane)) {
      every site in @order {
        not admits(site)
          or is_barred(site, @merit(site, places.at(lane), wanted), bar, exempt)
          or @is_settled(site, result, places, lane, wanted)
      }
    }
  }

  var ranking = List<Rank<lanes>>(), pending = List<Pending<lanes>>()
  if not @nodes.is_empty() { pending.push(@pending(0, places)) }

  // The strength that a site needs to get into each lane's ranking.
  var needed = [max(F64.smallest_normal(), wanted.stronger_than); lanes]
  while pending.pop() is some(next) {
    invariant ranking.size <= wanted.limit
    invariant @is_ranking(ranking, places, wanted)
    invariant every site in 0..@sites.size { admits(site) or is_unranked(site, ranking) }

    invariant is_needed(needed, ranking, wanted)
    invariant @are_apart(pending) and @are_bounded(pending, places)
    invariant every at, site in @order {
      if @is_pending(at, pending) { is_unranked(site, ranking) }
    }

    invariant every lane in 0..lanes {
      if @has_sound_bounds(places.at(lane)) {
        every at, site in @order {
          @is_pending(at, pending)
            or not admits(site)
            or is_barred(site, @merit(site, places.at(lane), wanted), bar, exempt)
            or @is_settled(site, ranking, places, lane, wanted)
        }
      }
    }

    node = @nodes[next.node]
    if not any_meets(next.bounds, needed)
        or loses_every_tie(next.bounds, node.earliest_site, needed, ranking, wanted) {
      proof weak_node_is_settled(self, next, needed, ranking, places, wanted)
      continue
    }

    if bar > 0.0 and not (exempt.is_occupied[next.node] or any_meets(next.bounds, [bar; lanes])) {
      proof weak_node_is_barred(self, next, bar, exempt, places, wanted)
      continue
    }

    if node.children is some(first) {
      (a, b) = (@pending(first, places), @pending(first + 1, places))
      pending.push(a)
      pending.push(b)
      if @goes_first(a, b) { pending.swap(pending.size - 2, pending.size - 1) }
      continue
    }

    @rank_all(@order[node.start..node.end], places, wanted, admits, edit ranking, edit needed)
  }

  ranking
}

// The more promising half of a node is searched first, so that the other can often be passed over.
// If they tie, that's the one with the earliest site.
inline fn Network.goes_first<lanes>(self, a: Pending<lanes>, b: Pending<lanes>) -> Bool {
  (first, second) = (total(a.bounds), total(b.bounds))
  if first == second {
    @nodes[a.node].earliest_site < @nodes[b.node].earliest_site
  } else {
    first > second
  }
}

// Whether a node's sites can at best tie with the weakest in a full ranking, and all come after it.
// Without this, a search would look at every one of a crowd at one place.
inline fn loses_every_tie<lanes>(
  bounds: [F64; lanes],
  earliest_site: Size,
  needed: [F64; lanes],
  ranking: [Rank<lanes>],
  wanted: Wanted,
) -> Bool {
  claim if result {
    every lane in 0..lanes {
      is_of_no_use(bounds[lane], earliest_site, needed, ranking, lane, wanted)
    }
  }

  if ranking.size != wanted.limit { return false }
  weakest = ranking[ranking.size - 1]
  for lane in 0..lanes {
    is_beaten = bounds[lane] <= weakest.strength[lane] and weakest.site[lane] < earliest_site
    if bounds[lane] >= needed[lane] and not is_beaten { return false }
  }

  true
}

// Ranks those of a leaf's sites that are strong enough in some lane.
inline fn Network.rank_all<lanes>(
  self,
  leaf: [Size],
  places: Places<lanes>,
  wanted: Wanted,
  admits: fn(Size) -> Bool,
  edit ranking: List<Rank<lanes>>,
  edit needed: [F64; lanes],
) {
  proved require leaf.all_distinct(site => site)
  proved require every site in leaf { site < @sites.size and is_unranked(site, ranking) }
  proved require ranking.size <= wanted.limit and @is_ranking(ranking, places, wanted)
  proved require is_needed(needed, ranking, wanted)
  claim ranking.size <= wanted.limit and @is_ranking(ranking, places, wanted)
  claim is_needed(needed, ranking, wanted)
  claim every site in 0..@sites.size {
    if is_unranked(site, old ranking) and not (leaf.has(site) and admits(site)) {
      is_unranked(site, ranking)
    }
  }

  claim every site in 0..@sites.size {
    every lane in 0..lanes {
      if @is_settled(site, old ranking, places, lane, wanted) or (leaf.has(site) and admits(site)) {
        @is_settled(site, ranking, places, lane, wanted)
      }
    }
  }

  for at, site in leaf {
    invariant ranking.size <= wanted.limit and @is_ranking(ranking, places, wanted)
    invariant is_needed(needed, ranking, wanted)
    invariant every other in 0..@sites.size {
      if is_unranked(other, old ranking) and not (leaf[..at].has(other) and admits(other)) {
        is_unranked(other, ranking)
      }
    }

    invariant every other in 0..@sites.size {
      every lane in 0..lanes {
        if @is_settled(other, old ranking, places, lane, wanted)
            or (leaf[..at].has(other) and admits(other)) {
          @is_settled(other, ranking, places, lane, wanted)
        }
      }
    }

    strength = strengths(@sites[site], places, wanted, @scales)
    if not (any_meets(strength, needed) and admits(site)) { continue }

    entry = Rank { strength, site: [Int(site); lanes] }
    spec before = ranking
    insert(edit ranking, entry, wanted.limit)
    proof insertion_settles(self, site, entry, before, ranking, places, wanted)
    proof insertion_keeps_needs(needed, entry, before, ranking, wanted)
    raise(edit needed, ranking, wanted)
  }
}

// Once the ranking is full, a site has to be as strong as its weakest.
inline fn raise<lanes>(edit needed: [F64; lanes], ranking: [Rank<lanes>], wanted: Wanted) {
  claim if is_needed(old needed, ranking, wanted) { is_needed(needed, ranking, wanted) }

  if ranking.size != wanted.limit { return }
  weakest = ranking[ranking.size - 1].strength
  for lane in 0..lanes {
    needed[lane] = if weakest[lane] > needed[lane] { weakest[lane] } else { needed[lane] }
  }
}

inline fn Network.pending<lanes>(self, at: Size, places: Places<lanes>) -> Pending<lanes> {
  claim result.node == at and at < @nodes.size
  claim every lane in 0..lanes {
    identical(result.bounds[lane], @nodes[at].bound(places.at(lane), @scales))
  }

  node = @nodes[at]
  var bounds = [0.0; lanes]
  for lane in 0..lanes { bounds[lane] = node.bound(places.at(lane), @scales) }
  Pending { node: at, bounds }
}

// Returns a strength that none of the node's sites exceeds at this place.
inline fn Node.bound(self, place: Place, scales: Scales) -> F64 {
  nearest = @nearest_to(place)

  // Only distances round out of order. So sites at one position need no margin, whatever their
  // terrain, and it would hide that they tie.
  margin = if @low.x == @high.x and @low.y == @high.y { 0.0 } else { taper_margin }
  strength = strength_of(scales.most_correlation(place, nearest, margin), @least_noise)
  if scales.reaches(place, nearest) { strength } else { 0.0 }
}

inline fn Node.nearest_to(self, place: Place) -> Place {
  Place {
    x: nearest_in(place.x, @low.x, @high.x),
    y: nearest_in(place.y, @low.y, @high.y),
    height: nearest_in(place.height, @low.height, @high.height),
    land_fraction: nearest_in(place.land_fraction, @low.land_fraction, @high.land_fraction),
  }
}

inline fn nearest_in(value: F64, low: F64, high: F64) -> F64 {
  raised = if value > low { value } else { low }
  if raised < high { raised } else { high }
}

inline fn strengths<lanes>(
  site: Site,
  places: Places<lanes>,
  wanted: Wanted,
  scales: Scales,
) -> [F64; lanes] {
  claim every lane in 0..lanes {
    identical(result[lane], wanted.merit(site, places.at(lane), scales))
  }

  var row = [0.0; lanes]
  for lane in 0..lanes { row[lane] = wanted.merit(site, places.at(lane), scales) }
  row
}

// Puts a site in its position in every lane at once, and moves the weaker ones down.
inline fn insert<lanes>(edit ranking: List<Rank<lanes>>, entry: Rank<lanes>, limit: Int) {
  claim is_insertion(ranking, old ranking, entry, limit)

  var moving = copy entry
  for at in 0..ranking.size {
    invariant every lane in 0..lanes {
      if is_in_order(old ranking, lane) and entry.strength[lane] >= 0.0 {
        moving.matches(displaced(old ranking, entry, at, lane), lane) and every done in 0..at {
          ranking[done].matches(after_insert(old ranking, entry, done, lane), lane)
        }
      }
    }

    (ranking[at], moving) = stronger_and_weaker(moving, ranking[at])
  }

  if ranking.size < limit { ranking.push(moving) }
}

inline fn stronger_and_weaker<lanes>(a: Rank<lanes>, b: Rank<lanes>) -> (Rank<lanes>, Rank<lanes>) {
  claim every lane in 0..lanes {
    if a.beats(b, lane) {
      result.0.matches(a, lane) and result.1.matches(b, lane)
    } else {
      result.0.matches(b, lane) and result.1.matches(a, lane)
    }
  }

  var stronger = copy a, weaker = copy b
  for lane in 0..lanes {
    (a_strength, a_site, b_strength, b_site) =
      (a.strength[lane], a.site[lane], b.strength[lane], b.site[lane])
    a_wins = (a_strength > b_strength) | ((a_strength == b_strength) & (a_site < b_site))
    stronger.strength[lane] = if a_wins { a_strength } else { b_strength }
    weaker.strength[lane] = if a_wins { b_strength } else { a_strength }
    stronger.site[lane] = if a_wins { a_site } else { b_site }
    weaker.site[lane] = if a_wins { b_site } else { a_site }
  }

  (stronger, weaker)
}

inline fn any_meets<lanes>(values: [F64; lanes], needed: [F64; lanes]) -> Bool {
  claim result or every lane in 0..lanes { not values[lane] >= needed[lane] }

  var found: u32 = 0
  for lane in 0..lanes {
    found |= if values[lane] >= needed[lane] { u32(1) << lane } else { 0 }
  }

  found != 0
}

inline fn total<lanes>(values: [F64; lanes]) -> F64 {
  var sum = 0.0
  for lane in 0..lanes { sum += values[lane] }
  sum
}
