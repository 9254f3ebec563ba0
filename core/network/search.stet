// Walks the tree to find the sites that say the most about a place.

part of network

// `site` is an index in the network's sites.
pub data Neighbor { site: Size, correlation: F64 }

pub fn Network.strength(self, neighbor: Neighbor) -> F64 {
  strength_of(neighbor.correlation, @sites[neighbor.site].noise)
}

// Keeps the sites that are weaker than `strength` out of a search, apart from those in `exempt`.
// `admits` could refuse them too, but then the search would have to ask about each of a crowd.
pub data Bar { strength: F64, exempt: read Subset }

inline fn Bar.keeps_out(self, site: Size, strength: F64) -> Bool {
  not (@exempt.is_in[site] or strength >= @strength)
}

// Whether it keeps out all of a node's sites, given their bound.
inline fn Bar.keeps_out_all(self, node: Size, bound: F64) -> Bool {
  @strength > 0.0 and not (@exempt.is_occupied[node] or bound >= @strength)
}

// Returns the neighbors of up to `lanes` places, strongest first, from the sites that `admits`
// allows. Of two that tie, the earlier site is the stronger. A place that's none has no neighbors.
//
// The places share one walk of the tree, so it's quickest if they're close together.
// Only a search for one place may have a bar.
pub fn Network.strongest<lanes>(
  self,
  places: [Place?],
  wanted: Wanted,
  admits: fn(Size) -> Bool,
  bar: Bar? = none,
) -> List<List<Neighbor>> {
  require places.size <= lanes
  proved require if bar is some(it) { lanes == 1 and @owns(it.exempt) }
  claim result.size == places.size
  claim every lane, neighbors in result {
    if places[lane] is some(place) {
      @are_ranked(neighbors, place, wanted) and every neighbor in neighbors {
        admits(neighbor.site) and not @is_barred(neighbor.site, place, wanted, bar)
      }
    } else {
      neighbors.is_empty()
    }
  }

  // None that belongs there is left out.
  claim every lane, neighbors in result {
    if places[lane] is some(place) and @has_sound_bounds(place) {
      every site in 0..@sites.size {
        not admits(site)
          or @is_barred(site, place, wanted, bar)
          or @accounts_for(site, neighbors, place, wanted)
      }
    }
  }

  // An unused lane is infinitely far from every site.
  var side_by_side = Places<lanes> { x: [F64.infinity(); lanes] }
  for lane, slot in places {
    invariant every done in 0..lane {
      if places[done] is some(place) { identical(side_by_side.at(done), place) }
    }

    if slot is some(place) { side_by_side.put(lane, place) }
  }

  ranking = @search(side_by_side, wanted, admits, bar)
  List.filled_by(places.size, lane => {
    place = places[lane] else return List<Neighbor>()
    neighbors = @neighbors_in(ranking, lane, place)
    proof column_is_ranked(self, neighbors, ranking, side_by_side, lane, wanted)
    neighbors
  })
}

fn Network.neighbors_in<lanes>(
  self,
  ranking: [Rank<lanes>],
  lane: Int,
  place: Place,
) -> List<Neighbor> {
  claim @is_column(result, ranking, lane, place)

  var neighbors = List<Neighbor>()
  neighbors.reserve(ranking.size)
  for rank in ranking {
    if rank.strength[lane] == 0.0 { break }
    site = rank.site[lane]
    neighbors.push(Neighbor { site, correlation: @scales.correlation(place, @sites[site].place) })
  }

  neighbors
}

// A node that's still to be searched. No site in it is stronger in any lane than `bounds`.
data Pending<lanes> { node: Size, bounds: [F64; lanes] }

simd fn Network.search<lanes>(
  self,
  places: Places<lanes>,
  wanted: Wanted,
  admits: fn(Size) -> Bool,
  bar: Bar?,
) -> List<Rank<lanes>> {
  proved require if bar is some(it) { lanes == 1 and @owns(it.exempt) }
  claim result.size <= wanted.limit
  claim @is_ranking(result, places, wanted)
  claim every site in 0..@sites.size {
    (admits(site) and not @is_barred(site, places.at(0), wanted, bar)) or is_unranked(site, result)
  }

  claim every lane in 0..lanes {
    if @has_sound_bounds(places.at(lane)) {
      every site in @order {
        not admits(site)
          or @is_barred(site, places.at(0), wanted, bar)
          or @is_settled(site, result, places, lane, wanted)
      }
    }
  }

  var ranking = List<Rank<lanes>>(), pending = List<Pending<lanes>>()
  if not @nodes.is_empty() { pending.push(@pending(0, places)) }

  // The strength that a site needs to get into each lane's ranking.
  var needed = [max(F64.smallest_normal(), wanted.stronger_than); lanes]
  while pending.pop() is some(next) {
    invariant ranking.size <= wanted.limit
    invariant @is_ranking(ranking, places, wanted)
    invariant every site in 0..@sites.size {
      (admits(site) and not @is_barred(site, places.at(0), wanted, bar))
        or is_unranked(site, ranking)
    }

    invariant is_needed(needed, ranking, wanted)
    invariant @are_apart(pending) and @are_bounded(pending, places)
    invariant every at, site in @order {
      if @is_pending(at, pending) { is_unranked(site, ranking) }
    }

    invariant every lane in 0..lanes {
      if @has_sound_bounds(places.at(lane)) {
        every at, site in @order {
          @is_pending(at, pending)
            or not admits(site)
            or @is_barred(site, places.at(0), wanted, bar)
            or @is_settled(site, ranking, places, lane, wanted)
        }
      }
    }

    node = @nodes[next.node]
    if not any_meets(next.bounds, needed)
        or loses_every_tie(next.bounds, node.earliest_site, needed, ranking, wanted) {
      proof weak_node_is_settled(self, next, needed, ranking, places, wanted)
      continue
    }

    if bar is some(it) and it.keeps_out_all(next.node, next.bounds[0]) {
      proof weak_node_is_barred(self, next, it, places, wanted)
      continue
    }

    if node.children is some(first) {
      (a, b) = (@pending(first, places), @pending(first + 1, places))
      pending.push(a)
      pending.push(b)
      if @goes_first(a, b) { pending.swap(pending.size - 2, pending.size - 1) }
      continue
    }

    @rank_all(@order[node.start..node.end], places, wanted, admits, bar, edit ranking, edit needed)
  }

  ranking
}

// The more promising half of a node is searched first, so that the other can often be passed over.
// If they tie, that's the one with the earliest site.
inline fn Network.goes_first<lanes>(self, a: Pending<lanes>, b: Pending<lanes>) -> Bool {
  (first, second) = (total(a.bounds), total(b.bounds))
  if first == second {
    @nodes[a.node].earliest_site < @nodes[b.node].earliest_site
  } else {
    first > second
  }
}

// Ranks those of a leaf's sites that are strong enough in some lane.
inline fn Network.rank_all<lanes>(
  self,
  leaf: [Size],
  places: Places<lanes>,
  wanted: Wanted,
  admits: fn(Size) -> Bool,
  bar: Bar?,
  edit ranking: List<Rank<lanes>>,
  edit needed: [F64; lanes],
) {
  proved require if bar is some(it) { @owns(it.exempt) }
  proved require leaf.all_distinct(site => site)
  proved require every site in leaf { site < @sites.size and is_unranked(site, ranking) }
  proved require ranking.size <= wanted.limit and @is_ranking(ranking, places, wanted)
  proved require is_needed(needed, ranking, wanted)
  claim ranking.size <= wanted.limit and @is_ranking(ranking, places, wanted)
  claim is_needed(needed, ranking, wanted)
  claim every site in 0..@sites.size {
    if is_unranked(site, old ranking)
        and not (leaf.has(site)
          and admits(site)
          and not @is_barred(site, places.at(0), wanted, bar)) {
      is_unranked(site, ranking)
    }
  }

  claim every site in 0..@sites.size {
    every lane in 0..lanes {
      if @is_settled(site, old ranking, places, lane, wanted)
          or (leaf.has(site) and admits(site) and not @is_barred(site, places.at(0), wanted, bar)) {
        @is_settled(site, ranking, places, lane, wanted)
      }
    }
  }

  for at, site in leaf {
    invariant ranking.size <= wanted.limit and @is_ranking(ranking, places, wanted)
    invariant is_needed(needed, ranking, wanted)
    invariant every other in 0..@sites.size {
      if is_unranked(other, old ranking)
          and not (leaf[..at].has(other)
            and admits(other)
            and not @is_barred(other, places.at(0), wanted, bar)) {
        is_unranked(other, ranking)
      }
    }

    invariant every other in 0..@sites.size {
      every lane in 0..lanes {
        if @is_settled(other, old ranking, places, lane, wanted)
            or (leaf[..at].has(other)
              and admits(other)
              and not @is_barred(other, places.at(0), wanted, bar)) {
          @is_settled(other, ranking, places, lane, wanted)
        }
      }
    }

    strength = strengths(@sites[site], places, wanted, @scales)
    if not (any_meets(strength, needed) and admits(site)) { continue }
    if bar is some(it) and it.keeps_out(site, strength[0]) { continue }

    entry = Rank { strength, site: [Int(site); lanes] }
    spec before = ranking
    insert(edit ranking, entry, wanted.limit)
    proof insertion_settles(self, site, entry, before, ranking, places, wanted)
    proof insertion_keeps_needs(needed, entry, before, ranking, wanted)
    raise(edit needed, ranking, wanted)
  }
}

inline fn Network.pending<lanes>(self, at: Size, places: Places<lanes>) -> Pending<lanes> {
  claim result.node == at and at < @nodes.size
  claim every lane in 0..lanes {
    identical(result.bounds[lane], @nodes[at].bound(places.at(lane), @scales))
  }

  node = @nodes[at]
  var bounds = [0.0; lanes]
  for lane in 0..lanes { bounds[lane] = node.bound(places.at(lane), @scales) }
  Pending { node: at, bounds }
}

inline fn strengths<lanes>(
  site: Site,
  places: Places<lanes>,
  wanted: Wanted,
  scales: Scales,
) -> [F64; lanes] {
  claim every lane in 0..lanes {
    identical(result[lane], wanted.strength_at(site, places.at(lane), scales))
  }

  var row = [0.0; lanes]
  for lane in 0..lanes {
    row[lane] = wanted.strength_at(site, places.at(lane), scales)
  }

  row
}

inline fn total<lanes>(values: [F64; lanes]) -> F64 {
  var sum = 0.0
  for lane in 0..lanes { sum += values[lane] }
  sum
}
