// The strongest sites so far at several places, side by side, so that one insertion serves them
// all.

part proofs/lane_ranking

import ./wanted { Wanted, beats }

// One position in each lane's ranking. It's empty in a lane where the strength is zero.
pub data Rank<lanes> { strength: [F64; lanes], site: [Int; lanes] }

// Puts a site in its position in every lane at once, and moves the weaker ones down.
pub inline fn insert<lanes>(edit ranking: List<Rank<lanes>>, entry: Rank<lanes>, limit: Int) {
  claim is_insertion(ranking, old ranking, entry, limit)

  var moving = copy entry
  for at in 0..ranking.size {
    invariant every lane in 0..lanes {
      if is_in_order(old ranking, lane) and entry.strength[lane] >= 0.0 {
        moving.matches(displaced(old ranking, entry, at, lane), lane) and every done in 0..at {
          ranking[done].matches(after_insert(old ranking, entry, done, lane), lane)
        }
      }
    }

    (ranking[at], moving) = stronger_and_weaker(moving, ranking[at])
  }

  if ranking.size < limit { ranking.push(moving) }
}

inline fn stronger_and_weaker<lanes>(a: Rank<lanes>, b: Rank<lanes>) -> (Rank<lanes>, Rank<lanes>) {
  claim every lane in 0..lanes {
    if a.beats(b, lane) {
      result.0.matches(a, lane) and result.1.matches(b, lane)
    } else {
      result.0.matches(b, lane) and result.1.matches(a, lane)
    }
  }

  var stronger = copy a, weaker = copy b
  for lane in 0..lanes {
    (a_strength, a_site, b_strength, b_site) =
      (a.strength[lane], a.site[lane], b.strength[lane], b.site[lane])
    a_wins = (a_strength > b_strength) | ((a_strength == b_strength) & (a_site < b_site))
    stronger.strength[lane] = if a_wins { a_strength } else { b_strength }
    weaker.strength[lane] = if a_wins { b_strength } else { a_strength }
    stronger.site[lane] = if a_wins { a_site } else { b_site }
    weaker.site[lane] = if a_wins { b_site } else { a_site }
  }

  (stronger, weaker)
}

// Once the ranking is full, a site has to be as strong as its weakest.
pub inline fn raise<lanes>(edit needed: [F64; lanes], ranking: [Rank<lanes>], wanted: Wanted) {
  claim if is_needed(old needed, ranking, wanted) { is_needed(needed, ranking, wanted) }

  if ranking.size != wanted.limit { return }
  weakest = ranking[ranking.size - 1].strength
  for lane in 0..lanes {
    needed[lane] = if weakest[lane] > needed[lane] { weakest[lane] } else { needed[lane] }
  }
}

pub inline fn any_meets<lanes>(values: [F64; lanes], needed: [F64; lanes]) -> Bool {
  claim result or every lane in 0..lanes { not values[lane] >= needed[lane] }

  var found: u32 = 0
  for lane in 0..lanes {
    found |= if values[lane] >= needed[lane] { u32(1) << lane } else { 0 }
  }

  found != 0
}

// Whether a node's sites can at best tie with the weakest in a full ranking, and all come after it.
// Without this, a search would look at every one of a crowd at one place.
pub inline fn loses_every_tie<lanes>(
  bounds: [F64; lanes],
  earliest_site: Size,
  needed: [F64; lanes],
  ranking: [Rank<lanes>],
  wanted: Wanted,
) -> Bool {
  claim if result {
    every lane in 0..lanes {
      is_of_no_use(bounds[lane], earliest_site, needed, ranking, lane, wanted)
    }
  }

  if ranking.size != wanted.limit { return false }
  weakest = ranking[ranking.size - 1]
  for lane in 0..lanes {
    is_beaten = bounds[lane] <= weakest.strength[lane] and weakest.site[lane] < earliest_site
    if bounds[lane] >= needed[lane] and not is_beaten { return false }
  }

  true
}
