// What an insertion does to a ranking, in each lane.

part of lane_ranking

pub spec fn Rank.matches(self, other: Rank<lanes>, lane: Int) -> Bool {
  require 0 <= lane < lanes

  identical(@strength[lane], other.strength[lane]) and @site[lane] == other.site[lane]
}

pub spec fn Rank.beats(self, other: Rank<lanes>, lane: Int) -> Bool {
  require 0 <= lane < lanes

  beats(@strength[lane], @site[lane], other.strength[lane], other.site[lane])
}

pub spec fn is_in_order<lanes>(ranking: [Rank<lanes>], lane: Int) -> Bool {
  require 0 <= lane < lanes

  every j in 0..ranking.size {
    ranking[j].strength[lane] >= 0.0 and every i in 0..j { ranking[i].beats(ranking[j], lane) }
  }
}

// What an insertion is moving down when it gets to `at`.
spec fn displaced<lanes>(
  ranking: [Rank<lanes>],
  entry: Rank<lanes>,
  at: Int,
  lane: Int,
) -> Rank<lanes> {
  require 0 <= lane < lanes, 0 <= at <= ranking.size

  if at > 0 and entry.beats(ranking[at - 1], lane) { ranking[at - 1] } else { entry }
}

spec fn after_insert<lanes>(
  ranking: [Rank<lanes>],
  entry: Rank<lanes>,
  at: Int,
  lane: Int,
) -> Rank<lanes> {
  require 0 <= lane < lanes, 0 <= at <= ranking.size

  if at < ranking.size and not entry.beats(ranking[at], lane) {
    ranking[at]
  } else {
    displaced(ranking, entry, at, lane)
  }
}

pub spec fn is_insertion<lanes>(
  after: [Rank<lanes>],
  before: [Rank<lanes>],
  entry: Rank<lanes>,
  limit: Int,
) -> Bool {
  opaque

  after.size == before.size + (if before.size < limit { 1 } else { 0 }) and every lane in 0..lanes {
    if is_in_order(before, lane) and entry.strength[lane] >= 0.0 {
      every at, rank in after { rank.matches(after_insert(before, entry, at, lane), lane) }
    }
  }
}

pub spec fn is_unranked<lanes>(site: Int, ranking: [Rank<lanes>]) -> Bool {
  every rank in ranking {
    every lane in 0..lanes { rank.site[lane] != site }
  }
}

// Whether a site that's weaker than `needed` is of no use.
pub spec fn is_needed<lanes>(needed: [F64; lanes], ranking: [Rank<lanes>], wanted: Wanted) -> Bool {
  every lane in 0..lanes {
    needed[lane] <= F64.smallest_normal()
      or needed[lane] <= wanted.stronger_than
      or (ranking.size == wanted.limit and needed[lane] <= ranking[ranking.size - 1].strength[lane])
  }
}

// Whether a lane would have no use for a site that's no stronger and no earlier than this.
pub spec fn is_of_no_use<lanes>(
  strength: F64,
  site: Int,
  needed: [F64; lanes],
  ranking: [Rank<lanes>],
  lane: Int,
  wanted: Wanted,
) -> Bool {
  require 0 <= lane < lanes

  not strength >= needed[lane]
    or (ranking.size == wanted.limit
      and strength <= ranking[ranking.size - 1].strength[lane]
      and ranking[ranking.size - 1].site[lane] < site)
}

pub proof fn insertion_keeps_needs<lanes>(
  needed: [F64; lanes],
  entry: Rank<lanes>,
  before: [Rank<lanes>],
  after: [Rank<lanes>],
  wanted: Wanted,
) {
  require every lane in 0..lanes { is_in_order(before, lane) and entry.strength[lane] >= 0.0 }
  require is_insertion(after, before, entry, wanted.limit), is_needed(needed, before, wanted)
  claim is_needed(needed, after, wanted)
}

pub proof fn insertion_keeps_order<lanes>(
  before: [Rank<lanes>],
  after: [Rank<lanes>],
  entry: Rank<lanes>,
  limit: Int,
  lane: Int,
) {
  require 0 <= lane < lanes, is_insertion(after, before, entry, limit)
  require is_in_order(before, lane), entry.strength[lane] >= 0.0
  require every rank in before { rank.beats(entry, lane) or entry.beats(rank, lane) }
  claim is_in_order(after, lane)

  prove every j in 0..after.size {
    every i in 0..j {
      after_insert(before, entry, i, lane).beats(after_insert(before, entry, j, lane), lane)
    }
  }
}

pub proof fn entry_has_a_position<lanes>(
  before: [Rank<lanes>],
  after: [Rank<lanes>],
  entry: Rank<lanes>,
  limit: Int,
  lane: Int,
  count: Int,
) {
  require 0 <= lane < lanes, 0 <= count <= after.size, is_insertion(after, before, entry, limit)
  require is_in_order(before, lane), entry.strength[lane] >= 0.0
  claim (any rank in after { rank.matches(entry, lane) })
    or (count <= before.size and every at in 0..count { not entry.beats(before[at], lane) })

  if count > 0 {
    entry_has_a_position(before, after, entry, limit, lane, count - 1)
  }
}
