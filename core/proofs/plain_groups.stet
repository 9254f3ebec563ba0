// A group gets no better when waiting sites are taken away or weakened, more are accepted, or
// bars rise.

import ../bars { are_at_most }
import ../correlation { sums_keep_order }
import ../method { Method, PlainGroup, among, grows, has, group_from, support_of }
import ../ranking { is_candidate, is_ranked, outranks, top, top_is_unique }

// The scores that one leader gives, and which of those sites are accepted.
pub spec data View { scores: [F64], is_in: [Bool] }

// Whether each possible backer in `after` stands for a different one in `before` that's at least as
// strong, and each accepted site in `before` is still there.
pub spec fn is_harder(after: View, before: View, counterpart: [Int]) -> Bool {
  opaque

  counterpart.size == after.scores.size
    and (every b in 0..counterpart.size {
      every a in 0..b { counterpart[a] <= counterpart[b] }
    })
    and (every b in 0..counterpart.size {
      if is_candidate(after.scores, b) and not has(after.is_in, b) {
        is_candidate(before.scores, counterpart[b])
          and not has(before.is_in, counterpart[b])
          and after.scores[b] <= before.scores[counterpart[b]]
          and every a in 0..b {
            not is_candidate(after.scores, a) or counterpart[a] != counterpart[b]
          }
      }
    })
    and every at in 0..before.scores.size {
      if is_candidate(before.scores, at) and has(before.is_in, at) {
        any b in 0..counterpart.size {
          counterpart[b] == at and has(after.is_in, b) and after.scores[b] == before.scores[at]
        }
      }
    }
}

// Whether `backers` and `judges` are the waiting and the accepted ones among a view's best.
spec fn is_split(backers: [Int], judges: [Int], view: View, limit: Int) -> Bool {
  opaque

  backers.size + judges.size <= max(limit, 0)
    and is_ranked(backers, view.scores)
    and is_ranked(judges, view.scores)
    and (every site in backers { not has(view.is_in, site) })
    and (every site in judges { has(view.is_in, site) })
    and every at in 0..view.scores.size {
      not is_candidate(view.scores, at)
        or (if has(view.is_in, at) { judges.has(at) } else { backers.has(at) })
        or (backers.size + judges.size >= limit
          and (every site in backers { outranks(view.scores, site, at) })
          and every site in judges { outranks(view.scores, site, at) })
    }
}

proof fn top_is_split(view: View, limit: Int) {
  spec around = top(view.scores, limit)
  claim around.size == among(around, view.is_in, false).size + among(around, view.is_in, true).size
  claim is_split(among(around, view.is_in, false), among(around, view.is_in, true), view, limit)

  ranked_is_split(around, view)
}

pub proof fn ranked_is_split(sites: [Int], view: View) {
  require is_ranked(sites, view.scores)
  decreases sites.size

  spec backers = among(sites, view.is_in, false)
  spec judges = among(sites, view.is_in, true)
  claim backers.size + judges.size == sites.size
  claim is_ranked(backers, view.scores) and is_ranked(judges, view.scores)
  claim every site in backers { sites.has(site) and not has(view.is_in, site) }
  claim every site in judges { sites.has(site) and has(view.is_in, site) }
  claim every site in sites {
    if has(view.is_in, site) { judges.has(site) } else { backers.has(site) }
  }

  if sites.size > 0 { ranked_is_split(sites[..sites.size - 1], view) }
}

// The lists with `old_` in their names are split from `before`, and the others from `after`.
proof fn backers_dont_grow(
  backers: [Int],
  judges: [Int],
  after: View,
  old_backers: [Int],
  old_judges: [Int],
  before: View,
  counterpart: [Int],
  limit: Int,
) {
  require is_split(backers, judges, after, limit), is_split(old_backers, old_judges, before, limit)
  require is_harder(after, before, counterpart)
  claim backers.size <= old_backers.size
  claim backers.is_empty() or old_judges.size <= judges.size

  kept = judges.map(site => counterpart.get(site) else -1)
  are_judges_kept = old_judges.all(site => kept.has(site))
  if are_judges_kept { pigeonhole(old_judges, site => site, kept) }

  if backers.first_where(site => not old_backers.has(counterpart.get(site) else -1))
      is some(newcomer) {
    // It was crowded out before, so every judge outranks it, and is still among the best.
    prove old_backers.size + old_judges.size >= limit
    prove every b in 0..counterpart.size {
      if old_judges.has(counterpart[b])
          and has(after.is_in, b)
          and after.scores[b] == before.scores[counterpart[b]] {
        outranks(after.scores, b, newcomer) and judges.has(b) and kept.has(counterpart[b])
      }
    }
  } else {
    pigeonhole(backers, site => counterpart.get(site) else -1, old_backers)
  }
}

proof fn backer_is_no_stronger(
  at: Int,
  backers: [Int],
  judges: [Int],
  after: View,
  old_backers: [Int],
  old_judges: [Int],
  before: View,
  counterpart: [Int],
  limit: Int,
) {
  require is_split(backers, judges, after, limit), is_split(old_backers, old_judges, before, limit)
  require is_harder(after, before, counterpart), 0 <= at < backers.size <= old_backers.size
  claim after.scores[backers[at]] <= before.scores[old_backers[at]]

  // Otherwise it and all those ahead of it would stand for backers that were ahead of it before.
  if after.scores[backers[at]] > before.scores[old_backers[at]] {
    prove every i in 0..=at {
      outranks(before.scores, counterpart[backers[i]], old_backers[at])
    }

    prove every i in 0..=at { old_backers.has(counterpart[backers[i]]) }
    pigeonhole(backers[..at + 1], site => counterpart.get(site) else -1, old_backers[..at])
  }
}

// Rounding can't make a sum of smaller terms the larger, if they're added in the same order.
pub proof fn support_is_no_more(
  backers: [Int],
  scores: [F64],
  others: [Int],
  other_scores: [F64],
  count: Int,
) {
  require count <= backers.size, count <= others.size
  require every at in 0..count {
    0 <= backers[at] < scores.size
      and 0 <= others[at] < other_scores.size
      and scores[backers[at]] <= other_scores[others[at]]
  }

  decreases count
  claim support_of(backers, scores, count) <= support_of(others, other_scores, count)

  if count <= 0 { return }
  support_is_no_more(backers, scores, others, other_scores, count - 1)
  (score, other) = (scores[backers[count - 1]], other_scores[others[count - 1]])
  sums_keep_order(
    support_of(backers, scores, count - 1),
    support_of(others, other_scores, count - 1),
    if score > 0.0 { score } else { 0.0 },
    if other > 0.0 { other } else { 0.0 },
  )
}

pub proof fn group_is_no_better(
  leader: Int,
  after: View,
  old_leader: Int,
  before: View,
  counterpart: [Int],
  limit: Int,
) {
  require is_harder(after, before, counterpart)
  claim if group_from(leader, after.scores, after.is_in, limit) is some(group) {
    group_from(old_leader, before.scores, before.is_in, limit) is some(was)
      and group.is_at_most(was)
  }

  (around, old_around) = (top(after.scores, limit), top(before.scores, limit))
  (backers, judges) = (among(around, after.is_in, false), among(around, after.is_in, true))
  (old_backers, old_judges) =
    (among(old_around, before.is_in, false), among(old_around, before.is_in, true))
  top_is_split(after, limit)
  top_is_split(before, limit)
  backers_dont_grow(backers, judges, after, old_backers, old_judges, before, counterpart, limit)
  prove every at in 0..backers.size {
    after.scores[backers[at]] <= before.scores[old_backers[at]]
  } by {
    backer_is_no_stronger(
      at, backers, judges, after, old_backers, old_judges, before, counterpart, limit,
    )
  }

  support_is_no_more(backers, after.scores, old_backers, before.scores, backers.size)
}

// This is what lets a queue of groups, and the bars that it goes by, be out of date.
pub proof fn accepting_weakens(
  method: Method,
  leader: Int,
  before: [Bool],
  low: [F64],
  after: [Bool],
  high: [F64],
  tolerance: F64,
) {
  require grows(before, after), are_at_most(low, high)
  claim if method.group_given(leader, after, high, tolerance) is some(group) {
    method.group_given(leader, before, low, tolerance) is some(was) and group.is_at_most(was)
  }

  now = View { scores: method.group_scores(leader, after, high, tolerance), is_in: after }
  earlier = View { scores: method.group_scores(leader, before, low, tolerance), is_in: before }
  itself = range_list(0, method.sites.size)

  group_is_no_better(leader, now, leader, earlier, itself, method.settings.max_stations)
}

proof fn same_support(backers: [Int], scores: [F64], others: [F64], count: Int) {
  require every backer in backers { identical(scores.get(backer), others.get(backer)) }
  decreases count
  claim identical(support_of(backers, scores, count), support_of(backers, others, count))

  if count > 0 { same_support(backers, scores, others, count - 1) }
}

// Higher bars change nothing if they only keep out sites that weren't among the best.
pub proof fn group_stands(
  method: Method,
  group: PlainGroup,
  is_in: [Bool],
  low: [F64],
  high: [F64],
  tolerance: F64,
) {
  require are_at_most(low, high),
    identical(method.group_given(group.leader, is_in, low, tolerance), some(group))
  require every backer in group.backers { method.clear_each_other(group.leader, backer, high) }
  claim identical(method.group_given(group.leader, is_in, high, tolerance), some(group))

  many = method.group_scores(group.leader, is_in, low, tolerance)
  few = method.group_scores(group.leader, is_in, high, tolerance)
  around = top(many, method.settings.max_stations)
  ranked_is_split(around, View { scores: many, is_in })
  prove group.backers == among(around, is_in, false)
  prove every site in around { identical(few[site], many[site]) }
  prove every site in 0..few.size { few[site].is_nan() or identical(few[site], many[site]) }
  top_is_unique(around, few, method.settings.max_stations)
  same_support(group.backers, few, many, group.backers.size)
}
