// The best few of some numbered candidates, for claims to use. `scores` has a NaN for a number
// that isn't a candidate.

pub const absent = F64.nan()

pub spec fn is_candidate(scores: [F64], at: Int) -> Bool {
  0 <= at < scores.size and not scores[at].is_nan()
}

// The higher score goes first, and of equal ones the lower number.
pub spec fn outranks(scores: [F64], a: Int, b: Int) -> Bool {
  0 <= a < scores.size
    and 0 <= b < scores.size
    and (scores[a] > scores[b] or (scores[a] == scores[b] and a < b))
}

pub spec fn is_ranked(found: [Int], scores: [F64]) -> Bool {
  every j in 0..found.size {
    is_candidate(scores, found[j]) and every i in 0..j { outranks(scores, found[i], found[j]) }
  }
}

pub spec fn is_top(found: [Int], scores: [F64], limit: Int) -> Bool {
  found.size <= max(limit, 0) and is_ranked(found, scores) and every at in 0..scores.size {
    not is_candidate(scores, at)
      or found.has(at)
      or (found.size >= limit and every one in found { outranks(scores, one, at) })
  }
}

// The best `limit` candidates, best first.
pub spec fn top(scores: [F64], limit: Int) -> [Int] {
  opaque

  decreases limit
  claim is_top(result, scores, limit)

  if limit <= 0 { return [] }
  found = top(scores, limit - 1)
  if best_besides(found, scores, scores.size) is some(next) { found + [next] } else { found }
}

spec fn best_besides(found: [Int], scores: [F64], count: Int) -> Int? {
  decreases count
  claim if result is some(best) {
    is_candidate(scores, best) and best < count and not found.has(best)
  }

  claim every at in 0..count {
    not is_candidate(scores, at)
      or found.has(at)
      or (result is some(best) and (best == at or outranks(scores, best, at)))
  }

  if count <= 0 { return none }
  (best, last) = (best_besides(found, scores, count - 1), count - 1)
  if not is_candidate(scores, last) or found.has(last) { return best }
  if best is some(other) and outranks(scores, other, last) { other } else { last }
}

// Whether each of the `few` candidates stands for a different one of the `many`, in the same order,
// and scores no more than that one.
pub spec fn score_no_higher(few: [F64], many: [F64], counterpart: [Int]) -> Bool {
  counterpart.size == few.size and every b in 0..few.size {
    if is_candidate(few, b) {
      is_candidate(many, counterpart[b])
        and few[b] <= many[counterpart[b]]
        and every a in 0..b { not is_candidate(few, a) or counterpart[a] < counterpart[b] }
    }
  }
}

// Whether one of the `few` stands for this one of the `many`, with its whole score.
pub spec fn is_intact(at: Int, few: [F64], many: [F64], counterpart: [Int]) -> Bool {
  0 <= at < many.size
    and any b in 0..min(few.size, counterpart.size) { counterpart[b] == at and few[b] == many[at] }
}

// The winners are the same if only losers are taken away or weakened.
pub proof fn losers_dont_matter(
  xs: [Int],
  many: [F64],
  ys: [Int],
  few: [F64],
  counterpart: [Int],
  limit: Int,
  count: Int,
) {
  require is_top(xs, many, limit), is_top(ys, few, limit), score_no_higher(few, many, counterpart)
  require every x in xs { is_intact(x, few, many, counterpart) }
  decreases count
  claim min(xs.size, count) == min(ys.size, count)
  claim every at in 0..min(xs.size, ys.size) {
    at >= count or (counterpart[ys[at]] == xs[at] and few[ys[at]] == many[xs[at]])
  }

  if count <= 0 { return }
  at = count - 1
  losers_dont_matter(xs, many, ys, few, counterpart, limit, at)
}

pub proof fn top_is_unique(found: [Int], scores: [F64], limit: Int) {
  require is_top(found, scores, limit)
  claim found == top(scores, limit)

  best = top(scores, limit)
  itself = range_list(0, scores.size)
  losers_dont_matter(found, scores, best, scores, itself, limit, max(found.size, best.size))
}

pub spec fn is_whole_ranking(found: [Int], scores: [F64]) -> Bool {
  is_ranked(found, scores)
    and every at in 0..scores.size { not is_candidate(scores, at) or found.has(at) }
}

// All the candidates, best first.
pub spec fn ranked(scores: [F64]) -> [Int] {
  opaque

  claim is_whole_ranking(result, scores)

  found = top(scores, scores.size + 1)
  proof pigeonhole_in_range(found, at => at, 0, scores.size)
  found
}

pub proof fn ranked_is_unique(found: [Int], scores: [F64]) {
  require is_whole_ranking(found, scores)
  claim found == ranked(scores)

  limit = max(found.size, ranked(scores).size)
  top_is_unique(found, scores, limit)
  top_is_unique(ranked(scores), scores, limit)
}
