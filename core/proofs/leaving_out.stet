// Why the plain method makes the same choices when some of the sites that it rejects are left out.
// The two runs are followed step by step. Each accepts the same sites as the other.

import ../method { Method, has }
import ../ranking { is_candidate, is_intact, is_ranked, losers_dont_matter, ranked, top }

// `part` has some of the sites of `whole`, and `kept` has the index that each had there.
pub spec data Runs { whole: Method, part: Method, kept: [Int] }

pub spec fn Runs.are_aligned(self) -> Bool {
  identical(@whole.settings, @part.settings)
    and @kept.size == @part.sites.size
    and every site, was in @kept {
      0 <= was < @whole.sites.size
        and identical(@part.sites[site], @whole.sites[was])
        and every earlier in 0..site { @kept[earlier] < was }
    }
}

// Whether none of the sites that the whole run has accepted is left out.
pub spec fn Runs.keep(self, in_whole: [Bool]) -> Bool {
  every site, is_in in in_whole { not is_in or @kept.has(site) }
}

// Whether both runs have accepted the same sites.
pub spec fn Runs.agree(self, in_whole: [Bool], in_part: [Bool]) -> Bool {
  @are_aligned()
    and in_whole.size == @whole.sites.size
    and in_part.size == @kept.size
    and @keep(in_whole)
    and every site, was in @kept { in_part[site] == in_whole[was] }
}

pub proof fn same_witnesses(
  runs: Runs,
  site: Int,
  partner: Int,
  in_whole: [Bool],
  in_part: [Bool],
) {
  require runs.agree(in_whole, in_part), 0 <= site < runs.kept.size, 0 <= partner < runs.kept.size
  claim identical(
    runs.part.witnesses(site, partner, in_part),
    runs.whole.witnesses(runs.kept[site], runs.kept[partner], in_whole),
  )

  limit = runs.whole.settings.max_stations
  many = runs.whole.witness_scores(runs.kept[site], runs.kept[partner], in_whole)
  few = runs.part.witness_scores(site, partner, in_part)
  prove every other in 0..many.size {
    not is_candidate(many, other) or is_intact(other, few, many, runs.kept)
  }

  (xs, ys) = (top(many, limit), top(few, limit))
  losers_dont_matter(xs, many, ys, few, runs.kept, limit, max(xs.size, ys.size))
}

pub proof fn same_opinion(runs: Runs, site: Int, partner: Int, in_whole: [Bool], in_part: [Bool]) {
  require runs.agree(in_whole, in_part), 0 <= site < runs.kept.size, 0 <= partner < runs.kept.size
  claim identical(
    runs.part.opinion(site, partner, in_part),
    runs.whole.opinion(runs.kept[site], runs.kept[partner], in_whole),
  )
  claim runs.part.is_waiting(site, in_part) == runs.whole.is_waiting(runs.kept[site], in_whole)

  same_witnesses(runs, site, partner, in_whole, in_part)
}

proof fn same_turn(runs: Runs, site: Int, partner: Int, in_whole: [Bool], in_part: [Bool]) {
  require runs.agree(in_whole, in_part), 0 <= site < runs.kept.size, 0 <= partner < runs.kept.size
  claim runs.part.can_join(site, partner, in_part)
    == runs.whole.can_join(runs.kept[site], runs.kept[partner], in_whole)
  claim runs.agree(
    runs.whole.after_turn(runs.kept[site], runs.kept[partner], in_whole),
    runs.part.after_turn(site, partner, in_part),
  )

  same_opinion(runs, site, partner, in_whole, in_part)
  same_opinion(runs, partner, site, in_whole, in_part)
}

// Whether the short queue is the long one, without the sites that are left out.
spec fn Runs.thin(self, long: [Int], many: [F64], short: [Int], few: [F64]) -> Bool {
  opaque

  @are_aligned()
    and is_ranked(long, many)
    and is_ranked(short, few)
    and few.size == @kept.size
    and many.size == @whole.sites.size
    and every site, was in @kept {
      identical(few[site], many[was]) and short.has(site) == long.has(was)
    }
}

proof fn queues_advance(runs: Runs, long: [Int], many: [F64], short: [Int], few: [F64]) {
  require runs.thin(long, many, short, few)
  claim if long.is_empty() {
    short.is_empty()
  } else if runs.kept.has(long[0]) {
    short.size > 0
      and 0 <= short[0] < runs.kept.size
      and runs.kept[short[0]] == long[0]
      and runs.thin(long[1..], many, short[1..], few)
  } else {
    runs.thin(long[1..], many, short, few)
  }
}

spec fn Runs.was(self, leader: Int?) -> Int? { @kept.get(try leader) }

proof fn same_turns(
  runs: Runs,
  leader: Int?,
  long: [Int],
  many: [F64],
  short: [Int],
  few: [F64],
  in_whole: [Bool],
  in_part: [Bool],
) {
  spec after = runs.whole.after_turns(runs.was(leader), long, in_whole)

  require leader is none or runs.was(leader) is not none
  require runs.thin(long, many, short, few), runs.agree(in_whole, in_part), runs.keep(after)
  decreases long.size

  claim runs.agree(after, runs.part.after_turns(leader, short, in_part))

  queues_advance(runs, long, many, short, few)
  next = long.first() else return
  then = runs.whole.after_turn(runs.was(leader) else next, next, in_whole)
  if runs.kept.has(next) {
    site = short[0]
    same_turn(runs, leader else site, site, in_whole, in_part)
    same_turns(
      runs,
      leader,
      long[1..],
      many,
      short[1..],
      few,
      then,
      runs.part.after_turn(leader else site, site, in_part),
    )
  } else {
    // This site is left out, so it's rejected, and its turn changed nothing.
    prove then == in_whole
    same_turns(runs, leader, long[1..], many, short, few, in_whole, in_part)
  }
}

proof fn same_singles(runs: Runs, in_whole: [Bool], in_part: [Bool]) {
  require runs.agree(in_whole, in_part), runs.keep(runs.whole.after_singles(in_whole))
  claim runs.agree(runs.whole.after_singles(in_whole), runs.part.after_singles(in_part))

  (many, few) = (runs.whole.single_scores(in_whole), runs.part.single_scores(in_part))
  prove every site, was in runs.kept { identical(few[site], many[was]) } by {
    same_opinion(runs, site, site, in_whole, in_part)
  }

  same_turns(runs, none, ranked(many), many, ranked(few), few, in_whole, in_part)
}

proof fn same_partners(runs: Runs, site: Int, in_whole: [Bool], in_part: [Bool]) {
  require runs.agree(in_whole, in_part), 0 <= site < runs.kept.size

  spec many = runs.whole.partner_scores(runs.kept[site], in_whole)
  spec few = runs.part.partner_scores(site, in_part)
  claim runs.thin(ranked(many), many, ranked(few), few)

  same_witnesses(runs, site, site, in_whole, in_part)
  prove every partner, was in runs.kept {
    identical(
      runs.part.partner_score(site, partner, in_part),
      runs.whole.partner_score(runs.kept[site], was, in_whole),
    )
  } by {
    same_turn(runs, site, partner, in_whole, in_part)
  }
}

proof fn rejected_leader_brings_nobody(method: Method, leader: Int, queue: [Int], is_in: [Bool]) {
  require not has(method.after_turns(leader, queue, is_in), leader)
  decreases queue.size
  claim method.after_turns(leader, queue, is_in) == is_in

  next = queue.first() else return
  then = method.after_turn(leader, next, is_in)
  prove method.after_turns(leader, queue, is_in) == method.after_turns(leader, queue[1..], then)
  prove then == is_in
  rejected_leader_brings_nobody(method, leader, queue[1..], is_in)
}

// The whole run has got to `was`, and the other to `site`, which is the next one that's kept.
proof fn same_pairs(
  runs: Runs,
  was: Int,
  site: Int,
  whole_start: [Bool],
  part_start: [Bool],
  in_whole: [Bool],
  in_part: [Bool],
) {
  spec after = runs.whole.after_pairs(was, whole_start, in_whole)

  require 0 <= site <= runs.kept.size,
    every other, index in runs.kept { (other < site) == (index < was) }
  require runs.agree(whole_start, part_start), runs.agree(in_whole, in_part), runs.keep(after)
  decreases runs.whole.sites.size - was

  claim runs.agree(after, runs.part.after_pairs(site, part_start, in_part))

  if was >= runs.whole.sites.size { return }

  many = runs.whole.partner_scores(was, whole_start)
  then = runs.whole.after_turns(was, ranked(many), in_whole)
  if runs.kept.get(site) == was {
    few = runs.part.partner_scores(site, part_start)
    same_partners(runs, site, whole_start, part_start)
    same_turns(runs, site, ranked(many), many, ranked(few), few, in_whole, in_part)
    same_pairs(
      runs,
      was + 1,
      site + 1,
      whole_start,
      part_start,
      then,
      runs.part.after_turns(site, ranked(few), in_part),
    )
  } else {
    rejected_leader_brings_nobody(runs.whole, was, ranked(many), in_whole)
    same_pairs(runs, was + 1, site, whole_start, part_start, in_whole, in_part)
  }
}

proof fn same_round(runs: Runs, in_whole: [Bool], in_part: [Bool]) {
  require runs.agree(in_whole, in_part), runs.keep(runs.whole.after_round(in_whole))
  claim runs.agree(runs.whole.after_round(in_whole), runs.part.after_round(in_part))

  same_singles(runs, in_whole, in_part)
  if runs.whole.after_singles(in_whole) == in_whole {
    same_pairs(runs, 0, 0, in_whole, in_part, in_whole, in_part)
  }
}

pub proof fn same_rounds(runs: Runs, in_whole: [Bool], in_part: [Bool]) {
  require runs.agree(in_whole, in_part), runs.keep(runs.whole.after_rounds(in_whole))
  decreases method.waiting_count(in_whole)
  claim runs.agree(runs.whole.after_rounds(in_whole), runs.part.after_rounds(in_part))

  (whole_next, part_next) = (runs.whole.after_round(in_whole), runs.part.after_round(in_part))
  same_round(runs, in_whole, in_part)
  if whole_next != in_whole { same_rounds(runs, whole_next, part_next) }
}
