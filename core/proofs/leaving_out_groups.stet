// Why the same groups win when some rejected sites are left out. The winner is accepted whole, so
// it loses nobody, and no other group gets better. If a reading's first copy is left out, the next
// one takes its place, but is no stronger.

import ../copies { has_copies_together }
import ../correlation { Place, Scales }
import ../method {
  Method, PlainGroup, agree, among, bar_among, has, neighbor_strength, object_alike,
}
import ../objection { disagreement, is_far_above, objection_to, usual_noise }
import ../ranking { is_candidate, score_no_higher, losers_dont_matter, top }
import ../settings { Settings }
import ../station { Site }
import ../wanted { noise_weakens }
import ./leaving_out { Runs, same_rounds }
import ./plain_groups { View, is_harder, group_is_no_better, support_is_no_more }

// Equal floats can still differ in the sign of a zero.
proof fn equals_are_alike(a: F64, b: F64, other: F64) {
  require a == b
  claim identical((other - a) * (other - a), (other - b) * (other - b))
  claim identical((a - other) * (a - other), (b - other) * (b - other))
}

proof fn equals_have_one_gap(a: F64, b: F64, other: F64, spread: F64) {
  require a == b
  claim identical(((a - other) / spread).abs(), ((b - other) / spread).abs())
  claim identical(((other - a) / spread).abs(), ((other - b) / spread).abs())
}

proof fn copies_disagree_alike(later: Site, first: Site, other: Site, settings: Settings) {
  require first.repeats(later)

  spec scales = Scales.of(settings)
  claim identical(
    disagreement(later, other, scales, settings),
    disagreement(first, other, scales, settings),
  )
  claim identical(
    disagreement(other, later, scales, settings),
    disagreement(other, first, scales, settings),
  )

  equal_places_are_alike(later.place, first.place, other.place, scales)
  error = F64(settings.forecast_error)
  (one_way, other_way) =
    (scales.correlation(first.place, other.place), scales.correlation(other.place, first.place))
  equals_have_one_gap(
    later.departure,
    first.departure,
    other.departure,
    error * (2.0 * (1.0 - one_way) + usual_noise).sqrt(),
  )
  equals_have_one_gap(
    later.departure,
    first.departure,
    other.departure,
    error * (2.0 * (1.0 - other_way) + usual_noise).sqrt(),
  )
}

proof fn equal_places_are_alike(a: Place, b: Place, other: Place, scales: Scales) {
  require a == b
  claim identical(scales.correlation(a, other), scales.correlation(b, other))
    and scales.reaches(a, other) == scales.reaches(b, other)
  claim identical(scales.correlation(other, a), scales.correlation(other, b))
    and scales.reaches(other, a) == scales.reaches(other, b)

  equals_are_alike(a.x, b.x, other.x)
  equals_are_alike(a.y, b.y, other.y)
  equals_are_alike(a.height, b.height, other.height)
  equals_are_alike(a.land_fraction, b.land_fraction, other.land_fraction)
}

spec fn is_no_better(later: Site, first: Site) -> Bool {
  identical(later, first) or (first.repeats(later) and 0.0 <= first.noise <= later.noise)
}

proof fn copy_is_no_better(
  later: Site,
  first: Site,
  other: Site,
  tolerance: F64,
  settings: Settings,
) {
  require is_no_better(later, first)
  claim agree(later, other, tolerance, settings) == agree(first, other, tolerance, settings)
  claim agree(other, later, tolerance, settings) == agree(other, first, tolerance, settings)
  claim identical(
    neighbor_strength(later, other, settings),
    neighbor_strength(first, other, settings),
  )
  claim neighbor_strength(other, later, settings).is_nan()
    or neighbor_strength(other, later, settings) <= neighbor_strength(other, first, settings)

  if identical(later, first) { return }
  scales = Scales.of(settings)
  equal_places_are_alike(later.place, first.place, other.place, scales)
  copies_disagree_alike(later, first, other, settings)
  noise_weakens(scales.correlation(other.place, first.place), first.noise, later.noise)
}

spec fn first_copy(sites: [Site], site: Int) -> Int {
  opaque

  decreases site
  claim if 0 <= site < sites.size {
    0 <= result <= site
      and (result == 0 or not sites[result - 1].repeats(sites[result]))
      and (result == site or every between in result..=site { sites[between].repeats(sites[site]) })
  }

  if 0 < site < sites.size and sites[site - 1].repeats(sites[site]) {
    first_copy(sites, site - 1)
  } else {
    site
  }
}

// Whether `firsts` has, for each site of the part, the first copy of its reading in the whole.
spec fn are_firsts(firsts: [Int], runs: Runs) -> Bool {
  firsts.size == runs.kept.size and runs.are_aligned() and every site, first in firsts {
    runs.whole.is_first_copy(first)
      and is_no_better(runs.part.sites[site], runs.whole.sites[first])
      and (not runs.whole.is_first_copy(runs.kept[site])
        or (first == runs.kept[site] and runs.part.is_first_copy(site)))
      and every earlier in 0..site {
        firsts[earlier] < first or (firsts[earlier] == first and not runs.part.is_first_copy(site))
      }
  }
}

spec fn firsts_of(runs: Runs) -> [Int] {
  opaque

  claim if runs.are_aligned() and has_copies_together(runs.whole.sites) { are_firsts(result, runs) }

  firsts = runs.kept.map(was => first_copy(runs.whole.sites, was))
  proof {
    if runs.are_aligned() and has_copies_together(runs.whole.sites) {
      prove every site, first in firsts {
        every earlier in 0..site {
          firsts[earlier] < first
            or (firsts[earlier] == first and not runs.part.is_first_copy(site))
        }
      } by {
        firsts_are_in_order(
          runs.whole.sites,
          runs.kept[earlier],
          runs.kept[site - 1],
          runs.kept[site],
        )
      }
    }
  }

  firsts
}

proof fn firsts_are_in_order(sites: [Site], a: Int, b: Int, c: Int) {
  require 0 <= a <= b < c < sites.size
  claim first_copy(sites, a) < first_copy(sites, c)
    or (first_copy(sites, a) == first_copy(sites, c) and sites[b].repeats(sites[c]))
}

// The state of both runs while groups are accepted, when only first copies are.
spec fn are_grouping(runs: Runs, firsts: [Int], in_whole: [Bool], in_part: [Bool]) -> Bool {
  runs.agree(in_whole, in_part)
    and are_firsts(firsts, runs)
    and every site, is_in in in_whole { not is_in or runs.whole.is_first_copy(site) }
}

proof fn firsts_wait_alike(
  runs: Runs,
  firsts: [Int],
  site: Int,
  in_whole: [Bool],
  in_part: [Bool],
) {
  require are_grouping(runs, firsts, in_whole, in_part), 0 <= site < firsts.size
  claim if in_part[site] {
    runs.part.is_first_copy(site) and firsts[site] == runs.kept[site]
  }

  claim if runs.part.is_first_copy(site) { in_part[site] == in_whole[firsts[site]] }
}

proof fn copies_meet_the_same_objection(later: Site, first: Site, other: Site, settings: Settings) {
  require is_no_better(later, first)

  spec scales = Scales.of(settings)
  claim objection_to(later, other, :others_only, scales, settings)
    == objection_to(first, other, :others_only, scales, settings)

  if identical(later, first) { return }
  equal_places_are_alike(later.place, first.place, other.place, scales)

  // The copies may differ in the sign of a zero, which doesn't change how large a gap is,
  variance = 2.0 * (1.0 - scales.correlation(first.place, other.place)) + other.noise
  (a, b) = (later.departure - other.departure, first.departure - other.departure)
  (gap, first_gap) = (settings.standardize(a, variance), settings.standardize(b, variance))
  prove gap == first_gap or (gap.is_nan() and first_gap.is_nan())
  same_differences(later.place.height, first.place.height, other.place.height)

  // or whether the other site is far above.
  prove is_far_above(other, later, settings) == is_far_above(other, first, settings)
}

proof fn same_differences(a: F64, b: F64, other: F64) {
  require a == b
  claim identical(a - other, b - other) or (a - other == 0.0 and b - other == 0.0)
  claim identical(other - a, other - b) or (other - a == 0.0 and other - b == 0.0)
}

proof fn copies_have_one_bar(
  later: Site,
  first: Site,
  witnesses: [Site],
  count: Int,
  settings: Settings,
) {
  require is_no_better(later, first), count <= witnesses.size
  decreases count
  claim bar_among(later, witnesses, count, settings) == bar_among(first, witnesses, count, settings)

  if count <= 0 { return }
  copies_have_one_bar(later, first, witnesses, count - 1, settings)
  last = witnesses[count - 1]
  copy_is_no_better(later, first, last, 0.0, settings)
  prove every other in witnesses {
    object_alike(later, other, last, settings) == object_alike(first, other, last, settings)
  } by {
    copies_meet_the_same_objection(later, first, other, settings)
  }
}

// A copy that takes the first one's place has the same witnesses, and so the same bar.
proof fn same_bar(runs: Runs, firsts: [Int], site: Int, in_whole: [Bool], in_part: [Bool]) {
  require are_grouping(runs, firsts, in_whole, in_part),
    runs.part.is_first_copy(site),
    not in_part[site]
  claim runs.part.bar(site, in_part) == runs.whole.bar(firsts[site], in_whole)

  (whole, was, first) = (runs.whole, runs.kept[site], firsts[site])
  leaving_out.same_witnesses(runs, site, site, in_whole, in_part)
  prove every other in 0..whole.sites.size {
    identical(
      whole.witness_score(was, was, other, in_whole),
      whole.witness_score(first, first, other, in_whole),
    )
  } by {
    copy_is_no_better(whole.sites[was], whole.sites[first], whole.sites[other], 0.0, whole.settings)
  }

  witnesses = whole.witnesses(first, first, in_whole)
  copies_have_one_bar(
    whole.sites[was],
    whole.sites[first],
    witnesses,
    witnesses.size,
    whole.settings,
  )
}

proof fn score_is_no_higher(
  runs: Runs,
  firsts: [Int],
  leader: Int,
  other: Int,
  in_whole: [Bool],
  in_part: [Bool],
  tolerance: F64,
) {
  require are_grouping(runs, firsts, in_whole, in_part),
    runs.part.is_first_copy(leader),
    not in_part[leader],
    0 <= other < firsts.size

  spec score = runs.part.group_score(leader, other, in_part, runs.part.bars(in_part), tolerance)
  spec before = runs.whole.group_score(
    firsts[leader],
    firsts[other],
    in_whole,
    runs.whole.bars(in_whole),
    tolerance,
  )
  claim score.is_nan()
    or (score <= before
      and runs.part.is_first_copy(other)
      and in_part[other] == in_whole[firsts[other]])
  claim if firsts[other] == runs.kept[other]
      and (in_part[other] or firsts[leader] == runs.kept[leader]) {
    identical(score, before)
  }

  settings = runs.whole.settings
  (own, first) = (runs.part.sites[leader], runs.whole.sites[firsts[leader]])
  firsts_wait_alike(runs, firsts, other, in_whole, in_part)
  copy_is_no_better(own, first, runs.part.sites[other], tolerance, settings)
  copy_is_no_better(
    runs.part.sites[other],
    runs.whole.sites[firsts[other]],
    first,
    tolerance,
    settings,
  )

  // Both have the bars that they had, and neither tells the other any more than it did.
  if runs.part.is_first_copy(other) and not in_part[other] {
    same_bar(runs, firsts, leader, in_whole, in_part)
    same_bar(runs, firsts, other, in_whole, in_part)
  }
}

proof fn view_is_harder(
  runs: Runs,
  firsts: [Int],
  leader: Int,
  in_whole: [Bool],
  in_part: [Bool],
  tolerance: F64,
) {
  require are_grouping(runs, firsts, in_whole, in_part),
    runs.part.is_first_copy(leader),
    not in_part[leader]

  spec few = runs.part.group_scores(leader, in_part, runs.part.bars(in_part), tolerance)
  spec many =
    runs.whole.group_scores(firsts[leader], in_whole, runs.whole.bars(in_whole), tolerance)
  claim score_no_higher(few, many, firsts)
  claim every other, was in runs.kept {
    if runs.whole.is_first_copy(was) and firsts[leader] == runs.kept[leader] {
      firsts[other] == was and identical(few[other], many[was])
    }
  }

  claim every other in 0..few.size {
    not is_candidate(few, other) or in_part[other] == in_whole[firsts[other]]
  }

  claim is_harder(
    View { scores: few, is_in: in_part },
    View { scores: many, is_in: in_whole },
    firsts,
  )

  prove every other in 0..firsts.size {
    score = runs.part.group_score(leader, other, in_part, runs.part.bars(in_part), tolerance)
    before = runs.whole.group_score(
      firsts[leader],
      firsts[other],
      in_whole,
      runs.whole.bars(in_whole),
      tolerance,
    )
    (score.is_nan()
        or (score <= before
          and runs.part.is_first_copy(other)
          and in_part[other] == in_whole[firsts[other]]))
      and (firsts[other] != runs.kept[other]
        or not (in_part[other] or firsts[leader] == runs.kept[leader])
        or identical(score, before))
  } by {
    score_is_no_higher(runs, firsts, leader, other, in_whole, in_part, tolerance)
  }
}

proof fn rival_is_no_better(
  runs: Runs,
  firsts: [Int],
  leader: Int,
  in_whole: [Bool],
  in_part: [Bool],
  tolerance: F64,
) {
  require are_grouping(runs, firsts, in_whole, in_part), 0 <= leader < firsts.size
  claim if runs.part.group_of(leader, in_part, tolerance) is some(group) {
    runs.whole.group_of(firsts[leader], in_whole, tolerance) is some(was) and group.is_at_most(was)
  }

  if not runs.part.is_first_copy(leader) or in_part[leader] { return }
  firsts_wait_alike(runs, firsts, leader, in_whole, in_part)
  view_is_harder(runs, firsts, leader, in_whole, in_part, tolerance)
  now = View {
    scores: runs.part.group_scores(leader, in_part, runs.part.bars(in_part), tolerance),
    is_in: in_part,
  }

  before = View {
    scores: runs.whole.group_scores(firsts[leader], in_whole, runs.whole.bars(in_whole), tolerance),
    is_in: in_whole,
  }

  group_is_no_better(leader, now, firsts[leader], before, firsts, runs.whole.settings.max_stations)
}

// Whether the two lists name the same sites, with the same scores.
spec fn correspond(ys: [Int], few: [F64], xs: [Int], many: [F64], kept: [Int]) -> Bool {
  xs.size == ys.size and every at, site in ys {
    0 <= site < min(kept.size, few.size)
      and 0 <= xs[at] < many.size
      and kept[site] == xs[at]
      and few[site] == many[xs[at]]
  }
}

proof fn same_backers(
  ys: [Int],
  few: [F64],
  xs: [Int],
  many: [F64],
  kept: [Int],
  in_whole: [Bool],
  in_part: [Bool],
) {
  require correspond(ys, few, xs, many, kept),
    every site, was in kept { has(in_part, site) == has(in_whole, was) }
  decreases ys.size
  claim correspond(among(ys, in_part, false), few, among(xs, in_whole, false), many, kept)

  if ys.size > 0 {
    same_backers(ys[..ys.size - 1], few, xs[..xs.size - 1], many, kept, in_whole, in_part)
  }
}

proof fn group_has_first_copies(method: Method, leader: Int, is_in: [Bool], tolerance: F64) {
  spec around = top(
    method.group_scores(leader, is_in, method.bars(is_in), tolerance),
    method.settings.max_stations,
  )
  claim if method.group_of(leader, is_in, tolerance) is some(group) {
    (every backer in group.backers { method.is_first_copy(backer) })
      and every site in around { has(is_in, site) or group.backers.has(site) }
  }

  scores = method.group_scores(leader, is_in, method.bars(is_in), tolerance)
  plain_groups.ranked_is_split(top(scores, method.settings.max_stations), View { scores, is_in })
}

proof fn winner_is_intact(
  runs: Runs,
  firsts: [Int],
  winner: PlainGroup,
  leader: Int,
  in_whole: [Bool],
  in_part: [Bool],
  tolerance: F64,
) {
  require are_grouping(runs, firsts, in_whole, in_part), runs.kept.get(leader) == winner.leader
  require identical(runs.whole.group_of(winner.leader, in_whole, tolerance), some(winner)),
    runs.keep(winner.added_to(in_whole))
  claim runs.part.group_of(leader, in_part, tolerance) is some(group)
    and winner.is_at_most(group)
    and runs.agree(winner.added_to(in_whole), group.added_to(in_part))

  limit = runs.whole.settings.max_stations
  (few, many) = (
    runs.part.group_scores(leader, in_part, runs.part.bars(in_part), tolerance),
    runs.whole.group_scores(winner.leader, in_whole, runs.whole.bars(in_whole), tolerance),
  )
  (xs, ys) = (top(many, limit), top(few, limit))
  view_is_harder(runs, firsts, leader, in_whole, in_part, tolerance)
  group_has_first_copies(runs.whole, winner.leader, in_whole, tolerance)
  prove every x in xs {
    winner.added_to(in_whole)[x] and runs.whole.is_first_copy(x) and runs.kept.has(x)
  }

  losers_dont_matter(xs, many, ys, few, firsts, limit, max(xs.size, ys.size))

  same_backers(ys, few, xs, many, runs.kept, in_whole, in_part)
  backers = among(ys, in_part, false)
  support_is_no_more(winner.backers, many, backers, few, backers.size)
  same_additions(
    runs,
    winner,
    PlainGroup { leader, backers, support: method.support_of(backers, few, backers.size) },
    in_whole,
    in_part,
  )
}

proof fn same_additions(
  runs: Runs,
  winner: PlainGroup,
  group: PlainGroup,
  in_whole: [Bool],
  in_part: [Bool],
) {
  require runs.agree(in_whole, in_part),
    runs.kept.get(group.leader) == winner.leader,
    group.backers.size == winner.backers.size
  require every at, backer in group.backers { runs.kept.get(backer) == winner.backers[at] }
  claim runs.agree(winner.added_to(in_whole), group.added_to(in_part))
}

proof fn same_winner(runs: Runs, firsts: [Int], in_whole: [Bool], in_part: [Bool], tolerance: F64) {
  require are_grouping(runs, firsts, in_whole, in_part)

  spec best = runs.part.best_group(in_part, tolerance, runs.part.sites.size)
  claim if runs.whole.best_group(in_whole, tolerance, runs.whole.sites.size) is some(winner) {
    not runs.keep(winner.added_to(in_whole))
      or (best is some(group)
        and are_grouping(runs, firsts, winner.added_to(in_whole), group.added_to(in_part)))
  } else {
    best is none
  }

  rival = runs.part.best_group(in_part, tolerance, runs.part.sites.size)
  if rival is some(group) {
    rival_is_no_better(runs, firsts, group.leader, in_whole, in_part, tolerance)
  }

  winner = runs.whole.best_group(in_whole, tolerance, runs.whole.sites.size) else return
  if not runs.keep(winner.added_to(in_whole)) { return }
  if runs.kept.find(winner.leader) is some(leader) {
    winner_is_intact(runs, firsts, winner, leader, in_whole, in_part, tolerance)
    group_has_first_copies(runs.whole, winner.leader, in_whole, tolerance)

    // No rival has got better, and the winner is no worse.
    prove rival is some(group) and group.leader == leader
  }
}

proof fn same_pass(runs: Runs, firsts: [Int], in_whole: [Bool], in_part: [Bool], tolerance: F64) {
  require are_grouping(runs, firsts, in_whole, in_part),
    runs.keep(runs.whole.after_pass(in_whole, tolerance))
  decreases method.waiting_count(in_whole)
  claim are_grouping(
    runs,
    firsts,
    runs.whole.after_pass(in_whole, tolerance),
    runs.part.after_pass(in_part, tolerance),
  )

  same_winner(runs, firsts, in_whole, in_part, tolerance)
  winner = runs.whole.best_group(in_whole, tolerance, runs.whole.sites.size) else return
  then = winner.added_to(in_whole)
  if runs.part.best_group(in_part, tolerance, runs.part.sites.size) is some(group) {
    same_pass(runs, firsts, then, group.added_to(in_part), tolerance)
  }
}

// If only rejected sites are left out, the same ones are accepted, with the same statuses.
pub proof fn rejected_sites_have_no_say(runs: Runs) {
  require runs.are_aligned(),
    has_copies_together(runs.whole.sites),
    runs.keep(runs.whole.accepted())
  claim runs.agree(runs.whole.accepted(), runs.part.accepted())
  claim every site, was in runs.kept { runs.part.outcome(site) == runs.whole.outcome(was) }

  (whole, part, firsts) = (runs.whole, runs.part, firsts_of(runs))
  threshold = F64(whole.settings.rejection_threshold)
  (close, loose) = (threshold / 4.0, threshold / 2.0)
  (in_whole, in_part) = (whole.trusted(), part.trusted())
  same_pass(runs, firsts, in_whole, in_part, close)

  // The second pass takes those that agree less closely.
  same_pass(runs, firsts, whole.after_pass(in_whole, close), part.after_pass(in_part, close), loose)
  same_rounds(runs, whole.after_groups(), part.after_groups())
  prove every site, was in runs.kept { part.outcome(site) == whole.outcome(was) } by {
    leaving_out.same_opinion(runs, site, site, whole.accepted(), part.accepted())
  }
}
