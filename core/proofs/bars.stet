// A bar only rises as more sites are accepted, and no weaker station clears it.

part of bars

// Whether no bar in `low` is above its counterpart in `high`.
pub spec fn are_at_most(low: [F64], high: [F64]) -> Bool {
  low.size == high.size and every site, bar in low { 0.0 <= bar <= high[site] }
}

// Whether one of the first `count` witnesses has this objection.
spec fn is_raised(
  objection: Objection,
  own: Site,
  witnesses: [Site],
  count: Int,
  settings: Settings,
) -> Bool {
  any at in 0..min(count, witnesses.size) {
    objection_to(own, witnesses[at], :others_only, Scales.of(settings), settings) == objection
  }
}

proof fn two_set_a_bar(plain: Method, site: Int, a: Int, b: Int, is_in: [Bool]) {
  spec scores = plain.witness_scores(site, site, is_in)

  require is_candidate(scores, a), is_candidate(scores, b), a != b, plain.settings.max_stations > 0
  require object_alike(plain.sites[site], plain.sites[a], plain.sites[b], plain.settings)

  claim scores[a] <= plain.bar(site, is_in) or scores[b] <= plain.bar(site, is_in)

  (own, settings) = (plain.sites[site], plain.settings)
  (best, witnesses) = (top(scores, settings.max_stations), plain.witnesses(site, site, is_in))
  if best.find(a) is some(i) and best.find(b) is some(j) {
    // Whichever comes later sets a bar.
    prove object_alike(own, plain.sites[b], plain.sites[a], settings)
  } else {
    // One of them is crowded out, so the last witness is at least as strong.
    prove sets_bar(own, witnesses, best.size - 1, settings)
  }
}

proof fn bar_rises(plain: Method, site: Int, before: [Bool], after: [Bool]) {
  require grows(before, after), 0 <= site < plain.sites.size
  claim plain.bar(site, before) <= plain.bar(site, after)

  (own, settings, limit) = (plain.sites[site], plain.settings, plain.settings.max_stations)
  (old_scores, scores) =
    (plain.witness_scores(site, site, before), plain.witness_scores(site, site, after))
  (old_best, best) = (top(old_scores, limit), top(scores, limit))
  witnesses = plain.witnesses(site, site, before)
  prove every one in old_best { scores[one] == old_scores[one] }
  prove every b in 0..old_best.size {
    every a in 0..b {
      if object_alike(own, witnesses[a], witnesses[b], settings) {
        scores[old_best[b]] <= plain.bar(site, after)
      }
    }
  } by {
    two_set_a_bar(plain, site, old_best[a], old_best[b], after)
  }

  if old_best.size == limit and limit > 0 {
    // The old witnesses can't all fit ahead of the last place.
    ahead = best[..min(best.size, limit - 1)]
    if old_best.all(one => ahead.has(one)) { pigeonhole(old_best, one => one, ahead) }
    prove best.size == limit and scores[old_best[limit - 1]] <= scores[best[limit - 1]]
    prove sets_bar(own, plain.witnesses(site, site, after), limit - 1, settings)
  }
}

pub proof fn bars_rise(plain: Method, before: [Bool], after: [Bool]) {
  require grows(before, after)
  claim are_at_most(plain.bars(before), plain.bars(after))

  prove every site in 0..plain.sites.size { plain.bar(site, before) <= plain.bar(site, after) } by {
    bar_rises(plain, site, before, after)
  }
}

proof fn spread_grows(error: F64, less: F64, more: F64) {
  require error > 0.0, not less > more, not identical(more, -0.0)

  spec small = error * less.sqrt()
  spec large = error * more.sqrt()
  claim not small > large and not small < 0.0 and not large < 0.0 and not identical(large, -0.0)

  if more == 0.0 { prove identical(more.sqrt(), F64(0).sqrt()) }
  prove not less.sqrt() > more.sqrt() and not identical(more.sqrt(), -0.0)
  prove not small > large
}

// A variance of minus zero would turn a gap around.
proof fn noise_adds(correlation: F64, own: F64, other: F64) {
  require own >= 0.0

  spec apart = 2.0 * (1.0 - correlation)
  claim not apart + other > apart + own + other and not identical(apart + own + other, -0.0)

  if 1.0 - correlation < 0.0 { prove apart <= 1.0 - correlation }
  prove not identical(1.0 - correlation, -0.0)
  prove not identical(apart, -0.0) and not apart > apart + own
}

proof fn noise_covers_rounding(correlation: F64, noise: F64) {
  require not correlation > 1.0 + 1e-15, not noise < 1e-6
  claim correlation.is_nan() or noise.is_nan() or 2.0 * (1.0 - correlation) + noise > 0.0

  if correlation.is_nan() or noise.is_nan() { return }
  prove 1.0 - correlation >= -1e-14
  prove 2.0 * (1.0 - correlation) >= -1e-13
}

proof fn quotient_grows(difference: F64, small: F64, large: F64, half: F64) {
  require half >= 0.0, not small > large, not small < 0.0, not large < 0.0
  require not identical(small, -0.0),
    not identical(large, -0.0),
    large.is_nan() or not small.is_nan()
  claim if difference / large > half { difference / small > half }
  claim if -(difference / large) > half { -(difference / small) > half }

  correlation.quotient_rises(difference, small, large, half)
}

proof fn objection_stands(own: Site, other: Site, settings: Settings) {
  require settings.find_bad() is none, own.noise >= 0.0

  spec half = F64(settings.rejection_threshold) / 2.0
  spec objection = objection_to(own, other, :others_only, Scales.of(settings), settings)
  claim if objects_to_warmth(own, other, settings) { objection is :too_warm }
  claim if objects_to_cold(own, other, settings) { objection is :too_cold }

  likeness = Scales.of(settings).correlation(own.place, other.place)
  apart = 2.0 * (1.0 - likeness)
  (error, less, more) =
    (F64(settings.forecast_error), apart + other.noise, apart + own.noise + other.noise)
  noise_adds(likeness, own.noise, other.noise)
  spread_grows(error, less, more)

  // The other station's noise covers what rounding can add to a correlation, so the gap is no NaN.
  correlation.is_at_most_one(own.place, other.place, settings)
  noise_covers_rounding(likeness, other.noise)
  quotient_grows(own.departure - other.departure, error * less.sqrt(), error * more.sqrt(), half)
}

pub proof fn weaker_fails_the_bar(plain: Method, fellow: Int, site: Int, is_in: [Bool]) {
  require plain.settings.find_bad() is none, are_finite(plain.sites), not has(is_in, site)
  claim not (is_weaker(fellow, site, plain.sites, is_in, plain.settings)
    and plain.clears(fellow, site, plain.bars(is_in)))

  if not 0 <= site < plain.sites.size { return }
  (sites, settings, scores) = (plain.sites, plain.settings, plain.witness_scores(site, site, is_in))
  prove every b in 0..sites.size {
    every a in 0..b {
      if is_candidate(scores, a)
          and is_candidate(scores, b)
          and both_object(sites[site], sites[a], sites[b], settings) {
        scores[a] <= plain.bar(site, is_in) or scores[b] <= plain.bar(site, is_in)
      }
    }
  } by {
    objection_stands(sites[site], sites[a], settings)
    objection_stands(sites[site], sites[b], settings)
    two_set_a_bar(plain, site, a, b, is_in)
  }
}
