// How much one station tells a place, and which stations a search wants there.

import ./correlation { Place, Scales, squares_keep_order }
import ./settings { Settings }
import ./station { Site }

// The share of the forecast's variance at a place that one station would remove by itself.
pub fn strength_of(correlation: F64, noise: F64) -> F64 {
  correlation * correlation * (1.0 / (1.0 + noise))
}

// What a search looks for: at each place, the `limit` strongest sites that are in reach, have at
// least this correlation with it, and are above this strength.
pub data Wanted {
  limit: Int where it > 0,
  least_correlation: F64 = 0.0,
  stronger_than: F64 where it >= 0.0 = 0.0,
}

// A site's strength at a place, or zero if it isn't wanted there. A strength that has underflowed
// is too coarse for the tree's bounds, and counts for nothing.
pub inline fn Wanted.strength_at(self, site: Site, place: Place, scales: Scales) -> F64 {
  correlation = scales.correlation(place, site.place)
  strength = strength_of(correlation, site.noise)
  is_wanted = scales.reaches(place, site.place)
    & (correlation >= @least_correlation)
    & (strength > @stronger_than)
    & (strength >= F64.smallest_normal())
  if is_wanted { strength } else { 0.0 }
}

// The sites that have a say in whether another is accepted.
pub fn Wanted.neighbors(settings: Settings) -> Wanted {
  Wanted { limit: settings.max_stations, least_correlation: F64(settings.neighbor_correlation) }
}

// Whether one site comes before another among a place's neighbors.
pub spec fn beats(strength: F64, site: Int, other_strength: F64, other: Int) -> Bool {
  strength > other_strength or (strength == other_strength and site < other)
}

pub proof fn noise_weakens(correlation: F64, less: F64, more: F64) {
  require 0.0 <= less <= more
  claim if strength_of(correlation, more) > 0.0 {
    strength_of(correlation, more) <= strength_of(correlation, less)
  }

  prove 1.0 <= 1.0 + less <= 1.0 + more
  prove 0.0 <= 1.0 / (1.0 + more) <= 1.0 / (1.0 + less) <= 1.0
}

pub proof fn correlation_strengthens(less: F64, more: F64, noise: F64) {
  require 0.0 <= less <= more, noise >= 0.0, strength_of(less, noise) > 0.0
  claim strength_of(less, noise) <= strength_of(more, noise)

  squares_keep_order(less, more)
  prove 0.0 < 1.0 / (1.0 + noise) <= 1.0
}
