// Even with rounding, a place that's nearer on every axis bounds the correlation of one that's
// further.

part of correlation

pub spec fn Place.is_finite(self) -> Bool {
  @x.is_finite() and @y.is_finite() and @height.is_finite() and @land_fraction.is_finite()
}

spec fn is_between(middle: F64, a: F64, b: F64) -> Bool { a <= middle <= b or b <= middle <= a }

pub spec fn Place.is_between(self, a: Place, b: Place) -> Bool {
  is_between(@x, a.x, b.x)
    and is_between(@y, a.y, b.y)
    and is_between(@height, a.height, b.height)
    and is_between(@land_fraction, a.land_fraction, b.land_fraction)
}

pub proof fn nearer_correlates_more(
  place: Place,
  near: Place,
  far: Place,
  margin: F64,
  settings: Settings,
) {
  spec scales = Scales.of(settings)

  require settings.has_ordinary_scales(),
    place.is_finite(),
    far.is_finite(),
    near.is_between(place, far)
  require scales.reaches(place, far), not scales.correlation(place, far).is_nan()
  require margin == taper_margin or (margin == 0.0 and near.x == far.x and near.y == far.y)

  claim scales.reaches(place, near)
  claim 0.0 <= scales.correlation(place, far) <= scales.most_correlation(place, near, margin)

  own = Scales.of(settings)
  nearer_is_less(place.x, near.x, far.x)
  nearer_is_less(place.y, near.y, far.y)
  sums_keep_order(
    square(place.x - near.x),
    square(place.x - far.x),
    square(place.y - near.y),
    square(place.y - far.y),
  )
  (low, high) = (distance_squared(place, near), distance_squared(place, far))
  if near.x == far.x and near.y == far.y { prove identical(low, high) }

  distances_keep_order(low, high, F64(settings.reach))
  (a, b) = (low.sqrt() * own.per_reach, high.sqrt() * own.per_reach)
  wendland_falls(a, b)
  ceiling_falls(a, b)

  weight_is_finite(settings.height_scale)
  weight_is_finite(settings.land_scale)
  nan_spreads(taper(b), own.unlikeness(place, far))
  unlikeness_grows(place, near, far, own)
  quotient_falls(
    taper(b),
    lesser(wendland(a) + margin, ceiling(a)),
    own.unlikeness(place, near),
    own.unlikeness(place, far),
  )
}

// That's apart from rounding.
pub proof fn is_at_most_one(a: Place, b: Place, settings: Settings) {
  spec scales = Scales.of(settings)
  claim not scales.correlation(a, b) > 1.0 + 1e-15

  distance = distance_squared(a, b).sqrt() * scales.per_reach
  prove not taper(distance) > 1.0 + 1e-15
  prove not scales.height_weight < 0.0 and not scales.land_weight < 0.0
  prove not scales.unlikeness(a, b) < 1.0
  quotient_is_small(taper(distance), scales.unlikeness(a, b))
}

proof fn quotient_is_small(a: F64, divisor: F64) {
  require not a > 1.0 + 1e-15, not divisor < 1.0
  claim not a / divisor > 1.0 + 1e-15
}

// They may still differ in the sign of a zero.
pub proof fn equal_places_correlate_alike(place: Place, a: Place, b: Place, scales: Scales) {
  require a == b
  claim scales.reaches(place, a) == scales.reaches(place, b)
  claim identical(scales.correlation(place, a), scales.correlation(place, b))

  // A correlation only sees each axis through the square of a difference.
  equals_are_as_far(place.x, a.x, b.x)
  equals_are_as_far(place.y, a.y, b.y)

  // That goes for the terrain too,
  equals_are_as_far(place.height, a.height, b.height)
  equals_are_as_far(place.land_fraction, a.land_fraction, b.land_fraction)  // on both of its axes.
}

proof fn equals_are_as_far(from: F64, a: F64, b: F64) {
  require a == b
  claim identical(square(from - a), square(from - b))
}

proof fn nearer_is_less(from: F64, near: F64, far: F64) {
  require is_between(near, from, far), from.is_finite(), far.is_finite()
  claim 0.0 <= square(from - near) <= square(from - far)

  prove from - far <= from - near <= 0.0 or 0.0 <= from - near <= from - far
  prove from - near == 0.0 or (from - near) * (from - near) <= (from - far) * (from - near)
}

pub proof fn sums_keep_order(a: F64, b: F64, c: F64, d: F64) {
  require 0.0 <= a <= b, 0.0 <= c <= d
  claim 0.0 <= a + c <= b + d

  prove a + c <= b + c
}

pub proof fn squares_keep_order(a: F64, b: F64) {
  require 0.0 <= a <= b
  claim 0.0 <= a * a <= b * b

  prove a == 0.0 or a * a <= b * a
}

proof fn distances_keep_order(low: F64, high: F64, reach: F64) {
  require 0.0 <= low <= high < reach * reach, 0.001 <= reach <= 1e12
  claim 0.0 <= low.sqrt() * (1.0 / reach) <= high.sqrt() * (1.0 / reach) <= 1.000_001

  roots_keep_order(low, high)
}

proof fn roots_keep_order(a: F64, b: F64) {
  require 0.0 <= a <= b
  claim a.sqrt() <= b.sqrt()
}

proof fn wendland_falls(a: F64, b: F64) {
  require 0.0 <= a <= b <= 1.000_001
  claim 0.0 <= wendland(b) <= wendland(a) + taper_margin and 0.0 <= wendland(a) <= 5.1

  if b <= 1.0 {
    // In exact arithmetic, this is how far it falls.
    (u, v) = (1.0 - a, 1.0 - b)
    fall = (b - a) * (
      a * (4.0 * u * u * u + 3.0 * u * u * v + 2.0 * u * v * v + v * v * v)
        + b * (u * u * u + 2.0 * u * u * v + 3.0 * u * v * v + 4.0 * v * v * v)
    )
    prove fall >= 0.0  // None of its terms is negative.
  }
}

proof fn ceiling_falls(a: F64, b: F64) {
  require 0.0 <= a <= b <= 1.000_001
  claim 0.0 <= ceiling(b) <= ceiling(a) <= 2.0

  squares_keep_order(a, b)
}

proof fn weight_is_finite(scale: F32) {
  require scale >= 1e-6
  claim 0.0 <= 0.125 / square(F64(scale)) <= 1e13

  prove square(F64(scale)) >= 1e-13
}

proof fn unlikeness_grows(place: Place, near: Place, far: Place, scales: Scales) {
  require place.is_finite(),
    far.is_finite(),
    near.is_between(place, far),
    not scales.unlikeness(place, far).is_nan()
  require 0.0 <= scales.height_weight <= 1e13, 0.0 <= scales.land_weight <= 1e13
  claim 1.0 <= scales.unlikeness(place, near) <= scales.unlikeness(place, far)

  nearer_is_less(place.height, near.height, far.height)
  nearer_is_less(place.land_fraction, near.land_fraction, far.land_fraction)
  (low_rise, high_rise) = (
    square(place.height - near.height) * scales.height_weight,
    square(place.height - far.height) * scales.height_weight,
  )
  (low_land, high_land) = (
    square(place.land_fraction - near.land_fraction) * scales.land_weight,
    square(place.land_fraction - far.land_fraction) * scales.land_weight,
  )
  prove 0.0 <= low_rise <= high_rise
  prove 0.0 <= low_land <= high_land
  sums_keep_order(1.0 + low_rise, 1.0 + high_rise, low_land, high_land)
  (low, high) = (1.0 + low_rise + low_land, 1.0 + high_rise + high_land)
  prove low >= 1.0
  squares_keep_order(low, high)
  prove low * low >= 1.0
  squares_keep_order(low * low, high * high)
}

proof fn quotient_falls(a: F64, b: F64, small: F64, large: F64) {
  require 0.0 <= a <= b <= 2.0, 1.0 <= small <= large
  claim 0.0 <= a / large <= b / small

  prove b / small >= 0.0 and b / large >= 0.0

  quotient_rises(b, small, large, b / small)
  prove a / large <= b / large <= b / small
}

// Even with rounding, a smaller divisor makes a quotient no smaller.
pub proof fn quotient_rises(difference: F64, small: F64, large: F64, half: F64) {
  require half >= 0.0,
    not small > large,
    not small < 0.0,
    not large < 0.0,
    not identical(large, -0.0)
  claim if difference / large > half { difference > 0.0 and not (difference / small).abs() <= half }
  claim if -(difference / large) > half {
    difference < 0.0 and not (difference / small).abs() <= half
  }
}

proof fn nan_spreads(a: F64, b: F64) {
  claim if b.is_nan() { (a / b).is_nan() }
}
