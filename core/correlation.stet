// How alike the forecast's errors are at two places.

part proofs/correlation

import ./settings { Settings }

pub data Place { x: F64, y: F64, height: F64, land_fraction: F64 }

// Several places side by side, so that a loop over them becomes vector instructions.
pub data Places<lanes> {
  x: [F64; lanes] = [0.0; lanes],
  y: [F64; lanes] = [0.0; lanes],
  height: [F64; lanes] = [0.0; lanes],
  land_fraction: [F64; lanes] = [0.0; lanes],
}

pub inline fn Places.at(self, lane: Int) -> Place {
  require 0 <= lane < lanes

  Place { x: @x[lane], y: @y[lane], height: @height[lane], land_fraction: @land_fraction[lane] }
}

pub inline fn Places.put(edit self, lane: Int, place: Place) {
  require 0 <= lane < lanes

  (@x[lane], @y[lane]) = (place.x, place.y)
  (@height[lane], @land_fraction[lane]) = (place.height, place.land_fraction)
}

// The settings' scales, in the form that's quickest to use.
pub data Scales { reach_squared: F64, per_reach: F64, height_weight: F64, land_weight: F64 }

pub fn Scales.of(settings: Settings) -> Scales {
  reach = F64(settings.reach)
  Scales {
    reach_squared: reach * reach,
    per_reach: 1.0 / reach,
    height_weight: 0.125 / square(F64(settings.height_scale)),
    land_weight: 0.125 / square(F64(settings.land_scale)),
  }
}

pub fn distance_squared(a: Place, b: Place) -> F64 {
  (a.x - b.x) * (a.x - b.x) + (a.y - b.y) * (a.y - b.y)
}

pub fn Scales.reaches(self, a: Place, b: Place) -> Bool { distance_squared(a, b) < @reach_squared }

// Returns 1 for the same place, less as two places differ, and 0 if they're out of reach.
//
// Both factors are positive definite, so their product is, and every local system can be solved.
// A Gaussian that's cut off at the reach wouldn't be, and would leave a step in the grid there.
pub inline fn Scales.correlation(self, a: Place, b: Place) -> F64 {
  likeness = taper(distance_squared(a, b).sqrt() * @per_reach) / @unlikeness(a, b)
  if @reaches(a, b) { likeness } else { 0.0 }
}

// Rounding can leave Wendland's function this much higher at a greater distance. A search can't
// pass over the stations that are within this of its best, so it has to be small.
pub const taper_margin = 4e-15

// Returns the most that `place` correlates with any place that's as far as `nearest` on every axis.
// The margin is `taper_margin`, or zero if they're all at the position of `nearest`.
pub inline fn Scales.most_correlation(self, place: Place, nearest: Place, margin: F64) -> F64 {
  distance = distance_squared(place, nearest).sqrt() * @per_reach
  lesser(wendland(distance) + margin, ceiling(distance)) / @unlikeness(place, nearest)
}

inline fn taper(distance: F64) -> F64 { lesser(wendland(distance), ceiling(distance)) }

// This falls smoothly to zero. If you change it, fit `ceiling` again.
inline fn wendland(distance: F64) -> F64 { fourth_power(1.0 - distance) * (1.0 + 4.0 * distance) }

// Within a few millimeters, Wendland's function falls by less than the margin, and a crowd there
// needs a closer bound. This one never rises, and near zero it's the highest float that rounding
// gives, so it shows where stations can only tie. It changes no value, which is only tested. The
// taper is held to it so that a search is right either way.
//
// Its two numbers are fitted to how `wendland` rounds, so fit them again if the taper changes, even
// in the order of its operations. Otherwise this may cut a correlation, or slow a search of a
// crowd.
// - The exact function is about 1 - 10 d² here. The slope is 6, because rounding lifts some values
//   well above that curve. Much steeper, and this would have to start higher to clear them.
// - 1.527e-16 is the least start, rounded up, that keeps this from being below `wendland` with that
//   slope. To find it, take each float that 1 - d rounds to for d up to 1e-7, with the largest d
//   that gives it. Further out, this is far higher. What sets it is d = 2.634e-9, the last distance
//   at which `wendland` rounds to more than 1.
// - The 0.01 only keeps this above zero far away.
inline fn ceiling(distance: F64) -> F64 {
  1.0 + (1.527e-16 - 6.0 * lesser(distance * distance, 0.01))
}

// A rational quadratic, which is close to a Gaussian and much cheaper.
inline fn Scales.unlikeness(self, a: Place, b: Place) -> F64 {
  rise = a.height - b.height
  land = a.land_fraction - b.land_fraction
  fourth_power(1.0 + rise * rise * @height_weight + land * land * @land_weight)
}

fn square(x: F64) -> F64 { x * x }
fn fourth_power(x: F64) -> F64 { (x * x) * (x * x) }

// Unlike `min`, this is one instruction.
inline fn lesser(a: F64, b: F64) -> F64 {
  if a < b { a } else { b }
}
