// An observation, what can become of it, and the checks that need no other station.

part proofs/station

import random
import ./correlation { Place }
import ./grid { Forecast }
import ./settings { Settings, Unit, is_possible_height }

// One reading. Any numbers are safe to pass, since a bad one only gets this station rejected.
pub data Station {
  // In meters, in the grid's projection.
  x: F64,
  y: F64,
  // In meters above sea level.
  height: F32,
  temperature: F32,
  // The standard deviation of the reading's error, in degrees. It should include how far the
  // station may differ from the rest of its cell, and not only the thermometer's accuracy.
  error: F32,
  // A trusted station is accepted whatever the others read, if its own values can be used. Leave
  // it at zero for any other. Like any bool, it has to be 0 or 1.
  trusted: Bool = false,
  // A station on trial is checked and reported, but is never accepted, and has no say in what
  // becomes of those that aren't. Leave it at zero for any other. It's ignored if `trusted` is set.
  on_trial: Bool = false,
}

pub fn Station.is_on_trial(self) -> Bool { @on_trial and not @trusted }

// What became of an observation. The first three are accepted, and the rest are rejected.
// No station gets `unsettled`, which only keeps the later statuses' numbers the same for callers.
pub table Status  | is_accepted: Bool | reason: Str {
  consistent      | true              | "its neighbors bear it out"
  isolated        | true              | "it has too few neighbors on similar terrain to be checked"
  disputed        | true              | "it stands out, but was given the benefit of the doubt"
  contradicted    | false             | "its neighbors contradict it"
  unsettled       | false             | "it and its neighbors kept contradicting each other"
  duplicate       | false             | "it repeats another observation"
  bad_position    | false             | "its position isn't a finite number"
  bad_height      | false             | "its height is missing or impossible"
  bad_temperature | false             | "its temperature is missing or impossible"
  bad_error       | false             | "its expected error isn't a finite number above zero"
  outside_grid    | false             | "it's outside the grid"
  no_forecast     | false             | "the cells around it are missing"
  too_warm        | false             | "it's further above the forecast than the warm limit allows"
  too_cold        | false             | "it's further below the forecast than the cold limit allows"
  on_trial        | false             | "it passed the checks, but is on trial"
}

// A station that can be used, as the local systems see it. It doesn't say where in the caller's
// list it came from, so nothing that's worked out from sites can depend on that.
pub data Site {
  place: Place,
  // The reading minus the forecast for the station's own height.
  departure: F64,
  // The variance of the reading's error, as a share of the forecast's.
  noise: F64 where not it < min_noise,
  // Of two sites at one place that tie, the one with the lower lot goes first.
  lot: Int = 0,
  is_trusted: Bool = false,
}

// Whether two sites are copies of one reading, whatever errors they state or trust they have.
pub fn Site.repeats(self, other: Site) -> Bool {
  @place == other.place and @lot == other.lot and @departure == other.departure
}

pub spec fn Site.is_finite(self) -> Bool {
  @place.is_finite() and @departure.is_finite() and @noise >= 0.0
}

// Whether two sites are copies that state the same error too, and are trusted alike.
pub fn Site.equals(self, other: Site) -> Bool {
  @repeats(other) and @noise == other.noise and @is_trusted == other.is_trusted
}

pub spec fn Station.reaches(self, x: F64, y: F64, settings: Settings) -> Bool {
  (x - @x) * (x - @x) + (y - @y) * (y - @y) < F64(settings.reach) * F64(settings.reach)
}

pub spec fn Station.is_same_reading(self, other: Station) -> Bool {
  identical((@x, @y, @height, @temperature), (other.x, other.y, other.height, other.temperature))
}

// Whether no other station is within reach of this one, or at its position.
pub spec fn is_alone(stations: [Station], at: Int, settings: Settings) -> Bool {
  require 0 <= at < stations.size

  own = stations[at]
  every index, other in stations {
    index == at
      or not (other.reaches(own.x, own.y, settings) or (other.x == own.x and other.y == own.y))
  }
}

// Whether a status is one that a station gets for its own values, whatever the others are.
pub spec fn Status.is_fault(self) -> Bool {
  self is :bad_position | :bad_height | :bad_temperature | :bad_error | :outside_grid | :no_forecast
}

// Whether a status is one that a station gets for being beyond a limit.
pub spec fn Status.is_breach(self) -> Bool { self is :too_warm | :too_cold }

// Whether a status is one that a station gets from being judged by its neighbors.
pub fn Status.is_verdict(self) -> Bool {
  self is :consistent | :isolated | :disputed | :contradicted
}

// The same, or the status that a station on trial gets in place of one that would accept it.
pub fn Status.is_judged(self) -> Bool { @is_verdict() or self is :on_trial }

// Two stations at one place with no noise would make a system singular. This is far above the
// rounding errors of solving one, and stands for a thousandth of the forecast's error.
const min_noise = 1e-6

// Fails with the reason if the station can't be used.
pub fn site_of(station: Station, forecast: Forecast, settings: Settings) -> Site fails Status {
  claim if succeeds {
    identical(result.place.x, station.x)
      and identical(result.place.y, station.y)
      and identical(result.place.height, F64(station.height))
  }

  claim if succeeds and settings.find_bad() is none { result.noise >= min_noise }
  claim if fails fault { fault.is_fault() }

  if not (station.x.is_finite() and station.y.is_finite()) { fail :bad_position }
  if not is_possible_height(station.height) { fail :bad_height }
  if not settings.unit.is_possible(station.temperature) { fail :bad_temperature }
  if not (station.error > 0.0 and station.error.is_finite()) { fail :bad_error }
  if not forecast.layout.covers(station.x, station.y) { fail :outside_grid }
  sample = forecast.sample(station.x, station.y) else fail :no_forecast

  height = F64(station.height)
  expected = sample.temperature - F64(settings.lapse_rate) * (height - sample.height)
  relative_error = F64(station.error) / F64(settings.forecast_error)
  Site {
    place: Place { x: station.x, y: station.y, height, land_fraction: sample.land_fraction },
    departure: F64(station.temperature) - expected,
    noise: max(relative_error * relative_error, min_noise),
    lot: lot_of(station.temperature, settings.unit),
    is_trusted: station.trusted,
  }
}

// Where more stations share a place than a system holds, those that it takes have to be a fair
// sample, and not the coldest. A reading always draws the same lot, so the choice owes nothing to
// the stations' order or the forecast. It's rounded first, as a float in kelvin is coarser.
fn lot_of(temperature: F32, unit: Unit) -> Int {
  celsius = F64(temperature) - unit.freezing_point
  var rng = random.new((1000.0 * celsius.abs()).round().to_int_clamped())
  rng.below(1 << 32)
}

// Each station's site, or none if it can't be used.
pub spec fn sites_of(stations: [Station], forecast: Forecast, settings: Settings) -> [Site?] {
  opaque

  claim result.size == stations.size and are_placed(result, stations)
  claim every at, station in stations {
    identical(result[at], site_if_usable(station, forecast, settings))
  }

  stations.map(station => site_if_usable(station, forecast, settings))
}

pub fn site_if_usable(station: Station, forecast: Forecast, settings: Settings) -> Site? {
  site_of(station, forecast, settings) catch _ { return none }
}

pub spec fn have_noise(given: [Site?]) -> Bool {
  every slot in given {
    if slot is some(site) { site.noise >= 0.0 }
  }
}

pub spec fn are_placed(given: [Site?], stations: [Station]) -> Bool {
  given.size == stations.size and every at, station in stations {
    if given[at] is some(site) {
      identical(site.place.x, station.x) and identical(site.place.y, station.y)
    } else {
      true
    }
  }
}
