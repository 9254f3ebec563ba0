// An observation, what can become of it, and the checks that need no other station.

part proofs/station

import random
import ./correlation { Place }
import ./grid { Forecast }
import ./settings { Settings, Unit, is_possible_height }

// One reading. Any numbers are safe to pass, since a bad one only gets this station rejected.
pub data Station {
  // In meters, in the grid's projection.
  x: F64,
  y: F64,
  // In meters above sea level.
  height: F32,
  temperature: F32,
  // The standard deviation of the reading's error, in degrees. It should include how far the
  // station may differ from the rest of its cell, and not only the thermometer's accuracy.
  error: F32,
  // A trusted station is accepted whatever the others read, if its own values can be used. Leave
  // it at zero for any other. Like any bool, it has to be 0 or 1.
  trusted: Bool = false,
  // A station on trial is checked and reported, but is never accepted, and has no say in what
  // becomes of those that aren't. Leave it at zero for any other. It's ignored if `trusted` is set.
  on_trial: Bool = false,
}

pub fn Station.is_on_trial(self) -> Bool { @on_trial and not @trusted }

// What became of an observation. The first three are accepted, and the rest are rejected.
// No station gets `unsettled`, which only keeps the later statuses' numbers the same for callers.
pub table Status  | is_accepted: Bool | reason: Str {
  consistent      | true              | "its neighbors bear it out"
  isolated        | true              | "it has too few neighbors on similar terrain to be checked"
  disputed        | true              | "it stands out, but was given the benefit of the doubt"
  contradicted    | false             | "its neighbors contradict it"
  unsettled       | false             | "it and its neighbors kept contradicting each other"
  duplicate       | false             | "it repeats another observation"
  bad_position    | false             | "its position isn't a finite number"
  bad_height      | false             | "its height is missing or impossible"
  bad_temperature | false             | "its temperature is missing or impossible"
  bad_error       | false             | "its expected error isn't a finite number above zero"
  outside_grid    | false             | "it's outside the grid"
  no_forecast     | false             | "the cells around it are missing"
  too_warm        | false             | "it's further above the forecast than the warm limit allows"
  too_cold        | false             | "it's further below the forecast than the cold limit allows"
  on_trial        | false             | "it passed the checks, but is on trial"
}

// A station that can be used, as the local systems see it. It doesn't say where in the caller's
// list it came from, so nothing that's worked out from sites can depend on that.
pub data Site {
  place: Place,
  // The reading minus the forecast for the station's own height.
  departure: F64,
  // The variance of the reading's error, as a share of the forecast's.
  noise: F64,
  // Of two sites at one place that tie, the one with the lower lot goes first.
  lot: Int = 0,
  is_trusted: Bool = false,
}

// Whether two sites are copies of one reading, whatever errors they state or trust they have.
pub fn Site.repeats(self, other: Site) -> Bool {
  @place == other.place and @lot == other.lot and @departure == other.departure
}

// Readings that are all but equal share a lot, and then the one nearer to the forecast goes first.
pub fn Site.reading_key(self) -> ReadingKey {
  Place { x, y, height, land_fraction } = @place
  (y, x, height, land_fraction, @lot, @departure.abs(), @departure)
}

pub type ReadingKey = (F64, F64, F64, F64, Int, F64, F64)

pub fn Site.sort_key(self) -> (ReadingKey, F64, Bool) { (@reading_key(), @noise, @is_trusted) }

pub spec fn Site.is_finite(self) -> Bool {
  @place.is_finite() and @departure.is_finite() and @noise >= 0.0
}

// Whether two sites are copies that state the same error too, and are trusted alike.
pub fn Site.equals(self, other: Site) -> Bool {
  @repeats(other) and @noise == other.noise and @is_trusted == other.is_trusted
}

pub spec fn Station.reaches(self, x: F64, y: F64, settings: Settings) -> Bool {
  (x - @x) * (x - @x) + (y - @y) * (y - @y) < F64(settings.reach) * F64(settings.reach)
}

pub spec fn Station.is_same_reading(self, other: Station) -> Bool {
  identical((@x, @y, @height, @temperature), (other.x, other.y, other.height, other.temperature))
}

// Whether no other station is within reach of this one, or at its position.
pub spec fn is_alone(stations: [Station], at: Int, settings: Settings) -> Bool {
  require 0 <= at < stations.size

  own = stations[at]
  every index, other in stations {
    index == at
      or not (other.reaches(own.x, own.y, settings) or (other.x == own.x and other.y == own.y))
  }
}

// Whether a status is one that a station gets for its own values, whatever the others are.
pub spec fn Status.is_fault(self) -> Bool {
  self is :bad_position | :bad_height | :bad_temperature | :bad_error | :outside_grid | :no_forecast
}

// Whether a status is one that a station gets for being beyond a limit.
pub spec fn Status.is_breach(self) -> Bool { self is :too_warm | :too_cold }

// Whether a status is one that a station gets from being judged by its neighbors.
pub spec fn Status.is_verdict(self) -> Bool {
  self is :consistent | :isolated | :disputed | :contradicted
}

// The same, or the status that a station on trial gets in place of one that would accept it.
pub spec fn Status.is_judged(self) -> Bool { @is_verdict() or self is :on_trial }

// Two stations at one place with no noise would make a system singular. This is far above the
// rounding errors of solving one, and stands for a thousandth of the forecast's error.
const min_noise = 1e-6

// Fails with the reason if the station can't be used.
pub fn site_of(station: Station, forecast: Forecast, settings: Settings) -> Site fails Status {
  claim if succeeds {
    identical(result.place.x, station.x)
      and identical(result.place.y, station.y)
      and identical(result.place.height, F64(station.height))
  }

  claim if succeeds and settings.find_bad() is none { result.noise >= min_noise }
  claim if fails fault { fault.is_fault() }

  if not (station.x.is_finite() and station.y.is_finite()) { fail :bad_position }
  if not is_possible_height(station.height) { fail :bad_height }
  if not settings.unit.is_possible(station.temperature) { fail :bad_temperature }
  if not (station.error > 0.0 and station.error.is_finite()) { fail :bad_error }
  if not forecast.layout.covers(station.x, station.y) { fail :outside_grid }
  sample = forecast.sample(station.x, station.y) else fail :no_forecast

  height = F64(station.height)
  expected = sample.temperature - F64(settings.lapse_rate) * (height - sample.height)
  relative_error = F64(station.error) / F64(settings.forecast_error)
  Site {
    place: Place { x: station.x, y: station.y, height, land_fraction: sample.land_fraction },
    departure: F64(station.temperature) - expected,
    noise: max(relative_error * relative_error, min_noise),
    lot: lot_of(station.temperature, settings.unit),
    is_trusted: station.trusted,
  }
}

// Where more stations share a place than a system holds, those that it takes have to be a fair
// sample, and not the coldest. A reading always draws the same lot, so the choice owes nothing to
// the stations' order or the forecast. It's rounded first, as a float in kelvin is coarser.
fn lot_of(temperature: F32, unit: Unit) -> Int {
  celsius = F64(temperature) - unit.freezing_point
  var rng = random.new((1000.0 * celsius.abs()).round().to_int_clamped())
  rng.below(1 << 32)
}

// Each station's site, or none if it can't be used.
pub spec fn sites_of(stations: [Station], forecast: Forecast, settings: Settings) -> [Site?] {
  opaque

  claim result.size == stations.size and are_placed(result, stations)
  claim every at, station in stations {
    identical(result[at], site_if_usable(station, forecast, settings))
  }

  stations.map(station => site_if_usable(station, forecast, settings))
}

pub fn site_if_usable(station: Station, forecast: Forecast, settings: Settings) -> Site? {
  site_of(station, forecast, settings) catch _ { return none }
}

pub spec fn have_noise(given: [Site?]) -> Bool {
  every slot in given {
    if slot is some(site) { site.noise >= 0.0 }
  }
}

pub spec fn are_placed(given: [Site?], stations: [Station]) -> Bool {
  given.size == stations.size and every at, station in stations {
    if given[at] is some(site) {
      identical(site.place.x, station.x) and identical(site.place.y, station.y)
    } else {
      true
    }
  }
}

// Returns the sites of all the stations that can be used, sorted by their values.
pub fn sorted_sites(stations: [Station], forecast: Forecast, settings: Settings) -> List<Site> {
  spec given = sites_of(stations, forecast, settings)
  claim every site in result {
    any slot in given { identical(slot, some(site)) }
  }

  claim every slot in given {
    slot is none or any site in result { identical(slot, some(site)) }
  }

  stations
    .filter_map(station => site_if_usable(station, forecast, settings))
    .sorted_by(site => site.sort_key())
}

// Whether the copies of each reading are side by side, with the most precise first. A trusted site
// has none.
pub spec fn has_copies_together(sites: [Site]) -> Bool {
  opaque

  every c in 0..sites.size {
    every a in 0..c {
      if sites[a].repeats(sites[c]) {
        not sites[c].is_trusted
          and 0.0 <= sites[a].noise <= sites[c].noise
          and every b in a..c { sites[b].repeats(sites[c]) }
      }
    }
  }
}

// Whether a trusted site has no copies but exact ones.
pub spec fn has_no_rivals(given: [Site?]) -> Bool {
  opaque

  every slot in given {
    every other in given {
      if slot is some(a) and other is some(b) and b.is_trusted and a.repeats(b) { a.equals(b) }
    }
  }
}

// Whether the sites are in the order of their keys. One with a NaN in its key goes last.
pub spec fn is_ascending(sites: [Site]) -> Bool {
  every b in 0..sites.size {
    every a in 0..b { sites[a].may_precede(sites[b]) }
  }
}

pub spec fn Site.may_precede(self, other: Site) -> Bool {
  opaque

  not other.equals(other) or (@equals(self) and @sort_key() <= other.sort_key())
}

pub data Screened {
  // The stations that can be used. They're sorted by their values, so that ties between them are
  // broken in the same way whatever order they came in. Copies of a reading are together, with the
  // most precise first.
  sites: List<Site>,
  // For each site, the index of its station.
  origins: List<Size>,
}

// Whether each site is a different station's, and each station that's left out has an exact copy.
pub spec fn Screened.covers(self, given: [Site?]) -> Bool {
  @origins.size == @sites.size
    and @origins.all_distinct(origin => origin)
    and (every at, origin in @origins {
      origin < given.size and identical(given[origin], some(@sites[at]))
    })
    and every index, slot in given {
      if slot is some(own) {
        @origins.has(Size(index)) or any site in @sites { site.equals(own) }
      }
    }
}

// Whether each site is that of the first station to give it.
pub spec fn Screened.has_first_copies(self, given: [Site?]) -> Bool {
  opaque

  @origins.size == @sites.size and every at, site in @sites {
    every index, slot in given {
      not (slot is some(other) and other.equals(site)) or @origins[at] <= index
    }
  }
}

// Sorts the sites, and leaves out exact copies.
pub fn screen(given: [Site?]) -> Screened {
  proved require have_noise(given)
  claim result.covers(given) and is_ascending(result.sites) and result.has_first_copies(given)
  claim if has_no_rivals(given) { has_copies_together(result.sites) }

  var usable = List<(Site, Size)>()
  for index, slot in given {
    if slot is some(site) { usable.push((site, index)) }
  }

  usable.sort_by(((site, _)) => site.sort_key())
  prove is_sorted(usable)

  screened = without_exact_copies(usable)
  prove if has_no_rivals(given) { has_copies_together(screened.sites) } by {
    sorting_brings_copies_together(screened.sites)
  }

  screened
}

// A copy that states a larger error is left for the neighbor check, which may accept it where it
// rejects the first.
fn without_exact_copies(usable: [(Site, Size)]) -> Screened {
  proved require is_sorted(usable) and usable.all_distinct(entry => entry.1)
  claim result.origins.size == result.sites.size
  claim is_ascending(result.sites)
  claim every at, site in result.sites {
    every entry in usable {
      not entry.0.equals(site) or (result.origins.get(at) is some(origin) and origin <= entry.1)
    }
  }

  claim result.origins.all_distinct(origin => origin)
  claim every at, origin in result.origins {
    any entry in usable { entry.1 == origin and identical(entry.0, result.sites[at]) }
  }

  claim every entry in usable {
    result.origins.has(entry.1) or any site in result.sites { site.equals(entry.0) }
  }

  var sites = List<Site>(), origins = List<Size>()
  for next, (site, index) in usable {
    invariant is_ascending(sites) and every kept in sites {
      every later in usable[next..] { kept.may_precede(later.0) }
    }

    invariant origins.size == sites.size and origins.all_distinct(origin => origin)
    invariant every entry in usable[next..] { not origins.has(entry.1) }
    invariant every at, origin in origins {
      any entry in usable { entry.1 == origin and identical(entry.0, sites[at]) }
    }

    invariant every entry in usable[..next] {
      origins.has(entry.1) or any kept in sites { kept.equals(entry.0) }
    }

    if not (sites.last() is some(last) and last.equals(site)) {
      prove every kept in sites { not kept.equals(site) }

      sites.push(site)
      origins.push(index)
    }
  }

  Screened { sites, origins }
}
