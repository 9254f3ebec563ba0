// An observation, what can become of it, and the checks that need no other station.

import ./correlation { Place }
import ./grid { Forecast }
import ./settings { Settings, is_possible_height }

// One reading. Any values are safe to pass, since a bad one only gets this station rejected.
pub data Station {
  // In meters, in the grid's projection.
  x: F64,
  y: F64,
  // In meters above sea level.
  height: F32,
  temperature: F32,
  // The standard deviation of the reading's error, in degrees. It should include how far the
  // station may differ from the rest of its cell, and not only the thermometer's accuracy.
  error: F32,
}

// What became of an observation. The first three are accepted, and the rest are rejected.
// No station gets `unsettled`, which only keeps the later statuses' numbers the same for callers.
pub table Status  | is_accepted: Bool | reason: Str {
  consistent      | true              | "its neighbors bear it out"
  isolated        | true              | "it has too few neighbors on similar terrain to be checked"
  disputed        | true              | "it stands out, but was given the benefit of the doubt"
  contradicted    | false             | "its neighbors contradict it"
  unsettled       | false             | "it and its neighbors kept contradicting each other"
  duplicate       | false             | "it repeats another observation"
  bad_position    | false             | "its position isn't a finite number"
  bad_height      | false             | "its height is missing or impossible"
  bad_temperature | false             | "its temperature is missing or impossible"
  bad_error       | false             | "its expected error isn't a finite number above zero"
  outside_grid    | false             | "it's outside the grid"
  no_forecast     | false             | "the cells around it are missing"
}

// A station that can be used, as the local systems see it.
pub data Site {
  // Its index in the list that it came from.
  station: Size,
  place: Place,
  // The reading minus the forecast for the station's own height.
  departure: F64,
  // The variance of the reading's error, as a share of the forecast's.
  noise: F64,
}

// Whether two sites are copies of one reading, whatever errors they state.
pub fn Site.repeats(self, other: Site) -> Bool {
  @place == other.place and @departure == other.departure
}

pub spec fn Site.is_from(self, stations: [Station]) -> Bool {
  @station < stations.size
    and identical(@place.x, stations[@station].x)
    and identical(@place.y, stations[@station].y)
}

pub spec fn Station.reaches(self, x: F64, y: F64, settings: Settings) -> Bool {
  (x - @x) * (x - @x) + (y - @y) * (y - @y) < F64(settings.reach) * F64(settings.reach)
}

// Whether no other station is within reach of this one, or at its position.
pub spec fn is_alone(stations: [Station], at: Int, settings: Settings) -> Bool {
  require 0 <= at < stations.size

  own = stations[at]
  every index, other in stations {
    index == at
      or not (other.reaches(own.x, own.y, settings) or (other.x == own.x and other.y == own.y))
  }
}

spec fn has_no_repeats(sites: [Site]) -> Bool {
  every i in 0..sites.size {
    every j in 0..sites.size { i == j or sites[i].station != sites[j].station }
  }
}

// Two stations at one place with no noise would make a system singular. This is far above the
// rounding errors of solving one, and stands for a thousandth of the forecast's error.
const min_noise = 1e-6

// Fails with the reason if the station can't be used.
pub fn site_of(station: Station, index: Size, forecast: Forecast, settings: Settings) -> Site
    fails Status {
  claim if succeeds {
    result.station == index
      and identical(result.place.x, station.x)
      and identical(result.place.y, station.y)
  }

  if not (station.x.is_finite() and station.y.is_finite()) { fail :bad_position }
  if not is_possible_height(station.height) { fail :bad_height }
  if not settings.unit.is_possible(station.temperature) { fail :bad_temperature }
  if not (station.error > 0.0 and station.error.is_finite()) { fail :bad_error }
  if not forecast.layout.covers(station.x, station.y) { fail :outside_grid }
  sample = forecast.sample(station.x, station.y) else fail :no_forecast

  height = F64(station.height)
  expected = sample.temperature - F64(settings.lapse_rate) * (height - sample.height)
  relative_error = F64(station.error) / F64(settings.forecast_error)
  Site {
    station: index,
    place: Place { x: station.x, y: station.y, height, land_fraction: sample.land_fraction },
    departure: F64(station.temperature) - expected,
    noise: max(relative_error * relative_error, min_noise),
  }
}

pub data Screened {
  // The stations that can be used. They're sorted by their values, so that ties between them are
  // broken in the same way whatever order they came in. Copies of a reading are together, with the
  // most precise first.
  sites: List<Site>,
  // For each station, why it can't be used, or none if it can.
  faults: List<Status?>,
}

pub fn screen(stations: [Station], forecast: Forecast, settings: Settings) -> Screened {
  claim result.faults.size == stations.size
  claim every site in result.sites { site.is_from(stations) }
  claim has_no_repeats(result.sites)
  claim every at, station in stations {
    if is_alone(stations, at, settings) and site_of(station, at, forecast, settings) succeeds {
      result.faults[at] is none
    }
  }

  var usable = List<Site>(), faults = List<Status?>.filled(stations.size, none)
  for index, station in stations {
    invariant every site in usable { site.is_from(stations) and site.station < index }
    invariant has_no_repeats(usable)

    site = site_of(station, index, forecast, settings) catch fault {
      faults[index] = fault
      continue
    }

    usable.push(site)
  }

  usable.sort_by(
    site => (site.place.y, site.place.x, site.place.height, site.departure, site.noise)
  )

  // A copy that states a larger error is left for the neighbor check, which may accept it where it
  // rejects the first.
  var sites = List<Site>()
  for next, site in usable {
    invariant every kept in sites {
      every later in usable[next..] { kept.station != later.station }
    }

    if sites.last() is some(last) and last.repeats(site) and last.noise == site.noise {
      faults[site.station] = :duplicate
    } else {
      sites.push(site)
    }
  }

  Screened { sites, faults }
}
