// Spreads the accepted stations' departures over the grid.

part proofs/analysis

import parallel
import ./copies { sorted_sites }
import ./correlation { Place, Scales }
import ./grid { Forecast }
import ./local_system { predicted_by }
import ./network { Neighbor, Network, bounds_hold }
import ./settings { Settings }
import ./station { Site, Station, are_placed, site_if_usable, sites_of }
import ./wanted { Wanted }

pub data Correction { change: F32, uncertainty: F32 }
pub type Outcome = missing | out_of_reach | corrected(Correction)

// A cell's temperature and uncertainty after the call.
pub spec fn Outcome.applied_to(self, temperature: F32, settings: Settings) -> (F32, F32) {
  match self {
    :missing => (temperature, F32.nan())
    :out_of_reach => (temperature, settings.forecast_error)
    :corrected(correction) => (temperature + correction.change, correction.uncertainty)
  }
}

// Whether an uncertainty is within the forecast's. That it's only NaN if its cell is missing is
// left to tests.
pub spec fn is_in_range(uncertainty: F32, settings: Settings) -> Bool {
  uncertainty.is_nan() or 0.0 <= uncertainty <= settings.forecast_error
}

// Whether a site reaches the place, and the change is between zero and such a site's departure.
pub spec fn is_bounded_by_a_departure(
  change: F32,
  place: Place,
  sites: [Site?],
  scales: Scales,
) -> Bool {
  any slot in sites {
    slot is some(site)
      and scales.reaches(place, site.place)
      and not (change > 0.0 and change > F32(site.departure))
      and not (change < 0.0 and change < F32(site.departure))
  }
}

// Whether a change is within what these neighbors would do one at a time, added up on each side.
spec fn is_within_sums(change: F32, neighbors: [Neighbor], sites: [Site]) -> Bool {
  require every neighbor in neighbors { neighbor.site < sites.size }

  warming = neighbors.sum(it => max(predicted_by(sites[it.site], it.correlation), 0.0))
  cooling = neighbors.sum(it => min(predicted_by(sites[it.site], it.correlation), 0.0))
  not change > F32(warming) and not change < F32(cooling)
}

// Whether a cell is warmed, or cooled, by no more than its stations would do one at a time. They're
// those that tell it the most.
spec fn Outcome.is_bounded_by_sums(
  self,
  cell: Place?,
  network: Network,
  settings: Settings,
) -> Bool {
  opaque

  require settings.find_bad() is none

  place = cell else return true
  :corrected(correction) = self else return true
  wanted = Wanted { limit: settings.max_stations }
  any system: List<Neighbor> {
    network.are_ranked(system, place, wanted)
      and is_within_sums(correction.change, system, network.sites)
      and (not network.has_sound_bounds(place) or every site in 0..network.sites.size {
        network.accounts_for(site, system, place, wanted)
      })
  }
}

// Whether a change is between zero and the departure of a site in reach. Its uncertainty also has
// to be in range, and it's missing just if its cell is.
pub spec fn Outcome.is_bounded_by_departures(
  self,
  cell: Place?,
  sites: [Site?],
  scales: Scales,
  settings: Settings,
) -> Bool {
  opaque

  place = cell else return self is :missing
  :corrected(correction) = self else return self is :out_of_reach
  is_bounded_by_a_departure(correction.change, place, sites, scales)
    and is_in_range(correction.uncertainty, settings)
}

pub spec fn are_bounded_by_departures(
  cells: [List<Outcome>],
  forecast: Forecast,
  sites: [Site?],
  settings: Settings,
) -> Bool {
  opaque

  every row, outcomes in cells {
    every column, outcome in outcomes {
      outcome.is_bounded_by_departures(
        place_of(forecast, row, column),
        sites,
        Scales.of(settings),
        settings,
      )
    }
  }
}

// Whether no cell is passed over while one of the sites has something to say about it.
pub spec fn use_all(
  cells: [List<Outcome>],
  forecast: Forecast,
  sites: [Site?],
  settings: Settings,
) -> Bool {
  opaque

  every row, outcomes in cells {
    every column, outcome in outcomes {
      outcome is :corrected(_) or is_beyond(sites, place_of(forecast, row, column), settings)
    }
  }
}

// Returns each cell's outcome, by row and then by column.
pub fn analyze(forecast: Forecast, accepted: [Station], settings: Settings) -> List<List<Outcome>> {
  proved require forecast.layout.columns >= 0 and settings.find_bad() is none
  claim result.size == forecast.layout.rows
  claim every outcomes in result { outcomes.size == forecast.layout.columns }
  spec sites = sites_of(accepted, forecast, settings)
  claim are_bounded_by_departures(result, forecast, sites, settings)
  claim if are_ordinary(sites, settings) { use_all(result, forecast, sites, settings) }

  // No cell is warmed, or cooled, by more than its stations would do one at a time.
  claim if network_of(accepted, forecast, settings) returns all {
    every row, outcomes in result {
      every column, outcome in outcomes {
        outcome.is_bounded_by_sums(place_of(forecast, row, column), all, settings)
      }
    }
  }

  network = network_of(accepted, forecast, settings)
  cells =
    parallel.filled_by(forecast.layout.rows, row => analyze_row(forecast, row, network, settings))
  spec listed = network.sites.map(site => some(site))
  prove if are_ordinary(sites, settings) { use_all(cells, forecast, listed, settings) } by {
    bounds_hold(network, settings)
  }

  proof same_sites_will_do(cells, forecast, listed, sites, settings)
  cells
}

// Returns a network with every one of the stations that can be used, and nothing else.
fn network_of(accepted: [Station], forecast: Forecast, settings: Settings) -> Network {
  spec given = sites_of(accepted, forecast, settings)
  claim identical(result.scales, Scales.of(settings))
  claim every site in result.sites {
    any slot in given { identical(slot, some(site)) }
  }

  claim every slot in given {
    slot is none or any site in result.sites { identical(slot, some(site)) }
  }

  sites = accepted.map(station => site_if_usable(station, forecast, settings))
  Network.new(sorted_sites(sites), Scales.of(settings))
}

// Whether a site is in reach of a place, and its strength there isn't too small for a float.
pub spec fn informs(site: Site, place: Place, scales: Scales) -> Bool {
  Wanted { limit: 1 }.strength_at(site, place, scales) > 0.0
}

// Whether the proofs about rounding cover these values.
pub spec fn are_ordinary(sites: [Site?], settings: Settings) -> Bool {
  settings.has_ordinary_scales() and every slot in sites {
    if slot is some(site) { site.is_finite() }
  }
}

// Whether none of the sites informs a cell. One that's missing or infinitely far is beyond them
// all.
pub spec fn is_beyond(sites: [Site?], cell: Place?, settings: Settings) -> Bool {
  place = cell else return true
  not place.is_finite() or every slot in sites {
    not (slot is some(site) and informs(site, place, Scales.of(settings)))
  }
}

spec fn is_uninformed(cell: Place?, network: Network) -> Bool {
  place = cell else return true
  not network.has_sound_bounds(place)
    or every site in network.sites { not informs(site, place, network.scales) }
}

// How many cells are worked on side by side.
const lanes = 8

fn analyze_row(
  forecast: Forecast,
  row: Int,
  network: Network,
  settings: Settings,
) -> List<Outcome> {
  proved require forecast.layout.columns >= 0 and settings.find_bad() is none
  claim result.size == forecast.layout.columns
  claim every column, outcome in result {
    outcome is :corrected(_) or is_uninformed(place_of(forecast, row, column), network)
  }

  claim every column, outcome in result {
    outcome.is_bounded_by_sums(place_of(forecast, row, column), network, settings)
  }

  claim every column, outcome in result {
    outcome.is_bounded_by_departures(
      place_of(forecast, row, column),
      network.sites.map(site => some(site)),
      network.scales,
      settings,
    )
  }

  columns = forecast.layout.columns
  var outcomes = List<Outcome>()
  while outcomes.size < columns {
    first = outcomes.size
    places =
      List.filled_by(min(lanes, columns - first), lane => place_of(forecast, row, first + lane))
    outcomes.extend(analyze_run(places, network, settings))
  }

  outcomes
}

// Returns none for a missing cell.
pub fn place_of(forecast: Forecast, row: Int, column: Int) -> Place? {
  cell = try forecast.cell(row * forecast.layout.columns + column)
  Place {
    x: forecast.layout.x_of(column),
    y: forecast.layout.y_of(row),
    height: cell.height,
    land_fraction: cell.land_fraction,
  }
}

// Returns the change that a cell at this place would get.
pub fn correction_at(place: Place, network: Network, settings: Settings) -> F32 {
  proved require settings.find_bad() is none
  claim result == 0.0
    or is_bounded_by_a_departure(
      result,
      place,
      network.sites.map(site => some(site)),
      network.scales,
    )
  claim result == 0.0 or any correction: Correction {
    identical(correction.change, result)
      and Outcome.corrected(correction).is_bounded_by_sums(place, network, settings)
  }

  match analyze_run([place], network, settings)[0] {
    :corrected(correction) => correction.change
    :out_of_reach | :missing => 0.0
  }
}

fn analyze_run(places: [Place?], network: Network, settings: Settings) -> List<Outcome> {
  proved require settings.find_bad() is none
  claim result.size == places.size
  claim every lane, outcome in result {
    outcome.is_bounded_by_departures(
      places[lane],
      network.sites.map(site => some(site)),
      network.scales,
      settings,
    )
  }

  claim every lane, outcome in result {
    outcome is :corrected(_) or is_uninformed(places[lane], network)
  }

  claim every lane, outcome in result {
    outcome.is_bounded_by_sums(places[lane], network, settings)
  }

  // A cell's system leaves out no site but those that stronger ones crowd out.
  claim before local_system.solve(_, _, chosen) {
    chosen.size == places.size and every lane, system in chosen {
      if places[lane] is some(place) and network.has_sound_bounds(place) {
        every site in 0..network.sites.size {
          network.accounts_for(site, system, place, Wanted { limit: settings.max_stations })
        }
      }
    }
  }

  systems = network.strongest<lanes>(places, Wanted { limit: settings.max_stations }, _ => true)
  solutions = local_system.solve<lanes>(network.sites, network.scales, systems)
  List.filled_by(places.size, lane => {
    if places[lane] is none { return Outcome.missing }
    if systems[lane].is_empty() { return :out_of_reach }

    prediction = solutions[lane].trusting_forecast()
    change = without_overshoot(prediction.departure, systems[lane], network)
    :corrected(Correction {
      change: cut_to_sums(change, systems[lane], network.sites),
      uncertainty: uncertainty_of(prediction.variance, settings),
    })
  })
}

fn uncertainty_of(variance: F64, settings: Settings) -> F32 {
  proved require settings.find_bad() is none
  claim if variance.is_nan() or 0.0 <= variance <= 1.0 { is_in_range(result, settings) }

  share = variance.sqrt()
  prove if 0.0 <= variance <= 1.0 { 0.0 <= share <= 1.0 }
  prove if 0.0 <= share <= 1.0 {
    0.0 <= F64(settings.forecast_error) * share <= F64(settings.forecast_error)
  }

  F32(F64(settings.forecast_error) * share)
}

// Two precise stations that are close together and disagree look like a steep slope, which optimal
// interpolation would carry on to tens of degrees. So a change stays between zero and the
// departures that it came from.
fn without_overshoot(change: F64, neighbors: [Neighbor], network: Network) -> F32 {
  claim not result > 0.0
    or any neighbor in neighbors { not result > F32(network.sites[neighbor.site].departure) }
  claim not result < 0.0
    or any neighbor in neighbors { not result < F32(network.sites[neighbor.site].departure) }

  var low = 0.0, high = 0.0
  for neighbor in neighbors {
    low = min(low, network.sites[neighbor.site].departure)
    high = max(high, network.sites[neighbor.site].departure)
  }

  F32(change.clamp(low, high))
}

// A far station can widen that range while it tells the cell almost nothing. So a change also stays
// within what the stations would do one at a time.
fn cut_to_sums(change: F32, neighbors: [Neighbor], sites: [Site]) -> F32 {
  claim is_within_sums(result, neighbors, sites)
  claim (not result > 0.0 or result <= change) and (not result < 0.0 or result >= change)

  cooling = neighbors.sum(it => min(predicted_by(sites[it.site], it.correlation), 0.0))
  warming = neighbors.sum(it => max(predicted_by(sites[it.site], it.correlation), 0.0))
  prove not cooling > 0.0 and not warming < 0.0
  proof sums_stay_apart(cooling, warming)
  change.clamp(F32(cooling), F32(warming))
}
