// Spreads the accepted stations' departures over the grid.

import parallel
import ./correlation { Place, Scales }
import ./grid { Forecast }
import ./local_system
import ./network { Neighbor, Network, Wanted }
import ./settings { Settings }
import ./station { Site, Station, sites_of, sorted_sites }

pub data Correction { change: F32, uncertainty: F32 }
pub type Outcome = missing | out_of_reach | corrected(Correction)

// A cell's temperature and uncertainty after the call.
pub spec fn Outcome.applied_to(self, temperature: F32, settings: Settings) -> (F32, F32) {
  match self {
    :missing => (temperature, F32.nan())
    :out_of_reach => (temperature, settings.forecast_error)
    :corrected(correction) => (temperature + correction.change, correction.uncertainty)
  }
}

// Returns each cell's outcome, by row and then by column.
pub fn analyze(forecast: Forecast, accepted: [Station], settings: Settings) -> List<List<Outcome>> {
  proved require forecast.layout.columns >= 0
  claim result.size == forecast.layout.rows
  claim every outcomes in result { outcomes.size == forecast.layout.columns }
  claim every row, outcomes in result {
    every column, outcome in outcomes {
      if outcome is :corrected(_) {
        any station in accepted {
          station.reaches(forecast.layout.x_of(column), forecast.layout.y_of(row), settings)
        }
      }
    }
  }

  // No cell is passed over while one of the stations has something to say about it.
  claim every row, outcomes in result {
    every column, outcome in outcomes {
      outcome is :corrected(_)
        or is_beyond(
          sites_of(accepted, forecast, settings),
          place_of(forecast, row, column),
          network_of(accepted, forecast, settings),
          settings,
        )
    }
  }

  network = network_of(accepted, forecast, settings)
  parallel.filled_by(forecast.layout.rows, row => analyze_row(forecast, row, network, settings))
}

// Returns a network with every one of the stations that can be used, and nothing else.
pub fn network_of(accepted: [Station], forecast: Forecast, settings: Settings) -> Network {
  spec given = sites_of(accepted, forecast, settings)
  claim identical(result.scales, Scales.of(settings))
  claim every site in result.sites {
    any slot in given { identical(slot, some(site)) }
  }

  claim every slot in given {
    slot is none or any site in result.sites { identical(slot, some(site)) }
  }

  Network.new(sorted_sites(accepted, forecast, settings), Scales.of(settings))
}

// Whether a site is in reach of a place, and its strength there isn't too small for a float.
pub spec fn informs(site: Site, place: Place, scales: Scales) -> Bool {
  Wanted { limit: 1 }.merit(site, place, scales) > 0.0
}

// Whether none of the sites informs a cell, supposing that the tree's bounds hold there.
pub spec fn is_beyond(sites: [Site?], cell: Place?, network: Network, settings: Settings) -> Bool {
  place = cell else return true
  not network.has_sound_bounds(place) or every slot in sites {
    not (slot is some(site) and informs(site, place, Scales.of(settings)))
  }
}

spec fn is_uninformed(cell: Place?, network: Network) -> Bool {
  place = cell else return true
  not network.has_sound_bounds(place)
    or every site in network.sites { not informs(site, place, network.scales) }
}

spec fn is_reached(network: Network, x: F64, y: F64) -> Bool {
  any site in network.sites {
    (x - site.place.x) * (x - site.place.x) + (y - site.place.y) * (y - site.place.y)
      < network.scales.reach_squared
  }
}

// How many cells are worked on side by side.
const lanes = 8

fn analyze_row(
  forecast: Forecast,
  row: Int,
  network: Network,
  settings: Settings,
) -> List<Outcome> {
  proved require forecast.layout.columns >= 0
  claim result.size == forecast.layout.columns
  claim every column, outcome in result {
    if outcome is :corrected(_) {
      is_reached(network, forecast.layout.x_of(column), forecast.layout.y_of(row))
    } else {
      is_uninformed(place_of(forecast, row, column), network)
    }
  }

  columns = forecast.layout.columns
  var outcomes = List<Outcome>()
  while outcomes.size < columns {
    first = outcomes.size
    places =
      List.filled_by(min(lanes, columns - first), lane => place_of(forecast, row, first + lane))
    outcomes.extend(analyze_run(places, network, settings))
  }

  outcomes
}

// Returns none for a missing cell.
pub fn place_of(forecast: Forecast, row: Int, column: Int) -> Place? {
  cell = try forecast.cell(row * forecast.layout.columns + column)
  Place {
    x: forecast.layout.x_of(column),
    y: forecast.layout.y_of(row),
    height: cell.height,
    land_fraction: cell.land_fraction,
  }
}

fn analyze_run(places: [Place?], network: Network, settings: Settings) -> List<Outcome> {
  claim result.size == places.size
  claim every lane, outcome in result {
    if outcome is :corrected(_) {
      places[lane] is some(place) and is_reached(network, place.x, place.y)
    } else {
      is_uninformed(places[lane], network)
    }
  }

  // A cell's system leaves out no site but those that stronger ones crowd out.
  claim before local_system.solve(_, chosen) {
    chosen.size == places.size and every lane, system in chosen {
      if places[lane] is some(place) and network.has_sound_bounds(place) {
        every site in 0..network.sites.size {
          network.accounts_for(site, system, place, Wanted { limit: settings.max_stations })
        }
      }
    }
  }

  systems = network.strongest<lanes>(places, Wanted { limit: settings.max_stations }, _ => true)
  solutions = local_system.solve<lanes>(network, systems)
  List.filled_by(places.size, lane => {
    if places[lane] is none { return Outcome.missing }
    if systems[lane].is_empty() { return :out_of_reach }

    prediction = solutions[lane].trusting_forecast()
    :corrected(Correction {
      change: F32(without_overshoot(prediction.departure, systems[lane], network)),
      uncertainty: F32(F64(settings.forecast_error) * prediction.variance.sqrt()),
    })
  })
}

// Two precise stations that are close together and disagree look like a steep slope, which optimal
// interpolation would carry on to tens of degrees. So a change stays between zero and the
// departures that it came from.
fn without_overshoot(change: F64, neighbors: [Neighbor], network: Network) -> F64 {
  var low = 0.0, high = 0.0
  for neighbor in neighbors {
    low = min(low, network.sites[neighbor.site].departure)
    high = max(high, network.sites[neighbor.site].departure)
  }

  change.clamp(low, high)
}
