// Spreads the accepted stations' departures over the grid.

import parallel
import ./correlation { Place, Scales }
import ./grid { Forecast }
import ./local_system
import ./network { Neighbor, Network }
import ./settings { Settings }
import ./station { Station, screen }

pub data Correction { change: F32, uncertainty: F32 }
pub type Outcome = missing | out_of_reach | corrected(Correction)

// Returns each cell's outcome, by row and then by column.
pub fn analyze(forecast: Forecast, accepted: [Station], settings: Settings) -> List<List<Outcome>> {
  network = Network.new(screen(accepted, forecast, settings).sites, Scales.of(settings))
  parallel.filled_by(forecast.layout.rows, row => analyze_row(forecast, row, network, settings))
}

fn analyze_row(
  forecast: Forecast,
  row: Int,
  network: Network,
  settings: Settings,
) -> List<Outcome> {
  layout = forecast.layout
  List.filled_by(layout.columns, column => {
    cell = forecast.cell(row * layout.columns + column) else return Outcome.missing
    place = Place {
      x: layout.x_of(column),
      y: layout.y_of(row),
      height: cell.height,
      land_fraction: cell.land_fraction,
    }

    neighbors = network.strongest(place, settings.max_stations, _ => true)
    if neighbors.is_empty() { return :out_of_reach }

    prediction = local_system.solve(network, neighbors).trusting_forecast()
    :corrected(Correction {
      change: F32(without_overshoot(prediction.departure, neighbors, network)),
      uncertainty: F32(F64(settings.forecast_error) * prediction.variance.sqrt()),
    })
  })
}

// Two precise stations that are close together and disagree look like a steep slope, which optimal
// interpolation would carry on to tens of degrees. So a change stays between zero and the
// departures that it came from.
fn without_overshoot(change: F64, neighbors: [Neighbor], network: Network) -> F64 {
  var low = 0.0, high = 0.0
  for neighbor in neighbors {
    low = min(low, network.sites[neighbor.site].departure)
    high = max(high, network.sites[neighbor.site].departure)
  }

  change.clamp(low, high)
}
