// Lemmas about the outcomes of a whole grid.

part of analysis

pub spec fn are_among(sites: [Site?], others: [Site?]) -> Bool {
  every slot in sites {
    slot is none or any other in others { identical(slot, other) }
  }
}

// It doesn't matter how the sites are listed.
pub proof fn same_sites_will_do(
  cells: [List<Outcome>],
  forecast: Forecast,
  a: [Site?],
  b: [Site?],
  settings: Settings,
) {
  require are_among(a, b), are_among(b, a)
  claim if are_bounded_by_departures(cells, forecast, a, settings) {
    are_bounded_by_departures(cells, forecast, b, settings)
  }

  claim if use_all(cells, forecast, a, settings) { use_all(cells, forecast, b, settings) }
}

// What `are_bounded_by_departures` says about the cell at one index.
pub proof fn cell_is_bounded_by_departures(
  cell: Int,
  cells: [List<Outcome>],
  forecast: Forecast,
  stations: [Station],
  sites: [Site?],
  settings: Settings,
) {
  require forecast.layout.columns > 0, 0 <= cell < cells.size * forecast.layout.columns
  require every outcomes in cells { outcomes.size == forecast.layout.columns }
  require are_bounded_by_departures(cells, forecast, sites, settings), are_placed(sites, stations)

  spec row = cell / forecast.layout.columns
  spec column = cell % forecast.layout.columns
  claim row < cells.size
  claim if cells[row][column] is :corrected(correction) {
    is_in_range(correction.uncertainty, settings) and any at, station in stations {
      sites[at] is not none
        and station.reaches(forecast.layout.x_of(column), forecast.layout.y_of(row), settings)
    }
  }
}

proof fn sums_stay_apart(cooling: F64, warming: F64) {
  require not cooling > 0.0, not warming < 0.0
  claim not F32(cooling) > 0.0 and not F32(warming) < 0.0
}
