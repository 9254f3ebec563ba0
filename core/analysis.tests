import ./grid { Layout }

fn station_at(x: F64, temperature: F32, error: F32) -> Station {
  Station { x, y: 0.0, height: 0.0, temperature, error }
}

// Analyzes one row of cells that are 10 km apart, where the forecast is 0 degrees.
fn outcomes(heights: [F32], land_fractions: [F32], stations: [Station]) -> List<Outcome> {
  layout = Layout {
    columns: heights.size,
    rows: 1,
    first_x: 0.0,
    first_y: 0.0,
    step_x: 10_000.0,
    step_y: 10_000.0,
  }

  temperatures = List.filled(heights.size, F32(0))
  analyze(Forecast { layout, temperatures, heights, land_fractions }, stations, Settings {})[0]
}

fn on_a_plain(stations: [Station]) -> List<Outcome> {
  outcomes(List.filled(8, F32(0)), List.filled(8, F32(1)), stations)
}

fn Outcome.correction(self) -> Correction {
  :corrected(correction) = self else panic("the cell wasn't corrected")
  correction
}

test "a correction fades with distance, and ends at the reach" {
  cells = on_a_plain([station_at(0.0, -8.0, 2.0)])
  expect cells[0].correction() == Correction { change: -4.0, uncertainty: F32(2).sqrt() }
  expect cells[3].correction().change == -0.75
  for at in 1..6 {
    expect cells[at - 1].correction().change < cells[at].correction().change < 0.0
    expect cells[at - 1].correction().uncertainty < cells[at].correction().uncertainty < 2.0
  }

  expect cells[6] is :out_of_reach and cells[7] is :out_of_reach
}

test "a valley's cold passes over a ridge to the next valley, and stays off the sea" {
  heights: List<F32> = [0.0, 0.0, 900.0, 0.0, F32.nan()]
  land_fractions: List<F32> = [0.0, 1.0, 1.0, 1.0, 1.0]
  cells = outcomes(heights, land_fractions, [station_at(10_000.0, -10.0, 0.5)])
  expect cells[1].correction().change < -9.0
  expect cells[2].correction().change > -0.1
  expect cells[3].correction().change < -4.0
  expect cells[0].correction().change > -1.6
  expect cells[4] is :missing
}

test "two precise stations that disagree aren't extrapolated" {
  cells = on_a_plain([station_at(30_000.0, 0.0, 0.01), station_at(30_100.0, 5.0, 0.01)])
  expect cells.all(cell => 0.0 <= cell.correction().change <= 5.0)
}
