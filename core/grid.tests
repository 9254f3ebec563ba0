// Its rows run from north to south.
const square = Layout {
  columns: 2,
  rows: 2,
  first_x: 0.0,
  first_y: 100.0,
  step_x: 10.0,
  step_y: -100.0,
}

const heights: [F32; 4] = [0.0, 100.0, 200.0, 300.0]
const land_fractions: [F32; 4] = [0.0, 1.0, 0.0, 1.0]

fn forecast_of(temperatures: [F32]) -> Forecast {
  Forecast { layout: square, temperatures, heights, land_fractions }
}

test "a layout needs cells, steps and a finite extent" {
  expect square.is_valid()
  expect not Layout { ..square, columns: each(0, -2) }.is_valid()
  expect not Layout { ..square, rows: each(0, -2) }.is_valid()
  expect not Layout { ..square, step_x: each(0.0, F64.nan(), F64.max_value()) }.is_valid()
  expect not Layout { ..square, step_y: 0.0 }.is_valid()
  expect not Layout { ..square, first_y: F64.infinity() }.is_valid()
}

test "a count of cells that overflows matches no size" {
  expect square.has_size(4) and not square.has_size(5)
  expect not Layout { ..square, columns: 1 << 32, rows: 1 << 32 }.has_size(0)
}

test "the grid ends half a step beyond its outer centers" {
  expect square.covers(-5.0, 150.0) and square.covers(15.0, -50.0)
  expect not square.covers(each(-5.1, 15.1, F64.nan()), 0.0)
  expect not square.covers(0.0, each(-50.1, 150.1, F64.infinity()))
}

test "a sample is bilinear between centers, and level beyond them" {
  temperatures: List<F32> = [0.0, 4.0, 8.0, 12.0]
  forecast = forecast_of(temperatures)
  expect forecast.sample(2.5, 50.0)
    == Sample { temperature: 5.0, height: 125.0, land_fraction: 0.25 }
  expect forecast.sample(10.0, 0.0) == forecast.cell(3)
  expect forecast.sample(-5.0, 150.0) == forecast.cell(0)
}

test "a sample leaves out missing cells" {
  temperatures: List<F32> = [F32.nan(), 4.0, 8.0, 12.0]
  forecast = forecast_of(temperatures)
  expect forecast.sample(5.0, 50.0)?.temperature == 8.0
  expect forecast.sample(0.0, 100.0) is none
}

test "a NaN in any one grid makes a cell missing" {
  mild: List<F32> = [1.0, 1.0, 1.0, 1.0]
  gap: List<F32> = [1.0, F32.nan(), 1.0, 1.0]
  forecast = match each(0..3) {
    0 => forecast_of(gap)
    1 => Forecast { ..forecast_of(mild), heights: gap }
    else => Forecast { ..forecast_of(mild), land_fractions: gap }
  }

  expect forecast.cell(1) is none and forecast.cell(0) is not none
  expect forecast.find_impossible_cell(:celsius) is none
}

test "a fill value is impossible, and a NaN is only missing" {
  temperatures: List<F32> = [F32.nan(), 4.0, each(F32(-999), F32(9.97e36), F32.infinity()), 0.0]
  expect forecast_of(temperatures).find_impossible_cell(:celsius) == 2

  mild: List<F32> = [1.0, 1.0, 1.0, 1.0]
  wrong: List<F32> = [0.0, -999.0, 0.0, 0.0]
  expect forecast_of(mild).find_impossible_cell(:celsius) is none
  expect forecast_of(mild).find_impossible_cell(:kelvin) == 0
  expect Forecast { ..forecast_of(mild), heights: wrong }.find_impossible_cell(:celsius) == 1
  expect Forecast { ..forecast_of(mild), land_fractions: wrong }.find_impossible_cell(:celsius) == 1
}
