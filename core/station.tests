import ./grid { Layout }

const good = Station { x: 0.0, y: 0.0, height: 300.0, temperature: 4.0, error: 0.5 }

// Returns a station's site on a row of three cells, of which the last is missing.
fn site_on_row(station: Station) -> Site fails Status {
  layout = Layout {
    columns: 3,
    rows: 1,
    first_x: 0.0,
    first_y: 0.0,
    step_x: 1000.0,
    step_y: 1000.0,
  }

  temperatures: List<F32> = [5.0, 7.0, F32.nan()]
  heights: List<F32> = [300.0, 300.0, 300.0]
  land_fractions: List<F32> = [1.0, 0.0, 0.0]
  forecast = Forecast { layout, temperatures, heights, land_fractions }
  site_of(station, forecast, Settings {})
}

fn fault_of(station: Station) -> Status? {
  _ = site_on_row(station) catch fault { return fault }
  none
}

test "a site has the station's height, and the grid's land fraction" {
  site = site_on_row(Station { ..good, x: 250.0, height: 100.0 })
  expect site.place == Place { x: 250.0, y: 0.0, height: 100.0, land_fraction: 0.75 }
  expect site.noise == 0.0625

  // The forecast is 5.5 there, and 1.3 warmer at 200 meters below the grid's ground.
  expect site.departure.is_near(4.0 - 6.8, 1e-6)
}

test "each bad value has its own reason" {
  expect fault_of(good) is none
  expect fault_of(Station { ..good, x: F64.nan() }) == :bad_position
  expect fault_of(Station { ..good, y: F64.infinity() }) == :bad_position
  expect fault_of(Station { ..good, height: each(F32.nan(), F32(-999)) }) == :bad_height
  expect fault_of(Station { ..good, temperature: each(F32.nan(), F32(277)) }) == :bad_temperature
  expect fault_of(Station { ..good, error: each(F32.nan(), F32(0), F32.infinity()) }) == :bad_error
  expect fault_of(Station { ..good, y: 501.0 }) == :outside_grid
  expect fault_of(Station { ..good, x: 2000.0 }) == :no_forecast
}

test "a station with several faults gets the first" {
  var station = Station { ..good, x: 2000.0 }
  expect fault_of(station) == :no_forecast
  station.y = 501.0
  expect fault_of(station) == :outside_grid
  station.error = 0.0
  expect fault_of(station) == :bad_error
  station.temperature = 71.0
  expect fault_of(station) == :bad_temperature
  station.height = 9001.0
  expect fault_of(station) == :bad_height
  station.x = F64.nan()
  expect fault_of(station) == :bad_position
}

test "an error under a thousandth of the forecast's counts as that much" {
  expect site_on_row(Station { ..good, error: each(F32(1e-30), F32(0.0019)) }).noise == 1e-6
  expect site_on_row(Station { ..good, error: 0.0021 }).noise > 1e-6
}

expect Set.of(Status.all.map(status => status.reason)).size == Status.all.size
