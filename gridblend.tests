// A flat coast of 9 by 3 cells, 10 km apart.
const small = Layout {
  columns: 9,
  rows: 3,
  first_x: 0.0,
  first_y: 0.0,
  step_x: 10_000.0,
  step_y: 10_000.0,
}

fn level(value: F32) -> List<F32> { List.filled(27, value) }

fn station_at(x: F64, y: F64, temperature: F32) -> Station {
  Station { x, y, height: 0.0, temperature, error: 0.5 }
}

test "good stations correct the grid, and each station is reported in its place" {
  stations = [
    station_at(5000.0, 0.0, 25.0),
    station_at(0.0, 0.0, 2.0),
    station_at(0.0, 0.0, F32.nan()),
    station_at(10_000.0, 0.0, 2.0),
    station_at(0.0, 10_000.0, 2.0),
    station_at(0.0, 0.0, 2.0),
    station_at(-9000.0, 0.0, 2.0),
  ]

  var temperatures = level(5.0), uncertainties = level(-1.0)
  temperatures[2] = F32.nan()
  reports = blend(
    small,
    level(0.0),
    level(1.0),
    stations,
    default_settings(),
    edit temperatures,
    edit uncertainties,
  )

  expect reports.map(report => report.status) == [
    :contradicted,
    :consistent,
    :bad_temperature,
    :consistent,
    :consistent,
    :duplicate,
    :outside_grid,
  ]
  expect reports[0].departure == 20.0 and reports[0].score > 4.0 and reports[0].neighbors == 3
  expect reports[2].departure.is_nan() and reports[2].score.is_nan()

  expect temperatures[0].is_near(2.0, 0.1) and uncertainties[0] < 0.5
  expect temperatures[2].is_nan() and uncertainties[2].is_nan()
  expect temperatures[8] == 5.0 and uncertainties[8] == 2.0
}

test "with no stations, the forecast stands" {
  var temperatures = level(5.0), uncertainties = level(-1.0)
  reports =
    blend(small, level(0.0), level(1.0), [], Settings {}, edit temperatures, edit uncertainties)
  expect reports.is_empty() and temperatures == level(5.0) and uncertainties == level(2.0)
}

// Returns why a call is refused, and expects that it wrote nothing.
fn refusal(
  layout: Layout,
  heights: [F32],
  settings: Settings,
  uncertainty_count: Size = 27,
) -> Text {
  var temperatures = level(5.0), uncertainties = List.filled(uncertainty_count, F32(-1))
  stations = [station_at(0.0, 0.0, 2.0)]
  _ = blend(
    layout,
    heights,
    level(1.0),
    stations,
    settings,
    edit temperatures,
    edit uncertainties,
  ) catch problem {
    expect temperatures == level(5.0) and uncertainties.all(value => value == -1.0)
    return problem_text(problem)
  }

  "not refused"
}

test "a call that's refused says why, and writes nothing" {
  expect refusal(small, level(0.0), Settings { reach: 0.0 }) == "the setting reach is out of range"
  expect refusal(Layout { ..small, step_x: 0.0 }, level(0.0), Settings {})
    == problem_text(:bad_layout)
  expect refusal(Layout { ..small, rows: 4 }, level(0.0), Settings {}) == problem_text(:wrong_size)
  expect refusal(small, level(0.0)[1..], Settings {}) == problem_text(:wrong_size)
  expect refusal(small, level(0.0), Settings {}, 28) == problem_text(:wrong_size)

  var heights = level(0.0)
  heights[26] = -999.0
  expect refusal(small, heights, Settings {})
    == "cell 26 has an impossible temperature, height or land fraction"
}

test "a limit that isn't above zero is refused by name" {
  bad = each(F32(0), F32(-1), F32.nan())
  expect refusal(small, level(0.0), Settings { warm_limit: bad })
    == "the setting warm_limit is out of range"
  expect refusal(small, level(0.0), Settings { cold_limit: bad })
    == "the setting cold_limit is out of range"
}

test "a status has a name and a reason" {
  expect status_name(:contradicted) == "contradicted"
  expect status_reason(:contradicted) == "its neighbors contradict it"
  expect status_name(:on_trial) == "on_trial"
  expect status_reason(:on_trial) == "it passed the checks, but is on trial"
  expect Status.all.filter(status => is_accepted(status)) == [:consistent, :isolated, :disputed]
}
