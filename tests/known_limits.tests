// Worked cases of the known limits in README.md. They show what the method does, and not what one
// might wish it to do.

import ../core/station { Status }
import ./scenes { Scene }

test "a town that fills a system hides a station outside it, and leaves a step in the map" {
  (town, at_15_km, at_16_km) = each((20, 0.0, -4.19), (19, -3.865, -4.2))
  var scene = Scene.strip(List.filled(town, (0, 0)) + [(30, -8)], cells: 41)
  for at in 0..town { scene.stations[at].x = 50.0 * F64(at) }
  blended = scene.blend()
  expect blended.statuses() == List.filled(town, Status.consistent) + [:isolated]
  expect blended.temperatures[15].is_near(F32(at_15_km), 0.01)
  expect blended.temperatures[16].is_near(F32(at_16_km), 0.01)
}

test "neighbors with huge errors still make a station consistent" {
  var scene = Scene.strip([(1, 0), (3, 0), (2, 30)], cells: 41)
  for edit station in scene.stations[..2] { station.error = 999.0 }
  blended = scene.blend()
  expect blended.statuses() == List.filled(3, Status.consistent)
  expect blended.reports[2].score.is_near(0.04, 0.01)
  expect blended.temperatures[2].is_near(28.24, 0.01)
}

test "one station's repeated reports count as several stations, and outvote four others" {
  var scene = Scene.strip([(1, 0), (3, 0), (7, 0), (9, 0)] + List.filled(4, (5, 10)), cells: 41)
  for at, reading in [10.0, 10.1, 10.2, 10.3] { scene.stations[4 + at].temperature = F32(reading) }
  blended = scene.blend()
  expect blended.statuses()
    == List.filled(4, Status.contradicted) + List.filled(4, Status.consistent)
  expect blended.temperatures[5].is_near(9.99, 0.01)
}

test "two wrong trusted stations that get their neighbors rejected show as isolated" {
  var scene = Scene.strip([(4, 15), (6, 15), (1, 0), (3, 0), (7, 0), (9, 0)], cells: 41)
  for edit station in scene.stations[..2] { station.trusted = true }
  expect scene.blend().statuses()
    == [Status.isolated, :isolated] + List.filled(4, Status.contradicted)
}

test "rounding decides whether a station is exactly at a missing cell's center" {
  (first_x, status) = each((500.0, Status.no_forecast), (500.3, Status.isolated))
  var scene = Scene.strip([(0, -8)], cells: 5)
  (scene.layout.first_x, scene.temperatures[2]) = (first_x, F32.nan())
  scene.stations[0].x = first_x + 2000.0
  expect scene.blend().statuses() == [status]
}
