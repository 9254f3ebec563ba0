// Worked cases along a strip that has a summit or a valley.

import ../core/station { Station, Status }
import ./scenes { Scene }

// Each lowland station is a kilometer and a reading. The last station is at 90 km and 1,200 m, and
// departs by 10.
fn summit_and(lowland: [(Int, Int)], error: F32) -> Scene {
  var scene = Scene.strip(lowland, cells: 101)
  for edit station in scene.stations { station.error = error }
  scene.heights[90] = 1200.0
  scene.stations.push(Station { x: 90e3, y: 0.0, height: 1200.0, temperature: 10.0, error: 0.2 })
  scene
}

const steep_pair = [(20, -8), (22, 0)]

test "a far summit doesn't let a steep slope be carried on over the lowland" {
  var scene = summit_and(steep_pair, 0.2)
  sign = each(F32(1), F32(-1))
  for edit station in scene.stations { station.temperature *= sign }
  blended = scene.blend()
  expect blended.statuses() == [:isolated, :isolated, :isolated]
  expect blended.temperatures[20].is_near(sign * -6.02, 0.01)
  expect blended.temperatures[90].is_near(sign * 9.9, 0.01)
  expect blended.temperatures[31..41].all(x => x.is_near(0.0, 0.01))

  scene.stations[2].error = 1000.0
  expect scene.blend().temperatures[31..41].all(x => x.is_near(0.0, 0.01))
}

test "nor a gentle one" {
  blended = summit_and(List.filled_by(9, at => (16 + at, at - 8)), 0.5).blend()
  expect blended.statuses()[..9] == List.filled(9, Status.consistent)
  expect blended.temperatures[40].is_near(0.0, 0.01)
}

test "a trusted summit doesn't widen the lowland's warm limit" {
  var scene = summit_and(steep_pair, 0.2)
  for edit station in scene.stations { station.trusted = true }
  scene.stations.push(Station { x: 45e3, y: 0.0, height: 0.0, temperature: 15.0, error: 0.5 })
  scene.settings.warm_limit = 6.0
  blended = scene.blend()
  expect blended.statuses()[3] == :too_warm and blended.temperatures[40].is_near(0.0, 0.01)
}

test "a far station on the plain warms a cell by no more than it would alone" {
  var scene = Scene.strip(steep_pair[..] + [(80, 10)], cells: 101)
  for edit station in scene.stations { station.error = 0.2 }
  (km, change) = each((30, 0.03), (35, 0.15), (40, 0.45))
  cell = scene.blend().temperatures[km]
  expect cell.is_near(F32(change), 0.01)
  expect cell == Scene { ..scene, stations: [scene.stations[2]] }.blend().temperatures[km]
}
