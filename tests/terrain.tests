// Worked cases along a strip that has a summit, a valley or a coast.

import ../core/station { Station, Status }
import ./scenes { Scene }

// Each lowland station is a kilometer and a reading. The last station is at 90 km and 1,200 m, and
// departs by 10.
fn summit_and(lowland: [(Int, Int)], error: F32) -> Scene {
  var scene = Scene.strip(lowland, cells: 101)
  for edit station in scene.stations { station.error = error }
  scene.heights[90] = 1200.0
  scene.stations.push(Station { x: 90e3, y: 0.0, height: 1200.0, temperature: 10.0, error: 0.2 })
  scene
}

const steep_pair = [(20, -8), (22, 0)]

test "a far summit doesn't let a steep slope be carried on over the lowland" {
  var scene = summit_and(steep_pair, 0.2)
  sign = each(F32(1), F32(-1))
  for edit station in scene.stations { station.temperature *= sign }
  blended = scene.blend()
  expect blended.statuses() == [:isolated, :isolated, :isolated]
  expect blended.temperatures[20].is_near(sign * -6.02, 0.01)
  expect blended.temperatures[90].is_near(sign * 9.9, 0.01)
  expect blended.temperatures[31..41].all(x => x.is_near(0.0, 0.01))

  scene.stations[2].error = 1000.0
  expect scene.blend().temperatures[31..41].all(x => x.is_near(0.0, 0.01))
}

test "a far summit doesn't let a gentle slope be carried on over the lowland" {
  blended = summit_and(List.filled_by(9, at => (16 + at, at - 8)), 0.5).blend()
  expect blended.statuses()[..9] == List.filled(9, Status.consistent)
  expect blended.temperatures[40].is_near(0.0, 0.01)
}

test "a trusted summit doesn't widen the lowland's warm limit" {
  var scene = summit_and(steep_pair, 0.2)
  for edit station in scene.stations { station.trusted = true }
  scene.stations.push(Station { x: 45e3, y: 0.0, height: 0.0, temperature: 15.0, error: 0.5 })
  scene.settings.warm_limit = 6.0
  blended = scene.blend()
  expect blended.statuses()[3] == :too_warm and blended.temperatures[40].is_near(0.0, 0.01)
}

test "a far station on the plain warms a cell by no more than it would alone" {
  var scene = Scene.strip(steep_pair[..] + [(80, 10)], cells: 101)
  for edit station in scene.stations { station.error = 0.2 }
  (km, change) = each((30, 0.03), (35, 0.15), (40, 0.45))
  cell = scene.blend().temperatures[km]
  expect cell.is_near(F32(change), 0.01)
  expect cell == Scene { ..scene, stations: [scene.stations[2]] }.blend().temperatures[km]
}

test "two far stations warm a cell by no more than the sum of what each would alone" {
  var scene = Scene.strip(steep_pair[..] + [(80, 10), (82, 10)], cells: 101)
  for edit station in scene.stations { station.error = 0.2 }
  blended = scene.blend()
  expect blended.statuses() == List.filled(4, Status.isolated)

  alone =
    scene.stations[2..].map(own => Scene { ..scene, stations: [own] }.blend().temperatures[40])
  expect alone[0].is_near(0.448, 0.001) and alone[1].is_near(0.305, 0.001)
  expect blended.temperatures[40].is_near(0.75, 0.01)
  expect blended.temperatures[40].is_near(alone.sum(), 1e-6)
}

// Six stations on high ground read 0. The last is at 20 km, on the floor of a valley, and reads -8.
fn valley(depth: F32) -> Scene {
  var scene = Scene.strip([14, 16, 18, 22, 24, 26].map(km => (km, 0)) + [(20, -8)], cells: 41)
  scene.heights.fill(depth)
  scene.heights[20] = 0.0
  for edit station in scene.stations[..6] { station.height = depth }
  scene
}

test "hilltops don't outvote a cold valley, but still count in its score" {
  blended = valley(200.0).blend()
  expect blended.statuses() == List.filled(6, Status.consistent) + [:disputed]
  expect blended.reports[6].neighbors == 6 and blended.reports[6].score < -4.0
  expect blended.temperatures[20].is_near(-7.26, 0.01)
  expect blended.temperatures[19].is_near(-0.13, 0.01)
}

test "hilltops can't object to cold from three quarters of the height scale up" {
  (depth, status, cell) = each((150.0, Status.disputed, -6.98), (149.0, Status.contradicted, 0.0))
  blended = valley(F32(depth)).blend()
  expect blended.statuses()[6] == status and blended.temperatures[20].is_near(F32(cell), 0.01)
}

fn expect_kept_out(valley: Scene, status: Status) {
  blended = valley.blend()
  expect blended.statuses()[6] == status and blended.temperatures[20].is_near(0.0, 0.01)
}

test "hilltops still object to a warm reading in a valley" {
  var scene = valley(200.0)
  scene.stations[6].temperature = 8.0
  expect_kept_out(scene, :contradicted)
}

test "hilltops object to a cold valley if height is ignored" {
  var scene = valley(200.0)
  scene.settings.height_scale = F32.infinity()
  expect_kept_out(scene, :contradicted)
}

test "two others on a valley's floor can contradict its cold reading, and one can't" {
  var scene = valley(200.0)
  scene.stations.push(Station { ..scene.stations[6], y: 100.0, temperature: 0.0 })
  expect scene.blend().statuses()[6] == :disputed
  scene.stations.push(Station { ..scene.stations[7], y: -100.0 })
  expect_kept_out(scene, :contradicted)
}

test "the cold limit applies in a valley" {
  var scene = valley(200.0)
  scene.settings.cold_limit = 6.0
  expect_kept_out(scene, :too_cold)
}

test "a valley station passes its trial" {
  var scene = valley(200.0)
  scene.stations[6].on_trial = true
  expect_kept_out(scene, :on_trial)
}

test "the height from which a station can't object to cold follows the height scale" {
  (depth, status, cell) = each((300.0, Status.disputed, -6.98), (299.0, Status.contradicted, 0.0))
  var scene = valley(F32(depth))
  scene.settings.height_scale = 400.0
  blended = scene.blend()
  expect blended.statuses()[6] == status and blended.temperatures[20].is_near(F32(cell), 0.01)
}

test "stations on land don't outvote one at sea, unless the land fraction is ignored" {
  var scene = Scene.strip([(1, 0), (3, 0), (7, 0), (9, 0), (5, 8)], cells: 41)
  scene.land_fractions[5] = 0.0
  blended = scene.blend()
  expect blended.statuses() == List.filled(4, Status.consistent) + [:isolated]
  expect blended.reports[4].neighbors == 0
  expect blended.temperatures[5].is_near(7.51, 0.01) and blended.temperatures[4].is_near(0.03, 0.01)

  scene.settings.land_scale = F32.infinity()
  ignored = scene.blend()
  report = ignored.reports[4]
  expect report.status == :contradicted and report.score.is_near(13.94, 0.01)
  expect report.neighbors == 4 and ignored.temperatures[5].is_near(0.0, 0.01)
}

test "with height ignored, the lowest stations at one position are heard" {
  (readings, cell) = each(([1, 1, 2], 0.97), ([2, 1, 1], 1.45))
  var scene = Scene.strip(readings.map(reading => (5, reading)), cells: 41)
  for at in 0..3 { scene.stations[at].height = F32(10 * at) }
  (scene.settings.height_scale, scene.settings.lapse_rate) = (F32.infinity(), 0.0)
  scene.settings.max_stations = 2
  blended = scene.blend()
  expect blended.statuses() == List.filled(3, Status.consistent)
  expect blended.temperatures[5].is_near(F32(cell), 0.01)
}
