// Worked cases with trusted stations and limits, along a flat strip.

import ../core/station { Status }
import ./scenes { Scene, ordinary, trusted }

test "a town can't outvote a trusted station, but shows that it stands out" {
  town = List.filled_by(6, km => (km, 0))
  blended = Scene.row(trusted([(8, -10)]) + ordinary(town)).blend()
  expect blended.statuses() == [Status.disputed] + List.filled(5, Status.consistent) + [:disputed]
  expect blended.reports[0].score < -4.0 and blended.reports[0].neighbors == 6
  expect blended.temperatures[8].is_near(-5.54, 0.01)
  expect blended.uncertainties[8].is_near(0.37, 0.01)

  untrusted = Scene.row(ordinary([(8, -10)] + town)).blend()
  expect untrusted.statuses()[0] == :contradicted and untrusted.temperatures[8] == 0.0
}

test "two trusted stations outvote three others" {
  (two, three) = ([(4, 0), (6, 0)], [(3, 10), (5, 10), (7, 10)])
  blended = Scene.row(trusted(two) + ordinary(three)).blend()
  expect blended.statuses() == [:isolated, :isolated, :contradicted, :contradicted, :contradicted]
  expect blended.temperatures[5] == 0.0 and blended.uncertainties[5].is_near(0.35, 0.01)

  untrusted = Scene.row(ordinary(two[..] + three)).blend()
  expect untrusted.statuses()[..2] == [:contradicted, :contradicted]
  expect untrusted.temperatures[5].is_near(9.85, 0.01)
}

test "one trusted station isn't enough to contradict a reading" {
  expect Scene.row(trusted([(4, 0)]) + ordinary([(5, 10)])).blend().statuses()
    == [:isolated, :isolated]
}

test "trusted stations don't reject each other" {
  blended = Scene.row(trusted([(1, 0), (3, 0), (5, 12), (7, 0), (9, 0)])).blend()
  expect blended.rejected().is_empty() and blended.statuses()[2] == :disputed
}

test "the most precise trusted copy is kept, and then the first" {
  var scene = Scene.row(ordinary(List.filled(4, (10, 12))))
  scene.stations[0].error = 0.2
  scene.stations[1].error = 1.0
  for at in 1..4 { scene.stations[at].trusted = true }
  blended = scene.blend()
  expect blended.statuses() == [:duplicate, :duplicate, :isolated, :duplicate]
  expect blended.rejected().all(at => blended.reports[at].departure.is_nan())
  expect blended.temperatures[10].is_near(11.29, 0.01)
  scene.expect_rejected_have_no_influence()
}

test "a trusted copy goes before an earlier one that's the same but untrusted" {
  var scene = Scene.row(ordinary([(10, 12), (10, 12)]))
  scene.stations[1].trusted = true
  expect scene.blend().statuses() == [:duplicate, :isolated]
}

test "a trusted station that can't be used counts for nothing" {
  var scene = Scene.row(trusted([(10, 12), (50, 12)]) + ordinary([(10, 12)]))
  scene.stations[0].error = 0.0
  expect scene.blend().statuses() == [:bad_error, :outside_grid, :isolated]
  scene.expect_rejected_have_no_influence()
}

fn limited(take scene: Scene, warm: F32, cold: F32 = F32.infinity()) -> Scene {
  (scene.settings.warm_limit, scene.settings.cold_limit) = (warm, cold)
  scene
}

test "a limit rejects stations indoors that agree, even with the neighbor check off" {
  var scene = Scene.row(ordinary([(20, 21), (21, 22), (22, 20)]))
  scene.settings.rejection_threshold = each(F32(4), F32.infinity())
  blended = limited(scene, 10.0).blend()
  expect blended.statuses() == [:too_warm, :too_warm, :too_warm]
  expect blended.reports.map(report => report.departure) == [21.0, 22.0, 20.0]
  expect blended.reports.all(report => report.score.is_nan() and report.neighbors == 0)
  expect blended.temperatures.all(x => x.bits() == 0) and blended.uncertainties.all(x => x == 2.0)

  unlimited = scene.blend()
  expect unlimited.statuses() == [:consistent, :consistent, :consistent]
  expect unlimited.temperatures[21].is_near(20.61, 0.01)
}

test "a lone station passes exactly at a limit, and not beyond it" {
  (reading, status, cell) = each(
    (10.0, Status.isolated, 9.41),
    (10.5, Status.too_warm, 0.0),
    (-25.0, Status.isolated, -23.53),
    (-25.5, Status.too_cold, 0.0),
  )

  var scene = limited(Scene.row(ordinary([(10, 0)])), 10.0, 25.0)
  scene.stations[0].temperature = F32(reading)
  blended = scene.blend()
  expect blended.statuses() == [status] and blended.reports[0].departure == reading
  expect blended.temperatures[10].is_near(F32(cell), 0.01)
}

test "a trusted station widens the limit near it" {
  (sign, status) = each((1, Status.too_warm), (-1, Status.too_cold))
  blended = limited(
    Scene.row(trusted([(0, 10 * sign)]) + ordinary([(2, 12 * sign), (40, 12 * sign)])),
    6.0,
    6.0,
  ).blend()
  expect blended.statuses() == [:isolated, :isolated, status]
  expect blended.temperatures[2].is_near(F32(sign) * 10.81, 0.01)
  expect blended.temperatures[40].is_near(F32(sign) * 0.84, 0.01)
}

test "a trusted station widens the limit in kelvin as it does in Celsius" {
  var scene = limited(Scene.row(trusted([(0, 10)]) + ordinary([(2, 12), (40, 12)])), 6.0)
  scene.settings.unit = :kelvin
  scene.temperatures.fill(273.15)
  for edit station in scene.stations { station.temperature += 273.15 }
  blended = scene.blend()
  expect blended.statuses() == [:isolated, :isolated, :too_warm]
  expect blended.temperatures[2].is_near(283.96, 0.01)
  expect blended.temperatures[40].is_near(273.99, 0.01)
}

test "a station passes exactly at a widened limit, and not beyond it" {
  (sign, status) = each((1, Status.too_warm), (-1, Status.too_cold))
  var scene = limited(Scene.row(trusted([(0, 8 * sign)]) + ordinary([(0, 10 * sign)])), 6.0, 6.0)
  scene.stations[0].error = 2.0  // So its correction is half of its departure.
  expect scene.blend().statuses() == [:isolated, :isolated]
  scene.stations[1].temperature *= 1.000001
  expect scene.blend().statuses() == [:isolated, status]
}

test "a trusted station never narrows a limit" {
  sign = each(1, -1)
  blended =
    limited(Scene.row(trusted([(0, -12 * sign)]) + ordinary([(15, 5 * sign)])), 6.0, 6.0).blend()
  expect blended.statuses() == [:isolated, :isolated]
  expect blended.temperatures[15].is_near(F32(sign) * 3.89, 0.01)
}

test "a trusted station doesn't widen a limit for a station far above it" {
  var scene = limited(Scene.row(trusted([(0, 10)]) + ordinary([(2, 12)])), 6.0)
  (scene.settings.lapse_rate, scene.stations[1].height) = (0.0, 800.0)
  expect scene.blend().statuses() == [:isolated, :too_warm]
}

test "a trusted station's copies don't widen a limit any further" {
  var scene = limited(Scene.row(trusted(List.filled(3, (0, 8))) + ordinary([(0, 11)])), 6.0)
  for at, error in [2.0, 2.0, 2.5] { scene.stations[at].error = F32(error) }
  expect scene.blend().statuses() == [:isolated, :duplicate, :duplicate, :too_warm]
}

test "a trusted reading's copies are duplicates, even beyond the limit" {
  var scene = limited(Scene.row(ordinary(List.filled(3, (10, 12)))), each(F32(6), F32(0.1)))
  (scene.stations[0].error, scene.stations[1].error) = (0.2, 1.0)
  (scene.stations[1].trusted, scene.stations[2].trusted) = (true, true)
  blended = scene.blend()
  expect blended.statuses() == [:duplicate, :duplicate, :isolated]
  expect blended.temperatures[10].is_near(11.29, 0.01)
}

test "if the trusted copy can't be used, each of the others is too warm" {
  var scene = limited(Scene.row(trusted([(10, 12)]) + ordinary([(10, 12), (10, 12)])), 6.0)
  scene.stations[0].error = 0.0
  blended = scene.blend()
  expect blended.statuses() == [:bad_error, :too_warm, :too_warm]
  expect blended.reports[1..].all(report => report.departure == 12.0)
  expect blended.temperatures.all(x => x.bits() == 0)
}

test "a station beyond a limit is nobody's neighbor" {
  blended = limited(Scene.row(ordinary([(1, 12), (2, 0), (3, 12), (4, 12)])), 10.0).blend()
  expect blended.statuses() == [:too_warm, :isolated, :too_warm, :too_warm]
  expect blended.reports[1].neighbors == 0
}
