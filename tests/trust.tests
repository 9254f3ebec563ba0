// Worked cases with trusted stations, along a flat strip.

import ../core/station { Station, Status }
import ./scenes { Scene }

// Each station is a kilometer and a reading. The trusted ones come first.
fn strip(trusted: [(Int, Int)], others: [(Int, Int)]) -> Scene {
  var scene = Scene.strip(trusted + others, cells: 41)
  for at in 0..trusted.size { scene.stations[at].trusted = true }
  scene
}

test "a town can't outvote a trusted station, but shows that it stands out" {
  town = List.filled_by(6, km => (km, 0))
  blended = strip([(8, -10)], town).blend()
  expect blended.statuses() == [Status.disputed] + List.filled(5, Status.consistent) + [:disputed]
  expect blended.reports[0].score < -4.0 and blended.reports[0].neighbors == 6
  expect blended.temperatures[8].is_near(-5.54, 0.01)
  expect blended.uncertainties[8].is_near(0.37, 0.01)

  untrusted = strip([], [(8, -10)] + town).blend()
  expect untrusted.statuses()[0] == :contradicted and untrusted.temperatures[8] == 0.0
}

test "two trusted stations outvote three others" {
  (two, three) = ([(4, 0), (6, 0)], [(3, 10), (5, 10), (7, 10)])
  blended = strip(two, three).blend()
  expect blended.statuses() == [:isolated, :isolated, :contradicted, :contradicted, :contradicted]
  expect blended.temperatures[5] == 0.0 and blended.uncertainties[5].is_near(0.35, 0.01)

  untrusted = strip([], two[..] + three).blend()
  expect untrusted.statuses()[..2] == [:contradicted, :contradicted]
  expect untrusted.temperatures[5].is_near(9.85, 0.01)
}

test "one trusted station isn't enough to contradict a reading" {
  expect strip([(4, 0)], [(5, 10)]).blend().statuses() == [:isolated, :isolated]
}

test "trusted stations don't reject each other" {
  blended = strip([(1, 0), (3, 0), (5, 12), (7, 0), (9, 0)], []).blend()
  expect blended.rejected().is_empty() and blended.statuses()[2] == :disputed
}

test "the most precise trusted copy is kept, and then the first" {
  var scene = strip([], List.filled(4, (10, 12)))
  scene.stations[0].error = 0.2
  scene.stations[1].error = 1.0
  for at in 1..4 { scene.stations[at].trusted = true }
  blended = scene.blend()
  expect blended.statuses() == [:duplicate, :duplicate, :isolated, :duplicate]
  expect blended.rejected().all(at => blended.reports[at].departure.is_nan())
  expect blended.temperatures[10].is_near(11.29, 0.01)
  scene.expect_rejected_have_no_influence()
}

test "a trusted copy goes before an earlier one that's the same but untrusted" {
  var scene = strip([], [(10, 12), (10, 12)])
  scene.stations[1].trusted = true
  expect scene.blend().statuses() == [:duplicate, :isolated]
}

test "a trusted station that can't be used counts for nothing" {
  var scene = strip([(10, 12), (50, 12)], [(10, 12)])
  scene.stations[0].error = 0.0
  expect scene.blend().statuses() == [:bad_error, :outside_grid, :isolated]
  scene.expect_rejected_have_no_influence()
}
