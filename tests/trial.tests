// Worked cases with stations on trial, along a flat strip.

import ../core/station { Status }
import ./scenes { Blended, Scene, on_trial, ordinary }

const four = [(1, 0), (3, 0), (7, 0), (9, 0)]

fn is_untouched(blended: Blended) -> Bool {
  blended.temperatures.all(x => x.bits() == 0) and blended.uncertainties.all(x => x == 2.0)
}

test "a station on trial that passes is scored as usual, and isn't blended" {
  blended = Scene.row(ordinary(four) + on_trial([(5, 2)])).blend()
  expect blended.statuses() == List.filled(4, Status.consistent) + [:on_trial]
  report = blended.reports[4]
  expect report.departure == 2.0 and report.score.is_near(3.48, 0.01) and report.neighbors == 4
  expect blended.temperatures[5] == 0.0 and blended.uncertainties[5].is_near(0.28, 0.01)

  unflagged = Scene.row(ordinary(four[..] + [(5, 2)])).blend()
  expect unflagged.statuses()[4] == :consistent and unflagged.reports[4].score == report.score
  expect unflagged.temperatures[5].is_near(0.48, 0.01)
}

test "a station on trial that its neighbors contradict gets the usual status" {
  blended = Scene.row(ordinary(four) + on_trial([(5, 12)])).blend()
  report = blended.reports[4]
  expect report.status == :contradicted and report.departure == 12.0
  expect report.score.is_near(20.91, 0.01) and report.neighbors == 4
  expect blended.temperatures[5] == 0.0
}

test "a station on trial that stands out, but that fewer than two object to, passes" {
  blended = Scene.row(ordinary([(4, 0), (20, 4)]) + on_trial([(5, 4)])).blend()
  expect blended.statuses()[2] == :on_trial and blended.reports[2].score > 4.0
}

test "a lone station on trial changes no cell" {
  blended = Scene.row(on_trial([(10, -8)])).blend()
  report = blended.reports[0]
  expect report.status == :on_trial and report.departure == -8.0
  expect report.score.is_nan() and report.neighbors == 0 and is_untouched(blended)
}

test "the limits and the checks of its own values apply to a station on trial" {
  (reading, error, status) = each(
    (10.0, 0.5, Status.on_trial),
    (10.5, 0.5, Status.too_warm),
    (-10.5, 0.5, Status.too_cold),
    (10.0, 0.0, Status.bad_error),
  )

  var scene = Scene.row(on_trial([(10, 0)]))
  (scene.settings.warm_limit, scene.settings.cold_limit) = (10.0, 10.0)
  (scene.stations[0].temperature, scene.stations[0].error) = (F32(reading), F32(error))
  blended = scene.blend()
  expect blended.statuses() == [status] and is_untouched(blended)
}

test "a trusted station widens the limit for a station on trial" {
  var scene = Scene.row(ordinary([(0, 10)]) + on_trial([(2, 12)]))
  (scene.settings.warm_limit, scene.stations[0].trusted) = (6.0, true)
  blended = scene.blend()
  expect blended.statuses() == [:isolated, :on_trial]
  expect blended.reports[1].score.is_nan() and blended.reports[1].neighbors == 1
  expect blended.temperatures[2].is_near(9.31, 0.01)
}

test "a trusted station can't be on trial" {
  var scene = Scene.row(on_trial([(10, -8)]))
  scene.stations[0].trusted = true
  blended = scene.blend()
  expect blended.statuses() == [:isolated] and blended.temperatures[10].is_near(-7.53, 0.01)
}

test "stations on trial can't outvote the others, or count as their neighbors" {
  scene = Scene.row(ordinary([(4, 0), (6, 0)]) + on_trial([(3, 10), (5, 10), (7, 10)]))
  blended = scene.blend()
  expect blended.statuses() == [:isolated, :isolated, :contradicted, :contradicted, :contradicted]
  expect blended.reports.map(report => report.neighbors) == [1, 1, 2, 2, 2]
  scene.expect_rejected_have_no_influence()
}

test "stations on trial can't contradict each other" {
  blended = Scene.row(on_trial(four[..] + [(5, 12)])).blend()
  expect blended.reports.all(report => report.status == :on_trial and report.neighbors == 0)
}

test "a station on trial is nobody's partner in a cold hollow" {
  (town, hollow) = (List.filled_by(6, km => (km, 0)), [(12, -10), (13, -10)])
  expect Scene.row(ordinary(town + hollow)).blend().rejected().is_empty()

  others = each(0, 1)
  scene = Scene.row(ordinary(town + hollow[..others]) + on_trial(hollow[others..]))
  expect scene.blend().statuses()[6..] == [:contradicted, :contradicted]
  scene.expect_rejected_have_no_influence()
}

test "a network on trial that reads warm doesn't hide it by agreeing with itself" {
  blended = Scene.row(ordinary(four) + on_trial([(4, 2), (5, 2), (6, 2)])).blend()
  expect blended.reports[5].score.is_near(3.48, 0.01) and blended.reports[5].neighbors == 4
}

test "a copy on trial never takes an accepted reading's place, however precise it is" {
  var scene = Scene.row(ordinary([(10, -8)]) + on_trial([(10, -8)]))
  scene.stations[0].trusted = each(false, true)
  scene.stations[1].error = each(F32(1), F32(0.5), F32(0.1))
  blended = scene.blend()
  expect blended.statuses() == [:isolated, :duplicate]
  expect blended.reports[1].departure.is_nan() and blended.reports[1].neighbors == 0
  expect blended.temperatures[10].is_near(-7.53, 0.01)

  scene.stations.reverse()
  expect scene.blend().statuses() == [:duplicate, :isolated]
}

// Returns the statuses of copies of a reading that the four contradict, unless its error is large.
// Each has an error, and may be on trial.
fn statuses_of_copies(copies: [(F64, Bool)]) -> List<Status> {
  var scene = Scene.row(ordinary(four[..] + List.filled(copies.size, (5, 12))))
  for at, (error, is_on_trial) in copies {
    (scene.stations[4 + at].error, scene.stations[4 + at].on_trial) = (F32(error), is_on_trial)
  }

  copy scene.blend().statuses()[4..]
}

test "of copies on trial, the most precise that passes stands, and then the first" {
  expect statuses_of_copies([(8.0, true), (0.5, true), (5.0, true), (5.0, true)])
    == [:duplicate, :duplicate, :on_trial, :duplicate]
  expect statuses_of_copies([(1.0, true), (0.5, true), (0.5, true)])
    == [:duplicate, :contradicted, :duplicate]
}

test "a copy on trial is tried after one that isn't, and changes nothing for it" {
  expect statuses_of_copies([(0.2, true), (0.5, false)]) == [:duplicate, :contradicted]
  expect statuses_of_copies([(5.0, true), (0.5, false)]) == [:on_trial, :contradicted]
  expect statuses_of_copies([(0.5, true), (5.0, false)]) == [:duplicate, :consistent]
}
