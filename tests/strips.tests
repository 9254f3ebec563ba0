// Worked cases, each with a few stations along a flat strip.

import ../core/station { Station, Status }
import ./scenes { Scene }

test "three cold stations aren't thrown out on the word of two" {
  scene = Scene.strip([(1, 0), (2, 0), (9, -10), (10, -10), (15, -10)])
  blended = scene.blend()
  expect blended.statuses()[2..].all(status => status.is_accepted)
  expect -10.0 <= blended.temperatures[15] <= -9.7
  scene.expect_rejected_have_no_influence()
}

test "a rejected station doesn't choose between four that disagree" {
  Scene.strip([(1, 10), (5, 1), (11, 10), (13, -10)]).expect_rejected_have_no_influence()
}

test "a rejected station doesn't choose between two camps" {
  scene = Scene.strip([(1, -6), (10, 10), (15, 10), (17, -6), (18, 10), (20, -6)])
  scene.expect_rejected_have_no_influence()
}

test "a warm station among four that agree is rejected" {
  scene = Scene.strip([(1, 0), (3, 0), (5, 12), (7, 0), (9, 0)])
  blended = scene.blend()
  expect blended.rejected() == [2]
  expect blended.temperatures[5] == 0.0 and blended.uncertainties[5].is_near(0.282, 0.0005)
  scene.expect_rejected_have_no_influence()
}

test "a station among four cold ones is rejected, although it agrees with the forecast" {
  scene = Scene.strip([(1, -10), (3, -10), (5, 0), (7, -10), (9, -10)])
  blended = scene.blend()
  expect blended.rejected() == [2] and blended.temperatures[5] == -10.0
  scene.expect_rejected_have_no_influence()
}

test "two stations that only disagree with each other are both kept" {
  blended = Scene.strip([(1, 0), (2, 15)]).blend()
  expect blended.statuses() == [:isolated, :isolated]
  expect blended.temperatures[2].is_near(7.582, 0.0005)
  expect blended.uncertainties[2].is_near(0.355, 0.0005)
}

test "a rejected reading doesn't keep out its copy with a larger error" {
  var scene = Scene.strip([(1, 0), (3, 0), (5, 12), (7, 0), (9, 0)])
  scene.stations.push(Station { ..scene.stations[2], error: 5.0 })
  scene.expect_rejected_have_no_influence()
  expect scene.blend().rejected() == [2]
}

test "the most precise copy of a reading is kept, and then the first" {
  var scene = Scene.strip([(5, 0), (1, 0), (3, 0)].first_items(each(1, 2, 3)))
  precise = Station { ..scene.stations[0], error: 0.2 }
  scene.stations += [precise, precise]
  blended = scene.blend()
  expect blended.rejected() == [0, scene.stations.size - 1]
  for at in blended.rejected() {
    report = blended.reports[at]
    expect report.status == :duplicate and report.departure.is_nan() and report.neighbors == 0
  }
}

test "each copy of a station that can't be used gets its fault, and none is a duplicate" {
  var scene = Scene.strip([(5, 0), (5, 0)])
  for edit station in scene.stations { station.x = F64.nan() }
  expect scene.blend().statuses() == [:bad_position, :bad_position]
}

test "copies of a wrong reading don't vouch for each other" {
  var scene = Scene.strip([(1, 0), (9, 0), (5, 12)])
  for error in [0.6, 0.7, 0.4] {
    scene.stations.push(Station { ..scene.stations[2], error: F32(error) })
  }

  expect scene.blend().statuses()[2..] == [:duplicate, :duplicate, :duplicate, :contradicted]
}

test "a crowd at one position gives its cell the middle of its readings, and loses none" {
  var scene = Scene.strip(List.filled(121, (5, 0)))
  for step in 0..121 {
    scene.stations[step].temperature = F32(1.5 + F64(step) / 40.0)
  }

  blended = scene.blend()

  // The readings run from 1.5 to 4.5, and the mean of any 20 is 3, give or take 0.2.
  expect blended.temperatures[5].is_near(3.0, 0.4)
  expect blended.rejected().is_empty()
}

// Six stations at 0 to 5 km that read 0, and then these.
fn town_and(readings: [(Int, Int)]) -> Scene {
  Scene.strip(List.filled_by(6, km => (km, 0)) + readings, cells: 41)
}

const sound_town = List.filled(6, Status.consistent)

test "a distant station doesn't let in a reading that the town contradicts" {
  blended = town_and([(8, 20), (27, 20)]).blend()
  expect blended.statuses() == sound_town + [:contradicted, :isolated]
  expect blended.temperatures[8].is_near(2.69, 0.01) and blended.uncertainties[8].is_near(0.5, 0.01)
  expect blended.temperatures[27].is_near(18.55, 0.01)
  expect blended.has_same_grids(town_and([(27, 20)]).blend())
}

test "a distant station with a huge error doesn't let in a reading that the town contradicts" {
  var scene = town_and([(8, 20), (27, 20)])
  scene.stations[7].error = 100.0
  blended = scene.blend()
  expect blended.statuses() == sound_town + [:contradicted, :isolated]
  expect blended.temperatures[8].is_near(0.0, 0.01) and blended.uncertainties[8].is_near(0.56, 0.01)
}

test "two distant stations don't let in a reading that's too cold" {
  blended = town_and([(8, -20), (26, -20), (27, -20)]).blend()
  expect blended.rejected() == [6]
  expect blended.temperatures[8].is_near(-2.91, 0.01)
  expect blended.temperatures[27].is_near(-19.4, 0.01)
}

test "three distant stations don't let in a reading that's too warm" {
  blended = town_and([(8, 20), (25, 20), (26, 20), (27, 20)]).blend()
  expect blended.rejected() == [6] and blended.temperatures[8].is_near(3.11, 0.01)
}

test "two stations in a hollow beside the town bear each other out" {
  blended = town_and([(13, -10), (14, -10)]).blend()
  expect blended.statuses() == sound_town + [:consistent, :consistent]
  expect blended.temperatures[14].is_near(-9.3, 0.01)
}

test "three stations in a hollow close to the town bear each other out" {
  blended = town_and([(10, -8), (11, -8), (12, -8)]).blend()
  expect blended.rejected().is_empty() and blended.statuses()[5] == :disputed
  expect blended.temperatures[11].is_near(-7.12, 0.01)
}

test "with no town, two distant stations that agree are both believed" {
  blended = Scene.strip([(8, 20), (27, 20)], cells: 41).blend()
  expect blended.statuses() == [:isolated, :isolated]
  expect blended.temperatures[8].is_near(19.2, 0.01)
}

test "a reading whose group goes before the town's is kept, as disputed" {
  scene = town_and([(8, 20)] + List.filled_by(6, at => (22 + at, 20)))
  expect scene.blend().statuses()[6] == :disputed
}
