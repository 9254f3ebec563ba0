// The rules in NOTES.md, on random scenes.

import random
import ../core/report { Report }
import ../core/station { Station }
import ./scenes { Blended, Scene, expect_blacklisting_changes_nothing, scenes_with_trust, words_of }

fn accepted_stations(scene: Scene, blended: Blended) -> List<Station> {
  var kept = List<Station>()
  for at, report in blended.reports {
    if report.status.is_accepted { kept.push(scene.stations[at]) }
  }

  kept
}

fn is_in_reach(scene: Scene, station: Station, x: F64, y: F64) -> Bool {
  (station.x - x).hypot(station.y - y) < F64(scene.settings.reach)
}

test "leaving out the rejected stations changes nothing" (seed: u32) {
  scene = Scene.random(seed)
  whole = scene.blend()
  without = Scene { ..scene, stations: accepted_stations(scene, whole) }.blend()
  expect whole.has_same_grids(without)
  expect without.reports.map(report => report.status)
    == whole.reports.map(report => report.status).filter(status => status.is_accepted)
}

test "leaving out any choice of a strip's rejected stations changes nothing" (seed: u32) {
  Scene.random_strip(seed).expect_rejected_have_no_influence()
}

test "blacklisting a few rejected stations at a time changes nothing" (seed: u32) {
  expect_blacklisting_changes_nothing(Scene.random(seed), seed)
}

test "blacklisting changes nothing where stations come in by pairs" (seed: u32) {
  expect_blacklisting_changes_nothing(Scene.town_with_hollows(seed).with_copies(seed), seed)
}

test "blacklisting changes nothing when readings come by several feeds" (seed: u32) {
  for scene in [Scene.random_strip(seed), Scene.random(seed)] {
    expect_blacklisting_changes_nothing(scene.with_copies(seed), seed)
  }
}

test "blacklisting changes nothing where some are trusted" (seed: u32) {
  for scene in scenes_with_trust(seed) { expect_blacklisting_changes_nothing(scene, seed) }
}

test "a usable trusted reading is accepted once, whatever the order" (seed: u32) {
  for scene in scenes_with_trust(seed) {
    blended = scene.blend()
    kept = accepted_stations(scene, blended)
    for own in scene.stations.filter(station => station.trusted) {
      is_usable = Scene { ..scene, stations: [own] }.blend().rejected().is_empty()
      copies = kept.filter(other => Station { ..other, error: own.error, trusted: true } == own)
      expect copies.size == if is_usable { 1 } else { 0 }
      expect copies.all(other => other.trusted and other.error <= own.error)
    }

    var shuffled = copy scene, rng = random.new(seed)
    rng.shuffle(edit shuffled.stations)
    expect blended.has_same_grids(shuffled.blend())
  }
}

test "trusted stations only widen the limits, and by no more than they depart" (seed: u32) {
  scene = Scene.random(seed).with_trust(seed).with_limits(seed)
  reports = scene.blend().reports
  for at, own in scene.stations {
    var low = 0.0, high = 0.0
    for other, station in scene.stations {
      if station.trusted
          and reports[other].status.is_accepted
          and is_in_reach(scene, station, own.x, own.y) {
        (low, high) = (min(low, reports[other].departure), max(high, reports[other].departure))
      }
    }

    (warm, cold) = (F64(scene.settings.warm_limit), F64(scene.settings.cold_limit))
    Report { status, departure, .. } = reports[at]
    if status.is_accepted { expect low - cold - 1e-5 <= departure <= high + warm + 1e-5 }
    if status is :too_warm { expect departure > warm }
    if status is :too_cold { expect departure < -cold }
  }
}

test "trusting just the stations that are accepted anyway changes no weight" (seed: u32) {
  for scene in [Scene.random(seed), Scene.crowd(seed, 4.0)] {
    blended = scene.blend()
    stations = accepted_stations(scene, blended).map(s => Station { ..s, trusted: true })
    expect blended.has_same_grids(Scene { ..scene, stations }.blend())
  }
}

fn scenes_with_trials(seed: u32) -> List<Scene> {
  [Scene.random_strip(seed), Scene.random(seed), Scene.town_with_hollows(seed)]
    .map(scene => scene.with_copies(seed).with_trials(seed))
    .flat_map(scene => [scene, scene.with_trust(seed).with_limits(seed)])
}

test "stations on trial are never accepted, and change no grid and no other report" (seed: u32) {
  for scene in scenes_with_trials(seed) {
    whole = scene.blend()
    var others = List<Station>(), reports = List<Report>()
    for at, station in scene.stations {
      if station.on_trial and not station.trusted {
        expect not whole.reports[at].status.is_accepted
      } else {
        others.push(Station { ..station, on_trial: false })
        reports.push(whole.reports[at])
      }
    }

    without = Scene { ..scene, stations: others }.blend()
    expect whole.has_same_grids(without)
    expect reports.flat_map(report => words_of(report))
      == without.reports.flat_map(report => words_of(report))
  }
}

test "blacklisting changes nothing where some are on trial" (seed: u32) {
  for scene in scenes_with_trials(seed) { expect_blacklisting_changes_nothing(scene, seed) }
}

test "a trial gives the usual report, where the station would have swayed no other" (seed: u32) {
  scene = Scene.random(seed)
  usual = scene.blend()
  for at, report in usual.reports.first_items(8) {
    var flagged = copy scene
    flagged.stations[at].on_trial = true
    tried = flagged.blend()
    if report.status is :consistent | :isolated
        and tried.rejected() == (usual.rejected() + [at]).sorted() {
      expect words_of(tried.reports[at]) == words_of(Report { ..report, status: :on_trial })
    }
  }
}

test "weaker stations don't let in a reading that a town contradicts" (seed: u32) {
  scene = Scene.town_with_wrong_reading(seed)
  blended = scene.blend()
  expect blended.reports[0].status == :contradicted
  scene.expect_no_change_without([0], blended)
}

test "a reading is accepted at most once" (seed: u32) {
  for plain in [Scene.random_strip(seed), Scene.random(seed)] {
    scene = plain.with_copies(seed)
    readings = accepted_stations(scene, scene.blend()).map(s => (s.x, s.y, s.height, s.temperature))
    expect readings.all(reading => readings.count(other => other == reading) == 1)
  }
}

test "blacklisting changes nothing on a winter night" {
  seed = u32(each(0..20))
  expect_blacklisting_changes_nothing(Scene.winter_night(seed), seed)
}

test "a station is only contradicted if two others are in reach" (seed: u32) {
  scene = Scene.random(seed)
  for at, report in scene.blend().reports {
    if report.status is :contradicted {
      own = scene.stations[at]
      expect scene.stations.count(other => is_in_reach(scene, other, own.x, own.y)) >= 3
    }
  }
}

test "a cold reading is only contradicted by two warmer ones that aren't far above it" (seed: u32) {
  for plain in [Scene.random(seed), Scene.random_strip(seed), Scene.town_with_hollows(seed)] {
    scene = plain.with_hills(seed)
    for tried in [scene, scene.with_trials(seed), scene.with_trust(seed)] {
      expect_cold_is_judged_from_its_own_level(tried)
    }

    expect_blacklisting_changes_nothing(scene.with_copies(seed), seed)
  }
}

fn expect_cold_is_judged_from_its_own_level(scene: Scene) {
  reports = scene.blend().reports
  for at, own in scene.stations {
    if not (reports[at].status is :contradicted and reports[at].score < 0.0) { continue }
    var warmer = 0
    for other, station in scene.stations {
      if reports[other].status.is_accepted
          and reports[other].departure > reports[at].departure
          and is_in_reach(scene, station, own.x, own.y)
          and station.height - own.height < 0.75 * scene.settings.height_scale {
        warmer += 1
      }
    }

    expect warmer >= 2
  }
}

test "a cell beyond every accepted station's reach is unchanged" (seed: u32) {
  scene = Scene.random(seed)
  blended = scene.blend()
  kept = accepted_stations(scene, blended)
  for cell, before in scene.temperatures {
    (x, y) = scene.center(cell)
    if not kept.any(station => is_in_reach(scene, station, x, y)) {
      expect blended.temperatures[cell].bits() == before.bits()
    }
  }
}

test "no cell moves further than a station departs, or gets less certain" (seed: u32) {
  scene = Scene.random(seed)
  blended = scene.blend()
  departures = blended.reports
      .filter(report => report.status.is_accepted)
      .map(report => report.departure)
    + [0.0]
  for cell, before in scene.temperatures {
    if before.is_nan() or scene.heights[cell].is_nan() { continue }
    change = F64(blended.temperatures[cell]) - F64(before)
    expect departures.any(departure => departure <= change + 1e-5)
    expect departures.any(departure => departure >= change - 1e-5)
    expect 0.0 <= blended.uncertainties[cell] <= scene.settings.forecast_error
  }
}

test "no cell moves further than its stations would move it one at a time" (seed: u32) {
  for drawn in [Scene.random(seed), Scene.random_strip(seed), Scene.town_with_hollows(seed)] {
    scene = Scene { ..drawn, temperatures: List.filled(drawn.temperatures.size, F32(0)) }
    blended = scene.blend()
    alone = accepted_stations(scene, blended).map(own => Scene { ..scene, stations: [own] }.blend())
    for cell, change in blended.temperatures {
      warming = alone.sum(one => max(one.temperatures[cell], 0.0))
      cooling = alone.sum(one => min(one.temperatures[cell], 0.0))
      expect cooling * 1.00001 <= change <= warming * 1.00001
    }
  }
}

test "the stations' order doesn't matter" (seed: u32) {
  scene = Scene.random(seed)
  var shuffled = copy scene, rng = random.new(seed)
  rng.shuffle(edit shuffled.stations)
  expect scene.blend().has_same_grids(shuffled.blend())
}

test "the stations' order doesn't matter where they tie, or come by several feeds" (seed: u32) {
  for plain in [Scene.random_strip(seed), Scene.town_with_hollows(seed)] {
    scene = plain.with_copies(seed)
    var shuffled = copy scene, rng = random.new(seed)
    rng.shuffle(edit shuffled.stations)
    expect scene.blend().has_same_grids(shuffled.blend())
  }
}

test "rejected stations have no influence where many accepted ones are disputed" {
  scene = each(Scene.much_disputed(), Scene.much_disputed().mirrored())
  whole = scene.blend()
  statuses = whole.statuses()
  expect statuses.count(it => it is :contradicted) >= 3
    and statuses.count(it => it is :disputed) >= 5
  for at in whole.rejected() { scene.expect_no_change_without([at], whole) }
  expect whole.has_same_grids(Scene { ..scene, stations: accepted_stations(scene, whole) }.blend())
}
