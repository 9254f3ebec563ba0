// The rules in NOTES.md, on random scenes.

import random
import ../core/report { Report }
import ../core/settings { Settings }
import ../core/station { Station }
import ./scenes { Blended, Scene }

fn accepted_stations(scene: Scene, blended: Blended) -> List<Station> {
  var kept = List<Station>()
  for at, report in blended.reports {
    if report.status.is_accepted { kept.push(scene.stations[at]) }
  }

  kept
}

fn is_in_reach(scene: Scene, station: Station, x: F64, y: F64) -> Bool {
  (station.x - x).hypot(station.y - y) < F64(scene.settings.reach)
}

test "leaving out the rejected stations changes nothing" (seed: u32) {
  scene = Scene.random(seed)
  whole = scene.blend()
  without = Scene { ..scene, stations: accepted_stations(scene, whole) }.blend()
  expect whole.has_same_grids(without)
  expect without.reports.map(report => report.status)
    == whole.reports.map(report => report.status).filter(status => status.is_accepted)
}

test "leaving out any choice of a strip's rejected stations changes nothing" (seed: u32) {
  Scene.random_strip(seed).expect_rejected_have_no_influence()
}

// Leaves out the rejected stations a few at a time, as the job does when it blacklists them.
fn expect_blacklisting_changes_nothing(scene: Scene, seed: u32) {
  whole = scene.blend()
  var rng = random.new(seed), rejected = whole.rejected()
  rng.shuffle(edit rejected)
  var count = 0
  while count < rejected.size {
    count += 1 + rng.below(count + 2)
    scene.expect_no_change_without(rejected.first_items(count), whole)
  }
}

test "blacklisting a few rejected stations at a time changes nothing" (seed: u32) {
  expect_blacklisting_changes_nothing(Scene.random(seed), seed)
}

test "blacklisting changes nothing where stations come in by pairs" (seed: u32) {
  expect_blacklisting_changes_nothing(Scene.town_with_hollows(seed).with_copies(seed), seed)
}

test "blacklisting changes nothing when readings come by several feeds" (seed: u32) {
  for scene in [Scene.random_strip(seed), Scene.random(seed)] {
    expect_blacklisting_changes_nothing(scene.with_copies(seed), seed)
  }
}

fn scenes_with_trust(seed: u32) -> List<Scene> {
  [Scene.random_strip(seed), Scene.random(seed), Scene.town_with_hollows(seed)]
    .map(scene => scene.with_copies(seed).with_trust(seed))
    .flat_map(scene => [scene, scene.with_limits(seed)])
}

test "blacklisting changes nothing where some are trusted" (seed: u32) {
  for scene in scenes_with_trust(seed) { expect_blacklisting_changes_nothing(scene, seed) }
}

test "a usable trusted reading is accepted once, whatever the order" (seed: u32) {
  for scene in scenes_with_trust(seed) {
    blended = scene.blend()
    kept = accepted_stations(scene, blended)
    for own in scene.stations.filter(station => station.trusted) {
      is_usable = Scene { ..scene, stations: [own] }.blend().rejected().is_empty()
      copies = kept.filter(other => Station { ..other, error: own.error, trusted: true } == own)
      expect copies.size == if is_usable { 1 } else { 0 }
      expect copies.all(other => other.trusted and other.error <= own.error)
    }

    var shuffled = copy scene, rng = random.new(seed)
    rng.shuffle(edit shuffled.stations)
    expect blended.has_same_grids(shuffled.blend())
  }
}

test "trusted stations only widen the limits, and by no more than they depart" (seed: u32) {
  scene = Scene.random(seed).with_trust(seed).with_limits(seed)
  reports = scene.blend().reports
  for at, own in scene.stations {
    var low = 0.0, high = 0.0
    for other, station in scene.stations {
      if station.trusted
          and reports[other].status.is_accepted
          and is_in_reach(scene, station, own.x, own.y) {
        (low, high) = (min(low, reports[other].departure), max(high, reports[other].departure))
      }
    }

    (warm, cold) = (F64(scene.settings.warm_limit), F64(scene.settings.cold_limit))
    Report { status, departure, .. } = reports[at]
    if status.is_accepted { expect low - cold - 1e-5 <= departure <= high + warm + 1e-5 }
    if status is :too_warm { expect departure > warm }
    if status is :too_cold { expect departure < -cold }
  }
}

test "trusting just the stations that are accepted anyway changes no weight" (seed: u32) {
  for scene in [Scene.random(seed), Scene.crowd(seed, 4.0)] {
    blended = scene.blend()
    stations = accepted_stations(scene, blended).map(s => Station { ..s, trusted: true })
    expect blended.has_same_grids(Scene { ..scene, stations }.blend())
  }
}

fn scenes_with_trials(seed: u32) -> List<Scene> {
  [Scene.random_strip(seed), Scene.random(seed), Scene.town_with_hollows(seed)]
    .map(scene => scene.with_copies(seed).with_trials(seed))
    .flat_map(scene => [scene, scene.with_trust(seed).with_limits(seed)])
}

test "stations on trial are never accepted, and change no grid and no other report" (seed: u32) {
  for scene in scenes_with_trials(seed) {
    whole = scene.blend()
    var others = List<Station>(), reports = List<Report>()
    for at, station in scene.stations {
      if station.on_trial and not station.trusted {
        expect not whole.reports[at].status.is_accepted
      } else {
        others.push(Station { ..station, on_trial: false })
        reports.push(whole.reports[at])
      }
    }

    without = Scene { ..scene, stations: others }.blend()
    expect whole.has_same_grids(without)
    expect reports.flat_map(report => words_of(report))
      == without.reports.flat_map(report => words_of(report))
  }
}

test "blacklisting changes nothing where some are on trial" (seed: u32) {
  for scene in scenes_with_trials(seed) { expect_blacklisting_changes_nothing(scene, seed) }
}

test "a trial gives the usual report, where the station would have swayed no other" (seed: u32) {
  scene = Scene.random(seed)
  usual = scene.blend()
  for at, report in usual.reports.first_items(8) {
    var flagged = copy scene
    flagged.stations[at].on_trial = true
    tried = flagged.blend()
    if report.status is :consistent | :isolated
        and tried.rejected() == (usual.rejected() + [at]).sorted() {
      expect words_of(tried.reports[at]) == words_of(Report { ..report, status: :on_trial })
    }
  }
}

test "weaker stations don't let in a reading that a town contradicts" (seed: u32) {
  scene = Scene.town_with_wrong_reading(seed)
  blended = scene.blend()
  expect blended.reports[0].status == :contradicted
  scene.expect_no_change_without([0], blended)
}

test "a reading is accepted at most once" (seed: u32) {
  for plain in [Scene.random_strip(seed), Scene.random(seed)] {
    scene = plain.with_copies(seed)
    readings = accepted_stations(scene, scene.blend()).map(s => (s.x, s.y, s.height, s.temperature))
    expect readings.all(reading => readings.count(other => other == reading) == 1)
  }
}

test "blacklisting changes nothing on a winter night" {
  seed = u32(each(0..20))
  expect_blacklisting_changes_nothing(Scene.winter_night(seed), seed)
}

test "its neighbors only reject a station if two of them are in reach" (seed: u32) {
  scene = Scene.random(seed)
  for at, report in scene.blend().reports {
    if report.status is :contradicted | :unsettled {
      own = scene.stations[at]
      expect scene.stations.count(other => is_in_reach(scene, other, own.x, own.y)) >= 3
    }
  }
}

test "a cold reading is only contradicted by two warmer ones that aren't far above it" (seed: u32) {
  for plain in [Scene.random(seed), Scene.random_strip(seed), Scene.town_with_hollows(seed)] {
    scene = plain.with_hills(seed)
    for tried in [scene, scene.with_trials(seed), scene.with_trust(seed)] {
      expect_cold_is_judged_from_its_own_level(tried)
    }

    expect_blacklisting_changes_nothing(scene.with_copies(seed), seed)
  }
}

fn expect_cold_is_judged_from_its_own_level(scene: Scene) {
  reports = scene.blend().reports
  for at, own in scene.stations {
    if not (reports[at].status is :contradicted and reports[at].score < 0.0) { continue }
    var warmer = 0
    for other, station in scene.stations {
      if reports[other].status.is_accepted
          and reports[other].departure > reports[at].departure
          and is_in_reach(scene, station, own.x, own.y)
          and station.height - own.height < 0.75 * scene.settings.height_scale {
        warmer += 1
      }
    }

    expect warmer >= 2
  }
}

test "a cell beyond every accepted station's reach is unchanged" (seed: u32) {
  scene = Scene.random(seed)
  blended = scene.blend()
  kept = accepted_stations(scene, blended)
  for cell, before in scene.temperatures {
    (x, y) = scene.center(cell)
    if not kept.any(station => is_in_reach(scene, station, x, y)) {
      expect blended.temperatures[cell].bits() == before.bits()
    }
  }
}

test "no cell moves further than a station departs, or gets less certain" (seed: u32) {
  scene = Scene.random(seed)
  blended = scene.blend()
  departures = blended.reports
      .filter(report => report.status.is_accepted)
      .map(report => report.departure)
    + [0.0]
  for cell, before in scene.temperatures {
    if before.is_nan() or scene.heights[cell].is_nan() { continue }
    change = F64(blended.temperatures[cell]) - F64(before)
    expect departures.any(departure => departure <= change + 1e-5)
    expect departures.any(departure => departure >= change - 1e-5)
    expect 0.0 <= blended.uncertainties[cell] <= scene.settings.forecast_error
  }
}

test "no cell moves further than its stations would move it one at a time" (seed: u32) {
  for drawn in [Scene.random(seed), Scene.random_strip(seed), Scene.town_with_hollows(seed)] {
    scene = Scene { ..drawn, temperatures: List.filled(drawn.temperatures.size, F32(0)) }
    blended = scene.blend()
    alone = accepted_stations(scene, blended).map(own => Scene { ..scene, stations: [own] }.blend())
    for cell, change in blended.temperatures {
      warming = alone.sum(one => max(one.temperatures[cell], 0.0))
      cooling = alone.sum(one => min(one.temperatures[cell], 0.0))
      expect cooling * 1.00001 <= change <= warming * 1.00001
    }
  }
}

test "the stations' order doesn't matter" (seed: u32) {
  scene = Scene.random(seed)
  var shuffled = copy scene, rng = random.new(seed)
  rng.shuffle(edit shuffled.stations)
  expect scene.blend().has_same_grids(shuffled.blend())
}

test "nor does it where stations tie, or come by several feeds" (seed: u32) {
  for plain in [Scene.random_strip(seed), Scene.town_with_hollows(seed)] {
    scene = plain.with_copies(seed)
    var shuffled = copy scene, rng = random.new(seed)
    rng.shuffle(edit shuffled.stations)
    expect scene.blend().has_same_grids(shuffled.blend())
  }
}

// Warm and cold only differ in the check of a station that another stands far above.
test "turning every temperature around turns the grid around, and changes no status" (seed: u32) {
  var gentle = Scene.random(seed), unchecked = Scene.random(seed)
  for edit station in gentle.stations {
    if station.height > 0.0 {
      station.height *= 0.749 * gentle.settings.height_scale / 800.0
    }
  }

  unchecked.settings.rejection_threshold = F32.infinity()
  for drawn in [gentle, unchecked, Scene.town_with_hollows(seed), Scene.crowd(seed, 4.0)] {
    // A reading is possible from -100 to 70, so only these can be turned around.
    scene = Scene { ..drawn, stations: drawn.stations.filter(s => not s.temperature.abs() > 70.0) }
    (a, b) = (scene.blend(), scene.mirrored().blend())
    expect a.statuses() == b.statuses()
    for cell, temperature in a.temperatures {
      expect temperature.is_nan() or b.temperatures[cell] == -temperature
    }
  }
}

// Favoring the readings nearest to zero, or to the forecast, would pass the test above.
test "crowds of sound stations give the truth on average, and are hardly ever rejected" {
  (truth, forecast) = each((-15.0, -11.0), (-2.0, -6.0), (1.0, 1.0), (20.0, 20.5))
  var total = 0.0, stations = 0, rejected = 0
  for seed in 0..40 {
    var scene = Scene.crowd(u32(seed), truth)
    scene.temperatures.fill(F32(forecast))
    blended = scene.blend()
    total += F64(blended.temperatures[5])
    stations += scene.stations.size
    rejected += blended.rejected().size
  }

  // Each is the mean of 20 readings, so the mean of them all is off by about 0.02.
  expect (total / 40.0).is_near(truth, 0.07)
  expect rejected * 1000 <= stations
}

test "a slight change in the forecast doesn't change which of a crowd are heard" (seed: u32) {
  scene = Scene.crowd(seed, 4.0)
  warmer = Scene { ..scene, temperatures: scene.temperatures.map(x => x + 0.01) }
  expect warmer.blend().temperatures[5].is_near(scene.blend().temperatures[5], 0.001)
}

// The proof that a rejected station has no influence leaves out copies like these.
test "the sign of a zero changes nothing" (seed: u32) {
  strip = Scene.random_strip(seed).with_copies(seed)
  for scene in [strip, strip.with_trust(seed).with_limits(seed), strip.with_trials(seed)] {
    expect_signs_change_nothing(scene, seed)
  }
}

fn expect_signs_change_nothing(plain: Scene, seed: u32) {
  var signed = copy plain, rng = random.new(seed)
  for edit station in signed.stations {
    if rng.chance(0.5) { station.y = -0.0 }
    if rng.chance(0.5) { station.height = -0.0 }
    if rng.chance(0.5) and station.x == 0.0 { station.x = -0.0 }
    if rng.chance(0.5) and station.temperature == 0.0 { station.temperature = -0.0 }
  }

  expect signed.blend().has_same_grids(plain.blend())
    and signed.blend().statuses() == plain.blend().statuses()
  expect_blacklisting_changes_nothing(signed, seed)
}

// It leaves these out too.
test "blacklisting changes nothing at absurd scales" (seed: u32) {
  var scene = Scene.random_strip(seed).with_copies(seed)
  match seed % 3 {
    0 => scene.settings.reach = F32.max_value()
    1 => scene.settings.height_scale = F32.from_bits(1)
    else => scene.settings.land_scale = F32.from_bits(1)
  }

  expect_blacklisting_changes_nothing(scene, seed)
  expect_blacklisting_changes_nothing(scene.with_trust(seed).with_limits(seed), seed)
  expect_blacklisting_changes_nothing(scene.with_trials(seed), seed)
}

// The proved limits on a correction and an uncertainty don't rule out a NaN.
fn expect_only_missing_cells_are_nan(scene: Scene, blended: Blended) {
  expect blended.temperatures.map(x => x.is_finite()) == scene.temperatures.map(x => x.is_finite())
  for cell, uncertainty in blended.uncertainties {
    expect uncertainty.is_nan()
      == (scene.temperatures[cell].is_nan() or scene.heights[cell].is_nan())
  }

  expect blended.reports.all(
    report => not report.status.is_accepted or report.departure.is_finite()
  )
}

test "any values at all get one report each, and leave the grid finite" (
  seed: u32,
  odd: List<Station>,
) {
  scene = Scene.random(seed)
  blended = Scene { ..scene, stations: scene.stations + odd }.blend()
  expect blended.reports.size == scene.stations.size + odd.size
  expect_only_missing_cells_are_nan(scene, blended)
}

test "extreme settings leave the grid finite" {
  var scene = Scene.random(each(u32(1), u32(2), u32(3)))
  extreme = each(F32.from_bits(1), F32.max_value())
  match each(0..6) {
    0 => scene.settings.reach = extreme
    1 => scene.settings.height_scale = extreme
    2 => scene.settings.land_scale = extreme
    3 => scene.settings.forecast_error = extreme
    4 => scene.settings.rejection_threshold = extreme
    else => scene.settings.max_stations = Int.max_value()
  }

  expect_only_missing_cells_are_nan(scene, scene.blend())
  expect_only_missing_cells_are_nan(scene, scene.with_trust(1).with_limits(1).blend())
  expect_only_missing_cells_are_nan(scene, scene.with_trials(1).blend())
}

test "a crowd of stations with extreme errors leaves the grid finite" (seed: u32) {
  var rng = random.new(seed), scene = Scene.strip([])
  scene.settings.max_stations = 30
  scene.settings.forecast_error = [F32.from_bits(1), 2.0, F32.max_value()][rng.below(3)]
  spread = 10.0.powi(rng.below(8) - 5)
  for _ in 0..30 {
    error = [F32.from_bits(1), F32.from_bits(1), 0.5, F32.max_value()][rng.below(4)]
    (x, temperature) = (5000.0 + spread * rng.float(), F32(rng.normal()))
    scene.stations.push(Station { x, y: 0.0, height: 0.0, temperature, error })
  }

  expect_only_missing_cells_are_nan(scene, scene.blend())
  expect_only_missing_cells_are_nan(scene, scene.with_trust(seed).with_limits(seed).blend())
}

test "stations that reject each other in a circle have no influence either" {
  scene = each(Scene.random(4000), Scene.random(4000).mirrored())
  whole = scene.blend()
  expect not whole.statuses().has(:unsettled)
  for at in whole.rejected() { scene.expect_no_change_without([at], whole) }
  expect whole.has_same_grids(Scene { ..scene, stations: accepted_stations(scene, whole) }.blend())
}

test "kelvin gives the same answers as Celsius" {
  seed = each(u32(1), u32(2), u32(3))
  celsius = each(Scene.random(seed), Scene.crowd(seed, 4.0))
  kelvin = Scene {
    ..celsius,
    temperatures: celsius.temperatures.map(x => x + 273.15),
    stations: celsius.stations.map(station => Station {
      ..station,
      temperature: station.temperature + 273.15,
    }),
    settings: Settings { ..celsius.settings, unit: :kelvin },
  }

  (a, b) = (celsius.blend(), kelvin.blend())
  expect a.reports.map(report => report.status) == b.reports.map(report => report.status)
  for cell, temperature in a.temperatures {
    expect temperature.is_nan() or b.temperatures[cell].is_near(temperature + 273.15, 0.001)
  }
}

// The number is from the library as it was before it had either, apart from the answers that rule
// 14 excepts. If you change how these scenes are drawn, work it out again before you change the
// code.
test "with no trusted station and no limits, every answer is as it was, bit for bit" {
  var digest = u64(0)
  for seed in 0..u32(60) {
    for scene in [Scene.random(seed), Scene.town_with_hollows(seed).with_copies(seed)] {
      add_answers(scene, edit digest)
    }
  }

  expect digest == 2644319933466552322
}

// The same for the library as it was before it had trials, and rule 16.
test "with no station on trial, every answer is as it was, bit for bit" {
  var digest = u64(0)
  for seed in 0..u32(30) {
    for scene in scenes_with_trust(seed) { add_answers(scene, edit digest) }
  }

  expect digest == 3565458161346871192
}

fn add_answers(scene: Scene, edit digest: u64) {
  blended = scene.blend()
  var words = (blended.temperatures + blended.uncertainties).map(x => bits_of(F64(x)))
  for report in blended.reports { words.extend(words_of(report)) }
  for word in words { digest = (digest ^ word ^ (digest >> 32)) *% 0x100_0000_01b3 }
}

fn words_of(report: Report) -> List<u64> {
  [u64(Int(report.status)), u64(report.neighbors), bits_of(report.departure), bits_of(report.score)]
}

// A NaN's bits may differ from one processor to another.
fn bits_of(x: F64) -> u64 {
  if x.is_nan() { u64.max_value() } else { x.bits() }
}
