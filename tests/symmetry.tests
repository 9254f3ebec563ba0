// The same weather gives the same answers, however it's written down.

import random
import ../core/settings { Settings }
import ../core/station { Station }
import ./scenes { Scene, expect_blacklisting_changes_nothing }

test "kelvin gives the same answers as Celsius" {
  seed = each(u32(1), u32(2), u32(3))
  celsius = each(Scene.random(seed), Scene.crowd(seed, 4.0))
  kelvin = Scene {
    ..celsius,
    temperatures: celsius.temperatures.map(x => x + 273.15),
    stations: celsius.stations.map(station => Station {
      ..station,
      temperature: station.temperature + 273.15,
    }),
    settings: Settings { ..celsius.settings, unit: :kelvin },
  }

  (a, b) = (celsius.blend(), kelvin.blend())
  expect a.reports.map(report => report.status) == b.reports.map(report => report.status)
  for cell, temperature in a.temperatures {
    expect temperature.is_nan() or b.temperatures[cell].is_near(temperature + 273.15, 0.001)
  }
}

// Warm and cold only differ in the check of a station that another stands far above.
test "turning every temperature around turns the grid around, and changes no status" (seed: u32) {
  var gentle = Scene.random(seed), unchecked = Scene.random(seed)
  for edit station in gentle.stations {
    if station.height > 0.0 {
      station.height *= 0.749 * gentle.settings.height_scale / 800.0
    }
  }

  unchecked.settings.rejection_threshold = F32.infinity()
  for drawn in [gentle, unchecked, Scene.town_with_hollows(seed), Scene.crowd(seed, 4.0)] {
    // A reading is possible from -100 to 70, so only these can be turned around.
    scene = Scene { ..drawn, stations: drawn.stations.filter(s => not s.temperature.abs() > 70.0) }
    (a, b) = (scene.blend(), scene.mirrored().blend())
    expect a.statuses() == b.statuses()
    for cell, temperature in a.temperatures {
      expect temperature.is_nan() or b.temperatures[cell] == -temperature
    }
  }
}

// The proof that a rejected station has no influence leaves out copies like these.
test "the sign of a zero changes nothing" (seed: u32) {
  strip = Scene.random_strip(seed).with_copies(seed)
  for scene in [strip, strip.with_trust(seed).with_limits(seed), strip.with_trials(seed)] {
    expect_signs_change_nothing(scene, seed)
  }
}

fn expect_signs_change_nothing(plain: Scene, seed: u32) {
  var signed = copy plain, rng = random.new(seed)
  for edit station in signed.stations {
    if rng.chance(0.5) { station.y = -0.0 }
    if rng.chance(0.5) { station.height = -0.0 }
    if rng.chance(0.5) and station.x == 0.0 { station.x = -0.0 }
    if rng.chance(0.5) and station.temperature == 0.0 { station.temperature = -0.0 }
  }

  expect signed.blend().has_same_grids(plain.blend())
    and signed.blend().statuses() == plain.blend().statuses()
  expect_blacklisting_changes_nothing(signed, seed)
}
