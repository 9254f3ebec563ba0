// Values and settings that are allowed, but that no real job would pass.

import random
import ../core/station { Station }
import ./scenes { Blended, Scene, expect_blacklisting_changes_nothing }

// The proof that a rejected station has no influence leaves out scales like these.
test "blacklisting changes nothing at absurd scales" (seed: u32) {
  var scene = Scene.random_strip(seed).with_copies(seed)
  match seed % 3 {
    0 => scene.settings.reach = F32.max_value()
    1 => scene.settings.height_scale = F32.from_bits(1)
    else => scene.settings.land_scale = F32.from_bits(1)
  }

  expect_blacklisting_changes_nothing(scene, seed)
  expect_blacklisting_changes_nothing(scene.with_trust(seed).with_limits(seed), seed)
  expect_blacklisting_changes_nothing(scene.with_trials(seed), seed)
}

// The proved bounds on a correction and an uncertainty don't rule out a NaN.
fn expect_only_missing_cells_are_nan(scene: Scene, blended: Blended) {
  expect blended.temperatures.map(x => x.is_finite()) == scene.temperatures.map(x => x.is_finite())
  for cell, uncertainty in blended.uncertainties {
    expect uncertainty.is_nan()
      == (scene.temperatures[cell].is_nan() or scene.heights[cell].is_nan())
  }

  expect blended.reports.all(
    report => not report.status.is_accepted or report.departure.is_finite()
  )
}

test "any values at all get one report each, and leave the grid finite" (
  seed: u32,
  odd: List<Station>,
) {
  scene = Scene.random(seed)
  blended = Scene { ..scene, stations: scene.stations + odd }.blend()
  expect blended.reports.size == scene.stations.size + odd.size
  expect_only_missing_cells_are_nan(scene, blended)
}

test "extreme settings leave the grid finite" {
  var scene = Scene.random(each(u32(1), u32(2), u32(3)))
  extreme = each(F32.from_bits(1), F32.max_value())
  match each(0..6) {
    0 => scene.settings.reach = extreme
    1 => scene.settings.height_scale = extreme
    2 => scene.settings.land_scale = extreme
    3 => scene.settings.forecast_error = extreme
    4 => scene.settings.rejection_threshold = extreme
    else => scene.settings.max_stations = Int.max_value()
  }

  expect_only_missing_cells_are_nan(scene, scene.blend())
  expect_only_missing_cells_are_nan(scene, scene.with_trust(1).with_limits(1).blend())
  expect_only_missing_cells_are_nan(scene, scene.with_trials(1).blend())
}

test "a crowd of stations with extreme errors leaves the grid finite" (seed: u32) {
  var rng = random.new(seed), scene = Scene.strip([])
  scene.settings.max_stations = 30
  scene.settings.forecast_error = [F32.from_bits(1), 2.0, F32.max_value()][rng.below(3)]
  spread = 10.0.powi(rng.below(8) - 5)
  for _ in 0..30 {
    error = [F32.from_bits(1), F32.from_bits(1), 0.5, F32.max_value()][rng.below(4)]
    (x, temperature) = (5000.0 + spread * rng.float(), F32(rng.normal()))
    scene.stations.push(Station { x, y: 0.0, height: 0.0, temperature, error })
  }

  expect_only_missing_cells_are_nan(scene, scene.blend())
  expect_only_missing_cells_are_nan(scene, scene.with_trust(seed).with_limits(seed).blend())
}
