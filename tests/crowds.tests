// Crowds at one position, of which only a sample is heard. test/crowds.sh times larger ones.

import ./scenes { Scene }

// Favoring the readings nearest to zero, or to the forecast, would pass the mirror test in
// symmetry.tests.
test "crowds of sound stations give the truth on average, and are hardly ever rejected" {
  (truth, forecast) = each((-15.0, -11.0), (-2.0, -6.0), (1.0, 1.0), (20.0, 20.5))
  var total = 0.0, stations = 0, rejected = 0
  for seed in 0..40 {
    var scene = Scene.crowd(u32(seed), truth)
    scene.temperatures.fill(F32(forecast))
    blended = scene.blend()
    total += F64(blended.temperatures[5])
    stations += scene.stations.size
    rejected += blended.rejected().size
  }

  // Each is the mean of 20 readings, so the mean of them all is off by about 0.02.
  expect (total / 40.0).is_near(truth, 0.07)
  expect rejected * 1000 <= stations
}

test "a slight change in the forecast doesn't change which of a crowd are heard" (seed: u32) {
  scene = Scene.crowd(seed, 4.0)
  warmer = Scene { ..scene, temperatures: scene.temperatures.map(x => x + 0.01) }
  expect warmer.blend().temperatures[5].is_near(scene.blend().temperatures[5], 0.001)
}
