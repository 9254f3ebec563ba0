import ./tests/scenes { Scene }

fn run_of(scene: Scene) -> Run? {
  forecast = Forecast {
    layout: scene.layout,
    temperatures: scene.temperatures,
    heights: scene.heights,
    land_fractions: scene.land_fractions,
  }

  run(scene.stations, forecast, scene.settings)
}

// These also try the claim that every site is finite.
test "the run that the proof is about gives what a caller gets" (seed: u32, odd: List<Station>) {
  var scene = Scene.random(seed)
  scene.stations += odd
  found = run_of(scene) else panic("the call was refused")
  blended = scene.blend()
  expect found.reports.map(report => report.status) == blended.statuses()
  expect blended.has_same_grids(scenes.Blended {
    ..blended,
    temperatures: found.temperatures,
    uncertainties: found.uncertainties,
  })
}

test "a site is finite even if its only cell has almost no weight" {
  var scene = Scene.strip([(0, 3)])
  scene.temperatures[0] = F32.nan()
  scene.heights[1] = 9000.0
  scene.stations[0].x = each(1e-3, 1e-300, 5e-321)
  found = run_of(scene) else panic("the call was refused")
  expect found.reports[0].status == :isolated and found.temperatures[1].is_finite()
}
