// Random landscapes with stations, some of which are wrong in each way that a real one can be.

import random
import ../gridblend
import ../core/grid { Layout }
import ../core/report { Report }
import ../core/settings { Settings }
import ../core/station { Station }

pub data Scene {
  layout: Layout,
  temperatures: List<F32>,
  heights: List<F32>,
  land_fractions: List<F32>,
  stations: List<Station>,
  settings: Settings,
}

pub data Blended { temperatures: List<F32>, uncertainties: List<F32>, reports: List<Report> }

pub fn Scene.blend(self) -> Blended {
  var temperatures = copy @temperatures, uncertainties = List.filled(@temperatures.size, F32(-1))
  reports = gridblend.blend(
    @layout,
    @heights,
    @land_fractions,
    @stations,
    @settings,
    edit temperatures,
    edit uncertainties,
  )
  Blended { temperatures, uncertainties, reports }
}

pub fn Scene.center(self, cell: Int) -> (F64, F64) {
  x = @layout.first_x + F64(cell % @layout.columns) * @layout.step_x
  y = @layout.first_y + F64(cell / @layout.columns) * @layout.step_y
  (x, y)
}

pub fn Scene.random(seed: u32) -> Scene {
  var rng = random.new(seed)
  layout = Layout {
    columns: 1 + rng.below(19),
    rows: 1 + rng.below(6),
    first_x: -20_000.0,
    first_y: 7_000_000.0,
    step_x: if rng.chance(0.8) { 4000.0 } else { -2500.0 },
    step_y: if rng.chance(0.5) { 5000.0 } else { -3000.0 },
  }

  settings = Settings {
    reach: F32(8000 + 4000 * rng.below(14)),
    height_scale: F32(100 + rng.below(400)),
    land_scale: F32(0.3 + rng.float()),
    forecast_error: F32(1.0 + 2.0 * rng.float()),
    lapse_rate: F32(0.01 * rng.float()),
    max_stations: 2 + rng.below(14),
    neighbor_correlation: F32(0.6 * rng.float()),
    rejection_threshold: F32(2.0 + 3.0 * rng.float()),
  }

  var scene = Scene {
    layout,
    temperatures: [],
    heights: [],
    land_fractions: [],
    stations: [],
    settings,
  }

  relief = 800.0 * rng.float()
  for _ in 0..layout.columns * layout.rows {
    scene.temperatures.push(if rng.chance(0.04) { F32.nan() } else { F32(rng.normal()) })
    scene.heights.push(if rng.chance(0.02) { F32.nan() } else { F32(relief * rng.float()) })
    scene.land_fractions.push(if rng.chance(0.8) { 1.0 } else { F32(rng.float()) })
  }

  bias = 4.0 * rng.normal()
  for _ in 0..rng.below(50) {
    station = random_station(scene, relief, bias, edit rng)
    scene.stations.push(station)
  }

  scene
}

fn random_station(scene: Scene, relief: F64, bias: F64, edit rng: random.Rng) -> Station {
  (x, y) = scene.center(rng.below(scene.temperatures.size))
  good = Station {
    x: x + 2000.0 * rng.normal(),
    y: y + 2000.0 * rng.normal(),
    height: F32(relief * rng.float()),
    temperature: F32(bias + rng.normal()),
    error: F32(0.2 + rng.float()),
  }

  earlier = rng.choice(scene.stations) else good
  match rng.below(30) {
    0..=5 => Station { ..good, temperature: good.temperature + F32(12.0 * rng.normal()) }
    6 => Station { ..good, temperature: F32.nan() }
    7 => Station { ..good, x, y }
    8 => Station { ..earlier, error: good.error }
    9 => Station { ..earlier, temperature: good.temperature }
    10 => Station { ..good, height: -999.0 }
    11 => Station { ..good, error: 0.01 }
    else => good
  }
}
