// Random landscapes with stations, some of which are wrong in each way that a real one can be.

import random
import ../gridblend
import ../core/grid { Layout }
import ../core/report { Report }
import ../core/settings { Settings }
import ../core/station { Station, Status }

pub data Scene {
  layout: Layout,
  temperatures: List<F32>,
  heights: List<F32>,
  land_fractions: List<F32>,
  stations: List<Station>,
  settings: Settings,
}

pub data Blended { temperatures: List<F32>, uncertainties: List<F32>, reports: List<Report> }

pub fn Scene.blend(self) -> Blended {
  var temperatures = copy @temperatures, uncertainties = List.filled(@temperatures.size, F32(-1))
  reports = gridblend.blend(
    @layout,
    @heights,
    @land_fractions,
    @stations,
    @settings,
    edit temperatures,
    edit uncertainties,
  )
  Blended { temperatures, uncertainties, reports }
}

pub fn Blended.has_same_grids(self, other: Blended) -> Bool {
  @temperatures.map(x => x.bits()) == other.temperatures.map(x => x.bits())
    and @uncertainties.map(x => x.bits()) == other.uncertainties.map(x => x.bits())
}

pub fn Blended.statuses(self) -> List<Status> { @reports.map(report => report.status) }

// Returns the indexes of the rejected stations.
pub fn Blended.rejected(self) -> List<Int> {
  List.filled_by(@reports.size, at => at).filter(at => not @reports[at].status.is_accepted)
}

// Expects the grids and the accepted stations' statuses of `whole`, when these stations are left
// out.
pub fn Scene.expect_no_change_without(self, left_out: [Int], whole: Blended) {
  kept = List.filled_by(@stations.size, at => at).filter(at => not left_out.has(at))
  without = Scene { ..self, stations: kept.map(at => @stations[at]) }.blend()
  expect whole.has_same_grids(without)
  for now, before in kept {
    (was, became) = (whole.reports[before].status, without.reports[now].status)
    expect if was.is_accepted { became == was } else { not became.is_accepted }
  }
}

// The same, for every choice of the rejected stations.
pub fn Scene.expect_rejected_have_no_influence(self) {
  whole = @blend()
  var choices: List<List<Int>> = [[]]
  for at in whole.rejected() { choices += choices.map(choice => choice + [at]) }
  for left_out in choices[1..] { @expect_no_change_without(left_out, whole) }
}

// Leaves out the rejected stations a few at a time, as the job does when it blacklists them.
pub fn expect_blacklisting_changes_nothing(scene: Scene, seed: u32) {
  whole = scene.blend()
  var rng = random.new(seed), rejected = whole.rejected()
  rng.shuffle(edit rejected)
  var count = 0
  while count < rejected.size {
    count += 1 + rng.below(count + 2)
    scene.expect_no_change_without(rejected.first_items(count), whole)
  }
}

pub fn words_of(report: Report) -> List<u64> {
  [u64(Int(report.status)), u64(report.neighbors), bits_of(report.departure), bits_of(report.score)]
}

// A NaN's bits may differ from one processor to another.
pub fn bits_of(x: F64) -> u64 {
  if x.is_nan() { u64.max_value() } else { x.bits() }
}

pub fn Scene.center(self, cell: Int) -> (F64, F64) {
  x = @layout.first_x + F64(cell % @layout.columns) * @layout.step_x
  y = @layout.first_y + F64(cell / @layout.columns) * @layout.step_y
  (x, y)
}

// A flat row of cells, 1 km apart, with a forecast of zero. Each station is a kilometer and a
// reading.
pub fn Scene.strip(readings: [(Int, Int)], cells: Size = 21) -> Scene {
  Scene {
    layout: Layout {
      columns: cells,
      rows: 1,
      first_x: 0.0,
      first_y: 0.0,
      step_x: 1000.0,
      step_y: 1000.0,
    },
    temperatures: List.filled(cells, F32(0)),
    heights: List.filled(cells, F32(0)),
    land_fractions: List.filled(cells, F32(1)),
    stations: ordinary(readings),
    settings: Settings {},
  }
}

// A strip of 41 cells with these stations, in this order, as in `trusted(…) + ordinary(…)`.
pub fn Scene.row(take stations: List<Station>) -> Scene {
  Scene { ..Scene.strip([], cells: 41), stations }
}

// Stations along a strip that have neither flag. Each is a kilometer and a reading.
pub fn ordinary(readings: [(Int, Int)]) -> List<Station> {
  readings.map(((km, reading)) => {
    Station { x: F64(km) * 1000.0, y: 0.0, height: 0.0, temperature: F32(reading), error: 0.5 }
  })
}

pub fn trusted(readings: [(Int, Int)]) -> List<Station> {
  ordinary(readings).map(station => Station { ..station, trusted: true })
}

pub fn on_trial(readings: [(Int, Int)]) -> List<Station> {
  ordinary(readings).map(station => Station { ..station, on_trial: true })
}

// A few stations in two or three camps, so that many of them tie and contradict each other.
pub fn Scene.random_strip(seed: u32) -> Scene {
  var rng = random.new(seed), readings = List<(Int, Int)>()
  camps = List.filled_by(2 + rng.below(2), _ => rng.below(25) - 12)
  scatter = 1 + rng.below(3)
  for _ in 0..3 + rng.below(7) {
    readings.push((rng.below(21), camps[rng.below(camps.size)] + rng.below(scatter)))
  }

  Scene.strip(readings)
}

// Adds copies of some readings, as from other feeds, most of which state another error.
pub fn Scene.with_copies(self, seed: u32) -> Scene {
  var rng = random.new(seed), stations = copy @stations
  for station in @stations {
    while rng.chance(0.4) {
      stations.push(Station { ..station, error: station.error * F32(2.0.powi(rng.below(6) - 1)) })
    }
  }

  rng.shuffle(edit stations)
  Scene { ..self, stations }
}

// Trusts a few stations or many, whether they're sound or not.
pub fn Scene.with_trust(self, seed: u32) -> Scene {
  var rng = random.new(seed ^ 0x5eed), scene = copy self
  share = [0.1, 0.3, 0.7][rng.below(3)]
  for edit station in scene.stations { station.trusted = rng.chance(share) }
  scene
}

// Puts a few stations on trial or many, whether they're trusted or not.
pub fn Scene.with_trials(self, seed: u32) -> Scene {
  var rng = random.new(seed ^ 0x7e57), scene = copy self
  share = [0.1, 0.3, 0.7][rng.below(3)]
  for edit station in scene.stations { station.on_trial = rng.chance(share) }
  scene
}

// Turns every departure around.
pub fn Scene.mirrored(self) -> Scene {
  Scene {
    ..self,
    temperatures: @temperatures.map(x => -x),
    stations: @stations.map(station => Station { ..station, temperature: -station.temperature }),
    settings: Settings { ..@settings, lapse_rate: -@settings.lapse_rate },
  }
}

// Puts the stations at heights around the one from which they can't object to cold. Their
// departures stay as they were.
pub fn Scene.with_hills(self, seed: u32) -> Scene {
  var rng = random.new(seed ^ 0x4111), scene = copy self
  scene.settings.lapse_rate = 0.0
  levels: List<F32> = [0.0, 0.0, 0.74, 0.75, 0.75, 1.0]
  for edit station in scene.stations {
    station.height = levels[rng.below(levels.size)] * scene.settings.height_scale
  }

  scene
}

// Sets limits that some of the stations are likely to be beyond.
pub fn Scene.with_limits(self, seed: u32) -> Scene {
  var rng = random.new(seed ^ 0x11417), scene = copy self
  if rng.chance(0.8) { scene.settings.warm_limit = F32(0.1 + 8.0 * rng.float()) }
  if rng.chance(0.8) { scene.settings.cold_limit = F32(0.1 + 8.0 * rng.float()) }
  scene
}

// 275 stations on a plain that's 100 km wide, with pools of cold air that the forecast has missed.
pub fn Scene.winter_night(seed: u32) -> Scene {
  var rng = random.new(seed)
  pools = List.filled_by(4, _ => (1e5 * rng.float(), 1e5 * rng.float(), 4e3 + 1e4 * rng.float()))
  stations = List.filled_by(275, _ => {
    (x, y) = (1e5 * rng.float(), 1e5 * rng.float())
    is_cold = pools.any(((east, north, radius)) => (x - east).hypot(y - north) < radius)
    fault = if rng.chance(0.05) { 12.0 * rng.normal() } else { 0.0 }
    temperature = (if is_cold { -8.0 } else { 0.0 }) + 0.5 * rng.normal() + fault
    Station { x, y, height: 0.0, temperature: F32(temperature), error: 0.5 }
  })

  Scene {
    layout: Layout { columns: 6, rows: 6, first_x: 0.0, first_y: 0.0, step_x: 2e4, step_y: 2e4 },
    temperatures: List.filled(36, F32(0)),
    heights: List.filled(36, F32(0)),
    land_fractions: List.filled(36, F32(1)),
    stations,
    settings: Settings {},
  }
}

// Stations that agree with the forecast, and a few small clusters that don't.
pub fn Scene.town_with_hollows(seed: u32) -> Scene {
  var rng = random.new(seed), scene = Scene.strip([])
  scene.layout.step_y = 40_000.0
  scene.settings.max_stations = 3 + rng.below(8)
  for cluster in 0..3 + rng.below(4) {
    (x, y) = (4e3 + 12e3 * rng.float(), 8e3 * rng.normal())
    (count, spread, cold) = if cluster == 0 {
      (8, 4e3, 0.0)
    } else {
      (2 + rng.below(3), 1.5e3, 14.0 * rng.float())
    }

    for _ in 0..count {
      scene.stations.push(Station {
        x: x + spread * rng.normal(),
        y: y / 2.0 + spread * rng.normal(),
        height: 0.0,
        temperature: F32(0.9 * rng.normal() - cold),
        error: F32(0.2 + 0.6 * rng.float()),
      })
    }
  }

  scene
}

// A town with one wrong reading beside it, which is the first station. Others agree with that
// reading, but are further from it than the whole town, or state a huge error. The town makes the
// best group, since it's the larger camp, or fills a system and is the closer.
pub fn Scene.town_with_wrong_reading(seed: u32) -> Scene {
  var rng = random.new(seed), scene = Scene.strip([], cells: 41)
  scene.layout.step_y = 60_000.0
  wrong = (if rng.chance(0.5) { 1.0 } else { -1.0 }) * (15.0 + 15.0 * rng.float())
  scene.add(6e3 + 2e3 * rng.float(), 0.0, wrong, 0.1 + 0.7 * rng.float())

  town = 4 + rng.below(24)
  for _ in 0..town {
    (x, y) = (3e3 + 2e3 * rng.float(), 2e3 * rng.float() - 1e3)
    scene.add(x, y, 0.4 * rng.float(), 0.2 + 0.3 * rng.float())
  }

  for _ in 0..1 + rng.below(if town > scene.settings.max_stations { 40 } else { town - 2 }) {
    (km, error) = if rng.chance(0.8) {
      (12.0 + 9.0 * rng.float(), 0.5)
    } else {
      (21.0 * rng.float(), 100.0)
    }

    angle = rng.float() - 0.5
    (x, y) = (scene.stations[0].x + 1e3 * km * angle.cos(), 1e3 * km * angle.sin())
    scene.add(x, y, wrong + rng.float(), error)
  }

  scene
}

fn Scene.add(edit self, x: F64, y: F64, temperature: F64, error: F64) {
  @stations.push(Station { x, y, height: 0.0, temperature: F32(temperature), error: F32(error) })
}

// A crowd at one position, as a feed that rounds its positions gives. They're all sound, and their
// readings are scattered around the truth by their stated error.
pub fn Scene.crowd(seed: u32, truth: F64) -> Scene {
  var rng = random.new(seed), scene = Scene.strip(List.filled(30 + rng.below(60), (5, 0)))
  for edit station in scene.stations { station.temperature = F32(truth + 0.5 * rng.normal()) }
  scene
}

pub fn Scene.random(seed: u32) -> Scene {
  var rng = random.new(seed)
  layout = Layout {
    columns: 1 + rng.below(19),
    rows: 1 + rng.below(6),
    first_x: -20_000.0,
    first_y: 7_000_000.0,
    step_x: if rng.chance(0.8) { 4000.0 } else { -2500.0 },
    step_y: if rng.chance(0.5) { 5000.0 } else { -3000.0 },
  }

  settings = Settings {
    reach: F32(8000 + 4000 * rng.below(14)),
    height_scale: F32(100 + rng.below(400)),
    land_scale: F32(0.3 + rng.float()),
    forecast_error: F32(1.0 + 2.0 * rng.float()),
    lapse_rate: F32(0.01 * rng.float()),
    max_stations: 2 + rng.below(14),
    neighbor_correlation: F32(0.6 * rng.float()),
    rejection_threshold: F32(2.0 + 3.0 * rng.float()),
  }

  var scene = Scene {
    layout,
    temperatures: [],
    heights: [],
    land_fractions: [],
    stations: [],
    settings,
  }

  relief = 800.0 * rng.float()
  for _ in 0..layout.columns * layout.rows {
    scene.temperatures.push(if rng.chance(0.04) { F32.nan() } else { F32(rng.normal()) })
    scene.heights.push(if rng.chance(0.02) { F32.nan() } else { F32(relief * rng.float()) })
    scene.land_fractions.push(if rng.chance(0.8) { 1.0 } else { F32(rng.float()) })
  }

  bias = 4.0 * rng.normal()
  for _ in 0..rng.below(50) {
    station = random_station(scene, relief, bias, edit rng)
    scene.stations.push(station)
  }

  scene
}

// A landscape in which many of the 44 stations disagree, so that it matters which are accepted
// first. Three are contradicted, and eight that are accepted are `disputed`, two of them by 20
// standard deviations. Its mirror image has four and five, since hilltops can object to warmth.
pub fn Scene.much_disputed() -> Scene { Scene.random(4000) }

fn random_station(scene: Scene, relief: F64, bias: F64, edit rng: random.Rng) -> Station {
  (x, y) = scene.center(rng.below(scene.temperatures.size))
  good = Station {
    x: x + 2000.0 * rng.normal(),
    y: y + 2000.0 * rng.normal(),
    height: F32(relief * rng.float()),
    temperature: F32(bias + rng.normal()),
    error: F32(0.2 + rng.float()),
  }

  earlier = rng.choice(scene.stations) else good
  match rng.below(30) {
    0..=5 => Station { ..good, temperature: good.temperature + F32(12.0 * rng.normal()) }
    6 => Station { ..good, temperature: F32.nan() }
    7 => Station { ..good, x, y }
    8 => Station { ..earlier, error: good.error }
    9 => Station { ..earlier, temperature: good.temperature }
    10 => Station { ..good, height: -999.0 }
    11 => Station { ..good, error: 0.01 }
    else => good
  }
}

pub fn scenes_with_trust(seed: u32) -> List<Scene> {
  [Scene.random_strip(seed), Scene.random(seed), Scene.town_with_hollows(seed)]
    .map(scene => scene.with_copies(seed).with_trust(seed))
    .flat_map(scene => [scene, scene.with_limits(seed)])
}
