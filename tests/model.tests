// A slow, plain version of the method. It shares no code with the library: it searches every
// station, and finds the weights themselves by Gaussian elimination.

import ../core/settings { Settings }
import ../core/station { Station, Status }
import ./scenes { Blended, Scene }

data Point { x: F64, y: F64, height: F64, land: F64, departure: F64 = 0.0, error: F64 = 0.0 }

fn is_missing(scene: Scene, cell: Int) -> Bool {
  [scene.temperatures[cell], scene.heights[cell], scene.land_fractions[cell]].any(x => x.is_nan())
}

fn point_of(scene: Scene, station: Station) -> Point {
  var total = 0.0, expected = 0.0, land = 0.0
  for cell, temperature in scene.temperatures {
    (x, y) = scene.center(cell)
    weight = max(1.0 - ((x - station.x) / scene.layout.step_x).abs(), 0.0)
      * max(1.0 - ((y - station.y) / scene.layout.step_y).abs(), 0.0)
    if is_missing(scene, cell) { continue }
    climb = F64(station.height) - F64(scene.heights[cell])
    total += weight
    expected += weight * (F64(temperature) - F64(scene.settings.lapse_rate) * climb)
    land += weight * F64(scene.land_fractions[cell])
  }

  Point {
    x: station.x,
    y: station.y,
    height: F64(station.height),
    land: land / total,
    departure: F64(station.temperature) - expected / total,
    error: F64(station.error),
  }
}

fn covariance(a: Point, b: Point, settings: Settings) -> F64 {
  r = min((a.x - b.x).hypot(a.y - b.y) / F64(settings.reach), 1.0)
  q = ((a.height - b.height) / F64(settings.height_scale)).powi(2)
    + ((a.land - b.land) / F64(settings.land_scale)).powi(2)
  F64(settings.forecast_error).powi(2) * (1.0 - r).powi(4) * (1.0 + 4.0 * r)
    * (1.0 + q / 8.0).pow(-4.0)
}

fn most_telling(points: [Point], target: Point, settings: Settings) -> List<Point> {
  ranked = points.filter(point => covariance(point, target, settings) > 0.0).sorted_by(point => {
    own_variance = covariance(point, point, settings) + point.error.powi(2)
    (-covariance(point, target, settings).powi(2) / own_variance, point.departure)
  })

  copy ranked.first_items(settings.max_stations)
}

fn covariances(points: [Point], settings: Settings) -> List<List<F64>> {
  var rows = points.map(a => points.map(b => covariance(a, b, settings)))
  for at, point in points { rows[at][at] += point.error.powi(2) }
  rows
}

fn solve(take matrix: List<List<F64>>, right: [F64]) -> List<F64> {
  for at, value in right { matrix[at].push(value) }
  for pivot in 0..right.size {
    for row in 0..right.size {
      if row == pivot { continue }
      factor = matrix[row][pivot] / matrix[pivot][pivot]
      for column in 0..=right.size { matrix[row][column] -= factor * matrix[pivot][column] }
    }
  }

  List.filled_by(right.size, at => matrix[at][right.size] / matrix[at][at])
}

fn dot(a: [F64], b: [F64]) -> F64 {
  var sum = 0.0
  for at, x in a { sum += x * b[at] }
  sum
}

// Returns a cell's change and its uncertainty.
fn interpolate(points: [Point], target: Point, settings: Settings) -> (F64, F64) {
  near = most_telling(points, target, settings)
  right = near.map(point => covariance(point, target, settings))
  weights = solve(covariances(near, settings), right)
  departures = near.map(point => point.departure)
  low = min(departures.min() else 0.0, 0.0)
  high = max(departures.max() else 0.0, 0.0)
  variance = covariance(target, target, settings) - dot(weights, right)
  (dot(weights, departures).clamp(low, high), variance.sqrt())
}

// Returns a station's status and its score, as the others see it.
fn judge(others: [Point], own: Point, settings: Settings) -> (Status, F64?) {
  variance = covariance(own, own, settings)
  least = variance * F64(settings.neighbor_correlation)
  near =
    most_telling(others.filter(other => covariance(other, own, settings) >= least), own, settings)
  if near.size < 2 { return (:isolated, none) }

  // The last row and column make the weights add up to one.
  var matrix = covariances(near, settings)
  for edit row in matrix { row.push(1.0) }
  matrix.push(List.filled(near.size, 1.0) + [0.0])
  right = near.map(other => covariance(other, own, settings)) + [1.0]
  weights = solve(matrix, right)
  miss = own.departure - dot(near.map(other => other.departure), weights)
  score = miss / (variance + own.error.powi(2) - dot(weights, right)).sqrt()
  threshold = F64(settings.rejection_threshold)
  if score.abs() <= threshold { return (:consistent, score) }

  objectors = near.count(other => {
    gap = own.departure - other.departure
    spread =
      2.0 * (variance - covariance(own, other, settings)) + own.error.powi(2) + other.error.powi(2)
    gap * miss > 0.0 and gap.abs() > threshold / 2.0 * spread.sqrt()
  })

  (if objectors >= 2 { :contradicted } else { :disputed }, score)
}

fn accepted_points(scene: Scene, blended: Blended, except: Int? = none) -> List<Point> {
  var points = List<Point>()
  for at, report in blended.reports {
    if report.status.is_accepted and at != except {
      points.push(point_of(scene, scene.stations[at]))
    }
  }

  points
}

test "the grid is the plain version's" (seed: u32) {
  scene = Scene.random(seed)
  blended = scene.blend()
  points = accepted_points(scene, blended)
  for cell, before in scene.temperatures {
    if is_missing(scene, cell) {
      expect blended.temperatures[cell].bits() == before.bits()
        and blended.uncertainties[cell].is_nan()
      continue
    }

    (x, y) = scene.center(cell)
    target = Point { x, y, height: F64(scene.heights[cell]), land: F64(scene.land_fractions[cell]) }
    (change, uncertainty) = interpolate(points, target, scene.settings)
    expect F64(blended.temperatures[cell]).is_near(F64(before) + change, 1e-5)
    expect F64(blended.uncertainties[cell]).is_near(uncertainty, 1e-5)
  }
}

test "each accepted station's report is what the other accepted stations make of it" (seed: u32) {
  scene = Scene.random(seed)
  blended = scene.blend()
  for at, report in blended.reports {
    if not report.status.is_accepted { continue }
    own = point_of(scene, scene.stations[at])
    (status, score) = judge(accepted_points(scene, blended, except: at), own, scene.settings)

    // One that they contradict is kept in doubt.
    expect report.status == if status is :contradicted { :disputed } else { status }
    expect report.departure.is_near(own.departure, 1e-9)
    expect if score is some(value) {
      report.score.is_near(value, 1e-6)
    } else {
      report.score.is_nan()
    }
  }
}

fn expect_rejected_are_contradicted(scene: Scene) {
  blended = scene.blend()
  points = accepted_points(scene, blended)
  for at, report in blended.reports {
    if report.status is :contradicted | :unsettled {
      expect judge(points, point_of(scene, scene.stations[at]), scene.settings).0 == :contradicted
    }
  }
}

test "a station that its neighbors reject is contradicted by those that are accepted" (seed: u32) {
  expect_rejected_are_contradicted(Scene.random(seed))
  expect_rejected_are_contradicted(Scene.random_strip(seed))
}

test "that holds where stations contradict each other in a circle" {
  expect_rejected_are_contradicted(Scene.random(4000))
}
