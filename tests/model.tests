// A slow, plain version of the method. It shares no code with the library: it searches every
// station, and finds the weights themselves by Gaussian elimination. It also chooses for itself
// which stations to accept, by the steps in METHOD.md.

import random
import ../core/settings { Settings }
import ../core/station { Station, Status }
import ./scenes { Scene }

data Point {
  x: F64,
  y: F64,
  height: F64,
  land: F64,
  departure: F64 = 0.0,
  error: F64 = 0.0,
  lot: Int = 0,
  station: Int = 0,
}

fn is_missing(scene: Scene, cell: Int) -> Bool {
  [scene.temperatures[cell], scene.heights[cell], scene.land_fractions[cell]].any(x => x.is_nan())
}

fn fault_of(scene: Scene, at: Int) -> Status? {
  Station { x, y, height, temperature, error, .. } = scene.stations[at]
  if not (x.is_finite() and y.is_finite()) { return :bad_position }
  if not -500.0 <= height <= 9000.0 { return :bad_height }
  if not -100.0 <= temperature <= 70.0 { return :bad_temperature }
  if not 0.0 < error < F32.infinity() { return :bad_error }

  is_covered = List.filled_by(scene.temperatures.size, cell => scene.center(cell)).any(center => {
    (center.0 - x).abs() <= scene.layout.step_x.abs() / 2.0
      and (center.1 - y).abs() <= scene.layout.step_y.abs() / 2.0
  })

  if not is_covered { return :outside_grid }
  if point_of(scene, at).departure.is_nan() { :no_forecast } else { none }
}

fn point_of(scene: Scene, at: Int) -> Point {
  station = scene.stations[at]
  var total = 0.0, expected = 0.0, land = 0.0
  for cell, temperature in scene.temperatures {
    (x, y) = scene.center(cell)
    weight = max(1.0 - ((x - station.x) / scene.layout.step_x).abs(), 0.0)
      * max(1.0 - ((y - station.y) / scene.layout.step_y).abs(), 0.0)
    if is_missing(scene, cell) { continue }
    climb = F64(station.height) - F64(scene.heights[cell])
    total += weight
    expected += weight * (F64(temperature) - F64(scene.settings.lapse_rate) * climb)
    land += weight * F64(scene.land_fractions[cell])
  }

  var lots = random.new((F64(station.temperature) * 1000.0).round().to_int_clamped().abs())
  Point {
    x: station.x,
    y: station.y,
    height: F64(station.height),
    land: land / total,
    departure: F64(station.temperature) - expected / total,
    error: F64(station.error),
    lot: lots.below(1 << 32),
    station: at,
  }
}

fn covariance(a: Point, b: Point, settings: Settings) -> F64 {
  r = min((a.x - b.x).hypot(a.y - b.y) / F64(settings.reach), 1.0)
  q = ((a.height - b.height) / F64(settings.height_scale)).powi(2)
    + ((a.land - b.land) / F64(settings.land_scale)).powi(2)
  F64(settings.forecast_error).powi(2) * (1.0 - r).powi(4) * (1.0 + 4.0 * r)
    * (1.0 + q / 8.0).pow(-4.0)
}

// How much of the variance at the target a point would remove by itself.
fn strength(point: Point, target: Point, settings: Settings) -> F64 {
  covariance(point, target, settings).powi(2)
    / (covariance(point, point, settings) + point.error.powi(2))
}

// Of two that tie, the earlier in this order goes first.
fn Point.key(self) -> (F64, F64, F64, Int, F64, F64, F64, Int) {
  (@y, @x, @height, @lot, @departure.abs(), @departure, @error, @station)
}

fn ranked(points: [Point], target: Point, settings: Settings) -> List<Point> {
  points
    .filter(point => covariance(point, target, settings) > 0.0)
    .sorted_by(point => (-strength(point, target, settings), point.key()))
}

fn most_telling(points: [Point], target: Point, settings: Settings) -> List<Point> {
  all = ranked(points, target, settings)
  copy all.first_items(settings.max_stations)
}

fn neighbors(points: [Point], own: Point, settings: Settings) -> List<Point> {
  least = covariance(own, own, settings) * F64(settings.neighbor_correlation)
  points.filter(other => other != own and covariance(other, own, settings) >= least)
}

fn covariances(points: [Point], settings: Settings) -> List<List<F64>> {
  var rows = points.map(a => points.map(b => covariance(a, b, settings)))
  for at, point in points { rows[at][at] += point.error.powi(2) }
  rows
}

fn solve(take matrix: List<List<F64>>, right: [F64]) -> List<F64> {
  for at, value in right { matrix[at].push(value) }
  for pivot in 0..right.size {
    for row in 0..right.size {
      if row == pivot { continue }
      factor = matrix[row][pivot] / matrix[pivot][pivot]
      for column in 0..=right.size { matrix[row][column] -= factor * matrix[pivot][column] }
    }
  }

  List.filled_by(right.size, at => matrix[at][right.size] / matrix[at][at])
}

fn dot(a: [F64], b: [F64]) -> F64 {
  var sum = 0.0
  for at, x in a { sum += x * b[at] }
  sum
}

// Returns a cell's change and its uncertainty.
fn interpolate(points: [Point], target: Point, settings: Settings) -> (F64, F64) {
  near = most_telling(points, target, settings)
  right = near.map(point => covariance(point, target, settings))
  weights = solve(covariances(near, settings), right)
  departures = near.map(point => point.departure)
  alone = near.map(point => {
    point.departure * covariance(point, target, settings) / covariances([point], settings)[0][0]
  })

  low = max(min(departures.min() else 0.0, 0.0), alone.filter(change => change < 0.0).sum())
  high = min(max(departures.max() else 0.0, 0.0), alone.filter(change => change > 0.0).sum())
  variance = covariance(target, target, settings) - dot(weights, right)
  (dot(weights, departures).clamp(low, high), variance.sqrt())
}

data Opinion { status: Status, score: F64?, miss: F64, count: Int }

// Returns what the others make of a station.
fn judge(others: [Point], own: Point, settings: Settings) -> Opinion {
  variance = covariance(own, own, settings)
  near = most_telling(neighbors(others, own, settings), own, settings)
  count = near.size
  if count < 2 {
    return Opinion {
      status: :isolated,
      score: none,
      miss: own.departure - (near.first()?.departure else 0.0),
      count,
    }
  }

  // The last row and column make the weights add up to one.
  var matrix = covariances(near, settings)
  for edit row in matrix { row.push(1.0) }
  matrix.push(List.filled(near.size, 1.0) + [0.0])
  right = near.map(other => covariance(other, own, settings)) + [1.0]
  weights = solve(matrix, right)
  miss = own.departure - dot(near.map(other => other.departure), weights)
  score = miss / (variance + own.error.powi(2) - dot(weights, right)).sqrt()
  threshold = F64(settings.rejection_threshold)
  if score.abs() <= threshold { return Opinion { status: :consistent, score, miss, count } }

  objectors = near.count(other => objects(other, own, miss, settings))
  Opinion { status: if objectors >= 2 { :contradicted } else { :disputed }, score, miss, count }
}

// Whether `own` differs from `other` by over half the threshold, with the sign of `side`. A station
// never objects to the cold far below it.
fn objects(other: Point, own: Point, side: F64, settings: Settings) -> Bool {
  if side < 0.0 and 4.0 * (other.height - own.height) >= 3.0 * F64(settings.height_scale) {
    return false
  }

  gap = own.departure - other.departure
  spread = 2.0 * (covariance(own, own, settings) - covariance(own, other, settings))
    + own.error.powi(2)
    + other.error.powi(2)
  gap * side > 0.0 and gap.abs() > F64(settings.rejection_threshold) / 2.0 * spread.sqrt()
}

fn Point.is_copy_of(self, other: Point) -> Bool {
  (@x, @y, @height, @departure) == (other.x, other.y, other.height, other.departure)
}

// Whether two stations are within this share of the threshold of each other.
fn agree(a: Point, b: Point, share: F64, settings: Settings) -> Bool {
  error = F64(settings.forecast_error) / 4.0
  variance = 2.0 * (covariance(a, a, settings) - covariance(a, b, settings) + error.powi(2))
  (a.departure - b.departure).abs() <= share * F64(settings.rejection_threshold) * variance.sqrt()
}

// Returns the limit that a reading is beyond, given the accepted trusted stations.
fn breach(own: Point, trusted: [Point], settings: Settings) -> Status? {
  if trusted.any(other => other.is_copy_of(own)) { return none }
  (correction, _) = interpolate(trusted, own, settings)
  if own.departure > max(correction, 0.0) + F64(settings.warm_limit) { return :too_warm }
  if own.departure < min(correction, 0.0) - F64(settings.cold_limit) { :too_cold } else { none }
}

// The stations that take part, in the order of their keys, and those that are accepted so far.
data Choice { points: List<Point>, settings: Settings, accepted: List<Point> = [] }

fn Choice.waiting(self) -> List<Point> {
  @points.filter(point => not @accepted.any(other => other.is_copy_of(point)))
}

fn Choice.is_first_copy(self, point: Point) -> Bool {
  @points.first_where(other => other.is_copy_of(point)) == point
}

// Whether the accepted neighbors that tell a reading more than `other` does fill a system, or
// include two that would object to it on the same side if it had no error.
fn Choice.overrules(self, other: Point, own: Point) -> Bool {
  stronger = neighbors(@accepted, own, @settings)
    .filter(point => strength(point, own, @settings) > strength(other, own, @settings))
  exact = Point { ..own, error: 0.0 }
  stronger.size >= @settings.max_stations
    or [1.0, -1.0].any(side => stronger.count(point => objects(point, exact, side, @settings)) >= 2)
}

// Returns the best group, which is found afresh each time.
fn Choice.best_group(self, share: F64) -> List<Point>? {
  waiting = @waiting().filter(point => @is_first_copy(point))
  var best: List<Point>? = none, best_rank = (0, 0.0)
  for leader in waiting {
    willing = waiting.filter(other => {
      agree(leader, other, share, @settings)
        and not (@overrules(other, leader) or @overrules(leader, other))
    })

    around = most_telling(neighbors(willing + @accepted, leader, @settings), leader, @settings)
    backers = around.filter(other => not @accepted.has(other))
    var support = 0.0
    for backer in backers { support += strength(backer, leader, @settings) }
    if 2 * backers.size >= around.size and (backers.size, support) > best_rank {
      best_rank = (backers.size, support)
      best = backers + [leader]
    }
  }

  best
}

fn Choice.can_take(self, entrants: List<Point>) -> Bool {
  entrants.all(point => {
    not @accepted.any(other => other.is_copy_of(point))
      and judge(@accepted + entrants, point, @settings).status != :contradicted
  })
}

// Gives a turn to each single station or pair that could come in now, and returns whether there
// were any.
fn Choice.take_turns(edit self, candidates: [List<Point>]) -> Bool {
  queue = candidates.filter(entrants => @can_take(entrants))
  for entrants in queue {
    if @can_take(entrants) { @accepted.extend(entrants) }
  }

  not queue.is_empty()
}

fn Choice.singles(self) -> List<List<Point>> {
  @waiting().sorted_by(point => judge(@accepted, point, @settings).miss.abs()).map(point => [point])
}

fn Choice.pairs(self) -> List<List<Point>> {
  var pairs = List<List<Point>>()
  for own in @waiting() {
    best = neighbors(@accepted, own, @settings).map(other => strength(other, own, @settings)).max()
      else continue
    for partner in ranked(neighbors(@waiting(), own, @settings), own, @settings) {
      if strength(partner, own, @settings) > best
          and agree(own, partner, 0.5, @settings)
          and not partner.is_copy_of(own) {
        pairs.push([own, partner])
      }
    }
  }

  pairs
}

fn usable_points(scene: Scene) -> List<Point> {
  usable = List.filled_by(scene.stations.size, at => at).filter(at => fault_of(scene, at) is none)
  usable.map(at => point_of(scene, at)).sorted_by(point => point.key())
}

fn is_on_trial(scene: Scene, point: Point) -> Bool {
  scene.stations[point.station].on_trial and not scene.stations[point.station].trusted
}

// Whether a station on trial is the copy of its reading that gets a verdict.
fn Choice.stands(self, own: Point, on_trial: [Point]) -> Bool {
  if @accepted.any(other => other.is_copy_of(own)) { return false }
  copies = on_trial.filter(other => other.is_copy_of(own))
  passed = copies.filter(other => judge(@accepted, other, @settings).status != :contradicted)
  if passed.first() is some(best) { return best == own }
  copies[0] == own and not @points.any(other => other.is_copy_of(own))
}

fn choose(scene: Scene) -> Choice {
  points = usable_points(scene).filter(point => not is_on_trial(scene, point))
  var choice = Choice { points, settings: scene.settings }

  // The keys put the smallest error first among copies, and then the first station.
  for point in points.filter(point => scene.stations[point.station].trusted) {
    if choice.waiting().has(point) { choice.accepted.push(point) }
  }

  choice.points = points.filter(point => breach(point, choice.accepted, scene.settings) is none)
  for share in [0.25, 0.5] {
    while choice.best_group(share) is some(group) { choice.accepted.extend(group) }
  }

  while choice.take_turns(choice.singles()) or choice.take_turns(choice.pairs()) {}
  choice
}

fn expect_the_plain_grid(scene: Scene) {
  blended = scene.blend()
  points = choose(scene).accepted
  for cell, before in scene.temperatures {
    if is_missing(scene, cell) {
      expect blended.temperatures[cell].bits() == before.bits()
        and blended.uncertainties[cell].is_nan()
      continue
    }

    (x, y) = scene.center(cell)
    target = Point { x, y, height: F64(scene.heights[cell]), land: F64(scene.land_fractions[cell]) }
    (change, uncertainty) = interpolate(points, target, scene.settings)
    expect F64(blended.temperatures[cell]).is_near(F64(before) + change, 1e-5)
    expect F64(blended.uncertainties[cell]).is_near(uncertainty, 1e-5)
  }
}

fn expect_the_plain_reports(scene: Scene) {
  choice = choose(scene)
  trusted = choice.accepted.filter(point => scene.stations[point.station].trusted)
  on_trial = usable_points(scene).filter(point => is_on_trial(scene, point))
  for at, report in scene.blend().reports {
    if fault_of(scene, at) is some(fault) {
      expect report.status == fault
      continue
    }

    own = point_of(scene, at)
    if breach(own, trusted, scene.settings) is some(status) {
      expect report.status == status and report.departure.is_near(own.departure, 1e-9)
      expect report.score.is_nan() and report.neighbors == 0
      continue
    }

    is_accepted = choice.accepted.has(own)
    is_judged = if on_trial.has(own) {
      choice.stands(own, on_trial)
    } else {
      is_accepted or (choice.waiting().has(own) and choice.is_first_copy(own))
    }

    if not is_judged {
      expect report.status == :duplicate
      continue
    }

    // One that's contradicted after it was accepted is kept in doubt.
    Opinion { status, score, count, .. } = judge(choice.accepted, own, scene.settings)
    expect report.status == match status {
      :contradicted => if is_accepted { Status.disputed } else { status }
      else => if on_trial.has(own) { Status.on_trial } else { status }
    }

    expect report.status.is_accepted == is_accepted and report.neighbors == count
    expect report.departure.is_near(own.departure, 1e-9)
    expect if score is some(value) {
      report.score.is_near(value, 1e-6)
    } else {
      report.score.is_nan()
    }
  }
}

// Whole degrees give misses that tie in exact arithmetic, which each version would round its own
// way. This keeps the ties in distance, which round alike.
fn with_uneven_readings(take scene: Scene, seed: u32) -> Scene {
  var rng = random.new(seed)
  for edit station in scene.stations { station.temperature += F32(rng.float() / 2.0) }
  scene
}

test "the grid is the plain version's" (seed: u32) { expect_the_plain_grid(Scene.random(seed)) }

test "the reports are the plain version's" (seed: u32) {
  expect_the_plain_reports(Scene.random(seed))
}

test "the plain version agrees on a strip with several camps, and with copies" (seed: u32) {
  strip = with_uneven_readings(Scene.random_strip(seed), seed)
  for scene in [strip, strip.with_copies(seed)] {
    expect_the_plain_reports(scene)
    expect_the_plain_grid(scene)
  }
}

test "the plain version agrees on a crowd at one position" {
  scene = Scene.crowd(u32(each(0..5)), 4.0)
  expect_the_plain_reports(scene)
  expect_the_plain_grid(scene)
}

test "the plain version agrees on a town with hollows, where pairs come in" (seed: u32) {
  town = Scene.town_with_hollows(seed)
  for scene in [town, town.with_copies(seed)] { expect_the_plain_reports(scene) }
}

test "the plain version agrees on hills, where higher stations can't object to cold" (seed: u32) {
  town = Scene.town_with_hollows(seed).with_hills(seed)
  strip = with_uneven_readings(Scene.random_strip(seed), seed).with_hills(seed)
  for scene in [town, town.with_trials(seed), strip.with_copies(seed).with_trust(seed)] {
    expect_the_plain_reports(scene)
  }
}

test "the plain version agrees on a town with a wrong reading that weaker stations back" {
  seed = u32(each(0..20))
  expect_the_plain_reports(Scene.town_with_wrong_reading(seed).with_copies(seed))
}

test "the plain version agrees on trusted stations, some of them wrong or copies" (seed: u32) {
  strip = with_uneven_readings(Scene.random_strip(seed), seed)
  for plain in [strip.with_copies(seed), Scene.random(seed), Scene.town_with_hollows(seed)] {
    scene = plain.with_trust(seed)
    expect_the_plain_reports(scene)
    expect_the_plain_grid(scene)
  }
}

test "the plain version agrees on limits, with trusted stations or without" (seed: u32) {
  strip = with_uneven_readings(Scene.random_strip(seed), seed).with_copies(seed)
  for plain in [strip, strip.with_trust(seed), Scene.random(seed).with_trust(seed)] {
    scene = plain.with_limits(seed)
    expect_the_plain_reports(scene)
    expect_the_plain_grid(scene)
  }
}

test "the plain version agrees on stations on trial, some of them copies or trusted" (seed: u32) {
  strip = with_uneven_readings(Scene.random_strip(seed), seed).with_copies(seed)
  limited = Scene.random(seed).with_trust(seed).with_limits(seed)
  for plain in [strip, strip.with_trust(seed), limited, Scene.town_with_hollows(seed)] {
    scene = plain.with_trials(seed)
    expect_the_plain_reports(scene)
    expect_the_plain_grid(scene)
  }
}

fn expect_rejected_are_contradicted(scene: Scene) {
  blended = scene.blend()
  kept = List
    .filled_by(scene.stations.size, at => at)
    .filter(at => blended.reports[at].status.is_accepted)
  points = kept.map(at => point_of(scene, at))
  for at, report in blended.reports {
    if report.status is :contradicted {
      expect judge(points, point_of(scene, at), scene.settings).status == :contradicted
    }
  }
}

test "a station that its neighbors reject is contradicted by those that are accepted" (seed: u32) {
  expect_rejected_are_contradicted(Scene.random(seed))
  expect_rejected_are_contradicted(Scene.random_strip(seed))
}

test "the plain version confirms each rejection where many accepted stations are disputed" {
  scene = each(Scene.much_disputed(), Scene.much_disputed().mirrored())
  expect_rejected_are_contradicted(scene)
  expect_the_plain_reports(scene)
}
