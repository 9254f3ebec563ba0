import ./correlation { Scales }
import ./sites { site_at }
import ./station { Site }

// Eight stations in a square around the origin, 5 km apart.
fn ring(departure: F64, height: F64 = 0.0) -> List<Site> {
  offsets = [(-5, -5), (-5, 0), (-5, 5), (0, -5), (0, 5), (5, -5), (5, 0), (5, 5)]
  offsets.map(((east, north)) => site_at(F64(east), F64(north), departure, height))
}

fn statuses(sites: [Site], settings: Settings = Settings {}) -> List<Status> {
  check(Network.new(sites, Scales.of(settings)), settings).map(verdict => verdict.status)
}

fn consistent(count: Size) -> List<Status> { List.filled(count, Status.consistent) }

expect statuses([]).is_empty()

test "a wrong reading is rejected, and takes no neighbor with it" {
  wrong = site_at(each(0.0, 4.9, 9.0), 0.0, each(-40.0, -8.0, 8.0, 40.0))
  expect statuses(ring(0.0) + [wrong]) == consistent(8) + [:contradicted]
}

test "an infinite threshold rejects nothing" {
  settings = Settings { rejection_threshold: F32.infinity() }
  expect statuses(ring(0.0) + [site_at(0.0, 0.0, 40.0)], settings) == consistent(9)
}

test "stations that agree are kept, however wrong the forecast is" {
  expect statuses(ring(-30.0) + [site_at(20.0, 0.0, -30.0)]) == consistent(9)
}

test "agreeing with the forecast doesn't save a station from its neighbors" {
  expect statuses(ring(-10.0) + [site_at(0.0, 0.0, 0.0)]) == consistent(8) + [:contradicted]
}

test "hilltops don't outvote a cold valley" {
  expect statuses(ring(0.0, 400.0) + [site_at(0.0, 0.0, -20.0)]) == consistent(8) + [:isolated]
}

test "a distant station is kept, whatever it reads" {
  distant = site_at(each(30.0, 500.0), 0.0, each(-60.0, 60.0))
  expect statuses(ring(0.0) + [distant]) == consistent(8) + [:isolated]
}

test "two stations that disagree are both kept, and a third decides" {
  pair = [site_at(0.0, 0.0, 0.0), site_at(1.0, 0.0, 15.0)]
  expect statuses(pair) == [:isolated, :isolated]
  expect statuses(copy pair[..] + [site_at(0.0, 15.0, 0.0)])
    == [:isolated, :contradicted, :isolated]
  expect statuses(copy pair[..] + [site_at(0.0, 15.0, 15.0)])
    == [:contradicted, :isolated, :isolated]
}

test "a neighbor too noisy to object doesn't decide" {
  noisy = site_at(0.0, 2.0, 0.0, noise: 100.0)
  sites = [site_at(0.0, 0.0, 0.0), site_at(1.0, 0.0, 15.0), noisy]
  expect statuses(sites) == [:disputed, :disputed, :consistent]
}

test "a huge error doesn't hide a smaller one beside it" {
  wrong = [site_at(0.0, 0.0, 50.0), site_at(1.0, 0.0, 6.0)]
  expect statuses(ring(0.0) + wrong) == consistent(8) + [:contradicted, :contradicted]
}

test "a station is let back in when those that contradicted it are rejected" {
  // The outlying station's only neighbors are the two wrong ones, which the ring then rejects.
  wrong = [site_at(10.0, 3.0, 8.0), site_at(10.0, -3.0, 8.5)]
  outlying = site_at(28.0, 0.0, -30.0)
  expect statuses(ring(0.0) + wrong + [outlying])
    == consistent(8) + [:contradicted, :contradicted, :isolated]
}

test "the larger of two camps wins, wherever it is and whatever the forecast says" {
  (many, few) = each((0.0, -20.0), (-20.0, 0.0))
  larger = [1.0, 3.0, 5.0].map(east => site_at(east, 0.0, many))
  smaller = [2.0, 4.0].map(east => site_at(east, 0.0, few))
  expect statuses(larger + smaller) == consistent(3) + [:contradicted, :contradicted]
  expect statuses(smaller + larger) == [Status.contradicted, :contradicted] + consistent(3)
}

test "three that are spread out outvote two that are close together" {
  pair = [site_at(0.0, 0.0, 40.0), site_at(0.0, 3.0, 40.0)]
  spread = [(-12.0, -3.0), (0.0, -12.0), (12.0, -3.0)].map(((x, y)) => site_at(x, y, 0.0))
  expect statuses(spread + pair)
    == [:isolated, :consistent, :isolated, :contradicted, :contradicted]
}

test "three that roughly agree are kept beside two that were accepted first, and all stand out" {
  pair = [site_at(0.0, 0.0, 0.0), site_at(1.0, 0.0, 0.0)]
  rough = [site_at(2.0, 0.0, -21.2), site_at(3.0, 0.0, -20.0), site_at(4.0, 0.0, -18.8)]
  expect statuses(pair[..] + rough) == List.filled(5, Status.disputed)
}

test "a noisy station doesn't bring in a wrong one that it can't tell from its own" {
  noisy = site_at(0.0, 1.0, 0.0, noise: 100.0)
  expect statuses(ring(0.0) + [noisy, site_at(0.0, 0.0, 12.0)]) == consistent(9) + [:contradicted]
}

test "a distant station doesn't bring in one that's slightly wrong" {
  close = [0.0, 0.5, 1.0].map(east => site_at(east, 0.0, 0.0))
  expect statuses(close + [site_at(19.0, 0.0, 0.5), site_at(0.2, 0.2, 4.0)])
    == consistent(4) + [:contradicted]
}

test "two cold stations beside a town bear each other out, where one alone is rejected" {
  cold = [site_at(14.0, 0.0, -10.0), site_at(15.0, 0.0, -10.3)]
  expect statuses(ring(0.0) + cold) == consistent(10)
  expect statuses(ring(0.0) + [cold[each(0, 1)]]) == consistent(8) + [:contradicted]
}

test "two wrong stations in a town don't save each other" {
  indoors = [site_at(0.0, 0.0, 25.0), site_at(0.1, 0.0, 25.2)]
  expect statuses(ring(0.0) + indoors) == consistent(8) + [:contradicted, :contradicted]
}
