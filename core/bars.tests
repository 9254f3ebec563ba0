import ./sites { site_at }

// A reading of 0 is at 0 km, and each accepted site is a kilometer and a reading. Returns the
// kilometers, up to 6, from which another site would clear its bar.
fn heard_from(accepted: [(Int, Int)], settings: Settings = Settings {}) -> List<Int> {
  waiting = List.filled_by(7, km => site_at(F64(-km), 0.0, 0.0))
  sites = waiting + accepted.map(((km, reading)) => site_at(F64(km), 0.0, F64(reading)))
  is_in = List.filled_by(sites.size, site => site >= waiting.size)
  network = Network.new(sites, Scales.of(settings))
  bar = bar_of(0, network.subset(is_in), network, settings)
  [1, 2, 3, 4, 5, 6].filter(km => clears(Size(km), 0, bar, network, settings))
}

test "the second neighbor to object sets the bar, and a tie clears it" {
  far_off = each(-10, 10)
  expect heard_from([(1, far_off), (2, 0), (3, far_off), (5, far_off)]) == [1, 2, 3]
}

test "no bar is set by one neighbor that objects, or by one on each side" {
  expect heard_from([(1, 10), (2, each(0, -10))]) == [1, 2, 3, 4, 5, 6]
}

test "a full system of accepted neighbors sets the bar" {
  expect heard_from([(1, 0), (2, 0), (4, 0), (5, 0)], Settings { max_stations: 3 }) == [1, 2, 3, 4]
}

test "stations far above a reading set its bar if it's warm, but not if it's cold" {
  (departure, is_barred) = each((-20.0, true), (20.0, false))
  sites =
    [site_at(0.0, 0.0, 0.0)] + [1.0, 2.0].map(km => site_at(km, 0.0, departure, height: 150.0))
  network = Network.new(sites, Scales.of(Settings {}))
  expect (bar_of(0, network.subset([false, true, true]), network, Settings {}) > 0.0) == is_barred
}
