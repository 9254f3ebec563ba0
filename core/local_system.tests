import ./correlation { Place, Scales }
import ./network { Network }
import ./settings { Settings }
import ./sites { site_at }
import ./wanted { Wanted }

const origin = Place { x: 0.0, y: 0.0, height: 0.0, land_fraction: 1.0 }

fn strongest(network: Network, limit: Int) -> List<Neighbor> {
  network.strongest<1>([origin], Wanted { limit }, _ => true)[0]
}

fn solved(sites: [Site]) -> Solution {
  network = Network.new(sites, Scales.of(Settings {}))
  solve<1>(sites, network.scales, [strongest(network, 100)])[0]
}

fn Prediction.is_near(self, departure: F64, variance: F64) -> Bool {
  @departure.is_near(departure, 1e-6) and @variance.is_near(variance, 1e-6)
}

expect solved([]).trusting_forecast().is_near(0.0, 1.0)

test "a station as good as the forecast gets half the weight" {
  solution = solved([site_at(0.0, 0.0, -6.0, noise: 1.0)])
  expect solution.trusting_forecast().is_near(-3.0, 0.5)
  expect solution.trusting_neighbors().is_near(-6.0, 1.0)
}

test "stations on either side, out of each other's reach, add up" {
  // Each has a correlation of 3/16 with the origin, and so a weight of 3/32.
  solution = solved([site_at(-30.0, 0.0, 32.0, noise: 1.0), site_at(30.0, 0.0, 64.0, noise: 1.0)])
  expect solution.trusting_forecast().is_near(9.0, 1.0 - 9.0 / 256.0)
  expect solution.trusting_neighbors().is_near(48.0, 1.0 - 2.0 * 3.0 / 16.0 + 1.0)
}

test "many exact stations at one place give their mean" {
  solution = solved(List.filled_by(41, i => site_at(0.0, 0.0, F64(i), noise: 1e-6)))
  expect solution.trusting_forecast().is_near(20.0, 0.0)
}

test "a system's answer doesn't depend on those beside it" {
  sites = List.filled_by(9, i => site_at(F64(i * i) * 0.5, 0.0, F64(i % 4), noise: 0.1))
  network = Network.new(sites, Scales.of(Settings {}))
  systems = [3, 9, 1, 6].map(limit => strongest(network, limit))
  expect solve<8>(sites, network.scales, systems)
    == systems.map(system => solve<1>(sites, network.scales, [system])[0])
}

test "one site alone predicts just what its system does" (km: u8, departure: i16, noise: u16) {
  site = site_at(F64(km) * 0.23, 0.0, F64(departure) / 300.0, noise: (1.0 + F64(noise)) / 4096.0)
  correlation = Scales.of(Settings {}).correlation(origin, site.place)
  expect predicted_by(site, correlation) == solved([site]).trusting_forecast().departure
}
