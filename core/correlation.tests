import random

const here = Place { x: 1000.0, y: -2000.0, height: 50.0, land_fraction: 1.0 }

fn correlation_with(other: Place) -> F64 { Scales.of(Settings {}).correlation(here, other) }

expect correlation_with(here) == 1.0
expect correlation_with(Place { ..here, x: 19_000.0, y: 22_000.0 }).is_near(0.1875, 1e-12)

test "a correlation falls to nothing at the reach" {
  expect 0.0 < correlation_with(Place { ..here, x: 60_900.0 }) < 1e-9
  expect correlation_with(Place { ..here, x: each(61_000.0, 200_000.0, 1e300) }) == 0.0
}

test "one scale of height, or of land, cuts a correlation to about 0.6" {
  expect correlation_with(Place { ..here, height: each(250.0, -150.0) }).is_near(0.624, 0.001)
  expect correlation_with(Place { ..here, land_fraction: 0.5 }).is_near(0.624, 0.001)
}

test "infinite scales ignore the terrain" {
  scales = Scales.of(Settings { height_scale: F32.infinity(), land_scale: F32.infinity() })
  expect scales.correlation(here, Place { ..here, height: 2000.0, land_fraction: 0.0 }) == 1.0
}

test "the ceiling changes no value" (seed: u32) {
  var rng = random.new(seed)
  for _ in 0..1000 {
    // It's only close under 3e-8.
    for distance in [3e-8 * rng.float(), 10.0.pow(-12.0 * rng.float())] {
      expect taper(distance) == wendland(distance)
    }
  }
}
