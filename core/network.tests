import random
import ./settings { Settings }

// Values are drawn from a few, so that many sites tie, and some are exactly at the reach.
fn random_place(edit rng: random.Rng) -> Place {
  Place {
    x: F64(rng.below(12)) * 12_000.0,
    y: F64(rng.below(12)) * 12_000.0,
    height: F64(rng.below(4)) * 300.0,
    land_fraction: F64(rng.below(3)) / 2.0,
  }
}

fn plain_strongest(sites: [Site], scales: Scales, place: Place, limit: Int) -> List<Size> {
  var ranked = List<(F64, Size)>()
  for index, site in sites {
    correlation = scales.correlation(place, site.place)
    if correlation > 0.0 and index % 5 != 0 {
      ranked.push((-correlation * correlation / (1.0 + site.noise), index))
    }
  }

  ranked.sorted_by(entry => entry).first_items(limit).map(entry => entry.1)
}

test "the tree finds what a search of every site does" (seed: u32, count: u8, extra: u8) {
  var rng = random.new(seed), sites = List<Site>()
  for station in 0..Int(count) * 2 {
    noise = F64(rng.below(3)) + 0.25
    sites.push(Site { station, place: random_place(edit rng), departure: 0.0, noise })
  }

  scales = Scales.of(Settings {})
  network = Network.new(sites, scales)
  limit = 1 + Int(extra) % 30
  for _ in 0..10 {
    place = random_place(edit rng)
    found = network.strongest(place, limit, neighbor => neighbor.site % 5 != 0)
    expect found.map(neighbor => neighbor.site) == plain_strongest(sites, scales, place, limit)
  }
}

test "a precise station outranks a nearer one that's noisy" {
  place = Place { x: 0.0, y: 0.0, height: 0.0, land_fraction: 1.0 }
  noisy = Site { station: 0, place, departure: 0.0, noise: 4.0 }
  precise = Site { station: 1, place: Place { ..place, x: 5000.0 }, departure: 0.0, noise: 0.1 }
  network = Network.new([noisy, precise], Scales.of(Settings {}))
  expect network.strongest(place, 1, _ => true).map(neighbor => neighbor.site) == [1]
}
