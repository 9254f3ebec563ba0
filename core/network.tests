import random
import ./copies { sorted_sites }

// Values are drawn from a few, so that many sites tie, and some are exactly at the reach.
fn random_place(edit rng: random.Rng) -> Place {
  Place {
    x: F64(rng.below(12)) * 12_000.0,
    y: F64(rng.below(12)) * 12_000.0,
    height: F64(rng.below(4)) * 300.0,
    land_fraction: F64(rng.below(3)) / 2.0,
  }
}

fn plain_strongest(sites: [Site], scales: Scales, place: Place, wanted: Wanted) -> List<Size> {
  var ranked = List<(F64, Size)>()
  for index, site in sites {
    correlation = scales.correlation(place, site.place)
    strength = strength_of(correlation, site.noise)
    if strength > wanted.stronger_than
        and correlation >= wanted.least_correlation
        and index % 5 != 0 {
      ranked.push((-strength, index))
    }
  }

  ranked.sorted_by(entry => entry).first_items(wanted.limit).map(entry => entry.1)
}

test "the tree finds what a search of every site does" (seed: u32, count: u8, extra: u8) {
  var rng = random.new(seed), sites = List<Site>()
  for _ in 0..Int(count) * 2 {
    noise = F64(rng.below(3)) + 0.25
    sites.push(Site { place: random_place(edit rng), departure: 0.0, noise })
  }

  scales = Scales.of(Settings {})
  network = Network.new(sites, scales)
  wanted = Wanted {
    limit: 1 + Int(extra) % 30,
    least_correlation: F64(rng.below(3)) / 10.0,
    stronger_than: if rng.chance(0.7) { 0.0 } else { strength_of(1.0, 1.25 + F64(rng.below(3))) },
  }

  var places = List<Place?>()
  for _ in 0..rng.below(9) {
    places.push(if rng.chance(0.1) { none } else { random_place(edit rng) })
  }

  together = network.strongest<8>(places, wanted, site => site % 5 != 0)
  for lane, slot in places {
    plain = slot.map(place => plain_strongest(sites, scales, place, wanted)) else []
    expect together[lane].map(neighbor => neighbor.site) == plain
    expect network.strongest<1>([slot], wanted, site => site % 5 != 0) == [together[lane]]
  }
}

test "a precise station outranks a nearer one that's noisy" {
  place = Place { x: 0.0, y: 0.0, height: 0.0, land_fraction: 1.0 }
  noisy = Site { place, departure: 0.0, noise: 4.0 }
  precise = Site { place: Place { ..place, x: 5000.0 }, departure: 0.0, noise: 0.1 }
  network = Network.new([noisy, precise], Scales.of(Settings {}))
  expect network.strongest<1>([place], Wanted { limit: 1 }, _ => true)[0]
      .map(neighbor => neighbor.site)
    == [1]
}

// `bounds_hold` leaves out the tiniest scales. Sites that are an ulp apart, or just inside the
// reach, are where rounding could break it.
test "no site is stronger than the bound of a node that it's in" (seed: u32) {
  var rng = random.new(seed)
  spread = 10.0.powi(rng.below(18) - 12)
  sites = List.filled_by(40, _ => {
    (x, y, height) = (spread * rng.normal(), spread * rng.normal(), spread * rng.float() / 100.0)
    place = Place { x, y, height, land_fraction: min(spread, 1.0) * rng.float() }
    Site { place, departure: 0.0, noise: 10.0.powi(3 * rng.below(3) - 6) }
  })

  scales = Scales.of(Settings { height_scale: F32(10.0.powi(rng.below(12) - 8)) })
  network = Network.new(sites, scales)
  for x in [0.0, 1e-4, 60_000.0 * rng.float(), 60_000.0 - spread, 60_000.0] {
    place = Place { x, y: 0.0, height: 0.0, land_fraction: rng.float() }
    for node in network.nodes {
      for site in network.order[node.start..node.end] {
        strength = strength_of(scales.correlation(place, sites[site].place), sites[site].noise)
        expect strength < F64.smallest_normal() or strength <= node.bound(place, scales)
      }
    }
  }
}

// A search that looked at every site that ties would make the check quadratic.
test "a search passes over most of a crowd that ties" (seed: u32) {
  var rng = random.new(seed), sites = List<Site>()
  for _ in 0..1 + rng.below(4) {
    (place, kinds) = (random_place(edit rng), 1 + rng.below(3))
    for _ in 0..2000 {
      sites.push(Site { place, departure: 0.0, noise: F64(rng.below(kinds)) + 0.25 })
    }
  }

  network = Network.new(sites, Scales.of(Settings {}))
  wanted = Wanted { limit: 1 + rng.below(20) }
  places: List<Place?> = [sites[0].place, random_place(edit rng), none]
  var looked_at = 0
  found = network.strongest<8>(places, wanted, site => {
    looked_at += 1
    site % 5 != 0
  })

  expect looked_at < sites.size / 4
  for lane, slot in places {
    plain = slot.map(place => plain_strongest(sites, network.scales, place, wanted)) else []
    expect found[lane].map(neighbor => neighbor.site) == plain
  }
}

// Counts the sites in the leaves whose bounds don't rule them out, even once these have been found.
fn Network.count_unruled(self, place: Place, found: [Neighbor]) -> Int {
  weakest = found[found.size - 1]
  @nodes.filter(node => node.children is none).sum(leaf => {
    (bound, needed) = (leaf.bound(place, @scales), @strength(weakest))
    is_beaten = bound < needed or (bound == needed and weakest.site < leaf.earliest_site)
    if is_beaten { 0 } else { leaf.end - leaf.start }
  })
}

// A crowd is up to `width` apart in position. Its terrain may differ too, which counts by `scale`.
fn expect_most_are_ruled_out(width: F64, scale: F32, edit rng: random.Rng) {
  (rise, land) = (100.0 * F64(rng.below(2)), F64(rng.below(2)))
  sites = sorted_sites(List<Site?>.filled_by(4000, _ => {
    place = Place {
      x: 1e5 + width * rng.float(),
      y: 1e5 + width * rng.float(),
      height: rise * rng.float(),
      land_fraction: land * rng.float(),
    }

    Site { place, departure: 0.0, noise: 0.0625 }
  }))

  network = Network.new(sites, Scales.of(Settings { height_scale: scale, land_scale: scale }))
  (place, wanted) = (sites[rng.below(sites.size)].place, Wanted { limit: 1 + rng.below(20) })
  found = network.strongest<1>([place], wanted, site => site % 5 != 0)[0]
  expect found.map(neighbor => neighbor.site)
    == plain_strongest(sites, network.scales, place, wanted)
  expect network.count_unruled(place, found) < sites.size / 4
}

test "the bounds rule out most of a crowd, however little its places differ" (seed: u32) {
  var rng = random.new(seed)
  scale = [F32.infinity(), F32(10.0.powi(rng.below(12)))][rng.below(2)]
  width = if rng.chance(0.2) { 0.0 } else { 10.0.pow(2.0 - 14.0 * rng.float()) }
  expect_most_are_ruled_out(width, scale, edit rng)
}

test "the bounds rule out most of a crowd that's an ulp apart, where terrain hardly counts" {
  var rng = random.new(u32(each(0..8)))
  expect_most_are_ruled_out(2e-11, 1e11, edit rng)
}

test "a bar keeps weaker sites out of a search, which asks about few of them" (seed: u32) {
  var rng = random.new(seed)
  sites = List.filled_by(2000, _ => {
    place = Place { x: 2e4 * rng.float(), y: 2e4 * rng.float(), height: 0.0, land_fraction: 1.0 }
    Site { place, departure: 0.0, noise: 0.25 }
  })

  network = Network.new(sites, Scales.of(Settings {}))
  var exempt = network.subset(sites.map(_ => rng.chance(0.005)))
  for _ in 0..rng.below(10) { exempt.add(Size(rng.below(sites.size)), network) }

  (place, wanted) = (sites[0].place, Wanted { limit: 1 + rng.below(30) })
  bar = [F64.infinity(), 0.79 + 0.01 * rng.float()][rng.below(2)]
  is_admitted = List.filled_by(sites.size, site => {
    exempt.is_in[site] or wanted.strength_at(sites[site], place, network.scales) >= bar
  })

  var asked = 0
  found = network.strongest<1>(
    [place],
    wanted,
    _ => {
      asked += 1
      true
    },
    Bar { strength: bar, exempt },
  )

  expect found == network.strongest<1>([place], wanted, site => is_admitted[site])
  expect asked < sites.size / 4
}
