// Solves the small linear system that weighs a place's neighbors against each other.

import ./network { Neighbor, Network }

// A departure from the forecast. Its variance is a share of the forecast's.
pub data Prediction { departure: F64, variance: F64 }

// With A the neighbors' correlations with each other plus their noise, each field is u' A⁻¹ v for
// two of these vectors: their correlations with the place (c), their departures (d), and ones (1).
pub type Solution { c_c: F64, c_d: F64, c_1: F64, d_1: F64, one_1: F64 }

// Optimal interpolation, which falls back on the forecast where the neighbors say little.
pub fn Solution.trusting_forecast(self) -> Prediction {
  // Rounding could take the variance just below zero.
  Prediction { departure: @c_d, variance: max(1.0 - @c_c, 0.0) }
}

// Ordinary kriging, which falls back on the neighbors' own mean. It needs at least one neighbor.
pub fn Solution.trusting_neighbors(self) -> Prediction {
  plain = @trusting_forecast()
  unspent = 1.0 - @c_1
  Prediction {
    departure: plain.departure + unspent * @d_1 / @one_1,
    variance: plain.variance + unspent * unspent / @one_1,
  }
}

// Factors A as L L' by Cholesky's method. The three vectors are extra rows below A, where the same
// steps turn each v into L⁻¹ v, and then every field of the solution is a dot product.
pub fn solve(network: Network, neighbors: [Neighbor]) -> Solution {
  size = neighbors.size
  var rows = List.filled_by(size + 3, _ => List.filled(size, 0.0))
  for j, neighbor in neighbors {
    site = network.sites[neighbor.site]
    rows[j][j] = 1.0 + site.noise
    for i in j + 1..size {
      rows[i][j] = network.scales.correlation(network.sites[neighbors[i].site].place, site.place)
    }

    (rows[size][j], rows[size + 1][j], rows[size + 2][j]) =
      (neighbor.correlation, site.departure, 1.0)
  }

  for j in 0..size {
    pivot = (rows[j][j] - dot(rows[j][..j], rows[j][..j])).sqrt()
    for i in j + 1..size + 3 {
      rows[i][j] = (rows[i][j] - dot(rows[i][..j], rows[j][..j])) / pivot
    }
  }

  (c, d, ones) = (rows[size], rows[size + 1], rows[size + 2])
  Solution {
    c_c: dot(c, c),
    c_d: dot(c, d),
    c_1: dot(c, ones),
    d_1: dot(d, ones),
    one_1: dot(ones, ones),
  }
}

fn dot(a: [F64], b: [F64]) -> F64 {
  var sum = 0.0
  for i, x in a { sum += x * b[i] }
  sum
}
