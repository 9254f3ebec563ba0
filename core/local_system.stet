// Solves the small linear system that weighs a place's neighbors against each other.

import ./correlation { Places, Scales }
import ./network { Neighbor }
import ./station { Site }

// A departure from the forecast. Its variance is a share of the forecast's.
pub data Prediction { departure: F64, variance: F64 }

// With A the neighbors' correlations with each other plus their noise, each field is u' A⁻¹ v for
// two of these vectors: their correlations with the place (c), their departures (d), and ones (1).
pub type Solution { c_c: F64, c_d: F64, c_1: F64, d_1: F64, one_1: F64 }
  claim not @c_c < 0.0

// Optimal interpolation, which falls back on the forecast where the neighbors say little.
pub fn Solution.trusting_forecast(self) -> Prediction {
  claim result.variance.is_nan() or 0.0 <= result.variance <= 1.0

  // Rounding could take the variance just below zero.
  Prediction { departure: @c_d, variance: max(1.0 - @c_c, 0.0) }
}

// Ordinary kriging, which falls back on the neighbors' own mean. It needs at least one neighbor.
pub fn Solution.trusting_neighbors(self) -> Prediction {
  plain = @trusting_forecast()
  unspent = 1.0 - @c_1
  Prediction {
    departure: plain.departure + unspent * @d_1 / @one_1,
    variance: plain.variance + unspent * unspent / @one_1,
  }
}

// Returns the departure that optimal interpolation predicts from one site alone. It rounds as
// `solve` does.
pub fn predicted_by(site: Site, correlation: F64) -> F64 {
  per_pivot = 1.0 / (1.0 + site.noise).sqrt()
  (correlation * per_pivot) * (site.departure * per_pivot)
}

// Solves up to `lanes` systems side by side, and returns their solutions in order.
//
// It factors A as L L' by Cholesky's method. The three vectors are extra rows below A, where the
// same steps turn each v into L⁻¹ v, and then every field of the solution is a dot product. A
// smaller system is padded with ones on the diagonal and zeros elsewhere, which change none of its
// bits.
pub simd fn solve<lanes>(
  sites: [Site],
  scales: Scales,
  systems: [List<Neighbor>],
) -> List<Solution> {
  require systems.size <= lanes

  var size = 0
  for neighbors in systems { size = max(size, neighbors.size) }

  var rows = List.filled((size + 3) * size, [0.0; lanes])
  var places = List.filled(size, Places<lanes> {})
  (c, d, ones) = (size * size, (size + 1) * size, (size + 2) * size)
  for j in 0..size { rows[j * size + j] = [1.0; lanes] }
  for lane, neighbors in systems {
    for j, neighbor in neighbors {
      site = sites[neighbor.site]
      places[j].put(lane, site.place)
      rows[j * size + j][lane] += site.noise
      rows[c + j][lane] = neighbor.correlation
      rows[d + j][lane] = site.departure
      rows[ones + j][lane] = 1.0
    }
  }

  for i in 1..size {
    is_present = rows[ones + i]
    for j in 0..i {
      rows[i * size + j] = correlations(places[i], places[j], is_present, scales)
    }
  }

  factor(edit rows, size)

  (c_row, d_row, one_row) = (rows[c..d], rows[d..ones], rows[ones..])
  (c_c, c_d, c_1) = (dot(c_row, c_row), dot(c_row, d_row), dot(c_row, one_row))
  (d_1, one_1) = (dot(d_row, one_row), dot(one_row, one_row))
  List.filled_by(systems.size, lane => {
    Solution { c_c: c_c[lane], c_d: c_d[lane], c_1: c_1[lane], d_1: d_1[lane], one_1: one_1[lane] }
  })
}

// `is_present` is 1 in a lane that has a station, and 0 in padding.
inline fn correlations<lanes>(
  a: Places<lanes>,
  b: Places<lanes>,
  is_present: [F64; lanes],
  scales: Scales,
) -> [F64; lanes] {
  var row = [0.0; lanes]
  for lane in 0..lanes {
    row[lane] = scales.correlation(a.at(lane), b.at(lane)) * is_present[lane]
  }

  row
}

// Replaces what's below the diagonal of a matrix that's `size` wide and three rows taller.
inline fn factor<lanes>(edit rows: [[F64; lanes]], size: Int) {
  for j in 0..size {
    pivot_row = j * size
    squares = dot(rows[pivot_row..pivot_row + j], rows[pivot_row..pivot_row + j])
    var per_pivot = copy rows[pivot_row + j]
    for lane in 0..lanes {
      per_pivot[lane] = 1.0 / (per_pivot[lane] - squares[lane]).sqrt()
    }

    for i in j + 1..size + 3 {
      row = i * size
      known = dot(rows[row..row + j], rows[pivot_row..pivot_row + j])
      var entry = rows[row + j]
      for lane in 0..lanes { entry[lane] = (entry[lane] - known[lane]) * per_pivot[lane] }
      rows[row + j] = entry
    }
  }
}

inline fn dot<lanes>(a: [[F64; lanes]], b: [[F64; lanes]]) -> [F64; lanes] {
  require a.size == b.size
  claim if identical(a, b) {
    every lane in 0..lanes { not result[lane] < 0.0 }
  }

  var sum = [0.0; lanes]
  for i in 0..a.size {
    for lane in 0..lanes { sum[lane] += a[i][lane] * b[i][lane] }
  }

  sum
}
