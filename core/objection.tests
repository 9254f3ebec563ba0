import ./sites { site_at }

const scales = Scales.of(Settings {})

test "a reading's own error can excuse it in a verdict, but not at its bar" {
  (departure, objection) = each((5.0, Objection.too_warm), (-5.0, Objection.too_cold))
  (noisy, precise) = (site_at(0.0, 0.0, departure, noise: 4.0), site_at(0.0, 0.0, 0.0))
  expect objection_to(noisy, precise, :as_stated, scales, Settings {}) is none
  expect objection_to(noisy, precise, :others_only, scales, Settings {}) == objection
}

test "a station far above a cold reading doesn't object to it, but doesn't agree with it either" {
  (valley, hill) = (site_at(0.0, 0.0, -20.0), site_at(0.0, 0.0, 0.0, height: 150.0))
  errors = each(Errors.as_stated, Errors.others_only)
  expect objection_to(valley, hill, errors, scales, Settings {}) is none
  expect objection_to(hill, valley, errors, scales, Settings {}) == :too_warm
  expect disagreement(valley, hill, scales, Settings {}) > 4.0
}
