// What a few neighbors make of one station. No other station is in sight here.

import ./correlation { Scales }
import ./local_system
import ./network { Neighbor }
import ./objection { objection_to }
import ./rules { objects, two_object }
import ./settings { Settings }
import ./station { Site, Status }

pub data Assessment {
  status: Status,
  // How many standard deviations it's above their prediction, or none if it wasn't checked.
  score: F64?,
  // How many degrees it's above their prediction, or above the forecast if there are none.
  miss: F64,
}

// When just two stations disagree, nothing says which is wrong.
const min_witnesses = 2

pub fn assess(own: Site, witnesses: [Site], scales: Scales, settings: Settings) -> Assessment {
  claim result.status.is_verdict()
  claim (result.status is :isolated) == (witnesses.size < 2)
  claim if result.status is :contradicted and identical(scales, Scales.of(settings)) {
    result.score is some(score)
      and score.abs() > F64(settings.rejection_threshold)
      and two_object(own, witnesses, _ => true, score, settings)
  }

  if witnesses.is_empty() {
    return Assessment { status: :isolated, score: none, miss: own.departure }
  }

  prediction = predict(own, witnesses, scales)
  miss = own.departure - prediction.departure
  if witnesses.size < min_witnesses { return Assessment { status: :isolated, score: none, miss } }

  score = settings.standardize(miss, prediction.variance + own.noise)
  threshold = F64(settings.rejection_threshold)
  if score.abs() <= threshold { return Assessment { status: :consistent, score, miss } }

  // One bad neighbor can drag the prediction a long way, so several have to object by themselves.
  is_contradicted = count_objections(own, witnesses, score, scales, settings) >= min_witnesses
  Assessment { status: if is_contradicted { :contradicted } else { :disputed }, score, miss }
}

// The prediction doesn't lean on the forecast, or stations that all agree that it's far wrong would
// all stand out.
fn predict(own: Site, witnesses: [Site], scales: Scales) -> local_system.Prediction {
  system = List.filled_by(witnesses.size, site => {
    Neighbor { site, correlation: scales.correlation(own.place, witnesses[site].place) }
  })

  local_system.solve<1>(witnesses, scales, [system])[0].trusting_neighbors()
}

// Counts the witnesses that object to a site on its score's side.
fn count_objections(
  own: Site,
  witnesses: [Site],
  score: F64,
  scales: Scales,
  settings: Settings,
) -> Int {
  claim if result >= 2 { not score.is_nan() }
  claim if result >= 2 and identical(scales, Scales.of(settings)) {
    two_object(own, witnesses, _ => true, score, settings)
  }

  var count = 0
  for at, other in witnesses {
    invariant if identical(scales, Scales.of(settings)) {
      (count == 0 or any a in 0..at { objects(own, witnesses[a], score, settings) })
        and (count < 2 or two_object(own, witnesses, _ => true, score, settings))
    }

    objection = objection_to(own, other, :as_stated, scales, settings)
    if (score > 0.0 and objection is :too_warm) or (score < 0.0 and objection is :too_cold) {
      count += 1
    }
  }

  count
}

// Returns how large a miss is. A NaN counts as the largest, so that any misses can be put in order.
pub fn size_of(miss: F64) -> F64 {
  if miss.is_nan() { F64.infinity() } else { miss.abs() }
}
