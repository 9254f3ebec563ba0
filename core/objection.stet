// What one station has against another's reading, and how far apart two readings are.

import ./correlation { Scales }
import ./settings { Settings }
import ./station { Site }

pub type Objection = too_warm | too_cold

// Which errors may explain a gap between two readings. It's all that differs between the uses.
pub type Errors =
  // Both count as they're stated. This is for a verdict.
  | as_stated
  // The reading's own is taken as zero. This is for its bar in a group, or a noisier copy would
  // have a lower bar, and could get into a group once the first copy was left out.
  | others_only
  // Each is taken as a quarter of the forecast's. This is for agreeing, or a very noisy station
  // would agree with everything, and bring in good and bad readings alike.
  | usual

// Returns what `other` has against the reading of `own`, if they differ by over half the threshold.
pub fn objection_to(
  own: Site,
  other: Site,
  errors: Errors,
  scales: Scales,
  settings: Settings,
) -> Objection? {
  gap = gap_between(own, other, errors, scales, settings)
  half = F64(settings.rejection_threshold) / 2.0
  if gap > half { return :too_warm }
  if -gap > half and not is_far_above(other, own, settings) { :too_cold } else { none }
}

// Cold air pools in a valley, and the readings can't tell that from a broken sensor. So a station
// that stands this far above another never objects to it for being too cold.
pub fn is_far_above(other: Site, own: Site, settings: Settings) -> Bool {
  other.place.height - own.place.height >= 0.75 * F64(settings.height_scale)
}

// Returns how many standard deviations apart two departures are. The rule for valleys has no part
// in this, since a station that can't object to a reading needn't agree with it.
pub fn disagreement(a: Site, b: Site, scales: Scales, settings: Settings) -> F64 {
  gap_between(a, b, :usual, scales, settings).abs()
}

// The noise of two stations whose errors are each a quarter of the forecast's.
pub const usual_noise = 0.125

// Returns how many standard deviations the departure of `own` is above that of `other`.
inline fn gap_between(
  own: Site,
  other: Site,
  errors: Errors,
  scales: Scales,
  settings: Settings,
) -> F64 {
  apart = 2.0 * (1.0 - scales.correlation(own.place, other.place))
  variance = match errors {
    :as_stated => apart + own.noise + other.noise
    :others_only => apart + other.noise
    :usual => apart + usual_noise
  }

  settings.standardize(own.departure - other.departure, variance)
}
