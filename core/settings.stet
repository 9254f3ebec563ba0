// What the caller can tune, and the values that real air and ground can have.

// The unit of the grid's temperatures and the stations' readings.
pub table Unit | freezing_point: F64 {
  celsius      | 0.0
  kelvin       | 273.15
}

// Start from `default_settings`, and change what you need.
pub data Settings {
  unit: Unit = :celsius,
  // The distance in meters at which a station's influence has fallen to nothing.
  reach: F32 = 60_000.0,
  // The difference in height, in meters, that cuts a correlation to about 0.6. Infinity ignores it.
  // A station that's three quarters of this above another never objects to it for being too cold.
  height_scale: F32 = 200.0,
  // The same for a difference in land fraction.
  land_scale: F32 = 0.5,
  // The standard deviation of the forecast's error, in degrees.
  forecast_error: F32 = 2.0,
  // The degrees that air cools for each meter of height, from -0.1 to 0.1.
  lapse_rate: F32 = 0.0065,
  // The most stations in one local system, at least 2. Time grows with up to the cube of this.
  max_stations: Int = 20,
  // A station is only checked by neighbors whose correlation with it is at least this, from 0 to 1.
  // That keeps stations on other terrain from outvoting it.
  neighbor_correlation: F32 = 0.4,
  // A station stands out if it's more than this many standard deviations from what its neighbors
  // predict. Infinity turns the check off.
  rejection_threshold: F32 = 4.0,
  // An untrusted station is rejected if its departure from the forecast is more than this many
  // degrees above both zero and the trusted stations' correction there. Infinity means no limit.
  warm_limit: F32 = F32.infinity(),
  // The same for a departure below both. It's a positive number too.
  cold_limit: F32 = F32.infinity(),
}

// Names the setting that's out of range.
pub type BadSetting =
  | reach
  | height_scale
  | land_scale
  | forecast_error
  | lapse_rate
  | max_stations
  | neighbor_correlation
  | rejection_threshold
  | warm_limit
  | cold_limit

// Each test is written so that a NaN fails it.
pub fn Settings.find_bad(self) -> BadSetting? {
  if not (@reach > 0.0 and @reach.is_finite()) { return :reach }
  if not @height_scale > 0.0 { return :height_scale }
  if not @land_scale > 0.0 { return :land_scale }
  if not (@forecast_error > 0.0 and @forecast_error.is_finite()) { return :forecast_error }

  // A larger rate was given for a kilometer, or for a hundred meters.
  if not @lapse_rate.abs() <= 0.1 { return :lapse_rate }
  if @max_stations < 2 { return :max_stations }
  if not 0.0 <= @neighbor_correlation <= 1.0 { return :neighbor_correlation }
  if not @rejection_threshold > 0.0 { return :rejection_threshold }
  if not @warm_limit > 0.0 { return :warm_limit }
  if not @cold_limit > 0.0 { return :cold_limit }
  none
}

// Whether the scales are within what the proofs about rounding cover. Any real ones are.
pub spec fn Settings.has_ordinary_scales(self) -> Bool {
  0.001 <= F64(@reach) <= 1e12 and @height_scale >= 1e-6 and @land_scale >= 1e-6
}

// Converts degrees to standard deviations, given a variance as a share of the forecast's.
pub fn Settings.standardize(self, difference: F64, variance: F64) -> F64 {
  difference / (F64(@forecast_error) * variance.sqrt())
}

// These ranges are a little wider than the records on Earth. They catch fill values such as -999,
// and mixed units, which would otherwise be blended as if they were weather.
pub fn Unit.is_possible(self, temperature: F32) -> Bool {
  -100.0 <= F64(temperature) - @freezing_point <= 70.0
}

pub fn is_possible_height(height: F32) -> Bool { -500.0 <= height <= 9000.0 }

// Unpacking a GRIB field can leave a fraction slightly outside 0 to 1.
pub fn is_possible_land_fraction(fraction: F32) -> Bool { -0.01 <= fraction <= 1.01 }
