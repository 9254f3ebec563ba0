// A lemma about the site that a station gets.

part of station

// A station's stated error has no part in whether its site is a copy.
pub proof fn same_readings_repeat(a: Station, b: Station, forecast: Forecast, settings: Settings) {
  claim if a.is_same_reading(b)
      and site_if_usable(a, forecast, settings) is some(first)
      and site_if_usable(b, forecast, settings) is some(second)
      and first.is_finite() {
    first.repeats(second)
  }
}
