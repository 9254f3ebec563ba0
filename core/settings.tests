expect Settings {}.find_bad() is none

test "a scale has to be above zero" {
  bad = each(F32(0), F32(-1), F32.nan())
  expect Settings { reach: bad }.find_bad() == :reach
  expect Settings { height_scale: bad }.find_bad() == :height_scale
  expect Settings { land_scale: bad }.find_bad() == :land_scale
  expect Settings { forecast_error: bad }.find_bad() == :forecast_error
  expect Settings { rejection_threshold: bad }.find_bad() == :rejection_threshold
}

test "a limit has to be above zero, and by default there's none" {
  bad = each(F32(0), F32(-1), F32.nan())
  expect Settings { warm_limit: bad }.find_bad() == :warm_limit
  expect Settings { cold_limit: bad }.find_bad() == :cold_limit
  expect Settings {}.warm_limit == F32.infinity() and Settings {}.cold_limit == F32.infinity()
}

test "only a terrain scale may be infinite" {
  expect Settings { height_scale: F32.infinity(), land_scale: F32.infinity() }.find_bad() is none
  expect Settings { reach: F32.infinity() }.find_bad() == :reach
  expect Settings { forecast_error: F32.infinity() }.find_bad() == :forecast_error
}

expect Settings { lapse_rate: each(F32(6.5), F32(-0.65), F32.nan()) }.find_bad() == :lapse_rate
expect Settings { max_stations: each(-1, 0, 1) }.find_bad() == :max_stations

expect Settings { neighbor_correlation: each(F32(-0.1), F32(1.1), F32.nan()) }.find_bad()
  == :neighbor_correlation

test "a temperature in the other unit is impossible" {
  expect Unit.celsius.is_possible(-51.4) and not Unit.kelvin.is_possible(20.0)
  expect Unit.kelvin.is_possible(221.75) and not Unit.celsius.is_possible(221.75)
}

test "a possible value may be at either end of its range" {
  expect Unit.celsius.is_possible(each(F32(-100), F32(70)))
  expect not Unit.celsius.is_possible(each(F32(-100.01), F32(70.01)))
  expect is_possible_height(each(F32(-500), F32(9000)))
  expect not is_possible_height(each(F32(-500.01), F32(9000.01)))
}

expect is_possible_land_fraction(each(F32(-0.01), F32(1.01)))
expect not is_possible_land_fraction(each(F32(-0.011), F32(1.011)))

test "a setting may be at either end of its range" {
  expect Settings { lapse_rate: each(F32(-0.1), F32(0.1)), max_stations: 2 }.find_bad() is none
  expect Settings { lapse_rate: each(F32(-0.101), F32(0.101)) }.find_bad() == :lapse_rate
  expect Settings { neighbor_correlation: each(F32(0), F32(1)) }.find_bad() is none
}
