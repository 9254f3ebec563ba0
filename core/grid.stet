// The forecast's grids: where their cells are, and what they say at a point between cells.

import ./settings { Unit, is_possible_height, is_possible_land_fraction }

// A regular grid in a map projection, with positions in meters. Its values are stored a row at a
// time, so a cell's index is `row * columns + column`.
pub data Layout {
  columns: Int,
  rows: Int,
  // The center of the first cell.
  first_x: F64,
  first_y: F64,
  // The distance from one column, or row, to the next. Either may be negative.
  step_x: F64,
  step_y: F64,
}

pub fn Layout.x_of(self, column: Int) -> F64 { @first_x + F64(column) * @step_x }
pub fn Layout.y_of(self, row: Int) -> F64 { @first_y + F64(row) * @step_y }

pub fn Layout.is_valid(self) -> Bool {
  @columns > 0
    and @rows > 0
    and @step_x != 0.0
    and @step_y != 0.0
    and @x_of(@columns).is_finite()
    and @y_of(@rows).is_finite()
}

pub fn Layout.has_size(self, size: Size) -> Bool { i128(@columns) * i128(@rows) == size }

// Returns whether the point is in a cell, each of which extends half a step from its center.
pub fn Layout.covers(self, x: F64, y: F64) -> Bool {
  -0.5 <= @column_at(x) <= F64(@columns) - 0.5 and -0.5 <= @row_at(y) <= F64(@rows) - 0.5
}

fn Layout.column_at(self, x: F64) -> F64 { (x - @first_x) / @step_x }
fn Layout.row_at(self, y: F64) -> F64 { (y - @first_y) / @step_y }

pub data Forecast { layout: Layout, temperatures: [F32], heights: [F32], land_fractions: [F32] }

// What the grids say at one point.
pub data Sample { temperature: F64, height: F64, land_fraction: F64 }

// Returns none for a cell that's missing, which a NaN in any of the grids marks.
pub fn Forecast.cell(self, index: Int) -> Sample? {
  temperature = F64(@temperatures[index])
  height = F64(@heights[index])
  land_fraction = F64(@land_fractions[index])
  if temperature.is_nan() or height.is_nan() or land_fraction.is_nan() { return none }
  Sample { temperature, height, land_fraction }
}

// Returns the first cell that isn't missing, and has a value that no place on Earth has.
pub fn Forecast.find_impossible_cell(self, unit: Unit) -> Int? {
  for index, temperature in @temperatures {
    is_possible = unit.is_possible(temperature)
      and is_possible_height(@heights[index])
      and is_possible_land_fraction(@land_fractions[index])
    if not is_possible and @cell(index) is not none { return index }
  }

  none
}

// Interpolates bilinearly between those of the cells around a point that aren't missing, and
// returns none if there are none. The layout has to cover the point.
pub fn Forecast.sample(self, x: F64, y: F64) -> Sample? {
  var sum = Sample { temperature: 0.0, height: 0.0, land_fraction: 0.0 }, total_weight = 0.0
  for (row, row_weight) in lines_around(@layout.row_at(y)) {
    for (column, column_weight) in lines_around(@layout.column_at(x)) {
      if not (0 <= row < @layout.rows and 0 <= column < @layout.columns) { continue }
      cell = @cell(row * @layout.columns + column) else continue
      weight = row_weight * column_weight
      sum.temperature += weight * cell.temperature
      sum.height += weight * cell.height
      sum.land_fraction += weight * cell.land_fraction
      total_weight += weight
    }
  }

  if total_weight == 0.0 { return none }

  Sample {
    temperature: sum.temperature / total_weight,
    height: sum.height / total_weight,
    land_fraction: sum.land_fraction / total_weight,
  }
}

// Returns the rows, or the columns, on either side of a fractional one, each with its weight.
fn lines_around(position: F64) -> [(Int, F64); 2] {
  before = position.floor().to_int() else panic("the layout covers the point")
  share = position - position.floor()
  [(before, 1.0 - share), (before + 1, share)]
}
