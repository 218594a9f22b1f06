// Arithmetic on rows of numbers, such as spectra.

import math

pub type Row = List<F64>

pub fn mean(numbers: [F64]) -> F64 {
  require not numbers.is_empty()

  math.sum(numbers) / F64(numbers.size)
}

pub fn sum_of_squares(numbers: [F64]) -> F64 { math.dot(numbers, numbers) }

pub fn add_scaled(edit target: [F64], scale: F64, source: [F64]) {
  require target.size == source.size

  for i in 0..target.size { target[i] += scale * source[i] }
}

pub fn mean_row(rows: [Row]) -> Row {
  require not rows.is_empty()

  weighted_sum(rows, List.filled(rows.size, 1.0)).map(total => total / F64(rows.size))
}

pub fn weighted_sum(rows: [Row], weights: [F64]) -> Row {
  require not rows.is_empty(), rows.size == weights.size

  var total = List.filled(rows[0].size, 0.0)
  for i, row in rows { add_scaled(edit total, weights[i], row) }
  total
}
