// Arithmetic on rows of numbers, such as spectra.

import math

pub type Row = List<F64>

pub fn mean(numbers: [F64]) -> F64 {
  require not numbers.is_empty()

  math.sum(numbers) / F64(numbers.size)
}

pub fn sum_of_squares(numbers: [F64]) -> F64 { math.dot(numbers, numbers) }

pub fn add_scaled(edit target: [F64], scale: F64, source: [F64]) {
  require target.size == source.size

  for i in 0..target.size { target[i] += scale * source[i] }
}

pub fn mean_row(rows: [Row]) -> Row {
  require not rows.is_empty()

  weighted_sum(rows, List.filled(rows.size, 1.0)).map(total => total / F64(rows.size))
}

pub fn weighted_sum(rows: [Row], weights: [F64]) -> Row {
  require not rows.is_empty(), rows.size == weights.size

  var total = List.filled(rows[0].size, 0.0)
  for i, row in rows { add_scaled(edit total, weights[i], row) }
  total
}

data Vote { number: F64, weight: F64 }

// Takes a row for each sample. A sample's scans share one vote, however many there are.
pub fn median_by_sample(samples: [Row]) -> F64 {
  votes = samples
    .flat_map(scans => scans.map(number => Vote { number, weight: 1.0 / F64(scans.size) }))
    .sorted_by(vote => vote.number)

  // This is a hair under half, so that rounding in the weights can't break a tie.
  half = F64(samples.size) * (0.5 - 1e-10)
  (number_reaching(votes, half) + number_reaching(votes.reversed(), half)) / 2.0
}

fn number_reaching(votes: [Vote], weight: F64) -> F64 {
  var total = 0.0
  for vote in votes {
    total += vote.weight
    if total >= weight { return vote.number }
  }

  panic("every sample has a scan, so the votes add up to more than half")
}
