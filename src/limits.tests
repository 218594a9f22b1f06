import random

test "learns each limit from its own numbers" {
  readings = [1.0, 8.0, 27.0].map(x => Reading { protein: 0.0, distance: x, residual: x / 8.0 })
  learned = learn(readings.map(reading => [reading]), [12.0, 9.5, 14.0], 0.25)
  expect learned.distance.is_near(268.06, 0.01)  // (2 + 3 × 1.4826)³
  expect learned.residual == 4.0 * 27.0 / 8.0
  expect learned.lowest_protein == 9.5 and learned.highest_protein == 14.0
  expect learned.repeat_gap == 0.75
}

fn residual_limit_of(samples: [Row]) -> F64 {
  residual_limit(samples.map(scans => {
    scans.map(residual => Reading { protein: 0.0, distance: 0.0, residual })
  }))
}

test "the Q limit is three deviations up, unless the largest scan's Q caps it" {
  (largest, expected) = each((27.0, 108.0), (67.0, 268.0), (68.0, 268.06), (1e9, 268.06))
  expect residual_limit_of([[1.0], [8.0], [largest]]).is_near(expected, 0.01)
}

test "the more samples there are, the closer the cap is to the largest Q" {
  (samples, expected) = each((2, 4.0), (10, 4.0), (20, 2.5), (120, 1.25))
  scans = each(1, 3)
  halves = List.filled_by(samples, i => List.filled(scans, if i % 2 == 0 { 0.04 } else { 1.0 }))
  expect residual_limit_of(halves) == expected
}

test "the limit is near the chi-squared distribution's, even with a few wild scans" {
  var rng = random.new(1)
  sums = List.filled_by(20_000, _ => rows.sum_of_squares(List.filled_by(5, _ => rng.normal())))

  // With five degrees of freedom, 19.8 has as much above it as three deviations of a normal do.
  samples: List<Row> = sums.map(sum => [sum])
  expect upper_limit(samples).is_near(19.8, 1.0)
  expect upper_limit(samples + List.filled(400, List.filled(1, 1e9))).is_near(19.8, 2.5)
}
