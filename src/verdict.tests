import random
import sorted

const limits = Limits {
  distance: 10.0,
  residual: 0.5,
  lowest_protein: 9.0,
  highest_protein: 15.0,
  repeat_gap: 0.5,
}

fn scan(protein: F64, distance: F64 = 1.0, residual: F64 = 0.1) -> Reading? {
  Reading { protein, distance, residual }
}

test "a familiar load gets the mean of its scans" {
  expect limits.judge([scan(12.0)]) == :estimate(12.0)
  expect limits.judge([scan(12.0), scan(13.0)]) == :estimate(12.5)
}

test "a load that's exactly on the limits gets a figure" {
  expect limits.judge([scan(9.0, 10.0, 0.5)]) == :estimate(9.0)
  expect limits.judge([scan(15.0, 10.0, 0.5)]) == :estimate(15.0)
}

test "one bad scan sends the whole load to the laboratory" {
  expect limits.judge([scan(12.0), none]) == :laboratory(:flat)
  expect limits.judge([scan(12.0), scan(12.0, residual: 0.51)]) == :laboratory(:unexplained)
  expect limits.judge([scan(12.0), scan(12.0, distance: 10.1)]) == :laboratory(:extreme)
  expect limits.judge([scan(12.0), scan(13.1)]) == :laboratory(:scans_disagree)
}

test "one scan that's too high or too low is enough to disagree" {
  side = each(-1.0, 1.0)
  expect limits.judge([scan(12.0), scan(12.0), scan(12.0 + side * 0.75)])
    == :estimate(12.0 + side * 0.25)
  expect limits.judge([scan(12.0), scan(12.0), scan(12.0 + side * 0.76)])
    == :laboratory(:scans_disagree)
}

test "there's no figure outside the laboratory's range" {
  expect limits.judge([scan(each(8.99, 15.01, F64.nan()))]) == :laboratory(:out_of_range)
}

test "a distance or a residual that isn't a number is past its limit" {
  expect limits.judge([scan(12.0, distance: F64.nan())]) == :laboratory(:extreme)
  expect limits.judge([scan(12.0, residual: F64.nan())]) == :laboratory(:unexplained)
}

test "learns each limit from its own numbers" {
  readings = [1.0, 8.0, 27.0].map(x => Reading { protein: 0.0, distance: x, residual: x / 8.0 })
  learned = Limits.learn(readings.map(reading => [reading]), [12.0, 9.5, 14.0], 0.25)
  expect learned.distance.is_near(268.06, 0.01)  // (2 + 3 × 1.4826)³
  expect learned.residual == 4.0 * 27.0 / 8.0
  expect learned.lowest_protein == 9.5 and learned.highest_protein == 14.0
  expect learned.repeat_gap == 0.75
}

fn residual_limit_of(samples: [Row]) -> F64 {
  residual_limit(samples.map(scans => {
    scans.map(residual => Reading { protein: 0.0, distance: 0.0, residual })
  }))
}

test "the Q limit is three deviations up, unless the largest scan's Q caps it" {
  (largest, expected) = each((27.0, 108.0), (67.0, 268.0), (68.0, 268.06), (1e9, 268.06))
  expect residual_limit_of([[1.0], [8.0], [largest]]).is_near(expected, 0.01)
}

test "the more samples there are, the closer the cap is to the largest Q" {
  (samples, expected) = each((2, 4.0), (10, 4.0), (20, 2.5), (120, 1.25))
  scans = each(1, 3)
  halves = List.filled_by(samples, i => List.filled(scans, if i % 2 == 0 { 0.04 } else { 1.0 }))
  expect residual_limit_of(halves) == expected
}

test "the limit is near the chi-squared distribution's, even with a few wild scans" {
  var rng = random.new(1)
  sums = List.filled_by(20_000, _ => rows.sum_of_squares(List.filled_by(5, _ => rng.normal())))

  // With five degrees of freedom, 19.8 has as much above it as three deviations of a normal do.
  samples: List<Row> = sums.map(sum => [sum])
  expect upper_limit(samples).is_near(19.8, 1.0)
  expect upper_limit(samples + List.filled(400, List.filled(1, 1e9))).is_near(19.8, 2.5)
}

type Level = Int where 0 <= it <= 20
type Scans = List<Level> where 1 <= it.size <= 4

// Twelve is a multiple of every number of scans, so each sample can be given twelve equal votes.
test "the median is the plain one, once every sample has as many scans" (
  first: Scans,
  rest: List<Scans>,
) {
  samples = ([first] + rest).map(scans => scans.map(level => F64(level)))
  evened = samples.flat_map(scans => List.filled_by(12, i => scans[i % scans.size]))
  expect median(samples) == (try sorted.quantiles(evened, [0.5]))[0]
}
