const limits = Limits {
  distance: 10.0,
  residual: 0.5,
  lowest_protein: 9.0,
  highest_protein: 15.0,
  repeat_gap: 0.5,
}

fn scan(protein: F64, distance: F64 = 1.0, residual: F64 = 0.1) -> Reading? {
  Reading { protein, distance, residual }
}

test "a familiar load gets the mean of its scans" {
  expect limits.judge([scan(12.0)]) == :estimate(12.0)
  expect limits.judge([scan(12.0), scan(13.0)]) == :estimate(12.5)
}

test "a load that's exactly on the limits gets a figure" {
  expect limits.judge([scan(9.0, 10.0, 0.5)]) == :estimate(9.0)
  expect limits.judge([scan(15.0, 10.0, 0.5)]) == :estimate(15.0)
}

test "one bad scan sends the whole load to the laboratory" {
  expect limits.judge([scan(12.0), none]) == :laboratory(:flat)
  expect limits.judge([scan(12.0), scan(12.0, residual: 0.51)]) == :laboratory(:unexplained)
  expect limits.judge([scan(12.0), scan(12.0, distance: 10.1)]) == :laboratory(:extreme)
  expect limits.judge([scan(12.0), scan(13.1)]) == :laboratory(:scans_disagree)
}

test "one scan that's too high or too low is enough to disagree" {
  side = each(-1.0, 1.0)
  expect limits.judge([scan(12.0), scan(12.0), scan(12.0 + side * 0.75)])
    == :estimate(12.0 + side * 0.25)
  expect limits.judge([scan(12.0), scan(12.0), scan(12.0 + side * 0.76)])
    == :laboratory(:scans_disagree)
}

test "there's no figure outside the laboratory's range" {
  expect limits.judge([scan(each(8.99, 15.01, F64.nan()))]) == :laboratory(:out_of_range)
}

test "a distance or a residual that isn't a number is past its limit" {
  expect limits.judge([scan(12.0, distance: F64.nan())]) == :laboratory(:extreme)
  expect limits.judge([scan(12.0, residual: F64.nan())]) == :laboratory(:unexplained)
}
