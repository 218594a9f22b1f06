pub fn all_near(actual: [F64], expected: [F64], tolerance: F64) -> Bool {
  actual.size == expected.size
    and every i in 0..actual.size { actual[i].is_near(expected[i], tolerance) }
}
