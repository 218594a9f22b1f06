import random

fn random_rows(edit rng: random.Rng, count: Size, width: Size) -> List<Row> {
  List.filled_by(count, _ => List.filled_by(width, _ => rng.normal()))
}

fn plain_dot(a: [F64], b: [F64]) -> F64 {
  var total = 0.0
  for i in 0..a.size { total += a[i] * b[i] }
  total
}

// Solves equations whose last column is the right-hand side, by Gauss-Jordan elimination.
fn solve(take equations: List<Row>) -> Row {
  var rows = equations
  for i in 0..rows.size {
    pivot = rows[i].map(value => value / rows[i][i])
    rows = rows.map(row => List.filled_by(row.size, k => row[k] - row[i] * pivot[k]))
    rows[i] = pivot
  }

  rows.map(row => row[rows.size])
}

// The textbook definition, with none of the code's steps: least squares, with the coefficients
// confined to the span of X'y, (X'X)X'y, (X'X)²X'y and so on.
fn plain_estimate(spectra: [Row], proteins: [F64], factors: Size, spectrum: [F64]) -> F64 {
  shares = proteins.map(_ => 1.0 / F64(proteins.size))
  means = List.filled_by(spectrum.size, k => plain_dot(shares, spectra.map(row => row[k])))
  x = spectra.map(row => List.filled_by(row.size, k => row[k] - means[k]))
  y = proteins.map(protein => protein - plain_dot(shares, proteins))
  centered = List.filled_by(spectrum.size, k => spectrum[k] - means[k])

  var columns = List<Row>(), coordinates = Row(), latest = y
  for _ in 0..factors {
    direction = List.filled_by(spectrum.size, k => plain_dot(latest, x.map(row => row[k])))
    latest = x.map(row => plain_dot(row, direction))
    columns.push(latest)
    coordinates.push(plain_dot(centered, direction))
  }

  equations = columns.map(a => columns.map(b => plain_dot(a, b)) + [plain_dot(a, y)])
  plain_dot(shares, proteins) + plain_dot(solve(equations), coordinates)
}

test "agrees with the textbook definition, for each number of factors" (seed: u32) {
  var rng = random.new(seed)
  spectra = random_rows(edit rng, 12, 15)
  proteins = List.filled_by(12, _ => 12.0 + rng.normal())
  spectrum = List.filled_by(15, _ => rng.normal())

  readings = fit(spectra, proteins, 4).read_by_factors(spectrum)
  expect readings.size == 5
  for factors, reading in readings {
    expect reading.protein.is_near(plain_estimate(spectra, proteins, factors, spectrum), 1e-7)
  }
}

test "recovers an exact linear rule, and stops when the wavelengths run out" (seed: u32) {
  var rng = random.new(seed)
  spectra = random_rows(edit rng, 10, 3)
  regression = fit(spectra, spectra.map(row => 12.0 + 2.0 * row[0] - row[2]), 20)
  expect regression.factors.size == 3
  expect regression.read([1.0, 5.0, 0.5]).protein.is_near(13.5, 1e-8)
}

test "distance is along the factors, and residual is across them" {
  regression = fit([[1.0, 7.0], [3.0, 7.0], [5.0, 7.0]], [10.0, 11.0, 12.0], 5)
  expect regression.factors.size == 1
  expect regression.read([3.0, 7.0]) == Reading { protein: 11.0, distance: 0.0, residual: 0.0 }
  expect regression.read([9.0, 7.0]) == Reading { protein: 14.0, distance: 9.0, residual: 0.0 }
  expect regression.read([3.0, 9.0]) == Reading { protein: 11.0, distance: 0.0, residual: 4.0 }
}

test "the training samples' distances add up as Hotelling's must" (seed: u32) {
  var rng = random.new(seed)
  spectra = random_rows(edit rng, 12, 15)
  regression = fit(spectra, List.filled_by(12, _ => rng.normal()), 4)
  expect math.sum_of(spectra, row => regression.read(row).distance).is_near(4.0 * 11.0, 1e-8)
}

test "a faint band that carries the protein still gets its factor" {
  faint = 1e-7
  spectra: List<Row> = [[1.0, faint], [1.0, -faint], [-1.0, faint], [-1.0, -faint]]
  expect fit(spectra, [13.0, 11.0, 13.0, 11.0], 5).read([0.0, faint]).protein.is_near(13.0, 1e-9)
}

test "finds no factors where nothing varies" {
  expect fit([[1.0, 2.0]], [10.0], 5).factors.is_empty()
  expect fit([[1.0, 2.0], [1.0, 2.0]], [10.0, 11.0], 5).factors.is_empty()
  expect fit([[1.0, 2.0], [0.3, 0.7], [5.0, 0.1]], [12.3, 12.3, 12.3], 5).factors.is_empty()
}
