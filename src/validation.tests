import ./preprocess { Preprocessor }
import ./references
import ./samples
import ./spectra
import ./wheat

fn trials_of(text: Str) -> List<Trial> {
  file = spectra.parse(text)
  prepared = references.prepare(samples.gather(file.scans), Preprocessor(file.wavelengths, 11))
  cross_validate(prepared, 8)
}

test choose_factors {
  [2.0]                       => 0
  [2.0, 1.95, 2.5]            => 0
  [2.0, 1.0, 0.3, 0.29, 0.4]  => 2
  [2.0, 1.0, 0.32, 0.29, 0.4] => 3
  [2.0, 0.5, 0.9, 0.2]        => 3
  [2.0, 0.0, 0.0]             => 1
  [2.0, 1.05, 1.0]            => 1
  [2.0, 1.051, 1.0]           => 2
}

fn trial(protein: F64, estimates: [F64]) -> Trial {
  scans = estimates.map(estimate => List.filled(1, Reading {
    protein: estimate,
    distance: 0.0,
    residual: 0.0,
  }))

  Trial { sample: "A", site: "North", protein, scans }
}

test "a sample counts the same however often it was scanned" {
  trials = [trial(10.0, [11.0]), trial(12.0, [5.0, 5.0, 5.0])]
  expect typical_error(trials, 0) == 5.0
  expect bias(trials, 0) == -3.0
}

test "a sample is misread if one scan is off by more than three typical errors" {
  side = each(-1.0, 1.0)

  // With this sample's squared errors of 0 and 36, the typical error is exactly 2.
  doubtful = trial(12.0, [12.0, 12.0 + side * 6.0])
  others = [trial(10.0, [11.0]), trial(10.0, [9.0]), trial(10.0, [10.0]), trial(10.0, [10.0])]
  expect misread(others + [doubtful], 0).is_empty()

  worse = trial(12.0, [12.0, 12.0 + side * 6.01])
  expect misread(others + [worse], 0) == [worse]
}

test "a sample is wild if it's off by more than eight times the median, even beside others" {
  side = each(-1.0, 1.0)
  others = List.filled(5, trial(10.0, [10.25])) + [trial(12.0, [12.0 + side * 2.0])]
  first = Trial { ..trial(12.0, [12.0 + side * 2.01]), sample: "X" }
  second = Trial { ..trial(31.0, [12.0]), sample: "Y" }
  expect wild(others + [first, second], 0) == ["X", "Y"]
}

fn with_residuals(residuals: [F64]) -> Trial {
  scans =
    residuals.map(residual => List.filled(1, Reading { protein: 12.0, distance: 0.0, residual }))
  Trial { sample: "A", site: "North", protein: 12.0, scans }
}

test "a sample is unexplained if one scan is ten times past the held-out limit" {
  others = List.filled(5, with_residuals([1.0]))
  odd = with_residuals([1.0, 10.1])
  expect unexplained(others + [with_residuals([9.9]), odd], 0) == [odd]
}

test "which samples are unexplained doesn't depend on how often each was scanned" {
  usual = with_residuals(List.filled(each(1, 50), 1.0))
  quiet = with_residuals(List.filled(each(1, 50), 0.01))
  odd = with_residuals(List.filled(each(1, 50), 10.1))
  expect unexplained(List.filled(3, usual) + [quiet, odd], 0) == [odd]
}

// The error that's left without each site's bias. A simulated instrument's tilt has no bound.
fn error_within_sites(trials: [Trial], factors: Size) -> F64 {
  by_site = trials.group_by(trial => copy trial.site).values()
  mean(by_site.map(site => typical_error(site, factors).powi(2) - bias(site, factors).powi(2)))
    .sqrt()
}

test "every sample is tested once, and a few factors read it well" (seed: u32) {
  trials = trials_of(wheat.calibration_file(seed))
  expect trials.size == 60 and Set.of(trials.map(trial => trial.sample)).size == 60

  errors = errors_by_factors(trials)
  expect errors.size == 9 and errors[0] > 1.0
  expect error_within_sites(trials, choose_factors(errors)) < 0.2
  expect unexplained(trials, choose_factors(errors)).is_empty()
}

test "the whole held-out error is small if the instruments are much alike" {
  errors = errors_by_factors(trials_of(wheat.calibration_file(u32(each(0..30)))))
  expect errors[choose_factors(errors)] < 0.25
}

test "instruments that differ show in the held-out error" {
  trials = trials_of(wheat.calibration_file(1886382957))  // Two sites are off by about 0.3.
  expect typical_error(trials, 3) > 0.25 and error_within_sites(trials, 3) < 0.15
}

test "nothing about a site affects how it's read when it's held out" {
  honest = wheat.calibration_file(1)

  // Every Crewe result goes up by a tenth of itself, and the site gains a wild sample.
  var altered = honest.lines().map(line => {
    var cells = line.split(',').map(cell => "{cell}")
    if cells[1] == "Crewe" {
      cells[2] = "{1.1 * (cells[2].to_float() else panic("a number"))}"
    }

    cells.join(",")
  })

  wild_row = wheat.Row { sample: "C99", site: "Crewe", protein: 50.0, scan: wheat.wavelengths }
  altered.push(wild_row.line())

  before = trials_of(honest)
  after = trials_of(altered.join("\n")).filter(trial => trial.sample != "C99")
  for i, trial in before {
    expect (after[i].scans == trial.scans) == (trial.site == "Crewe")
  }
}
