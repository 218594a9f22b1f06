import random
import ./spectra
import ./verdict { Verdict }
import ./wheat { Grain }

test "the report names an odd spectrum and a mistyped result" {
  var rng = random.new(1)
  odd = Grain { protein: 12.0, foreign: 0.5 }
  with_odd = wheat.with_x(wheat.calibration_file(1), [odd], edit rng)
  mistyped = wheat.Row { ..Grain { protein: 12.0 }.row("Y", "Brook", edit rng), protein: 14.0 }
  file = spectra.parse(with_odd + mistyped.line())

  lines = describe(calibration.calibrate(file, 11, 3)).lines()
  expect lines.has("  X: spectrum has features that the calibration lacks")
  expect lines.any(line => line.starts_with("  Y: the laboratory says 14.00, but it reads as 1"))
  expect lines.last() == "If it's a bad scan or contaminated grain, remove it and fit again."
}

test "a mistyped result alone brings no warning of odd spectra" {
  file = wheat.calibration_file(1)
  first = file.lines()[1].split(',').list()[2]
  mistyped = spectra.parse(file.replace("A1,Ashby,{first},", "A1,Ashby,17,"))
  report = describe(calibration.calibrate(mistyped, 11, 15))
  expect report.contains("\n  A1: the laboratory says 17.00")
    and not report.contains("odd spectrum")
}

// The samples that the report names, once these scans are added to an ordinary calibration.
fn rechecks_with(protein: F64, scans: [Grain]) -> List<Text> {
  var rng = random.new(1)
  file = wheat.with_x(wheat.calibration_file(1), scans, edit rng, protein)
  report = describe(calibration.calibrate(spectra.parse(file), 11, 15))
  report.lines().filter(line => line.starts_with("  X: ")).map(line => "{line.trim()}")
}

test "one scan past either limit is enough to name a sample" {
  ordinary = Grain { protein: 12.0 }
  expect rechecks_with(12.0, [ordinary, ordinary]).is_empty()
  expect rechecks_with(12.0, [ordinary, Grain { protein: 12.0, foreign: 0.3 }])
    == ["X: spectrum has features that the calibration lacks"]
  expect rechecks_with(12.0, [ordinary, Grain { protein: 12.0, starch: 75.0 }])
    == ["X: spectrum is too far from the calibration samples"]
}

// With enough factors the model explains such a sample, and its own limits no longer show it.
test "a contaminated sample is named even if the model has learned it" {
  seed = u32(each(0..20))
  var rng = random.stream(seed, 4)
  odd = Grain { protein: 12.0, foreign: 5.0 }
  file = spectra.parse(wheat.with_x(wheat.calibration_file(seed), [odd], edit rng))
  if seed is 6 | 7 | 9 | 14 | 18 {  // Here it would widen the Q limit.
    expect calibration.calibrate(file, 11, 15) fails calibration.Refusal.spoiled(["X"])
  } else {
    expect describe(calibration.calibrate(file, 11, 15)).contains("\n  X: spectrum ")
  }
}

// The chosen factors' held-out error is about 0.17, and that of all 15 is nearer 0.3.
test "a result is judged by the chosen factors' error" {
  grain = Grain { protein: 12.0 }
  expect rechecks_with(12.3, [grain]).is_empty()
  expect rechecks_with(12.6, [grain]) == ["X: the laboratory says 12.60, but it reads as 11.98"]
}

test "a sample's name can't break the CSV or run as a formula" {
  answers = [
    Answer { sample: "Smith, J", scan_count: 2, verdict: :estimate(12.346) },
    Answer { sample: "=1+1", scan_count: 1, verdict: :laboratory(:flat) },
  ]

  expect answers_csv(answers).lines()[1..]
    == ["\"Smith, J\",2,estimate,12.35,", `"'=1+1","1","laboratory","","flat spectrum"`]
}

test "a corrected figure gives its correction, and a laboratory request only its reason" {
  answers = [
    Answer { sample: "A", scan_count: 1, verdict: :estimate(12.0), correction: -0.3144 },
    Answer { sample: "B", scan_count: 1, verdict: :estimate(12.0), correction: -0.0004 },
    Answer { sample: "C", scan_count: 1, verdict: :laboratory(:site_missing) },
    Answer { sample: "D", scan_count: 1, verdict: :laboratory(:flat), correction: 0.5 },
  ]

  expect answers_csv(answers).lines()[1..] == [
    "A,1,estimate,12.00,site correction -0.314",
    "B,1,estimate,12.00,site correction 0.000",
    "C,1,laboratory,,site is missing",
    "D,1,laboratory,,flat spectrum",
  ]
}

test points {
  -0.0     => "0.000"
  -0.00049 => "0.000"
  -0.00051 => "-0.001"
  1.0      => "1.000"
}

const name_parts: List<Text> = [
  "", "a", "1", "é", "ID", "sep", " ", ",", ";", "\"", "'", "=", "@", "+", "-",
]

test "without a correction, every name is written as a writer for people writes it" {
  verdict = each(Verdict.estimate(12.0), Verdict.laboratory(:unexplained))
  for first in name_parts[1..] {
    for second in name_parts {
      for third in name_parts {
        answer = Answer { sample: "{first}{second}{third}", scan_count: 1, verdict }
        var writer = csv.Writer.for_people(',', line_ending: :lf)
        writer.write_row(["sample", "scans", "result", "protein", "reason"])
        writer.write_row(answer_cells(answer))
        expect answers_csv([answer]) == writer.take_text()
      }
    }
  }
}

test "a name beside a negative correction can't run as a formula either" {
  answer = Answer { sample: "=1+1", scan_count: 1, verdict: :estimate(12.0), correction: -0.5 }
  expect answers_csv([answer]).lines()[1]
    == `"'=1+1","1","estimate","12.00","site correction -0.500"`
}

test "a site or a sample to recheck can't break the CSV or run as a formula" {
  (site, recheck, row) = each(
    ("North", "A-1", "North,1,2,5,-0.250,0.500,erratic,0.000,A-1"),
    ("Smith, J", "A", `"Smith, J",1,2,5,-0.250,0.500,erratic,0.000,A`),
    ("=1", "A", `"'=1","1","2","5","-0.250","0.500","erratic","0.000","A"`),
    ("North", "@A", `"North","1","2","5","-0.250","0.500","erratic","0.000","'@A"`),
  )

  finding = Finding {
    site,
    learned: 1,
    laboratory: 2,
    compared: 5,
    bias: -0.25,
    spread: 0.5,
    status: :erratic,
    correction: -0.0001,
    recheck,
  }

  expect findings_csv([finding]).lines()[1] == row
}
