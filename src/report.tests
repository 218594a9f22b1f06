import random
import ./spectra
import ./wheat { Grain }

test "the report names an odd spectrum and a mistyped result" {
  var rng = random.new(1)
  odd = wheat.cells(Grain { protein: 12.0, foreign: 0.5 }.scan(edit rng))
  ordinary = wheat.cells(Grain { protein: 12.0 }.scan(edit rng))
  file = spectra.parse("{wheat.calibration_file(1)}X,Ashby,12,{odd}\nY,Brook,14,{ordinary}\n")

  lines = describe(calibration.calibrate(file, 11, 3)).lines()
  expect lines.has("  X: spectrum has features that the calibration lacks")
  expect lines.any(line => line.starts_with("  Y: the laboratory says 14.00, but it reads as 1"))
}

test "a sample's name can't break the CSV or run as a formula" {
  answers = [
    Answer { sample: "Smith, J", scan_count: 2, verdict: :estimate(12.346) },
    Answer { sample: "=1+1", scan_count: 1, verdict: :laboratory(:flat) },
  ]

  expect answers_csv(answers).lines()[1..]
    == ["\"Smith, J\",2,estimate,12.35,", `"'=1+1","1","laboratory","","flat spectrum"`]
}
