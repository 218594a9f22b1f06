import random
import ./spectra
import ./wheat { Grain }

test "the report names an odd spectrum and a mistyped result" {
  var rng = random.new(1)
  odd = wheat.cells(Grain { protein: 12.0, foreign: 0.5 }.scan(edit rng))
  ordinary = wheat.cells(Grain { protein: 12.0 }.scan(edit rng))
  file = spectra.parse("{wheat.calibration_file(1)}X,Ashby,12,{odd}\nY,Brook,14,{ordinary}\n")

  lines = describe(calibration.calibrate(file, 11, 3)).lines()
  expect lines.has("  X: spectrum has features that the calibration lacks")
  expect lines.any(line => line.starts_with("  Y: the laboratory says 14.00, but it reads as 1"))
}
