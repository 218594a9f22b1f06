import random
import ./model { Answer }
import ./rows
import ./spectra
import ./wheat { Grain }

fn model_of(text: Str) -> Model { calibrate(spectra.parse(text), 11, 20).model }

fn assess(model: Model, grains: [Grain], edit rng: random.Rng) -> List<Answer> {
  model.assess(spectra.parse(wheat.loads_file(grains, edit rng)))
}

fn new_grains(edit rng: random.Rng, count: Size) -> List<Grain> {
  List.filled_by(count, _ => wheat.random_grain(edit rng, 0.002 * rng.normal()))
}

fn count_estimates(answers: [Answer]) -> Int {
  answers.count(answer => answer.verdict is :estimate(_))
}

test "most ordinary loads from new sites get a figure, and it's close to the truth" {
  seed = u32(each(0..5))
  var rng = random.stream(seed, 2)
  grains = new_grains(edit rng, 200)

  var squares = List<F64>()
  for i, answer in assess(model_of(wheat.calibration_file(seed)), grains, edit rng) {
    if answer.verdict is :estimate(protein) { squares.push((protein - grains[i].protein).powi(2)) }
  }

  expect squares.size >= 170
  expect rows.mean(squares).sqrt() < 0.2
}

test "unfamiliar grain gets no figure" {
  var rng = random.new(1)
  grains = [
    Grain { protein: 12.0 },
    Grain { protein: 12.0, foreign: 1.0 },
    Grain { protein: 12.0, moisture: 19.0 },
    Grain { protein: 12.0, starch: 75.0 },
    Grain { protein: 15.8 },
  ]

  verdicts =
    assess(model_of(wheat.calibration_file(1)), grains, edit rng).map(answer => answer.verdict)
  expect verdicts[0] is :estimate(_)
  expect verdicts[1] == :laboratory(:unexplained)
  expect verdicts[2] == :laboratory(:unexplained)  // So much water also bends the corrected shape.
  expect verdicts[3] == :laboratory(:extreme)
  expect verdicts[4] == :laboratory(:out_of_range)
}

fn verdict_on_two_scans(model: Model, proteins: [F64; 2]) -> verdict.Verdict {
  var rng = random.new(1), file = "sample,{wheat.cells(wheat.wavelengths)}\n"
  for protein in proteins {
    file.add("A,{wheat.cells(Grain { protein }.scan(edit rng))}\n")
  }

  model.assess(spectra.parse(file))[0].verdict
}

// The held-out error is 0.16, so two scans may be about 0.95 points apart.
test "scans of two different loads under one name get no figure" {
  model = model_of(wheat.calibration_file(1))
  expect verdict_on_two_scans(model, [11.7, 12.3]) is :estimate(_)
  expect verdict_on_two_scans(model, [11.3, 12.7]) == :laboratory(:scans_disagree)
}

test "noise gets no figure" (seed: u32) {
  var rng = random.new(seed)
  size = 10.0.powi(rng.between(-3, 300))
  noise = wheat.wavelengths.map(_ => "{size * rng.normal()}").join(",")
  loads = spectra.parse("sample,{wheat.cells(wheat.wavelengths)}\nA,{noise}\n")
  expect model_of(wheat.calibration_file(1)).assess(loads)[0].verdict == :laboratory(:unexplained)
}

test "a contaminated calibration sample doesn't let others like it through" {
  var rng = random.new(1)
  odd = Grain { protein: 12.0, foreign: each(1.0, 5.0) }
  model = model_of("{wheat.calibration_file(1)}X,Ashby,12,{wheat.cells(odd.scan(edit rng))}\n")
  expect count_estimates(assess(model, List.filled(50, odd), edit rng)) == 0
}

test "a wild calibration scan that spoils the validation is named" {
  var rng = random.new(1)
  scan = wheat.cells(Grain { protein: 12.0, foreign: 50.0 }.scan(edit rng))
  expect model_of("{wheat.calibration_file(1)}X,Ashby,12,{scan}\n") fails Refusal.no_signal(["X"])
}

test "one site with nearly all the samples doesn't widen the limits" {
  var rng = random.new(1)
  var file = "sample,site,protein,{wheat.cells(wheat.wavelengths)}\n"
  for i, grain in new_grains(edit rng, 60) {
    site = if i < 5 { "Small" } else { "Large" }
    file.add("{i},{site},{grain.protein},{wheat.cells(grain.scan(edit rng))}\n")
  }

  odd = Grain { protein: 12.0, foreign: 1.0 }
  expect count_estimates(assess(model_of(file), List.filled(50, odd), edit rng)) == 0
}

// Sixty samples from an instrument with only a few filters.
fn coarse_file(wavelengths: [F64], edit rng: random.Rng) -> Spectra {
  var file = "sample,site,protein,{wheat.cells(wavelengths)}\n"
  for i, grain in new_grains(edit rng, 60) {
    file.add("{i},{i % 5},{grain.protein},{wheat.cells(grain.scan(edit rng, wavelengths))}\n")
  }

  spectra.parse(file)
}

// A window of 11 leaves only two numbers of each spectrum, and a window of 5 leaves ten.
test "factors that use up the smoothed spectrum give no model, and fewer do" {
  var rng = random.new(u32(each(0..3)))
  wavelengths = List.filled_by(11, i => 850.0 + 20.0 * F64(i))
  file = coarse_file(wavelengths, edit rng)
  expect calibrate(file, 11, 15) fails Refusal.nothing_left(2)
  expect calibrate(file, 5, 15) fails Refusal.nothing_left(10)

  ordinary = wheat.cells(Grain { protein: 12.0 }.scan(edit rng, wavelengths))
  odd = wheat.cells(Grain { protein: 12.0, foreign: 2.0 }.scan(edit rng, wavelengths))
  loads = spectra.parse("sample,{wheat.cells(wavelengths)}\nA,{ordinary}\nB,{odd}\n")
  answers = calibrate(file, 5, 3).model.assess(loads)
  expect answers[0].verdict is :estimate(_)
  expect answers[1].verdict == :laboratory(:unexplained)
}

test "a model from few wavelengths always leaves Q something to measure" {
  var rng = random.new(1)
  count = each(11..=16)
  file = coarse_file(List.filled_by(count, i => 850.0 + 200.0 * F64(i) / F64(count - 1)), edit rng)
  fitted = calibrate(file, each(5, 7, 11), 15) catch Refusal.nothing_left(_) { return }
  expect fitted.model.limits.residual > 1e-12
}

// Each spectrum is a blend of two shapes, with no noise, so two factors explain it exactly.
fn blend(share: F64) -> Text {
  wheat.wavelengths.map(at => "{(at / 40.0).sin() + share * (at / 25.0).cos()}").join(",")
}

test "rounding error sends no load to the laboratory" {
  var file = "sample,site,protein,{wheat.cells(wheat.wavelengths)}\n"
  for i in 0..=30 {
    file.add("{i},{i % 5},{10.0 + F64(i) / 10.0},{blend(F64(i) / 30.0)}\n")
  }

  model = model_of(file)
  expect model.regression.factors.size == 2

  var rng = random.new(1), loads = "sample,{wheat.cells(wheat.wavelengths)}\n"
  loads.add("wheat,{wheat.cells(Grain { protein: 12.0 }.scan(edit rng))}\n")
  for i in 0..500 { loads.add("{i},{blend(0.2 + 0.6 * rng.float())}\n") }
  answers = model.assess(spectra.parse(loads))
  expect answers[0].verdict == :laboratory(:unexplained)
  expect count_estimates(answers) == 500
}

test "other loads in the file don't affect a load's answer" {
  var rng = random.new(1)
  model = model_of(wheat.calibration_file(1))
  file =
    wheat.loads_file(new_grains(edit rng, 20) + [Grain { protein: 12.0, foreign: 9.0 }], edit rng)
  lines = file.lines()
  for i, answer in model.assess(spectra.parse(file)) {
    expect model.assess(spectra.parse("{lines[0]}\n{lines[i + 1]}")) == [answer]
  }
}

// A split that separated repeat scans would find these results easy to predict.
test "results that have nothing to do with the spectra give no model" {
  seed = u32(each(0..5))
  var rng = random.stream(seed, 3)
  expect model_of(wheat.labeled_file(seed, _ => 12.0 + rng.normal())) fails Refusal.no_signal(_)
}

test "results that are all the same give no model" {
  expect model_of(wheat.labeled_file(1, _ => 12.3)) fails Refusal.no_signal(_)
}

test "a refusal says what to mend" {
  expect "{Refusal.too_few_sites}" == "holding out a site needs samples from at least two sites"
  expect "{Refusal.no_signal(["X", "Y"])}".ends_with("; recheck sample X; recheck sample Y")
  expect "{Refusal.nothing_left(2)}".ends_with("try a narrower --window, or --max-factors below 2")
}

fn calibrate_small(wavelengths: Str, rows: Str) -> Calibration {
  calibrate(spectra.parse("sample,site,protein,{wavelengths}\n{rows}"), 5, 20)
}

test "a file with too little in it gives no model" {
  one_site = "A,North,10,1,2,3,4,5\nB,North,12,1,2,4,4,5\n"
  expect calibrate_small("1,2,3,4", "") fails Refusal.too_few_wavelengths
  expect calibrate_small(each("1,2,4,3,5", "1,2,2.0,3,4"), "") fails Refusal.unordered
  expect calibrate_small("1,2,3,4,5", each("", one_site)) fails Refusal.too_few_sites
  expect calibrate_small("1,2,3,4,5", "{one_site}C,South,11,1,2,5,4,5\n") fails Refusal.no_signal(_)
}

type Level = Int where 0 <= it <= 3
data SmallRow { site: Level, protein: Level, absorbances: [Level; 5] }

test "tiny and degenerate files give a model or a refusal" (small_rows: List<SmallRow>) {
  var text = ""
  for i, row in small_rows {
    text.add("{i},{row.site},{10 + row.protein},{row.absorbances.map(a => "{a}").join(",")}\n")
  }

  calibration = calibrate_small(each("1,2,3,4,5", "1,2,3,4,1e300"), text) catch _ { return }
  expect calibration.model.limits.distance.is_finite()
  expect calibration.model.limits.residual.is_finite()
}
