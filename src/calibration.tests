import random
import ./model { Answer }
import ./report
import ./rows
import ./spectra
import ./wheat { Grain, Load, Row }

fn model_of(text: Str) -> Model { calibrate(spectra.parse(text), 11, 20).model }

fn assess(model: Model, grains: [Grain], edit rng: random.Rng) -> List<Answer> {
  model.assess(spectra.parse_loads(wheat.scanned_loads(grains, edit rng)))
}

fn new_grains(edit rng: random.Rng, count: Size) -> List<Grain> {
  List.filled_by(count, _ => wheat.random_grain(edit rng, 0.002 * rng.normal()))
}

// A calibration file of one scan for each sample, from five sites, with exact results.
fn single_scans(count: Size, wavelengths: [F64], edit rng: random.Rng) -> Text {
  grains = new_grains(edit rng, count)
  scans = List.filled_by(count, i => grains[i].row("{i}", "{i % 5}", edit rng, wavelengths))
  wheat.file_of_rows(scans, wavelengths)
}

fn count_estimates(answers: [Answer]) -> Int {
  answers.count(answer => answer.verdict is :estimate(_))
}

test "most ordinary loads from new sites get a figure, and it's close to the truth" {
  seed = u32(each(0..5))
  var rng = random.stream(seed, 2)
  grains = new_grains(edit rng, 200)

  var squares = List<F64>()
  for i, answer in assess(model_of(wheat.calibration_file(seed)), grains, edit rng) {
    if answer.verdict is :estimate(protein) { squares.push((protein - grains[i].protein).powi(2)) }
  }

  expect squares.size >= 170
  expect rows.mean(squares).sqrt() < 0.2
}

test "loads are smoothed as the calibration was, whatever the window" {
  var rng = random.new(1)
  model = calibrate(spectra.parse(wheat.calibration_file(1)), each(5, 7, 21), 15).model
  errors = figure_errors(model, new_grains(edit rng, 100), edit rng)
  expect errors.size >= 85 and errors.all(error => error.abs() < 0.6)
}

test "unfamiliar grain gets no figure" {
  var rng = random.new(1)
  grains = [
    Grain { protein: 12.0 },
    Grain { protein: 12.0, foreign: 1.0 },
    Grain { protein: 12.0, moisture: 19.0 },
    Grain { protein: 12.0, starch: 75.0 },
    Grain { protein: 15.8 },
  ]

  verdicts =
    assess(model_of(wheat.calibration_file(1)), grains, edit rng).map(answer => answer.verdict)
  expect verdicts[0] is :estimate(_)
  expect verdicts[1] == :laboratory(:unexplained)
  expect verdicts[2] == :laboratory(:unexplained)  // So much water also bends the corrected shape.
  expect verdicts[3] == :laboratory(:extreme)
  expect verdicts[4] == :laboratory(:out_of_range)
}

fn verdict_on_two_scans(model: Model, proteins: [F64; 2]) -> verdict.Verdict {
  var rng = random.new(1)
  loads = proteins.map(protein => Load { sample: "A", scan: Grain { protein }.scan(edit rng) })
  model.assess(spectra.parse_loads(wheat.file_of_loads(loads)))[0].verdict
}

// The held-out error is 0.16, so two scans may be about 0.95 points apart.
test "scans of two different loads under one name get no figure" {
  model = model_of(wheat.calibration_file(1))
  expect verdict_on_two_scans(model, [11.7, 12.3]) is :estimate(_)
  expect verdict_on_two_scans(model, [11.3, 12.7]) == :laboratory(:scans_disagree)
}

test "noise gets no figure" (seed: u32) {
  var rng = random.new(seed)
  size = 10.0.powi(rng.between(-3, 300))
  noise = wheat.wavelengths.map(_ => size * rng.normal())
  loads = spectra.parse_loads(wheat.file_of_loads([Load { sample: "A", scan: noise }]))
  expect model_of(wheat.calibration_file(1)).assess(loads)[0].verdict == :laboratory(:unexplained)
}

test "a contaminated calibration sample doesn't let equally contaminated loads through" {
  var rng = random.new(1)
  odd = Grain { protein: 12.0, foreign: each(1.0, 5.0) }
  model = model_of(wheat.with_x(wheat.calibration_file(1), [odd], edit rng))
  expect count_estimates(assess(model, List.filled(50, odd), edit rng)) == 0
}

// A laboratory may scan one check sample every morning.
fn with_check_sample(grain: Grain, scans: Size, edit rng: random.Rng) -> Text {
  wheat.with_x(wheat.calibration_file(1), List.filled(scans, grain), edit rng, grain.protein)
}

test "a sample that's scanned very often doesn't send ordinary loads to the laboratory" {
  var rng = random.new(1)
  model = model_of(with_check_sample(Grain { protein: 12.0 }, 400, edit rng))
  expect count_estimates(assess(model, new_grains(edit rng, 200), edit rng)) >= 170
}

test "an odd sample that's scanned very often doesn't become the usual" {
  var rng = random.new(1)
  odd = Grain { protein: 12.0, foreign: 1.0 }
  model = model_of(with_check_sample(odd, 130, edit rng))
  expect count_estimates(assess(model, List.filled(50, odd), edit rng)) == 0
}

type SampleNumber = Int where 0 <= it <= 60
type Copies = Int where 1 <= it <= 150
type Repeats = List<(SampleNumber, Copies)> where it.size <= 3

// Every number that a load's answer depends on, besides its own spectrum.
fn Calibration.numbers(self) -> List<F64> {
  limits = @model.limits
  probe = @model.regression.read(@references.all[0].mean_scan)
  [limits.distance, limits.residual, limits.repeat_gap, probe.protein, probe.distance]
    + [limits.lowest_protein, limits.highest_protein, probe.residual]
}

fn Calibration.recheck_names(self) -> Set<Text> {
  lines = report.describe(self).lines().filter(line => line.starts_with("  ") and line.has(':'))
  Set.of(lines.map(line => "{line.cut(':').0.trim()}"))
}

test "how often a sample's scans are listed changes no limit and no recheck" (repeats: Repeats) {
  var rng = random.new(1)
  file = with_check_sample(Grain { protein: 12.0, foreign: 2.0 }, 2, edit rng)
  lines = file.lines()
  var repeated = copy file
  for (sample, copies) in repeats {
    repeated.add("{lines[1 + 2 * sample]}\n{lines[2 + 2 * sample]}\n".repeat(copies))
  }

  before = calibrate(spectra.parse(file), 11, 6)
  after = calibrate(spectra.parse(repeated), 11, 6)
  for i, number in after.numbers() { expect (number / before.numbers()[i]).is_near(1.0, 1e-6) }
  expect after.recheck_names() == before.recheck_names()
}

fn contaminated(edit rng: random.Rng, foreign: F64) -> List<Grain> {
  new_grains(edit rng, 100).map(grain => Grain { ..grain, foreign })
}

// How far each figure is from the truth, for the loads that get one.
fn figure_errors(model: Model, grains: [Grain], edit rng: random.Rng) -> List<F64> {
  var errors = List<F64>()
  for i, answer in assess(model, grains, edit rng) {
    if answer.verdict is :estimate(protein) { errors.push(protein - grains[i].protein) }
  }

  errors
}

// The model learns from a sample that's kept, so milder loads are no longer unfamiliar. That
// mustn't be hidden, or cost a grower more than the report's error says.
test "milder loads that an odd sample lets through are read as well as the report says" {
  seed = u32(each(1, 2))
  var rng = random.stream(seed, 4)
  odd = Grain { protein: 12.0, foreign: each(2.0, 5.0, 10.0) }
  file = wheat.with_x(wheat.calibration_file(seed), [odd], edit rng)
  if seed == 1 and odd.foreign == 10.0 {  // This one would widen the Q limit.
    expect calibrate(spectra.parse(file), 11, 15) fails Refusal.spoiled(["X"])
    return
  }

  fitted = calibrate(spectra.parse(file), 11, 15)
  expect report.describe(fitted).contains("\n  X: spectrum ")

  errors = [0.05, 0.2, 0.5].flat_map(share => {
    figure_errors(fitted.model, contaminated(edit rng, share * odd.foreign), edit rng)
  })

  expect rows.sum_of_squares(errors)
    <= F64(errors.size) * (1.5 * fitted.errors[fitted.factors()]).powi(2)
}

// Whether it does depends on whether validation gives the contaminant a factor of its own.
test "one odd sample among 240 can let milder loads through, and removing it stops them" {
  var most_let_through = 0
  for seed in 1..=4 {
    var rng = random.new(u32(seed))
    clean = single_scans(240, wheat.wavelengths, edit rng)
    spoiled = wheat.with_x(clean, [Grain { protein: 12.0, foreign: 5.0 }], edit rng, site: "0")
    mild = contaminated(edit rng, 1.0)

    errors = figure_errors(model_of(spoiled), mild, edit rng)
    expect errors.all(error => error.abs() < 0.5)
    expect figure_errors(model_of(clean), mild, edit rng).is_empty()
    most_let_through = max(most_let_through, errors.size)
  }

  expect most_let_through > 50  // README.md warns of this, so change both together.
}

test "with no odd sample, a trace of contamination gets no figure" {
  seed = u32(each(0..5))
  var rng = random.stream(seed, 5)
  model = model_of(wheat.calibration_file(seed))
  expect figure_errors(model, contaminated(edit rng, 0.4), edit rng).is_empty()
}

test "a wild calibration scan that spoils the validation is named" {
  var rng = random.new(1)
  wild = Grain { protein: 12.0, foreign: 50.0 }
  file = wheat.with_x(wheat.calibration_file(1), [wild], edit rng)
  expect model_of(file) fails Refusal.no_signal(["X"])
}

// How many of 100 loads get a figure, though they have a band that no calibration sample has.
fn strangers_let_through(model: Model, edit rng: random.Rng) -> Int {
  strangers = contaminated(edit rng, 1.0).map(grain => Grain { ..grain, foreign_at: 945.0 })
  count_estimates(assess(model, strangers, edit rng))
}

test "a bad scan or a mistyped result that would let another contaminant through gives no model" {
  var rng = random.stream(1, 4)
  (foreign, result) = each((0.0, 31.0), (10.0, 12.0))
  grain = Grain { protein: 12.0, foreign }
  file = wheat.with_x(wheat.calibration_file(1), [grain], edit rng, result)
  expect strangers_let_through(learn(spectra.parse(file), 11, 20).model, edit rng) > 50
  expect model_of(file) fails Refusal.spoiled(["X"])
}

// Nineteen samples near 12%, and two good ones above 14%.
const narrow: [u8] = embed "../test/data/narrow.csv"

const narrow_report = """
  Samples: 21 from 3 sites, in 21 scans of 21 wavelengths
  Protein: 11.70 to 14.70%
  Factors: 4
  Error at held-out sites: 0.281 points of protein

  factors  error
        0  0.797
        1  0.849
        2  0.669
        3  0.414
        4  0.281  chosen
        5  0.330
        6  0.361

  site   samples  error    bias
  North        7  0.284   0.073
  South        7  0.261  -0.171
  East         7  0.297   0.068

  """

test "if the samples that aren't wild give no model by themselves, the fit stands" {
  file = spectra.parse(narrow)
  fitted = calibrate(file, 11, 6)
  expect report.describe(fitted) == narrow_report

  suspects = validation.wild(fitted.trials, 6)
  expect suspects == ["N7", "S7"]
  expect learn(file.without(suspects), 11, 6) fails Refusal.no_signal(_)
}

type Seed = u32 where it < 10
type Foreign = Int where 0 <= it <= 50
type LabResult = Int where 1 <= it <= 99
type Fault = contaminated(Foreign) | mistyped(LabResult)
type Site = Int where 0 <= it < 5

test "whatever is wrong with one sample, it's named in a refusal or unfamiliar loads get no figure" (
  seed: Seed,
  site: Site,
  fault: Fault,
) {
  var rng = random.stream(seed, 6)
  (foreign, result) = match fault {
    :contaminated(amount) => (F64(amount), 12)
    :mistyped(typed) => (0.0, Int(typed))
  }

  grain = Grain { protein: 12.0, foreign }
  file =
    wheat.with_x(wheat.calibration_file(seed), [grain], edit rng, F64(result), wheat.sites[site])
  model = model_of(file) catch Refusal(refusal) {
    expect "{refusal}".contains("; recheck sample X")
    expect foreign > 1.0 or (result - 12).abs() > 1  // A sample that's about right is no reason.
    return
  }

  expect strangers_let_through(model, edit rng) == 0
  expect count_estimates(assess(model, new_grains(edit rng, 100), edit rng)) >= 75
}

test "one site with nearly all the samples doesn't widen the limits" {
  var rng = random.new(1)
  grains = new_grains(edit rng, 60)
  file = wheat.file_of_rows(List.filled_by(60, i => {
    grains[i].row("{i}", if i < 5 { "Small" } else { "Large" }, edit rng)
  }))

  odd = Grain { protein: 12.0, foreign: 1.0 }
  expect count_estimates(assess(model_of(file), List.filled(50, odd), edit rng)) == 0
}

// With many wavelengths, one instrument's scans all have much the same Q.
const fine_wavelengths: List<F64> = List.filled_by(201, i => 850.0 + F64(i))

// The grains go to the sites in turn, and each site has its own noise.
fn scanned_at(noises: [F64], grains: [Grain], edit rng: random.Rng) -> Text {
  scans = List.filled_by(grains.size, i => {
    site = i % noises.size
    exact = grains[i].row("{i}", "{site}", edit rng, fine_wavelengths, noises[site])
    Row { ..exact, protein: exact.protein + 0.1 * rng.normal() }
  })

  wheat.file_of_rows(scans, fine_wavelengths)
}

type Noise = Int where 1 <= it <= 8
type Instruments = List<Noise> where 1 <= it.size <= 3

test "whatever the instruments, no figure goes to a scan with four times the calibration's largest Q" (
  seed: u32,
  instruments: Instruments,
) {
  var rng = random.new(seed)
  noises = instruments.flat_map(noise => [1.0, F64(noise)])
  file = spectra.parse(scanned_at(noises, new_grains(edit rng, 48), edit rng))
  model = learn(file, 11, 6).model
  preprocessor = Preprocessor(fine_wavelengths, 11)
  largest = try file.scans.map(scan => residual_of(model, preprocessor, scan)).max()

  grains =
    List.filled_by(40, i => Grain { protein: 11.0, foreign: 0.1 * F64(i), foreign_at: 910.0 })
  loads = spectra.parse_loads(scanned_at([1.0], grains, edit rng))
  for i, answer in model.assess(loads) {
    if answer.verdict is :estimate(_) {
      expect residual_of(model, preprocessor, loads.scans[i]) <= 4.0 * largest
    }
  }
}

fn residual_of(model: Model, preprocessor: Preprocessor, scan: spectra.Scan) -> F64 {
  model.regression.read(preprocessor.apply(scan.absorbances) else panic("it isn't flat")).residual
}

test "mixed instruments stop the loads that noisy ones do, and pass ordinary ones" {
  noises = each([1.0, 1.0, 5.0, 5.0], [5.0, 5.0, 5.0, 5.0], [1.0, 1.0, 1.0, 1.0])
  var rng = random.stream(u32(each(0..5)), 7)
  model = model_of(scanned_at(noises, new_grains(edit rng, 120), edit rng))

  odd = List.filled(100, Grain { protein: 11.0, foreign: 1.2, foreign_at: 910.0 })
  expect count_estimates(model.assess(spectra.parse_loads(scanned_at([1.0], odd, edit rng)))) == 0

  ordinary = spectra.parse_loads(scanned_at(noises, new_grains(edit rng, 200), edit rng))
  expect count_estimates(model.assess(ordinary)) >= 180
}

// README.md warns of this, so change both together.
test "among mixed instruments, one very noisy scan lets contaminated loads through unnoticed" {
  var rng = random.stream(0, 7)
  clean = scanned_at([1.0, 1.0, 5.0, 5.0], new_grains(edit rng, 119), edit rng)
  noisy = Grain { protein: 12.0 }.row("X", "3", edit rng, fine_wavelengths, 10.0)
  fitted = calibrate(spectra.parse(clean + noisy.line()), 11, 15)
  expect not fitted.recheck_names().has("X")

  odd = List.filled(100, Grain { protein: 11.0, foreign: 1.2, foreign_at: 910.0 })
  loads = spectra.parse_loads(scanned_at([1.0], odd, edit rng))
  expect count_estimates(fitted.model.assess(loads)) > 50
}

// README.md warns of this, so change both together.
test "too few factors let another contaminant through, and the held-out error shows it" {
  var rng = random.new(1)
  file = wheat.calibration_file(1)
  expect strangers_let_through(model_of(file), edit rng) == 0

  // With only A1 and A2 outside the largest site, just one factor can be tried.
  var lopsided = file.replace("A1,Ashby", "A1,Small").replace("A2,Ashby", "A2,Small")
  for site in wheat.sites { lopsided = lopsided.replace(site, "Large") }

  for fitted in [
    calibrate(spectra.parse(file), 11, 1),
    calibrate(spectra.parse(lopsided), 11, 15),
  ] {
    expect fitted.factors() == 1 and fitted.errors[1] > 1.0
    expect strangers_let_through(fitted.model, edit rng) > 50
  }
}

// README.md warns of this, so change both together.
test "a very small calibration can meet the error limit and still let another contaminant through" {
  var rng = random.new(56)
  fitted = calibrate(spectra.parse(single_scans(4, wheat.wavelengths, edit rng)), 11, 15)
  fitted.check_error(0.4)
  expect strangers_let_through(fitted.model, edit rng) > 0
}

// README.md warns of this, so change both together. Where the results lie close together, even a
// poor reading of them is near.
test "a calibration that's short of factors can meet the error limit and let a contaminant through" {
  var rng = random.new(1)
  usual = new_grains(edit rng, 60)
  file = wheat.file_of_rows(List.filled_by(60, i => {
    Grain { ..usual[i], protein: 11.2 + 1.6 * rng.float() }.row("{i}", "{i % 5}", edit rng)
  }))

  fitted = calibrate(spectra.parse(file), 11, 2)
  fitted.check_error(0.4)
  expect strangers_let_through(fitted.model, edit rng) > 0
}

// README.md warns of this, so change both together.
test "a mistyped result that's kept widens the protein range and the limit on repeat scans" {
  var rng = random.new(1)
  file = wheat.with_x(wheat.calibration_file(1), [Grain { protein: 12.0 }], edit rng, result: 21.0)
  fitted = calibrate(spectra.parse(file), 11, 15)
  expect fitted.recheck_names().has("X") and fitted.model.limits.highest_protein == 21.0
  expect verdict_on_two_scans(fitted.model, [10.0, 14.0]) is :estimate(_)
  expect fitted.check_error(0.4) fails Refusal.too_poor(_, _, ["X"])
}

// A window of 11 leaves only two numbers of each spectrum, and a window of 5 leaves ten.
test "factors that use up the smoothed spectrum give no model, and fewer do" {
  var rng = random.new(u32(each(0..3)))
  wavelengths = List.filled_by(11, i => 850.0 + 20.0 * F64(i))
  file = spectra.parse(single_scans(60, wavelengths, edit rng))
  expect calibrate(file, 11, 15) fails Refusal.nothing_left(2)
  expect calibrate(file, 5, 15) fails Refusal.nothing_left(10)

  grains = [Grain { protein: 12.0 }, Grain { protein: 12.0, foreign: 2.0 }]
  loads = spectra.parse_loads(wheat.scanned_loads(grains, edit rng, wavelengths))
  answers = calibrate(file, 5, 3).model.assess(loads)
  expect answers[0].verdict is :estimate(_)
  expect answers[1].verdict == :laboratory(:unexplained)
}

test "a model from few wavelengths always leaves Q something to measure" {
  var rng = random.new(1)
  count = each(11..=16)
  wavelengths = List.filled_by(count, i => 850.0 + 200.0 * F64(i) / F64(count - 1))
  file = spectra.parse(single_scans(60, wavelengths, edit rng))
  fitted = calibrate(file, each(5, 7, 11), 15) catch Refusal.nothing_left(_) { return }
  expect fitted.model.limits.residual > 1e-12
}

// Each spectrum is a blend of two shapes, with no noise, so two factors explain it exactly.
fn blend(share: F64) -> List<F64> {
  wheat.wavelengths.map(at => (at / 40.0).sin() + share * (at / 25.0).cos())
}

test "rounding error sends no load to the laboratory" {
  file = wheat.file_of_rows(List.filled_by(31, i => Row {
    sample: "{i}",
    site: "{i % 5}",
    protein: 10.0 + F64(i) / 10.0,
    scan: blend(F64(i) / 30.0),
  }))

  model = model_of(file)
  expect model.regression.factors.size == 2

  var rng = random.new(1)
  real = Load { sample: "wheat", scan: Grain { protein: 12.0 }.scan(edit rng) }
  blends = List.filled_by(500, i => Load { sample: "{i}", scan: blend(0.2 + 0.6 * rng.float()) })
  answers = model.assess(spectra.parse_loads(wheat.file_of_loads([real] + blends)))
  expect answers[0].verdict == :laboratory(:unexplained)
  expect count_estimates(answers) == 500
}

test "other loads in the file don't affect a load's answer" {
  var rng = random.new(1)
  model = model_of(wheat.calibration_file(1))
  file = wheat.scanned_loads(
    new_grains(edit rng, 20) + [Grain { protein: 12.0, foreign: 9.0 }],
    edit rng,
  )
  lines = file.lines()
  for i, answer in model.assess(spectra.parse_loads(file)) {
    expect model.assess(spectra.parse_loads("{lines[0]}\n{lines[i + 1]}")) == [answer]
  }
}

// A split that separated repeat scans would find these results easy to predict.
test "results that have nothing to do with the spectra give no model" {
  seed = u32(each(0..5))
  var rng = random.stream(seed, 3)
  expect model_of(wheat.labeled_file(seed, _ => 12.0 + rng.normal())) fails Refusal.no_signal(_)
}

test "results that are all the same give no model" {
  expect model_of(wheat.labeled_file(1, _ => 12.3)) fails Refusal.no_signal(_)
}

test "a refusal says what to mend" {
  expect "{Refusal.too_few_sites}" == "holding out a site needs samples from at least two sites"
  expect "{Refusal.no_signal(["X", "Y"])}".ends_with("; recheck sample X; recheck sample Y")
  expect "{Refusal.spoiled(["X"])}"
    == "badly misread samples would let unfamiliar loads get a figure; recheck sample X"
  expect "{Refusal.nothing_left(2)}".ends_with("try a narrower --window, or --max-factors below 2")
}

fn calibrate_small(wavelengths: Str, rows: Str) -> Calibration {
  calibrate(spectra.parse("sample,site,protein,{wavelengths}\n{rows}"), 5, 20)
}

test "a file with too little in it gives no model" {
  one_site = "A,North,10,1,2,3,4,5\nB,North,12,1,2,4,4,5\n"
  expect calibrate_small("1,2,3,4", "") fails Refusal.too_few_wavelengths
  expect calibrate_small(each("1,2,4,3,5", "1,2,2.0,3,4"), "") fails Refusal.unordered
  expect calibrate_small("1,2,3,4,5", each("", one_site)) fails Refusal.too_few_sites
  expect calibrate_small("1,2,3,4,5", "{one_site}C,South,11,1,2,5,4,5\n") fails Refusal.no_signal(_)
}

type Level = Int where 0 <= it <= 3
data SmallRow { site: Level, protein: Level, absorbances: [Level; 5] }

test "tiny and degenerate files give a model or a refusal" (small_rows: List<SmallRow>) {
  // Drawn rows alone seldom give a model.
  with_signal = "A,0,10,0,1,2,3,4\nB,1,11,0,2,3,4,4\nC,0,12,0,3,4,5,4\nD,1,13,0,4,5,6,4\n"
  var text: Text = each("", with_signal)
  for i, row in small_rows {
    text.add("{i},{row.site},{10 + row.protein},{row.absorbances.map(a => "{a}").join(",")}\n")
  }

  calibration = calibrate_small(each("1,2,3,4,5", "1,2,3,4,1e300"), text) catch _ { return }
  expect calibration.model.limits.distance.is_finite()
  expect calibration.model.limits.residual.is_finite()
}
