import random
import ./bad_file { BadFile, Problem }
import ./spectra

// With no slope, it reads a rising spectrum as exactly 12.
const uncorrected = Model {
  ..model.five_wavelength_model([1.0, 2.0, 3.0, 4.0, 5.0], slope: 0.0),
  learned: ["Müller 1", "K2"],
}

const rising = "1,2,3,4,5"
const falling = "5,4,3,2,1"
const flat = "1,1,1,1,1"

fn results_of(rows: Str) -> Spectra { spectra.parse("sample,site,protein,1,2,3,4,5\n{rows}") }

test "each sample counts once, under the first kind that fits" {
  results = results_of("""
    K2,South,11,{flat}
    A,North,11.5,{rising}
    MÜLLER  1,North,11,{rising}
    B,North,11,{rising}
    C,South,12.25,{rising}
    A,North,11.5,{rising}
    B,North,11,{falling}
    D,North,11,{flat}
    K2,South,11,{rising}
    K 2,North,13,{rising}
    """)

  expect tally(uncorrected, results).values() == [
    Tally { site: "South", learned: 1, compared: [Comparison { sample: "C", error: -0.25 }] },
    Tally {
      site: "North",
      learned: 1,
      laboratory: 2,
      compared: [Comparison { sample: "A", error: 0.5 }, Comparison { sample: "K 2", error: -1.0 }],
    },
  ]
}

test "a learned sample is known in Turkish capitals" {
  used = Model { ..uncorrected, learned: ["Işık 1", "ipek"] }
  results = results_of("IŞIK 1,North,11,{rising}\nİPEK,North,11,{rising}\n")
  expect tally(used, results).values() == [Tally { site: "North", learned: 2 }]
}

test "a correction has no say in which samples are compared" {
  (figure, correction, compared) = each((14.75, 0.5, 1), (15.25, -0.5, 0))
  var corrected = Model { ..uncorrected, corrections: Map.of_pairs([("north", correction)]) }
  corrected.regression.mean_protein = figure
  expect tally(corrected, results_of("A,North,15,{rising}")).values()[0].compared.size == compared
}

test "a sample takes one place, as late as its first row, and keeps all its scans" {
  results = results_of("""
    A,South,11,{rising}
    B,North,11,{rising}
    C,North,11.5,{rising}
    D,South,11,{rising}
    E,South,12.25,{rising}
    E,South,12.25,{rising}
    F,North,11,{rising}
    D,South,11,{falling}
    A,South,11,{rising}
    B,North,11,{flat}
    """)

  expect tally(uncorrected, results, 2).values() == [
    Tally { site: "South", laboratory: 1, compared: [Comparison { sample: "E", error: -0.25 }] },
    Tally {
      site: "North",
      compared: [Comparison { sample: "C", error: 0.5 }, Comparison { sample: "F", error: 1.0 }],
    },
  ]
}

test "results are read as strictly as a calibration, even a sample that isn't compared" {
  (name, scan) = each(("A", rising), ("A", flat), ("K2", rising))
  (second, expected) = each(
    ("{name},North,", Problem.no_protein),
    ("{name},North,13", Problem.two_proteins(name)),
    ("{name},South,12", Problem.two_sites(name)),
    ("{name.lower_ascii()},North,12", Problem.respelled(name.lower_ascii(), name)),
    ("B,north,12", Problem.respelled("north", "North")),
    ("Müller 1,,12", Problem.no_site),
    ("Müller 1,North,", Problem.no_protein),
  )

  results = results_of("{name},North,12,{scan}\n{second},{scan}\n")
  _ = tally(uncorrected, results) catch BadFile(refusal) {
    expect refusal == BadFile { line: 3, problem: expected }
    return
  }

  panic("the results were accepted")
}

test "results with no samples, or with other wavelengths, are refused" {
  expect tally(uncorrected, results_of("")) fails NoSamples {}
  shifted = spectra.parse("sample,site,protein,1,2,3,4,6\nK2,North,12,{rising}\n")
  expect tally(uncorrected, shifted) fails model.WrongWavelengths.value(4, _, _)
}

// The samples are named by their positions.
fn finding_of(errors: [F64], present: Correction = 0.0, max_error: F64 = 0.4) -> Finding {
  compared = List.filled_by(errors.size, i => Comparison { sample: "{i}", error: errors[i] })
  Tally { site: "North", compared }.finding(present, max_error)
}

fn just_above(number: F64) -> F64 { F64.from_bits(number.bits() + 1) }

test "a bias needs one sample, a spread two, and any other status five" {
  expect finding_of([], 0.25)
    == Finding { site: "North", learned: 0, laboratory: 0, compared: 0, correction: 0.25 }
  expect finding_of([0.5], 0.25).bias == 0.75 and finding_of([0.5]).spread is none
  expect finding_of([0.0, 2.0]).spread == 2.0.sqrt()
  expect finding_of([0.5; 4]).status == :too_few and finding_of([0.5; 4], 0.25).correction == 0.25
  expect finding_of([0.0, 0.0, 0.0, 3.0]) is Finding { status: :too_few, recheck: none, .. }
  expect finding_of([0.5; 5]).status == :biased
}

test "a site is erratic if its spread is above the limit, whatever its bias" {
  middle = each(0.0, 0.875, 2.0)
  errors = [0.0, 0.5, -0.5, -0.5, 0.5].map(deviation => middle + deviation)
  expect finding_of(errors, 0.25, 0.5).spread == 0.5
  expect finding_of(errors, 0.25, 0.5).status != :erratic
  expect finding_of(errors, 0.25, 0.5).recheck is none

  erratic = finding_of(errors, 0.25, 0.4999)
  expect erratic.status == :erratic and erratic.correction == 0.25
  expect erratic.recheck == "1"  // Four are equally far.
}

test "the sample to recheck is the furthest from the bias, and not from 0" {
  expect finding_of([2.0, 2.0, 2.0, 0.0, 2.0], 0.5).recheck == "3"
}

test "a bias is ok up to 0.1, or up to three standard errors" {
  side = each(-1.0, 1.0)
  expect finding_of([0.0; 5], side * 0.1).status == :ok
  expect finding_of([0.0; 5], side * just_above(0.1)).status == :biased

  // Nine samples with a spread of 0.25 have three standard errors of 0.25.
  errors = [0.0, 0.25, 0.25, 0.25, 0.25, -0.25, -0.25, -0.25, -0.25]
  expect finding_of(errors, side * 0.25).status == :ok
  expect finding_of(errors, side * 0.25).correction == side * 0.25
  expect finding_of(errors, side * just_above(0.25)).status == :biased
}

test "a site needs service if its whole correction would be more than a point" {
  side = each(-1.0, 1.0)
  expect finding_of([side; 5]).status == :biased and finding_of([side; 5]).correction == -side

  // It's the correction that's limited, and not the bias.
  large_bias = finding_of([side * 0.75; 5], side * 0.75)
  expect large_bias.bias == side * 1.5 and large_bias.correction == -side * 0.75
  small_bias = finding_of([side * 1.001; 5], -side * 0.75)
  expect small_bias.status == :service and small_bias.correction == -side * 0.75
  expect finding_of([side * 1.001; 5], -side).status == :ok
}

test "a site's present correction is found in any spelling" {
  corrected = Model { ..uncorrected, corrections: Map.of_pairs([("north", 0.25), ("east", 0.5)]) }
  findings = check(corrected, results_of("A,South,11,{rising}\nB,NORTH,11,{rising}\n"), 0.4)
  expect findings.map(finding => "{finding.site} {finding.bias else 0.0} {finding.correction}")
    == ["South 1 0", "NORTH 1.25 0.25"]
}

type Farm = north | south | east
type Shape = ordinary | odd | known
type Tenths = Int where -13 <= it <= 13
type Noise = Int where -4 <= it <= 4
type Noises = List<(Shape, Noise)> where it.size <= 9

// A site's present correction, how far its instrument is off, and its samples beyond the first
// four.
data Season { farm: Farm, present: Correction, drift: Tenths, samples: Noises }

data Row { name: Text, site: Text, protein: F64, shape: Shape }

fn rows_of(seasons: [Season]) -> List<Row> {
  var all = List<Row>()
  for season in seasons {
    for (shape, noise) in season.samples + List.filled(4, (Shape.ordinary, Noise(0))) {
      protein = 12.0 - 0.1003 * F64(season.drift) - 0.17 * F64(noise)
      all.push(Row { name: "S{all.size}", site: season.farm.name.upper_ascii(), protein, shape })
    }
  }

  all
}

fn model_for(seasons: [Season]) -> Model {
  learned = rows_of(seasons).filter(row => row.shape is :known).map(row => row.name.lower_ascii())
  corrections = Map.of(seasons, season => ("{season.farm.name}", season.present))
  Model { ..uncorrected, learned, corrections: corrections }
}

fn file_of(all: [Row]) -> Spectra {
  lines = all.map(row => {
    "{row.name},{row.site},{row.protein},{if row.shape is :odd { falling } else { rising }}\n"
  })

  results_of(lines.join(""))
}

// This follows README.md's table of statuses, for a --max-error of 0.25. Unlike the code, it adds
// the correction to each difference.
fn plain_outcome(all: [Row], present: F64) -> (Status, F64) {
  differences = all.filter(row => row.shape is :ordinary).map(row => 12.0 + present - row.protein)
  n = F64(differences.size)
  if n < 5.0 { return (:too_few, present) }

  var bias = 0.0, squares = 0.0
  for difference in differences { bias += difference / n }
  for difference in differences { squares += (difference - bias).powi(2) }
  spread = (squares / (n - 1.0)).sqrt()
  if spread > 0.25 { return (:erratic, present) }
  if bias.abs() <= max(0.1, 3.0 * spread / n.sqrt()) { return (:ok, present) }
  if (present - bias).abs() > 1.0 { return (:service, present) }
  (:biased, present - bias)
}

type Seasons = List<Season> where 1 <= it.size <= 3

test "the statuses and the saved corrections agree with a plain version" (seasons: Seasons) {
  all = rows_of(seasons)
  var before = model_for(seasons)
  before.corrections["absent"] = 0.5
  findings = check(before, file_of(all), 0.25)
  after = corrected(before, findings)

  sites = all.group_by(row => copy row.site)
  expect findings.map(finding => copy finding.site) == sites.keys()
  for finding in findings {
    (status, correction) = plain_outcome(sites[finding.site], before.correction(finding.site))
    expect finding.status == status and finding.correction.is_near(correction, 1e-12)
    expect after.correction(finding.site) == finding.correction
  }

  expect after.correction("Absent") == 0.5
  expect Model { ..after, corrections: before.corrections } == before
}

test "checking the same results again changes no correction" (seasons: Seasons, places: Places) {
  results = file_of(rows_of(seasons))
  first = model_for(seasons)
  for last in [none, some(Int(places))] {
    saved = model.decode(corrected(first, check(first, results, 0.25, last)).encode())
    expect corrected(saved, check(saved, results, 0.25, last)) == saved
  }
}

test "a learned sample's result affects nothing" (seasons: Seasons, protein: spectra.Protein) {
  all = rows_of(seasons)
  changed = all.map(row => if row.shape is :known { Row { ..row, protein } } else { copy row })
  used = model_for(seasons)
  expect check(used, file_of(changed), 0.25) == check(used, file_of(all), 0.25)
}

type Places = Int where 5 <= it <= 12
type Rescans = List<Size> where it.size <= 4

// The sites' samples are shuffled together, and some are scanned again at the end of the file.
data Harvest { seasons: Seasons, seed: u32, rescans: Rescans, last: Places }

fn Harvest.samples(self) -> List<Row> {
  var all = rows_of(@seasons), rng = random.new(@seed)
  rng.shuffle(edit all)
  all
}

fn Harvest.check(self, all: [Row], last: Int?) -> List<Finding> {
  repeats = @rescans.map(at => copy all[at % all.size])
  check(model_for(@seasons), file_of(all + repeats), 0.25, last)
}

// Trims each site's samples by hand.
fn plain_latest(all: [Row], last: Size) -> List<Row> {
  all.group_by(row => copy row.site).values().flat_map(own => copy own.last_items(last))
}

test "the latest samples give what a file trimmed by hand does" (harvest: Harvest) {
  all = harvest.samples()
  expect harvest.check(all, harvest.last) == harvest.check(plain_latest(all, harvest.last), none)
}

test "a site's counts add up to its places, or to its samples if it has fewer" (harvest: Harvest) {
  all = harvest.samples()
  for finding in harvest.check(all, harvest.last) {
    expect finding.learned + finding.laboratory + finding.compared
      == min(all.count(row => row.site == finding.site), harvest.last)
  }
}

test "a site is judged as if the file had no other" (harvest: Harvest) {
  all = harvest.samples()
  for finding in harvest.check(all, harvest.last) {
    expect harvest.check(all.filter(row => row.site == finding.site), harvest.last) == [finding]
  }
}

test "the spectrum and result of a sample that's set aside affect nothing" (
  harvest: Harvest,
  protein: spectra.Protein,
  shape: Shape,
) {
  all = harvest.samples()
  kept = plain_latest(all, harvest.last)
  changed = all.map(row => if kept.has(row) { copy row } else { Row { ..row, protein, shape } })
  expect harvest.check(changed, harvest.last) == harvest.check(all, harvest.last)
}

test "a learned sample's spectrum and result affect nothing, even with --last" (
  harvest: Harvest,
  protein: spectra.Protein,
  shape: Shape,
) {
  all = harvest.samples()
  changed =
    all.map(row => if row.shape is :known { Row { ..row, protein, shape } } else { copy row })
  expect harvest.check(changed, harvest.last) == harvest.check(all, harvest.last)
}

test "without --last, taking out the learned samples changes only their count" (harvest: Harvest) {
  all = harvest.samples()
  with_learned = harvest.check(all, none)
  for finding in harvest.check(all.filter(row => row.shape is not :known), none) {
    expect with_learned.any(other => Finding { ..other, learned: 0 } == finding)
  }
}
