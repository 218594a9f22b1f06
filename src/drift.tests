import ./pls { Factor, Regression }
import ./spectra { BadFile }
import ./verdict { Limits }

// It reads a rising spectrum as exactly 12, and gives a falling or a flat one no figure.
const uncorrected = Model {
  wavelengths: [1.0, 2.0, 3.0, 4.0, 5.0],
  window: 5,
  limits: Limits {
    distance: 9.0,
    residual: 0.5,
    lowest_protein: 9.0,
    highest_protein: 15.0,
    repeat_gap: 0.5,
  },
  learned: ["Müller 1", "K2"],
  regression: Regression {
    mean_spectrum: [-1.26, -0.63, 0.0, 0.63, 1.26],
    mean_protein: 12.0,
    factors: [
      Factor {
        weights: [0.0, 0.0, 1.0, 0.0, 0.0],
        loadings: [-2.0, 0.5, 1.0, 0.5, -2.0],
        slope: 0.0,
        score_variance: 1.0,
      },
    ],
  },
}

const rising = "1,2,3,4,5"
const falling = "5,4,3,2,1"
const flat = "1,1,1,1,1"

fn results_of(rows: Str) -> Spectra { spectra.parse("sample,site,protein,1,2,3,4,5\n{rows}") }

test "each sample counts once, under the first kind that fits" {
  results = results_of("""
    K2,South,11,{flat}
    A,North,11.5,{rising}
    MÜLLER  1,North,11,{rising}
    B,North,11,{rising}
    C,South,12.25,{rising}
    A,North,11.5,{rising}
    B,North,11,{falling}
    D,North,11,{flat}
    K2,South,11,{rising}
    K 2,North,13,{rising}
    """)

  expect tally(uncorrected, results).values() == [
    Tally { site: "South", learned: 1, compared: [Comparison { sample: "C", error: -0.25 }] },
    Tally {
      site: "North",
      learned: 1,
      laboratory: 2,
      compared: [Comparison { sample: "A", error: 0.5 }, Comparison { sample: "K 2", error: -1.0 }],
    },
  ]
}

test "a correction has no say in which samples are compared" {
  (figure, correction, compared) = each((14.75, 0.5, 1), (15.25, -0.5, 0))
  var corrected = Model { ..uncorrected, corrections: Map.of_pairs([("north", correction)]) }
  corrected.regression.mean_protein = figure
  expect tally(corrected, results_of("A,North,15,{rising}")).values()[0].compared.size == compared
}

test "results are read as strictly as a calibration, even a sample that isn't compared" {
  (name, scan) = each(("A", rising), ("A", flat), ("K2", rising))
  (second, expected) = each(
    ("{name},North,", spectra.Problem.no_protein),
    ("{name},North,13", spectra.Problem.two_proteins(name)),
    ("{name},South,12", spectra.Problem.two_sites(name)),
    ("{name.lower_ascii()},North,12", spectra.Problem.respelled(name.lower_ascii(), name)),
    ("B,north,12", spectra.Problem.respelled("north", "North")),
    ("Müller 1,,12", spectra.Problem.no_site),
    ("Müller 1,North,", spectra.Problem.no_protein),
  )

  results = results_of("{name},North,12,{scan}\n{second},{scan}\n")
  _ = tally(uncorrected, results) catch BadFile(refusal) {
    expect refusal == BadFile { line: 3, problem: expected }
    return
  }

  panic("the results were accepted")
}

test "results with no samples, or with other wavelengths, are refused" {
  expect tally(uncorrected, results_of("")) fails NoSamples {}
  shifted = spectra.parse("sample,site,protein,1,2,3,4,6\nK2,North,12,{rising}\n")
  expect tally(uncorrected, shifted) fails model.WrongWavelengths.value(4, _, _)
}

// The samples are named by their positions.
fn finding_of(errors: [F64], present: Correction = 0.0, max_error: F64 = 0.4) -> Finding {
  compared = List.filled_by(errors.size, i => Comparison { sample: "{i}", error: errors[i] })
  Tally { site: "North", compared }.finding(present, max_error)
}

fn just_above(number: F64) -> F64 { F64.from_bits(number.bits() + 1) }

test "a bias needs one sample, a spread two, and any other status five" {
  expect finding_of([], 0.25)
    == Finding { site: "North", learned: 0, laboratory: 0, compared: 0, correction: 0.25 }
  expect finding_of([0.5], 0.25).bias == 0.75 and finding_of([0.5]).spread is none
  expect finding_of([0.0, 2.0]).spread == 2.0.sqrt()
  expect finding_of([0.5; 4]).status == :too_few and finding_of([0.5; 4], 0.25).correction == 0.25
  expect finding_of([0.0, 0.0, 0.0, 3.0]) is Finding { status: :too_few, recheck: none, .. }
  expect finding_of([0.5; 5]).status == :biased
}

test "a site is erratic if its spread is above the limit, whatever its bias" {
  middle = each(0.0, 0.875, 2.0)
  errors = [0.0, 0.5, -0.5, -0.5, 0.5].map(deviation => middle + deviation)
  expect finding_of(errors, 0.25, 0.5).spread == 0.5
  expect finding_of(errors, 0.25, 0.5).status != :erratic
  expect finding_of(errors, 0.25, 0.5).recheck is none

  erratic = finding_of(errors, 0.25, 0.4999)
  expect erratic.status == :erratic and erratic.correction == 0.25
  expect erratic.recheck == "1"  // Four are equally far.
}

test "the sample to recheck is the furthest from the bias, and not from 0" {
  expect finding_of([2.0, 2.0, 2.0, 0.0, 2.0], 0.5).recheck == "3"
}

test "a bias is ok up to 0.1, or up to three standard errors" {
  side = each(-1.0, 1.0)
  expect finding_of([0.0; 5], side * 0.1).status == :ok
  expect finding_of([0.0; 5], side * just_above(0.1)).status == :biased

  // Nine samples with a spread of 0.25 have three standard errors of 0.25.
  errors = [0.0, 0.25, 0.25, 0.25, 0.25, -0.25, -0.25, -0.25, -0.25]
  expect finding_of(errors, side * 0.25).status == :ok
  expect finding_of(errors, side * 0.25).correction == side * 0.25
  expect finding_of(errors, side * just_above(0.25)).status == :biased
}

test "a site needs service if its whole correction would be more than a point" {
  side = each(-1.0, 1.0)
  expect finding_of([side; 5]).status == :biased and finding_of([side; 5]).correction == -side

  // It's the correction that's limited, and not the bias.
  large_bias = finding_of([side * 0.75; 5], side * 0.75)
  expect large_bias.bias == side * 1.5 and large_bias.correction == -side * 0.75
  small_bias = finding_of([side * 1.001; 5], -side * 0.75)
  expect small_bias.status == :service and small_bias.correction == -side * 0.75
  expect finding_of([side * 1.001; 5], -side).status == :ok
}

test "a site's present correction is found in any spelling" {
  corrected = Model { ..uncorrected, corrections: Map.of_pairs([("north", 0.25), ("east", 0.5)]) }
  findings = check(corrected, results_of("A,South,11,{rising}\nB,NORTH,11,{rising}\n"), 0.4)
  expect findings.map(finding => "{finding.site} {finding.bias else 0.0} {finding.correction}")
    == ["South 1 0", "NORTH 1.25 0.25"]
}
