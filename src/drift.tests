import ./pls { Factor, Regression }
import ./spectra { BadFile }
import ./verdict { Limits }

// It reads a rising spectrum as exactly 12, and gives a falling or a flat one no figure.
const uncorrected = Model {
  wavelengths: [1.0, 2.0, 3.0, 4.0, 5.0],
  window: 5,
  limits: Limits {
    distance: 9.0,
    residual: 0.5,
    lowest_protein: 9.0,
    highest_protein: 15.0,
    repeat_gap: 0.5,
  },
  learned: ["Müller 1", "K2"],
  regression: Regression {
    mean_spectrum: [-1.26, -0.63, 0.0, 0.63, 1.26],
    mean_protein: 12.0,
    factors: [
      Factor {
        weights: [0.0, 0.0, 1.0, 0.0, 0.0],
        loadings: [-2.0, 0.5, 1.0, 0.5, -2.0],
        slope: 0.0,
        score_variance: 1.0,
      },
    ],
  },
}

const rising = "1,2,3,4,5"
const falling = "5,4,3,2,1"
const flat = "1,1,1,1,1"

fn results_of(rows: Str) -> Spectra { spectra.parse("sample,site,protein,1,2,3,4,5\n{rows}") }

test "each sample counts once, under the first kind that fits" {
  results = results_of("""
    K2,South,11,{flat}
    A,North,11.5,{rising}
    MÜLLER  1,North,11,{rising}
    B,North,11,{rising}
    C,South,12.25,{rising}
    A,North,11.5,{rising}
    B,North,11,{falling}
    D,North,11,{flat}
    K2,South,11,{rising}
    K 2,North,13,{rising}
    """)

  expect tally(uncorrected, results).values() == [
    Tally { site: "South", learned: 1, compared: [Comparison { sample: "C", error: -0.25 }] },
    Tally {
      site: "North",
      learned: 1,
      laboratory: 2,
      compared: [Comparison { sample: "A", error: 0.5 }, Comparison { sample: "K 2", error: -1.0 }],
    },
  ]
}

test "a correction has no say in which samples are compared" {
  (figure, correction, compared) = each((14.75, 0.5, 1), (15.25, -0.5, 0))
  var corrected = Model { ..uncorrected, corrections: Map.of_pairs([("north", correction)]) }
  corrected.regression.mean_protein = figure
  expect tally(corrected, results_of("A,North,15,{rising}")).values()[0].compared.size == compared
}

test "results are read as strictly as a calibration, even a sample that isn't compared" {
  (name, scan) = each(("A", rising), ("A", flat), ("K2", rising))
  (second, expected) = each(
    ("{name},North,", spectra.Problem.no_protein),
    ("{name},North,13", spectra.Problem.two_proteins(name)),
    ("{name},South,12", spectra.Problem.two_sites(name)),
    ("{name.lower_ascii()},North,12", spectra.Problem.respelled(name.lower_ascii(), name)),
    ("B,north,12", spectra.Problem.respelled("north", "North")),
    ("Müller 1,,12", spectra.Problem.no_site),
    ("Müller 1,North,", spectra.Problem.no_protein),
  )

  results = results_of("{name},North,12,{scan}\n{second},{scan}\n")
  _ = tally(uncorrected, results) catch BadFile(refusal) {
    expect refusal == BadFile { line: 3, problem: expected }
    return
  }

  panic("the results were accepted")
}

test "results with no samples, or with other wavelengths, are refused" {
  expect tally(uncorrected, results_of("")) fails NoSamples {}
  shifted = spectra.parse("sample,site,protein,1,2,3,4,6\nK2,North,12,{rising}\n")
  expect tally(uncorrected, shifted) fails model.WrongWavelengths.value(4, _, _)
}
