import ./pls { Factor }
import ./spectra

// It reads a straight rising spectrum as 12, and gives a falling or a flat one no figure. `slope`
// is how much the middle wavelength adds to a figure.
pub fn five_wavelength_model(wavelengths: [F64], slope: F64) -> Model {
  Model {
    wavelengths,
    window: 5,
    limits: Limits {
      distance: 9.0,
      residual: 0.5,
      lowest_protein: 9.0,
      highest_protein: 15.0,
      repeat_gap: 0.5,
    },
    regression: Regression {
      mean_spectrum: [-1.26, -0.63, 0.0, 0.63, 1.26],
      mean_protein: 12.0,
      factors: [
        Factor {
          weights: [0.0, 0.0, 1.0, 0.0, 0.0],
          loadings: [-2.0, 0.5, 1.0, 0.5, -2.0],
          slope,
          score_variance: 1.0,
        },
      ],
    },
  }
}

const model = five_wavelength_model([850.0, 852.0, 854.0, 856.0, 858.0], slope: 10.0)

fn assess(text: Str) -> List<Answer> { model.assess(spectra.parse_loads(text)) }

test "each load gets one answer, in the order of arrival" {
  answers = assess("""
    sample,850,852,854,856,858
    rising,1,2,3,4,5
    falling,5,4,3,2,1
    flat,1,1,1,1,1
    rising,2,4,6,8,10
    """)

  expect answers.size == 3
  expect answers[0] is Answer { sample: "rising", scan_count: 2, verdict: :estimate(protein), .. }
    and protein.is_near(12.0, 1e-9)
  expect answers[1]
    == Answer { sample: "falling", scan_count: 1, verdict: :laboratory(:unexplained) }
  expect answers[2] == Answer { sample: "flat", scan_count: 1, verdict: :laboratory(:flat) }
}

test "wavelengths are compared as numbers" {
  expect assess("sample,850.0,852.00,8.54e2,856,858\nA,1,2,3,4,5\n").size == 1
}

test "any other wavelengths are refused, even with no loads" {
  expect assess("sample,850,852,854,856\n") fails WrongWavelengths.count(4, 5)
  expect assess("sample,850,852,854,856,858,860\n") fails WrongWavelengths.count(6, 5)
  expect assess("sample,858,856,854,852,850\n") fails WrongWavelengths.value(0, _, _)
  expect assess("sample,850,852,854,856,858.001\nA,1,2,3,4,5\n") fails WrongWavelengths.value(
    4,
    _,
    _,
  )
}

fn with_corrections(north: Correction, south: Correction = 0.0) -> Model {
  Model { ..model, corrections: Map.of_pairs([("north farm", north), ("south", south)]) }
}

fn verdict_at(site: Str, used: Model, scan: Str = "1,2,3,4,5") -> Verdict {
  used.assess(spectra.parse_loads("sample,site,850,852,854,856,858\nA,{site},{scan}\n"))[0].verdict
}

test "a correction is added at its site in any spelling, and at no other" {
  corrected = with_corrections(-0.25)
  site = each("North Farm", "NORTH  FARM", "north\u{a0}Fa\u{ad}rm")
  expect verdict_at(site, corrected) is :estimate(protein) and protein.is_near(11.75, 1e-9)
  for other in ["North", "NorthFarm", "South"] {
    expect verdict_at(other, corrected) == verdict_at(other, model)
  }
}

test "a load needs a site just if the model has a correction that isn't 0" {
  blank = each("", "\u{200b}")
  expect verdict_at(blank, with_corrections(0.0, 1e-9)) == :laboratory(:site_missing)
  expect verdict_at(blank, with_corrections(0.0, -0.0)) == verdict_at(blank, model)
  expect verdict_at(blank, model) is :estimate(_)
}

test "a laboratory request keeps its reason, whatever the corrections" (
  north: Correction,
  south: Correction,
) {
  corrected = with_corrections(north, south)
  for site in ["North Farm", "South", "East", ""] {
    expect verdict_at(site, corrected, "5,4,3,2,1") == :laboratory(:unexplained)
    expect verdict_at(site, corrected, "1,1,1,1,1") == :laboratory(:flat)
  }
}

test "a correction can take a figure out of the range, but never brings one into it" {
  (uncorrected, correction, expected) = each(
    (14.5, 0.5, Verdict.estimate(15.0)),
    (14.5, 0.501, Verdict.laboratory(:out_of_range)),
    (9.5, -0.5, Verdict.estimate(9.0)),
    (9.5, -0.501, Verdict.laboratory(:out_of_range)),
    (15.25, -0.5, Verdict.laboratory(:out_of_range)),
    (8.75, 0.5, Verdict.laboratory(:out_of_range)),
  )

  var corrected = with_corrections(correction)
  corrected.regression.mean_protein = uncorrected
  corrected.regression.factors[0].slope = 0.0
  expect verdict_at("North Farm", corrected) == expected
}

test "a correction must be a number from -1 to 1" {
  saved = with_corrections(0.125).encode()
  expect decode(saved.replace("0.125", each("1", "-1"))) succeeds
  for bad in ["1.0000001", "-1.0000001", `"NaN"`, `"0.5"`, "null", "true"] {
    expect decode(saved.replace("0.125", bad)) fails json.Error { .. }
  }
}

test "if an older model has two corrections for what's now one site, the later stands" {
  older: Map<Text, Correction> =
    Map.of_pairs([("kırıkkale", 0.25), ("south", 0.125), ("kirikkale", -0.5)])
  loaded = decode(Model { ..model, corrections: older }.encode())
  expect loaded.correction(each("Kırıkkale", "KIRIKKALE")) == -0.5
  expect loaded.correction("South") == 0.125 and loaded.corrections.size == 2
}

test "a saved model reads back" { expect decode(model.encode()) == model }

test "a damaged model is refused" {
  (good, bad) = each(
    (`"window":5`, `"window":7`),
    (`"window":5`, `"window":4`),
    (`"window":5`, `"window":5,"derivative":1`),
    (`"distance":9`, `"distance":"Infinity"`),
    (`"highest_protein":15`, `"highest_protein":150`),
    (`"score_variance":1`, `"score_variance":-1`),
    (`[850,`, `[`),
    (`[-1.26,`, `[`),
    (`[0,0,`, `[0,`),
    (`[-2,`, `[`),
    (`}]}}`, `}]`),
  )

  expect model.encode().contains(good)
  expect decode(model.encode().replace(good, bad)) fails json.Error { .. }
}

// Where each number in a JSON text starts and ends. The model's field names have no digits.
fn number_spans(text: Str) -> List<(Size, Size)> {
  var spans = List<(Size, Size)>(), at = 0
  while at < text.size {
    end = text.bytes.skip(at, ascii_set("-.0123456789"))
    if end > at { spans.push((at, end)) }
    at = end + 1
  }

  spans
}

// This goes by the saved text, so it covers any field that's added later.
test "a model is refused if any one of its numbers isn't finite" {
  two_factors = Regression {
    ..model.regression,
    factors: List.filled(2, model.regression.factors[0]),
  }

  saved = Model { ..with_corrections(0.5), regression: two_factors }.encode()
  expect decode(saved).regression == two_factors and number_spans(saved).size == 43

  (start, end) = each(number_spans(saved))
  number = each(`"NaN"`, `"Infinity"`, `"-Infinity"`, "1e999")
  expect decode("{saved[..start]}{number}{saved[end..]}") fails _
}
