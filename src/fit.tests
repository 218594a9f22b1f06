// Runs `fit` as a user would.

import random
import server/scenarios { CommandResult, read_file, run_command, write_file }
import ./calibration
import ./main {
  expect_bad_command_line, expect_refused, known, refused, small, small_fit, with_tool,
}
import ./model
import ./spectra
import ./wheat { Grain, Row }

const expected_report = """
  Samples: 60 from 5 sites, in 120 scans of 51 wavelengths
  Protein: 9.07 to 14.96%
  Factors: 3
  Error at held-out sites: 0.159 points of protein

  factors  error
        0  1.840
        1  1.156
        2  0.470
        3  0.159  chosen
        4  0.163
        5  0.180

  site   samples  error    bias
  Ashby       12  0.180  -0.070
  Brook       12  0.160  -0.106
  Crewe       12  0.186   0.119
  Denby       12  0.129   0.077
  Elton       12  0.132   0.026

  """

test "fit saves the model and reports on it" with scenarios {
  with_tool(() => {
    expect run_command("fit known.csv --out model.json --max-factors 5")
      == CommandResult { stdout: expected_report }

    expect model.decode(read_file("model.json") else panic("no model was saved"))
      == calibration.calibrate(spectra.parse(known), 11, 5).model
  })
}

test "the saved model remembers each sample's name once" with scenarios {
  with_tool(() => {
    expect run_command("fit known.csv -o model.json --max-factors 3").exit_code == 0
    saved = model.decode(read_file("model.json") else panic("no model was saved"))
    expect saved.learned
      == wheat.sites.flat_map(site => List.filled_by(12, i => "{site[..1]}{i + 1}"))
  })
}

test "fit's options reach the model" with scenarios {
  with_tool(() => {
    options = "--window 7 --max-factors 2 --max-error 1"
    expect run_command("fit known.csv -o model.json {options}").exit_code == 0
    saved = model.decode(read_file("model.json") else panic("no model was saved"))
    expect saved.window == 7 and saved.regression.factors.size == 2
  })
}

test "by default, fit smooths over 11 wavelengths and tries 15 factors" with scenarios {
  with_tool(() => {
    expect run_command("fit known.csv -o a.json")
      == run_command("fit known.csv -o b.json --window 11 --max-factors 15")
  })
}

const doubtful_report = """
  Samples: 21 from 3 sites, in 21 scans of 21 wavelengths
  Protein: 9.70 to 14.10%
  Factors: 4
  Error at held-out sites: 0.303 points of protein

  factors  error
        0  1.329
        1  0.799
        2  0.487
        3  0.352
        4  0.303  chosen
        5  0.312
        6  0.452

  site   samples  error    bias
  North        7  0.254   0.201
  South        7  0.426  -0.310
  East         7  0.170  -0.056

  Samples to recheck (the model includes them):
    E2: spectrum has features that the calibration lacks
    S3: the laboratory says 14.00, but it reads as 13.00
  An odd spectrum can let loads that are less odd get a figure.
  If it's a bad scan or contaminated grain, remove it and fit again.

  """

test "fit's report names an odd spectrum and a misread sample" with scenarios {
  doubtful = small
    .replace("S3,South,13.0,", "S3,South,14.0,")
    .replace("1.7446,1.7772,1.8173,", "1.7446,1.7792,1.8193,")

  with_tool(() => {
    write_file("doubtful.csv", doubtful)
    expect run_command("fit doubtful.csv --out m --window 7 --max-factors 6 --max-error 0.5")
      == CommandResult { stdout: doubtful_report }
  })
}

// East's and West's instruments have five times the noise of North's and South's.
const mixed: [u8] = embed "../test/data/mixed.csv"

// t1 and t2 are contaminated, and t4 is an ordinary load on a noisy instrument.
const mixed_loads: [u8] = embed "../test/data/mixed_loads.csv"

const mixed_report = """
  Samples: 48 from 4 sites, in 48 scans of 201 wavelengths
  Protein: 9.31 to 14.84%
  Factors: 3
  Error at held-out sites: 0.156 points of protein

  factors  error
        0  1.563
        1  1.061
        2  0.519
        3  0.156  chosen
        4  0.157
        5  0.168
        6  0.189

  site   samples  error    bias
  North       12  0.148  -0.031
  South       12  0.138  -0.021
  East        12  0.120   0.011
  West        12  0.205   0.025

  """

test "contaminated loads get no figure when half the sites are noisier" with scenarios {
  with_tool(() => {
    write_file("mixed.csv", mixed)
    expect run_command("fit mixed.csv --out model.json --max-factors 6")
      == CommandResult { stdout: mixed_report }
    expect run_command("predict model.json -", input: mixed_loads) == CommandResult {
      stdout: """
        sample,scans,result,protein,reason
        t1,1,laboratory,,spectrum has features that the calibration lacks
        t2,1,laboratory,,spectrum has features that the calibration lacks
        t3,1,estimate,10.99,
        t4,1,estimate,12.53,

        """,
    }
  })
}

const too_poor = "points of protein, which is above the --max-error of"

test "a model whose held-out error is above 0.4 isn't saved" with scenarios {
  (file, factors, error, rechecks) = each(
    ("known.csv", 1, "1.156", "; recheck sample C6"),
    ("known.csv", 2, "0.470", "; recheck sample E7"),
    ("small.csv", 1, "0.860", ""),
  )

  with_tool(() => {
    expect run_command("fit {file} -o old.json --max-factors {factors}")
      == refused("{file}: the error at held-out sites is {error} {too_poor} 0.4{rechecks}")
    expect read_file("old.json") == "an earlier model"
  })
}

test "a mistyped result that leaves a poor model is named" with scenarios {
  with_tool(() => {
    write_file("typo.csv", small.replace("S3,South,13.0,", "S3,South,15.0,"))
    expect run_command("fit typo.csv -o model.json --max-factors 6")
      == refused("typo.csv: the error at held-out sites is 0.523 {too_poor} 0.4; recheck sample S3")
    expect read_file("model.json") is none
  })
}

const one_factor_report = """
  Samples: 21 from 3 sites, in 21 scans of 21 wavelengths
  Protein: 9.70 to 14.10%
  Factors: 1
  Error at held-out sites: 0.860 points of protein

  factors  error
        0  1.256
        1  0.860  chosen

  site   samples  error    bias
  North        7  0.919  -0.263
  South        7  0.630   0.278
  East         7  0.990   0.115

  """

test "a higher --max-error accepts a poorer model" with scenarios {
  with_tool(() => {
    expect run_command("fit small.csv -o m --max-factors 1 --max-error 2")
      == CommandResult { stdout: one_factor_report }
  })
}

pub const small_report = """
  Samples: 21 from 3 sites, in 21 scans of 21 wavelengths
  Protein: 9.70 to 14.10%
  Factors: 4
  Error at held-out sites: 0.203 points of protein

  factors  error
        0  1.256
        1  0.860
        2  0.538
        3  0.343
        4  0.203  chosen
        5  0.240
        6  0.250

  site   samples  error    bias
  North        7  0.235   0.143
  South        7  0.244  -0.222
  East         7  0.091  -0.004

  """

test "an error equal to --max-error passes, and the limit doesn't change the model" with scenarios {
  error = small_fit.errors[4]
  just_below = F64.from_bits(error.bits() - 1)
  with_tool(() => {
    expect run_command("fit small.csv -o m --max-factors 6 --max-error {just_below}")
      == refused("small.csv: the error at held-out sites is 0.203 {too_poor} {just_below}")

    for option in ["", "--max-error {error}", "--max-error 1e300"] {
      expect run_command("fit small.csv -o m --max-factors 6 {option}")
        == CommandResult { stdout: small_report }
      expect read_file("m") == small_fit.model.encode()
    }
  })
}

test "fit's other refusals come before --max-error" with scenarios {
  var rng = random.stream(1, 4)
  (foreign, result, reason) = each(
    (0.0, 31.0, "badly misread samples would let unfamiliar loads get a figure"),
    (50.0, 12.0, "at held-out sites, the spectra do little or no better than guessing"),
  )

  file = wheat.with_x(known, [Grain { protein: 12.0, foreign }], edit rng, result)
  with_tool(() => {
    write_file("bad.csv", file)
    expect run_command("fit bad.csv -o m --max-error 0.001")
      == refused("bad.csv: {reason}; recheck sample X")
  })
}

test "a refusal for the held-out error names every misread sample, however many" with scenarios {
  var rng = random.new(1), rows = List<Row>(), rechecks = ""
  for i in 0..4000 {
    exact = wheat.random_grain(edit rng, 0.0).row("S{i}", "{i % 3}", edit rng)
    slip = if i % 20 == 0 { 3.0 } else { 0.0 }
    rows.push(Row { ..exact, protein: exact.protein + slip })
    if slip > 0.0 { rechecks.add("; recheck sample S{i}") }
  }

  with_tool(() => {
    write_file("typos.csv", wheat.file_of_rows(rows))
    message = run_command("fit typos.csv -o m --max-factors 3").stderr
    named = message.cut_text("{too_poor} 0.4").1 else panic("it wasn't refused for its error")
    expect named.trim().split(';').list().sorted() == rechecks.split(';').list().sorted()
  })
}

test "a refused calibration leaves the earlier model alone" with scenarios {
  with_tool(() => {
    write_file("bad.csv", "sample,site,protein,1,2,3,4,5\nA,North,12,1,2,x,4,5\n")
    expect run_command("fit bad.csv -o old.json")
      == refused("bad.csv: line 2: the absorbance at 3 isn't a number: x")
    expect run_command("fit known.csv -o old.json --window 53")
      == refused("known.csv: there are fewer wavelengths than the smoothing window needs")
    expect read_file("old.json") == "an earlier model"
  })
}

test "fit refuses a note for a protein, and a site in other capitals" with scenarios {
  (row, reason) = each(
    ("N2,North,pending,", "protein must be a percentage above 0 and below 100, and is pending"),
    ("N2,north,11.2,", `"north" was spelled North on an earlier line`),
  )

  with_tool(() => {
    write_file("bad.csv", small.replace("N2,North,11.2,", row))
    expect_refused(run_command("fit bad.csv -o m"), reason)
  })
}

test "fit doesn't hold out a Turkish site as two" with scenarios {
  with_tool(() => {
    write_file("bad.csv", small.replace("North", "Kırıkkale").replace("South", "KIRIKKALE"))
    expect_refused(run_command("fit bad.csv -o m"), ": line 9: ")
  })
}

test "fit's --max-error is a finite number above 0" with scenarios {
  limit = each("0", "-0", "-1", "nan", "inf", "Infinity", "1e999", "1e-999", "0,4", "x", "")
  with_tool(() => {
    expect_bad_command_line(run_command("fit small.csv -o m --max-error={limit}"), "--max-error")
    expect read_file("m") is none
  })
}

test "fit exits with 2 for a bad command line or a missing file" with scenarios {
  with_tool(() => {
    for options in [
      "",
      "-o m --window 6",
      "-o m --window 3",
      "-o m --max-factors 0",
      "-o known.csv",
    ] {
      expect run_command("fit known.csv {options}").exit_code == 2
    }

    expect read_file("known.csv") == known and read_file("m") is none
    expect run_command("fit none.csv -o m")
      == CommandResult { exit_code: 2, stderr: "protein: \"none.csv\": no such file or folder\n" }
  })
}
