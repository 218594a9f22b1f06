import random
import unicode
import server/scenarios { CommandResult, check_all_or_nothing, read_file, run_command, write_file }
import ./wheat { Grain }

// Five sites of twelve samples, each scanned twice at 51 wavelengths.
const known: Text = wheat.calibration_file(1)

// Three sites of seven samples, at 21 wavelengths.
const small: [u8] = embed "../test/data/small.csv"

// Later results for a model of small.csv, with a site of each status.
const results: [u8] = embed "../test/data/results.csv"

// Five more from North, which has drifted further.
const later: [u8] = embed "../test/data/later.csv"

// North drifts late, and Hill's latest two get no figures. South's b4 is scanned three times, and
// its b1 again on the last row.
const season: [u8] = embed "../test/data/season.csv"

const known_fit = calibration.calibrate(spectra.parse(known), 11, 3)
const small_fit = calibration.calibrate(spectra.parse(small), 11, 6)

// Runs the scene on a machine that has the program and these files.
fn with_tool(scene: fn()) {
  known_model = known_fit.model.encode()
  small_model = small_fit.model.encode()
  files: [(Str, [u8])] = [
    ("known.csv", known),
    ("known.json", known_model),
    ("small.csv", small),
    ("small.json", small_model),
    ("results.csv", results),
    ("later.csv", later),
    ("season.csv", season),
    ("old.json", "an earlier model"),
  ]

  scenarios.run(main, autostart: false, files: files, scene)
}

// What a command gives if it refuses a file with exactly this message.
fn refused(message: Str) -> CommandResult {
  CommandResult { exit_code: 1, stderr: "protein: {message}\n" }
}

// The same, for a message of which only these words matter.
fn expect_refused(result: CommandResult, words: Str) {
  expect result.exit_code == 1 and result.stdout == "" and result.stderr.contains(words)
}

fn expect_bad_command_line(result: CommandResult, words: Str) {
  expect result.exit_code == 2 and result.stdout == "" and result.stderr.contains(words)
}

const expected_report = """
  Samples: 60 from 5 sites, in 120 scans of 51 wavelengths
  Protein: 9.07 to 14.96%
  Factors: 3
  Error at held-out sites: 0.159 points of protein

  factors  error
        0  1.840
        1  1.156
        2  0.470
        3  0.159  chosen
        4  0.163
        5  0.180

  site   samples  error    bias
  Ashby       12  0.180  -0.070
  Brook       12  0.160  -0.106
  Crewe       12  0.186   0.119
  Denby       12  0.129   0.077
  Elton       12  0.132   0.026

  """

test "fit saves the model and reports on it" with scenarios {
  with_tool(() => {
    expect run_command("fit known.csv --out model.json --max-factors 5")
      == CommandResult { stdout: expected_report }

    expect model.decode(read_file("model.json") else panic("no model was saved"))
      == calibration.calibrate(spectra.parse(known), 11, 5).model
  })
}

test "the saved model remembers each sample's name once" with scenarios {
  with_tool(() => {
    expect run_command("fit known.csv -o model.json --max-factors 3").exit_code == 0
    saved = model.decode(read_file("model.json") else panic("no model was saved"))
    expect saved.learned
      == wheat.sites.flat_map(site => List.filled_by(12, i => "{site[..1]}{i + 1}"))
  })
}

test "the options reach the model" with scenarios {
  with_tool(() => {
    options = "--window 7 --max-factors 2 --max-error 1"
    expect run_command("fit known.csv -o model.json {options}").exit_code == 0
    saved = model.decode(read_file("model.json") else panic("no model was saved"))
    expect saved.window == 7 and saved.regression.factors.size == 2
  })
}

test "by default, fit smooths over 11 wavelengths and tries 15 factors" with scenarios {
  with_tool(() => {
    expect run_command("fit known.csv -o a.json")
      == run_command("fit known.csv -o b.json --window 11 --max-factors 15")
  })
}

test "a refused calibration leaves the earlier model alone" with scenarios {
  with_tool(() => {
    write_file("bad.csv", "sample,site,protein,1,2,3,4,5\nA,North,12,1,2,x,4,5\n")
    expect run_command("fit bad.csv -o old.json")
      == refused("bad.csv: line 2: the absorbance at 3 isn't a number: x")
    expect run_command("fit known.csv -o old.json --window 53")
      == refused("known.csv: there are fewer wavelengths than the smoothing window needs")
    expect read_file("old.json") == "an earlier model"
  })
}

const too_poor = "points of protein, which is above the --max-error of"

test "a model whose held-out error is above 0.4 isn't saved" with scenarios {
  (file, factors, error, rechecks) = each(
    ("known.csv", 1, "1.156", "; recheck sample C6"),
    ("known.csv", 2, "0.470", "; recheck sample E7"),
    ("small.csv", 1, "0.860", ""),
  )

  with_tool(() => {
    expect run_command("fit {file} -o old.json --max-factors {factors}")
      == refused("{file}: the error at held-out sites is {error} {too_poor} 0.4{rechecks}")
    expect read_file("old.json") == "an earlier model"
  })
}

test "a mistyped result that leaves a poor model is named" with scenarios {
  with_tool(() => {
    write_file("typo.csv", small.replace("S3,South,13.0,", "S3,South,15.0,"))
    expect run_command("fit typo.csv -o model.json --max-factors 6")
      == refused("typo.csv: the error at held-out sites is 0.523 {too_poor} 0.4; recheck sample S3")
    expect read_file("model.json") is none
  })
}

const one_factor_report = """
  Samples: 21 from 3 sites, in 21 scans of 21 wavelengths
  Protein: 9.70 to 14.10%
  Factors: 1
  Error at held-out sites: 0.860 points of protein

  factors  error
        0  1.256
        1  0.860  chosen

  site   samples  error    bias
  North        7  0.919  -0.263
  South        7  0.630   0.278
  East         7  0.990   0.115

  """

test "a higher limit accepts a poorer model" with scenarios {
  with_tool(() => {
    expect run_command("fit small.csv -o m --max-factors 1 --max-error 2")
      == CommandResult { stdout: one_factor_report }
  })
}

const small_report = """
  Samples: 21 from 3 sites, in 21 scans of 21 wavelengths
  Protein: 9.70 to 14.10%
  Factors: 4
  Error at held-out sites: 0.203 points of protein

  factors  error
        0  1.256
        1  0.860
        2  0.538
        3  0.343
        4  0.203  chosen
        5  0.240
        6  0.250

  site   samples  error    bias
  North        7  0.235   0.143
  South        7  0.244  -0.222
  East         7  0.091  -0.004

  """

test "an error equal to the limit passes, and the limit doesn't change the model" with scenarios {
  error = small_fit.errors[4]
  just_below = F64.from_bits(error.bits() - 1)
  with_tool(() => {
    expect run_command("fit small.csv -o m --max-factors 6 --max-error {just_below}")
      == refused("small.csv: the error at held-out sites is 0.203 {too_poor} {just_below}")

    for option in ["", "--max-error {error}", "--max-error 1e300"] {
      expect run_command("fit small.csv -o m --max-factors 6 {option}")
        == CommandResult { stdout: small_report }
      expect read_file("m") == small_fit.model.encode()
    }
  })
}

const doubtful_report = """
  Samples: 21 from 3 sites, in 21 scans of 21 wavelengths
  Protein: 9.70 to 14.10%
  Factors: 4
  Error at held-out sites: 0.303 points of protein

  factors  error
        0  1.329
        1  0.799
        2  0.487
        3  0.352
        4  0.303  chosen
        5  0.312
        6  0.452

  site   samples  error    bias
  North        7  0.254   0.201
  South        7  0.426  -0.310
  East         7  0.170  -0.056

  Samples to recheck (the model includes them):
    E2: spectrum has features that the calibration lacks
    S3: the laboratory says 14.00, but it reads as 13.00
  An odd spectrum can let loads that are less odd get a figure.
  If it's a bad scan or contaminated grain, remove it and fit again.

  """

test "fit's report names an odd spectrum and a misread sample" with scenarios {
  doubtful = small
    .replace("S3,South,13.0,", "S3,South,14.0,")
    .replace("1.7446,1.7772,1.8173,", "1.7446,1.7792,1.8193,")

  with_tool(() => {
    write_file("doubtful.csv", doubtful)
    expect run_command("fit doubtful.csv --out m --window 7 --max-factors 6 --max-error 0.5")
      == CommandResult { stdout: doubtful_report }
  })
}

test "the other refusals come before the limit" with scenarios {
  var rng = random.stream(1, 4)
  (foreign, result, reason) = each(
    (0.0, 31, "badly misread samples would let unfamiliar loads get a figure"),
    (50.0, 12, "at held-out sites, the spectra do little or no better than guessing"),
  )

  scan = wheat.cells(Grain { protein: 12.0, foreign }.scan(edit rng))
  with_tool(() => {
    write_file("bad.csv", "{known}X,Ashby,{result},{scan}\n")
    expect run_command("fit bad.csv -o m --max-error 0.001")
      == refused("bad.csv: {reason}; recheck sample X")
  })
}

test "a refusal for the error names every misread sample, however many" with scenarios {
  var rng = random.new(1), file = "sample,site,protein,{wheat.cells(wheat.wavelengths)}\n"
  var rechecks = ""
  for i in 0..4000 {
    grain = wheat.random_grain(edit rng, 0.0)
    slip = if i % 20 == 0 { 3.0 } else { 0.0 }
    file.add("S{i},{i % 3},{grain.protein + slip},{wheat.cells(grain.scan(edit rng))}\n")
    if slip > 0.0 { rechecks.add("; recheck sample S{i}") }
  }

  with_tool(() => {
    write_file("typos.csv", file)
    message = run_command("fit typos.csv -o m --max-factors 3").stderr
    named = message.cut_text("{too_poor} 0.4").1 else panic("it wasn't refused for its error")
    expect named.trim().split(';').list().sorted() == rechecks.split(';').list().sorted()
  })
}

test "the limit is a finite number above 0" with scenarios {
  limit = each("0", "-0", "-1", "nan", "inf", "Infinity", "1e999", "1e-999", "0,4", "x", "")
  with_tool(() => {
    expect_bad_command_line(run_command("fit small.csv -o m --max-error={limit}"), "--max-error")
    expect read_file("m") is none
  })
}

test "a bad command line or a missing file exits with 2" with scenarios {
  with_tool(() => {
    for options in [
      "",
      "-o m --window 6",
      "-o m --window 3",
      "-o m --max-factors 0",
      "-o known.csv",
    ] {
      expect run_command("fit known.csv {options}").exit_code == 2
    }

    expect read_file("known.csv") == known and read_file("m") is none
    expect run_command("fit none.csv -o m")
      == CommandResult { exit_code: 2, stderr: "protein: \"none.csv\": no such file or folder\n" }
  })
}

test "fit won't write over the spectra" with scenarios {
  with_tool(() => {
    result = run_command("fit small.csv --out ./small.csv")
    expect_bad_command_line(result, "--out would overwrite the spectra")
    expect scenarios.read_file_bytes("small.csv") == small
  })
}

test "whatever fails, the model is the old one or the new one" with scenarios {
  with_tool(() => check_all_or_nothing("fit known.csv -o old.json --max-factors 3"))
}

fn fail_disk_calls(calls: [Int]) {
  scenarios.main_host().edit_disk(disk => { disk.failing_calls = copy calls })
}

// Runs a command that should save `finished`, with each of its disk calls failing in turn.
fn expect_honest_exit_codes(command: Str, out: Str, finished: Str, stays_broken: Bool) {
  before = read_file(out)
  var code = 0
  for good_calls in 0..60 {
    fail_disk_calls([good_calls] + List.filled(if stays_broken { 100 } else { 0 }, 0))
    code = run_command("{command} -o {out}").exit_code
    fail_disk_calls([])

    after = read_file(out)
    match code {
      0 => expect after == finished
      3 => expect after == finished or (stays_broken and after == before)
      else => expect code == 2 and after == before
    }

    if before is some(earlier) {
      write_file(out, earlier)
    } else if after is not none {
      scenarios.remove_file(out)
    }
  }

  expect code == 0  // So every call has had its turn.
}

test "whichever disk call fails, exit code 2 means that --out is as it was" with scenarios {
  out = each("old.json", "new.json")
  stays_broken = each(false, true)
  fitted = small_fit.model.encode()
  command = "fit small.csv --max-factors 6"
  with_tool(() => expect_honest_exit_codes(command, out, fitted, stays_broken))
}

test "a disk that fails once the model is in place gives exit code 3" with scenarios {
  with_tool(() => {
    scenarios.set_disk_fault(:error_after(1))
    expect run_command("fit small.csv -o old.json --max-factors 6") == CommandResult {
      exit_code: 3,
      stdout: small_report,
      stderr: "protein: \"old.json\": the system reported an error; the new model may be in place, so fit again\n",
    }
  })
}

test "a fit whose report can't be printed saves nothing" with scenarios {
  with_tool(() => {
    fitting = scenarios.start_command("fit small.csv -o old.json", has_piped_output: true)
    fitting.close_output()
    expect fitting.wait_for_exit(10s) == 2
    expect read_file("old.json") == "an earlier model"
  })
}

fn two_loads() -> Text {
  var rng = random.new(1)
  wheat.loads_file([Grain { protein: 11.0 }, Grain { protein: 11.0, foreign: 1.0 }], edit rng)
}

test "predict answers for each load in a file or on standard input" with scenarios {
  with_tool(() => {
    answered = CommandResult {
      stdout: """
        sample,scans,result,protein,reason
        0,1,estimate,10.98,
        1,1,laboratory,,spectrum has features that the calibration lacks

        """,
    }

    write_file("loads.csv", two_loads())
    expect run_command("predict known.json loads.csv") == answered
    expect run_command("predict known.json -", input: two_loads()) == answered
  })
}

type Truck = Int where 0 <= it <= 3
type Kind = low | high | contaminated | flat
type Arrivals = List<(Truck, Kind)> where it.size <= 8

fn scan_of(kind: Kind, edit rng: random.Rng) -> Text {
  wheat.cells(match kind {
    :low => Grain { protein: 10.0 }.scan(edit rng)
    :high => Grain { protein: 14.0 }.scan(edit rng)
    :contaminated => Grain { protein: 10.0, foreign: 1.0 }.scan(edit rng)
    :flat => wheat.wavelengths.map(_ => 1.0)
  })
}

test "a truck gets a figure just if its scans are of one clean wheat" (arrivals: Arrivals)
    with scenarios {
  var rng = random.new(1), file = "sample,{wheat.cells(wheat.wavelengths)}\n"
  var trucks = Map<Int, List<Kind>>()
  for (truck, kind) in arrivals {
    file.add("{truck},{scan_of(kind, edit rng)}\n")
    trucks.get_or_insert(truck, []).push(kind)
  }

  with_tool(() => {
    rows = run_command("predict known.json -", input: file).stdout.lines().map(line => "{line}")
    expect rows.size == trucks.size + 1
    for at, entry in trucks.entry_list() {
      row = rows[at + 1]
      start = "{entry.key},{entry.value.size},"
      if entry.value.all(kind => kind == :low) or entry.value.all(kind => kind == :high) {
        truth = if entry.value[0] == :low { 10.0 } else { 14.0 }
        expect row.strip_prefix("{start}estimate,") is some(rest)
          and rest.trim_suffix(",").to_float() is some(figure)
          and figure.is_near(truth, 0.3)
      } else {
        expect row.starts_with("{start}laboratory,,")
      }
    }
  })
}

// One scan of t1, two of t2 and one of t3, whose sites and proteins are blank.
const small_loads: [u8] = embed "../test/data/small_loads.csv"

const small_answers = """
  sample,scans,result,protein,reason
  t1,1,estimate,11.60,
  t2,2,estimate,13.42,
  t3,1,laboratory,,spectrum has features that the calibration lacks

  """

// A version of `fit` that kept no names saved this, from small.csv.
const older_model: [u8] = embed "../test/data/older_model.json"

test "predict still takes a model that has no names" with scenarios {
  with_tool(() => {
    write_file("older.json", older_model)
    expect run_command("predict older.json -", input: small_loads)
      == CommandResult { stdout: small_answers }
  })
}

// Runs `predict` on those scans, with the first three cells of each row replaced by its label.
fn predict_labeled(labels: [Text]) -> CommandResult {
  lines = small_loads.utf8_lossy().lines().map(line => "{line}")
  var file = "{lines[0]}\n"
  for i, label in labels {
    file.add("{label},{lines[i + 1].cut_text(",,,").1 else panic("a row")}\n")
  }

  run_command("predict small.json -", input: file)
}

test "a note for a protein, or a site in other capitals, stops no truck" with scenarios {
  with_tool(() => {
    answered = CommandResult { stdout: small_answers }
    expect predict_labeled(["t1,,", "t2,,", "t2,,", "t3,,"]) == answered
    expect predict_labeled(["t1,,pending", "t2,,", "t2,,", "t3,,"]) == answered
    expect predict_labeled(["t1,North,", "t2,north,", "t2,north,", "t3,,"]) == answered
    expect predict_labeled(["t1,North,pending", "t2,north,0", "t2,NORTH,n/a", "t3,South,"])
      == answered
  })
}

type Respelling = capitals | lower_case | doubled_space | no_break_space | padded | soft_hyphen

fn respell(name: Str, ways: [Respelling]) -> Text {
  var spelled = "{name}"
  for way in ways {
    spelled = match way {
      :capitals => unicode.upper(spelled)
      :lower_case => unicode.lower(spelled)
      :doubled_space => spelled.replace(" Farm", "  Farm")
      :no_break_space => spelled.replace(" ", "\u{a0}")
      :padded => " \u{200b}{spelled} "
      :soft_hyphen => spelled.replace("l", "l\u{ad}")
    }
  }

  spelled
}

type Respellings = List<Respelling> where it.size <= 4
data UnusedCells { site: Respellings, protein: Text }

test "no protein cell and no spelling of a site changes an answer" (rows: [UnusedCells; 4])
    with scenarios {
  var labels = List<Text>()
  for i, load in ["t1", "t2", "t2", "t3"] {
    quoted = rows[i].protein.replace("\"", "\"\"")
    labels.push("{load},{respell("Müller Farm", rows[i].site)},\"{quoted}\"")
  }

  with_tool(() => {
    expect predict_labeled(labels) == CommandResult { stdout: small_answers }
  })
}

test "a load at two sites, or any other bad row, still refuses the file" with scenarios {
  (label, reason) = each(
    ("t2,South,", "sample t2 has another site on an earlier line"),
    ("t2,,", "sample t2 has another site on an earlier line"),
    ("T2,North,", `"T2" was spelled t2 on an earlier line`),
    (",North,", "the sample has no name"),
    ("t2,No\trth,", "has a control character"),
    ("t2,North,12,5", "cells"),
  )

  with_tool(() => {
    result = predict_labeled(["t1,North,", "t2,North,", label])
    expect_refused(result, reason)
    expect result.stderr.contains("line 4: ")
  })
}

test "fit still refuses a note for a protein, and a site in other capitals" with scenarios {
  (row, reason) = each(
    ("N2,North,pending,", "protein must be a percentage above 0 and below 100, and is pending"),
    ("N2,north,11.2,", `"north" was spelled North on an earlier line`),
  )

  with_tool(() => {
    write_file("bad.csv", small.replace("N2,North,11.2,", row))
    expect_refused(run_command("fit bad.csv -o m"), reason)
  })
}

test "predict answers for no load if the wavelengths differ" with scenarios {
  with_tool(() => {
    write_file("shifted.csv", two_loads().replace("sample,850,854,", "sample,850,854.5,"))
    expect run_command("predict known.json shifted.csv") == refused(
      "shifted.csv: the wavelengths differ from the model's: number 2 is 854.5, and the model's is 854"
    )

    write_file("short.csv", "sample,850,854\nA,1,2\n")
    expect run_command("predict known.json short.csv") == refused(
      "short.csv: the wavelengths differ from the model's: there are 2, and the model has 51"
    )
  })
}

// An earlier version of `fit` saved this. Its two factors explain every smoothed spectrum.
const blind_model = """
  \{"wavelengths":[870,910,950,990,1030],"window":5,
  "limits":\{"distance":12.469058201701296,"residual":2.2173751288835024e-29,
  "lowest_protein":8.99,"highest_protein":14.86,"repeat_gap":4.684276498677642},
  "regression":\{"mean_protein":12.070666666666666,
  "mean_spectrum":[-1.479545275341382,-0.4597832392371913,0.2799893984334996,
  0.739772637670691,0.9195664784743822],
  "factors":[\{"slope":29.192788145901186,"score_variance":0.0003727939777922042,
  "weights":[0.21435827395227788,-0.37646965570291424,-0.48364879267905425,
  -0.10717913697614431,0.7529393114058208],
  "loadings":[0.2968304259158852,-0.3587003972133951,-0.5071156101713383,
  -0.14841521295794524,0.7174007944267857]},
  \{"slope":493.11550221880174,"score_variance":0.0000022755844557913824,
  "weights":[-0.7998529965578092,-0.17233447061892948,0.22759202765997166,
  0.39992649827887844,0.34466894123782554],
  "loadings":[-0.7998529965578288,-0.1723344706189408,0.227592027659949,
  0.3999264982788617,0.3446689412378086]}]}}
  """

test "predict refuses a saved model that leaves Q nothing to measure" with scenarios {
  with_tool(() => {
    write_file("blind.json", blind_model)
    contaminated = "sample,870,910,950,990,1030\nA,2.11495,2.36308,2.53569,2.79973,2.73996\n"
    expect run_command("predict blind.json -", input: contaminated) == refused(
      "blind.json: not a usable model: its factors use up the whole smoothed spectrum, so fit it again"
    )
  })
}

test "predict refuses a model whose mean protein isn't finite" with scenarios {
  fitted = small_fit.model
  damaged = fitted.encode().replace(
    "\"mean_protein\":{fitted.regression.mean_protein}",
    "\"mean_protein\":\"{each("NaN", "Infinity")}\"",
  )

  with_tool(() => {
    write_file("damaged.json", damaged)
    expect run_command("predict damaged.json -", input: small_loads)
      == refused("damaged.json: not a usable model: it holds a number that isn't finite")
  })
}

test "predict refuses a model whose correction is too large" with scenarios {
  with_tool(() => {
    write_file("damaged.json", older_model.replace(`"window"`, `"corrections":{"a":1.5},"window"`))
    expect run_command("predict damaged.json -", input: small_loads)
      == refused(`damaged.json: not a usable model: "corrections.*": must be a number from -1 to 1`)
  })
}

test "predict refuses a file that isn't a model" with scenarios {
  with_tool(() => {
    write_file("loads.csv", two_loads())
    result = run_command("predict loads.csv loads.csv")
    expect_refused(result, "not a usable model")
    expect result.stderr.starts_with("protein: loads.csv: not a usable model: ")
  })
}

const findings_header = "site,learned,laboratory,compared,bias,spread,status,correction,recheck"

const first_findings = """
  {findings_header}
  North,1,1,6,-0.446,0.070,biased,0.446,
  South,0,0,5,0.190,0.231,ok,0.000,
  East,0,1,4,0.522,0.039,too few,0.000,
  West,0,0,5,-0.101,0.875,erratic,0.000,d3
  Hill,0,0,5,1.276,0.034,service,0.000,
  Mill,0,0,5,0.314,0.072,biased,-0.314,
  Quay,0,0,1,0.205,,too few,0.000,
  Ford,1,0,0,,,too few,0.000,

  """

test "check reports on each site, and changes nothing" with scenarios {
  with_tool(() => {
    before = read_file("small.json")
    expect run_command("check small.json results.csv") == CommandResult { stdout: first_findings }
    expect read_file("small.json") == before
  })
}

test "check's --max-error limits the spread, and is a finite number above 0" with scenarios {
  with_tool(() => {
    expect run_command("check small.json results.csv --max-error 1")
      == CommandResult { stdout: first_findings.replace("erratic,0.000,d3", "ok,0.000,") }

    for limit in ["0", "-1", "nan", "inf", "1e999", "x", ""] {
      result = run_command("check small.json results.csv --max-error={limit}")
      expect_bad_command_line(result, "--max-error")
    }
  })
}

test "check refuses an older model, and one that isn't usable" with scenarios {
  with_tool(() => {
    write_file("older.json", older_model)
    expect run_command("check older.json later.csv")
      == refused("older.json: this older model doesn't name its samples, so fit it again")

    result = run_command("check later.csv later.csv")
    expect_refused(result, "not a usable model")
    expect result.stderr.starts_with("protein: later.csv: not a usable model: ")
  })
}

test "check prints nothing for results that it refuses" with scenarios {
  (good, bad, reason) = each(
    (
      ",1050\n",
      ",1051\n",
      "the wavelengths differ from the model's: number 21 is 1051, and the model's is 1050",
    ),
    (
      "NORTH,13.0,",
      "NORTH,pending,",
      "line 3: protein must be a percentage above 0 and below 100, and is pending",
    ),
    ("h5,NORTH,", "h5,,", "line 6: a calibration scan needs a site"),
  )

  with_tool(() => {
    write_file("bad.csv", later.replace(good, bad))
    expect run_command("check small.json bad.csv") == refused("bad.csv: {reason}")
  })
}

test "fit reports a flat scan, where check reports the sample's later result" with scenarios {
  ordinary = small_loads.utf8_lossy().lines()[1].trim_prefix("t1,,,")
  file = concat([small, "X,East,12.0{",2.0".repeat(21)}\nX,East,12.5,{ordinary}\n"])
  with_tool(() => {
    before = read_file("small.json")
    write_file("bad.csv", file)
    expect run_command("fit bad.csv --out small.json")
      == refused("bad.csv: line 23: the spectrum is flat")
    expect run_command("check small.json bad.csv --out small.json")
      == refused("bad.csv: line 24: sample X has another protein result on an earlier line")
    expect read_file("small.json") == before
  })
}

// t1's scans are of two wheats, and load 17 has "sample" for its note.
const awkward_loads: [u8] = embed "../test/data/awkward_loads.csv"

const awkward_answers = """
  sample,scans,result,protein,reason
  t1,2,laboratory,,repeat scans disagree
  t2,1,estimate,13.43,
  t3,1,laboratory,,flat spectrum
  "'=1+1","1","estimate","11.60",""
  17,1,estimate,13.43,
  t4,1,laboratory,,spectrum is too far from the calibration samples

  """

test "predict gives each awkward load its own answer" with scenarios {
  with_tool(() => {
    expect run_command("predict small.json -", input: awkward_loads)
      == CommandResult { stdout: awkward_answers }
  })
}

test "predict refuses a file whose last wavelength differs" with scenarios {
  with_tool(() => {
    shifted = small_loads.replace(",1050\n", ",1050.5\n")
    result = run_command("predict small.json -", input: shifted)
    expect_refused(result, "number 21 is 1050.5, and the model's is 1050")
  })
}

// t1 to t4 are one scan under different sites.
const site_loads: [u8] = embed "../test/data/site_loads.csv"

const corrected_answers = """
  sample,scans,result,protein,reason
  t1,1,estimate,12.82,site correction 0.446
  t2,1,estimate,12.37,
  t3,1,estimate,12.37,
  t4,1,laboratory,,site is missing
  t5,2,estimate,12.62,site correction -0.314
  t6,1,laboratory,,spectrum has features that the calibration lacks
  t7,1,laboratory,,spectrum has features that the calibration lacks
  t8,1,laboratory,,protein is outside the calibrated range
  t9,1,laboratory,,protein is outside the calibrated range

  """

const second_findings = """
  {findings_header}
  North,1,1,6,0.000,0.070,ok,0.446,
  South,0,0,5,0.190,0.231,ok,0.000,
  East,0,1,4,0.522,0.039,too few,0.000,
  West,0,0,5,-0.101,0.875,ok,0.000,
  Hill,0,0,5,1.276,0.034,service,0.000,
  Mill,0,0,5,0.000,0.072,ok,-0.314,
  Quay,0,0,1,0.205,,too few,0.000,
  Ford,1,0,0,,,too few,0.000,

  """

test "check saves corrections that predict applies, and later results build on them"
    with scenarios {
  with_tool(() => {
    expect run_command("check small.json results.csv --out corrected.json")
      == CommandResult { stdout: first_findings }
    expect run_command("predict corrected.json -", input: site_loads)
      == CommandResult { stdout: corrected_answers }
    expect run_command("check corrected.json results.csv --max-error 1")
      == CommandResult { stdout: second_findings }

    // Mill isn't in these, and keeps its correction.
    expect run_command("check corrected.json later.csv --out corrected.json")
      == CommandResult { stdout: "{findings_header}\nNORTH,0,0,5,-0.287,0.042,biased,0.733,\n" }
    expect run_command("predict corrected.json -", input: site_loads) == CommandResult {
      stdout: corrected_answers.replace(
        "12.82,site correction 0.446",
        "13.11,site correction 0.733",
      ),
    }

    before = read_file("corrected.json")
    write_file("shifted.csv", later.replace(",1050\n", ",1051\n"))
    result = run_command("check corrected.json shifted.csv --out corrected.json")
    expect_refused(result, "wavelengths")
    expect read_file("corrected.json") == before
  })
}

test "check saves the model even if no correction changed" with scenarios {
  with_tool(() => {
    expect run_command("check small.json results.csv -o a.json --max-error 0.01").exit_code == 0
    expect read_file("a.json") == read_file("small.json")

    expect run_command("check small.json results.csv -o b.json").exit_code == 0
    expect run_command("check b.json results.csv -o c.json").exit_code == 0
    expect read_file("c.json") == read_file("b.json") and read_file("b.json") != read_file("a.json")
  })
}

test "refitting drops the corrections" with scenarios {
  with_tool(() => {
    fitted = read_file("small.json")
    expect run_command("check small.json results.csv -o small.json").exit_code == 0
    expect run_command("fit small.csv -o small.json --max-factors 6").exit_code == 0
    expect read_file("small.json") == fitted
  })
}

test "check won't write over the results" with scenarios {
  with_tool(() => {
    result = run_command("check small.json results.csv -o {each("results.csv", "./results.csv")}")
    expect_bad_command_line(result, "--out would overwrite the results")
    expect scenarios.read_file_bytes("results.csv") == results
  })
}

test "whatever fails, a checked model is the old one or the new one" with scenarios {
  with_tool(() => check_all_or_nothing("check small.json results.csv -o small.json"))
}

test "whichever disk call fails in a check, exit code 2 means that --out is as it was"
    with scenarios {
  out = each("small.json", "new.json")
  stays_broken = each(false, true)
  with_tool(() => {
    expect run_command("check small.json later.csv -o wanted.json").exit_code == 0
    wanted = read_file("wanted.json") else panic("no model was saved")
    expect_honest_exit_codes("check small.json later.csv", out, wanted, stays_broken)
  })
}

// Fitting again would drop the corrections.
test "after exit code 3, the advice is to check again" with scenarios {
  with_tool(() => {
    scenarios.set_disk_fault(:error_after(1))
    result = run_command("check small.json results.csv -o small.json")
    expect result.exit_code == 3 and result.stdout == first_findings
    expect result.stderr.ends_with("; the new model may be in place, so check again\n")
  })
}

test "a check whose report can't be printed saves nothing" with scenarios {
  with_tool(() => {
    checking =
      scenarios.start_command("check small.json results.csv -o new.json", has_piped_output: true)
    checking.close_output()
    expect checking.wait_for_exit(10s) == 2
    expect read_file("new.json") is none
  })
}

test "loads are answered by the old model or the new one while a check saves" with scenarios {
  with_tool(() => {
    write_file("loads.csv", site_loads)
    checking = "check small.json results.csv -o small.json"
    scenarios.check_concurrent(checking, "predict small.json loads.csv")
  })
}

// Rows to add to season.csv: five from North, which has drifted back, and two from East.
const season_added: [u8] = embed "../test/data/season_added.csv"

// One load each from North, South and Hill.
const season_loads: [u8] = embed "../test/data/season_loads.csv"

const whole_season = """
  {findings_header}
  East,0,0,7,0.305,0.750,erratic,0.000,c2
  North,0,0,13,-0.145,0.251,ok,0.000,
  South,0,0,6,0.195,0.269,ok,0.000,
  Hill,0,2,5,0.402,0.034,biased,-0.402,
  West,0,0,3,0.207,0.055,too few,0.000,

  """

const last_six = """
  {findings_header}
  East,0,0,6,0.351,0.811,erratic,0.000,c2
  North,0,0,6,-0.355,0.222,biased,0.355,
  South,0,0,6,0.195,0.269,ok,0.000,
  Hill,0,2,4,0.398,0.038,too few,0.000,
  West,0,0,3,0.207,0.055,too few,0.000,

  """

const last_five = """
  {findings_header}
  East,0,0,5,0.021,0.058,ok,0.000,
  North,0,0,5,-0.444,0.052,biased,0.444,
  South,0,0,5,0.304,0.043,biased,-0.304,
  Hill,0,2,3,0.405,0.044,too few,0.000,
  West,0,0,3,0.207,0.055,too few,0.000,

  """

test "--last judges each site on its latest samples, or on all if it has no more" with scenarios {
  with_tool(() => {
    for (option, findings) in [
      ("", whole_season),
      ("--last {Int.max_value()}", whole_season),
      ("--last 13", whole_season),
      ("--last 6", last_six),
      ("--last 5", last_five),
    ] {
      expect run_command("check small.json season.csv {option}")
        == CommandResult { stdout: findings }
    }
  })
}

test "corrections from the latest samples are saved, and follow a growing file" with scenarios {
  with_tool(() => {
    expect run_command("check small.json season.csv --last 5 --out corrected.json")
      == CommandResult { stdout: last_five }
    expect run_command("predict corrected.json -", input: season_loads) == CommandResult {
      stdout: """
        sample,scans,result,protein,reason
        t1,1,estimate,11.89,site correction 0.444
        t2,1,estimate,12.03,site correction -0.304
        t3,1,estimate,11.42,

        """,
    }

    write_file("longer.csv", concat([season, season_added]))
    expect run_command("check corrected.json longer.csv --last 5") == CommandResult {
      stdout: """
        {findings_header}
        East,0,0,5,-0.255,0.642,erratic,0.000,c9
        North,0,0,5,0.270,0.034,biased,0.174,
        South,0,0,5,0.000,0.043,ok,-0.304,
        Hill,0,2,3,0.405,0.044,too few,0.000,
        West,0,0,3,0.207,0.055,too few,0.000,

        """,
    }

    // The model doesn't remember N.
    expect run_command("check corrected.json season.csv").stdout.contains("\nNorth,0,0,13,")
  })
}

test "the calibration's rows at the end of the results take their sites' places" with scenarios {
  with_tool(() => {
    write_file("both.csv", concat([season, small.cut('\n').1 else panic("there are rows")]))
    expect run_command("check small.json both.csv --last 5") == CommandResult {
      stdout: """
        {findings_header}
        East,5,0,0,,,too few,0.000,
        North,5,0,0,,,too few,0.000,
        South,5,0,0,,,too few,0.000,
        Hill,0,2,3,0.405,0.044,too few,0.000,
        West,0,0,3,0.207,0.055,too few,0.000,

        """,
    }
  })
}

test "a bad row refuses the results even if its sample would be set aside" with scenarios {
  (good, bad, reason) = each(
    (
      "a1,North,11.67,",
      "a1,North,pending,",
      "line 3: protein must be a percentage above 0 and below 100, and is pending",
    ),
    ("a1,North,11.67,", "a1,North,,", "line 3: a calibration scan needs a protein result"),
    (
      "b1,South,12.23,1.8736,",
      "b1,South,12.24,1.8736,",
      "line 40: sample b1 has another protein result on an earlier line",
    ),
  )

  with_tool(() => {
    write_file("bad.csv", season.replace(good, bad))
    expect run_command("check small.json bad.csv --last 5 -o m") == refused("bad.csv: {reason}")
    expect read_file("m") is none
  })
}

test "--last is a whole number, 5 or more" with scenarios {
  with_tool(() => {
    for count in ["4", "0", "-5", "5.5", "1e1", "five", "inf", ""] {
      result = run_command("check small.json season.csv -o m --last {count}")
      expect_bad_command_line(result, "--last")
      expect read_file("m") is none
    }
  })
}

// East's and West's instruments have five times the noise of North's and South's.
const mixed: [u8] = embed "../test/data/mixed.csv"

// t1 and t2 are contaminated, and t4 is an ordinary load on a noisy instrument.
const mixed_loads: [u8] = embed "../test/data/mixed_loads.csv"

const mixed_report = """
  Samples: 48 from 4 sites, in 48 scans of 201 wavelengths
  Protein: 9.31 to 14.84%
  Factors: 3
  Error at held-out sites: 0.156 points of protein

  factors  error
        0  1.563
        1  1.061
        2  0.519
        3  0.156  chosen
        4  0.157
        5  0.168
        6  0.189

  site   samples  error    bias
  North       12  0.148  -0.031
  South       12  0.138  -0.021
  East        12  0.120   0.011
  West        12  0.205   0.025

  """

test "contaminated loads get no figure when half the sites are noisier" with scenarios {
  with_tool(() => {
    write_file("mixed.csv", mixed)
    expect run_command("fit mixed.csv --out model.json --max-factors 6")
      == CommandResult { stdout: mixed_report }
    expect run_command("predict model.json -", input: mixed_loads) == CommandResult {
      stdout: """
        sample,scans,result,protein,reason
        t1,1,laboratory,,spectrum has features that the calibration lacks
        t2,1,laboratory,,spectrum has features that the calibration lacks
        t3,1,estimate,10.99,
        t4,1,estimate,12.53,

        """,
    }
  })
}

// The model was fitted on North's six latest samples, and on one of East's.
const refit_season: [u8] = embed "../test/data/refit_season.csv"

const refit_findings = """
  {findings_header}
  North,6,0,0,,,too few,0.000,
  East,1,0,5,0.021,0.058,ok,0.000,
  Kırıkkale,0,0,5,0.309,0.053,biased,-0.309,
  İzmir,0,0,5,-0.444,0.052,biased,0.444,

  """

test "after a refit, --last doesn't reach back past the learned samples" with scenarios {
  with_tool(() => {
    write_file("refit.csv", refit_season)
    expect run_command("check small.json refit.csv --last 6 --out corrected.json")
      == CommandResult { stdout: refit_findings }
  })
}

// Line 4 is a second header, whose wavelengths are 1 lower.
const joined_loads: [u8] = embed "../test/data/joined_loads.csv"

test "two files of loads that are joined get no answers" with scenarios {
  with_tool(() => {
    expect_refused(run_command("predict small.json -", input: joined_loads), ": line 4: ")
  })
}

// t2 and t3 have " for their site, which is the last column.
const ditto_sites: [u8] = embed "../test/data/ditto_sites.csv"

// A contaminated repeat scan of t1 has """" for its name.
const ditto_sample: [u8] = embed "../test/data/ditto_sample.csv"

test "loads with ditto marks for a name get no answers" with scenarios {
  file = each(ditto_sites, ditto_sample)
  with_tool(() => expect_refused(run_command("predict small.json -", input: file), ": line 3: "))
}

// t1 is from North. The rest spell Kırıkkale and İzmir in other ways.
const turkish_loads: [u8] = embed "../test/data/turkish_loads.csv"

const turkish_answers = """
  sample,scans,result,protein,reason
  t1,1,estimate,11.45,
  t2,1,estimate,12.02,site correction -0.309
  t3,1,estimate,12.02,site correction -0.309
  t4,1,estimate,11.89,site correction 0.444
  t5,1,estimate,11.89,site correction 0.444

  """

test "a Turkish site keeps its correction in capitals" with scenarios {
  with_tool(() => {
    write_file("refit.csv", refit_season)
    expect run_command("check small.json refit.csv --last 6 --out corrected.json").exit_code == 0
    expect run_command("predict corrected.json -", input: turkish_loads)
      == CommandResult { stdout: turkish_answers }
  })
}

// A version of `check` that kept ı and İ apart from i saved this. It also corrects North.
const turkish_model: [u8] = embed "../test/data/turkish_model.json"

test "so does one in a model that's already saved" with scenarios {
  with_tool(() => {
    write_file("older.json", turkish_model)
    expect run_command("predict older.json -", input: turkish_loads)
      == CommandResult { stdout: turkish_answers.replace("11.45,", "11.80,site correction 0.355") }
  })
}

// One scan, at Kırıkkale, KIRIKKALE and North.
const twice_corrected_loads: [u8] = embed "../test/data/twice_corrected_loads.csv"

test "of an older model's two corrections for one site, predict adds the later" with scenarios {
  twice_corrected =
    older_model.replace(`"window"`, `"corrections":{"kırıkkale":0.25,"kirikkale":-0.5},"window"`)

  with_tool(() => {
    write_file("older.json", twice_corrected)
    expect run_command("predict older.json -", input: twice_corrected_loads) == CommandResult {
      stdout: """
        sample,scans,result,protein,reason
        t1,1,estimate,11.10,site correction -0.500
        t2,1,estimate,11.10,site correction -0.500
        t3,1,estimate,11.60,

        """,
    }
  })
}

test "fit doesn't hold out a Turkish site as two" with scenarios {
  with_tool(() => {
    write_file("bad.csv", small.replace("North", "Kırıkkale").replace("South", "KIRIKKALE"))
    expect_refused(run_command("fit bad.csv -o m"), ": line 9: ")
  })
}
