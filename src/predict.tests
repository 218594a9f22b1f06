// Runs `predict` as a user would.

import random
import unicode
import server/scenarios { CommandResult, run_command, write_file }
import ./main { expect_refused, older_model, refused, small_fit, small_loads, with_tool }
import ./wheat { Grain, Load }

fn two_loads() -> Text {
  var rng = random.new(1)
  wheat.scanned_loads([Grain { protein: 11.0 }, Grain { protein: 11.0, foreign: 1.0 }], edit rng)
}

test "predict answers for each load in a file or on standard input" with scenarios {
  with_tool(() => {
    answered = CommandResult {
      stdout: """
        sample,scans,result,protein,reason
        0,1,estimate,10.98,
        1,1,laboratory,,spectrum has features that the calibration lacks

        """,
    }

    write_file("loads.csv", two_loads())
    expect run_command("predict known.json loads.csv") == answered
    expect run_command("predict known.json -", input: two_loads()) == answered
  })
}

type Truck = Int where 0 <= it <= 3
type Kind = low | high | contaminated | flat
type Arrivals = List<(Truck, Kind)> where it.size <= 8

fn scan_of(kind: Kind, edit rng: random.Rng) -> List<F64> {
  match kind {
    :low => Grain { protein: 10.0 }.scan(edit rng)
    :high => Grain { protein: 14.0 }.scan(edit rng)
    :contaminated => Grain { protein: 10.0, foreign: 1.0 }.scan(edit rng)
    :flat => wheat.wavelengths.map(_ => 1.0)
  }
}

test "a truck gets a figure just if its scans are of one clean wheat" (arrivals: Arrivals)
    with scenarios {
  var rng = random.new(1), loads = List<Load>(), trucks = Map<Int, List<Kind>>()
  for (truck, kind) in arrivals {
    loads.push(Load { sample: "{truck}", scan: scan_of(kind, edit rng) })
    trucks.get_or_insert(truck, []).push(kind)
  }

  file = wheat.file_of_loads(loads)
  with_tool(() => {
    rows = run_command("predict known.json -", input: file).stdout.lines().map(line => "{line}")
    expect rows.size == trucks.size + 1
    for at, entry in trucks.entry_list() {
      row = rows[at + 1]
      start = "{entry.key},{entry.value.size},"
      if entry.value.all(kind => kind == :low) or entry.value.all(kind => kind == :high) {
        truth = if entry.value[0] == :low { 10.0 } else { 14.0 }
        expect row.strip_prefix("{start}estimate,") is some(rest)
          and rest.trim_suffix(",").to_float() is some(figure)
          and figure.is_near(truth, 0.3)
      } else {
        expect row.starts_with("{start}laboratory,,")
      }
    }
  })
}

// t1's scans are of two wheats, and load 17 has "sample" for its note.
const awkward_loads: [u8] = embed "../test/data/awkward_loads.csv"

const awkward_answers = """
  sample,scans,result,protein,reason
  t1,2,laboratory,,repeat scans disagree
  t2,1,estimate,13.43,
  t3,1,laboratory,,flat spectrum
  "'=1+1","1","estimate","11.60",""
  17,1,estimate,13.43,
  t4,1,laboratory,,spectrum is too far from the calibration samples

  """

test "predict gives each awkward load its own answer" with scenarios {
  with_tool(() => {
    expect run_command("predict small.json -", input: awkward_loads)
      == CommandResult { stdout: awkward_answers }
  })
}

const small_answers = """
  sample,scans,result,protein,reason
  t1,1,estimate,11.60,
  t2,2,estimate,13.42,
  t3,1,laboratory,,spectrum has features that the calibration lacks

  """

// Runs `predict` on those scans, with the first three cells of each row replaced by its label.
fn predict_labeled(labels: [Text]) -> CommandResult {
  lines = small_loads.utf8_lossy().lines().map(line => "{line}")
  var file = "{lines[0]}\n"
  for i, label in labels {
    file.add("{label},{lines[i + 1].cut_text(",,,").1 else panic("a row")}\n")
  }

  run_command("predict small.json -", input: file)
}

test "a note for a protein, or a site in other capitals, stops no truck" with scenarios {
  with_tool(() => {
    answered = CommandResult { stdout: small_answers }
    expect predict_labeled(["t1,,", "t2,,", "t2,,", "t3,,"]) == answered
    expect predict_labeled(["t1,,pending", "t2,,", "t2,,", "t3,,"]) == answered
    expect predict_labeled(["t1,North,", "t2,north,", "t2,north,", "t3,,"]) == answered
    expect predict_labeled(["t1,North,pending", "t2,north,0", "t2,NORTH,n/a", "t3,South,"])
      == answered
  })
}

type Respelling = capitals | lower_case | doubled_space | no_break_space | padded | soft_hyphen

fn respell(name: Str, ways: [Respelling]) -> Text {
  var spelled = "{name}"
  for way in ways {
    spelled = match way {
      :capitals => unicode.upper(spelled)
      :lower_case => unicode.lower(spelled)
      :doubled_space => spelled.replace(" Farm", "  Farm")
      :no_break_space => spelled.replace(" ", "\u{a0}")
      :padded => " \u{200b}{spelled} "
      :soft_hyphen => spelled.replace("l", "l\u{ad}")
    }
  }

  spelled
}

type Respellings = List<Respelling> where it.size <= 4
data UnusedCells { site: Respellings, protein: Text }

test "no protein cell and no spelling of a site changes an answer" (rows: [UnusedCells; 4])
    with scenarios {
  var labels = List<Text>()
  for i, load in ["t1", "t2", "t2", "t3"] {
    quoted = rows[i].protein.replace("\"", "\"\"")
    labels.push("{load},{respell("Müller Farm", rows[i].site)},\"{quoted}\"")
  }

  with_tool(() => {
    expect predict_labeled(labels) == CommandResult { stdout: small_answers }
  })
}

test "a load at two sites, or any other bad row, refuses the file" with scenarios {
  (label, reason) = each(
    ("t2,South,", "sample t2 has another site on an earlier line"),
    ("t2,,", "sample t2 has another site on an earlier line"),
    ("T2,North,", `"T2" was spelled t2 on an earlier line`),
    (",North,", "the sample has no name"),
    ("t2,No\trth,", "has a control character"),
    ("t2,North,12,5", "cells"),
  )

  with_tool(() => {
    result = predict_labeled(["t1,North,", "t2,North,", label])
    expect_refused(result, reason)
    expect result.stderr.contains("line 4: ")
  })
}

test "predict answers for no load if the wavelengths differ" with scenarios {
  with_tool(() => {
    write_file("shifted.csv", two_loads().replace("sample,850,854,", "sample,850,854.5,"))
    expect run_command("predict known.json shifted.csv") == refused(
      "shifted.csv: the wavelengths differ from the model's: number 2 is 854.5, and the model's is 854"
    )

    write_file("short.csv", "sample,850,854\nA,1,2\n")
    expect run_command("predict known.json short.csv") == refused(
      "short.csv: the wavelengths differ from the model's: there are 2, and the model has 51"
    )
  })
}

test "predict refuses a file whose last wavelength differs" with scenarios {
  with_tool(() => {
    shifted = small_loads.replace(",1050\n", ",1050.5\n")
    result = run_command("predict small.json -", input: shifted)
    expect_refused(result, "number 21 is 1050.5, and the model's is 1050")
  })
}

// Line 4 is a second header, whose wavelengths are 1 lower.
const joined_loads: [u8] = embed "../test/data/joined_loads.csv"

test "two files of loads that are joined get no answers" with scenarios {
  with_tool(() => {
    expect_refused(run_command("predict small.json -", input: joined_loads), ": line 4: ")
  })
}

// t2 and t3 have " for their site, which is the last column.
const ditto_sites: [u8] = embed "../test/data/ditto_sites.csv"

// A contaminated repeat scan of t1 has """" for its name.
const ditto_sample: [u8] = embed "../test/data/ditto_sample.csv"

test "loads with ditto marks for a name get no answers" with scenarios {
  file = each(ditto_sites, ditto_sample)
  with_tool(() => expect_refused(run_command("predict small.json -", input: file), ": line 3: "))
}

test "predict takes an older model that doesn't name its samples" with scenarios {
  with_tool(() => {
    write_file("older.json", older_model)
    expect run_command("predict older.json -", input: small_loads)
      == CommandResult { stdout: small_answers }
  })
}

// t1 is from North. The rest spell Kırıkkale and İzmir in other ways.
pub const turkish_loads: [u8] = embed "../test/data/turkish_loads.csv"

pub const turkish_answers = """
  sample,scans,result,protein,reason
  t1,1,estimate,11.45,
  t2,1,estimate,12.02,site correction -0.309
  t3,1,estimate,12.02,site correction -0.309
  t4,1,estimate,11.89,site correction 0.444
  t5,1,estimate,11.89,site correction 0.444

  """

// A version of `check` that kept ı and İ apart from i saved this. It also corrects North.
const turkish_model: [u8] = embed "../test/data/turkish_model.json"

test "a Turkish site keeps its correction in capitals, in an older model" with scenarios {
  with_tool(() => {
    write_file("older.json", turkish_model)
    expect run_command("predict older.json -", input: turkish_loads)
      == CommandResult { stdout: turkish_answers.replace("11.45,", "11.80,site correction 0.355") }
  })
}

// One scan, at Kırıkkale, KIRIKKALE and North.
const twice_corrected_loads: [u8] = embed "../test/data/twice_corrected_loads.csv"

test "of an older model's two corrections for one site, predict adds the later" with scenarios {
  twice_corrected =
    older_model.replace(`"window"`, `"corrections":{"kırıkkale":0.25,"kirikkale":-0.5},"window"`)

  with_tool(() => {
    write_file("older.json", twice_corrected)
    expect run_command("predict older.json -", input: twice_corrected_loads) == CommandResult {
      stdout: """
        sample,scans,result,protein,reason
        t1,1,estimate,11.10,site correction -0.500
        t2,1,estimate,11.10,site correction -0.500
        t3,1,estimate,11.60,

        """,
    }
  })
}

// An earlier version of `fit` saved this. Its two factors explain every smoothed spectrum.
const blind_model = """
  \{"wavelengths":[870,910,950,990,1030],"window":5,
  "limits":\{"distance":12.469058201701296,"residual":2.2173751288835024e-29,
  "lowest_protein":8.99,"highest_protein":14.86,"repeat_gap":4.684276498677642},
  "regression":\{"mean_protein":12.070666666666666,
  "mean_spectrum":[-1.479545275341382,-0.4597832392371913,0.2799893984334996,
  0.739772637670691,0.9195664784743822],
  "factors":[\{"slope":29.192788145901186,"score_variance":0.0003727939777922042,
  "weights":[0.21435827395227788,-0.37646965570291424,-0.48364879267905425,
  -0.10717913697614431,0.7529393114058208],
  "loadings":[0.2968304259158852,-0.3587003972133951,-0.5071156101713383,
  -0.14841521295794524,0.7174007944267857]},
  \{"slope":493.11550221880174,"score_variance":0.0000022755844557913824,
  "weights":[-0.7998529965578092,-0.17233447061892948,0.22759202765997166,
  0.39992649827887844,0.34466894123782554],
  "loadings":[-0.7998529965578288,-0.1723344706189408,0.227592027659949,
  0.3999264982788617,0.3446689412378086]}]}}
  """

test "predict refuses a saved model that leaves Q nothing to measure" with scenarios {
  with_tool(() => {
    write_file("blind.json", blind_model)
    contaminated = "sample,870,910,950,990,1030\nA,2.11495,2.36308,2.53569,2.79973,2.73996\n"
    expect run_command("predict blind.json -", input: contaminated) == refused(
      "blind.json: not a usable model: its factors use up the whole smoothed spectrum, so fit it again"
    )
  })
}

test "predict refuses a model whose mean protein isn't finite" with scenarios {
  fitted = small_fit.model
  damaged = fitted.encode().replace(
    "\"mean_protein\":{fitted.regression.mean_protein}",
    "\"mean_protein\":\"{each("NaN", "Infinity")}\"",
  )

  with_tool(() => {
    write_file("damaged.json", damaged)
    expect run_command("predict damaged.json -", input: small_loads)
      == refused("damaged.json: not a usable model: it holds a number that isn't finite")
  })
}

test "predict refuses a model whose correction is too large" with scenarios {
  with_tool(() => {
    write_file("damaged.json", older_model.replace(`"window"`, `"corrections":{"a":1.5},"window"`))
    expect run_command("predict damaged.json -", input: small_loads)
      == refused(`damaged.json: not a usable model: "corrections.*": must be a number from -1 to 1`)
  })
}

test "predict refuses a file that isn't a model" with scenarios {
  with_tool(() => {
    write_file("loads.csv", two_loads())
    result = run_command("predict loads.csv loads.csv")
    expect_refused(result, "not a usable model")
    expect result.stderr.starts_with("protein: loads.csv: not a usable model: ")
  })
}
