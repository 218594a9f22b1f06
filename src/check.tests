// Runs `check` as a user would, and `predict` with the corrections that it saves.

import server/scenarios { CommandResult, read_file, run_command, write_file }
import ./main {
  expect_bad_command_line, expect_refused, later, older_model, refused, season, small, small_loads,
  with_tool,
}
import ./predict { turkish_answers, turkish_loads }

const findings_header = "site,learned,laboratory,compared,bias,spread,status,correction,recheck"

pub const first_findings = """
  {findings_header}
  North,1,1,6,-0.446,0.070,biased,0.446,
  South,0,0,5,0.190,0.231,ok,0.000,
  East,0,1,4,0.522,0.039,too few,0.000,
  West,0,0,5,-0.101,0.875,erratic,0.000,d3
  Hill,0,0,5,1.276,0.034,service,0.000,
  Mill,0,0,5,0.314,0.072,biased,-0.314,
  Quay,0,0,1,0.205,,too few,0.000,
  Ford,1,0,0,,,too few,0.000,

  """

test "check reports on each site, and changes nothing" with scenarios {
  with_tool(() => {
    before = read_file("small.json")
    expect run_command("check small.json results.csv") == CommandResult { stdout: first_findings }
    expect read_file("small.json") == before
  })
}

test "check's --max-error limits the spread, and is a finite number above 0" with scenarios {
  with_tool(() => {
    expect run_command("check small.json results.csv --max-error 1")
      == CommandResult { stdout: first_findings.replace("erratic,0.000,d3", "ok,0.000,") }

    for limit in ["0", "-1", "nan", "inf", "1e999", "x", ""] {
      result = run_command("check small.json results.csv --max-error={limit}")
      expect_bad_command_line(result, "--max-error")
    }
  })
}

test "check refuses an older model, and one that isn't usable" with scenarios {
  with_tool(() => {
    write_file("older.json", older_model)
    expect run_command("check older.json later.csv")
      == refused("older.json: this older model doesn't name its samples, so fit it again")

    result = run_command("check later.csv later.csv")
    expect_refused(result, "not a usable model")
    expect result.stderr.starts_with("protein: later.csv: not a usable model: ")
  })
}

test "check prints nothing for results that it refuses" with scenarios {
  (good, bad, reason) = each(
    (
      ",1050\n",
      ",1051\n",
      "the wavelengths differ from the model's: number 21 is 1051, and the model's is 1050",
    ),
    (
      "NORTH,13.0,",
      "NORTH,pending,",
      "line 3: protein must be a percentage above 0 and below 100, and is pending",
    ),
    ("h5,NORTH,", "h5,,", "line 6: a calibration scan needs a site"),
  )

  with_tool(() => {
    write_file("bad.csv", later.replace(good, bad))
    expect run_command("check small.json bad.csv") == refused("bad.csv: {reason}")
  })
}

test "fit reports a flat scan, where check reports the sample's later result" with scenarios {
  ordinary = small_loads.utf8_lossy().lines()[1].trim_prefix("t1,,,")
  file = concat([small, "X,East,12.0{",2.0".repeat(21)}\nX,East,12.5,{ordinary}\n"])
  with_tool(() => {
    before = read_file("small.json")
    write_file("bad.csv", file)
    expect run_command("fit bad.csv --out small.json")
      == refused("bad.csv: line 23: the spectrum is flat")
    expect run_command("check small.json bad.csv --out small.json")
      == refused("bad.csv: line 24: sample X has another protein result on an earlier line")
    expect read_file("small.json") == before
  })
}

// t1 to t4 are one scan under different sites.
pub const site_loads: [u8] = embed "../test/data/site_loads.csv"

const corrected_answers = """
  sample,scans,result,protein,reason
  t1,1,estimate,12.82,site correction 0.446
  t2,1,estimate,12.37,
  t3,1,estimate,12.37,
  t4,1,laboratory,,site is missing
  t5,2,estimate,12.62,site correction -0.314
  t6,1,laboratory,,spectrum has features that the calibration lacks
  t7,1,laboratory,,spectrum has features that the calibration lacks
  t8,1,laboratory,,protein is outside the calibrated range
  t9,1,laboratory,,protein is outside the calibrated range

  """

const second_findings = """
  {findings_header}
  North,1,1,6,0.000,0.070,ok,0.446,
  South,0,0,5,0.190,0.231,ok,0.000,
  East,0,1,4,0.522,0.039,too few,0.000,
  West,0,0,5,-0.101,0.875,ok,0.000,
  Hill,0,0,5,1.276,0.034,service,0.000,
  Mill,0,0,5,0.000,0.072,ok,-0.314,
  Quay,0,0,1,0.205,,too few,0.000,
  Ford,1,0,0,,,too few,0.000,

  """

test "check saves corrections that predict applies, and later results build on them"
    with scenarios {
  with_tool(() => {
    expect run_command("check small.json results.csv --out corrected.json")
      == CommandResult { stdout: first_findings }
    expect run_command("predict corrected.json -", input: site_loads)
      == CommandResult { stdout: corrected_answers }
    expect run_command("check corrected.json results.csv --max-error 1")
      == CommandResult { stdout: second_findings }

    // Mill isn't in these, and keeps its correction.
    expect run_command("check corrected.json later.csv --out corrected.json")
      == CommandResult { stdout: "{findings_header}\nNORTH,0,0,5,-0.287,0.042,biased,0.733,\n" }
    expect run_command("predict corrected.json -", input: site_loads) == CommandResult {
      stdout: corrected_answers.replace(
        "12.82,site correction 0.446",
        "13.11,site correction 0.733",
      ),
    }

    before = read_file("corrected.json")
    write_file("shifted.csv", later.replace(",1050\n", ",1051\n"))
    result = run_command("check corrected.json shifted.csv --out corrected.json")
    expect_refused(result, "wavelengths")
    expect read_file("corrected.json") == before
  })
}

test "check saves the model even if no correction changed" with scenarios {
  with_tool(() => {
    expect run_command("check small.json results.csv -o a.json --max-error 0.01").exit_code == 0
    expect read_file("a.json") == read_file("small.json")

    expect run_command("check small.json results.csv -o b.json").exit_code == 0
    expect run_command("check b.json results.csv -o c.json").exit_code == 0
    expect read_file("c.json") == read_file("b.json") and read_file("b.json") != read_file("a.json")
  })
}

test "refitting drops the corrections" with scenarios {
  with_tool(() => {
    fitted = read_file("small.json")
    expect run_command("check small.json results.csv -o small.json").exit_code == 0
    expect run_command("fit small.csv -o small.json --max-factors 6").exit_code == 0
    expect read_file("small.json") == fitted
  })
}

// Rows to add to season.csv: five from North, which has drifted back, and two from East.
const season_added: [u8] = embed "../test/data/season_added.csv"

// One load each from North, South and Hill.
const season_loads: [u8] = embed "../test/data/season_loads.csv"

const whole_season = """
  {findings_header}
  East,0,0,7,0.305,0.750,erratic,0.000,c2
  North,0,0,13,-0.145,0.251,ok,0.000,
  South,0,0,6,0.195,0.269,ok,0.000,
  Hill,0,2,5,0.402,0.034,biased,-0.402,
  West,0,0,3,0.207,0.055,too few,0.000,

  """

const last_six = """
  {findings_header}
  East,0,0,6,0.351,0.811,erratic,0.000,c2
  North,0,0,6,-0.355,0.222,biased,0.355,
  South,0,0,6,0.195,0.269,ok,0.000,
  Hill,0,2,4,0.398,0.038,too few,0.000,
  West,0,0,3,0.207,0.055,too few,0.000,

  """

const last_five = """
  {findings_header}
  East,0,0,5,0.021,0.058,ok,0.000,
  North,0,0,5,-0.444,0.052,biased,0.444,
  South,0,0,5,0.304,0.043,biased,-0.304,
  Hill,0,2,3,0.405,0.044,too few,0.000,
  West,0,0,3,0.207,0.055,too few,0.000,

  """

test "--last judges each site on its latest samples, or on all if it has no more" with scenarios {
  with_tool(() => {
    for (option, findings) in [
      ("", whole_season),
      ("--last {Int.max_value()}", whole_season),
      ("--last 13", whole_season),
      ("--last 6", last_six),
      ("--last 5", last_five),
    ] {
      expect run_command("check small.json season.csv {option}")
        == CommandResult { stdout: findings }
    }
  })
}

test "corrections from the latest samples are saved, and follow a growing file" with scenarios {
  with_tool(() => {
    expect run_command("check small.json season.csv --last 5 --out corrected.json")
      == CommandResult { stdout: last_five }
    expect run_command("predict corrected.json -", input: season_loads) == CommandResult {
      stdout: """
        sample,scans,result,protein,reason
        t1,1,estimate,11.89,site correction 0.444
        t2,1,estimate,12.03,site correction -0.304
        t3,1,estimate,11.42,

        """,
    }

    write_file("longer.csv", concat([season, season_added]))
    expect run_command("check corrected.json longer.csv --last 5") == CommandResult {
      stdout: """
        {findings_header}
        East,0,0,5,-0.255,0.642,erratic,0.000,c9
        North,0,0,5,0.270,0.034,biased,0.174,
        South,0,0,5,0.000,0.043,ok,-0.304,
        Hill,0,2,3,0.405,0.044,too few,0.000,
        West,0,0,3,0.207,0.055,too few,0.000,

        """,
    }

    // The model doesn't remember N.
    expect run_command("check corrected.json season.csv").stdout.contains("\nNorth,0,0,13,")
  })
}

test "the calibration's rows at the end of the results take their sites' places" with scenarios {
  with_tool(() => {
    write_file("both.csv", concat([season, small.cut('\n').1 else panic("there are rows")]))
    expect run_command("check small.json both.csv --last 5") == CommandResult {
      stdout: """
        {findings_header}
        East,5,0,0,,,too few,0.000,
        North,5,0,0,,,too few,0.000,
        South,5,0,0,,,too few,0.000,
        Hill,0,2,3,0.405,0.044,too few,0.000,
        West,0,0,3,0.207,0.055,too few,0.000,

        """,
    }
  })
}

// The model was fitted on North's six latest samples, and on one of East's.
const refit_season: [u8] = embed "../test/data/refit_season.csv"

const refit_findings = """
  {findings_header}
  North,6,0,0,,,too few,0.000,
  East,1,0,5,0.021,0.058,ok,0.000,
  Kırıkkale,0,0,5,0.309,0.053,biased,-0.309,
  İzmir,0,0,5,-0.444,0.052,biased,0.444,

  """

test "after a refit, --last doesn't reach back past the learned samples" with scenarios {
  with_tool(() => {
    write_file("refit.csv", refit_season)
    expect run_command("check small.json refit.csv --last 6 --out corrected.json")
      == CommandResult { stdout: refit_findings }
  })
}

test "a Turkish site keeps its correction in capitals" with scenarios {
  with_tool(() => {
    write_file("refit.csv", refit_season)
    expect run_command("check small.json refit.csv --last 6 --out corrected.json").exit_code == 0
    expect run_command("predict corrected.json -", input: turkish_loads)
      == CommandResult { stdout: turkish_answers }
  })
}

test "a bad row refuses the results even if its sample would be set aside" with scenarios {
  (good, bad, reason) = each(
    (
      "a1,North,11.67,",
      "a1,North,pending,",
      "line 3: protein must be a percentage above 0 and below 100, and is pending",
    ),
    ("a1,North,11.67,", "a1,North,,", "line 3: a calibration scan needs a protein result"),
    (
      "b1,South,12.23,1.8736,",
      "b1,South,12.24,1.8736,",
      "line 40: sample b1 has another protein result on an earlier line",
    ),
  )

  with_tool(() => {
    write_file("bad.csv", season.replace(good, bad))
    expect run_command("check small.json bad.csv --last 5 -o m") == refused("bad.csv: {reason}")
    expect read_file("m") is none
  })
}

test "--last is a whole number, 5 or more" with scenarios {
  with_tool(() => {
    for count in ["4", "0", "-5", "5.5", "1e1", "five", "inf", ""] {
      result = run_command("check small.json season.csv -o m --last {count}")
      expect_bad_command_line(result, "--last")
      expect read_file("m") is none
    }
  })
}
