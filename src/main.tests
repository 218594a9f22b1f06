// The set-up for the tests that run the whole program. Those are in fit.tests, predict.tests and
// check.tests, and in saving.tests for what `fit` and `check` leave at --out when something fails.

import server/scenarios { CommandResult }
import ./wheat

// Five sites of twelve samples, each scanned twice at 51 wavelengths.
pub const known: Text = wheat.calibration_file(1)

// Three sites of seven samples, at 21 wavelengths.
pub const small: [u8] = embed "../test/data/small.csv"

// Later results for a model of small.csv, with a site of each status.
pub const results: [u8] = embed "../test/data/results.csv"

// Five more from North, which has drifted further.
pub const later: [u8] = embed "../test/data/later.csv"

// North drifts late, and Hill's latest two get no figures. South's b4 is scanned three times, and
// its b1 again on the last row.
pub const season: [u8] = embed "../test/data/season.csv"

// One scan of t1, two of t2 and one of t3, whose sites and proteins are blank.
pub const small_loads: [u8] = embed "../test/data/small_loads.csv"

// A version of `fit` that kept no names saved this, from small.csv.
pub const older_model: [u8] = embed "../test/data/older_model.json"

const known_fit = calibration.calibrate(spectra.parse(known), 11, 3)
pub const small_fit = calibration.calibrate(spectra.parse(small), 11, 6)

// Runs the scene on a machine that has the program and these files.
pub fn with_tool(scene: fn()) {
  known_model = known_fit.model.encode()
  small_model = small_fit.model.encode()
  files: [(Str, [u8])] = [
    ("known.csv", known),
    ("known.json", known_model),
    ("small.csv", small),
    ("small.json", small_model),
    ("results.csv", results),
    ("later.csv", later),
    ("season.csv", season),
    ("old.json", "an earlier model"),
  ]

  scenarios.run(main, autostart: false, files: files, scene)
}

// What a command gives if it refuses a file with exactly this message.
pub fn refused(message: Str) -> CommandResult {
  CommandResult { exit_code: 1, stderr: "protein: {message}\n" }
}

// The same, for a message of which only these words matter.
pub fn expect_refused(result: CommandResult, words: Str) {
  expect result.exit_code == 1 and result.stdout == "" and result.stderr.contains(words)
}

pub fn expect_bad_command_line(result: CommandResult, words: Str) {
  expect result.exit_code == 2 and result.stdout == "" and result.stderr.contains(words)
}
