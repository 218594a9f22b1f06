import cli
import io
import ./calibration
import ./drift
import ./model
import ./preprocess { Window }
import ./report
import ./spectra

// Reads wheat protein from near-infrared spectra.
type Command =
  // learn a model from spectra with laboratory results
  | fit(spectra: cli.File, FitOptions)
  // estimate each load's protein, or ask for a test
  | predict(model: cli.File, loads: cli.FileOrDash)
  // compare a model with later laboratory results, site by site
  | check(model: cli.File, results: cli.File, CheckOptions)

data FitOptions {
  out: cli.File,                 // where to save the model
  window: Window = 11,           // how many wavelengths to smooth over
  max_factors: MaxFactors = 15,  // the most factors to try
  // the largest held-out error to accept, in points of protein
  max_error: MaxError = default_max_error,
}

data CheckOptions {
  out: cli.File?,                           // where to save the model with its corrections
  max_error: MaxError = default_max_error,  // the largest spread to accept, in points of protein
  last: Places?,                            // judge each site on its N latest samples
}

const default_max_error = 0.4

type MaxFactors = Int where it >= 1
type Places = Int where it >= drift.fewest_compared, "must be a whole number, 5 or more"
type MaxError = F64 where 0.0 < it < F64.infinity(), "must be a finite number above 0"

Command is cli.Cli
FitOptions is cli.Cli { out as "-o --out MODEL", max_error as "--max-error POINTS" }

CheckOptions is cli.Cli {
  out as "-o --out NEW", max_error as "--max-error POINTS", last as "--last N"
}

// A file was read, but what it holds can't be used.
data Refused { message: LogLine }

// The disk failed, and the new model may be in place all the same.
data UnsureSave { cause: io.Error, advice: LogLine }

// Nothing is written but by `io.save`, which leaves the old file or the new one, and never a part.
claim never uses files except [files.read, io.save]
claim never uses io.save except [fit, check]

fn fit(input: cli.File, options: FitOptions) {
  // It's saved where it was asked to be, and never over the spectra.
  claim before io.save(path, _) {
    path == options.out.path() and io.is_same_file(input.path(), path) returned false
  }

  // Only a finished model is saved, and only if its held-out error is within the limit.
  claim before io.save(_, saved) {
    any calibration.calibrate(_, window, max_factors) returned fitted {
      window == options.window
        and max_factors == options.max_factors
        and saved == fitted.model.encode().bytes
        and fitted.errors[fitted.factors()] <= options.max_error
    }
  }

  // Once the model is saved, nothing is left to fail.
  claim if io.save returned _ { succeeds }

  if io.is_same_file(input.path(), options.out.path()) {
    fail cli.invalid("protein", "--out would overwrite the spectra")
  }

  contents = io.read(input.path())
  fitted = {
    found = calibration.calibrate(spectra.parse(contents), options.window, options.max_factors)
    found.check_error(options.max_error)
    found
  } catch e {
    fail Refused { message: "{input}: {e}" }
  }

  io.write_stdout(report.describe(fitted))
  save_model(options.out.path(), fitted.model, "fit again")
}

fn save_model(path: Path, finished: model.Model, advice: LogLine) {
  encoded = finished.encode()
  io.save(path, encoded) catch e {
    // This is the one reason for which a save can fail after it has replaced the file.
    if e.reason is :other and may_hold(path, encoded) { fail UnsureSave { cause: e, advice } }
    fail e
  }
}

// This is also true if the disk can't say.
fn may_hold(path: Path, contents: [u8]) -> Bool {
  found = io.read(path, max_bytes: contents.size) catch e {
    return e.reason is not (:missing | :too_large)
  }

  found == contents
}

fn load_model(file: cli.File) -> model.Model {
  saved = io.read(file.path())
  model.decode(saved) catch e { fail Refused { message: "{file}: not a usable model: {e}" } }
}

fn predict(model_file: cli.File, input: cli.FileOrDash) {
  // A refused file gets no answers at all.
  claim before io.write_stdout(_) { model.Model.assess returned _ }
  claim if fails Refused(_) { io.printed() is some(output) and output.is_empty() }

  // Whichever version saved it, a model is only used if its Q can object to something.
  claim before model.Model.assess(used, _) { used.leaves_a_residual() }

  // No model is used that holds NaN or an infinity.
  claim before model.Model.assess(used, _) { used.is_finite() }

  // Whatever a load's protein cell says, it never reaches the code that answers.
  claim before model.Model.assess(_, loads) {
    every scan in loads.scans { scan.protein is none }
  }

  // An accepted file gets its answers, and nothing else is printed.
  claim if succeeds {
    any model.Model.assess(_, _) returned answers {
      io.printed() == report.answers_csv(answers).bytes
    }
  }

  fitted = load_model(model_file)
  contents = io.reader_or_stdin(input.path()).read_all()
  answers = fitted.assess(spectra.parse_loads(contents)) catch e {
    fail Refused { message: "{input}: {e}" }
  }

  io.write_stdout(report.answers_csv(answers))
}

fn check(model_file: cli.File, input: cli.File, options: CheckOptions) {
  // A refused file gets no report at all.
  claim if fails Refused(_) { io.printed() is some(output) and output.is_empty() }

  // The model is one that `predict` would use, and it knows which samples it was fitted on.
  claim before drift.check(used, _, _, _) {
    used.is_finite() and used.leaves_a_residual() and not used.learned.is_empty()
  }

  // An accepted file gets its report, and nothing else is printed.
  claim if succeeds {
    any drift.check(_, _, max_error, last) returned findings {
      max_error == options.max_error
        and last == options.last
        and io.printed() == report.findings_csv(findings).bytes
    }
  }

  // A model is saved only where it was asked to be, and never over the results.
  claim before io.save(path, _) {
    options.out is some(out)
      and path == out.path()
      and io.is_same_file(input.path(), path) returned false
  }

  // It's the model that was checked, with the corrections that were reported.
  claim before io.save(_, saved) {
    any drift.check(used, _, _, _) returned findings {
      saved == drift.corrected(used, findings).encode().bytes
    }
  }

  // With --out, it's always saved, and then nothing is left to fail.
  claim if succeeds and options.out is not none { io.save returned _ }
  claim if io.save returned _ { succeeds }

  if options.out is some(out) and io.is_same_file(input.path(), out.path()) {
    fail cli.invalid("protein", "--out would overwrite the results")
  }

  fitted = load_model(model_file)
  if fitted.learned.is_empty() {
    fail Refused {
      message: "{model_file}: this older model doesn't name its samples, so fit it again",
    }
  }

  contents = io.read(input.path())
  findings = drift.check(fitted, spectra.parse(contents), options.max_error, options.last) catch e {
    fail Refused { message: "{input}: {e}" }
  }

  io.write_stdout(report.findings_csv(findings))
  if options.out is some(out) {
    save_model(out.path(), drift.corrected(fitted, findings), "check again")
  }
}

fn run() {
  match cli.read<Command>("protein") {
    :fit(input, options) => fit(input, options)
    :predict(model_file, input) => predict(model_file, input)
    :check(model_file, input, options) => check(model_file, input, options)
  }
}

fn main() -> u8 {
  run() catch e {
    return match e {
      Refused(refused) => io.report(1, "protein: {refused.message}")
      io.Error(cause) => io.report(2, "protein: {cause}")
      UnsureSave(save) => {
        io.report(3, "protein: {save.cause}; the new model may be in place, so {save.advice}")
      }
      cli.Error(usage) => cli.report(usage)
    }
  }

  0
}
