import cli
import io
import ./calibration
import ./preprocess { Window }
import ./report
import ./spectra

// Reads wheat protein from near-infrared spectra.
type Command =
  | fit(spectra: cli.File, FitOptions)  // learn a model from spectra with laboratory results

data FitOptions {
  out: cli.File,                 // where to save the model
  window: Window = 11,           // how many wavelengths to smooth over
  max_factors: MaxFactors = 15,  // the most factors to try
}

type MaxFactors = Size where it >= 1, "must be at least 1"

Command is cli.Cli
FitOptions is cli.Cli { out as "-o --out MODEL" }

// A file was read, but what it holds can't be used.
data Refused { message: LogLine }

fn fit(input: cli.File, options: FitOptions) {
  if io.is_same_file(input.path(), options.out.path()) {
    fail cli.invalid("protein", "--out would overwrite the spectra")
  }

  text = io.read_text(input.path())
  fitted = calibration.calibrate(spectra.parse(text), options.window, options.max_factors) catch e {
    fail Refused { message: "{input}: {e}" }
  }

  io.save(options.out.path(), fitted.model.encode())
  io.write_stdout(report.describe(fitted))
}

fn run() {
  match cli.read<Command>("protein") {
    :fit(input, options) => fit(input, options)
  }
}

fn main() -> u8 {
  run() catch e {
    return match e {
      Refused(refused) => io.report(1, "protein: {refused.message}")
      io.Error(cause) => io.report(2, "protein: {cause}")
      cli.Error(usage) => cli.report(usage)
    }
  }

  0
}
