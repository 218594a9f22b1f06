// Turns spectra with laboratory results into a model.

import ./limits
import ./model { Model }
import ./pls { Regression }
import ./preprocess { Preprocessor, Window }
import ./references { References }
import ./samples
import ./spectra { Spectra }
import ./validation { Trial, most_factors_tried }
import ./verdict { Limits }

// Wild samples may widen the Q limit this many times. A fit to the others varies a few times over
// by chance, as it gains or loses a factor of noise.
const most_widening = 10.0

pub data Calibration {
  model: Model,
  references: References,
  trials: List<Trial>,
  errors: List<F64>,  // held out, by the number of factors
}

pub fn Calibration.factors(self) -> Size { @model.regression.factors.size }

// Refuses a model that's too poor to pay by.
pub fn Calibration.check_error(self, limit: F64) {
  claim succeeds == (@errors[@factors()] <= limit)

  error = @errors[@factors()]
  if error <= limit { return }
  suspects = validation.misread(@trials, @factors()).map(trial => trial.sample)
  fail Refusal.too_poor(error, limit, suspects)
}

pub type Refusal =
  | too_few_wavelengths
  | unordered
  | too_few_sites
  | no_signal(suspects: List<Text>)
  | nothing_left(factors: Size)
  | spoiled(suspects: List<Text>)
  | too_poor(error: F64, limit: F64, suspects: List<Text>)

Refusal is Shown {
  fn text(self) -> LogLine {
    match self {
      :too_few_wavelengths => "there are fewer wavelengths than the smoothing window needs"
      :unordered => "the wavelengths must rise or fall from left to right, with no repeats"
      :too_few_sites => "holding out a site needs samples from at least two sites"
      :no_signal(suspects) => {
        with_rechecks(
          "at held-out sites, the spectra do little or no better than guessing",
          suspects,
        )
      }
      :spoiled(suspects) => {
        with_rechecks("badly misread samples would let unfamiliar loads get a figure", suspects)
      }
      :too_poor(error, limit, suspects) => {
        found: LogLine = "the error at held-out sites is {error.to_fixed(3)} points of protein"
        with_rechecks("{found}, which is above the --max-error of {limit}", suspects)
      }
      :nothing_left(factors) => {
        advice: LogLine = "try a narrower --window, or --max-factors below {factors}"
        "the factors use up the whole smoothed spectrum, so odd loads can't be told apart; {advice}"
      }
    }
  }
}

fn with_rechecks(problem: LogLine, suspects: [Text]) -> LogLine {
  var line = problem
  for sample in suspects { line = "{line}; recheck sample {sample}" }
  line
}

// One wild sample's error can outweigh all the others', so that too few factors are chosen. Q then
// takes in wheat's ordinary variation, and its limit is wide enough for any contaminant. Whether
// that has happened is found by fitting again without such samples.
pub fn calibrate(file: Spectra, window: Window, max_factors: Int) -> Calibration {
  // This carries the claims of `learn` through to the model that's saved.
  claim if succeeds { identical(result, learn(file, window, max_factors)) }

  // If the samples that aren't wild give no model by themselves, the fit stands.
  claim if learn(file, window, max_factors) returns whole
      and learn(
        file.without(validation.wild(whole.trials, most_factors_tried(whole.errors))),
        window,
        max_factors,
      ) fails Refusal(_) {
    succeeds
  }

  fitted = learn(file, window, max_factors)
  suspects = validation.wild(fitted.trials, most_factors_tried(fitted.errors))
  if suspects.is_empty() { return fitted }

  // If the others give no model, there's nothing to compare with.
  others = learn(file.without(suspects), window, max_factors) catch Refusal(_) { return fitted }
  if fitted.model.limits.residual > most_widening * others.model.limits.residual {
    fail Refusal.spoiled(suspects)
  }

  fitted
}

fn learn(file: Spectra, window: Window, max_factors: Int) -> Calibration {
  claim if succeeds { identical(result.model.wavelengths, file.wavelengths) }

  // Loads will be smoothed just as the calibration's samples were.
  claim if succeeds {
    result.model.window == window
      and identical(
        result.references,
        references.prepare(samples.gather(file.scans), Preprocessor(file.wavelengths, window)),
      )
  }

  // The model remembers the name of every sample in the file, and no other.
  claim if succeeds {
    every scan in file.scans { result.model.learned.has(scan.sample) }
  }

  claim if succeeds {
    every name in result.model.learned { file.scans.any(scan => scan.sample == name) }
  }

  // The errors are those of the held-out sites.
  claim if succeeds {
    identical(result.errors, validation.errors_by_factors(result.trials))
      and any tried in 0..=max_factors {
        identical(result.trials, validation.cross_validate(result.references, tried))
      }
  }

  // The model has the number of factors that those errors choose.
  claim if succeeds {
    validation.is_fewest_within_5_percent(result.errors, result.factors())
      and 1 <= result.factors() <= max_factors
  }

  // Its Q can object to something.
  claim if succeeds { result.model.leaves_a_residual() }

  // Rounding error aside, it objects to a scan with over four times the Q of every calibration
  // scan.
  claim if succeeds {
    result.model.limits.residual <= 1e-16 or any reference in result.references.all {
      any scan in reference.scans {
        result.model.limits.residual <= 4.0 * result.model.regression.read(scan).residual
      }
    }
  }

  // Repeat scans are held to the error of the model that's saved, and not of a poorer one.
  claim if succeeds {
    identical(result.model.limits.repeat_gap, 3.0 * result.errors[result.factors()])
  }

  if file.wavelengths.size < window { fail Refusal.too_few_wavelengths }
  if not preprocess.is_in_order(file.wavelengths) { fail Refusal.unordered }
  preprocessor = Preprocessor(file.wavelengths, window)
  known = references.prepare(samples.gather(file.scans), preprocessor)
  if known.sites().size < 2 { fail Refusal.too_few_sites }
  learned = known.all.map(reference => copy reference.name)
  prove every scan in file.scans { known.all.any(reference => reference.name == scan.sample) }
  prove every reference in known.all { file.scans.any(scan => scan.sample == reference.name) }

  // This is fitted first, so that validation can't choose more factors than it has.
  var regression = pls.fit(
    known.all.map(reference => reference.mean_scan),
    known.all.map(reference => F64(reference.protein)),
    max_factors,
  )

  trials = validation.cross_validate(known, regression.factors.size)
  errors = validation.errors_by_factors(trials)
  factors = validation.choose_factors(errors)
  if factors == 0 {
    // One wild scan can cause this. It stands out best with many factors, which read the rest well.
    suspects = validation.misread(trials, most_factors_tried(errors))
    fail Refusal.no_signal(suspects.map(trial => trial.sample))
  }

  regression.factors.truncate(factors)
  model = Model {
    wavelengths: file.wavelengths,
    window,
    limits: learn_limits(known, regression, errors[factors]),
    learned,
    regression,
  }

  if not model.leaves_a_residual() { fail Refusal.nothing_left(factors) }

  Calibration { model, references: known, trials, errors }
}

// The limits come from single scans, which are noisier than their means, since that's what is
// judged. They don't come from the held-out readings. If one site has most of the samples, the fit
// without it is a poor one, and its readings would make the limits wide enough for anything.
fn learn_limits(known: References, regression: Regression, typical_error: F64) -> Limits {
  claim result.residual <= 1e-16 or any reference in known.all {
    any scan in reference.scans { result.residual <= 4.0 * regression.read(scan).residual }
  }

  readings = known.all.map(reference => reference.scans.map(scan => regression.read(scan)))
  limits.learn(readings, known.all.map(reference => reference.protein), typical_error)
}
