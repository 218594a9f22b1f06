// Compares a model's figures with later laboratory results, and decides which sites to correct.

import ./model { Correction, Model }
import ./preprocess { Preprocessor }
import ./references
import ./rows { mean, sum_of_squares }
import ./samples
import ./spectra { Spectra, name_key }

const fewest_compared = 5

// A bias of this many points isn't worth correcting.
const negligible_bias = 0.1

// A bias of this many standard errors may be chance.
const standard_errors = 3.0

pub table Status | label: Str {
  too_few        | "too few"
  erratic        | "erratic"
  ok             | "ok"
  service        | "service"
  biased         | "biased"
}

// What the results say of one site.
pub data Finding {
  site: Text,
  learned: Size,
  laboratory: Size,
  compared: Size,
  bias: F64? = none,
  spread: F64? = none,
  status: Status = :too_few,
  correction: Correction,  // the one that it should have from now on
  recheck: Text? = none,
}

data Comparison {
  sample: Text,
  error: F64,  // its uncorrected figure minus the laboratory's result
}

// One site's samples.
data Tally { site: Text, learned: Size = 0, laboratory: Size = 0, compared: List<Comparison> = [] }

pub data NoSamples {}

NoSamples is Shown {
  fn text(self) -> LogLine { "there are no samples" }
}

// The tallies are by the `name_key` of the site, in order of first appearance.
fn tally(model: Model, results: Spectra) -> Map<Text, Tally> {
  model.check_wavelengths(results.wavelengths)
  if results.scans.is_empty() { fail NoSamples {} }

  preprocessor = Preprocessor(model.wavelengths, model.window)
  learned = Set.of(model.learned.map(name => name_key(name)))
  var tallies = Map<Text, Tally>()
  for name, sample in samples.gather(results.scans).by_name {
    protein = references.laboratory_result(sample)
    edit counts = tallies.get_or_insert(name_key(sample.site), Tally { site: sample.site })
    if learned.has(name_key(name)) {
      counts.learned += 1
    } else if model.judge(preprocessor, sample.scans) is :estimate(figure) {
      counts.compared.push(Comparison { sample: name, error: figure - protein })
    } else {
      counts.laboratory += 1
    }
  }

  tallies
}

// A sample's difference is its error plus the present correction. That moves the mean and nothing
// else, so it's added to the mean alone. The present correction minus the bias is then minus the
// mean error, and leaves a bias of exactly 0 if the same results are checked again.
fn Tally.finding(self, present: Correction, max_error: F64) -> Finding {
  count = @compared.size
  var finding = Finding {
    site: @site,
    learned: @learned,
    laboratory: @laboratory,
    compared: count,
    correction: present,
  }

  if count == 0 { return finding }

  mean_error = mean(@compared.map(comparison => comparison.error))
  bias = mean_error + present
  finding.bias = bias
  if count == 1 { return finding }

  deviations = @compared.map(comparison => comparison.error - mean_error)
  spread = (sum_of_squares(deviations) / F64(count - 1)).sqrt()
  finding.spread = spread
  if count < fewest_compared { return finding }

  if spread > max_error {
    furthest = deviations.find_max_by(deviation => deviation.abs()) else panic("there are samples")
    Finding { ..finding, status: :erratic, recheck: @compared[furthest].sample }
  } else if is_acceptable(bias, spread, count) {
    Finding { ..finding, status: :ok }
  } else if Correction.of(-mean_error) is some(correction) {
    Finding { ..finding, status: :biased, correction }
  } else {
    Finding { ..finding, status: :service }
  }
}

fn is_acceptable(bias: F64, spread: F64, count: Size) -> Bool {
  bias.abs() <= negligible_bias or bias.abs() <= standard_errors * spread / F64(count).sqrt()
}

// Returns a finding for each site in the results, in order of first appearance.
pub fn check(model: Model, results: Spectra, max_error: F64) -> List<Finding> {
  tally(model, results)
    .values()
    .map(counts => counts.finding(model.correction(counts.site), max_error))
}

pub fn corrected(take model: Model, findings: [Finding]) -> Model {
  var changed = model
  for finding in findings {
    if finding.status is :biased {
      changed.corrections[name_key(finding.site)] = finding.correction
    }
  }

  changed
}
