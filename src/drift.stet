// Compares a model's figures with later laboratory results, and decides which sites to correct.

import ./model { Model }
import ./preprocess { Preprocessor }
import ./references
import ./samples
import ./spectra { Spectra, name_key }

data Comparison {
  sample: Text,
  error: F64,  // its uncorrected figure minus the laboratory's result
}

// One site's samples.
data Tally { site: Text, learned: Size = 0, laboratory: Size = 0, compared: List<Comparison> = [] }

pub data NoSamples {}

NoSamples is Shown {
  fn text(self) -> LogLine { "there are no samples" }
}

// The tallies are by the `name_key` of the site, in order of first appearance.
fn tally(model: Model, results: Spectra) -> Map<Text, Tally> {
  model.check_wavelengths(results.wavelengths)
  if results.scans.is_empty() { fail NoSamples {} }

  preprocessor = Preprocessor(model.wavelengths, model.window)
  learned = Set.of(model.learned.map(name => name_key(name)))
  var tallies = Map<Text, Tally>()
  for name, sample in samples.gather(results.scans).by_name {
    protein = references.laboratory_result(sample)
    edit counts = tallies.get_or_insert(name_key(sample.site), Tally { site: sample.site })
    if learned.has(name_key(name)) {
      counts.learned += 1
    } else if model.judge(preprocessor, sample.scans) is :estimate(figure) {
      counts.compared.push(Comparison { sample: name, error: figure - protein })
    } else {
      counts.laboratory += 1
    }
  }

  tallies
}
