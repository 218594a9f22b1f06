// Compares a model's figures with later laboratory results, and decides which sites to correct.

part proofs/drift

import ./latest
import ./model { Correction, Model }
import ./names { name_key }
import ./preprocess { Preprocessor }
import ./rows { mean, sum_of_squares }
import ./samples { Sample, Samples }
import ./spectra { Spectra }

pub const fewest_compared = 5

// A bias of this many points isn't worth correcting.
const negligible_bias = 0.1

// A bias of this many standard errors may be chance.
const standard_errors = 3.0

pub table Status | label: Str {
  too_few        | "too few"
  erratic        | "erratic"
  ok             | "ok"
  service        | "service"
  biased         | "biased"
}

// What the results say of one site.
pub data Finding {
  site: Text,
  learned: Size,
  laboratory: Size,
  compared: Size,
  bias: F64? = none,
  spread: F64? = none,
  status: Status = :too_few,
  correction: Correction,  // the one that it should have from now on
  recheck: Text? = none,
}

data Comparison {
  sample: Text,
  error: F64,  // its uncorrected figure minus the laboratory's result
}

spec fn Comparison.is_made_from(self, sample: Sample, model: Model) -> Bool {
  model.judge(Preprocessor(model.wavelengths, model.window), sample.scans) is :estimate(figure)
    and every scan in sample.scans {
      scan.protein is some(protein) and identical(@error, figure - protein)
    }
}

// One site's samples.
data Tally { site: Text, learned: Size = 0, laboratory: Size = 0, compared: List<Comparison> = [] }

spec fn Tally.total(self) -> Int { @learned + @laboratory + @compared.size }

pub data NoSamples {}

NoSamples is Shown {
  fn text(self) -> LogLine { "there are no samples" }
}

// The tallies are by the `name_key` of the site, in order of first appearance.
fn tally(model: Model, results: Spectra, last: Int? = none) -> Map<Text, Tally> {
  claim if succeeds {
    every key, counts in result { key == name_key(counts.site) }
  }

  // No sample that the model was fitted on is compared, in any spelling.
  claim if succeeds {
    every _, counts in result {
      every comparison in counts.compared {
        every name in model.learned { name_key(name) != name_key(comparison.sample) }
      }
    }
  }

  // A comparison is counted at its sample's own site, and comes from that sample's rows alone.
  claim if succeeds {
    every key, counts in result {
      every comparison in counts.compared {
        samples.gather(results.scans).by_name.get(comparison.sample) is some(sample)
          and name_key(sample.site) == key
          and comparison.is_made_from(sample, model)
      }
    }
  }

  // No sample that's set aside is compared.
  claim if succeeds {
    aside = latest.set_aside(samples.gather(results.scans), last)
    every _, counts in result {
      every comparison in counts.compared { not aside.has(comparison.sample) }
    }
  }

  // Whether it's set aside or not, no row is accepted without a site and a result.
  claim if succeeds {
    every scan in results.scans { scan.site != "" and scan.protein is not none }
  }

  // Each sample counts once, however often it was scanned, unless it's set aside.
  claim if succeeds {
    all = samples.gather(results.scans)
    aside = latest.set_aside(all, last)
    result.values().sum(counts => counts.total())
      == all.by_name.entry_list().count(entry => not aside.has(entry.key))
  }

  model.check_wavelengths(results.wavelengths)
  if results.scans.is_empty() { fail NoSamples {} }

  gathered = samples.gather(results.scans)
  count_by_site(model, gathered, latest.set_aside(gathered, last))
}

// Counts each sample that isn't set aside once, as learned, as compared or as for the laboratory.
fn count_by_site(model: Model, gathered: Samples, aside: Set<Text>) -> Map<Text, Tally> {
  claim if succeeds { compares_rightly(result, gathered, aside, model) }
  claim if succeeds { gathered.by_name.all((_, sample) => has_results(sample)) }
  claim if succeeds { is_counted_so_far(result, gathered, aside, rest: SpecMap()) }

  preprocessor = Preprocessor(model.wavelengths, model.window)
  learned = Set.of(model.learned.map(name => name_key(name)))
  var tallies = Map<Text, Tally>()
  for name, sample in gathered.by_name {
    invariant is_counted_so_far(tallies, gathered, aside, _rest)
    invariant every done, source in gathered.by_name { _rest.has(done) or has_results(source) }
    invariant compares_rightly(tallies, gathered, aside, model)

    // A sample that's set aside can still refuse the file, and still sets the sites' order.
    protein = samples.laboratory_result(sample.scans)
    edit counts = tallies.get_or_insert(name_key(sample.site), Tally { site: sample.site })
    if aside.has(name) { continue }

    if learned.has(name_key(name)) {
      counts.learned += 1
    } else if model.judge(preprocessor, sample.scans) is :estimate(figure) {
      counts.compared.push(Comparison { sample: name, error: figure - protein })
    } else {
      counts.laboratory += 1
    }
  }

  tallies
}

// A sample's difference is its error plus the present correction. That moves the mean and nothing
// else, so it's added to the mean alone. The present correction minus the bias is then minus the
// mean error, and leaves a bias of exactly 0 if the same results are checked again.
fn Tally.finding(self, present: Correction, max_error: F64) -> Finding {
  claim result.site == @site

  // Only a biased site's correction changes.
  claim result.status is :biased or identical(result.correction, present)

  // Nobody's pay changes on a few samples, on scattered ones, or on a bias that may be chance.
  claim if result.status is :biased {
    @compared.size >= 5
      and result.bias is some(bias)
      and result.spread is some(spread)
      and not (spread > max_error)
      and identical(bias, mean(@compared.map(comparison => comparison.error)) + present)
      and bias.abs() > 0.1
      and not (bias.abs() <= 3.0 * spread / F64(@compared.size).sqrt())
  }

  // The new correction cancels the mean error.
  claim if result.status is :biased {
    mean(@compared.map(comparison => comparison.error)) + result.correction == 0.0
  }

  claim (result.recheck is not none) == (result.status is :erratic)

  count = @compared.size
  var finding = Finding {
    site: @site,
    learned: @learned,
    laboratory: @laboratory,
    compared: count,
    correction: present,
  }

  if count == 0 { return finding }

  mean_error = mean(@compared.map(comparison => comparison.error))
  bias = mean_error + present
  finding.bias = bias
  if count == 1 { return finding }

  deviations = @compared.map(comparison => comparison.error - mean_error)
  spread = (sum_of_squares(deviations) / F64(count - 1)).sqrt()
  finding.spread = spread
  if count < fewest_compared { return finding }

  if spread > max_error {
    furthest = deviations.find_max_by(deviation => deviation.abs()) else panic("there are samples")
    Finding { ..finding, status: :erratic, recheck: @compared[furthest].sample }
  } else if is_acceptable(bias, spread, count) {
    Finding { ..finding, status: :ok }
  } else if Correction.of(-mean_error) is some(correction) {
    Finding { ..finding, status: :biased, correction }
  } else {
    Finding { ..finding, status: :service }
  }
}

fn is_acceptable(bias: F64, spread: F64, count: Size) -> Bool {
  bias.abs() <= negligible_bias or bias.abs() <= standard_errors * spread / F64(count).sqrt()
}

// Returns a finding for each site in the results, in order of first appearance. With `last`, each
// is judged on that many of its latest samples.
pub fn check(model: Model, results: Spectra, max_error: F64, last: Int? = none) -> List<Finding> {
  claim if results.wavelengths != model.wavelengths { fails }

  // A finding comes from its site's tally and present correction, and from nothing else.
  claim if succeeds {
    by_site = tally(model.uncorrected(), results, last).values()
    result.size == by_site.size and every i, counts in by_site {
      identical(result[i], counts.finding(model.correction(counts.site), max_error))
    }
  }

  // No site has two findings, in any spelling.
  claim if succeeds {
    every i in 0..result.size {
      every j in 0..i { name_key(result[i].site) != name_key(result[j].site) }
    }
  }

  tallies = tally(model.uncorrected(), results, last).values()

  // This makes the second claim quick to prove.
  prove every i in 0..tallies.size {
    every j in 0..i { name_key(tallies[i].site) != name_key(tallies[j].site) }
  }

  tallies.map(counts => counts.finding(model.correction(counts.site), max_error))
}

// The model to save.
pub fn corrected(model: Model, findings: [Finding]) -> Model {
  // It's the same model in all else.
  claim identical(result, Model { ..model, corrections: result.corrections })

  // A site keeps its correction unless it was found to be biased.
  claim every key: Text {
    identical(result.corrections.get(key), model.corrections.get(key))
      or any finding in findings { finding.status is :biased and name_key(finding.site) == key }
  }

  // Then it gets the correction of its own finding.
  claim every biased in findings {
    if biased.status is :biased {
      any finding in findings {
        name_key(finding.site) == name_key(biased.site)
          and identical(result.correction(biased.site), finding.correction)
      }
    }
  }

  var corrections = model.corrections
  for finding in findings {
    if finding.status is :biased { corrections[name_key(finding.site)] = finding.correction }
  }

  Model { ..model, corrections }
}
