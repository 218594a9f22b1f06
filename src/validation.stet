// Cross-validation: holds out each site in turn, and chooses the number of factors from the errors.

import parallel
import ./limits
import ./pls { Reading, Regression }
import ./references { Reference, References }
import ./rows { mean, median_by_sample }

// More factors must do better than this ratio to be worth it, since they also fit more noise.
const close_enough = 1.05

// An error that's this many times the typical one suggests a bad scan or a mistyped result.
const suspicious = 3.0

// An error that's this many times the median sample's is over five standard deviations.
const wild_error = 8.0

// Each site is read by a different fit, so held-out residuals vary more than one model's do. A
// sample has to be this many times past their limit to stand out.
const far_past = 10.0

// How one sample was read by the fit that never saw its site.
pub data Trial {
  sample: Text,
  site: Text,
  protein: F64,                // the laboratory's result
  scans: List<List<Reading>>,  // for each scan, its readings by the number of factors
}

pub fn Trial.readings(self, factors: Size) -> List<Reading> { @scans.map(scan => scan[factors]) }

fn Trial.errors(self, factors: Size) -> List<F64> {
  @readings(factors).map(reading => reading.protein - @protein)
}

// Only claims use this. It says what may be learned from without going through `hold_out`.
fn fit_without(references: References, site: Str, max_factors: Int) -> Regression {
  pls.fit(
    references.all.filter(other => other.site != site).map(other => other.mean_scan),
    references.all.filter(other => other.site != site).map(other => F64(other.protein)),
    max_factors,
  )
}

spec fn Trial.is_reading_of(self, reference: Reference, regression: Regression) -> Bool {
  @sample == reference.name
    and @site == reference.site
    and identical(@protein, F64(reference.protein))
    and identical(@scans, reference.scans.map(scan => regression.read_by_factors(scan)))
}

// Returns a trial for each sample. There must be at least two sites.
pub fn cross_validate(references: References, max_factors: Int) -> List<Trial> {
  // Every sample is tested.
  claim every reference in references.all { result.any(trial => trial.sample == reference.name) }

  // Every trial is of a whole sample, by a fit to the other sites' samples and nothing else.
  claim every trial in result {
    if fit_without(references, trial.site, max_factors) returns learned {
      any reference in references.all { trial.is_reading_of(reference, learned) }
    }
  }

  // No more factors are tried than were asked for.
  claim every trial in result {
    every readings in trial.scans { readings.size <= max(max_factors, 0) + 1 }
  }

  sites = references.sites()
  by_site = parallel.map(sites, site => test_site(references, site, max_factors))

  prove every trials in by_site {
    every trial in trials {
      if fit_without(references, trial.site, max_factors) returns learned {
        any reference in references.all { trial.is_reading_of(reference, learned) }
      }
    }
  }

  by_site.flat_map(trials => trials)
}

fn test_site(references: References, site: Str, max_factors: Int) -> List<Trial> {
  claim every reference in references.all {
    if reference.site == site { result.any(trial => trial.sample == reference.name) }
  }

  claim every trial in result { trial.site == site }
  claim every trial in result {
    every readings in trial.scans { readings.size <= max(max_factors, 0) + 1 }
  }

  claim if fit_without(references, site, max_factors) returns learned {
    every trial in result {
      any reference in references.all { trial.is_reading_of(reference, learned) }
    }
  }

  fold = references.hold_out(site)
  regression = pls.fit(
    fold.training.map(reference => reference.mean_scan),
    fold.training.map(reference => F64(reference.protein)),
    max_factors,
  )

  fold.testing.map(reference => Trial {
    sample: reference.name,
    site: reference.site,
    protein: reference.protein,
    scans: reference.scans.map(scan => regression.read_by_factors(scan)),
  })
}

// The root-mean-square error of one scan. Each sample counts the same, however many scans it has.
pub fn typical_error(trials: [Trial], factors: Size) -> F64 {
  mean(trials.map(trial => mean(trial.errors(factors).map(error => error * error)))).sqrt()
}

// The mean error, which is positive if the estimates are too high.
pub fn bias(trials: [Trial], factors: Size) -> F64 {
  mean(trials.map(trial => mean(trial.errors(factors))))
}

// The samples that were read much worse than the others.
pub fn misread(trials: [Trial], factors: Size) -> List<Trial> {
  limit = suspicious * typical_error(trials, factors)
  trials.filter(trial => trial.errors(factors).any(error => error.abs() > limit))
}

// The samples that were read far worse than the others, with any number of factors up to `most`.
// The median sets the scale, since such samples make up most of the typical error.
pub fn wild(trials: [Trial], most: Size) -> List<Text> {
  var samples = Set<Text>()
  for factors in 0..=most {
    misses = trials.map(trial => trial.errors(factors).map(error => error.abs()))
    limit = wild_error * median_by_sample(misses)
    for i, trial in trials {
      if mean(misses[i]) > limit { samples.add(trial.sample) }
    }
  }

  samples.keys()
}

// The samples with a feature that no other site has. The final model may have learned to explain
// it.
pub fn unexplained(trials: [Trial], factors: Size) -> List<Trial> {
  limit = far_past * limits.residual_limit(trials.map(trial => trial.readings(factors)))
  trials.filter(trial => trial.readings(factors).any(reading => reading.residual > limit))
}

// Item n is the typical error with n factors. It stops at the most that every site's fit found.
pub fn errors_by_factors(trials: [Trial]) -> List<F64> {
  claim every factors, error in result { identical(error, typical_error(trials, factors)) }
  claim every trial in trials { result.size <= trial.scans[0].size }
  claim any trial in trials { result.size == trial.scans[0].size }

  count = trials.map(trial => trial.scans[0].size).min() else panic("there are no trials")
  List.filled_by(count, factors => typical_error(trials, factors))
}

// Takes the errors by the number of factors, which start with the one for no factors.
pub fn most_factors_tried(errors: [F64]) -> Size {
  claim result + 1 == errors.size

  errors.size - 1
}

pub spec fn is_fewest_within_5_percent(errors: [F64], factors: Int) -> Bool {
  0 <= factors < errors.size
    and errors.min() is some(best)
    and errors[factors] <= 1.05 * best
    and every fewer in 0..factors { not (errors[fewer] <= 1.05 * best) }
}

// The fewest factors whose error is close to the best. With 0, the spectra are no help.
pub fn choose_factors(errors: [F64]) -> Size {
  claim is_fewest_within_5_percent(errors, result)

  best = errors.min() else panic("the error with no factors is always there")
  errors.find_where(error => error <= close_enough * best) else panic("the best is close to itself")
}
