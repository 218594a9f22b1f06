// Decides whether a load gets a protein figure or goes to the laboratory.

import ./pls { Reading }
import ./rows { Row, mean }
import ./spectra { Protein }

// How many standard deviations from the usual is too many.
const deviations = 3.0

// For a normal distribution, the standard deviation is this many median absolute deviations.
const deviation_per_mad = 1.4826

// A smaller Q is only rounding error. A corrected spectrum has a deviation of 1, and no instrument
// reads it to eight places.
pub const rounding_residual = 1e-16

pub type Limit = F64 where 0.0 <= it < F64.infinity()

pub data Limits {
  distance: Limit,
  residual: Limit,
  lowest_protein: Protein,
  highest_protein: Protein,
  repeat_gap: Limit,  // how far one scan's estimate may be from the mean of its load's
}

pub type Verdict = estimate(F64) | laboratory(Reason)

pub table Reason | message: Str {
  flat           | "flat spectrum"
  unexplained    | "spectrum has features that the calibration lacks"
  extreme        | "spectrum is too far from the calibration samples"
  scans_disagree | "repeat scans disagree"
  out_of_range   | "protein is outside the calibrated range"
  site_missing   | "site is missing"
}

// Takes the readings of the calibration's own scans, with a list for each sample.
pub fn Limits.learn(readings: [List<Reading>], proteins: [Protein], typical_error: F64) -> Limits {
  require not readings.is_empty(), not proteins.is_empty()
  claim identical(result.repeat_gap, 3.0 * typical_error)
  claim result.residual >= rounding_residual
  claim result.residual <= rounding_residual or any scans in readings {
    any scan in scans { result.residual <= 4.0 * scan.residual }
  }

  // The range runs from the lowest laboratory result to the highest.
  claim proteins.has(result.lowest_protein) and proteins.has(result.highest_protein)
  claim every protein in proteins { result.lowest_protein <= protein <= result.highest_protein }

  Limits {
    distance: upper_limit(readings.map(scans => scans.map(scan => scan.distance))),
    residual: residual_limit(readings),
    lowest_protein: proteins.min() else panic("there are proteins"),
    highest_protein: proteins.max() else panic("there are proteins"),
    repeat_gap: deviations * typical_error,
  }
}

// If half the scans are much noisier than the rest, the gap between the two kinds passes for their
// spread, and puts `upper_limit` far above them all. So the largest Q caps it.
pub fn residual_limit(readings: [List<Reading>]) -> F64 {
  claim if result > rounding_residual {
    any scans in readings {
      any scan in scans { result <= 4.0 * scan.residual }
    }
  }

  usual = upper_limit(readings.map(scans => scans.map(scan => scan.residual)))
  largest =
    readings.flat_map(scans => scans.map(scan => scan.residual)).max() else panic("there are scans")

  // The fewer the samples, the further an ordinary load can be above them all. In simulations, this
  // much room cost under 1% of such loads their figures.
  cap = min((1.0 + 30.0 / F64(readings.size)) * largest, 4.0 * largest)
  max(min(usual, cap), rounding_residual)
}

// The cube root of a sum of squares is close to normal (Wilson and Hilferty). Medians keep a few
// bad calibration samples from widening the limit enough to let others like them through.
fn upper_limit(sums_of_squares: [Row]) -> F64 {
  roots = sums_of_squares.map(scans => scans.map(sum => sum.cbrt()))
  center = median(roots)
  spread = deviation_per_mad * median(roots.map(scans => scans.map(root => (root - center).abs())))
  (center + deviations * spread).powi(3)
}

data Vote { number: F64, weight: F64 }

// Takes a row for each sample. A sample's scans share one vote, however many there are.
pub fn median(samples: [Row]) -> F64 {
  votes = samples
    .flat_map(scans => scans.map(number => Vote { number, weight: 1.0 / F64(scans.size) }))
    .sorted_by(vote => vote.number)

  // This is a hair under half, so that rounding in the weights can't break a tie.
  half = F64(samples.size) * (0.5 - 1e-10)
  (number_reaching(votes, half) + number_reaching(votes.reversed(), half)) / 2.0
}

fn number_reaching(votes: [Vote], weight: F64) -> F64 {
  var total = 0.0
  for vote in votes {
    total += vote.weight
    if total >= weight { return vote.number }
  }

  panic("every sample has a scan, so the votes add up to more than half")
}

// Why a scan is too unlike the calibration set, if it is. Each test is written so that NaN fails.
pub fn Limits.objection(self, reading: Reading) -> Reason? {
  if not (reading.residual <= @residual) { return :unexplained }
  if not (reading.distance <= @distance) { return :extreme }
  none
}

// Takes a reading for each scan of one load, which is none if the scan was flat. Each scan is
// judged by itself, since an average could hide a bad one.
pub fn Limits.judge(self, scans: [Reading?]) -> Verdict {
  require not scans.is_empty()

  // One scan that's flat or past a limit is enough to withhold the figure.
  claim if result is :estimate(_) {
    every scan in scans {
      scan is some(reading) and reading.residual <= @residual and reading.distance <= @distance
    }
  }

  // Nobody is paid on a figure beyond the laboratory's results, or on one that isn't a percentage.
  claim if result is :estimate(protein) {
    @lowest_protein <= protein <= @highest_protein and 0.0 < protein < 100.0
  }

  // No scan is further from the figure than the limit, in either direction.
  claim if result is :estimate(protein) {
    every scan in scans {
      scan is some(reading) and not ((reading.protein - protein).abs() > @repeat_gap)
    }
  }

  // The figure is the mean of the scans' estimates, and nothing else withholds it.
  spec average = mean(scans.map(scan => scan?.protein else 0.0))
  claim if result is :estimate(protein) { identical(protein, average) }
  claim if @lowest_protein <= average <= @highest_protein and every scan in scans {
    scan is some(reading)
      and reading.residual <= @residual
      and reading.distance <= @distance
      and (reading.protein - average).abs() <= @repeat_gap
  } {
    result is :estimate(_)
  }

  var estimates = List<F64>()
  for scan in scans {
    reading = scan else return :laboratory(:flat)
    if @objection(reading) is some(reason) { return :laboratory(reason) }
    estimates.push(reading.protein)
  }

  protein = mean(estimates)
  if estimates.any(estimate => (estimate - protein).abs() > @repeat_gap) {
    return :laboratory(:scans_disagree)
  }

  @within_range(protein)
}

pub fn Limits.within_range(self, protein: F64) -> Verdict {
  if not (@lowest_protein <= protein <= @highest_protein) { return :laboratory(:out_of_range) }
  :estimate(protein)
}
