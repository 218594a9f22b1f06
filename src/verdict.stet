// Decides whether a load gets a protein figure or goes to the laboratory.

import sorted
import ./pls { Reading }
import ./rows { mean }
import ./spectra { Protein }

// How many standard deviations from the usual is too many.
const deviations = 3.0

// For a normal distribution, the standard deviation is this many median absolute deviations.
const deviation_per_mad = 1.4826

// A smaller Q is only rounding error. A corrected spectrum has a deviation of 1, and no instrument
// reads it to eight places.
pub const rounding_residual = 1e-16

pub type Limit = F64 where 0.0 <= it < F64.infinity()

pub data Limits {
  distance: Limit,
  residual: Limit,
  lowest_protein: Protein,
  highest_protein: Protein,
  repeat_gap: Limit,  // how far one scan's estimate may be from the mean of its load's
}

pub type Verdict = estimate(F64) | laboratory(Reason)

pub table Reason | message: Str {
  flat           | "flat spectrum"
  unexplained    | "spectrum has features that the calibration lacks"
  extreme        | "spectrum is too far from the calibration samples"
  scans_disagree | "repeat scans disagree"
  out_of_range   | "protein is outside the calibrated range"
}

// Takes the readings of the calibration's own scans.
pub fn Limits.learn(readings: [Reading], proteins: [Protein], typical_error: F64) -> Limits {
  require not readings.is_empty(), not proteins.is_empty()
  claim identical(result.repeat_gap, 3.0 * typical_error)
  claim result.residual >= rounding_residual

  // The range runs from the lowest laboratory result to the highest.
  claim proteins.has(result.lowest_protein) and proteins.has(result.highest_protein)
  claim every protein in proteins { result.lowest_protein <= protein <= result.highest_protein }

  Limits {
    distance: upper_limit(readings.map(reading => reading.distance)),
    residual: max(upper_limit(readings.map(reading => reading.residual)), rounding_residual),
    lowest_protein: proteins.min() else panic("there are proteins"),
    highest_protein: proteins.max() else panic("there are proteins"),
    repeat_gap: deviations * typical_error,
  }
}

// The cube root of a sum of squares is close to normal (Wilson and Hilferty). Medians keep a few
// bad calibration scans from widening the limit enough to let others like them through.
pub fn upper_limit(sums_of_squares: [F64]) -> F64 {
  roots = sums_of_squares.map(sum => sum.cbrt())
  center = median(roots)
  spread = deviation_per_mad * median(roots.map(root => (root - center).abs()))
  (center + deviations * spread).powi(3)
}

fn median(numbers: [F64]) -> F64 {
  (sorted.quantiles(numbers, [0.5]) else panic("a calibration reading isn't a number"))[0]
}

// Why a scan is too unlike the calibration set, if it is. Each test is written so that NaN fails.
pub fn Limits.objection(self, reading: Reading) -> Reason? {
  if not (reading.residual <= @residual) { return :unexplained }
  if not (reading.distance <= @distance) { return :extreme }
  none
}

// Takes a reading for each scan of one load, which is none if the scan was flat. Each scan is
// judged by itself, since an average could hide a bad one.
pub fn Limits.judge(self, scans: [Reading?]) -> Verdict {
  require not scans.is_empty()

  // One scan that's flat or past a limit is enough to withhold the figure.
  claim if result is :estimate(_) {
    every scan in scans {
      scan is some(reading) and reading.residual <= @residual and reading.distance <= @distance
    }
  }

  // Nobody is paid on a figure beyond the laboratory's results, or on one that isn't a percentage.
  claim if result is :estimate(protein) {
    @lowest_protein <= protein <= @highest_protein and 0.0 < protein < 100.0
  }

  // No scan is further from the figure than the limit, in either direction.
  claim if result is :estimate(protein) {
    every scan in scans {
      scan is some(reading) and not ((reading.protein - protein).abs() > @repeat_gap)
    }
  }

  // The figure is the mean of the scans' estimates, and nothing else withholds it.
  spec average = mean(scans.map(scan => scan?.protein else 0.0))
  claim if result is :estimate(protein) { identical(protein, average) }
  claim if @lowest_protein <= average <= @highest_protein and every scan in scans {
    scan is some(reading)
      and reading.residual <= @residual
      and reading.distance <= @distance
      and (reading.protein - average).abs() <= @repeat_gap
  } {
    result is :estimate(_)
  }

  var estimates = List<F64>()
  for scan in scans {
    reading = scan else return :laboratory(:flat)
    if @objection(reading) is some(reason) { return :laboratory(reason) }
    estimates.push(reading.protein)
  }

  protein = mean(estimates)
  if estimates.any(estimate => (estimate - protein).abs() > @repeat_gap) {
    return :laboratory(:scans_disagree)
  }

  if not (@lowest_protein <= protein <= @highest_protein) { return :laboratory(:out_of_range) }
  :estimate(protein)
}
