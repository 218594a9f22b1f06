// Decides whether a load gets a protein figure or goes to the laboratory.

import ./pls { Reading }
import ./rows { mean }
import ./spectra { Protein }

pub type Limit = F64 where 0.0 <= it < F64.infinity()

pub data Limits {
  distance: Limit,
  residual: Limit,
  lowest_protein: Protein,
  highest_protein: Protein,
  repeat_gap: Limit,  // how far one scan's estimate may be from the mean of its load's
}

pub type Verdict = estimate(F64) | laboratory(Reason)

pub table Reason | message: Str {
  flat           | "flat spectrum"
  unexplained    | "spectrum has features that the calibration lacks"
  extreme        | "spectrum is too far from the calibration samples"
  scans_disagree | "repeat scans disagree"
  out_of_range   | "protein is outside the calibrated range"
  site_missing   | "site is missing"
}

// Why a scan is too unlike the calibration set, if it is. Each test is written so that NaN fails.
pub fn Limits.objection(self, reading: Reading) -> Reason? {
  if not (reading.residual <= @residual) { return :unexplained }
  if not (reading.distance <= @distance) { return :extreme }
  none
}

// Takes a reading for each scan of one load, which is none if the scan was flat. Each scan is
// judged by itself, since an average could hide a bad one.
pub fn Limits.judge(self, scans: [Reading?]) -> Verdict {
  require not scans.is_empty()

  // One scan that's flat or past a limit is enough to withhold the figure.
  claim if result is :estimate(_) {
    every scan in scans {
      scan is some(reading) and reading.residual <= @residual and reading.distance <= @distance
    }
  }

  // Nobody is paid on a figure beyond the laboratory's results, or on one that isn't a percentage.
  claim if result is :estimate(protein) {
    @lowest_protein <= protein <= @highest_protein and 0.0 < protein < 100.0
  }

  // No scan is further from the figure than the limit, in either direction.
  claim if result is :estimate(protein) {
    every scan in scans {
      scan is some(reading) and not ((reading.protein - protein).abs() > @repeat_gap)
    }
  }

  // The figure is the mean of the scans' estimates, and nothing else withholds it.
  spec average = mean(scans.map(scan => scan?.protein else 0.0))
  claim if result is :estimate(protein) { identical(protein, average) }
  claim if @lowest_protein <= average <= @highest_protein and every scan in scans {
    scan is some(reading)
      and reading.residual <= @residual
      and reading.distance <= @distance
      and (reading.protein - average).abs() <= @repeat_gap
  } {
    result is :estimate(_)
  }

  var estimates = List<F64>()
  for scan in scans {
    reading = scan else return :laboratory(:flat)
    if @objection(reading) is some(reason) { return :laboratory(reason) }
    estimates.push(reading.protein)
  }

  protein = mean(estimates)
  if estimates.any(estimate => (estimate - protein).abs() > @repeat_gap) {
    return :laboratory(:scans_disagree)
  }

  @within_range(protein)
}

pub fn Limits.within_range(self, protein: F64) -> Verdict {
  if not (@lowest_protein <= protein <= @highest_protein) { return :laboratory(:out_of_range) }
  :estimate(protein)
}
