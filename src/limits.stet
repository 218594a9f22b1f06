// Learns from a calibration's own scans the limits that verdict.stet holds a load to.

import ./pls { Reading }
import ./rows { Row, median_by_sample }
import ./spectra { Protein }
import ./verdict { Limits }

// A scan's Q or T² may be this many standard deviations above the usual.
const deviations = 3.0

// For a normal distribution, the standard deviation is this many median absolute deviations.
const deviation_per_mad = 1.4826

// The Q limit is at most the largest Q times 1 + this / samples. The fewer the samples, the further
// an ordinary load can be above them all. In simulations, this much room cost under 1% of such
// loads their figures.
const cap_room = 30.0

// However few the samples, the Q limit is at most this many times the largest Q.
const widest_cap = 4.0

// A smaller Q is only rounding error. A corrected spectrum has a deviation of 1, and no instrument
// reads it to eight places.
pub const rounding_residual = 1e-16

// A repeat scan's estimate may be this many held-out errors from the mean of its load's.
const repeat_errors = 3.0

// Takes the readings of the calibration's own scans, with a list for each sample.
pub fn learn(readings: [List<Reading>], proteins: [Protein], typical_error: F64) -> Limits {
  require not readings.is_empty(), not proteins.is_empty()
  claim identical(result.repeat_gap, 3.0 * typical_error)
  claim result.residual >= rounding_residual
  claim result.residual <= rounding_residual or any scans in readings {
    any scan in scans { result.residual <= 4.0 * scan.residual }
  }

  // The range runs from the lowest laboratory result to the highest.
  claim proteins.has(result.lowest_protein) and proteins.has(result.highest_protein)
  claim every protein in proteins { result.lowest_protein <= protein <= result.highest_protein }

  Limits {
    distance: upper_limit(readings.map(scans => scans.map(scan => scan.distance))),
    residual: residual_limit(readings),
    lowest_protein: proteins.min() else panic("there are proteins"),
    highest_protein: proteins.max() else panic("there are proteins"),
    repeat_gap: repeat_errors * typical_error,
  }
}

// If half the scans are much noisier than the rest, the gap between the two kinds passes for their
// spread, and puts `upper_limit` far above them all. So the largest Q caps it.
pub fn residual_limit(readings: [List<Reading>]) -> F64 {
  claim if result > rounding_residual {
    any scans in readings {
      any scan in scans { result <= 4.0 * scan.residual }
    }
  }

  usual = upper_limit(readings.map(scans => scans.map(scan => scan.residual)))
  largest =
    readings.flat_map(scans => scans.map(scan => scan.residual)).max() else panic("there are scans")

  cap = min((1.0 + cap_room / F64(readings.size)) * largest, widest_cap * largest)
  max(min(usual, cap), rounding_residual)
}

// The cube root of a sum of squares is close to normal (Wilson and Hilferty). Medians keep a few
// bad calibration samples from widening the limit enough to let others like them through.
fn upper_limit(sums_of_squares: [Row]) -> F64 {
  roots = sums_of_squares.map(scans => scans.map(sum => sum.cbrt()))
  center = median_by_sample(roots)
  gaps = roots.map(scans => scans.map(root => (root - center).abs()))
  spread = deviation_per_mad * median_by_sample(gaps)
  (center + deviations * spread).powi(3)
}
