// Corrects a spectrum for scatter and smooths it. Calibration samples and new loads both come
// through here, and each spectrum is treated by itself, so nothing leaks between held-out sites.

import math
import ./rows { Row, add_scaled, mean, sum_of_squares }

// How many neighboring wavelengths are smoothed together. A parabola passes through any three
// points, so a window of three would smooth nothing.
pub type Window = Int where it >= 5 and it % 2 == 1, "must be an odd number, at least 5"

// One smoothed value is the weighted sum of the values from `start` on.
type Kernel { start: Size, weights: Row }

pub type Preprocessor { kernels: List<Kernel> }

// Smoothing needs neighboring columns to be neighboring wavelengths. Wavenumbers usually fall.
pub fn is_in_order(wavelengths: [F64]) -> Bool {
  (every i in 1..wavelengths.size { wavelengths[i - 1] < wavelengths[i] })
    or (every i in 1..wavelengths.size { wavelengths[i - 1] > wavelengths[i] })
}

// Near either end of the spectrum, the window stays inside it and is no longer centered.
pub fn Preprocessor.new(wavelengths: [F64], window: Window) -> Preprocessor {
  require window <= wavelengths.size

  kernels = List.filled_by(wavelengths.size, at => {
    start = (at - window / 2).clamp(0, wavelengths.size - window)
    Kernel { start, weights: parabola_weights(wavelengths[start..start + window], at - start) }
  })

  Preprocessor { kernels }
}

// Returns none for a flat spectrum, which has no shape to read.
pub fn Preprocessor.apply(self, absorbances: [F64]) -> Row? {
  @smooth(try correct_scatter(absorbances))
}

fn Preprocessor.smooth(self, spectrum: [F64]) -> Row {
  require spectrum.size == @kernels.size

  @kernels.map(kernel => math.dot(kernel.weights, spectrum[kernel.start..][..kernel.weights.size]))
}

// The standard normal variate: shifts and scales a spectrum to a mean of 0 and a deviation of 1.
fn correct_scatter(absorbances: [F64]) -> Row? {
  // Dividing by the peak first keeps the squares from overflowing, and makes a flat spectrum's mean
  // exact, so that rounding can't give it a shape.
  peak = try absorbances.map(value => value.abs()).max()
  if peak == 0.0 { return none }

  scaled = absorbances.map(value => value / peak)
  level = mean(scaled)
  centered = scaled.map(value => value - level)
  squares = sum_of_squares(centered)
  if squares == 0.0 { return none }

  deviation = (squares / F64(centered.size - 1)).sqrt()
  centered.map(value => value / deviation)
}

// Savitzky-Golay weights, which give the value at `wavelengths[at]` of the least-squares parabola.
// They come from the real wavelengths and not from a table, since the spacing may be uneven.
fn parabola_weights(wavelengths: [F64], at: Size) -> Row {
  width = wavelengths[wavelengths.size - 1] - wavelengths[0]
  offsets = wavelengths.map(wavelength => (wavelength - wavelengths[at]) / width)

  // Gram-Schmidt turns 1, x and x² into an orthonormal basis, and the fit is a projection onto it.
  var basis = List<Row>(), weights = List.filled(offsets.size, 0.0)
  for power in 0..=2 {
    var curve = offsets.map(offset => offset.powi(power))
    for earlier in basis { add_scaled(edit curve, -math.dot(curve, earlier), earlier) }
    length = sum_of_squares(curve).sqrt()
    unit = curve.map(value => value / length)
    add_scaled(edit weights, unit[at], unit)
    basis.push(unit)
  }

  weights
}
