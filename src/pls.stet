// Partial least squares for one response, by the NIPALS algorithm.

import math
import ./rows { Row, add_scaled, mean, mean_row, sum_of_squares, weighted_sum }

// A covariance that is this small a share of the largest possible one is only rounding error.
const negligible = 1e-10

pub data Factor {
  weights: Row,         // turn a spectrum into this factor's score
  loadings: Row,        // the part of a spectrum that one unit of score accounts for
  slope: F64,           // the protein that one unit of score accounts for
  score_variance: F64,  // among the training samples
}

pub data Regression { mean_spectrum: Row, mean_protein: F64, factors: List<Factor> }

// Whether a regression that was read from a file can be used on spectra of this size.
pub fn Regression.is_sound(self, size: Size) -> Bool {
  @mean_spectrum.size == size and not @factors.is_empty() and @factors.all(factor => {
    factor.weights.size == size
      and factor.loadings.size == size
      and 0.0 < factor.score_variance < F64.infinity()
  })
}

// What a regression makes of one spectrum.
pub data Reading {
  protein: F64,
  distance: F64,  // Hotelling's T²: how far its scores are from the training samples'
  residual: F64,  // Q: the sum of the squares of what the factors leave unexplained
}

// Finds fewer than `max_factors` if the spectra have nothing more to say about the protein.
pub fn fit(take spectra: List<Row>, proteins: [F64], max_factors: Int) -> Regression {
  require not spectra.is_empty(), spectra.size == proteins.size
  claim result.factors.size <= max(max_factors, 0)

  mean_spectrum = mean_row(spectra)
  mean_protein = mean(proteins)
  var spectra_left = spectra, protein_left = proteins.map(protein => protein - mean_protein)
  for edit spectrum in spectra_left { add_scaled(edit spectrum, -1.0, mean_spectrum) }

  largest = (math.sum_of(spectra_left, sum_of_squares) * sum_of_squares(protein_left)).sqrt()
  var factors = List<Factor>()
  while factors.size < min(max_factors, proteins.size - 1) {
    factor = extract_factor(edit spectra_left, edit protein_left, negligible * largest) else break
    factors.push(factor)
  }

  Regression { mean_spectrum, mean_protein, factors }
}

// Finds the direction in which the spectra vary most with the protein, and takes it out of both.
fn extract_factor(edit spectra: [Row], edit proteins: [F64], min_covariance: F64) -> Factor? {
  covariances = weighted_sum(spectra, proteins)
  length = sum_of_squares(covariances).sqrt()
  if not (length > min_covariance) { return none }

  weights = covariances.map(covariance => covariance / length)
  scores = spectra.map(spectrum => math.dot(spectrum, weights))
  squares = sum_of_squares(scores)
  loadings = weighted_sum(spectra, scores).map(total => total / squares)
  slope = math.dot(proteins, scores) / squares

  for i, score in scores { add_scaled(edit spectra[i], -score, loadings) }
  add_scaled(edit proteins, -slope, scores)
  Factor { weights, loadings, slope, score_variance: squares / F64(scores.size - 1) }
}

// Item n of the result is the reading with only the first n factors.
pub fn Regression.read_by_factors(self, spectrum: [F64]) -> List<Reading> {
  claim result.size == @factors.size + 1

  var left = copy spectrum
  add_scaled(edit left, -1.0, @mean_spectrum)

  var reading = Reading { protein: @mean_protein, distance: 0.0, residual: sum_of_squares(left) }
  var readings: List<Reading> = [reading]
  for factor in @factors {
    score = math.dot(left, factor.weights)
    add_scaled(edit left, -score, factor.loadings)
    reading.protein += score * factor.slope
    reading.distance += score * score / factor.score_variance
    reading.residual = sum_of_squares(left)
    readings.push(reading)
  }

  readings
}

pub fn Regression.read(self, spectrum: [F64]) -> Reading {
  @read_by_factors(spectrum)[@factors.size]
}
