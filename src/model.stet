// A finished calibration, and the answers that it gives for new loads.

import json { Json }
import ./limits { rounding_residual }
import ./names { name_key }
import ./pls { Reading, Regression }
import ./preprocess { Preprocessor, Window }
import ./samples
import ./spectra { Scan, Spectra }
import ./verdict { Limits, Verdict }

// Points of protein to add to a site's figures. 0 means none.
pub type Correction = F64 where -1.0 <= it <= 1.0, "must be a number from -1 to 1"

pub data Model {
  wavelengths: List<F64>,
  window: Window,
  limits: Limits,
  learned: List<Text> = [],  // the samples that it was fitted on, which older models didn't keep
  corrections: Map<Text, Correction> = Map(),  // by the `name_key` of the site
  regression: Regression,
}
  where window <= wavelengths.size, "the smoothing window is wider than the spectrum",
    regression.is_sound(wavelengths.size), "the regression is damaged"

pub Model is Json { is_saved = true }

// Whether Q can object to anything. With few wavelengths, the factors may explain every spectrum
// that smoothing can give. Any spectrum is a sum of spikes, so it's enough to try those.
pub fn Model.leaves_a_residual(self) -> Bool {
  preprocessor = Preprocessor(@wavelengths, @window)
  any at in 0..@wavelengths.size {
    @read(preprocessor, List.filled_by(@wavelengths.size, i => if i == at { 1.0 } else { 0.0 }))
        is some(reading)
      and reading.residual > rounding_residual
  }
}

// The limits, the corrections and the score variances are finite in any Model.
pub fn Model.is_finite(self) -> Bool {
  all_finite(@wavelengths)
    and all_finite(@regression.mean_spectrum)
    and @regression.mean_protein.is_finite()
    and @regression.factors.all(factor => {
      all_finite(factor.weights) and all_finite(factor.loadings) and factor.slope.is_finite()
    })
}

fn all_finite(numbers: [F64]) -> Bool { numbers.all(number => number.is_finite()) }

pub fn Model.encode(self) -> Text {
  // Not a digit is lost, so a saved model gives the answers that the fitted one would.
  claim json.try_decode<Model>(result) is some(saved) and identical(saved, self)

  proof maps_go_by_entries()
  json.encode(self)
}

pub data NothingLeft {}

NothingLeft is Shown {
  fn text(self) -> LogLine {
    "its factors use up the whole smoothed spectrum, so fit it again"
  }
}

pub data NotFinite {}

NotFinite is Shown {
  fn text(self) -> LogLine { "it holds a number that isn't finite" }
}

// Older models' keys tell ı and İ from i. If that gave one site two corrections, the later stands.
fn with_current_keys(saved: Map<Text, Correction>) -> Map<Text, Correction> {
  // No site loses its correction, and none gets another site's.
  claim every site, _ in saved { result.has(name_key(site)) }
  claim every key, correction in result {
    any site, own in saved { name_key(site) == key and identical(own, correction) }
  }

  var corrections = Map<Text, Correction>()
  for site, correction in saved { corrections[name_key(site)] = correction }
  corrections
}

pub fn decode(saved: [u8]) -> Model {
  claim if succeeds { result.is_finite() and result.leaves_a_residual() }

  var model = json.decode_saved<Model>(saved)
  model.corrections = with_current_keys(model.corrections)
  if not model.is_finite() { fail NotFinite {} }
  if not model.leaves_a_residual() { fail NothingLeft {} }
  model
}

pub data Answer {
  sample: Text,
  scan_count: Size,
  verdict: Verdict,
  correction: Correction = 0.0,  // its site's, which an estimate already includes
}

pub type WrongWavelengths =
  | count(found: Size, expected: Size)
  | value(position: Size, found: F64, expected: F64)

WrongWavelengths is Shown {
  fn text(self) -> LogLine {
    difference: LogLine = match self {
      :count(found, expected) => "there are {found}, and the model has {expected}"
      :value(at, found, expected) => "number {at + 1} is {found}, and the model's is {expected}"
    }

    "the wavelengths differ from the model's: {difference}"
  }
}

// There's no tolerance, since a shifted wavelength gives a wrong figure that looks plausible.
pub fn Model.check_wavelengths(self, wavelengths: [F64]) {
  claim succeeds == (wavelengths == @wavelengths)

  if wavelengths.size != @wavelengths.size {
    fail WrongWavelengths.count(wavelengths.size, @wavelengths.size)
  }

  for at, found in wavelengths {
    if found != @wavelengths[at] { fail WrongWavelengths.value(at, found, @wavelengths[at]) }
  }
}

// Returns none for a flat spectrum.
fn Model.read(self, preprocessor: Preprocessor, absorbances: [F64]) -> Reading? {
  @regression.read(try preprocessor.apply(absorbances))
}

spec fn Model.is_familiar(self, preprocessor: Preprocessor, scan: Scan) -> Bool {
  @read(preprocessor, scan.absorbances) is some(reading)
    and reading.residual <= @limits.residual
    and reading.distance <= @limits.distance
}

// The verdict without corrections.
pub fn Model.judge(self, preprocessor: Preprocessor, scans: [Scan]) -> Verdict {
  require not scans.is_empty()

  // This carries the claims of `Limits.judge` through to `assess`.
  claim identical(result, @limits.judge(scans.map(scan => @read(preprocessor, scan.absorbances))))

  claim if result is :estimate(_) {
    every scan in scans { @is_familiar(preprocessor, scan) }
  }

  @limits.judge(scans.map(scan => @read(preprocessor, scan.absorbances)))
}

pub fn Model.uncorrected(self) -> Model {
  // The claims of `drift.check` go by this copy, so it must lose nothing else.
  claim result.corrections.is_empty()
  claim identical(Model { ..result, corrections: @corrections }, self)

  Model { ..self, corrections: Map() }
}

pub fn Model.correction(self, site: Str) -> Correction { @corrections.get(name_key(site)) else 0.0 }

fn Model.correct(self, verdict: Verdict, site: Str) -> Verdict {
  // A laboratory request stands, with its reason.
  claim if verdict is :laboratory(_) { identical(result, verdict) }

  // A model with no corrections changes nothing, and nor does one with only other sites'.
  spec has_none = every _, correction in @corrections { correction == 0.0 }
  claim if has_none or (site != "" and @correction(site) == 0.0) { identical(result, verdict) }

  // A load with no site may be from one that needs correcting.
  claim if verdict is :estimate(_) and site == "" and not has_none {
    result is :laboratory(:site_missing)
  }

  // A corrected figure is given just if it's within the laboratory's results.
  claim if verdict is :estimate(protein) and site != "" and @correction(site) != 0.0 {
    if @limits.lowest_protein <= protein + @correction(site) <= @limits.highest_protein {
      result is :estimate(figure) and figure == protein + @correction(site)
    } else {
      result is :laboratory(:out_of_range)
    }
  }

  :estimate(protein) = verdict else return verdict
  if @corrections.all((_, correction) => correction == 0.0) { return verdict }
  if site.is_empty() { return :laboratory(:site_missing) }

  correction = @correction(site)
  if correction == 0.0 { verdict } else { @limits.within_range(protein + correction) }
}

pub fn Model.assess(self, loads: Spectra) -> List<Answer> {
  claim if loads.wavelengths != @wavelengths { fails WrongWavelengths }

  // Every load gets one answer.
  claim if succeeds {
    every scan in loads.scans { result.any(answer => answer.sample == scan.sample) }
  }

  claim if succeeds {
    every i in 0..result.size {
      every j in 0..i { result[i].sample != result[j].sample }
    }
  }

  // A load gets no figure if any row with its name is flat or past a limit.
  claim if succeeds {
    every answer in result {
      every scan in loads.scans {
        if answer.verdict is :estimate(_) and scan.sample == answer.sample {
          @is_familiar(Preprocessor(@wavelengths, @window), scan)
        }
      }
    }
  }

  // With or without a correction, nobody is paid on a figure beyond the laboratory's results.
  claim if succeeds {
    every answer in result {
      if answer.verdict is :estimate(protein) {
        @limits.lowest_protein <= protein <= @limits.highest_protein
      }
    }
  }

  // A load's answer comes from the rows with its name, and from no others.
  claim if succeeds {
    every answer in result {
      answer.scan_count == loads.scans.count(scan => scan.sample == answer.sample)
        and answer.scan_count > 0
        and every row in loads.scans {
          if row.sample == answer.sample {
            uncorrected = @judge(
              Preprocessor(@wavelengths, @window),
              loads.scans.filter(scan => scan.sample == answer.sample),
            )

            identical(answer.verdict, @correct(uncorrected, row.site))
              and answer.correction == @correction(row.site)
          }
        }
    }
  }

  @check_wavelengths(loads.wavelengths)
  preprocessor = Preprocessor(@wavelengths, @window)
  var answers = List<Answer>()
  for sample, load in samples.gather(loads.scans).by_name {
    answers.push(Answer {
      sample,
      scan_count: load.scans.size,
      verdict: @correct(@judge(preprocessor, load.scans), load.site),
      correction: @correction(load.site),
    })
  }

  answers
}
