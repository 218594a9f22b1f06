// Simulated wheat, whose true protein is known. Its spectra are sums of absorption bands, with a
// small tilt for each site's instrument, and fresh scatter and noise for each scan.

import random

pub const wavelengths: List<F64> = List.filled_by(51, i => 850.0 + 4.0 * F64(i))

pub const sites: List<Text> = ["Ashby", "Brook", "Crewe", "Denby", "Elton"]

pub data Grain {
  protein: F64,
  moisture: F64 = 13.0,
  starch: F64 = 65.0,
  tilt: F64 = 0.0,
  foreign: F64 = 0.0,  // something that absorbs where wheat doesn't
  foreign_at: F64 = 875.0,
}

fn band(wavelength: F64, center: F64, width: F64) -> F64 {
  (-0.5 * ((wavelength - center) / width).powi(2)).exp()
}

fn Grain.absorbance(self, at: F64) -> F64 {
  2.0
    + (0.3 + @tilt) * (at - 950.0) / 100.0
    + 0.004 * @protein * (band(at, 910.0, 14.0) + band(at, 1020.0, 18.0))
    + 0.008 * @moisture * band(at, 968.0, 22.0)
    + 0.003 * @starch * (band(at, 990.0, 25.0) + 0.4 * band(at, 920.0, 20.0))
    + 0.01 * @foreign * band(at, @foreign_at, 8.0)
}

// `noise` is a multiple of the usual instrument's.
pub fn Grain.scan(
  self,
  edit rng: random.Rng,
  read_at: [F64] = wavelengths,
  noise: F64 = 1.0,
) -> List<F64> {
  stretch = 0.8 + 0.4 * rng.float()
  shift = 0.2 * rng.normal()
  read_at.map(at => shift + stretch * @absorbance(at) + 0.0004 * noise * rng.normal())
}

pub fn random_grain(edit rng: random.Rng, tilt: F64) -> Grain {
  Grain {
    protein: 9.0 + 6.0 * rng.float(),
    moisture: 13.0 + rng.normal(),
    starch: 65.0 + 2.0 * rng.normal(),
    tilt,
  }
}

pub fn cells(numbers: [F64]) -> Text { numbers.map(number => "{number.round_to(4)}").join(",") }

// Five sites of twelve samples, each scanned twice. `label` gives a sample's laboratory result.
pub fn labeled_file(seed: u32, label: fn(Grain) -> F64) -> Text {
  var rng = random.new(seed), file = "sample,site,protein,{cells(wavelengths)}\n"
  for site in sites {
    tilt = 0.002 * rng.normal()
    for number in 1..=12 {
      grain = random_grain(edit rng, tilt)
      protein = label(grain).to_fixed(2)
      for _ in 0..2 {
        file.add("{site[..1]}{number},{site},{protein},{cells(grain.scan(edit rng))}\n")
      }
    }
  }

  file
}

pub fn calibration_file(seed: u32) -> Text {
  var laboratory = random.stream(seed, 1)
  labeled_file(seed, grain => grain.protein + 0.1 * laboratory.normal())
}

// One scan of each grain, named by its position.
pub fn loads_file(grains: [Grain], edit rng: random.Rng) -> Text {
  var file = "sample,{cells(wavelengths)}\n"
  for i, grain in grains { file.add("{i},{cells(grain.scan(edit rng))}\n") }
  file
}
