// Simulated wheat, whose true protein is known. Its spectra are sums of absorption bands, with a
// small tilt for each site's instrument, and fresh scatter and noise for each scan.

import random

pub const wavelengths: List<F64> = List.filled_by(51, i => 850.0 + 4.0 * F64(i))

pub const sites: List<Text> = ["Ashby", "Brook", "Crewe", "Denby", "Elton"]

pub data Grain {
  protein: F64,
  moisture: F64 = 13.0,
  starch: F64 = 65.0,
  tilt: F64 = 0.0,
  foreign: F64 = 0.0,  // something that absorbs where wheat doesn't
  foreign_at: F64 = 875.0,
}

fn band(wavelength: F64, center: F64, width: F64) -> F64 {
  (-0.5 * ((wavelength - center) / width).powi(2)).exp()
}

fn Grain.absorbance(self, at: F64) -> F64 {
  2.0
    + (0.3 + @tilt) * (at - 950.0) / 100.0
    + 0.004 * @protein * (band(at, 910.0, 14.0) + band(at, 1020.0, 18.0))
    + 0.008 * @moisture * band(at, 968.0, 22.0)
    + 0.003 * @starch * (band(at, 990.0, 25.0) + 0.4 * band(at, 920.0, 20.0))
    + 0.01 * @foreign * band(at, @foreign_at, 8.0)
}

// `noise` is a multiple of the usual instrument's, which reads to four places.
pub fn Grain.scan(
  self,
  edit rng: random.Rng,
  read_at: [F64] = wavelengths,
  noise: F64 = 1.0,
) -> List<F64> {
  stretch = 0.8 + 0.4 * rng.float()
  shift = 0.2 * rng.normal()
  read_at.map(at => (shift + stretch * @absorbance(at) + 0.0004 * noise * rng.normal()).round_to(4))
}

pub fn random_grain(edit rng: random.Rng, tilt: F64) -> Grain {
  Grain {
    protein: 9.0 + 6.0 * rng.float(),
    moisture: 13.0 + rng.normal(),
    starch: 65.0 + 2.0 * rng.normal(),
    tilt,
  }
}

fn cells(numbers: [F64]) -> Text { numbers.map(number => "{number}").join(",") }

fn header(labels: Str, read_at: [F64]) -> Text {
  "{labels},{cells(read_at.map(at => at.round_to(4)))}\n"
}

// A row of a calibration.
pub data Row { sample: Text, site: Text, protein: F64, scan: List<F64> }

pub fn Row.line(self) -> Text { "{@sample},{@site},{@protein},{cells(@scan)}\n" }

// One scan, with an exact laboratory result.
pub fn Grain.row(
  self,
  sample: Str,
  site: Str,
  edit rng: random.Rng,
  read_at: [F64] = wavelengths,
  noise: F64 = 1.0,
) -> Row {
  Row { sample, site, protein: @protein, scan: @scan(edit rng, read_at, noise) }
}

pub fn file_of_rows(rows: [Row], read_at: [F64] = wavelengths) -> Text {
  header("sample,site,protein", read_at) + rows.map(row => row.line()).join("")
}

// A row of a file that has no sites or results.
pub data Load { sample: Text, scan: List<F64> }

pub fn file_of_loads(loads: [Load], read_at: [F64] = wavelengths) -> Text {
  header("sample", read_at) + loads.map(load => "{load.sample},{cells(load.scan)}\n").join("")
}

// Five sites of twelve samples, each scanned twice. `label` gives a sample's laboratory result.
pub fn labeled_file(seed: u32, label: fn(Grain) -> F64) -> Text {
  var rng = random.new(seed), rows = List<Row>()
  for site in sites {
    tilt = 0.002 * rng.normal()
    for number in 1..=12 {
      grain = random_grain(edit rng, tilt)
      protein = label(grain).round_to(2)
      for _ in 0..2 {
        rows.push(Row { ..grain.row("{site[..1]}{number}", site, edit rng), protein })
      }
    }
  }

  file_of_rows(rows)
}

pub fn calibration_file(seed: u32) -> Text {
  var laboratory = random.stream(seed, 1)
  labeled_file(seed, grain => grain.protein + 0.1 * laboratory.normal())
}

// Adds a sample called X to a calibration, with a scan of each of these grains.
pub fn with_x(
  file: Str,
  scans: [Grain],
  edit rng: random.Rng,
  result: F64 = 12.0,
  site: Str = "Ashby",
) -> Text {
  lines = scans.map(grain => Row { ..grain.row("X", site, edit rng), protein: result }.line())
  "{file}{lines.join("")}"
}

// A file of loads with one scan of each grain, named by its position.
pub fn scanned_loads(grains: [Grain], edit rng: random.Rng, read_at: [F64] = wavelengths) -> Text {
  loads = List.filled_by(grains.size, i => Load {
    sample: "{i}",
    scan: grains[i].scan(edit rng, read_at),
  })

  file_of_loads(loads, read_at)
}
