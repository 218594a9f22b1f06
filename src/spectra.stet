// Reads a CSV file of spectra, which has a row for each scan and a column for each wavelength.

import csv
import unicode

// A laboratory result, as a percentage of the grain's weight.
pub type Protein = F64 where 0.0 < it < 100.0

pub data Scan {
  line: Int,
  sample: Text,
  site: Text,  // empty if the file doesn't give one
  protein: Protein?,
  absorbances: List<F64>,
}

pub type Spectra { pub readonly wavelengths: List<F64>, pub readonly scans: List<Scan> }
  claim every scan in @scans { scan.absorbances.size == @wavelengths.size }

pub fn Spectra.without(self, samples: [Text]) -> Spectra {
  Spectra { wavelengths: @wavelengths, scans: @scans.filter(scan => not samples.has(scan.sample)) }
}

pub data BadFile { line: Int, problem: Problem }

pub type Problem =
  | not_csv(csv.ErrorKind)
  | no_sample_column
  | unknown_column(Text)
  | blank_sample
  | unprintable_name(Text)
  | bad_protein(Text)
  | bad_absorbance(wavelength: F64, cell: Text)
  | respelled(name: Text, earlier: Text)
  | two_sites(sample: Text)
  | no_site
  | no_protein
  | two_proteins(sample: Text)
  | flat_spectrum

BadFile is Shown {
  fn text(self) -> LogLine {
    reason: LogLine = match @problem {
      :not_csv(kind) => "{kind.message()}"
      :no_sample_column => "there's no column called sample"
      :unknown_column(name) => "the column {name} isn't sample, site, protein or a wavelength"
      :blank_sample => "the sample has no name"
      :unprintable_name(name) => "the name {name} has a control character"
      :bad_protein(cell) => "protein must be a percentage above 0 and below 100, and is {cell}"
      :bad_absorbance(wavelength, cell) => "the absorbance at {wavelength} isn't a number: {cell}"
      :respelled(name, earlier) => {
        hint: LogLine = "look for capitals, spaces or invisible characters"
        "{name} was spelled {earlier} on an earlier line; {hint}"
      }
      :two_sites(sample) => "sample {sample} has another site on an earlier line"
      :no_site => "a calibration scan needs a site"
      :no_protein => "a calibration scan needs a protein result"
      :two_proteins(sample) => "sample {sample} has another protein result on an earlier line"
      :flat_spectrum => "the spectrum is flat"
    }

    "line {@line}: {reason}"
  }
}

type WavelengthColumn { position: Size, wavelength: F64 }

// An unknown column is refused and not skipped, since it may be a mistyped wavelength.
fn wavelength_columns(header: csv.Reader) -> List<WavelengthColumn> {
  line = header.line
  if not header.names.has("sample") { fail BadFile { line, problem: :no_sample_column } }

  var columns = List<WavelengthColumn>()
  for position, name in header.names {
    if name is "sample" | "site" | "protein" { continue }
    if name.to_float() is some(wavelength) and wavelength > 0.0 {
      columns.push(WavelengthColumn { position, wavelength })
    } else {
      fail BadFile { line, problem: :unknown_column(name) }
    }
  }

  columns
}

// A name's words, with one plain space between them. Pasting can bring in a no-break space, a
// zero-width one or a soft hyphen, which nobody would see in the file.
pub fn as_seen(name: Str) -> Text {
  var visible = ""
  for c in name.chars {
    if not unicode.is_default_ignorable(c) { visible.push_char(c) }
  }

  unicode.words(visible).join(" ")
}

fn read_name(row: csv.Reader, column: Str) -> Text {
  name = unicode.trim(row.get(column) else "")
  if name.chars.any(c => c.is_unsafe_to_print()) {
    fail BadFile { line: row.line, problem: :unprintable_name(name) }
  }

  if as_seen(name).is_empty() { "" } else { name }
}

fn read_protein(row: csv.Reader) -> Protein? {
  cell = (try row.get("protein")).trim()
  if cell.is_empty() { return none }
  if cell.to_float() is some(number) and Protein.of(number) is some(protein) { return protein }
  fail BadFile { line: row.line, problem: :bad_protein(cell) }
}

fn read_scan(row: csv.Reader, columns: [WavelengthColumn]) -> Scan {
  claim if succeeds { result.absorbances.size == columns.size }

  line = row.line
  sample = read_name(row, "sample")
  if sample.is_empty() { fail BadFile { line, problem: :blank_sample } }

  absorbances = columns.map(column => {
    cell = row.row[column.position].trim()
    cell.to_float() else fail BadFile { line, problem: :bad_absorbance(column.wavelength, cell) }
  })

  Scan { line, sample, site: read_name(row, "site"), protein: read_protein(row), absorbances }
}

fn read_rows(text: Str) -> Spectra {
  var reader = csv.named_reader(text, ',')
  reader.rename_columns(name => name.trim().lower_ascii())
  columns = wavelength_columns(reader)

  var scans = List<Scan>()
  while reader.next() { scans.push(read_scan(reader, columns)) }
  Spectra { wavelengths: columns.map(column => column.wavelength), scans }
}

pub fn parse(contents: [u8]) -> Spectra {
  text = contents.utf8() else {
    line = contents.split('\n').list().find_where(line => line.utf8() is none)
      else panic("one line isn't UTF-8")
    fail BadFile { line: line + 1, problem: :not_csv(:invalid_utf8) }
  }

  read_rows(text) catch csv.ParseError(e) {
    fail BadFile { line: e.line, problem: :not_csv(e.kind) }
  }
}
