// Reads a CSV file of spectra, which has a row for each scan and a column for each wavelength.

import csv
import ./bad_file { BadFile }
import ./header { WavelengthColumn }
import ./names { Spellings }
import ./quotes

// A laboratory result, as a percentage of the grain's weight.
pub type Protein = F64 where 0.0 < it < 100.0

pub data Scan {
  line: Int,
  sample: Text,
  site: Text,  // empty if the file doesn't give one
  protein: Protein?,
  absorbances: List<F64>,
}

pub type Spectra { pub readonly wavelengths: List<F64>, pub readonly scans: List<Scan> }
  claim every scan in @scans { scan.absorbances.size == @wavelengths.size }

pub fn Spectra.without(self, samples: [Text]) -> Spectra {
  Spectra { wavelengths: @wavelengths, scans: @scans.filter(scan => not samples.has(scan.sample)) }
}

fn read_protein(row: csv.Reader) -> Protein? {
  cell = (try row.get("protein")).trim()
  if cell.is_empty() { return none }
  if cell.to_float() is some(number) and Protein.of(number) is some(protein) { return protein }
  fail BadFile { line: row.line, problem: :bad_protein(cell) }
}

// Laboratory results come in a calibration, and in the file that `check` reads.
type FileKind = laboratory_results | loads

fn read_scan(row: csv.Reader, columns: [WavelengthColumn], kind: FileKind) -> Scan {
  claim if succeeds { result.absorbances.size == columns.size }
  claim if succeeds and kind is :loads { result.protein is none }

  line = row.line
  quotes.refuse_lost_rows_and_ditto_marks(row)
  if header.looks_like_header(row) { fail BadFile { line, problem: :second_header } }

  sample = names.from_cell(row.get("sample") else "", line)
  if sample.is_empty() { fail BadFile { line, problem: :blank_sample } }

  absorbances = columns.map(column => {
    cell = row.row[column.position].trim()
    cell.to_float() else fail BadFile { line, problem: :bad_absorbance(column.wavelength, cell) }
  })

  site = names.from_cell(row.get("site") else "", line)
  protein: Protein? = if kind is :laboratory_results { read_protein(row) } else { none }
  Scan { line, sample, site, protein, absorbances }
}

// A stray quote may not be noticed until many lines later, so this gives the line of its own row.
fn next_row(edit reader: csv.Reader) -> Bool {
  reader.next() catch e {
    fail BadFile { line: reader.line, problem: :not_csv(e.kind) }
  }
}

fn read_rows(text: Str, kind: FileKind) -> Spectra {
  claim if succeeds and kind is :loads {
    every scan in result.scans { scan.protein is none }
  }

  var reader = csv.named_reader(text, ',')
  reader.rename_columns(name => name.trim().lower_ascii())
  columns = header.wavelength_columns(reader)

  var scans = List<Scan>()
  while next_row(edit reader) { scans.push(read_scan(reader, columns, kind)) }
  Spectra { wavelengths: columns.map(column => column.wavelength), scans }
}

fn read_file(contents: [u8], kind: FileKind) -> Spectra {
  claim if succeeds and kind is :loads {
    every scan in result.scans { scan.protein is none }
  }

  text = contents.utf8() else {
    line = contents.split('\n').list().find_where(line => line.utf8() is none)
      else panic("one line isn't UTF-8")
    fail BadFile { line: line + 1, problem: :not_csv(:invalid_utf8) }
  }

  read_rows(text, kind) catch csv.ParseError(e) {
    fail BadFile { line: e.line, problem: :not_csv(e.kind) }
  }
}

// Reads spectra with their laboratory results.
pub fn parse(contents: [u8]) -> Spectra { read_file(contents, :laboratory_results) }

// A load's protein isn't read. Its site may be spelled in any way, so each site is given the
// spelling that it first has.
pub fn parse_loads(contents: [u8]) -> Spectra {
  claim if succeeds {
    every scan in result.scans { scan.protein is none }
  }

  var loads = read_file(contents, :loads), sites = Spellings()
  for edit scan in loads.scans { scan.site = sites.first_of(scan.site) }
  loads
}
