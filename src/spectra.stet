// Reads a CSV file of spectra, which has a row for each scan and a column for each wavelength.

import csv
import ./bad_file { BadFile }
import ./names { Spellings, name_key }
import ./preprocess

// A laboratory result, as a percentage of the grain's weight.
pub type Protein = F64 where 0.0 < it < 100.0

pub data Scan {
  line: Int,
  sample: Text,
  site: Text,  // empty if the file doesn't give one
  protein: Protein?,
  absorbances: List<F64>,
}

pub type Spectra { pub readonly wavelengths: List<F64>, pub readonly scans: List<Scan> }
  claim every scan in @scans { scan.absorbances.size == @wavelengths.size }

pub fn Spectra.without(self, samples: [Text]) -> Spectra {
  Spectra { wavelengths: @wavelengths, scans: @scans.filter(scan => not samples.has(scan.sample)) }
}

// The columns that aren't wavelengths.
const labels: List<Text> = ["sample", "site", "protein"]

type WavelengthColumn { position: Size, wavelength: F64 }

// An unknown column is refused and not skipped, since it may be a mistyped wavelength.
fn wavelength_columns(header: csv.Reader) -> List<WavelengthColumn> {
  line = header.line
  if not header.names.has("sample") { fail BadFile { line, problem: :no_sample_column } }

  var columns = List<WavelengthColumn>()
  for position, name in header.names {
    if labels.has(name) { continue }
    if name.to_float() is some(wavelength) and wavelength > 0.0 {
      columns.push(WavelengthColumn { position, wavelength })
    } else {
      fail BadFile { line, problem: :unknown_column(name) }
    }
  }

  columns
}

fn read_protein(row: csv.Reader) -> Protein? {
  cell = (try row.get("protein")).trim()
  if cell.is_empty() { return none }
  if cell.to_float() is some(number) and Protein.of(number) is some(protein) { return protein }
  fail BadFile { line: row.line, problem: :bad_protein(cell) }
}

// Two stray quotes, such as ditto marks, make one cell of all that's between them. One load would
// then be paid by another's spectrum. The cells are taken in order, to find the first mark's line.
fn check_quotes(row: csv.Reader) {
  var line: Int = row.line
  for position, column in row.names {
    if not labels.has(column) { continue }
    cell = row.row[position]
    is_name = column != "protein"
    if cell.has('\n') and (has_two_whole_rows(row) or (is_name and has_comma_at_an_end(cell))) {
      fail BadFile { line, problem: :quoted_rows(column) }
    }

    if is_name and is_ditto(cell) { fail BadFile { line, problem: :ditto_mark(column) } }
    line += cell.count("\n")
  }
}

fn has_two_whole_rows(row: csv.Reader) -> Bool {
  row.row.join(",").lines().count(line => line.count(",") >= row.names.size - 1) > 1
}

// Ditto marks leave one there, even if the row that they take in was cut short.
fn has_comma_at_an_end(cell: Str) -> Bool {
  cell.trim().starts_with(",") or cell.trim().ends_with(",")
}

// The range has the curly quotation marks, single and double.
fn is_ditto(name: Str) -> Bool {
  seen = names.as_seen(name)
  not seen.is_empty() and seen.chars.all(c => c is ' ' | '"' | '\'' | '\u{2018}'..='\u{201f}')
}

// The rows below a second header would be read at the first one's wavelengths. Cells go by their
// keys, so that a joined file's byte-order mark can't hide one.
fn is_header(row: csv.Reader) -> Bool {
  if labels.has(name_key(row.get("sample") else "")) { return true }

  // If its columns are in another order, a wavelength may stand where the sample's name should.
  if not labels.any(column => name_key(row.get(column) else "") == "sample") { return false }
  others = row.row.map(cell => name_key(cell)).filter(key => not labels.has(key))
  wavelengths = others.filter_map(key => key.to_float())
  wavelengths.size == others.size and preprocess.is_in_order(wavelengths)
}

type FileKind = calibration | loads

fn read_scan(row: csv.Reader, columns: [WavelengthColumn], kind: FileKind) -> Scan {
  claim if succeeds { result.absorbances.size == columns.size }
  claim if succeeds and kind is :loads { result.protein is none }

  line = row.line
  check_quotes(row)
  if is_header(row) { fail BadFile { line, problem: :second_header } }

  sample = names.from_cell(row.get("sample") else "", line)
  if sample.is_empty() { fail BadFile { line, problem: :blank_sample } }

  absorbances = columns.map(column => {
    cell = row.row[column.position].trim()
    cell.to_float() else fail BadFile { line, problem: :bad_absorbance(column.wavelength, cell) }
  })

  site = names.from_cell(row.get("site") else "", line)
  protein: Protein? = if kind is :calibration { read_protein(row) } else { none }
  Scan { line, sample, site, protein, absorbances }
}

// A stray quote may not be noticed until many lines later, so this gives the line of its own row.
fn next_row(edit reader: csv.Reader) -> Bool {
  reader.next() catch e {
    fail BadFile { line: reader.line, problem: :not_csv(e.kind) }
  }
}

fn read_rows(text: Str, kind: FileKind) -> Spectra {
  claim if succeeds and kind is :loads {
    every scan in result.scans { scan.protein is none }
  }

  var reader = csv.named_reader(text, ',')
  reader.rename_columns(name => name.trim().lower_ascii())
  columns = wavelength_columns(reader)

  var scans = List<Scan>()
  while next_row(edit reader) { scans.push(read_scan(reader, columns, kind)) }
  Spectra { wavelengths: columns.map(column => column.wavelength), scans }
}

fn read_file(contents: [u8], kind: FileKind) -> Spectra {
  claim if succeeds and kind is :loads {
    every scan in result.scans { scan.protein is none }
  }

  text = contents.utf8() else {
    line = contents.split('\n').list().find_where(line => line.utf8() is none)
      else panic("one line isn't UTF-8")
    fail BadFile { line: line + 1, problem: :not_csv(:invalid_utf8) }
  }

  read_rows(text, kind) catch csv.ParseError(e) {
    fail BadFile { line: e.line, problem: :not_csv(e.kind) }
  }
}

pub fn parse(contents: [u8]) -> Spectra { read_file(contents, :calibration) }

// A load's protein isn't read. Its site may be spelled in any way, so each site is given the
// spelling that it first has.
pub fn parse_loads(contents: [u8]) -> Spectra {
  claim if succeeds {
    every scan in result.scans { scan.protein is none }
  }

  var loads = read_file(contents, :loads), sites = Spellings()
  for edit scan in loads.scans { scan.site = sites.first_of(scan.site) }
  loads
}
