// Reads the columns' names from a file's first row, and recognizes a header further down.

import csv
import ./bad_file { BadFile }
import ./names { name_key }
import ./preprocess

// The columns that aren't wavelengths.
pub const labels: List<Text> = ["sample", "site", "protein"]

pub data WavelengthColumn { position: Size, wavelength: F64 }

// An unknown column is refused and not skipped, since it may be a mistyped wavelength.
pub fn wavelength_columns(header: csv.Reader) -> List<WavelengthColumn> {
  line = header.line
  if not header.names.has("sample") { fail BadFile { line, problem: :no_sample_column } }

  var columns = List<WavelengthColumn>()
  for position, name in header.names {
    if labels.has(name) { continue }
    if name.to_float() is some(wavelength) and wavelength > 0.0 {
      columns.push(WavelengthColumn { position, wavelength })
    } else {
      fail BadFile { line, problem: :unknown_column(name) }
    }
  }

  columns
}

// The rows below a second header would be read at the first one's wavelengths. Cells go by their
// keys, so that a joined file's byte-order mark can't hide one.
pub fn looks_like_header(row: csv.Reader) -> Bool {
  if labels.has(name_key(row.get("sample") else "")) { return true }

  // If its columns are in another order, a wavelength may stand where the sample's name should.
  if not labels.any(column => name_key(row.get(column) else "") == "sample") { return false }
  others = row.row.map(cell => name_key(cell)).filter(key => not labels.has(key))
  wavelengths = others.filter_map(key => key.to_float())
  wavelengths.size == others.size and preprocess.is_in_order(wavelengths)
}
