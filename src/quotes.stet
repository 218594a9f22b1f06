// Refuses a row whose quotation marks were typed as ditto marks, or left open by mistake.

import csv
import ./bad_file { BadFile }
import ./header
import ./names

// Two stray quotes make one cell of all that's between them, so one load could be paid by another's
// spectrum. A ditto mark that takes in no row is refused too, since it would pass for a new name.
// The cells are taken in order, to find the first mark's line.
pub fn refuse_lost_rows_and_ditto_marks(row: csv.Reader) {
  var line: Int = row.line
  for position, column in row.names {
    if not header.labels.has(column) { continue }
    cell = row.row[position]
    is_name = column != "protein"
    if cell.has('\n') and (has_two_whole_rows(row) or (is_name and has_comma_at_an_end(cell))) {
      fail BadFile { line, problem: :quoted_rows(column) }
    }

    if is_name and is_ditto(cell) { fail BadFile { line, problem: :ditto_mark(column) } }
    line += cell.count("\n")
  }
}

// Joining the cells gives back the row's lines, without their quotes. A line with a comma between
// every two columns is a whole row by itself. A note that only has a line break in it shares one
// row's commas among its lines.
fn has_two_whole_rows(row: csv.Reader) -> Bool {
  commas_in_a_row = row.names.size - 1
  row.row.join(",").lines().count(line => line.count(",") >= commas_in_a_row) > 1
}

// Ditto marks leave one there, even if the row that they take in was cut short.
fn has_comma_at_an_end(cell: Str) -> Bool {
  cell.trim().starts_with(",") or cell.trim().ends_with(",")
}

// The range has the curly quotation marks, single and double.
fn is_ditto(name: Str) -> Bool {
  seen = names.as_seen(name)
  not seen.is_empty() and seen.chars.all(c => c is ' ' | '"' | '\'' | '\u{2018}'..='\u{201f}')
}
