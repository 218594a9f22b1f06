// Why a file of spectra is refused, and on which line.

import csv

pub data BadFile { line: Int, problem: Problem }

pub type Problem =
  | not_csv(csv.ErrorKind)
  | no_sample_column
  | unknown_column(Text)
  | second_header
  | blank_sample
  | unprintable_name(Text)
  | bad_protein(Text)
  | quoted_rows(column: Text)
  | ditto_mark(column: Text)
  | bad_absorbance(wavelength: F64, cell: Text)
  | respelled(name: Text, earlier: Text)
  | two_sites(sample: Text)
  | no_site
  | no_protein
  | two_proteins(sample: Text)
  | flat_spectrum

BadFile is Shown {
  fn text(self) -> LogLine {
    reason: LogLine = match @problem {
      :not_csv(kind) => "{kind.message()}"
      :no_sample_column => "there's no column called sample"
      :unknown_column(name) => "the column {name} isn't sample, site, protein or a wavelength"
      :second_header =>
        "this looks like a second header; no sample can be called sample, site or protein"
      :blank_sample => "the sample has no name"
      :unprintable_name(name) => "the name {name} has a control character"
      :bad_protein(cell) => "protein must be a percentage above 0 and below 100, and is {cell}"
      :quoted_rows(column) => "a quotation mark in the {column} cell runs on into another row"
      :ditto_mark(column) => "the {column} is only quotation marks; write its name out"
      :bad_absorbance(wavelength, cell) => "the absorbance at {wavelength} isn't a number: {cell}"
      :respelled(name, earlier) => {
        hint: LogLine = "look for capitals, spaces or invisible characters"
        "{name} was spelled {earlier} on an earlier line; {hint}"
      }
      :two_sites(sample) => "sample {sample} has another site on an earlier line"
      :no_site => "a calibration scan needs a site"
      :no_protein => "a calibration scan needs a protein result"
      :two_proteins(sample) => "sample {sample} has another protein result on an earlier line"
      :flat_spectrum => "the spectrum is flat"
    }

    "line {@line}: {reason}"
  }
}
