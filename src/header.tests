import random
import ./spectra { parse, parse_loads, refusal }

test "a bad header is refused" {
  expect parse(each("", "850,852\n1,2\n")) fails BadFile { problem: :no_sample_column, .. }
  expect refusal("sample,850nm\n")
    == "line 1: the column 850nm isn't sample, site, protein or a wavelength"
  expect parse("sample,{each("0", "-850", "nan", "")}\n") fails BadFile {
    problem: :unknown_column(_),
    ..,
  }

  expect parse("sample,850,850\n") fails BadFile { problem: :not_csv(:duplicate_column), .. }
}

pub type Spelling = plain | capitals | padded | quoted

// How a file of six columns is laid out. The seed puts its labels among its wavelengths.
pub data Layout { has_site: Bool, has_protein: Bool, seed: u32 }

// Returns the columns' names, with "" for each wavelength.
fn Layout.columns(self) -> List<Text> {
  var columns: List<Text> = ["sample", "", "", "", "", ""], rng = random.new(@seed)
  if @has_site { columns[1] = "site" }
  if @has_protein { columns[2] = "protein" }
  rng.shuffle(edit columns)
  columns
}

pub fn Layout.header(self, spelling: Spelling = :plain, first_wavelength: Int = 850) -> Text {
  var cells = List<Text>(), wavelength = first_wavelength
  for column in @columns() {
    name: Text = if column == "" { "{wavelength}" } else { column }
    if column == "" { wavelength += 2 }
    cells.push(match spelling {
      :plain => name
      :capitals => name.upper_ascii()
      :padded => "\t{name} "
      :quoted => "\"{name}\""
    })
  }

  cells.join(",")
}

// `cell` gives each label's cell, as it's written in the file.
pub fn Layout.row(self, cell: fn(Str) -> Text) -> Text {
  @columns().map(column => if column == "" { "1.5" } else { cell(column) }).join(",")
}

// Every cell is a number, so the row can be read under any header.
const numbers_row = "1,3,2,5,4,6"

type Wavelength = Int where 1 <= it <= 2500
data SecondFile { layout: Layout, spelling: Spelling, first_wavelength: Wavelength, has_bom: Bool }

test "whatever two files are joined, the second header refuses them" (
  first: Layout,
  second: SecondFile,
) {
  header = second.layout.header(second.spelling, second.first_wavelength)
  one = "{first.header()}\n{numbers_row}\n"
  other = "{if second.has_bom { "\u{feff}" } else { "" }}{header}\n{numbers_row}\n"
  expect parse(one) succeeds
  expect parse(other) succeeds
  expect parse(one + other) fails BadFile { line: 3, .. }
  expect parse_loads(one + other) fails BadFile { line: 3, .. }
}

test "a sample can't have a column's name, in any kind of file" {
  name = each("sample", "Site", " PROTEIN\t", "\u{feff}sample", "\"site\"")
  file = "sample,site,protein,850,852\nA,North,12,1,2\n{name},North,12,1,2\n"
  expect parse(file) fails BadFile { line: 3, problem: :second_header }
  expect parse_loads(file) fails BadFile { line: 3, problem: :second_header }
}

test "a second header is refused when it has a wavelength for a sample's name" {
  expect parse_loads(
    "{each("site", "protein")},sample,850,852\nsample,848,850,852\n"
  ) fails BadFile { line: 2, problem: :second_header }
}

test "a second header is refused when it begins with a byte-order mark" {
  expect parse_loads("sample,850,852,protein\n\u{feff}848,850,852,SAMPLE\n") fails BadFile {
    line: 2,
    problem: :second_header,
  }
}

test "a longer name, a site or a note may use the columns' names" {
  row = each(
    "sample 1,N,",
    "samples,N,",
    "A,site,protein",
    "A,sample,sample",
    "1,,sample",
    "17,sample,sample",
  )
  expect parse_loads("sample,site,protein,850,852\n{row},1.5,2.5\n").scans.size == 1
}
