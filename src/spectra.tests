import random

test "reads each row as a scan" {
  spectra = parse("sample,site,protein,850,852.5\nA1,North,11.5,0.25,-1e-2\n\nA2,,,1,2\n")
  expect spectra.wavelengths == [850.0, 852.5]
  expect spectra.scans == [
    Scan { line: 2, sample: "A1", site: "North", protein: 11.5, absorbances: [0.25, -0.01] },
    Scan { line: 4, sample: "A2", site: "", protein: none, absorbances: [1.0, 2.0] },
  ]
}

test "accepts what a spreadsheet writes, with the columns in any order" {
  spectra = parse("\u{feff}850, Sample ,852\r\n 0.5 ,\" Smith, J \",0.75\r\n")
  expect spectra.wavelengths == [850.0, 852.0]
  expect spectra.scans
    == [Scan { line: 2, sample: "Smith, J", site: "", protein: none, absorbances: [0.5, 0.75] }]
}

fn refusal(text: Str) -> Text {
  _ = parse(text) catch e { return "{e}" }
  "accepted"
}

test "a bad header is refused" {
  expect parse(each("", "850,852\n1,2\n")) fails BadFile { problem: :no_sample_column, .. }
  expect refusal("sample,850nm\n")
    == "line 1: the column 850nm isn't sample, site, protein or a wavelength"
  expect parse("sample,{each("0", "-850", "nan", "")}\n") fails BadFile {
    problem: :unknown_column(_),
    ..,
  }

  expect parse("sample,850,850\n") fails BadFile { problem: :not_csv(:duplicate_column), .. }
}

test "a bad row is refused, with its line" {
  expect refusal("sample,850\nA,1\n ,1\n") == "line 3: the sample has no name"
  expect refusal("sample,850\nA,high\n") == "line 2: the absorbance at 850 isn't a number: high"
  expect parse("sample,850\nA\u{1b}[2J,1\n") fails BadFile { problem: :unprintable_name(_), .. }
  expect parse("sample,850\nA,1,2\n") fails BadFile { line: 2, problem: :not_csv(_) }
}

test "an absorbance must be a finite number" {
  cell = each("", "nan", "inf", "1e999")
  expect parse("sample,850\nA,{cell}\n") fails BadFile { problem: :bad_absorbance(_, _), .. }
}

test "protein must be a percentage" {
  cell = each("0", "-1", "100", "nan", "12%")
  expect parse("sample,protein,850\nA,{cell},1\n") fails BadFile { problem: :bad_protein(_), .. }
}

test "a load's protein cell may hold anything" {
  cell = each("pending", "0", "nan", "\u{1b}[2J", `"12,5 ""wet"""`, "\"late,\nask, or ring, Ann\"")
  expect parse_loads("sample,protein,850,852\nA,{cell},1,2\n").scans
    == [Scan { line: 2, sample: "A", site: "", protein: none, absorbances: [1.0, 2.0] }]
}

test "ditto marks for a protein can't give one load another's spectrum" {
  file = each(
    "sample,protein,850,852\nA,\",1,2\nB,\",3,4\n",
    "sample,850,852,protein\r\nA,1,2,\"\r\nB,3,4,late\r\nC,5,6,\"\r\n",
    "protein,sample,850,852\n\"late,A,1,2\nlate\",B,3,4\n",
  )

  expect parse_loads(file) fails BadFile { line: 2, problem: :quoted_rows("protein") }
}

test "text that isn't UTF-8 is refused, with its line" {
  expect parse(concat(["sample,850\nA,1\nM", [0xfc], "ller,1\n"])) fails BadFile {
    line: 3,
    problem: :not_csv(:invalid_utf8),
  }
}

type Spelling = plain | capitals | padded | quoted

// How a file of six columns is laid out. The seed puts its labels among its wavelengths.
data Layout { has_site: Bool, has_protein: Bool, seed: u32 }

// Returns the columns' names, with "" for each wavelength.
fn Layout.columns(self) -> List<Text> {
  var columns: List<Text> = ["sample", "", "", "", "", ""], rng = random.new(@seed)
  if @has_site { columns[1] = "site" }
  if @has_protein { columns[2] = "protein" }
  rng.shuffle(edit columns)
  columns
}

fn Layout.header(self, spelling: Spelling = :plain, first_wavelength: Int = 850) -> Text {
  var cells = List<Text>(), wavelength = first_wavelength
  for column in @columns() {
    name: Text = if column == "" { "{wavelength}" } else { column }
    if column == "" { wavelength += 2 }
    cells.push(match spelling {
      :plain => name
      :capitals => name.upper_ascii()
      :padded => "\t{name} "
      :quoted => "\"{name}\""
    })
  }

  cells.join(",")
}

// Every cell is a number, so the row can be read under any header.
const numbers_row = "1,3,2,5,4,6"

type Wavelength = Int where 1 <= it <= 2500
data SecondFile { layout: Layout, spelling: Spelling, first_wavelength: Wavelength, has_bom: Bool }

test "whatever two files are joined, the second header refuses them" (
  first: Layout,
  second: SecondFile,
) {
  header = second.layout.header(second.spelling, second.first_wavelength)
  one = "{first.header()}\n{numbers_row}\n"
  other = "{if second.has_bom { "\u{feff}" } else { "" }}{header}\n{numbers_row}\n"
  expect parse(one) succeeds
  expect parse(other) succeeds
  expect parse(one + other) fails BadFile { line: 3, .. }
  expect parse_loads(one + other) fails BadFile { line: 3, .. }
}

test "a sample can't have a column's name, in any kind of file" {
  name = each("sample", "Site", " PROTEIN\t", "\u{feff}sample", "\"site\"")
  file = "sample,site,protein,850,852\nA,North,12,1,2\n{name},North,12,1,2\n"
  expect parse(file) fails BadFile { line: 3, problem: :second_header }
  expect parse_loads(file) fails BadFile { line: 3, problem: :second_header }
}

test "a second header is refused when it has a wavelength for a sample's name" {
  expect parse_loads(
    "{each("site", "protein")},sample,850,852\nsample,848,850,852\n"
  ) fails BadFile { line: 2, problem: :second_header }
}

test "so is one that begins with a byte-order mark" {
  expect parse_loads("sample,850,852,protein\n\u{feff}848,850,852,SAMPLE\n") fails BadFile {
    line: 2,
    problem: :second_header,
  }
}

test "a longer name, a site or a note may use those words" {
  row = each(
    "sample 1,N,",
    "samples,N,",
    "A,site,protein",
    "A,sample,sample",
    "1,,sample",
    "17,sample,sample",
  )
  expect parse_loads("sample,site,protein,850,852\n{row},1.5,2.5\n").scans.size == 1
}

// `cell` gives each label's cell, as it's written in the file.
fn Layout.row(self, cell: fn(Str) -> Text) -> Text {
  @columns().map(column => if column == "" { "1.5" } else { cell(column) }).join(",")
}

table Name        | cell: Str      | is_mark: Bool {
  word            | "Hill"         | false
  with_quotes     | `"Hill ""B"""` | false
  with_apostrophe | "O’Neil's"     | false
  ditto           | `"`            | true
  saved_ditto     | `""""`         | true
  curly_ditto     | " ” "          | true
  apostrophes     | "''"           | true
}

data Names { sample: Name, site: Name }
type NamedRows = List<Names> where it.size <= 5

test "a file is refused at its first ditto mark, and read whole if it has none" (
  layout: Layout,
  rows: NamedRows,
) {
  var file = "{layout.header()}\n"
  for names in rows {
    file.add(layout.row(column => match column {
      "sample" => names.sample.cell
      "site" => names.site.cell
      else => "12"
    }))

    file.add(each("\n", "\r\n"))
  }

  first_mark =
    rows.find_where(names => names.sample.is_mark or (layout.has_site and names.site.is_mark))
  for kind in FileKind.all {
    outcome = "{read_file(file, kind).scans.size} scans" catch e { "line {e.line}" }
    expect outcome == if first_mark is some(at) { "line {at + 2}" } else { "{rows.size} scans" }
  }
}

table Stray | cell: Str {
  neither   | "12"
  alone     | `"`
  opening   | `"12`
  closing   | `12"`
}

// Two rows have a stray quote each, and may have other rows between them.
data Slip { first: Stray, second: Stray, between: Between, column: Label }
type Between = Int where 0 <= it <= 2
type Label = sample | site | protein

test "wherever quotes stray, an accepted file has lost no row" (layout: Layout, slip: Slip) {
  strays = [slip.first] + List.filled(slip.between, Stray.neither) + [slip.second]
  rows = strays.map(stray => layout.row(column => if column == slip.column.name {
    stray.cell
  } else {
    "12"
  }))

  file = read_file("{layout.header()}\n{rows.join("\n")}\n", each(FileKind.all)) catch _ { return }
  expect file.scans.size == rows.size
}

test "a name of nothing but quotation marks is refused, on the mark's own line" {
  mark = each(`""""`, `""""""`, "“”", "„", "‘ ’", "'", "\u{200b}”\u{a0}")
  expect refusal("sample,850\nA,1\n{mark},1\n")
    == "line 3: the sample is only quotation marks; write its name out"
  expect parse_loads("sample,protein,site,850\nA,\"late\nwet\",{mark},1\n") fails BadFile {
    line: 3,
    problem: :ditto_mark("site"),
  }
}

test "ditto marks for a name can't take in a row, even one that's cut short" {
  expect refusal("sample,850,852,site\nA,1,2,\"\n{each("B,3,4", "B,3")},\"\n")
    == "line 2: a quotation mark in the site cell runs on into another row"
  expect parse_loads("sample,850,852\n\",{each("1,2", "1")}\n\",3,4\n") fails BadFile {
    line: 2,
    problem: :quoted_rows("sample"),
  }
}

test "a lone ditto mark is refused on its own line, and not on that of the next quote" {
  expect parse("sample,site,850\nA,\",1\nB,North,1\nC,\"Hill\",1\n") fails BadFile { line: 2, .. }
}

test "a quoted name may hold quotes and commas, or end with a line break" {
  (cell, name) = each((`"Hill ""B"""`, `Hill "B"`), ("\"Smith, J\n\"", "Smith, J"))
  scan = parse_loads("sample,850,852,854,site\n{cell},1,2,3,{cell}\n").scans[0]
  expect scan.sample == name and scan.site == name
}

test "of two marks that end up in one row, the first gives the line" {
  expect parse("site,sample,850\n\",A,1\n\",'',1\n") fails BadFile { line: 2, .. }
}
