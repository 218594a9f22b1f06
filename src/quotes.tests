import ./header { Layout }
import ./spectra { Spectra, parse, parse_loads, refusal }

fn parse_either(file: Str, as_loads: Bool) -> Spectra {
  if as_loads { parse_loads(file) } else { parse(file) }
}

test "ditto marks for a protein can't give one load another's spectrum" {
  file = each(
    "sample,protein,850,852\nA,\",1,2\nB,\",3,4\n",
    "sample,850,852,protein\r\nA,1,2,\"\r\nB,3,4,late\r\nC,5,6,\"\r\n",
    "protein,sample,850,852\n\"late,A,1,2\nlate\",B,3,4\n",
  )

  expect parse_loads(file) fails BadFile { line: 2, problem: :quoted_rows("protein") }
}

table Name        | cell: Str      | is_mark: Bool {
  word            | "Hill"         | false
  with_quotes     | `"Hill ""B"""` | false
  with_apostrophe | "O’Neil's"     | false
  ditto           | `"`            | true
  saved_ditto     | `""""`         | true
  curly_ditto     | " ” "          | true
  apostrophes     | "''"           | true
}

data Names { sample: Name, site: Name }
type NamedRows = List<Names> where it.size <= 5

test "a file is refused at its first ditto mark, and read whole if it has none" (
  layout: Layout,
  rows: NamedRows,
) {
  var file = "{layout.header()}\n"
  for names in rows {
    file.add(layout.row(column => match column {
      "sample" => names.sample.cell
      "site" => names.site.cell
      else => "12"
    }))

    file.add(each("\n", "\r\n"))
  }

  first_mark =
    rows.find_where(names => names.sample.is_mark or (layout.has_site and names.site.is_mark))
  for as_loads in [false, true] {
    outcome = "{parse_either(file, as_loads).scans.size} scans" catch e { "line {e.line}" }
    expect outcome == if first_mark is some(at) { "line {at + 2}" } else { "{rows.size} scans" }
  }
}

table Stray | cell: Str {
  neither   | "12"
  alone     | `"`
  opening   | `"12`
  closing   | `12"`
}

// Two rows have a stray quote each, and may have other rows between them.
data Slip { first: Stray, second: Stray, between: Between, column: Label }
type Between = Int where 0 <= it <= 2
type Label = sample | site | protein

test "wherever quotes stray, an accepted file has lost no row" (layout: Layout, slip: Slip) {
  strays = [slip.first] + List.filled(slip.between, Stray.neither) + [slip.second]
  rows = strays.map(stray => layout.row(column => if column == slip.column.name {
    stray.cell
  } else {
    "12"
  }))

  file = parse_either("{layout.header()}\n{rows.join("\n")}\n", each(false, true)) catch _ {
    return
  }

  expect file.scans.size == rows.size
}

test "a name of nothing but quotation marks is refused, on the mark's own line" {
  mark = each(`""""`, `""""""`, "“”", "„", "‘ ’", "'", "\u{200b}”\u{a0}")
  expect refusal("sample,850\nA,1\n{mark},1\n")
    == "line 3: the sample is only quotation marks; write its name out"
  expect parse_loads("sample,protein,site,850\nA,\"late\nwet\",{mark},1\n") fails BadFile {
    line: 3,
    problem: :ditto_mark("site"),
  }
}

test "ditto marks for a name can't take in a row, even one that's cut short" {
  expect refusal("sample,850,852,site\nA,1,2,\"\n{each("B,3,4", "B,3")},\"\n")
    == "line 2: a quotation mark in the site cell runs on into another row"
  expect parse_loads("sample,850,852\n\",{each("1,2", "1")}\n\",3,4\n") fails BadFile {
    line: 2,
    problem: :quoted_rows("sample"),
  }
}

test "a lone ditto mark is refused on its own line, and not on that of the next quote" {
  expect parse("sample,site,850\nA,\",1\nB,North,1\nC,\"Hill\",1\n") fails BadFile { line: 2, .. }
}

test "a quoted name may hold quotes and commas, or end with a line break" {
  (cell, name) = each((`"Hill ""B"""`, `Hill "B"`), ("\"Smith, J\n\"", "Smith, J"))
  scan = parse_loads("sample,850,852,854,site\n{cell},1,2,3,{cell}\n").scans[0]
  expect scan.sample == name and scan.site == name
}

test "of two marks that end up in one row, the first gives the line" {
  expect parse("site,sample,850\n\",A,1\n\",'',1\n") fails BadFile { line: 2, .. }
}
