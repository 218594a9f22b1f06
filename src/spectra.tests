test "reads each row as a scan" {
  spectra = parse("sample,site,protein,850,852.5\nA1,North,11.5,0.25,-1e-2\n\nA2,,,1,2\n")
  expect spectra.wavelengths == [850.0, 852.5]
  expect spectra.scans == [
    Scan { line: 2, sample: "A1", site: "North", protein: 11.5, absorbances: [0.25, -0.01] },
    Scan { line: 4, sample: "A2", site: "", protein: none, absorbances: [1.0, 2.0] },
  ]
}

test "accepts what a spreadsheet writes, with the columns in any order" {
  spectra = parse("\u{feff}850, Sample ,852\r\n 0.5 ,\" Smith, J \",0.75\r\n")
  expect spectra.wavelengths == [850.0, 852.0]
  expect spectra.scans
    == [Scan { line: 2, sample: "Smith, J", site: "", protein: none, absorbances: [0.5, 0.75] }]
}

pub fn refusal(text: Str) -> Text {
  _ = parse(text) catch e { return "{e}" }
  "accepted"
}

test "a bad row is refused, with its line" {
  expect refusal("sample,850\nA,1\n ,1\n") == "line 3: the sample has no name"
  expect refusal("sample,850\nA,high\n") == "line 2: the absorbance at 850 isn't a number: high"
  expect parse("sample,850\nA\u{1b}[2J,1\n") fails BadFile { problem: :unprintable_name(_), .. }
  expect parse("sample,850\nA,1,2\n") fails BadFile { line: 2, problem: :not_csv(_) }
}

test "an absorbance must be a finite number" {
  cell = each("", "nan", "inf", "1e999")
  expect parse("sample,850\nA,{cell}\n") fails BadFile { problem: :bad_absorbance(_, _), .. }
}

test "protein must be a percentage" {
  cell = each("0", "-1", "100", "nan", "12%")
  expect parse("sample,protein,850\nA,{cell},1\n") fails BadFile { problem: :bad_protein(_), .. }
}

test "a load's protein cell may hold anything" {
  cell = each("pending", "0", "nan", "\u{1b}[2J", `"12,5 ""wet"""`, "\"late,\nask, or ring, Ann\"")
  expect parse_loads("sample,protein,850,852\nA,{cell},1,2\n").scans
    == [Scan { line: 2, sample: "A", site: "", protein: none, absorbances: [1.0, 2.0] }]
}

test "text that isn't UTF-8 is refused, with its line" {
  expect parse(concat(["sample,850\nA,1\nM", [0xfc], "ller,1\n"])) fails BadFile {
    line: 3,
    problem: :not_csv(:invalid_utf8),
  }
}
