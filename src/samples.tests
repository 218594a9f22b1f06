import ./spectra

pub fn gather_rows(rows: Str) -> Samples { gather(spectra.parse("sample,site,850\n{rows}").scans) }

test "repeat scans are gathered wherever they are in the file" {
  samples = gather_rows("B,North,1\nA,South,2\n B ,North,3\n")
  expect samples.by_name.keys() == ["B", "A"]
  expect samples.by_name.values().map(sample => sample.scans.map(scan => scan.line))
    == [[2, 4], [3]]
}

test "a sample at two sites is refused" {
  expect gather_rows("A,North,1\nB,South,1\nA,South,1\n") fails BadFile {
    line: 4,
    problem: :two_sites("A"),
  }
}
