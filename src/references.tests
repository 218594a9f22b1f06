import ./bad_file { Problem }
import ./helpers { all_near }
import ./samples
import ./spectra

fn prepare_rows(rows: Str) -> References {
  file = spectra.parse("sample,site,protein,1,2,3,4,5\n{rows}")
  prepare(samples.gather(file.scans), Preprocessor(file.wavelengths, 5))
}

test "repeat scans are corrected one by one, and then averaged" {
  reference = prepare_rows("A,North,12,1,2,3,4,5\nA,North,12.0,50,40,30,20,10\n").all[0]
  expect reference.protein == 12.0 and reference.scans.size == 2
  expect all_near(reference.mean_scan, [0.0; 5], 1e-12)
}

test "a scan that can't be learned from is refused" {
  expect prepare_rows("A,,12,1,2,3,4,5\n") fails BadFile { line: 2, problem: :no_site }
  expect prepare_rows("A,North,,1,2,3,4,5\n") fails BadFile { line: 2, problem: :no_protein }

  first = "A,North,12,1,2,3,4,5\n"
  expect prepare_rows("{first}A,North,,1,2,3,4,5\n") fails BadFile { line: 3, problem: :no_protein }
  expect prepare_rows("{first}A,North,13,1,2,3,4,5\n") fails BadFile {
    line: 3,
    problem: :two_proteins("A"),
  }

  expect prepare_rows("{first}B,North,12,1,1,1,1,1\n") fails BadFile {
    line: 3,
    problem: :flat_spectrum,
  }
}

test "of a sample's flat scan and its bad result, the one on the earlier line is reported" {
  (flat, rising) = ("1,1,1,1,1", "1,2,3,4,5")
  (rows, line, problem) = each(
    ("A,North,12,{flat}\nA,North,13,{rising}\n", 2, Problem.flat_spectrum),
    ("A,North,12,{flat}\nA,North,,{rising}\n", 2, Problem.flat_spectrum),
    ("A,North,,{rising}\nA,North,12,{flat}\n", 2, Problem.no_protein),
    // If they're on one line, it's the result.
    ("A,North,12,{rising}\nA,North,13,{flat}\n", 3, Problem.two_proteins("A")),
    ("A,,12,{flat}\n", 2, Problem.no_site),
  )

  _ = prepare_rows(rows) catch BadFile(refusal) {
    expect refusal == BadFile { line, problem }
    return
  }

  panic("the rows were accepted")
}

test "holding out a site takes every scan of its samples" {
  references = prepare_rows("""
    A,North,12,1,2,3,4,5
    B,South,11,1,2,3,4,6
    C,North,10,1,2,3,4,7
    A,North,12,1,2,3,4,8
    """)

  expect references.sites() == ["North", "South"]
  fold = references.hold_out("North")
  expect fold.training.map(reference => copy reference.name) == ["B"]
  expect fold.testing.map(reference => "{reference.name} {reference.scans.size}") == ["A 2", "C 1"]
}
