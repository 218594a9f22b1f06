// What the commands print.

import csv
import unicode
import ./calibration { Calibration }
import ./drift { Finding }
import ./model { Answer }
import ./validation

const odd_spectra_warning = """
  An odd spectrum can let loads that are less odd get a figure.
  If it's a bad scan or contaminated grain, remove it and fit again.

  """

pub fn describe(calibration: Calibration) -> Text {
  [summary(calibration), factor_table(calibration), site_table(calibration), rechecks(calibration)]
    .filter(section => not section.is_empty())
    .join("\n")
}

fn summary(calibration: Calibration) -> Text {
  known = calibration.references
  sites = known.sites().size
  scans = known.all.sum(reference => reference.scans.size)
  wavelengths = calibration.model.wavelengths.size
  limits = calibration.model.limits
  factors = calibration.factors()
  """
    Samples: {known.all.size} from {sites} sites, in {scans} scans of {wavelengths} wavelengths
    Protein: {limits.lowest_protein.to_fixed(2)} to {limits.highest_protein.to_fixed(2)}%
    Factors: {factors}
    Error at held-out sites: {calibration.errors[factors].to_fixed(3)} points of protein

    """
}

fn factor_table(calibration: Calibration) -> Text {
  var rows: List<List<Text>> = [["factors", "error"]]
  for factors, error in calibration.errors {
    var row: List<Text> = ["{factors}", error.to_fixed(3)]
    if factors == calibration.factors() { row.push("chosen") }
    rows.push(row)
  }

  unicode.format_table(rows, [:right, :right])
}

fn site_table(calibration: Calibration) -> Text {
  var rows: List<List<Text>> = [["site", "samples", "error", "bias"]]
  for site, trials in calibration.trials.group_by(trial => copy trial.site) {
    error = validation.typical_error(trials, calibration.factors())
    bias = validation.bias(trials, calibration.factors())
    rows.push([site, "{trials.size}", error.to_fixed(3), bias.to_fixed(3)])
  }

  unicode.format_table(rows, [:left, :right, :right, :right])
}

fn rechecks(calibration: Calibration) -> Text {
  model = calibration.model
  unexplained = validation.unexplained(calibration.trials, calibration.factors())
  var lines = ""
  for reference in calibration.references.all {
    objections =
      reference.scans.filter_map(scan => model.limits.objection(model.regression.read(scan)))
    if objections.first() is some(reason) {
      lines.add("  {reference.name}: {reason.message}\n")
    } else if unexplained.any(trial => trial.sample == reference.name) {
      lines.add("  {reference.name}: spectrum has features that the other sites lack\n")
    }
  }

  has_odd_spectra = not lines.is_empty()
  for trial in validation.misread(calibration.trials, calibration.factors()) {
    estimates = trial.readings(calibration.factors()).map(reading => reading.protein.to_fixed(2))
    lines.add("  {trial.sample}: the laboratory says {trial.protein.to_fixed(2)}, ")
    lines.add("but it reads as {estimates.join(", ")}\n")
  }

  if has_odd_spectra { lines.add(odd_spectra_warning) }
  if lines.is_empty() { "" } else { "Samples to recheck (the model includes them):\n{lines}" }
}

pub fn answers_csv(answers: [Answer]) -> Text {
  var text = "sample,scans,result,protein,reason\n"
  for answer in answers { text.add(csv_row(answer_cells(answer), [answer.sample])) }
  text
}

fn answer_cells(answer: Answer) -> List<Text> {
  // A request for a laboratory test leaves the protein column empty.
  claim if answer.verdict is :laboratory(_) { result[2] == "laboratory" and result[3] == "" }

  // Each figure is beside its own load's name.
  claim result[0] == answer.sample
  claim if answer.verdict is :estimate(protein) {
    result[2] == "estimate" and result[3] == protein.to_fixed(2)
  }

  match answer.verdict {
    :estimate(protein) => [
      answer.sample,
      "{answer.scan_count}",
      "estimate",
      protein.to_fixed(2),
      if answer.correction == 0.0 { "" } else { "site correction {points(answer.correction)}" },
    ]
    :laboratory(reason) => [answer.sample, "{answer.scan_count}", "laboratory", "", reason.message]
  }
}

pub fn findings_csv(findings: [Finding]) -> Text {
  var text = "site,learned,laboratory,compared,bias,spread,status,correction,recheck\n"
  for finding in findings {
    text.add(csv_row(finding_cells(finding), [finding.site, finding.recheck else ""]))
  }

  text
}

fn finding_cells(finding: Finding) -> List<Text> {
  [
    finding.site,
    "{finding.learned}",
    "{finding.laboratory}",
    "{finding.compared}",
    finding.bias.map(bias => points(bias)) else "",
    finding.spread.map(spread => points(spread)) else "",
    finding.status.label,
    points(finding.correction),
    finding.recheck else "",
  ]
}

fn points(number: F64) -> Text {
  text = number.to_fixed(3)
  if text == "-0.000" { "0.000" } else { text }
}

// `names` are the cells that came from a file. A writer for people keeps them from running as
// formulas, but it also quotes all of a row that has a negative number. So it only writes a row
// whose names, with a plain cell after them, need it.
fn csv_row(cells: [Text], names: [Text]) -> Text {
  trial = names + ["plain"]
  if row_for_people(trial) == exact_row(trial) { exact_row(cells) } else { row_for_people(cells) }
}

fn row_for_people(cells: [Text]) -> Text {
  var writer = csv.Writer.for_people(',', line_ending: :lf)
  writer.write_row(cells)
  writer.take_text()
}

fn exact_row(cells: [Text]) -> Text {
  var text = ""
  csv.add_exact_row(edit text, cells, ',', :lf)
  text
}
