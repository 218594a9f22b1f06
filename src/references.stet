// The samples that have laboratory results, and how they're split between training and testing.

import ./bad_file { BadFile }
import ./preprocess { Preprocessor }
import ./rows { Row, mean_row }
import ./samples { Sample, Samples, laboratory_result }
import ./spectra { Protein }

pub data Reference {
  name: Text,
  site: Text,
  protein: Protein,
  scans: List<Row>,  // corrected and smoothed
  mean_scan: Row,    // Training uses this, so a sample counts once however often it was scanned.
}

pub type References { pub readonly all: List<Reference> }
  // All of a sample's scans are in one item.
  claim every i in 0..@all.size {
    every j in 0..i { @all[i].name != @all[j].name }
  }

spec fn Reference.is_made_from(self, sample: Sample, preprocessor: Preprocessor) -> Bool {
  @site == sample.site
    and @scans.size == sample.scans.size
    and not @scans.is_empty()
    and identical(@mean_scan, mean_row(@scans))
    and every i, scan in sample.scans {
      scan.protein == @protein
        and preprocessor.apply(scan.absorbances) is some(row)
        and identical(@scans[i], row)
    }
}

pub fn prepare(samples: Samples, preprocessor: Preprocessor) -> References {
  claim if succeeds { result.all.size == samples.by_name.size }
  claim if succeeds {
    every name, _ in samples.by_name { result.all.any(reference => reference.name == name) }
  }

  // Nothing of one sample goes into another's reference, so nothing crosses a split that way.
  claim if succeeds {
    every reference in result.all {
      samples.by_name.get(reference.name) is some(sample)
        and reference.is_made_from(sample, preprocessor)
    }
  }

  var all = List<Reference>()
  for name, sample in samples.by_name { all.push(prepare_sample(name, sample, preprocessor)) }
  References { all }
}

fn prepare_sample(name: Str, sample: Sample, preprocessor: Preprocessor) -> Reference {
  require not sample.scans.is_empty()
  claim if succeeds {
    result.name == name and result.is_made_from(sample, preprocessor)
  }

  var scans = List<Row>()
  for at, scan in sample.scans {
    row = preprocessor.apply(scan.absorbances) else {
      // The sample's first bad line is the one to report, so a bad result up to here comes first.
      _ = laboratory_result(sample.scans[..=at])
      fail BadFile { line: scan.line, problem: :flat_spectrum }
    }

    scans.push(row)
  }

  protein = laboratory_result(sample.scans)
  Reference { name, site: sample.site, protein, scans, mean_scan: mean_row(scans) }
}

// Each site is listed once, in the order of its first sample.
pub fn References.sites(self) -> List<Text> {
  claim every reference in @all { result.has(reference.site) }

  var sites = List<Text>()
  for reference in @all { sites.push_unique(reference.site) }
  sites
}

pub type Fold {
  pub readonly training: List<read Reference>,
  pub readonly testing: List<read Reference>,
}
  // No sample and no site is on both sides.
  claim every learned in @training {
    every tested in @testing { learned.name != tested.name and learned.site != tested.site }
  }

pub fn References.hold_out(self, site: Str) -> Fold {
  from self

  // The whole site is tested, and everything else is learned from.
  claim identical(result.testing, @all.filter(reference => reference.site == site))
  claim identical(result.training, @all.filter(reference => reference.site != site))

  var training = List<read Reference>(), testing = List<read Reference>()
  for reference in @all {
    if reference.site == site { testing.push(reference) } else { training.push(reference) }
  }

  Fold { training, testing }
}
