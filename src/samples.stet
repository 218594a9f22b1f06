// Gathers the repeat scans of each sample, which are the rows that have its name.

import ./bad_file { BadFile }
import ./names { Spellings }
import ./spectra { Protein, Scan }

pub data Sample { site: Text, scans: List<Scan> }

pub type Samples { pub readonly by_name: Map<Text, Sample> }
  // A sample has only its own scans, and they all come from one site.
  claim every name, sample in @by_name {
    not sample.scans.is_empty()
      and every scan in sample.scans { scan.sample == name and scan.site == sample.site }
  }

// The samples are in the order of their first scans.
pub fn gather(scans: [Scan]) -> Samples {
  // Every scan is with its sample, and is there just once.
  claim if succeeds {
    every scan in scans {
      result.by_name.get(scan.sample) is some(sample)
        and any kept in sample.scans { identical(kept, scan) }
    }
  }

  claim if succeeds {
    result.by_name.values().sum(sample => sample.scans.size) == scans.size
  }

  // A sample's scans are the rows with its name, in the file's order.
  claim if succeeds {
    every name, sample in result.by_name {
      identical(sample.scans, scans.filter(scan => scan.sample == name))
    }
  }

  check_spellings(scans)
  var by_name = Map<Text, Sample>()
  for scan in scans {
    edit sample = by_name.get_or_insert(scan.sample, Sample { site: scan.site, scans: [] })
    if sample.site != scan.site {
      fail BadFile { line: scan.line, problem: :two_sites(scan.sample) }
    }

    sample.scans.push(scan)
  }

  Samples { by_name }
}

fn check_spellings(scans: [Scan]) {
  var samples = Spellings(), sites = Spellings()
  for scan in scans {
    samples.refuse_respelling(scan.sample, scan.line)
    sites.refuse_respelling(scan.site, scan.line)
  }
}

// The result that one sample's scans all give. In a calibration and in the file that `check` reads,
// each needs a site and that result.
pub fn laboratory_result(scans: [Scan]) -> Protein {
  require not scans.is_empty()
  claim if succeeds {
    every scan in scans { scan.site != "" and scan.protein == result }
  }

  for scan in scans {
    line = scan.line
    if scan.site.is_empty() { fail BadFile { line, problem: :no_site } }
    if scan.protein is none { fail BadFile { line, problem: :no_protein } }
    if scan.protein != scans[0].protein {
      fail BadFile { line, problem: :two_proteins(scan.sample) }
    }
  }

  scans[0].protein else panic("every scan has a result")
}
