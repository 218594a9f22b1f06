// The terms of `count_by_site`'s proof, and the rules that are about two calls together.

part of drift

// Each sample that the loop has passed is counted once, unless it's set aside.
spec fn is_counted_so_far(
  tallies: Map<Text, Tally>,
  gathered: Samples,
  aside: Set<Text>,
  rest: SpecMap<Text, Sample>,
) -> Bool {
  tallies.values().sum(counts => counts.total())
      + rest.entry_list().count(entry => not aside.has(entry.key))
    == gathered.by_name.entry_list().count(entry => not aside.has(entry.key))
}

spec fn has_results(sample: Sample) -> Bool {
  sample.site != "" and every scan in sample.scans { scan.protein is not none }
}

// A site's comparisons are of its own samples, and of none that's learned or set aside.
spec fn compares_rightly(
  tallies: Map<Text, Tally>,
  gathered: Samples,
  aside: Set<Text>,
  model: Model,
) -> Bool {
  every key, counts in tallies {
    key == name_key(counts.site) and every comparison in counts.compared {
      gathered.by_name.get(comparison.sample) is some(sample)
        and name_key(sample.site) == key
        and comparison.is_made_from(sample, model)
        and not aside.has(comparison.sample)
        and every name in model.learned { name_key(name) != name_key(comparison.sample) }
    }
  }
}

// A sample that isn't compared is counted, and has no other effect.
pub proof fn only_compared_samples_matter(a: Tally, b: Tally, present: Correction, max_error: F64) {
  require identical(a.compared, b.compared)
  claim identical(a.finding(present, max_error).bias, b.finding(present, max_error).bias)
  claim identical(
    a.finding(present, max_error).correction,
    b.finding(present, max_error).correction,
  )
}

// Each site is saved with the correction that's reported for it.
pub proof fn saves_what_it_reports(model: Model, results: Spectra, max_error: F64, last: Int?) {
  claim if check(model, results, max_error, last) returns findings {
    every finding in findings {
      identical(corrected(model, findings).correction(finding.site), finding.correction)
    }
  }
}

// Checking the same results again, with the model that was saved, changes no correction.
pub proof fn checking_again_changes_nothing(
  model: Model,
  results: Spectra,
  max_error: F64,
  last: Int?,
) {
  claim if check(model, results, max_error, last) returns first
      and check(corrected(model, first), results, max_error, last) returns second {
    every finding in second { finding.status is not :biased }
  }

  if check(model, results, max_error, last) returns first {
    saves_what_it_reports(model, results, max_error, last)

    // The second check counts the same samples, since only the corrections differ.
    prove identical(corrected(model, first).uncorrected(), model.uncorrected())

    // A site that was corrected now has a bias of 0, and any other is judged as before.
    prove every counts in tally(model.uncorrected(), results, last).values() {
      counts.finding(corrected(model, first).correction(counts.site), max_error).status
        is not :biased
    }
  }
}
