// The rule of `check --last N`: each site keeps its N latest samples, and the rest are set aside.

import ./samples { Sample, Samples }

// How many of these samples are from this site.
spec fn count_from(site: Str, entries: [MapEntry<Text, Sample>]) -> Int {
  entries.count(entry => entry.value.site == site)
}

// Names the samples that aren't among the `last` of their site. Only their order and their sites
// have a say. A sample's spectrum and result have none, and nor has the model.
pub fn set_aside(gathered: Samples, last: Int?) -> Set<Text> {
  claim if last is none { result.is_empty() }
  claim every name in result { gathered.by_name.has(name) }

  // A sample is set aside just if its own site has enough later ones to fill the places.
  spec entries = gathered.by_name.entry_list()
  claim if last is some(places) {
    every at, own in entries {
      result.has(own.key) == (count_from(own.value.site, entries[at + 1..]) >= places)
    }
  }

  places = last else return Set()
  oldest_first = gathered.by_name.map((name, sample) => (copy name, copy sample.site))
  var later = Map<Text, Int>(), aside = Set<Text>()
  for at, (name, site) in reverse oldest_first {
    invariant every other: Text {
      (later.get(other) else 0) == count_from(other, entries[at..])
    }

    invariant every i in 0..at { not aside.has(entries[i].key) }

    if (later.get(site) else 0) >= places { aside.add(name) }
    later.increment(site)
  }

  aside
}
