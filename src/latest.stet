// Decides which of a season's samples are too early for their site to be judged on.

// All that has a say in that. A sample's spectrum and result have none, and nor has the model.
pub data Arrival { sample: Text, site: Text }

// How many of `others` compete with `own` for a place.
pub spec fn rivals_among(own: Arrival, others: [Arrival]) -> Int {
  others.count(other => other.site == own.site)
}

// Takes the samples from oldest to newest, and names those that get none of their site's `places`.
pub fn set_aside(arrivals: [Arrival], places: Int) -> Set<Text> {
  // A sample is set aside just if later ones of its own site fill the places.
  claim every at, arrival in arrivals {
    if rivals_among(arrival, arrivals[at + 1..]) >= places { result.has(arrival.sample) }
  }

  claim every name in result {
    any at, arrival in arrivals {
      arrival.sample == name and rivals_among(arrival, arrivals[at + 1..]) >= places
    }
  }

  var later = Map<Text, Int>(), aside = Set<Text>()
  for at, arrival in reverse arrivals {
    invariant every site: Text {
      (later.get(site) else 0) == arrivals[at..].count(other => other.site == site)
    }

    if (later.get(arrival.site) else 0) >= places { aside.add(arrival.sample) }
    later.increment(arrival.site)
  }

  aside
}
