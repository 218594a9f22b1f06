// Decides which of a season's samples are too early for their site to be judged on.

// All that has a say in that. A sample's spectrum and result have none.
pub data Arrival { sample: Text, site: Text, is_learned: Bool }

// How many of `others` compete with `own` for a place.
pub spec fn rivals_among(own: Arrival, others: [Arrival]) -> Int {
  if own.is_learned {
    others.count(other => other.site == own.site)
  } else {
    others.count(other => other.site == own.site and not other.is_learned)
  }
}

// Takes the samples from oldest to newest, and names those that get none of their site's `places`.
// A learned sample takes no place from one that isn't, since it would then affect the site's bias.
pub fn set_aside(arrivals: [Arrival], places: Int) -> Set<Text> {
  // A sample is set aside just if later ones of its own site fill the places.
  claim every at, arrival in arrivals {
    if rivals_among(arrival, arrivals[at + 1..]) >= places { result.has(arrival.sample) }
  }

  claim every name in result {
    any at, arrival in arrivals {
      arrival.sample == name and rivals_among(arrival, arrivals[at + 1..]) >= places
    }
  }

  var later = Map<Text, Int>(), later_unlearned = Map<Text, Int>(), aside = Set<Text>()
  for at, arrival in reverse arrivals {
    invariant every site: Text {
      (later.get(site) else 0) == arrivals[at..].count(other => other.site == site)
    }

    invariant every site: Text {
      (later_unlearned.get(site) else 0)
        == arrivals[at..].count(other => other.site == site and not other.is_learned)
    }

    rivals = if arrival.is_learned { later } else { later_unlearned }
    if (rivals.get(arrival.site) else 0) >= places { aside.add(arrival.sample) }

    later.increment(arrival.site)
    if not arrival.is_learned { later_unlearned.increment(arrival.site) }
  }

  aside
}
