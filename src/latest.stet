// Decides which of a season's samples are too early for their site to be judged on.

// All that has a say in that. A sample's spectrum and result have none.
pub data Arrival { sample: Text, site: Text, is_learned: Bool }

// Takes the samples from oldest to newest, and names those that get none of their site's `places`.
// A learned sample takes no place from one that isn't, since it would then affect the site's bias.
pub fn set_aside(arrivals: [Arrival], places: Int) -> Set<Text> {
  var later = Map<Text, Int>(), later_unlearned = Map<Text, Int>(), aside = Set<Text>()
  for arrival in reverse arrivals {
    rivals = if arrival.is_learned { later } else { later_unlearned }
    if (rivals.get(arrival.site) else 0) >= places { aside.add(arrival.sample) }

    later.increment(arrival.site)
    if not arrival.is_learned { later_unlearned.increment(arrival.site) }
  }

  aside
}
