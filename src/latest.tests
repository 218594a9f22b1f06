// A name's first letter is its site, and is a capital if the sample is learned.
fn kept_of(names: Str, places: Int) -> Text {
  arrivals = names.words().map(name => {
    Arrival { sample: name, site: name[..1].lower_ascii(), is_learned: name[0] is 'A'..='Z' }
  })

  aside = set_aside(arrivals, places)
  names.words().filter(name => not aside.has(name)).join(" ")
}

test "a site keeps its latest samples, or all if it has no more" {
  expect kept_of("a3 a1 a2", 2) == "a1 a2"
  expect kept_of("a3 a1 a2", each(3, 4, Int.max_value())) == "a3 a1 a2"
  expect kept_of("", 2) == ""
}

test "each site has its own places" {
  expect kept_of("a1 b1 a2 c1 a3 b2 b3 b4 B5", 2) == "a2 c1 a3 b3 b4 B5"
}

test "a learned sample pushes out none but learned ones" {
  expect kept_of("a1 a2 A3 a4", 2) == "a2 A3 a4"
  expect kept_of("a1 a2 A3 A4 A5", 2) == "a1 a2 A4 A5"
}

test "a learned sample is set aside unless it's among its site's latest" {
  expect kept_of("A1 a2 a3", 2) == "a2 a3"
  expect kept_of("A1 A2 a3", 2) == "A2 a3"
}
