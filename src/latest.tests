// A name's first letter is its site.
fn kept_of(names: Str, places: Int) -> Text {
  rows = names.words().map(name => "{name},{name[..1]},1\n")
  aside = set_aside(samples.gather_rows(rows.join("")), places)
  names.words().filter(name => not aside.has(name)).join(" ")
}

test "a site keeps its latest samples, or all if it has no more" {
  expect kept_of("a3 a1 a2", 2) == "a1 a2"
  expect kept_of("a3 a1 a2", each(3, 4, Int.max_value())) == "a3 a1 a2"
  expect kept_of("", 2) == ""
}

test "each site has its own places" {
  expect kept_of("a1 b1 a2 c1 a3 b2 b3 b4 b5", 2) == "a2 c1 a3 b4 b5"
}
