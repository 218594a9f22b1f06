import sorted

type Level = Int where 0 <= it <= 20
type Scans = List<Level> where 1 <= it.size <= 4

// Twelve is a multiple of every number of scans, so each sample can be given twelve equal votes.
test "the median is the plain one, once every sample has as many scans" (
  first: Scans,
  rest: List<Scans>,
) {
  samples = ([first] + rest).map(scans => scans.map(level => F64(level)))
  evened = samples.flat_map(scans => List.filled_by(12, i => scans[i % scans.size]))
  expect median_by_sample(samples) == (try sorted.quantiles(evened, [0.5]))[0]
}
