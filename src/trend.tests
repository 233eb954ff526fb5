fn line_of(depths: [Depth]) -> Line {
  fit(List.filled_by(depths.size, i => Sample { year: 2020 + i, depth: depths[i] }))
    else panic("there are enough years")
}

test "a steady deepening is carried forward" {
  line = line_of([1_000, 1_020, 1_040])
  expect line.millimeters_per_year() == 20.0
  expect line.year_reaching(2_000) == 2070 and line.year_reaching(2_001) == 2071
  expect line.through(Sample { year: 2021, depth: 1_100 }).year_reaching(2_000) == 2066
}

test "ups and downs that cancel aren't a deepening" {
  expect not line_of([1_000, 1_300, 1_000]).is_deepening()
}

test "two years aren't enough" {
  expect fit([Sample { year: 2020, depth: 1 }, Sample { year: 2021, depth: 2 }]) is none
}

// Only the least-squares line has errors that add up to zero, both as they are and weighted by
// year.
test "the line is the best fit" (depths: Map<time.Year, Depth>) {
  samples = depths.map((year, depth) => Sample { year, depth })
  line = fit(samples) else return
  errors = samples.map(it => line.scale * it.depth - line.intercept - line.slope * it.year)
  expect errors.sum() == 0
  expect List.filled_by(samples.size, i => errors[i] * samples[i].year).sum() == 0
}
