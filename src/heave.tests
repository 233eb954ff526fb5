// A summer in which the wave is 10 °C in the air, and shrinks by a factor of e in every
// `damping_depth` millimeters of soil. The string has secretly risen by `lift`.
fn summer(depths: [Int], lift: Int, damping_depth: F64 = 120.0, readings: Int = 24) -> List<Day> {
  spans = depths.map(depth => {
    wave = (10_000.0 * (-F64(max(depth - lift, 0)) / damping_depth).exp()).round()
    some(Span { coldest: 2_000, warmest: 2_000 + wave.to_int_clamped(0, 10_000), readings })
  })

  july_1 = time.Date { year: 2021, month: 7, day: 1 }
  july_1.through(july_1.with_day(31)).map(date => Day { date, spans })
}

fn finding_after(depths: [Int], later: [Day]) -> Finding {
  first = measure(depths, none, summer(depths, 0)) else panic("the wave is clear")
  expect judge(first, []) == :baseline
  judge(measure(depths, none, later), [first])
}

test "a lift is found and measured, once the top sensor is well out of the ground" {
  expect finding_after([0, 250, 500], summer([0, 250, 500], 0)) == :steady(63)
  expect finding_after([0, 250, 500], summer([0, 250, 500], 60)) == :steady(63)
  expect finding_after([0, 250, 500], summer([0, 250, 500], 70))
    == :lifted(Reach { depth: 70, is_minimum: false })
  expect finding_after([50, 60, 250], summer([50, 60, 250], 150))
    == :lifted(Reach { depth: 150, is_minimum: false })
  expect finding_after([0, 250, 500], summer([0, 250, 500], 400))
    == :lifted(Reach { depth: 250, is_minimum: true })
}

test "wetter or drier soil isn't a lift" {
  expect finding_after([0, 250], summer([0, 250], 0, damping_depth: each(90.0, 150.0)))
    == :steady(63)
}

test "a few odd days aren't a lift" {
  expect finding_after([0, 250], summer([0, 250], 200)[..10] + summer([0, 250], 0)[10..])
    == :steady(63)
}

test "without a clear wave, nothing is said" {
  expect measure([0, 250], none, summer([0, 250], 0)[..13]) is none
  expect measure([0, 250], none, summer([0, 250], 0, readings: 3)) is none
  expect measure([0, 1_000], none, summer([0, 1_000], 0)) is none
  expect measure([0, 250], none, []) is none
  expect judge(measure([0, 250], none, summer([0, 250], 250)), []) == :unknown
}
