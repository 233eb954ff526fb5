// Each sensor is a depth in millimeters and a warmth in thousandths of a degree.
fn described(sensors: [(Depth, Warmth)]) -> Text {
  profile = Profile { points: sensors.map(((depth, warmth)) => Point { depth, warmth }) }
  find(profile).map(layer => layer.text()).join(", ")
}

test "summer thaw ends where the temperature crosses the freezing point" {
  expect described([(0, 9_000), (500, 3_000), (1_000, -1_000), (2_000, -4_000)])
    == "thawed 0.000 0.875, frozen 0.875 2.000"
}

test "each pocket under a frozen surface is a layer of its own" {
  expect described([(0, -3_000), (400, 1_000), (800, -1_000), (1_200, 1_000), (1_600, -3_000)])
    == "frozen 0.000 0.300, pocket 0.300 0.600, frozen 0.600 1.000, pocket 1.000 1.300, "
      + "frozen 1.300 1.600"
}

test "a layer that rounding would erase is kept" {
  expect described([(0, -40_000), (10, 1), (20, -40_000)])
    == "frozen 0.000 0.009, pocket 0.009 0.011, frozen 0.011 0.020"
  expect described([(0, 500), (100, 0), (200, 500)])
    == "thawed 0.000 0.099, frozen 0.099 0.101, pocket 0.101 >=0.200"
}

test "thaw at the deepest sensor is only a minimum" {
  expect described([(100, 5_000), (900, 1)]) == "thawed 0.100 >=0.900"
  expect described([(100, 5_000)]) == "thawed 0.100 >=0.100"
  expect described([(100, -5_000), (900, 0)]) == "frozen 0.100 0.900"
}

test "a boundary is within a millimeter of the exact crossing" (upper: Point, lower: Point) {
  if upper.depth + min_gap > lower.depth or (upper.warmth > 0) == (lower.warmth > 0) { return }
  share = F64(upper.warmth) / (F64(upper.warmth) - F64(lower.warmth))
  exact = F64(upper.depth) + share * F64(lower.depth - upper.depth)
  expect (F64(boundary(upper, lower)) - exact).abs() <= 1.0
}
