import ./layers { Warmth }
import ./seasons { Record, Season }
import ./units { Depth }

fn year_with(number: time.Year, sensors: [(Depth, Warmth)], was_watched: Bool = true) -> Year {
  records = List.filled_by(sensors.size, sensor => {
    (depth, warmest) = sensors[sensor]
    Record { sensor, depth, coldest: -9_000, warmest, was_watched, dropped_out: false }
  })

  summer = Season { records, dead: [] }
  Year {
    number,
    depths: [],
    winter: none,
    summer,
    has_summer_readings: true,
    pockets: pockets.by_sensor(summer, sensors.size),
    probed: none,
    wave: none,
    heave: :unknown,
    is_heaved: false,
  }
}

// Years from 2020 on, with these exact thaw depths.
fn thawing_to(depths: [Depth]) -> List<Year> {
  List.filled_by(depths.size, i => year_with(2020 + i, [(depths[i] - 10, 1), (depths[i] + 10, -1)]))
}

const bones = Mark { top: 2_000, bottom: 2_500 }

fn approaching(expected: Int, earliest: Int, or_sooner: Bool = false) -> Outlook {
  :approaching(Exposure { expected, earliest, or_sooner }, none)
}

test "a warm summer brings the earliest year forward" {
  expect outlook(thawing_to([1_000, 1_100, 1_200]), :sensors, bones) == approaching(2030, 2030)
  expect outlook(thawing_to([1_000, 1_400, 1_200]), :sensors, bones) == approaching(2029, 2027)
}

test "there's no date without three exact years that deepen" {
  expect outlook([], :sensors, bones) == :unknown(none)
  expect outlook(thawing_to([1_000, 1_100]) + [year_with(2022, [(1_200, 1)])], :sensors, bones)
    == :unknown(none)
  expect outlook(thawing_to([1_000, 1_000, each(900, 1_000)]), :sensors, bones) == :not_approaching
}

test "a year that's known to have fallen short is never forecast" {
  expect outlook(thawing_to([1_000, 1_990, 1_990, 1_990]), :sensors, bones)
    == approaching(2024, 2024)
}

test "a summer that isn't over doesn't flatten the trend" {
  unfinished = year_with(2023, [(500, 1), (1_500, -1)], was_watched: false)
  expect outlook(thawing_to([1_000, 1_100, 1_200]) + [unfinished], :sensors, bones)
    == approaching(2030, 2030)
}

test "a minimum that outruns the trend is never ignored" {
  ahead = year_with(2023, [(1_800, 1), (3_000, -9_000)], was_watched: false)
  out_of_sight = year_with(2023, [(900, 1)])
  rising = thawing_to([1_000, 1_100, 1_200])
  expect outlook(rising + [ahead], :sensors, bones) == approaching(2030, 2025, or_sooner: true)
  expect outlook(rising + [out_of_sight], :sensors, bones)
    == approaching(2030, 2030, or_sooner: true)
  for latest in [ahead, out_of_sight] {
    expect outlook(thawing_to([1_000, 1_000, 1_000]) + [latest], :sensors, bones) == :unknown(none)
  }
}

test "a layer stays reached, whether by a summer's thaw, a minimum or a pocket below it" {
  expect outlook(thawing_to([1_999, 2_000, 2_100, 900]), :sensors, bones) == :reached(2021)
  expect outlook([year_with(2020, [(2_000, 1)])], :sensors, bones) == :reached(2020)
  expect outlook([year_with(2020, [(2_000, -1), (3_000, 1)])], :sensors, bones) == :reached(2020)
  expect outlook([year_with(2020, [(2_002, -1), (3_000, 1)])], :sensors, bones)
    == :unknown(Arrival.unknown)
}

// Years from 2020 on, each with a steady thaw and a pocket that's this far below the bones.
fn pocket_below(distances: [Depth]) -> List<Year> {
  List.filled_by(distances.size, i => {
    edge = bones.bottom + distances[i]
    year_with(2020 + i, [(0, 1), (1_000, -1), (edge - 1, -1), (edge + 1, 1), (9_000, -1)])
  })
}

test "a pocket is never forecast for a year in which it's known to have fallen short" {
  expect outlook(pocket_below([2_000, 10, 10, 10]), :sensors, bones)
    == :unknown(Arrival.in_year(2024))
}

test "a pocket that stays where it is isn't approaching" {
  expect outlook(pocket_below([100, each(100, 50), 100]), :sensors, bones) == :not_approaching
}
