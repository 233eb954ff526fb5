// A least-squares line through yearly thaw depths, or distances to a pocket. It's kept as an exact
// fraction, so that rounding can't give a flat trend a slope, or move a forecast by a year.
import time
import ./units { Depth }

pub const min_years = 3  // Any two years lie on a line, so they show no trend.

pub data Sample { year: time.Year, depth: Depth }

// The depth in a year is (intercept + slope * year) / scale.
pub data Line { intercept: i128, slope: i128, scale: i128 } where scale > 0

// Only the least-squares line adds up to the samples' depths, both as they are and weighted by
// year.
pub spec fn Line.fits_best(self, samples: [Sample]) -> Bool {
  years = samples.sum(it => it.year)
  @intercept * samples.size + @slope * years == @scale * samples.sum(it => it.depth)
    and @intercept * years + @slope * samples.sum(it => it.year * it.year)
      == @scale * samples.sum(it => it.year * it.depth)
}

pub spec fn Line.is_as_deep(self, year: Int, depth: Int) -> Bool {
  @intercept + @slope * year >= @scale * depth
}

// Each sample has to be from a different year. Returns none if there are too few.
pub fn fit(samples: [Sample]) -> Line? {
  claim (result is none) == (samples.size < 3)
  claim if result is some(line) { line.fits_best(samples) }

  if samples.size < min_years { return none }
  count = i128(samples.size)
  years = samples.sum(it => i128(it.year))
  depths = samples.sum(it => i128(it.depth))
  squares = samples.sum(it => i128(it.year) * it.year)
  products = samples.sum(it => i128(it.year) * it.depth)
  Line {
    intercept: depths * squares - years * products,
    slope: count * products - years * depths,
    scale: count * squares - years * years,
  }
}

pub fn Line.is_deepening(self) -> Bool { @slope > 0 }

pub fn Line.is_shrinking(self) -> Bool { @slope < 0 }

pub fn Line.millimeters_per_year(self) -> F64 { F64(@slope) / F64(@scale) }

pub fn Line.is_shallower_than(self, sample: Sample) -> Bool {
  @intercept + @slope * sample.year < @scale * sample.depth
}

// Returns the line with the same slope that goes through a sample.
pub fn Line.through(self, sample: Sample) -> Line {
  Line { ..self, intercept: @scale * sample.depth - @slope * sample.year }
}

pub fn Line.year_reaching(self, depth: Depth) -> i128 {
  require @is_deepening()

  // It's the first year in which the line is at least that deep.
  claim @intercept + @slope * result >= @scale * depth
  claim @intercept + @slope * (result - 1) < @scale * depth

  (@scale * depth - @intercept + @slope - 1).floor_div(@slope)
}

pub fn Line.year_reaching_zero(self) -> i128 {
  require @is_shrinking()

  // It's the first year in which the line is at or below zero.
  claim @intercept + @slope * result <= 0 < @intercept + @slope * (result - 1)

  Line { ..self, intercept: -@intercept, slope: -@slope }.year_reaching(0)
}
