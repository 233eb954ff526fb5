// What a string saw in one year. Every report on years starts from a list of these.
import time
import ./days { Day }
import ./seasons { Season }
import ./strings { SensorString }

pub data Year { number: time.Year, depths: List<Int>, winter: Season?, summer: Season? }

pub fn Year.new(string: SensorString, number: time.Year, days: [Day]) -> Year {
  depths = string.depths_in(number)
  Year {
    number,
    depths,
    winter: seasons.summarize(number, :winter, depths, days),
    summer: seasons.summarize(number, :summer, depths, days),
  }
}
