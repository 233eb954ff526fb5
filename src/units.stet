// Depths, temperatures and names. Each one's range is part of its type, so it's checked once, where
// it's read from a request or from the disk.
import time

pub const max_depth = 1_000_000

// In millimeters below the ground's surface.
pub type Depth = Int where 0 <= it <= max_depth

// In thousandths of a degree Celsius. Neither the ground nor the air above it leaves this range.
pub type Temperature = Int where -80_000 <= it <= 70_000

pub type Name = Text where is_name(it)

fn is_name(text: Str) -> Bool {
  1 <= text.size <= 32 and text.bytes.all(c => c is 'a'..='z' | '0'..='9' | '-')
}

type ThreePlaces = Decimal(3)

// Reads meters as millimeters, or degrees as thousandths of a degree.
pub fn parse_thousandths(word: Str) -> Int? { (try ThreePlaces.read(word)).units }

pub fn format_thousandths(thousandths: Int) -> Text { ThreePlaces.units(thousandths).text() }

// Readings are timed in whole seconds.
pub fn format_time(at: Moment) -> Text { time.format(at).replace(".000Z", "Z") }

expect parse_thousandths("-1.5") == -1_500
expect parse_thousandths("0.0005") is none
expect format_thousandths(-20) == "-0.020"
