// The names and quantities that the other modules share. Each one's range is part of its type, so
// it's checked once, where it's read from a request or from the disk.
import time

pub type Name = Text where is_name(it)

fn is_name(text: Str) -> Bool {
  1 <= text.size <= 32 and text.bytes.all(c => c is 'a'..='z' | '0'..='9' | '-')
}

// A height is counted in millimetres, and written in metres. It may be from sea level.
pub const min_height = -100_000
pub const max_height = 3_000_000
pub type Height = Int where min_height <= it <= max_height

// How far a riverbed has risen since its curve was drawn, and a height with that taken off. A curve
// can move from one end of the heights to the other, and its extended line as far again.
const max_shift = 2 * (max_height - min_height)
pub type Shift = Int where -max_shift <= it <= max_shift
pub type Level = Int where min_height - max_shift <= it <= max_height + max_shift

// A flow is counted in kilolitres a day, and written in megalitres a day. Australia's greatest
// floods have been about half of the maximum.
pub const max_flow = 10_000_000_000
pub type Flow = Int where 0 <= it <= max_flow

// Water that enters a reach in one hour begins to leave it `delay` hours later, and leaves evenly
// over `spread` hours.
pub data Travel { delay: Delay, spread: Spread }
pub type Delay = Int where 0 <= it <= 30 * 24
pub type Spread = Int where 1 <= it <= 10 * 24

// Returns how many hours the slowest of the water takes.
pub fn Travel.longest(self) -> Size { @delay + @spread - 1 }

// Quantities are written with three decimal places, and counted in thousandths.
type Thousandths = Decimal(3)

pub fn parse_thousandths(word: Str) -> Int? { Thousandths.read(word)?.units }

pub fn format_thousandths(count: Int) -> Text { Thousandths.units(count).text() }

// Times are kept to the second, and written in UTC.
pub fn parse_time(word: Str) -> Moment? {
  at = try time.parse(word)
  if at == at.round_down(1s) { at } else { none }
}

pub fn format_time(at: Moment) -> Text { "{time.Timestamp.of(at)}" }
