// Converts between what the scoreboard shows and seconds of play since the opening faceoff.
import ./clock { Seconds }
import ./league { League, Length }

pub const regulation_periods = 3

pub type Period = Int where it >= 1

// A time as it's written on a game sheet, such as 12:34 left in the second period.
pub data Reading { period: Period, left: Seconds }

pub fn Reading.is_after(self, other: Reading) -> Bool {
  @period > other.period or (@period == other.period and @left < other.left)
}

pub fn Reading.text(self) -> Text { "{period_name(@period)} {clock.format(@left)}" }

pub table period_name(period: Int) -> Text {
  1    => "1st"
  2    => "2nd"
  3    => "3rd"
  4    => "OT"
  else => "OT{period - regulation_periods}"
}

pub fn usual_length(period: Period, league: League) -> Length {
  if period <= regulation_periods { league.period } else { league.overtime }
}

// A period keeps the length that it began with. Those to come have the league's.
pub data Schedule { begun: List<Length>, league: League }

pub fn Schedule.length(self, period: Period) -> Length {
  @begun.get(period - 1) else usual_length(period, @league)
}

pub fn Schedule.elapsed(self, reading: Reading) -> Int {
  var total = 0
  for period in 1..=reading.period { total += @length(period) }
  total - reading.left
}

pub fn Schedule.end(self, period: Period) -> Int { @elapsed(Reading { period, left: 0 }) }

pub fn Schedule.start(self, period: Period) -> Int { @end(period) - @length(period) }

// Something that ends between two periods ends at 0:00 of the earlier one.
pub fn Schedule.ending_at(self, elapsed: Int) -> Reading {
  var period: Period = 1
  while @end(period) < elapsed { period += 1 }
  Reading { period, left: @end(period) - elapsed }
}

// Something that starts between two periods starts at the top of the later one.
pub fn Schedule.starting_at(self, elapsed: Int) -> Reading {
  reading = @ending_at(elapsed)
  if reading.left > 0 { return reading }
  Reading { period: reading.period + 1, left: @length(reading.period + 1) }
}
