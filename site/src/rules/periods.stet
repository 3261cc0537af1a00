// Converts between what the scoreboard shows and seconds of play since the opening faceoff.
import ./clock { Seconds }
import ./league { League, Length }

pub const regulation_periods = 3

pub type Period = Int where it >= 1

// A time as it's written on a game sheet, such as 12:34 left in the second period.
pub data Reading { period: Period, left: Seconds }

pub fn Reading.is_after(self, other: Reading) -> Bool {
  @period > other.period or (@period == other.period and @left < other.left)
}

pub fn Reading.text(self) -> Text { "{period_name(@period)} {clock.format(@left)}" }

// Where a stoppage falls in the game. `at` is in seconds of play, and `rank` orders the stoppages
// that a correction has brought to one time.
pub data Place { at: Int, rank: Int = 0 }
pub Place is Ordered

pub table period_name(period: Int) -> Text {
  1    => "1st"
  2    => "2nd"
  3    => "3rd"
  4    => "OT"
  else => "OT{period - regulation_periods}"
}

pub fn usual_length(period: Period, league: League) -> Length {
  if period <= regulation_periods { league.period } else { league.overtime }
}

// A period keeps the length that it began with. Those to come have the league's.
pub data Schedule { begun: List<Length>, league: League }

spec fn Schedule.seconds_in(self, period: Int) -> Int {
  if 1 <= period <= @begun.size { return @begun[period - 1] }
  if period <= 3 { @league.period } else { @league.overtime }
}

// The playing time from the opening faceoff to the end of a period.
pub spec fn Schedule.seconds_through(self, period: Int) -> Int {
  claim result >= 0

  if period <= 0 { 0 } else { @seconds_through(period - 1) + @seconds_in(period) }
}

pub spec fn Schedule.played(self, reading: Reading) -> Int {
  @seconds_through(reading.period) - reading.left
}

pub fn Schedule.length(self, period: Period) -> Length {
  claim result == @seconds_in(period)

  @begun.get(period - 1) else usual_length(period, @league)
}

pub fn Schedule.elapsed(self, reading: Reading) -> Int {
  claim result == @played(reading)

  var total = 0
  for period in 1..=reading.period { total += @length(period) }
  total - reading.left
}

pub fn Schedule.end(self, period: Period) -> Int { @elapsed(Reading { period, left: 0 }) }

pub fn Schedule.start(self, period: Period) -> Int { @end(period) - @length(period) }

// Something that ends between two periods ends at 0:00 of the earlier one.
pub fn Schedule.ending_at(self, elapsed: Int) -> Reading {
  claim @played(result) == elapsed
  claim if elapsed > 0 { result.left < @seconds_in(result.period) }

  var period: Period = 1
  while @end(period) < elapsed { period += 1 }
  Reading { period, left: @end(period) - elapsed }
}

// Something that starts between two periods starts at the top of the later one.
pub fn Schedule.starting_at(self, elapsed: Int) -> Reading {
  claim @played(result) == elapsed
  claim if elapsed >= 0 { 0 < result.left <= @seconds_in(result.period) }

  reading = @ending_at(elapsed)
  if reading.left > 0 { return reading }
  Reading { period: reading.period + 1, left: @length(reading.period + 1) }
}
