// The game clock, which counts a period down. It's never ticked. It remembers when it was started,
// so a slow tab, a sleeping tablet or a reload can't make it lose time.
import json { Json }

pub const longest_period = 60 * 60

// What the clock can show, in seconds.
pub type Seconds = Int where 0 <= it <= longest_period

// The time of day, in milliseconds since 1970.
pub type Instant = Size

type Milliseconds = Int where 0 <= it <= longest_period * 1000

pub type GameClock { left: Milliseconds, started: Instant? = none }
pub GameClock is Json

pub fn GameClock.new(seconds: Seconds) -> GameClock {
  claim every now: Instant { result.shows(now) == seconds and not result.is_running(now) }

  GameClock { left: seconds * 1000 }
}

fn GameClock.left_at(self, now: Instant) -> Milliseconds {
  started = @started else return @left

  // The device's time may have been set back since the start.
  max(0, @left - max(0, now - started))
}

// A part of a second counts as a whole one, so the clock shows 0:00 only when the period is over.
pub fn GameClock.shows(self, now: Instant) -> Seconds { (@left_at(now) + 999) / 1000 }

pub fn GameClock.until_next_second(self, now: Instant) -> Duration {
  Duration.from_ms((@left_at(now) + 999) % 1000 + 1)
}

// The clock stops by itself at 0:00.
pub fn GameClock.is_running(self, now: Instant) -> Bool {
  @started is not none and @left_at(now) > 0
}

pub fn GameClock.start(edit self, now: Instant) {
  claim every later: Instant {
    if not (old self).is_running(now) and later >= now {
      @left_at(later) == max(0, (old self).left_at(now) - (later - now))
    }
  }

  claim if (old self).is_running(now) { self == old self }

  if not @is_running(now) { self = GameClock { left: @left_at(now), started: now } }
}

pub fn GameClock.stop(edit self, now: Instant) {
  claim every later: Instant {
    @shows(later) == (old self).shows(now) and not @is_running(later)
  }

  self = GameClock { left: @left_at(now) }
}

// A running clock runs on from the new time, and a stopped one stays stopped.
pub fn GameClock.set(edit self, seconds: Seconds, now: Instant) {
  claim @shows(now) == seconds
  claim @is_running(now) == ((old self).is_running(now) and seconds > 0)

  if @is_running(now) and seconds > 0 {
    // It keeps its place within the second, so that a nudge moves it by a whole one.
    self = GameClock { left: @left_at(now) + (seconds - @shows(now)) * 1000, started: now }
  } else {
    self = GameClock(seconds)
  }
}

pub fn format(seconds: Int) -> Text { "{seconds / 60}:{(seconds % 60).zero_pad(2)}" }

// A scoreboard shows 0:15 as "15", so one or two digits alone could be minutes or seconds.
pub fn is_ambiguous(typed: Str) -> Bool {
  text = typed.trim()
  text.size <= 2 and digits(text) is some(number) and number > 0
}

// Reads a time on the clock.
pub fn parse(typed: Str) -> Seconds? {
  if is_ambiguous(typed) { none } else { parse_length(typed) }
}

// Reads "12:34". A phone's number pad has no colon, so "12.34" and "1234" are the same, and one or
// two digits alone are whole minutes.
pub fn parse_length(typed: Str) -> Seconds? {
  text = typed.trim().replace(".", ":")
  (before, after) = text.cut(':')
  if after is some(seconds) {
    if seconds.size != 2 { return none }
    return from_parts(if before.is_empty() { 0 } else { try digits(before) }, try digits(seconds))
  }

  number = try digits(text)
  if text.size <= 2 { from_parts(number, 0) } else { from_parts(number / 100, number % 100) }
}

fn digits(text: Str) -> u16? { u16.of(try text.parse_digits(10)) }

fn from_parts(minutes: u16, seconds: u16) -> Seconds? {
  if seconds < 60 { Seconds.of(Int(minutes) * 60 + seconds) } else { none }
}
