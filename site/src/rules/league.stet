// The rules that differ from one league to the next.
import ./clock { longest_period }

pub type Length = Int where 1 <= it <= longest_period

pub const fewest_skaters = 3
pub const most_skaters = 5

pub type Skaters = Int where fewest_skaters <= it <= most_skaters

pub const highest_limit = 9

// A player is ejected on reaching this many.
pub type Limit = Int where 1 <= it <= highest_limit

// What becomes of equal penalties that both teams take at one stoppage.
pub table Matching | label: Str {
  cancel           | "They cancel, and nobody plays short"
  four_on_four     | "They cancel, but one minor each at full strength is 4 on 4"
  both_serve       | "They don't cancel, and both teams play short"
}

// Lengths are in seconds, and a limit that's none is off.
pub data League {
  period: Length = 20 * 60,
  overtime: Length = 5 * 60,
  overtime_skaters: Skaters = 3,
  minor: Length = 2 * 60,
  major: Length = 5 * 60,
  misconduct: Length = 10 * 60,
  third_waits: Bool = true,
  matching: Matching = :cancel,
  goal_ends_minor: Bool = true,
  penalty_limit: Limit? = none,
  stick_limit: Limit? = none,
  misconduct_limit: Limit? = none,
}
