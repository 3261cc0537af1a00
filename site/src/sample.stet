// A game to try the page on. It's stopped in the second period, with three stacked in one box.
import ./rules/box { Goal }
import ./rules/clock { Instant }
import ./rules/game { Event, Game, Teams }
import ./rules/league { League }
import ./rules/penalty { Call, Number, Sanction, Side }
import ./rules/periods { Period, Reading }

pub fn sample_game(league: League, now: Instant) -> Game {
  var game = Game()
  game.teams = Teams { home: "Wadena", visitor: "Foam Lake" }
  game.record(at(1, 15, 42), penalty(:visitor, 18, :minor, "Hooking"))
  game.record(at(1, 14, 31), :goal(Goal { side: :home }))
  game.record(at(1, 3, 5), penalty(:home, 22, :major, "Boarding"))
  game.record(at(1, 1, 12), :goal(Goal { side: :visitor }))
  game.correct_clock(0, false, now)
  game.begin_next_period(now)

  game.record(at(2, 12, 50), penalty(:home, 11, :minor, "Roughing"))
  game.record(at(2, 12, 50), penalty(:visitor, 27, :minor, "Roughing"))
  game.record(at(2, 12, 35), penalty(:visitor, 4, :minor, "Tripping"))
  game.record(at(2, 12, 10), penalty(:visitor, 7, :minor, "Slashing"))
  game.record(at(2, 11, 0), penalty(:visitor, 9, :minor, "Cross-checking"))
  game.record(at(2, 11, 0), penalty(:home, 5, :misconduct, "Abuse of officials"))
  game.correct_clock(11 * 60, false, now)

  // The next game inherits this one's settings, so they have to be the timekeeper's own.
  game.adopt(league, now)
  game
}

fn at(period: Period, minutes: Int, seconds: Int) -> Reading {
  Reading { period, left: minutes * 60 + seconds }
}

fn penalty(side: Side, player: Number, sanction: Sanction, infraction: Str) -> Event {
  :penalty(Call { side, player, sanction, infraction })
}
