// Compares wash-outs with a timekeeper who has no switch, and leaves those minors out of the log.
// For a double minor, that leaves a minor.
import ./box { Goal }
import ./game { Game }
import ./league { League, Matching }
import ./penalty { Call, Sanction, Side }
import ./periods { Reading }
import ./replay { Replay }

// Few players and few stoppages make it common for a goal to meet several calls.
type Sweater = Int where 1 <= it <= 3
type Whistle = Int where 0 <= it <= 3

data Foul {
  at: Whistle,
  side: Side,
  player: Sweater,
  sanction: Sanction?,
  served_by: Sweater?,
  is_delayed: Bool,
}

type Fouls = List<Foul> where it.size <= 12
data Stop { goal: Goal?, is_goal_first: Bool }

fn reading(at: Whistle) -> Reading { Reading { period: 1, left: 20 - at * 3 } }

// A foul with no sanction is a minor, so that those are common.
fn Foul.call(self) -> Call {
  Call {
    side: @side,
    player: @player,
    sanction: @sanction else :minor,
    served_by: @served_by,
    is_delayed: @is_delayed,
  }
}

fn undelayed(fouls: [Foul]) -> List<Foul> { fouls.map(it => Foul { ..it, is_delayed: false }) }

fn game_of(fouls: [Foul], stops: [Stop], league: League) -> Game {
  var game = Game(league: league)
  for is_first in [true, false] {
    for at in 0..=3 {
      if stops[at].goal is some(goal) and stops[at].is_goal_first == is_first {
        game.record(reading(at), :goal(goal))
      }
    }

    if is_first {
      for foul in fouls { game.record(reading(foul.at), :penalty(foul.call())) }
    }
  }

  game
}

// What's served and who comes out, apart from the ids and positions that a missing entry shifts.
fn served(replay: Replay) -> List<Text> {
  terms = replay.box.terms
    .filter(it => it.effect != :washed_out)
    .map(
      it => "{it.side.name} {it.player} {it.first_sitter() else -1} {it.effect.name} "
        + "{it.start() else -1} to {it.end() else -1}"
    )
  terms + replay.door.exits.map(exit => match exit.seat.sitter {
    :sweater(number) => "{exit.seat.side.name} {number} at {exit.at}"
    :sub(sub) => "{exit.seat.side.name} for {sub.replaces} at {exit.at}"
  })
}

test "the box is as if washed-out minors were left out, and the counts as if they weren't" (
  fouls: Fouls,
  stops: [Stop; 4],
  matching: Matching,
  goal_ends_minor: Bool,
) {
  league = League { period: 20, minor: 4, major: 9, misconduct: 12, matching, goal_ends_minor }
  var kept = copy fouls, washed_out = 0
  for at in 0..=3 {
    goal = stops[at].goal else continue
    if goal.is_penalty_shot or not goal_ends_minor { continue }
    so_far = game_of(undelayed(kept), stops, league)
    id = so_far.goals_at(reading(at))[0].id
    if so_far.forecast().reliefs[id] is :ended(_) { continue }
    first = kept.find_where(
      it => it.at == at
        and it.is_delayed
        and it.side != goal.side
        and it.call().sanction is :minor | :bench_minor | :double_minor
    )
    index = first else continue
    washed_out += 1
    if kept[index].sanction == :double_minor {
      kept[index].sanction = :minor
    } else {
      kept.remove(index)
    }
  }

  game = game_of(fouls, stops, league)
  (found, expected) = (game.forecast(), game_of(undelayed(kept), stops, league).forecast())
  expect served(found) == served(expected) and found.strengths == expected.strengths
  expect found.box.terms.count(it => it.effect == :washed_out) == washed_out
  expect found.conduct == game_of(undelayed(fouls), stops, league).conduct()
}
