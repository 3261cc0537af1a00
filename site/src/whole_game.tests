// Plays random games under random settings, and checks all that the page would show at each step.
import json
import ./chart { Chart }
import ./rules/board { Board }
import ./rules/box { Goal }
import ./rules/clock { Instant }
import ./rules/game { Entry, Game }
import ./rules/league { League, Limit, Matching, Skaters }
import ./rules/penalty { Call, Sanction, Side }
import ./rules/periods { Reading }
import ./rules/replay { Replay }
import ./sheet

const period_length = 20

type Player = Int where 1 <= it <= 4
type Left = Int where 0 <= it <= period_length
type Pick = Int where 0 <= it <= 5
type Shift = Int where 1 <= it <= 7000

type Step =
  | play(Shift)
  | whistle
  | goal(Goal)
  | call(Side, Player, Sanction, Player?, is_delayed: Bool)
  | correct(Left, Bool)
  | next_period
  | move_back(Pick, Left)
  | remove(Pick)

// One of the latest goals and penalties. A whistle has no pencil, so it can't be changed.
fn pencil(game: Game, pick: Pick) -> Entry? {
  game.entries.filter(entry => entry.event != :whistle).reversed().get(pick)
}

fn take_step(edit game: Game, edit now: Instant, step: Step) {
  if step is :whistle | :goal(_) | :call(_, _, _, _, _) { game.whistle(now) }
  match step {
    :play(milliseconds) => {
      game.start_clock(now)
      now += milliseconds
    }
    :whistle => now += 60_000
    :goal(goal) => game.record(game.reading(now), :goal(goal))
    :call(side, player, sanction, served_by, is_delayed) => {
      game.record(
        game.reading(now),
        :penalty(Call { side, player, sanction, served_by, is_delayed }),
      )
    }
    :correct(left, moves_stoppage) => game.correct_clock(left, moves_stoppage, now)
    :next_period => {
      game.correct_clock(0, false, now)
      game.begin_next_period(now)
    }
    :move_back(pick, left) => {
      entry = pencil(game, pick) else return
      game.revise(entry.id, Reading { ..entry.time, left: max(left, entry.time.left) }, entry.event)
    }
    :remove(pick) => game.remove(pencil(game, pick)?.id else return)
  }
}

// The board and the sheet look a term up in both, so the forecast has to go on from the present.
fn check_forecast(present: Replay, future: Replay) {
  expect future.box.terms == present.forecast().box.terms
  expect future.door.exits.filter(exit => exit.at <= present.box.now) == present.door.exits
  expect future.strengths.filter(it => it.from <= present.box.now) == present.strengths
  expect future.conduct == present.conduct
}

// With no whistle to come, a player goes on for each skater that a team gets back.
fn check_returns(present: Replay) {
  future = present.forecast()
  for index in present.strengths.size..future.strengths.size {
    (before, after) = (future.strengths[index - 1], future.strengths[index])
    for side in Side.all {
      expect after.skaters(side) - before.skaters(side)
        == future.door.exits.count(exit => exit.at == after.from and exit.seat.side == side)
    }
  }
}

// Every goal is judged, and is credited with just the minor that it ended or washed out.
fn check_goals(game: Game, present: Replay) {
  var credited = List<Size>()
  for entry in game.entries {
    :goal(goal) = entry.event else continue
    expect present.reliefs.has(entry.id)
    index = match present.reliefs[entry.id] {
      :ended(ended) => ended
      :washed_out(id) =>
        present.box.terms.find_where(it => it.call_id == id) else panic("it's listed")
      else => continue
    }

    term = present.box.terms[index]
    expect term.side != goal.side and term.end() == game.schedule().elapsed(entry.time)
    credited.push(index)
  }

  for index, term in present.box.terms {
    expect credited.count(it => it == index) == Int(term.stage is :ended_by_goal(_, _))
  }
}

// Nobody is let out of a misconduct or a cancelled penalty while the team still pays for another.
fn check_exits(future: Replay) {
  for exit in future.door.exits.filter(it => not it.seat.costs_a_skater) {
    players = exit.seat.terms.map(index => future.box.terms[index].player)
    for term in future.box.terms {
      is_own = term.side == exit.seat.side and players.has(term.player)
      if is_own and term.costs_a_skater() and term.called_at < exit.at {
        expect term.end() is some(end) and end <= exit.at
      }
    }
  }
}

fn check_promises(game: Game, now: Instant) {
  (present, future) = (game.replay(game.reading(now)), game.forecast())
  board = Board(present, future, game.is_running(now))
  check_forecast(present, future)
  check_returns(present)
  check_goals(game, present)
  check_exits(future)
  expect game.conduct() == present.conduct
  _ = Chart(game, future, game.period())
  expect sheet.penalty_rows(game, present, future).all(row => row.start != "" and row.end != "")
  for occupant in board.occupants {
    // Nobody is kept past a whistle, or promised a release with time still to serve.
    expect occupant.left > 0 or game.is_running(now)
    goes_on = occupant.goes_on else continue
    expect goes_on >= board.now + occupant.left
  }

  // If play goes on to the next release, that many more skaters are allowed.
  release = board.next_during_play() else return
  left = game.reading(now).left - (release.at - board.now)
  if left <= 0 { return }
  before = game.replay(Reading { period: game.period(), left: left + 1 }).strength()
  after = game.replay(Reading { period: game.period(), left }).strength()
  for side in Side.all {
    expect after.skaters(side) - before.skaters(side)
      == release.seats.count(seat => seat.side == side)
  }
}

test "the board keeps its promises through any game" (
  steps: List<Step>,
  third_waits: Bool,
  matching: Matching,
  overtime_skaters: Skaters,
  penalty_limit: Limit?,
  misconduct_limit: Limit?,
) {
  set_time_limit(5m)  // A long search tries games of hundreds of penalties.
  var now: Instant = 0
  var game = Game(league: League {
    period: period_length,
    overtime: period_length,
    overtime_skaters,
    minor: 4,
    major: 9,
    misconduct: 12,
    third_waits,
    matching,
    penalty_limit,
    misconduct_limit,
  })

  for step in steps {
    take_step(edit game, edit now, step)
    check_promises(game, now)
  }

  expect json.decode<Game>(json.encode(game)) == game
}
