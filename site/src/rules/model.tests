// Compares the replay with a timekeeper who counts every penalty down one second at a time.
import ./box { Goal }
import ./game { Event, Game }
import ./league { League, Skaters }
import ./penalty { Call, Sanction, Side }
import ./periods { Place, Reading }
import ./replay { Replay, Stoppage }
import ./samples

// Short penalties and few players make ties, stacks and repeat offenders common.
const minor_length = 4
const major_length = 9
const misconduct_length = 12

type Player = Int where 1 <= it <= 4
type Shift = Int where 1 <= it <= 5
type Foul = minor | double_minor | major | misconduct | match_penalty

type Step =
  | play(Shift)
  | whistle
  | goal(Side)
  | foul(Side, Player, Foul)
  | scuffle(Player, Player)
  | delayed(Side, Player, Foul, scorer: Side?)

data Timer {
  side: Side,
  player: Int,
  is_minor: Bool,
  is_on_board: Bool,
  left: Int,
  start: Int? = none,
  end: Int? = none,
}

data Model { third_waits: Bool, full_strength: Int = 5, now: Int = 0, timers: List<Timer> = [] }

fn Timer.is_ticking(self) -> Bool { @start is not none and @end is none }

fn Model.on_board(self, side: Side) -> Int {
  @timers.count(it => it.side == side and it.is_on_board and it.is_ticking())
}

fn Model.skaters(self, side: Side) -> Int { @full_strength - min(2, @on_board(side)) }

fn Model.add(edit self, side: Side, player: Int, left: Int, is_on_board: Bool) {
  @timers.push(Timer { side, player, left, is_on_board, is_minor: left == minor_length })
}

fn Model.start_timers(edit self) {
  for index in 0..@timers.size {
    timer = @timers[index]
    if timer.start is not none { continue }
    earlier = @timers[..index].filter(it => it.side == timer.side and it.player == timer.player)
    own = @timers.filter(it => it.side == timer.side and it.player == timer.player)
    must_wait = if timer.is_on_board {
      earlier.any(it => it.is_on_board and it.end is none)
        or (@third_waits and @on_board(timer.side) == 2)
    } else {
      earlier.any(it => it.end is none) or own.any(it => it.is_on_board and it.end is none)
    }

    if not must_wait { @timers[index].start = @now }
  }
}

fn Model.tick(edit self) {
  @now += 1
  penalized =
    @timers.filter(it => it.is_on_board and it.end is none).map(it => (it.side, it.player))
  for edit timer in @timers {
    is_paused = not timer.is_on_board and penalized.has((timer.side, timer.player))
    if is_paused or not timer.is_ticking() { continue }
    timer.left -= 1
    if timer.left == 0 { timer.end = @now }
  }

  @start_timers()
}

// Returns whether the goal ended a minor.
fn Model.concede(edit self, side: Side) -> Bool {
  if @skaters(side) >= @skaters(side.other()) { return false }
  for left in 1..=minor_length {
    for edit timer in @timers {
      if timer.side != side or not timer.is_minor or not timer.is_on_board { continue }
      if timer.is_ticking() and timer.left == left {
        timer.end = @now
        return true
      }
    }
  }

  false
}

fn Model.charge(edit self, side: Side, player: Int, foul: Foul) {
  match foul {
    :minor => @add(side, player, minor_length, true)
    :double_minor => for _ in 0..2 { @add(side, player, minor_length, true) }
    :major | :match_penalty => @add(side, player, major_length, true)
    :misconduct => @add(side, player, misconduct_length, false)
  }
}

fn Model.follow(edit self, step: Step) {
  match step {
    :play(seconds) => for _ in 0..seconds { @tick() }
    :whistle => {}
    :goal(side) => _ = @concede(side.other())
    :foul(side, player, foul) => @charge(side, player, foul)
    :delayed(side, player, foul, scorer) => {
      has_ended_one = scorer is some(team) and @concede(team.other())
      if foul is :minor | :double_minor and scorer == side.other() and not has_ended_one {
        @timers.push(Timer {
          side,
          player,
          is_minor: true,
          is_on_board: false,
          left: 0,
          start: @now,
          end: @now,
        })

        if foul == :double_minor { @charge(side, player, :minor) }
      } else {
        @charge(side, player, foul)
      }
    }
    :scuffle(home, visitor) => {
      @add(:home, home, minor_length, false)
      @add(:visitor, visitor, minor_length, false)
    }
  }

  @start_timers()
}

fn call_for(side: Side, player: Player, foul: Foul) -> Call {
  sanction = Sanction.from_name(foul.name) else panic("each foul is named for a sanction")
  Call { side, player, sanction }
}

fn follow(edit replay: Replay, step: Step, id: Int) {
  var stoppage = Stoppage { place: Place { at: replay.box.now } }
  match step {
    :play(seconds) => return replay.play_until(stoppage.place.at + seconds)
    :whistle => {}
    :goal(side) => stoppage.goals.push((id, Goal { side }))
    :foul(side, player, foul) => stoppage.calls.push((id, call_for(side, player, foul)))
    :delayed(side, player, foul, scorer) => {
      stoppage.calls.push((id, samples.delayed(call_for(side, player, foul))))
      if scorer is some(team) { stoppage.goals.push((id + 1, Goal { side: team })) }
    }
    :scuffle(home, visitor) => {
      stoppage.calls.push((id, Call { side: :home, player: home, sanction: :minor }))
      stoppage.calls.push((id + 1, Call { side: :visitor, player: visitor, sanction: :minor }))
    }
  }

  replay.stop_at(stoppage)
}

test "the replay agrees with a countdown of each second" (steps: List<Step>, third_waits: Bool) {
  league = League {
    minor: minor_length,
    major: major_length,
    misconduct: misconduct_length,
    third_waits,
  }

  var replay = Replay(league), model = Model { third_waits }
  for index, step in steps {
    follow(edit replay, step, index * 2)
    model.follow(step)
    expect replay.box.terms.map(it => (it.start(), it.end()))
      == model.timers.map(it => (it.start, it.end))
    for side in Side.all {
      expect replay.strength().skaters(side) == model.skaters(side)

      // Each missing skater has someone in the box who can come back on.
      sitting = replay.door.seats.count(seat => seat.side == side and seat.costs_a_skater)
      expect sitting >= 5 - model.skaters(side)
    }
  }

  // Nobody left with time still to serve.
  for exit in replay.door.exits {
    expect exit.seat.terms.all(index => model.timers[index].end is some(end) and end <= exit.at)
  }

  // The forecast is what happens when play goes on.
  while model.timers.any(it => it.end is none) { model.tick() }
  expect replay.forecast().box.terms.map(it => it.end()) == model.timers.map(it => it.end)
}

const period_length = 7
const overtime_length = 5

// That's enough for several overtimes.
type Steps = List<Step> where it.size <= 50

// The model with a scoreboard clock beside it, and a note of what to tap on the page.
data Rink {
  model: Model,
  overtime_skaters: Int,
  period: Int = 1,
  left: Int = period_length,
  taps: List<(Reading, Event)> = [],
}

fn Rink.reading(self) -> Reading { Reading { period: @period, left: @left } }

// Both teams add skaters until each has three.
fn Rink.face_off(edit self) {
  @model.full_strength = if @period > 3 { @overtime_skaters } else { 5 }
  while @model.skaters(:home) < 3 or @model.skaters(:visitor) < 3 { @model.full_strength += 1 }
}

// Plays one second, at the end of which there's a stoppage unless the step is more play.
fn Rink.tick(edit self, step: Step) {
  @model.tick()
  @left -= 1
  for event in events_of(step) { @taps.push((@reading(), event)) }
  if step is not :play(_) { @model.follow(step) }
  is_buzzer = @left == 0
  if is_buzzer {
    @period += 1
    @left = if @period > 3 { overtime_length } else { period_length }
  }

  if is_buzzer or step is not :play(_) { @face_off() }
}

fn events_of(step: Step) -> List<Event> {
  match step {
    :play(_) => []
    :whistle => [:whistle]
    :goal(side) => [:goal(Goal { side })]
    :foul(side, player, foul) => [:penalty(call_for(side, player, foul))]
    :delayed(side, player, foul, scorer) => {
      var events: List<Event> = [:penalty(samples.delayed(call_for(side, player, foul)))]
      if scorer is some(team) { events.push(:goal(Goal { side: team })) }
      events
    }
    :scuffle(home, visitor) => [:penalty(samples.home(home)), :penalty(samples.visitor(visitor))]
  }
}

test "a game agrees with the countdown at each second, through overtime" (
  steps: Steps,
  third_waits: Bool,
  overtime_skaters: Skaters,
  is_entered_backward: Bool,
) {
  set_time_limit(120s)
  var rink = Rink { model: Model { third_waits }, overtime_skaters }
  var seen = List<(Reading, Model)>()
  for step in steps {
    seconds = if step is :play(shift) { Int(shift) } else { 1 }
    for _ in 0..seconds {
      rink.tick(step)
      seen.push((rink.reading(), rink.model))
    }
  }

  var game = Game(league: League {
    period: period_length,
    overtime: overtime_length,
    overtime_skaters,
    minor: minor_length,
    major: major_length,
    misconduct: misconduct_length,
    third_waits,
  })

  for _ in 1..rink.period {
    game.start_clock(0)
    game.begin_next_period(period_length * 1000)
  }

  if is_entered_backward { rink.taps.reverse() }
  for (time, event) in rink.taps { game.record(time, event) }
  for (reading, model) in seen {
    replay = game.replay(reading)
    for side in Side.all {
      expect replay.strength().skaters(side) == model.skaters(side)
      expect replay.box.terms.filter(it => it.side == side).map(it => (it.start(), it.end()))
        == model.timers.filter(it => it.side == side).map(it => (it.start, it.end))
    }
  }
}

type Nudge = Int where -12 <= it <= 3
type Tap = step(Step) | correct(Nudge)
type Taps = List<Tap> where it.size <= 30

// The model takes one stoppage after another, even with no play between them.
fn counted_down(stoppages: [(Int, Step)], until: Int) -> Model {
  var model = Model { third_waits: true }
  for (at, step) in stoppages {
    while model.now < at { model.tick() }
    model.follow(step)
  }

  while model.now < until { model.tick() }
  model
}

test "corrections change only the playing time between stoppages" (taps: Taps) {
  var game =
    Game(league: League { minor: minor_length, major: major_length, misconduct: misconduct_length })

  var stoppages = List<(Int, Step)>(), played = 0
  for tap in taps {
    match tap {
      :step(step) => {
        played += if step is :play(shift) { Int(shift) } else { 1 }
        game.correct_clock(game.period_length() - played, false, 0)
        for event in events_of(step) { game.record(game.reading(0), event) }
        if step is not :play(_) { stoppages.push((played, step)) }
      }
      :correct(seconds) => {
        corrected = max(0, played + seconds)
        game.correct_clock(game.period_length() - corrected, true, 0)
        last =
          stoppages.find_last_where(((_, step)) => not events_of(step).all(it => it == :whistle))
        for index in 0..stoppages.size {
          at = stoppages[index].0
          if at > corrected or (at == played and index >= (last else 0)) {
            stoppages[index].0 = corrected
          }
        }

        played = corrected
      }
    }

    (replay, model) = (game.replay(game.reading(0)), counted_down(stoppages, played))
    expect replay.box.terms.map(it => (it.side, it.costs_a_skater(), it.start(), it.end()))
      == model.timers.map(it => (it.side, it.is_on_board, it.start, it.end))
  }
}
