// Compares the replay with a timekeeper who counts every penalty down one second at a time.
import ./box { Goal }
import ./league { League }
import ./penalty { Call, Sanction, Side }
import ./replay { Replay, Stoppage }

// Short penalties and few players make ties, stacks and repeat offenders common.
const minor_length = 4
const major_length = 9
const misconduct_length = 12

type Player = Int where 1 <= it <= 4
type Shift = Int where 1 <= it <= 5
type Foul = minor | double_minor | major | misconduct
type Step = play(Shift) | whistle | goal(Side) | foul(Side, Player, Foul) | scuffle(Player, Player)

data Timer {
  side: Side,
  player: Int,
  is_minor: Bool,
  is_on_board: Bool,
  left: Int,
  start: Int? = none,
  end: Int? = none,
}

data Model { third_waits: Bool, now: Int = 0, timers: List<Timer> = [] }

fn Timer.is_ticking(self) -> Bool { @start is not none and @end is none }

fn Model.on_board(self, side: Side) -> Int {
  @timers.count(it => it.side == side and it.is_on_board and it.is_ticking())
}

fn Model.skaters(self, side: Side) -> Int { 5 - min(2, @on_board(side)) }

fn Model.add(edit self, side: Side, player: Int, left: Int, is_on_board: Bool) {
  @timers.push(Timer { side, player, left, is_on_board, is_minor: left == minor_length })
}

fn Model.start_timers(edit self) {
  for index in 0..@timers.size {
    timer = @timers[index]
    if timer.start is not none { continue }
    earlier = @timers[..index].filter(it => it.side == timer.side and it.player == timer.player)
    own = @timers.filter(it => it.side == timer.side and it.player == timer.player)
    must_wait = if timer.is_on_board {
      earlier.any(it => it.is_on_board and it.end is none)
        or (@third_waits and @on_board(timer.side) == 2)
    } else {
      earlier.any(it => it.end is none) or own.any(it => it.is_on_board and it.end is none)
    }

    if not must_wait { @timers[index].start = @now }
  }
}

fn Model.tick(edit self) {
  @now += 1
  for edit timer in @timers {
    if not timer.is_ticking() { continue }
    timer.left -= 1
    if timer.left == 0 { timer.end = @now }
  }

  @start_timers()
}

fn Model.concede(edit self, side: Side) {
  if @skaters(side) >= @skaters(side.other()) { return }
  for left in 1..=minor_length {
    for edit timer in @timers {
      if timer.side != side or not timer.is_minor or not timer.is_on_board { continue }
      if timer.is_ticking() and timer.left == left {
        timer.end = @now
        return
      }
    }
  }
}

fn Model.follow(edit self, step: Step) {
  match step {
    :play(seconds) => for _ in 0..seconds { @tick() }
    :whistle => {}
    :goal(side) => @concede(side.other())
    :foul(side, player, :minor) => @add(side, player, minor_length, true)
    :foul(side, player, :double_minor) => for _ in 0..2 { @add(side, player, minor_length, true) }
    :foul(side, player, :major) => @add(side, player, major_length, true)
    :foul(side, player, :misconduct) => @add(side, player, misconduct_length, false)
    :scuffle(home, visitor) => {
      @add(:home, home, minor_length, false)
      @add(:visitor, visitor, minor_length, false)
    }
  }

  @start_timers()
}

fn follow(edit replay: Replay, step: Step, id: Int) {
  var stoppage = Stoppage { at: replay.box.now }
  match step {
    :play(seconds) => return replay.play_until(stoppage.at + seconds)
    :whistle => {}
    :goal(side) => stoppage.goals.push((id, Goal { side }))
    :foul(side, player, foul) => {
      sanction = Sanction.from_name(foul.name) else panic("each foul is named for a sanction")
      stoppage.calls.push((id, Call { side, player, sanction }))
    }
    :scuffle(home, visitor) => {
      stoppage.calls.push((id, Call { side: :home, player: home, sanction: :minor }))
      stoppage.calls.push((id + 1, Call { side: :visitor, player: visitor, sanction: :minor }))
    }
  }

  replay.stop_at(stoppage)
}

test "the replay agrees with a countdown of each second" (steps: List<Step>, third_waits: Bool) {
  league = League {
    minor: minor_length,
    major: major_length,
    misconduct: misconduct_length,
    third_waits,
  }

  var replay = Replay(league), model = Model { third_waits }
  for index, step in steps {
    follow(edit replay, step, index * 2)
    model.follow(step)
    expect replay.box.terms.map(it => (it.start(), it.end()))
      == model.timers.map(it => (it.start, it.end))
    for side in Side.all {
      expect replay.strength().skaters(side) == model.skaters(side)

      // Each missing skater has someone in the box who can come back on.
      sitting = replay.door.seats.count(seat => seat.side == side and seat.costs_a_skater)
      expect sitting >= 5 - model.skaters(side)
    }
  }

  // Nobody left with time still to serve.
  for exit in replay.door.exits {
    expect exit.seat.terms.all(index => model.timers[index].end is some(end) and end <= exit.at)
  }

  // The forecast is what happens when play goes on.
  while model.timers.any(it => it.end is none) { model.tick() }
  expect replay.forecast().box.terms.map(it => it.end()) == model.timers.map(it => it.end)
}
