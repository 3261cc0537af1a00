// Plays a game's stoppages through the box and its door. Nothing that's worked out here is saved,
// so no release can be left over from before a correction.
import ./box { Goal, PenaltyBox, Relief }
import ./door { Door }
import ./league { League, Skaters, most_skaters }
import ./penalty { Call, Side }

// All that happened at one time on the clock. Each goal and call comes with its entry's id.
pub data Stoppage {
  at: Int,
  skaters: Skaters = most_skaters,
  goals: List<(Int, Goal)> = [],
  calls: List<(Int, Call)> = [],
}

// How many skaters the teams have, from one time until the next change.
pub data Strength { from: Int, home: Skaters, visitor: Skaters }

pub fn Strength.skaters(self, side: Side) -> Skaters {
  if side == :home { @home } else { @visitor }
}

pub fn Strength.power_play(self) -> Side? {
  if @home == @visitor { none } else if @home > @visitor { :home } else { :visitor }
}

pub type Replay {
  league: League,
  pub readonly box: PenaltyBox,
  pub readonly door: Door,
  pub readonly strengths: List<Strength>,
  pub readonly reliefs: Map<Int, Relief> = Map(),
}
  claim @box.is_ready()

pub fn Replay.new(league: League) -> Replay {
  opening = Strength { from: 0, home: most_skaters, visitor: most_skaters }
  Replay { league, box: PenaltyBox(league), door: Door(), strengths: [opening] }
}

pub fn Replay.strength(self) -> Strength {
  @strengths.last() else panic("the opening strength is never removed")
}

pub fn Replay.play_until(edit self, time: Int) {
  while @box.now < time {
    before = @strength()
    @box.play_toward(time)
    for side in Side.all {
      for _ in before.skaters(side)..@box.skaters(side) {
        @door.send_one_on(side, @box.terms, @box.now)
      }
    }

    @note_strength()
  }
}

// A goal comes before the calls at its stoppage, in whichever order they were tapped.
pub fn Replay.stop_at(edit self, stoppage: Stoppage) {
  @play_until(stoppage.at)
  for (id, goal) in stoppage.goals { @reliefs[id] = @box.score(goal) }
  @door.open_at_whistle(@box.terms, @box.now)
  for (_, call) in stoppage.calls {
    if call.sanction == :game_misconduct { @door.eject(call.side, call.player) }
  }

  called = stoppage.calls.flat_map(((id, call)) => call.terms(id, @league))
  @box.stop_play(called, stoppage.skaters)
  @door.take_seats(@box.terms)
  @note_strength()
}

// How every penalty would end if there were no more whistles.
pub fn Replay.forecast(self) -> Replay {
  var future = self
  future.play_until(@box.now + @box.terms.sum(term => term.time_left(@box.now)))
  future
}

fn Replay.note_strength(edit self) {
  (home, visitor) = (@box.skaters(:home), @box.skaters(:visitor))
  last = @strength()
  if (home, visitor) != (last.home, last.visitor) {
    @strengths.push(Strength { from: @box.now, home, visitor })
  }
}
