// Plays a game's stoppages through the box and its door. Nothing that's worked out here is saved,
// so no release can be left over from before a correction.
import ./box { Goal, PenaltyBox, Relief, cuts_none_short, keeps_terms }
import ./door { Door }
import ./league { League, Skaters, most_skaters }
import ./penalty { Call, Side }

// All that happened at one time on the clock. Each goal and call comes with its entry's id.
pub data Stoppage {
  at: Int,
  skaters: Skaters = most_skaters,
  goals: List<(Int, Goal)> = [],
  calls: List<(Int, Call)> = [],
}

// How many skaters the teams have, from one time until the next change.
pub data Strength { from: Int, home: Skaters, visitor: Skaters }

pub fn Strength.skaters(self, side: Side) -> Skaters {
  if side == :home { @home } else { @visitor }
}

pub fn Strength.power_play(self) -> Side? {
  if @home == @visitor { none } else if @home > @visitor { :home } else { :visitor }
}

pub type Replay {
  pub readonly box: PenaltyBox,
  pub readonly door: Door,
  pub readonly strengths: List<Strength>,
  pub readonly reliefs: Map<Int, Relief> = Map(),
}
  claim @box.is_ready()
  claim @door.agrees_with(@box.terms)
  claim @strengths.last() is some(shown)
    and shown.home == @box.skaters(:home)
    and shown.visitor == @box.skaters(:visitor)
  claim every method {
    keeps_terms(old @box.terms, @box.terms) and @box.league == old @box.league
  }

pub fn Replay.new(league: League) -> Replay {
  opening = Strength { from: 0, home: most_skaters, visitor: most_skaters }
  Replay { box: PenaltyBox(league), door: Door(), strengths: [opening] }
}

pub fn Replay.strength(self) -> Strength {
  @strengths.last() else panic("the opening strength is never removed")
}

pub fn Replay.play_until(edit self, time: Int) {
  spec was = old self
  claim @box.now == max(was.box.now, time)
  claim @box.terms.size == was.box.terms.size and cuts_none_short(was.box.terms, @box.terms)
  claim identical(@reliefs, was.reliefs)
  claim @box.time_owed() <= max(0, was.box.time_owed() - (@box.now - was.box.now))

  while @box.now < time {
    before = @strength()
    @box.play_toward(time)
    for side in Side.all {
      for _ in before.skaters(side)..@box.skaters(side) {
        @door.send_one_on(side, @box.terms, @box.now)
      }
    }

    note_strength(edit @strengths, @box)
  }
}

// A goal comes before the calls at its stoppage, in whichever order they were tapped.
pub fn Replay.stop_at(edit self, stoppage: Stoppage) {
  @play_until(stoppage.at)
  for (id, goal) in stoppage.goals { @reliefs[id] = @box.score(goal) }
  @door.open_at_whistle(@box.terms, @box.now)
  for (_, call) in stoppage.calls {
    if call.sanction == :game_misconduct { @door.eject(call.side, call.player) }
  }

  called = stoppage.calls.flat_map(((id, call)) => call.terms(id, @box.league))
  @box.stop_play(called, stoppage.skaters)
  @door.take_seats(@box.terms)
  note_strength(edit @strengths, @box)
}

// How every penalty would end if there were no more whistles.
pub fn Replay.forecast(self) -> Replay {
  claim result.box.league == @box.league and identical(result.reliefs, @reliefs)
  claim result.box.terms.size == @box.terms.size and keeps_terms(@box.terms, result.box.terms)
  claim cuts_none_short(@box.terms, result.box.terms)

  // No penalty waits for ever.
  claim every term in result.box.terms { term.is_over() }

  var future = self
  future.play_until(@box.now + @box.time_left())
  proof box.none_is_left(future.box)
  future
}

fn note_strength(edit strengths: List<Strength>, penalties: PenaltyBox) {
  (home, visitor) = (penalties.skaters(:home), penalties.skaters(:visitor))
  if strengths.last() is some(last) and (home, visitor) == (last.home, last.visitor) { return }
  strengths.push(Strength { from: penalties.now, home, visitor })
}
