// A game is its clock, and a log of what the timekeeper tapped. All the rest is worked out afresh.
// This file has the clock and the periods, and each of the parts below has one other job.
import json { Json }
import ./box { Goal, ended_by_goals, terms_for }
import ./clock { GameClock, Instant, Seconds }
import ./conduct { Conduct, Ground, added_by, is_enough }
import ./league { League, Length, most_skaters }
import ./penalty { Call, Player, Side, Term, term_count }
import ./periods { Period, Place, Reading, Schedule, regulation_periods }
import ./replay { Replay, Stoppage, can_wash_out, goals_against }

part game/log, game/corrections, game/settings, game/playback, game/playback_spec, proofs/game

pub data Teams { home: Text = "Home", visitor: Text = "Visitors" }

pub fn Teams.name(self, side: Side) -> Text {
  if side == :home { @home } else { @visitor }
}

pub type Game {
  pub teams: Teams = Teams {},
  pub readonly league: League,
  pub readonly entries: List<Entry> = [],
  pub readonly is_over: Bool = false,
  period_lengths: List<Length>,
  pub readonly clock: GameClock,
  next_id: Int = 1,
  next_league: League? = none,  // Settings that were saved while this game was over.
}
  claim @period_lengths.size >= 1
  // No two entries share an id.
  claim every index in 1..@entries.size { @entries[index - 1].id < @entries[index].id }
  claim every entry in @entries { entry.id < @next_id }
  // Only the pencil changes or removes a goal or a penalty.
  claim every pub method except [revise, remove] {
    @entries.size >= old @entries.size and every index, entry in old @entries {
      @entries[index].id == entry.id and @entries[index].event == entry.event
    }
  }
  // Nothing that's done to an ended game changes the settings that its sheet is worked out by.
  claim every pub method { not old @is_over or @league == old @league }
  claim every pub method except [adopt] {
    @league == old @league and @next_league == old @next_league
  }

pub Game is Json

pub fn Game.new(league: League = League {}) -> Game {
  Game { league, period_lengths: [league.period], clock: GameClock(league.period) }
}

pub fn Game.schedule(self) -> Schedule { Schedule { begun: @period_lengths, league: @league } }

pub fn Game.period(self) -> Period { @period_lengths.size }

pub fn Game.period_length(self) -> Length { @period_lengths[@period() - 1] }

pub fn Game.reading(self, now: Instant) -> Reading {
  Reading { period: @period(), left: @clock.shows(now) }
}

pub fn Game.is_running(self, now: Instant) -> Bool { @clock.is_running(now) }

pub fn Game.has_begun(self) -> Bool {
  not @entries.is_empty() or @period() > 1 or @clock != GameClock(@period_length())
}

pub fn Game.start_clock(edit self, now: Instant) {
  claim @reading(now) == (old self).reading(now)
  claim if @is_over { self == old self } else { @is_running(now) == (@reading(now).left > 0) }

  if not @is_over { @clock.start(now) }
}

pub fn Game.whistle(edit self, now: Instant) {
  claim every later: Instant { @reading(later) == (old self).reading(now) }
  claim every later: Instant { not @is_running(later) }
  claim any entry in @entries { entry.time == @reading(now) and entry.event == :whistle }
  claim @entries == old @entries
    or @entries == old @entries + [(old self).entry_at(old @next_id, @reading(now), :whistle)]

  @clock.stop(now)
  time = @reading(now)
  if not @entries.any(entry => entry.time == time and entry.event == :whistle) {
    @record(time, :whistle)
  }
}

pub fn Game.begin_next_period(edit self, now: Instant) {
  if @clock.shows(now) > 0 { return }
  length = @schedule().length(@period() + 1)
  @period_lengths.push(length)
  @clock = GameClock(length)
}

pub fn Game.finish(edit self, now: Instant) {
  @whistle(now)
  @is_over = true
}

pub fn Game.resume(edit self) { @is_over = false }
