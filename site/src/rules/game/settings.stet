// What saving the league's settings does to a game.
part of game

// The settings that were saved last, which a new game takes.
pub fn Game.latest_league(self) -> League { @next_league else @league }

// The whole game is judged by the new rules, but a period that's under way keeps its length. If
// the game is over, they're kept for the next.
pub fn Game.adopt(edit self, league: League, now: Instant) {
  spec was = old self
  spec is_under_way = was.is_running(now) or was.reading(now).left != was.period_length()
  claim @latest_league() == league and @period() == was.period()
  claim if not was.is_over { @league == league }

  // These are all that an ended game's sheet is made from.
  claim if was.is_over {
    @schedule() == was.schedule()
      and @entries == was.entries
      and @clock == was.clock
      and @teams == was.teams
      and @is_over
  }

  claim if is_under_way {
    @period_lengths == was.period_lengths and @clock == was.clock and @entries == was.entries
  }

  // Otherwise it starts from its new length, and takes along only what was entered at its top.
  claim if not is_under_way and not was.is_over {
    @period_length() == (if @period() <= 3 { league.period } else { league.overtime })
      and @reading(now).left == @period_length()
  }

  claim every index in 0..@period() - 1 { @period_lengths[index] == was.period_lengths[index] }
  claim @entries.size == was.entries.size
  claim every index, entry in was.entries {
    @entries[index].time == if entry.time == was.reading(now) { @reading(now) } else { entry.time }
  }

  if @is_over {
    @next_league = league
    return
  }

  top = Reading { period: @period(), left: @period_length() }
  (@league, @next_league) = (league, none)
  if @is_running(now) or @reading(now) != top { return }

  length = periods.usual_length(top.period, league)
  @period_lengths[top.period - 1] = length
  @clock = GameClock(length)
  for edit entry in @entries {
    if entry.time == top { entry.time.left = length }
  }
}
