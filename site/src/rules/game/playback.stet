// Works the box and the ejections out from the log, by grouping it into stoppages for a Replay.
// The spec functions in these claims are in playback_spec.stet.
part of game

// The box as it stands when the clock shows `reading`. The time of day has no part in this, which
// is why penalties run only while the game clock does.
pub fn Game.replay(self, reading: Reading) -> Replay {
  claim result.box.league == @league and result.box.now == max(0, @schedule().played(reading))
  claim @accounts_for(result.box.terms, @schedule().played(reading))
  claim @has_goals_for(result.box.terms)
  claim @is_judged_by(result.conduct, @schedule().played(reading))
  claim if @period() <= 3 {
    every side: Side {
      result.strength().skaters(side) == 5 - min(result.box.short(side), 2)
    }
  }

  elapsed = @schedule().elapsed(reading)
  stoppages = @stoppages()
  var replay = Replay(@league)
  for done, stoppage in stoppages {
    invariant if @period() <= 3 { replay.box.full_strength == 5 }
    invariant every later in stoppages[done..] { replay.box.now <= max(0, later.place.at) }
    invariant every term in replay.box.terms { has_entry_for(term, @entries, @schedule()) }
    invariant every term in replay.box.terms {
      not term.is_washed_out() or may_be_washed_out(term.call_id, @entries, @schedule())
    }

    invariant every id: Int {
      terms_for(replay.box.terms, id) == terms_called(stoppages[..done], id, elapsed)
    }

    invariant every side: Side {
      every time: Int {
        ended_by_goals(replay.box.terms, side, time) <= goals_scored(stoppages[..done], side, time)
      }
    }

    invariant every player: Player {
      every ground: Ground {
        replay.conduct.count(player, ground)
          == count_called(stoppages[..done], player, ground, elapsed)
      }
    }

    if stoppage.place.at <= elapsed { replay.stop_at(stoppage) }
  }

  spec stopped = replay.box.terms
  replay.play_until(elapsed)
  proof {
    box.same_are_listed(stopped, replay.box.terms)
    box.same_are_ended(stopped, replay.box.terms)
    is_logged_once(@entries, @schedule(), elapsed)
  }

  replay
}

// However long a stoppage lasts, nothing in the box changes.
pub proof fn a_stoppage_serves_no_time(game: Game, now: Instant, later: Instant) {
  require not game.is_running(now), now <= later
  claim if game.replay(game.reading(now)) returns stopped {
    identical(game.replay(game.reading(later)), stopped)
  }
}

// How every penalty would end, if the next stoppage were the end of this period.
pub fn Game.forecast(self) -> Replay {
  claim result.box.league == @league
  claim @accounts_for(result.box.terms, @schedule().seconds_through(@period()))
  claim @has_goals_for(result.box.terms)
  claim @is_judged_by(result.conduct, @schedule().seconds_through(@period()))
  claim every term in result.box.terms { term.is_over() }

  at_buzzer = @replay(Reading { period: @period(), left: 0 })
  future = at_buzzer.forecast()
  proof box.same_are_listed(at_buzzer.box.terms, future.box.terms)
  future
}

// The forecast's counts and ejections. They don't depend on the box, so this is far quicker.
pub fn Game.conduct(self) -> Conduct {
  claim result.league == @league
  claim @is_judged_by(result, @schedule().seconds_through(@period()))

  buzzer = @schedule().end(@period())
  stoppages = @stoppages()
  var conduct = Conduct(@league)
  for done, stoppage in stoppages {
    invariant every player: Player {
      every ground: Ground {
        conduct.count(player, ground) == count_called(stoppages[..done], player, ground, buzzer)
      }
    }

    if stoppage.place.at <= buzzer { _ = conduct.book(stoppage.calls, stoppage.place) }
  }

  conduct
}

// Entries with the same place share a stoppage, and the end of each period is one too.
fn Game.stoppages(self) -> List<Stoppage> {
  claim every later in 0..result.size {
    every earlier in 0..later { result[earlier].place <= result[later].place }
  }

  claim every stoppage in result { stoppage.skaters == @skaters_from(stoppage.place.at) }
  claim every stoppage in result { is_logged(stoppage, @entries, @schedule()) }
  claim every id: Int {
    every until: Int {
      terms_called(result, id, until) == terms_logged(@entries, @schedule(), id, until)
    }
  }

  claim every side: Side {
    every time: Int {
      goals_scored(result, side, time) == goals_logged(@entries, @schedule(), side, time)
    }
  }

  claim every player: Player {
    every ground: Ground {
      every until: Int {
        count_called(result, player, ground, until)
          == count_logged(@entries, @schedule(), player, ground, until)
      }
    }
  }

  schedule = @schedule()
  var found = Map<Place, Stoppage>()
  for period in 1..=@period() {
    invariant every key, it in found {
      it == Stoppage { place: key, skaters: it.skaters } and it.skaters == @skaters_from(key.at)
    }

    buzzer = Place { at: schedule.end(period) }
    found[buzzer] = @bare_stoppage(buzzer)
  }

  for done, entry in @entries {
    invariant every key, it in found { it.skaters == @skaters_from(key.at) }
    invariant every key, it in found { it.place == key and is_logged(it, @entries, schedule) }

    invariant every id: Int {
      every until: Int {
        terms_called(found.values(), id, until)
          == terms_logged(@entries[..done], schedule, id, until)
      }
    }

    invariant every side: Side {
      every time: Int {
        goals_scored(found.values(), side, time)
          == goals_logged(@entries[..done], schedule, side, time)
      }
    }

    invariant every player: Player {
      every ground: Ground {
        every until: Int {
          count_called(found.values(), player, ground, until)
            == count_logged(@entries[..done], schedule, player, ground, until)
        }
      }
    }

    place = entry.place(schedule)
    edit stoppage = found.get_or_insert(place, @bare_stoppage(place))
    spec before = stoppage
    match entry.event {
      :whistle => {}
      :goal(goal) => stoppage.goals.push((entry.id, goal))
      :penalty(call) => stoppage.calls.push((entry.id, call))
    }

    // This step spares the prover a long search.
    prove every id: Int {
      stoppage.terms_for(id)
        == before.terms_for(id)
          + if entry.id == id { terms_due(entry, schedule, place.at) } else { 0 }
    }
  }

  found.values().sorted_by(stoppage => stoppage.place)
}

fn Game.bare_stoppage(self, place: Place) -> Stoppage {
  claim result == Stoppage { place, skaters: result.skaters }
    and result.skaters == @skaters_from(place.at)

  is_overtime = @period() > regulation_periods and place.at >= @schedule().end(regulation_periods)
  Stoppage { place, skaters: if is_overtime { @league.overtime_skaters } else { most_skaters } }
}
