// What a playback has to agree with, read straight from the log. This is only for claims.
part of game

// Whether these terms are the penalties that the log has called by a time of play.
pub spec fn Game.accounts_for(self, terms: [Term], until: Int) -> Bool {
  (every entry in @entries {
    terms_for(terms, entry.id) == terms_due(entry, @schedule(), until)
  }) and every term in terms { has_entry_for(term, @entries, @schedule()) }
}

spec fn terms_due(entry: Entry, schedule: Schedule, until: Int) -> Int {
  :penalty(call) = entry.event else return 0
  if schedule.played(entry.time) <= until { term_count(call.sanction) } else { 0 }
}

spec fn has_entry_for(term: Term, entries: [Entry], schedule: Schedule) -> Bool {
  any entry in entries {
    entry.id == term.call_id
      and entry.event is :penalty(call)
      and term.is_for(call, schedule.league)
      and term.called_at == max(0, schedule.played(entry.time))
  }
}

// Whether each penalty that was cut short has a goal of its own: one that the other team scored in
// that second, and not on a penalty shot. That goes for one that was washed out too.
pub spec fn Game.has_goals_for(self, terms: [Term]) -> Bool {
  (every side: Side {
    every time: Int {
      ended_by_goals(terms, side, time) <= goals_logged(@entries, @schedule(), side, time)
    }
  })
    and every term in terms {
      not term.is_washed_out() or may_be_washed_out(term.call_id, @entries, @schedule())
    }
}

spec fn may_be_washed_out(call_id: Int, entries: [Entry], schedule: Schedule) -> Bool {
  any called in entries {
    called.id == call_id and called.event is :penalty(call) and any scored in entries {
      scored.is_with(called, schedule)
        and scored.event is :goal(goal)
        and can_wash_out(goal, call, schedule.league)
    }
  }
}

spec fn goals_logged(entries: [Entry], schedule: Schedule, against: Side, time: Int) -> Int {
  entries.count(
    entry => entry.event is :goal(goal)
      and goal.side != against
      and not goal.is_penalty_shot
      and max(0, schedule.played(entry.time)) == time
  )
}

// Whether these are the log's counts by a time of play, and just those who have reached a limit are
// ejected. Each count is a plain sum, so the order of entry can't matter.
pub spec fn Game.is_judged_by(self, found: Conduct, until: Int) -> Bool {
  every player: Player {
    (every ground: Ground {
      found.count(player, ground) == count_logged(@entries, @schedule(), player, ground, until)
    })
      and found.ejections.has(player) == any ground: Ground {
        is_enough(count_logged(@entries, @schedule(), player, ground, until), ground, @league)
      }
  }
}

spec fn count_logged(
  entries: [Entry],
  schedule: Schedule,
  player: Player,
  ground: Ground,
  until: Int,
) -> Int {
  entries.sum(entry => if entry.event is :penalty(call) and schedule.played(entry.time) <= until {
    added_by(call, player, ground)
  } else {
    0
  })
}

spec fn Game.skaters_from(self, time: Int) -> Int {
  if @period() <= 3 or time < @schedule().seconds_through(3) { 5 } else { @league.overtime_skaters }
}

// The rest read the same things from a list of stoppages, or tie one to the log. They show that
// grouping the log loses and repeats nothing.
spec fn terms_called(stoppages: [Stoppage], id: Int, until: Int) -> Int {
  stoppages.sum(it => if it.place.at <= until { it.terms_for(id) } else { 0 })
}

spec fn terms_logged(entries: [Entry], schedule: Schedule, id: Int, until: Int) -> Int {
  entries.sum(it => if it.id == id { terms_due(it, schedule, until) } else { 0 })
}

spec fn goals_scored(stoppages: [Stoppage], against: Side, time: Int) -> Int {
  stoppages.sum(it => if max(0, it.place.at) == time {
    goals_against(it.goals, against)
  } else {
    0
  })
}

spec fn count_called(stoppages: [Stoppage], player: Player, ground: Ground, until: Int) -> Int {
  stoppages.sum(it => if it.place.at <= until {
    conduct.total(it.calls, player, ground)
  } else {
    0
  })
}

spec fn is_logged(stoppage: Stoppage, entries: [Entry], schedule: Schedule) -> Bool {
  (every (id, call) in stoppage.calls {
    any entry in entries {
      entry.id == id
        and entry.event == :penalty(call)
        and schedule.played(entry.time) == stoppage.place.at
        and entry.rank == stoppage.place.rank
    }
  })
    and every (_, goal) in stoppage.goals {
      any entry in entries {
        entry.event == :goal(goal)
          and schedule.played(entry.time) == stoppage.place.at
          and entry.rank == stoppage.place.rank
      }
    }
}
