// Shows that grouping the log into stoppages loses and repeats nothing.
part of game

spec fn terms_called(stoppages: [Stoppage], id: Int, until: Int) -> Int {
  stoppages.sum(it => if it.place.at <= until { it.terms_for(id) } else { 0 })
}

spec fn terms_logged(entries: [Entry], schedule: Schedule, id: Int, until: Int) -> Int {
  entries.sum(it => if it.id == id { terms_due(it, schedule, until) } else { 0 })
}

spec fn goals_scored(stoppages: [Stoppage], against: Side, time: Int) -> Int {
  stoppages.sum(it => if max(0, it.place.at) == time {
    goals_against(it.goals, against)
  } else {
    0
  })
}

spec fn count_called(stoppages: [Stoppage], player: Player, ground: Ground, until: Int) -> Int {
  stoppages.sum(it => if it.place.at <= until {
    conduct.total(it.calls, player, ground)
  } else {
    0
  })
}

spec fn is_logged(stoppage: Stoppage, entries: [Entry], schedule: Schedule) -> Bool {
  (every (id, call) in stoppage.calls {
    any entry in entries {
      entry.id == id
        and entry.event == :penalty(call)
        and schedule.played(entry.time) == stoppage.place.at
        and entry.rank == stoppage.place.rank
    }
  })
    and every (_, goal) in stoppage.goals {
      any entry in entries {
        entry.event == :goal(goal)
          and schedule.played(entry.time) == stoppage.place.at
          and entry.rank == stoppage.place.rank
      }
    }
}

proof fn is_logged_once(entries: [Entry], schedule: Schedule, until: Int) {
  require have_rising_ids(entries)
  claim every entry in entries {
    terms_logged(entries, schedule, entry.id, until) == terms_due(entry, schedule, until)
  }

  if entries.size > 0 { is_logged_once(entries[..entries.size - 1], schedule, until) }
}
