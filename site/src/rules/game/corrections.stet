// Correcting the clock, and which entries move with it.
part of game

// A correction moves entries to the clock's new time, `to`. `carried` is the stoppage that goes
// along with the clock, if the timekeeper said that the clock was behind.
data Correction { to: Reading, carried: PresentStoppage? }

// The stoppage at which a stopped clock stands. This has a Reading where a Place has seconds of
// play, since a buzzer and the top of the next period share a second, and a correction moves only
// what's in its own period.
data PresentStoppage { time: Reading, rank: Int }

fn Correction.moves(self, entry: Entry) -> Bool {
  would_be_in_the_future = entry.time.is_after(@to)
  would_be_in_the_future or (@carried is some(stoppage) and entry.is_at_or_after(stoppage))
}

fn Entry.is_at_or_after(self, stoppage: PresentStoppage) -> Bool {
  @time.is_after(stoppage.time) or (@time == stoppage.time and @rank >= stoppage.rank)
}

// Sets the clock to `left`. Entries that would then be in the future are brought back to it.
//
// When a stopped clock is put ahead, either play went on without it, or it was behind when the
// whistle went. In the second case, pass `moves_stoppage`, and that whistle's entries move too.
// An earlier stoppage that has the same time stays where it is.
pub fn Game.correct_clock(edit self, left: Seconds, moves_stoppage: Bool, now: Instant) {
  require left <= @period_length()
  spec was = old self
  claim @reading(now) == Reading { period: was.period(), left }
  claim every entry in @entries { not entry.time.is_after(@reading(now)) }

  // No goal or penalty is lost, and those from before both times stay where they were.
  claim @entries.size >= was.entries.size
  claim every index, entry in was.entries {
    is_history = was.reading(now).is_after(entry.time) and @reading(now).is_after(entry.time)
    @entries[index].event == entry.event and (not is_history or @entries[index] == entry)
  }

  // An entry moves only if it has to or was asked to, and then to the new time.
  claim every index, entry in was.entries {
    is_overtaken = entry.time.period > was.period()
      or (entry.time.period == was.period() and entry.time.left < left)
    is_since_this_whistle =
      was.is_since_last_stoppage(entry, was.reading(now)) and not was.is_running(now)
    moves = is_overtaken or (moves_stoppage and is_since_this_whistle)
    @entries[index].time == if moves { @reading(now) } else { entry.time }
  }

  claim keeps_stoppages(was.entries, @entries, was.schedule())

  claim every entry in @entries[was.entries.size..] {
    entry.event == :whistle and not was.is_running(now)
  }

  claim @is_running(now) == (was.is_running(now) and left > 0)
  claim @schedule() == was.schedule()

  // The box is then at the new time, and every release comes from where its call now stands.
  spec buzzer = was.schedule().seconds_through(was.period())
  claim if @replay(@reading(now)) returns present {
    present.box.now == buzzer - left and @accounts_for(present.box.terms, buzzer - left)
  }

  claim if @forecast() returns future { @accounts_for(future.box.terms, buzzer) }

  (from, to) = (@reading(now), Reading { period: @period(), left })
  is_stopped = not @is_running(now)
  is_carrying = is_stopped and moves_stoppage and to.is_after(from)
  correction = Correction { to, carried: if is_carrying { @present_stoppage(from) } else { none } }
  @entries = correction.applied_to(@entries, @schedule())
  @clock.set(left, now)
  if is_stopped { @whistle(now) }
}

// Of the stoppages at this time, it's the last that has a goal or a penalty, or else the last.
fn Game.present_stoppage(self, time: Reading) -> PresentStoppage {
  claim result.time == time
  claim every entry in @entries {
    if entry.time == time {
      (entry.rank >= result.rank) == @is_since_last_stoppage(entry, time)
    }
  }

  here = @entries.filter(entry => entry.time == time)
  rank = here.filter(entry => entry.event != :whistle).map(entry => entry.rank).max()
    else here.map(entry => entry.rank).max()
    else 0
  PresentStoppage { time, rank }
}

// Those that move are ranked after all that don't, and among themselves as they stood.
fn Correction.applied_to(self, entries: [Entry], schedule: Schedule) -> List<Entry> {
  proved require @to.left <= schedule.length(@to.period)
  claim result.size == entries.size and keeps_stoppages(entries, result, schedule)
  claim every index, entry in entries {
    result[index]
      == if @moves(entry) { Entry { ..entry, time: @to, rank: result[index].rank } } else { entry }
  }

  places = entries.map(entry => entry.place(schedule))
  last_rank = entries.map(entry => entry.rank).max() else 0
  prove every entry in entries {
    entry.time.is_after(@to) or schedule.played(entry.time) <= schedule.played(@to)
  }

  entries.map(entry => {
    if not @moves(entry) { return entry }
    own = entry.place(schedule)
    Entry { ..entry, time: @to, rank: last_rank + 1 + places.count(it => it < own) }
  })
}

// Of the stoppages that share the clock's time, the present one is the last that has a goal or a
// penalty, or else just the last. This is whether an entry is at that one or after it.
spec fn Game.is_since_last_stoppage(self, entry: Entry, shown: Reading) -> Bool {
  has_more_than_whistles = any it in @entries { it.time == shown and it.event != :whistle }
  entry.time.is_after(shown)
    or (entry.time == shown and not any later in @entries {
      later.time == shown
        and later.rank > entry.rank
        and (later.event != :whistle or not has_more_than_whistles)
    })
}

// Whether separate stoppages are still separate and in their order, and each is still together.
spec fn keeps_stoppages(before: [Entry], after: [Entry], schedule: Schedule) -> Bool {
  before.size <= after.size and every first, a in before {
    every second, b in before {
      if a.is_with(b, schedule) {
        a.time != b.time or after[first].is_with(after[second], schedule)
      } else if a.is_before(b, schedule) and not a.time.is_after(b.time) {
        after[first].is_before(after[second], schedule)
      } else {
        not after[first].is_with(after[second], schedule)
      }
    }
  }
}
