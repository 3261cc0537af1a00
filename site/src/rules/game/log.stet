// The log of goals, penalties and whistles, and which stoppage each entry joins.
part of game

pub type Event = whistle | goal(Goal) | penalty(Call)

// A correction can bring several stoppages to one time. `rank` keeps them apart, and in order.
pub data Entry { key id: Int, time: Reading, event: Event, rank: Int = 0 }

// Entries with the same place share a stoppage, and stoppages are in the order of their places.
pub fn Entry.place(self, schedule: Schedule) -> Place {
  Place { at: schedule.elapsed(@time), rank: @rank }
}

spec fn Entry.is_before(self, other: Entry, schedule: Schedule) -> Bool {
  (mine, theirs) = (schedule.played(@time), schedule.played(other.time))
  mine < theirs or (mine == theirs and @rank < other.rank)
}

spec fn Entry.is_with(self, other: Entry, schedule: Schedule) -> Bool {
  schedule.played(@time) == schedule.played(other.time) and @rank == other.rank
}

pub fn Game.score(self, side: Side) -> Int {
  @entries.count(entry => entry.event is :goal(goal) and goal.side == side)
}

pub fn Game.entry(self, id: Int) -> Entry? { @entries.first_where(entry => entry.id == id) }

pub fn Game.goals_at(self, time: Reading) -> List<Entry> {
  @entries.filter(entry => entry.time == time and entry.event is :goal(_))
}

// Makes an entry that joins the last stoppage at its time that has a goal or a penalty.
fn Game.entry_at(self, id: Int, time: Reading, event: Event) -> Entry {
  claim result == Entry { id, time, event, rank: result.rank }
  claim every other in @entries { not @may_join(time, other) or other.rank <= result.rank }
  claim if @entries.any(other => @may_join(time, other)) {
    any other in @entries { @may_join(time, other) and other.rank == result.rank }
  }

  rank = @entries.filter(other => @may_join(time, other)).map(other => other.rank).max() else 0
  Entry { id, time, event, rank }
}

// No time is played between a buzzer and the next faceoff, so the top of a period joins the buzzer.
fn Game.may_join(self, time: Reading, other: Entry) -> Bool {
  is_at_last_buzzer = time.left == @schedule().length(time.period)
    and other.time.period == time.period - 1
    and other.time.left == 0
  other.event != :whistle and (other.time == time or is_at_last_buzzer)
}

pub fn Game.record(edit self, time: Reading, event: Event) {
  claim @entries == old @entries + [(old self).entry_at(old @next_id, time, event)]

  @entries.push(@entry_at(@next_id, time, event))
  @next_id += 1
}

// An entry stays at its own stoppage unless its time is changed.
pub fn Game.revise(edit self, id: Int, time: Reading, event: Event) {
  claim @entries.size == old @entries.size
  claim every index, entry in old @entries {
    @entries[index]
      == if entry.id != id {
        entry
      } else if entry.time == time {
        Entry { ..entry, event }
      } else {
        (old self).entry_at(id, time, event)
      }
  }

  moved = @entry_at(id, time, event)
  for edit entry in @entries {
    if entry.id != id { continue }
    if entry.time == time { entry.event = event } else { entry = moved }
  }
}

pub fn Game.remove(edit self, id: Int) {
  claim @entries == (old @entries).filter(entry => entry.id != id)

  proof ids_rise(self)
  @entries.retain(entry => entry.id != id)
  prove have_rising_ids(@entries)
}
