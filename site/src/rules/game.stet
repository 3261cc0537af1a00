// A game is its clock, and a log of what the timekeeper tapped. All the rest is worked out afresh.
import json { Json }
import ./box { Goal, ended_by_goals, terms_for }
import ./clock { GameClock, Instant, Seconds }
import ./conduct { Conduct, Ground, added_by, is_enough }
import ./league { League, Length, most_skaters }
import ./penalty { Call, Player, Side, Term, term_count }
import ./periods { Period, Place, Reading, Schedule, regulation_periods }
import ./replay { Replay, Stoppage, can_wash_out, goals_against }

part proofs/game

pub type Event = whistle | goal(Goal) | penalty(Call)

// A correction can bring several stoppages to one time. `rank` keeps them apart, and in order.
pub data Entry { key id: Int, time: Reading, event: Event, rank: Int = 0 }

// Entries with the same place share a stoppage, and stoppages are in the order of their places.
pub fn Entry.place(self, schedule: Schedule) -> Place {
  Place { at: schedule.elapsed(@time), rank: @rank }
}

spec fn Entry.is_before(self, other: Entry, schedule: Schedule) -> Bool {
  (mine, theirs) = (schedule.played(@time), schedule.played(other.time))
  mine < theirs or (mine == theirs and @rank < other.rank)
}

spec fn Entry.is_with(self, other: Entry, schedule: Schedule) -> Bool {
  schedule.played(@time) == schedule.played(other.time) and @rank == other.rank
}

pub data Teams { home: Text = "Home", visitor: Text = "Visitors" }

pub fn Teams.name(self, side: Side) -> Text {
  if side == :home { @home } else { @visitor }
}

pub type Game {
  pub teams: Teams = Teams {},
  pub readonly league: League,
  pub readonly entries: List<Entry> = [],
  pub readonly is_over: Bool = false,
  period_lengths: List<Length>,
  pub readonly clock: GameClock,
  next_id: Int = 1,
  next_league: League? = none,  // Settings that were saved while this game was over.
}
  claim @period_lengths.size >= 1
  // No two entries share an id.
  claim every index in 1..@entries.size { @entries[index - 1].id < @entries[index].id }
  claim every entry in @entries { entry.id < @next_id }
  // Only the pencil changes or removes a goal or a penalty.
  claim every pub method except [revise, remove] {
    @entries.size >= old @entries.size and every index, entry in old @entries {
      @entries[index].id == entry.id and @entries[index].event == entry.event
    }
  }
  // Nothing that's done to an ended game changes the settings that its sheet is worked out by.
  claim every pub method { not old @is_over or @league == old @league }
  claim every pub method except [adopt] {
    @league == old @league and @next_league == old @next_league
  }

pub Game is Json

pub spec fn have_rising_ids(entries: [Entry]) -> Bool {
  every later in 0..entries.size {
    every earlier in 0..later { entries[earlier].id < entries[later].id }
  }
}

pub proof fn ids_rise(game: Game) { claim have_rising_ids(game.entries) }

pub fn Game.new(league: League = League {}) -> Game {
  Game { league, period_lengths: [league.period], clock: GameClock(league.period) }
}

// The settings that were saved last, which a new game takes.
pub fn Game.latest_league(self) -> League { @next_league else @league }

pub fn Game.schedule(self) -> Schedule { Schedule { begun: @period_lengths, league: @league } }

pub fn Game.period(self) -> Period { @period_lengths.size }

pub fn Game.period_length(self) -> Length { @period_lengths[@period() - 1] }

pub fn Game.reading(self, now: Instant) -> Reading {
  Reading { period: @period(), left: @clock.shows(now) }
}

pub fn Game.is_running(self, now: Instant) -> Bool { @clock.is_running(now) }

pub fn Game.has_begun(self) -> Bool {
  not @entries.is_empty() or @period() > 1 or @clock != GameClock(@period_length())
}

pub fn Game.score(self, side: Side) -> Int {
  @entries.count(entry => entry.event is :goal(goal) and goal.side == side)
}

pub fn Game.entry(self, id: Int) -> Entry? { @entries.first_where(entry => entry.id == id) }

pub fn Game.goals_at(self, time: Reading) -> List<Entry> {
  @entries.filter(entry => entry.time == time and entry.event is :goal(_))
}

pub fn Game.start_clock(edit self, now: Instant) {
  claim @reading(now) == (old self).reading(now)
  claim if @is_over { self == old self } else { @is_running(now) == (@reading(now).left > 0) }

  if not @is_over { @clock.start(now) }
}

pub fn Game.whistle(edit self, now: Instant) {
  claim every later: Instant { @reading(later) == (old self).reading(now) }
  claim every later: Instant { not @is_running(later) }
  claim any entry in @entries { entry.time == @reading(now) and entry.event == :whistle }
  claim @entries == old @entries
    or @entries == old @entries + [(old self).entry_at(old @next_id, @reading(now), :whistle)]

  @clock.stop(now)
  time = @reading(now)
  if not @entries.any(entry => entry.time == time and entry.event == :whistle) {
    @record(time, :whistle)
  }
}

// Makes an entry that joins the last stoppage at its time that has a goal or a penalty.
fn Game.entry_at(self, id: Int, time: Reading, event: Event) -> Entry {
  claim result == Entry { id, time, event, rank: result.rank }
  claim every other in @entries { not @may_join(time, other) or other.rank <= result.rank }
  claim if @entries.any(other => @may_join(time, other)) {
    any other in @entries { @may_join(time, other) and other.rank == result.rank }
  }

  rank = @entries.filter(other => @may_join(time, other)).map(other => other.rank).max() else 0
  Entry { id, time, event, rank }
}

// No time is played between a buzzer and the next faceoff, so the top of a period joins the buzzer.
fn Game.may_join(self, time: Reading, other: Entry) -> Bool {
  is_at_last_buzzer = time.left == @schedule().length(time.period)
    and other.time.period == time.period - 1
    and other.time.left == 0
  other.event != :whistle and (other.time == time or is_at_last_buzzer)
}

pub fn Game.record(edit self, time: Reading, event: Event) {
  claim @entries == old @entries + [(old self).entry_at(old @next_id, time, event)]

  @entries.push(@entry_at(@next_id, time, event))
  @next_id += 1
}

// An entry stays at its own stoppage unless its time is changed.
pub fn Game.revise(edit self, id: Int, time: Reading, event: Event) {
  claim @entries.size == old @entries.size
  claim every index, entry in old @entries {
    @entries[index]
      == if entry.id != id {
        entry
      } else if entry.time == time {
        Entry { ..entry, event }
      } else {
        (old self).entry_at(id, time, event)
      }
  }

  moved = @entry_at(id, time, event)
  for edit entry in @entries {
    if entry.id != id { continue }
    if entry.time == time { entry.event = event } else { entry = moved }
  }
}

pub fn Game.remove(edit self, id: Int) {
  claim @entries == (old @entries).filter(entry => entry.id != id)

  proof ids_rise(self)
  @entries.retain(entry => entry.id != id)
  prove have_rising_ids(@entries)
}

// Sets the clock to `left`. Entries that would then be in the future are brought back to it.
//
// When a stopped clock is put ahead, either play went on without it, or it was behind when the
// whistle went. In the second case, pass `moves_stoppage`, and that whistle's entries move too.
// An earlier stoppage that has the same time stays where it is.
pub fn Game.correct_clock(edit self, left: Seconds, moves_stoppage: Bool, now: Instant) {
  require left <= @period_length()
  spec was = old self
  claim @reading(now) == Reading { period: was.period(), left }
  claim every entry in @entries { not entry.time.is_after(@reading(now)) }

  // No goal or penalty is lost, and those from before both times stay where they were.
  claim @entries.size >= was.entries.size
  claim every index, entry in was.entries {
    is_history = was.reading(now).is_after(entry.time) and @reading(now).is_after(entry.time)
    @entries[index].event == entry.event and (not is_history or @entries[index] == entry)
  }

  // An entry moves only if it has to or was asked to, and then to the new time.
  claim every index, entry in was.entries {
    is_overtaken = entry.time.period > was.period()
      or (entry.time.period == was.period() and entry.time.left < left)
    is_since_this_whistle =
      was.is_since_last_stoppage(entry, was.reading(now)) and not was.is_running(now)
    moves = is_overtaken or (moves_stoppage and is_since_this_whistle)
    @entries[index].time == if moves { @reading(now) } else { entry.time }
  }

  claim keeps_stoppages(was.entries, @entries, was.schedule())

  claim every entry in @entries[was.entries.size..] {
    entry.event == :whistle and not was.is_running(now)
  }

  claim @is_running(now) == (was.is_running(now) and left > 0)
  claim @schedule() == was.schedule()

  // The box is then at the new time, and every release comes from where its call now stands.
  spec buzzer = was.schedule().seconds_through(was.period())
  claim if @replay(@reading(now)) returns present {
    present.box.now == buzzer - left and @accounts_for(present.box.terms, buzzer - left)
  }

  claim if @forecast() returns future { @accounts_for(future.box.terms, buzzer) }

  (from, to) = (@reading(now), Reading { period: @period(), left })
  is_stopped = not @is_running(now)
  is_carrying = is_stopped and moves_stoppage and to.is_after(from)
  correction = Correction { to, carried: if is_carrying { @present_stoppage(from) } else { none } }
  @entries = correction.applied_to(@entries, @schedule())
  @clock.set(left, now)
  if is_stopped { @whistle(now) }
}

// Of the stoppages that share the clock's time, the present one is the last that has a goal or a
// penalty, or else just the last. This is whether an entry is at that one or after it.
spec fn Game.is_since_last_stoppage(self, entry: Entry, shown: Reading) -> Bool {
  has_more_than_whistles = any it in @entries { it.time == shown and it.event != :whistle }
  entry.time.is_after(shown)
    or (entry.time == shown and not any later in @entries {
      later.time == shown
        and later.rank > entry.rank
        and (later.event != :whistle or not has_more_than_whistles)
    })
}

// Whether separate stoppages are still separate and in their order, and each is still together.
spec fn keeps_stoppages(before: [Entry], after: [Entry], schedule: Schedule) -> Bool {
  before.size <= after.size and every first, a in before {
    every second, b in before {
      if a.is_with(b, schedule) {
        a.time != b.time or after[first].is_with(after[second], schedule)
      } else if a.is_before(b, schedule) and not a.time.is_after(b.time) {
        after[first].is_before(after[second], schedule)
      } else {
        not after[first].is_with(after[second], schedule)
      }
    }
  }
}

// A correction moves entries to the clock's new time, `to`. `carried` is the stoppage that goes
// along with the clock, if the timekeeper said that the clock was behind.
data Correction { to: Reading, carried: PresentStoppage? }

// The stoppage at which a stopped clock stands. This has a Reading where a Place has seconds of
// play, since a correction stays within its period, and a buzzer shares a second with the next top.
data PresentStoppage { time: Reading, rank: Int }

fn Correction.moves(self, entry: Entry) -> Bool {
  would_be_in_the_future = entry.time.is_after(@to)
  would_be_in_the_future or (@carried is some(stoppage) and entry.is_at_or_after(stoppage))
}

fn Entry.is_at_or_after(self, stoppage: PresentStoppage) -> Bool {
  @time.is_after(stoppage.time) or (@time == stoppage.time and @rank >= stoppage.rank)
}

// Of the stoppages at this time, it's the last that has a goal or a penalty, or else the last.
fn Game.present_stoppage(self, time: Reading) -> PresentStoppage {
  claim result.time == time
  claim every entry in @entries {
    if entry.time == time {
      (entry.rank >= result.rank) == @is_since_last_stoppage(entry, time)
    }
  }

  here = @entries.filter(entry => entry.time == time)
  rank = here.filter(entry => entry.event != :whistle).map(entry => entry.rank).max()
    else here.map(entry => entry.rank).max()
    else 0
  PresentStoppage { time, rank }
}

// Those that move are ranked after all that don't, and among themselves as they stood.
fn Correction.applied_to(self, entries: [Entry], schedule: Schedule) -> List<Entry> {
  proved require @to.left <= schedule.length(@to.period)
  claim result.size == entries.size and keeps_stoppages(entries, result, schedule)
  claim every index, entry in entries {
    result[index]
      == if @moves(entry) { Entry { ..entry, time: @to, rank: result[index].rank } } else { entry }
  }

  places = entries.map(entry => entry.place(schedule))
  last_rank = entries.map(entry => entry.rank).max() else 0
  prove every entry in entries {
    entry.time.is_after(@to) or schedule.played(entry.time) <= schedule.played(@to)
  }

  entries.map(entry => {
    if not @moves(entry) { return entry }
    own = entry.place(schedule)
    Entry { ..entry, time: @to, rank: last_rank + 1 + places.count(it => it < own) }
  })
}

pub fn Game.begin_next_period(edit self, now: Instant) {
  if @clock.shows(now) > 0 { return }
  length = @schedule().length(@period() + 1)
  @period_lengths.push(length)
  @clock = GameClock(length)
}

pub fn Game.finish(edit self, now: Instant) {
  @whistle(now)
  @is_over = true
}

pub fn Game.resume(edit self) { @is_over = false }

// The whole game is judged by the new rules, but a period that's under way keeps its length. If
// the game is over, they're kept for the next.
pub fn Game.adopt(edit self, league: League, now: Instant) {
  spec was = old self
  spec is_under_way = was.is_running(now) or was.reading(now).left != was.period_length()
  claim @latest_league() == league and @period() == was.period()
  claim if not was.is_over { @league == league }

  // These are all that an ended game's sheet is made from.
  claim if was.is_over {
    @schedule() == was.schedule()
      and @entries == was.entries
      and @clock == was.clock
      and @teams == was.teams
      and @is_over
  }

  claim if is_under_way {
    @period_lengths == was.period_lengths and @clock == was.clock and @entries == was.entries
  }

  // Otherwise it starts from its new length, and takes along only what was entered at its top.
  claim if not is_under_way and not was.is_over {
    @period_length() == (if @period() <= 3 { league.period } else { league.overtime })
      and @reading(now).left == @period_length()
  }

  claim every index in 0..@period() - 1 { @period_lengths[index] == was.period_lengths[index] }
  claim @entries.size == was.entries.size
  claim every index, entry in was.entries {
    @entries[index].time == if entry.time == was.reading(now) { @reading(now) } else { entry.time }
  }

  if @is_over {
    @next_league = league
    return
  }

  top = Reading { period: @period(), left: @period_length() }
  (@league, @next_league) = (league, none)
  if @is_running(now) or @reading(now) != top { return }

  length = periods.usual_length(top.period, league)
  @period_lengths[top.period - 1] = length
  @clock = GameClock(length)
  for edit entry in @entries {
    if entry.time == top { entry.time.left = length }
  }
}

// Whether these terms are the penalties that the log has called by a time of play.
pub spec fn Game.accounts_for(self, terms: [Term], until: Int) -> Bool {
  (every entry in @entries {
    terms_for(terms, entry.id) == terms_due(entry, @schedule(), until)
  }) and every term in terms { has_entry_for(term, @entries, @schedule()) }
}

spec fn terms_due(entry: Entry, schedule: Schedule, until: Int) -> Int {
  :penalty(call) = entry.event else return 0
  if schedule.played(entry.time) <= until { term_count(call.sanction) } else { 0 }
}

spec fn has_entry_for(term: Term, entries: [Entry], schedule: Schedule) -> Bool {
  any entry in entries {
    entry.id == term.call_id
      and entry.event is :penalty(call)
      and term.is_for(call, schedule.league)
      and term.called_at == max(0, schedule.played(entry.time))
  }
}

// Whether each penalty that was cut short has a goal of its own: one that the other team scored in
// that second, and not on a penalty shot. That goes for one that was washed out too.
pub spec fn Game.has_goals_for(self, terms: [Term]) -> Bool {
  (every side: Side {
    every time: Int {
      ended_by_goals(terms, side, time) <= goals_logged(@entries, @schedule(), side, time)
    }
  })
    and every term in terms {
      not term.is_washed_out() or may_be_washed_out(term.call_id, @entries, @schedule())
    }
}

spec fn may_be_washed_out(call_id: Int, entries: [Entry], schedule: Schedule) -> Bool {
  any called in entries {
    called.id == call_id and called.event is :penalty(call) and any scored in entries {
      scored.is_with(called, schedule)
        and scored.event is :goal(goal)
        and can_wash_out(goal, call, schedule.league)
    }
  }
}

spec fn goals_logged(entries: [Entry], schedule: Schedule, against: Side, time: Int) -> Int {
  entries.count(
    entry => entry.event is :goal(goal)
      and goal.side != against
      and not goal.is_penalty_shot
      and max(0, schedule.played(entry.time)) == time
  )
}

// Whether these are the log's counts by a time of play, and just those who have reached a limit are
// ejected. Each count is a plain sum, so the order of entry can't matter.
pub spec fn Game.is_judged_by(self, found: Conduct, until: Int) -> Bool {
  every player: Player {
    (every ground: Ground {
      found.count(player, ground) == count_logged(@entries, @schedule(), player, ground, until)
    })
      and found.ejections.has(player) == any ground: Ground {
        is_enough(count_logged(@entries, @schedule(), player, ground, until), ground, @league)
      }
  }
}

spec fn count_logged(
  entries: [Entry],
  schedule: Schedule,
  player: Player,
  ground: Ground,
  until: Int,
) -> Int {
  entries.sum(entry => if entry.event is :penalty(call) and schedule.played(entry.time) <= until {
    added_by(call, player, ground)
  } else {
    0
  })
}

// The box as it stands when the clock shows `reading`. The time of day has no part in this, which
// is why penalties run only while the game clock does.
pub fn Game.replay(self, reading: Reading) -> Replay {
  claim result.box.league == @league and result.box.now == max(0, @schedule().played(reading))
  claim @accounts_for(result.box.terms, @schedule().played(reading))
  claim @has_goals_for(result.box.terms)
  claim @is_judged_by(result.conduct, @schedule().played(reading))
  claim if @period() <= 3 {
    every side: Side {
      result.strength().skaters(side) == 5 - min(result.box.short(side), 2)
    }
  }

  elapsed = @schedule().elapsed(reading)
  stoppages = @stoppages()
  var replay = Replay(@league)
  for done, stoppage in stoppages {
    invariant if @period() <= 3 { replay.box.full_strength == 5 }
    invariant every later in stoppages[done..] { replay.box.now <= max(0, later.place.at) }
    invariant every term in replay.box.terms { has_entry_for(term, @entries, @schedule()) }
    invariant every term in replay.box.terms {
      not term.is_washed_out() or may_be_washed_out(term.call_id, @entries, @schedule())
    }

    invariant every id: Int {
      terms_for(replay.box.terms, id) == terms_called(stoppages[..done], id, elapsed)
    }

    invariant every side: Side {
      every time: Int {
        ended_by_goals(replay.box.terms, side, time) <= goals_scored(stoppages[..done], side, time)
      }
    }

    invariant every player: Player {
      every ground: Ground {
        replay.conduct.count(player, ground)
          == count_called(stoppages[..done], player, ground, elapsed)
      }
    }

    if stoppage.place.at <= elapsed { replay.stop_at(stoppage) }
  }

  spec stopped = replay.box.terms
  replay.play_until(elapsed)
  proof {
    box.same_are_listed(stopped, replay.box.terms)
    box.same_are_ended(stopped, replay.box.terms)
    is_logged_once(@entries, @schedule(), elapsed)
  }

  replay
}

// However long a stoppage lasts, nothing in the box changes.
pub proof fn a_stoppage_serves_no_time(game: Game, now: Instant, later: Instant) {
  require not game.is_running(now), now <= later
  claim if game.replay(game.reading(now)) returns stopped {
    identical(game.replay(game.reading(later)), stopped)
  }
}

// How every penalty would end, if the next stoppage were the end of this period.
pub fn Game.forecast(self) -> Replay {
  claim result.box.league == @league
  claim @accounts_for(result.box.terms, @schedule().seconds_through(@period()))
  claim @has_goals_for(result.box.terms)
  claim @is_judged_by(result.conduct, @schedule().seconds_through(@period()))
  claim every term in result.box.terms { term.is_over() }

  at_buzzer = @replay(Reading { period: @period(), left: 0 })
  future = at_buzzer.forecast()
  proof box.same_are_listed(at_buzzer.box.terms, future.box.terms)
  future
}

// The forecast's counts and ejections. They don't depend on the box, so this is far quicker.
pub fn Game.conduct(self) -> Conduct {
  claim result.league == @league
  claim @is_judged_by(result, @schedule().seconds_through(@period()))

  buzzer = @schedule().end(@period())
  stoppages = @stoppages()
  var conduct = Conduct(@league)
  for done, stoppage in stoppages {
    invariant every player: Player {
      every ground: Ground {
        conduct.count(player, ground) == count_called(stoppages[..done], player, ground, buzzer)
      }
    }

    if stoppage.place.at <= buzzer { _ = conduct.book(stoppage.calls, stoppage.place) }
  }

  conduct
}

// Entries with the same place share a stoppage, and the end of each period is one too.
fn Game.stoppages(self) -> List<Stoppage> {
  claim every later in 0..result.size {
    every earlier in 0..later { result[earlier].place <= result[later].place }
  }

  claim every stoppage in result { stoppage.skaters == @skaters_from(stoppage.place.at) }
  claim every stoppage in result { is_logged(stoppage, @entries, @schedule()) }
  claim every id: Int {
    every until: Int {
      terms_called(result, id, until) == terms_logged(@entries, @schedule(), id, until)
    }
  }

  claim every side: Side {
    every time: Int {
      goals_scored(result, side, time) == goals_logged(@entries, @schedule(), side, time)
    }
  }

  claim every player: Player {
    every ground: Ground {
      every until: Int {
        count_called(result, player, ground, until)
          == count_logged(@entries, @schedule(), player, ground, until)
      }
    }
  }

  schedule = @schedule()
  var found = Map<Place, Stoppage>()
  for period in 1..=@period() {
    invariant every key, it in found {
      it == Stoppage { place: key, skaters: it.skaters } and it.skaters == @skaters_from(key.at)
    }

    buzzer = Place { at: schedule.end(period) }
    found[buzzer] = @bare_stoppage(buzzer)
  }

  for done, entry in @entries {
    invariant every key, it in found { it.skaters == @skaters_from(key.at) }
    invariant every key, it in found { it.place == key and is_logged(it, @entries, schedule) }

    invariant every id: Int {
      every until: Int {
        terms_called(found.values(), id, until)
          == terms_logged(@entries[..done], schedule, id, until)
      }
    }

    invariant every side: Side {
      every time: Int {
        goals_scored(found.values(), side, time)
          == goals_logged(@entries[..done], schedule, side, time)
      }
    }

    invariant every player: Player {
      every ground: Ground {
        every until: Int {
          count_called(found.values(), player, ground, until)
            == count_logged(@entries[..done], schedule, player, ground, until)
        }
      }
    }

    place = entry.place(schedule)
    edit stoppage = found.get_or_insert(place, @bare_stoppage(place))
    spec before = stoppage
    match entry.event {
      :whistle => {}
      :goal(goal) => stoppage.goals.push((entry.id, goal))
      :penalty(call) => stoppage.calls.push((entry.id, call))
    }

    // This step spares the prover a long search.
    prove every id: Int {
      stoppage.terms_for(id)
        == before.terms_for(id)
          + if entry.id == id { terms_due(entry, schedule, place.at) } else { 0 }
    }
  }

  found.values().sorted_by(stoppage => stoppage.place)
}

spec fn Game.skaters_from(self, time: Int) -> Int {
  if @period() <= 3 or time < @schedule().seconds_through(3) { 5 } else { @league.overtime_skaters }
}

fn Game.bare_stoppage(self, place: Place) -> Stoppage {
  claim result == Stoppage { place, skaters: result.skaters }
    and result.skaters == @skaters_from(place.at)

  is_overtime = @period() > regulation_periods and place.at >= @schedule().end(regulation_periods)
  Stoppage { place, skaters: if is_overtime { @league.overtime_skaters } else { most_skaters } }
}
