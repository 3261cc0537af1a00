// Which penalties have to wait or pause, and when they run.
import ./league { League }
import ./penalty { Pause, Side, Term, still_to_serve, time_paused }

const clocks_per_team = 2

// A penalty starts no sooner than it's called, and runs for exactly its length in playing time, not
// counting a pause. Only a minor that wasn't matched is ever cut short, and none that costs a
// skater ever pauses. One that's washed out starts and ends as it's called.
pub spec fn is_timed_fairly(term: Term, now: Int) -> Bool {
  span = term.length + time_paused(term)
  term.called_at <= (term.start() else now)
    and (term.left_at() else now) <= now
    and (not term.costs_a_skater() or (term.pauses.is_empty() and not term.is_paused()))
    and (not term.is_washed_out() or term.stage == :ended_by_goal(term.called_at, term.called_at))
    and match term.stage {
      :waiting => term.pauses.is_empty()
      :running(start) => now < start + span and lie_between(term.pauses, start, now)
      :paused(start, since) =>
        since < start + span and since <= now and lie_between(term.pauses, start, since)
      :served(start, end) =>
        end == start + span and end <= now and lie_between(term.pauses, start, end)
      :ended_by_goal(start, end) => term.kind == :minor
        and term.effect is :short_handed | :washed_out
        and start <= end < start + term.length
        and end <= now
    }
}

// Whether these pauses come one after another, all between two times.
spec fn lie_between(pauses: [Pause], first: Int, last: Int) -> Bool {
  first <= last
    and (every pause in pauses { first <= pause.from <= pause.to <= last })
    and every index in 1..pauses.size { pauses[index - 1].to <= pauses[index].from }
}

pub spec fn respects_turns(terms: [Term], league: League) -> Bool {
  not league.third_waits
    or (clocks_in_use(terms, :home) <= 2 and clocks_in_use(terms, :visitor) <= 2)
}

// Whether the term at `first` has to be served before the one at `second`, because they're one
// player's, or because one person is sitting for both.
spec fn is_ahead(terms: [Term], first: Int, second: Int) -> Bool {
  require 0 <= first < terms.size, 0 <= second < terms.size

  (a, b) = (terms[first], terms[second])
  a.side == b.side
    and (a.player == b.player or is_sat_together(a, b))
    and if a.costs_a_skater() == b.costs_a_skater() { first < second } else { a.costs_a_skater() }
}

spec fn is_sat_together(a: Term, b: Term) -> Bool {
  a.sitter() == b.sitter() and a.needs_a_seat() and b.needs_a_seat()
}

// Nobody has two penalties running that cost a skater, or two that don't.
pub spec fn run_one_at_a_time(terms: [Term]) -> Bool {
  every second, later in terms {
    every first in 0..second {
      if is_ahead(terms, first, second)
          and terms[first].costs_a_skater() == later.costs_a_skater() {
        terms[first].is_over() or later.stage == :waiting or later.is_washed_out()
      }
    }
  }
}

// Whether a term's player has one to finish before it, or whoever sits for it has.
pub spec fn is_behind_another(terms: [Term], index: Int) -> Bool {
  require 0 <= index < terms.size

  any first in 0..terms.size { is_ahead(terms, first, index) and not terms[first].is_over() }
}

pub spec fn has_no_clock(term: Term, terms: [Term], league: League) -> Bool {
  league.third_waits and term.costs_a_skater() and clocks_in_use(terms, term.side) >= 2
}

// A penalty waits for just three reasons: it's behind its player's own, it's behind another that
// the same person sits for, or it's a third. `is_behind_another` has the first two.
pub spec fn must_wait(terms: [Term], index: Int, league: League) -> Bool {
  require 0 <= index < terms.size

  is_behind_another(terms, index) or has_no_clock(terms[index], terms, league)
}

pub spec fn none_is_due(terms: [Term], league: League) -> Bool {
  every index, term in terms { term.stage != :waiting or must_wait(terms, index, league) }
}

// This is the only reason for a penalty to pause.
pub spec fn must_pause(term: Term, terms: [Term]) -> Bool {
  term.effect is :cancelled | :personal and any other in terms {
    (other.side, other.player) == (term.side, term.player)
      and other.effect is :short_handed | :four_on_four
      and other.stage is :waiting | :running(_) | :paused(_, _)
  }
}

pub spec fn none_runs_through_a_pause(terms: [Term]) -> Bool {
  every term in terms { not term.is_running() or not must_pause(term, terms) }
}

pub spec fn none_is_left_paused(terms: [Term]) -> Bool {
  every term in terms { not term.is_paused() or must_pause(term, terms) }
}

// Whether a term is as it was, or has started, paused or gone on at this time.
pub spec fn is_same_or_switched(before: Term, after: Term, now: Int) -> Bool {
  after == before or match before.stage {
    :waiting => after == Term { ..before, stage: :running(now) }
    :running(start) => after == Term { ..before, stage: :paused(start, now) }
    :paused(start, since) => after
        == Term { ..before, stage: :running(start), pauses: after.pauses }
      and after.pauses == before.pauses + [Pause { from: since, to: now }]
    else => false
  }
}

spec fn is_same_or_started(before: Term, after: Term, now: Int) -> Bool {
  after == before or (before.stage == :waiting and after == Term { ..before, stage: :running(now) })
}

pub fn clocks_in_use(terms: [Term], side: Side) -> Size {
  terms.count(term => term.side == side and term.costs_a_skater() and term.is_running())
}

// Sets every penalty running that should be, and no other.
pub fn take_turns(edit terms: List<Term>, league: League, now: Int) {
  proved require respects_turns(terms, league) and run_one_at_a_time(terms)
  proved require every term in terms { is_timed_fairly(term, now) }
  claim respects_turns(terms, league) and run_one_at_a_time(terms)
  claim every term in terms { is_timed_fairly(term, now) }
  claim terms.size == old terms.size
  claim every index, term in old terms { is_same_or_switched(term, terms[index], now) }
  claim every index, term in old terms {
    still_to_serve(terms[index], now) == still_to_serve(term, now)
  }

  claim none_is_due(terms, league)
  claim none_runs_through_a_pause(terms) and none_is_left_paused(terms)

  pause_or_resume(edit terms, now)
  start_those_due(edit terms, league, now)
}

fn pause_or_resume(edit terms: List<Term>, now: Int) {
  proved require every term in terms { is_timed_fairly(term, now) }
  claim every term in terms { is_timed_fairly(term, now) }
  claim terms.size == old terms.size
  claim every index, term in old terms {
    if term.costs_a_skater() or term.stage == :waiting {
      terms[index] == term
    } else {
      is_same_or_switched(term, terms[index], now)
    }
  }

  claim every side: Side { clocks_in_use(terms, side) == clocks_in_use(old terms, side) }
  claim none_runs_through_a_pause(terms) and none_is_left_paused(terms)

  for index in 0..terms.size {
    match terms[index].stage {
      :running(start) if has_to_pause(terms[index], terms) =>
        terms[index].stage = :paused(start, now)
      :paused(start, since) if not has_to_pause(terms[index], terms) => {
        terms[index].pauses.push(Pause { from: since, to: now })
        terms[index].stage = :running(start)
      }
      else => {}
    }
  }
}

// Whether this costs no skater, and its player has a penalty to finish that does.
fn has_to_pause(term: Term, terms: [Term]) -> Bool {
  proved require not term.is_washed_out()
  claim result == must_pause(term, terms)

  not term.costs_a_skater()
    and terms.any(
      it => it.side == term.side
        and it.player == term.player
        and it.costs_a_skater()
        and not it.is_over()
    )
}

fn start_those_due(edit terms: List<Term>, league: League, now: Int) {
  proved require respects_turns(terms, league)
  proved require every term in terms { is_timed_fairly(term, now) }
  claim respects_turns(terms, league)
  claim every term in terms { is_timed_fairly(term, now) }
  claim terms.size == old terms.size
  claim every index, term in old terms { is_same_or_started(term, terms[index], now) }
  claim none_is_due(terms, league)

  // No penalty starts while it's behind another, or takes the clock of a teammate who's next.
  claim every index, term in old terms {
    terms[index] == term or not is_behind_another(old terms, index)
  }

  claim every later, started in old terms {
    every index, term in terms[..later] {
      if terms[later] != started and started.costs_a_skater() and term.side == started.side {
        term.stage != :waiting or is_behind_another(old terms, index)
      }
    }
  }

  // Counting these afresh for each term that waits would be slow in a brawl.
  var in_use = [clocks_in_use(terms, :home), clocks_in_use(terms, :visitor)]
  for index in 0..terms.size {
    invariant every side: Side { in_use[Int(side)] == clocks_in_use(terms, side) }
    invariant every at, term in old terms { is_same_or_started(term, terms[at], now) }
    invariant every at in 0..index {
      terms[at].stage != :waiting
        or is_behind_another(old terms, at)
        or has_no_clock(terms[at], terms, league)
    }

    if terms[index].stage != :waiting { continue }
    (side, needs_a_clock) = (terms[index].side, terms[index].costs_a_skater())
    is_third = league.third_waits and needs_a_clock and in_use[Int(side)] >= clocks_per_team
    if is_third or follows_another(terms, index) { continue }
    terms[index].stage = :running(now)
    if needs_a_clock { in_use[Int(side)] += 1 }
  }
}

// One player's penalties run one after another, and so do those that one person sits for. Those
// that cost the team a skater come first.
pub fn follows_another(terms: [Term], index: Size) -> Bool {
  require index < terms.size
  claim result == is_behind_another(terms, index)

  term = terms[index]
  sitter = term.sitter()
  for other_index, other in terms {
    if other.side != term.side or other.is_over() { continue }
    shares_a_seat = other.sitter() == sitter and other.needs_a_seat() and term.needs_a_seat()
    if other.player != term.player and not shares_a_seat { continue }
    is_alike = other.costs_a_skater() == term.costs_a_skater()
    goes_first = if is_alike { other_index < index } else { other.costs_a_skater() }
    if goes_first { return true }
  }

  false
}

// A penalty waits or pauses only while some other is running, so the box can't get stuck.
pub proof fn one_is_running(terms: [Term], league: League, index: Int) {
  require none_is_due(terms, league), none_is_left_paused(terms)
  require 0 <= index < terms.size, not terms[index].is_over()
  decreases if terms[index].costs_a_skater() { index } else { terms.size + index }
  claim any term in terms { term.is_running() }

  prove every first in 0..terms.size {
    if is_ahead(terms, first, index) and not terms[first].is_over() {
      any term in terms { term.is_running() }
    }
  } by {
    one_is_running(terms, league, first)
  }
}
