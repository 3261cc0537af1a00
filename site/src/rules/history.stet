// What the box looked like at each second of play, read back from its terms' starts, pauses and
// ends. This is only for claims. It lets them judge a penalty that's over, or that's only forecast.
import ./league { League }
import ./penalty { Seating, Side, Stage, Term }
import ./turns {
  clocks_in_use, must_pause, is_behind_another, is_timed_fairly, none_is_due, none_is_left_paused,
  none_runs_through_a_pause, respects_turns, run_one_at_a_time,
}

// No second has been played with a penalty running out of turn, or waiting or paused for no reason.
pub spec fn was_always_fair(terms: [Term], league: League, now: Int) -> Bool {
  every second in 0..now { is_fair(as_of(terms, second), league) }
}

pub spec fn is_fair(terms: [Term], league: League) -> Bool {
  opaque

  respects_turns(terms, league)
    and run_one_at_a_time(terms)
    and none_is_due(terms, league)
    and none_runs_through_a_pause(terms)
    and none_is_left_paused(terms)
}

// The terms as they stood during the second of play that begins at `second`.
spec fn as_of(terms: [Term], second: Int) -> [Term] {
  claim result.size <= terms.size

  terms.filter(term => term.called_at <= second).map(term => rewound(term, second))
}

// This leaves out the pauses before that second, which don't bear on it.
spec fn rewound(term: Term, second: Int) -> Term {
  Term {
    ..term,
    stage: stage_during(term, second),
    pauses: [],
    seating: seating_during(term, second),
  }
}

spec fn seating_during(term: Term, second: Int) -> Seating {
  if term.left_at() is some(at) and at <= second { return term.seating }
  number = term.first_sitter() else return :nobody
  if number == term.player { :player } else { :teammate(number) }
}

spec fn stage_during(term: Term, second: Int) -> Stage {
  start = term.start() else return :waiting
  if start > second { return :waiting }
  if term.end() is some(end) and end <= second { return term.stage }
  if was_paused(term, second) { :paused(start, second) } else { :running(start) }
}

spec fn was_paused(term: Term, second: Int) -> Bool {
  (term.stage is :paused(_, since) and since <= second)
    or any pause in term.pauses { pause.from <= second < pause.to }
}

// Whether `after` differs from `before` only by what happened at the time `at`.
pub spec fn changes_only_at(before: [Term], after: [Term], at: Int) -> Bool {
  before.size <= after.size and every index, term in after {
    if index < before.size {
      term.continues(before[index])
        and (term.start() == before[index].start() or term.start() == at)
        and (term.end() == before[index].end() or term.end() == at)
        and (term.seating == before[index].seating or term.left_at() == at)
        and every second in 0..at {
          was_paused(term, second) == was_paused(before[index], second)
        }
    } else {
      term.called_at == at
    }
  }
}

pub proof fn past_stays_fair(before: [Term], after: [Term], league: League, now: Int) {
  require changes_only_at(before, after, now), was_always_fair(before, league, now)
  claim was_always_fair(after, league, now)

  prove every second in 0..now { as_of(after, second) == as_of(before, second) } by {
    past_is_unchanged(before, after, now, second)
  }
}

proof fn past_is_unchanged(before: [Term], after: [Term], now: Int, second: Int) {
  require changes_only_at(before, after, now), 0 <= second < now
  claim as_of(after, second) == as_of(before, second)

  if after.size > 0 {
    last = after.size - 1
    past_is_unchanged(before[..min(before.size, last)], after[..last], now, second)
  }
}

pub proof fn play_stays_fair(terms: [Term], league: League, from: Int, to: Int) {
  require was_always_fair(terms, league, from), is_fair(terms, league)
  require every term in terms { is_timed_fairly(term, from) }
  claim was_always_fair(terms, league, to)

  prove every second in from..to { is_fair(as_of(terms, second), league) } by {
    are_as_fair(terms, as_of(terms, second), league)
  }
}

// Whether two terms differ in nothing but the times of their pauses, and how one sitter is named.
spec fn are_alike(a: Term, b: Term) -> Bool {
  b == Term { ..a, stage: b.stage, pauses: b.pauses, seating: b.seating }
    and a.sitter() == b.sitter()
    and a.is_excused() == b.is_excused()
    and (a.stage == b.stage or (a.is_paused() and b.is_paused()))
}

proof fn are_as_fair(terms: [Term], others: [Term], league: League) {
  require is_fair(terms, league), others.size == terms.size
  require every index, term in terms { are_alike(term, others[index]) }
  claim is_fair(others, league)

  prove every side: Side { clocks_in_use(others, side) == clocks_in_use(terms, side) }
  prove every index, term in terms { must_pause(others[index], others) == must_pause(term, terms) }

  prove every index in 0..terms.size {
    is_behind_another(others, index) == is_behind_another(terms, index)
  }
}
