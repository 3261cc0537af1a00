// What the box looked like at each second of play, read back from its terms' starts and ends. This
// is only for claims. It lets them judge a penalty that's over, or that's only forecast.
import ./league { League }
import ./penalty { Term }
import ./turns { is_timed_fairly, none_is_due, respects_turns, run_one_at_a_time }

// No second has been played with a penalty running out of turn, or waiting for no reason.
pub spec fn was_always_fair(terms: [Term], league: League, now: Int) -> Bool {
  every second in 0..now { is_fair(as_of(terms, second), league) }
}

pub spec fn is_fair(terms: [Term], league: League) -> Bool {
  opaque

  respects_turns(terms, league) and run_one_at_a_time(terms) and none_is_due(terms, league)
}

// The terms as they stood during the second of play that begins at `second`.
spec fn as_of(terms: [Term], second: Int) -> [Term] {
  claim result.size <= terms.size

  terms.filter(term => term.called_at <= second).map(term => rewound(term, second))
}

spec fn rewound(term: Term, second: Int) -> Term {
  start = term.start() else return term
  if start > second { return Term { ..term, stage: :waiting } }
  if term.end() is some(end) and end > second {
    Term { ..term, stage: :running(start) }
  } else {
    term
  }
}

// Whether `after` differs from `before` only by calls, starts and ends at the time `at`.
pub spec fn changes_only_at(before: [Term], after: [Term], at: Int) -> Bool {
  before.size <= after.size and every index, term in after {
    if index < before.size {
      term.continues(before[index])
        and (term.start() == before[index].start() or term.start() == at)
        and (term.end() == before[index].end() or term.end() == at)
    } else {
      term.called_at == at
    }
  }
}

pub proof fn past_stays_fair(before: [Term], after: [Term], league: League, now: Int) {
  require changes_only_at(before, after, now), was_always_fair(before, league, now)
  claim was_always_fair(after, league, now)

  prove every second in 0..now { as_of(after, second) == as_of(before, second) } by {
    past_is_unchanged(before, after, now, second)
  }
}

proof fn past_is_unchanged(before: [Term], after: [Term], now: Int, second: Int) {
  require changes_only_at(before, after, now), second < now
  claim as_of(after, second) == as_of(before, second)

  if after.size > 0 {
    last = after.size - 1
    past_is_unchanged(before[..min(before.size, last)], after[..last], now, second)
  }
}

pub proof fn play_stays_fair(terms: [Term], league: League, from: Int, to: Int) {
  require was_always_fair(terms, league, from), is_fair(terms, league)
  require every term in terms { is_timed_fairly(term, from) }
  claim was_always_fair(terms, league, to)

  prove every second in from..to { as_of(terms, second) == terms }
}
