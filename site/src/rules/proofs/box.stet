// Lemmas about the counts and sums of the box's terms.
part of box

pub proof fn same_are_ended(before: [Term], after: [Term]) {
  require keeps_terms(before, after), cuts_none_short(before, after)
  claim every side: Side {
    every time: Int {
      ended_by_goals(after, side, time) == ended_by_goals(before, side, time)
    }
  }

  if after.size > 0 {
    last = after.size - 1
    same_are_ended(before[..min(before.size, last)], after[..last])
  }
}

pub proof fn none_is_left(penalties: PenaltyBox) {
  require penalties.time_owed() <= 0
  claim every term in penalties.terms { term.is_over() }
}

proof fn play_pays_off(before: [Term], after: [Term], league: League, from: Int, to: Int) {
  require none_is_due(before, league), none_is_left_paused(before)
  require from <= to, after.size == before.size
  require every index, term in before {
    played = if term.is_running() { to - from } else { 0 }
    still_to_serve(after[index], to) == still_to_serve(term, from) - played
  }

  claim time_owed(after, to) <= max(0, time_owed(before, from) - (to - from))

  // Any one running term pays off all of the time that was played.
  prove every size in 0..=before.size {
    paid = if before[..size].any(term => term.is_running()) { to - from } else { 0 }
    time_owed(after[..size], to) <= time_owed(before[..size], from) - paid
  }

  if before.find_where(term => not term.is_over()) is some(index) {
    turns.one_is_running(before, league, index)
  }
}

pub proof fn same_are_listed(before: [Term], after: [Term]) {
  require keeps_terms(before, after), after.size == before.size
  claim every id: Int { terms_for(after, id) == terms_for(before, id) }
}

proof fn admitting_keeps_counts(added: [Term], queue: [Term]) {
  require added.size == queue.size
  require every index, term in added {
    term.has_charge_of(queue[index]) and term.effect == queue[index].effect
  }

  claim every id: Int { terms_for(added, id) == terms_for(queue, id) }
  claim every side: Side {
    minors_and_majors(added, side) == minors_and_majors(queue, side)
  }

  claim every side: Side {
    every kind: Kind { standing(added, side, kind) == standing(queue, side, kind) }
  }

  if added.size > 0 { admitting_keeps_counts(added[1..], queue[1..]) }
}

spec fn minors_and_majors(terms: [Term], side: Side) -> Int {
  terms.count(term => term.side == side and term.kind != :misconduct)
}

proof fn matching_keeps_counts(called: [Term], matched: [Term]) {
  require matched.size == called.size
  require every index, term in called {
    term.is_newly_called() and matched[index].has_charge_of(term)
  }

  claim every side: Side {
    minors_and_majors(matched, side)
      == standing(called, side, :minor) + standing(called, side, :major)
  }

  if called.size > 0 { matching_keeps_counts(called[1..], matched[1..]) }
}

proof fn only_new_terms_run(terms: [Term], first_new: Int) {
  require 0 <= first_new <= terms.size
  require every term in terms[first_new..] { term.kind != :misconduct or not term.costs_a_skater() }
  claim if terms[..first_new].all(term => term.is_over() or not term.costs_a_skater()) {
    every side: Side {
      clocks_in_use(terms, side) <= minors_and_majors(terms[first_new..], side)
    }
  }
}
