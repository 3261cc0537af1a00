// Who sits for each term. The turns and the door both go by what's settled here.
import ./penalty { Departure, Player, Side, Term }
import ./turns { clocks_in_use, run_one_at_a_time }

part proofs/sitters

// Only an ejection excuses anyone, and it does excuse all that costs no skater. Nobody who's
// ejected sits, and whoever sits for time that costs a skater has none to sit that doesn't.
pub spec fn are_right(terms: [Term], barred: [Player]) -> Bool {
  opaque

  are_excused_fairly(terms, barred) and can_all_come_back(terms) and every term in terms {
    if is_being_sat(term) {
      not barred.has((term.side, term.sitter))
        and (term.costs_a_skater() or not barred.has((term.side, term.player)))
    }
  }
}

pub spec fn are_excused_fairly(terms: [Term], barred: [Player]) -> Bool {
  every term in terms {
    not term.is_excused()
      or barred.has((term.side, term.player))
      or barred.has((term.side, term.sitter))
  }
}

pub spec fn can_all_come_back(terms: [Term]) -> Bool {
  every a in terms {
    every b in terms {
      if is_being_sat(a) and is_being_sat(b) and a.has_sitter_of(b) {
        a.costs_a_skater() == b.costs_a_skater()
      }
    }
  }
}

pub spec fn is_being_sat(term: Term) -> Bool { term.has_its_sitter() and not term.is_over() }

pub spec fn are_unchanged(before: [Term], after: [Term]) -> Bool {
  before.size <= after.size
    and every index, term in before { after[index].departure == term.departure }
}

// Whether a sub has taken over only from those who are ejected, or are still in the box for
// another.
pub spec fn leave_fairly(before: [Term], after: [Term], barred: [Player], now: Int) -> Bool {
  opaque

  before.size <= after.size and every index, term in before {
    if after[index].departure != term.departure {
      after[index].departure?.at == now
        and (not term.costs_a_skater()
          or barred.has((term.side, term.sitter))
          or any other in after { is_being_sat(other) and other.has_sitter_of(term) })
    }
  }
}

// Gives a newly called term its sitter. `called` has all of its stoppage's terms.
pub fn with_sitter(take term: Term, called: [Term], earlier: [Term], now: Int) -> Term {
  claim result == Term { ..term, sitter: result.sitter, departure: result.departure }
  claim result.has_its_sitter() or (result.has_a_sub() and result.departure?.at == now)

  term.departure = none
  if not term.costs_a_skater() {
    // When half of a double minor is cancelled, whoever was named to serve it takes only the other.
    if called.any(it => it.call_id == term.call_id and it.costs_a_skater()) {
      term.sitter = term.player
    }

    return term
  }

  // One person sits through all of a player's back-to-back terms. Otherwise the team could be owed
  // a skater while everyone in its box still had time to serve.
  before: read Term? =
    earlier.first_where(it => it.has_player_of(term) and it.costs_a_skater() and not it.is_over())
  if before is some(first) {
    term.sitter = first.sitter
    term.departure = first.sub().map(sub => Departure { at: now, sub })
  }

  term
}

// Takes each sitter off the terms that they can't go on with. One new sub takes over all of those
// that cost a skater.
pub fn stand_down(edit terms: List<Term>, barred: [Player], now: Int) {
  proved require are_excused_fairly(terms, barred)
  claim are_right(terms, barred) and leave_fairly(old terms, terms, barred, now)
  claim if are_right(old terms, barred) { terms == old terms }
  claim if run_one_at_a_time(old terms) { run_one_at_a_time(terms) }
  claim every side: Side { clocks_in_use(terms, side) == clocks_in_use(old terms, side) }
  claim terms.size == old terms.size
  claim every index, term in old terms {
    terms[index]
      == if has_to_leave(term, old terms, barred) {
        Term { ..term, departure: Departure { at: now, sub: next_sub(term, old terms) } }
      } else {
        term
      }
  }

  subs = terms.map(term => if has_to_leave(term, terms, barred) {
    some(next_sub(term, terms))
  } else {
    none
  })

  for index, found in subs {
    if found is some(sub) { terms[index].departure = Departure { at: now, sub } }
  }
}

fn next_sub(term: Term, terms: [Term]) -> Int {
  in_use = terms.filter(it => it.has_sitter_of(term) and it.has_a_sub() and not it.is_over())
  1 + (in_use.filter_map(it => it.sub()).max() else 0)
}

// A sub takes over time that costs a skater, from a sitter who couldn't come back on after it.
fn has_to_leave(term: Term, terms: [Term], barred: [Player]) -> Bool {
  if term.is_over() or not term.has_its_sitter() { return false }
  if not term.costs_a_skater() { return is_excused_by(barred, term) }
  barred.has((term.side, term.sitter))
    or terms.any(
      it => it.has_sitter_of(term)
        and not it.costs_a_skater()
        and not it.is_over()
        and not is_excused_by(barred, it)
    )
}

// Nobody sits for an ejected player, or in place of one, unless the team is short for it.
fn is_excused_by(barred: [Player], term: Term) -> Bool {
  barred.has((term.side, term.player)) or barred.has((term.side, term.sitter))
}
