// Who sits for each term. The turns and the door both go by what's settled here.
import ./matching { Player }
import ./penalty { Departure, Term }

// Whether nobody who sits for time that costs a skater also has time to sit that doesn't.
pub spec fn can_all_come_back(terms: [Term]) -> Bool {
  every a in terms {
    every b in terms {
      if is_being_sat(a) and is_being_sat(b) and a.has_sitter_of(b) {
        a.costs_a_skater() == b.costs_a_skater()
      }
    }
  }
}

pub spec fn is_being_sat(term: Term) -> Bool { term.has_its_sitter() and not term.is_over() }

// Gives a newly called term its sitter. `called` has all of its stoppage's terms.
pub fn with_sitter(take term: Term, called: [Term], earlier: [Term], now: Int) -> Term {
  claim result == Term { ..term, sitter: result.sitter, departure: result.departure }
  claim result.has_its_sitter() or (result.has_a_sub() and result.departure?.at == now)

  term.departure = none
  if not term.costs_a_skater() {
    // When half of a double minor is cancelled, whoever was named to serve it takes only the other.
    if called.any(it => it.call_id == term.call_id and it.costs_a_skater()) {
      term.sitter = term.player
    }

    return term
  }

  // One person sits through all of a player's back-to-back terms. Otherwise the team could be owed
  // a skater while everyone in its box still had time to serve.
  before: read Term? =
    earlier.first_where(it => it.has_player_of(term) and it.costs_a_skater() and not it.is_over())
  if before is some(first) {
    term.sitter = first.sitter
    term.departure = first.sub().map(sub => Departure { at: now, sub })
  }

  term
}

// Takes each sitter off the terms that they can't go on with. One new sub takes over all of those
// that cost a skater.
pub fn stand_down(edit terms: List<Term>, ejected: [Player], now: Int) {
  claim terms.size == old terms.size
  claim every index, term in old terms {
    terms[index]
      == if has_to_leave(term, old terms, ejected) {
        Term { ..term, departure: Departure { at: now, sub: next_sub(term, old terms) } }
      } else {
        term
      }
  }

  subs = terms.map(term => if has_to_leave(term, terms, ejected) {
    some(next_sub(term, terms))
  } else {
    none
  })

  for index, found in subs {
    if found is some(sub) { terms[index].departure = Departure { at: now, sub } }
  }
}

fn next_sub(term: Term, terms: [Term]) -> Int {
  in_use = terms.filter(it => it.has_sitter_of(term) and it.has_a_sub() and not it.is_over())
  1 + (in_use.filter_map(it => it.sub()).max() else 0)
}

// A sub takes over time that costs a skater, from a sitter who couldn't come back on after it.
fn has_to_leave(term: Term, terms: [Term], ejected: [Player]) -> Bool {
  if term.is_over() or not term.has_its_sitter() { return false }
  if not term.costs_a_skater() { return is_excused_by(ejected, term) }
  ejected.has((term.side, term.sitter))
    or terms.any(
      it => it.has_sitter_of(term)
        and not it.costs_a_skater()
        and not it.is_over()
        and not is_excused_by(ejected, it)
    )
}

// Nobody sits for an ejected player, or in place of one, unless the team is short for it.
fn is_excused_by(ejected: [Player], term: Term) -> Bool {
  ejected.has((term.side, term.player)) or ejected.has((term.side, term.sitter))
}
