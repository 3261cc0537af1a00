// Who sits for each term. The turns and the door both go by what's settled here.
import ./penalty { Number, Player, Seating, Side, Sub, Term }
import ./turns { clocks_in_use, run_one_at_a_time }

part proofs/sitters

// Only an ejection excuses anyone, and it does excuse all that costs no skater. Nobody who's
// ejected sits, and whoever sits for time that costs a skater has none to sit that doesn't.
pub spec fn are_right(terms: [Term], barred: [Player]) -> Bool {
  opaque

  are_seated_fairly(terms, barred) and can_all_come_back(terms) and every term in terms {
    if is_being_sat(term) {
      not has_barred_sitter(term, barred)
        and (term.costs_a_skater() or not barred.has((term.side, term.player)))
    }
  }
}

spec fn has_barred_sitter(term: Term, barred: [Player]) -> Bool {
  term.first_sitter() is some(number) and barred.has((term.side, number))
}

// A sub has only a term that costs a skater, and only an ejection excuses one that doesn't. Any
// other term has a sitter, unless it was washed out.
pub spec fn are_seated_fairly(terms: [Term], barred: [Player]) -> Bool {
  every term in terms {
    match term.seating {
      :player | :teammate(_) => not term.is_washed_out()
      :sub(_, _) => term.costs_a_skater()
      :excused(_, _) => term.effect is :cancelled | :personal
        and (barred.has((term.side, term.player)) or has_barred_sitter(term, barred))
      :nobody => term.is_washed_out() and term.is_over()
    }
  }
}

pub spec fn can_all_come_back(terms: [Term]) -> Bool {
  every a in terms {
    every b in terms {
      if is_being_sat(a) and is_being_sat(b) and a.has_sitter_of(b) {
        a.costs_a_skater() == b.costs_a_skater()
      }
    }
  }
}

pub spec fn is_being_sat(term: Term) -> Bool { term.has_first_sitter() and not term.is_over() }

pub spec fn are_unchanged(before: [Term], after: [Term]) -> Bool {
  before.size <= after.size and every index, term in before { after[index].seating == term.seating }
}

// Whether a sub has taken over only from those who are ejected, or are still in the box for
// another.
pub spec fn leave_fairly(before: [Term], after: [Term], barred: [Player], now: Int) -> Bool {
  opaque

  before.size <= after.size and every index, term in before {
    if after[index].seating != term.seating {
      after[index].left_at() == now
        and (not term.costs_a_skater()
          or has_barred_sitter(term, barred)
          or any other in after { is_being_sat(other) and other.has_sitter_of(term) })
    }
  }
}

// Who's to sit for a newly called term. `called` has all of its stoppage's terms.
pub fn first_seating(term: Term, called: [Term], earlier: [Term], now: Int) -> Seating {
  proved require term.has_first_sitter()
  proved require every it in earlier { not it.costs_a_skater() or it.sitter() is not none }
  claim result is :player | :teammate(_)
    or (term.costs_a_skater() and result is :sub(_, since) and since == now)

  if not term.costs_a_skater() {
    // When half of a double minor is cancelled, whoever was named to serve it takes only the other.
    is_half = called.any(it => it.call_id == term.call_id and it.costs_a_skater())
    return if is_half { :player } else { term.seating }
  }

  // One person sits through all of a player's back-to-back terms. Otherwise the team could be owed
  // a skater while everyone in its box still had time to serve.
  before: read Term? =
    earlier.first_where(it => it.has_player_of(term) and it.costs_a_skater() and not it.is_over())
  first = before else return term.seating
  if first.seating is :sub(sub, _) { :sub(sub, now) } else { first.seating }
}

// Takes each sitter off the terms that they can't go on with. One new sub takes over all of those
// that cost a skater.
pub fn stand_down(edit terms: List<Term>, barred: [Player], now: Int) {
  proved require are_seated_fairly(terms, barred)
  claim are_right(terms, barred) and leave_fairly(old terms, terms, barred, now)
  claim if are_right(old terms, barred) { terms == old terms }
  claim if run_one_at_a_time(old terms) { run_one_at_a_time(terms) }
  claim every side: Side { clocks_in_use(terms, side) == clocks_in_use(old terms, side) }
  claim terms.size == old terms.size
  claim every index, term in old terms { terms[index].continues(term) }
  claim every index, term in old terms {
    terms[index]
      == Term { ..term, seating: new_seating(term, old terms, barred, now) else term.seating }
  }

  changes = terms.map(term => new_seating(term, terms, barred, now))
  for index, change in changes {
    if change is some(seating) { terms[index].seating = seating }
  }
}

// What becomes of a term whose first sitter has to leave it, or none if it stays as it is.
fn new_seating(term: Term, terms: [Term], barred: [Player], now: Int) -> Seating? {
  if term.is_over() or not term.has_first_sitter() { return none }
  number = try term.first_sitter()
  if not term.costs_a_skater() {
    return if is_excused_by(barred, term) { :excused(number, now) } else { none }
  }

  if not barred.has((term.side, number)) and not has_to_stay_in(term, terms, barred) { return none }
  :sub(next_sub(term.side, number, terms), now)
}

// Whether this term's sitter couldn't come back on after it, having time to sit that costs no
// skater.
fn has_to_stay_in(term: Term, terms: [Term], barred: [Player]) -> Bool {
  terms.any(
    it => not it.costs_a_skater()
      and not it.is_over()
      and it.has_sitter_of(term)
      and not is_excused_by(barred, it)
  )
}

// Nobody sits for an ejected player, or in place of one, unless the team is short for it.
fn is_excused_by(barred: [Player], term: Term) -> Bool {
  barred.has((term.side, term.player))
    or (term.first_sitter() is some(number) and barred.has((term.side, number)))
}

fn next_sub(side: Side, replaces: Number, terms: [Term]) -> Sub {
  in_use = terms.filter_map(
    it => if it.seating is :sub(sub, _)
        and (it.side, sub.replaces) == (side, replaces)
        and not it.is_over() {
      some(sub.ordinal)
    } else {
      none
    }
  )
  Sub { replaces, ordinal: 1 + (in_use.max() else 0) }
}
