// Matching penalties: those of one kind that both teams take at the same stoppage.
import ./league { Matching }
import ./penalty { Effect, Kind, Side, Term }

// Sets the effect of each term that was called at one stoppage.
pub fn apply(edit terms: List<Term>, rule: Matching, is_five_on_five: Bool) {
  spec is_four_on_four = rule == :four_on_four and is_five_on_five and are_lone_minors(old terms)
  claim terms.size == old terms.size
  claim every index, term in old terms { is_same_or_matched(term, terms[index]) }
  claim if rule == :both_serve { terms == old terms }
  claim if is_four_on_four {
    every index, term in old terms {
      terms[index].effect == if term.kind == :minor { :four_on_four } else { term.effect }
    }
  }

  claim if rule != :both_serve and not is_four_on_four {
    every index, term in old terms { terms[index] == term or terms[index].effect == :cancelled }
  }

  claim if rule != :both_serve and not is_four_on_four {
    every side: Side {
      standing(terms, side, :minor) == max(0, surplus(old terms, side, :minor))
        and standing(terms, side, :major) == max(0, surplus(old terms, side, :major))
    }
  }

  if rule == :both_serve { return }
  if rule == :four_on_four and is_five_on_five and is_one_minor_each(terms) {
    for edit term in terms {
      if term.kind == :minor { term.effect = :four_on_four }
    }
  } else {
    cancel_pairs(edit terms, :major)
    cancel_pairs(edit terms, :minor)
  }
}

// Matching changes nothing but a term's effect, and never a misconduct's.
spec fn is_same_or_matched(before: Term, after: Term) -> Bool {
  after == before
    or (before.kind != :misconduct
      and after.effect is :cancelled | :four_on_four
      and after == Term { ..before, effect: after.effect })
}

// Whether `settled` has the effects that the league's rule gives to one stoppage's calls.
pub spec fn is_settled(
  settled: [Term],
  called: [Term],
  rule: Matching,
  is_five_on_five: Bool,
) -> Bool {
  if rule == :both_serve {
    every term in settled { term.effect == usual_effect(term, :short_handed) }
  } else if rule == :four_on_four and is_five_on_five and are_lone_minors(called) {
    every term in settled { term.effect == usual_effect(term, :four_on_four) }
  } else {
    (every term in settled {
      term.effect == usual_effect(term, :short_handed)
        or term.effect == usual_effect(term, :cancelled)
    })
      and every side: Side {
        standing(settled, side, :minor) == max(0, surplus(called, side, :minor))
          and standing(settled, side, :major) == max(0, surplus(called, side, :major))
      }
  }
}

spec fn usual_effect(term: Term, unless_misconduct: Effect) -> Effect {
  if term.kind == :misconduct { :personal } else { unless_misconduct }
}

spec fn are_lone_minors(terms: [Term]) -> Bool {
  standing(terms, :home, :minor) == 1
    and standing(terms, :visitor, :minor) == 1
    and standing(terms, :home, :major) == 0
    and standing(terms, :visitor, :major) == 0
}

fn is_one_minor_each(terms: [Term]) -> Bool {
  Side.all.all(side => standing(terms, side, :minor) == 1 and standing(terms, side, :major) == 0)
}

// Whether this is one of a team's terms of this kind, and hasn't been matched.
fn stands(term: Term, side: Side, kind: Kind) -> Bool {
  term.side == side and term.kind == kind and term.effect == :short_handed
}

pub fn standing(terms: [Term], side: Side, kind: Kind) -> Int {
  terms.count(term => stands(term, side, kind))
}

fn cancel_pairs(edit terms: List<Term>, kind: Kind) {
  // Each team is left short only for those that it took more of than the other.
  claim every side: Side {
    standing(terms, side, kind) == max(0, surplus(old terms, side, kind))
  }

  // Nothing else changes.
  claim terms.size == old terms.size
  claim every index, term in old terms {
    terms[index] == term
      or (stands(term, term.side, kind) and terms[index] == Term { ..term, effect: :cancelled })
  }

  loop {
    invariant surplus(terms, :home, kind) == surplus(old terms, :home, kind)

    home = best_to_cancel(terms, :home, kind) else return
    visitor = best_to_cancel(terms, :visitor, kind) else return
    terms[home].effect = :cancelled
    terms[visitor].effect = :cancelled
  }
}

spec fn surplus(terms: [Term], side: Side, kind: Kind) -> Int {
  standing(terms, side, kind) - standing(terms, side.other(), kind)
}

fn best_to_cancel(terms: [Term], side: Side, kind: Kind) -> Size? {
  claim (result is none) == (standing(terms, side, kind) == 0)
  claim if result is some(found) { found < terms.size and stands(terms[found], side, kind) }

  var best: Size? = none
  for index, term in terms {
    if not stands(term, side, kind) { continue }
    if best is some(found) and reluctance(terms, terms[found]) <= reluctance(terms, term) {
      continue
    }

    best = index
  }

  best
}

// Referees cancel so as to leave a team as few players short as they can, and then so that no
// teammate has to join the box. So the first to go are those that clear a player altogether.
fn reluctance(terms: [Term], term: Term) -> (Bool, Bool, Bool, Int) {
  own = terms.filter(it => it.side == term.side and it.player == term.player)
  unmatched = own.filter(it => it.costs_a_skater())
  stays_short_anyway = unmatched.any(it => it.kind != term.kind)
  is_untouched = own.all(it => it.effect != :cancelled)
  left_to_match = standing(terms, term.side.other(), term.kind)
  (stays_short_anyway, is_untouched, unmatched.size != left_to_match, unmatched.size)
}
