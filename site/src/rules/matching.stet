// Matching penalties: those of one kind that both teams take at the same stoppage.
import ./league { Matching }
import ./penalty { Effect, Kind, Number, Side, Term }

type Player = (Side, Number)

// Sets the effect of each term that was called at one stoppage.
pub fn apply(edit terms: List<Term>, rule: Matching, is_five_on_five: Bool) {
  spec is_four_on_four = rule == :four_on_four and is_five_on_five and are_lone_minors(old terms)
  claim terms.size == old terms.size
  claim every index, term in old terms { is_same_or_matched(term, terms[index]) }
  claim if rule == :both_serve { terms == old terms }
  claim if is_four_on_four {
    every index, term in old terms {
      terms[index].effect == if term.kind == :minor { :four_on_four } else { term.effect }
    }
  }

  claim if rule != :both_serve and not is_four_on_four {
    every index, term in old terms { terms[index] == term or terms[index].effect == :cancelled }
  }

  claim if rule != :both_serve and not is_four_on_four {
    every side: Side {
      standing(terms, side, :minor) == max(0, surplus(old terms, side, :minor))
        and standing(terms, side, :major) == max(0, surplus(old terms, side, :major))
    }
  }

  if rule == :both_serve { return }
  if rule == :four_on_four and is_five_on_five and is_one_minor_each(terms) {
    for edit term in terms {
      if term.kind == :minor { term.effect = :four_on_four }
    }
  } else {
    cleared = players_to_clear(terms, :home) + players_to_clear(terms, :visitor)
    cancel_pairs(edit terms, :major, cleared)
    cancel_pairs(edit terms, :minor, cleared)
  }
}

// Matching changes nothing but a term's effect, and never a misconduct's.
spec fn is_same_or_matched(before: Term, after: Term) -> Bool {
  after == before
    or (before.kind != :misconduct
      and after.effect is :cancelled | :four_on_four
      and after == Term { ..before, effect: after.effect })
}

// Whether `settled` has the effects that the league's rule gives to one stoppage's calls.
pub spec fn is_settled(
  settled: [Term],
  called: [Term],
  rule: Matching,
  is_five_on_five: Bool,
) -> Bool {
  if rule == :both_serve {
    every term in settled { term.effect == usual_effect(term, :short_handed) }
  } else if rule == :four_on_four and is_five_on_five and are_lone_minors(called) {
    every term in settled { term.effect == usual_effect(term, :four_on_four) }
  } else {
    (every term in settled {
      term.effect == usual_effect(term, :short_handed)
        or term.effect == usual_effect(term, :cancelled)
    })
      and every side: Side {
        standing(settled, side, :minor) == max(0, surplus(called, side, :minor))
          and standing(settled, side, :major) == max(0, surplus(called, side, :major))
      }
  }
}

spec fn usual_effect(term: Term, unless_misconduct: Effect) -> Effect {
  if term.kind == :misconduct { :personal } else { unless_misconduct }
}

spec fn are_lone_minors(terms: [Term]) -> Bool {
  standing(terms, :home, :minor) == 1
    and standing(terms, :visitor, :minor) == 1
    and standing(terms, :home, :major) == 0
    and standing(terms, :visitor, :major) == 0
}

fn is_one_minor_each(terms: [Term]) -> Bool {
  Side.all.all(side => standing(terms, side, :minor) == 1 and standing(terms, side, :major) == 0)
}

// Whether this is one of a team's terms of this kind, and hasn't been matched.
fn stands(term: Term, side: Side, kind: Kind) -> Bool {
  term.side == side and term.kind == kind and term.effect == :short_handed
}

pub fn standing(terms: [Term], side: Side, kind: Kind) -> Int {
  terms.count(term => stands(term, side, kind))
}

fn cancel_pairs(edit terms: List<Term>, kind: Kind, cleared: [Player]) {
  // Each team is left short only for those that it took more of than the other.
  claim every side: Side {
    standing(terms, side, kind) == max(0, surplus(old terms, side, kind))
  }

  // Nothing else changes.
  claim terms.size == old terms.size
  claim every index, term in old terms {
    terms[index] == term
      or (stands(term, term.side, kind) and terms[index] == Term { ..term, effect: :cancelled })
  }

  loop {
    invariant surplus(terms, :home, kind) == surplus(old terms, :home, kind)

    home = best_to_cancel(terms, :home, kind, cleared) else return
    visitor = best_to_cancel(terms, :visitor, kind, cleared) else return
    terms[home].effect = :cancelled
    terms[visitor].effect = :cancelled
  }
}

spec fn surplus(terms: [Term], side: Side, kind: Kind) -> Int {
  standing(terms, side, kind) - standing(terms, side.other(), kind)
}

fn best_to_cancel(terms: [Term], side: Side, kind: Kind, cleared: [Player]) -> Size? {
  claim (result is none) == (standing(terms, side, kind) == 0)
  claim if result is some(found) { found < terms.size and stands(terms[found], side, kind) }

  var best: Size? = none
  for index, term in terms {
    if not stands(term, side, kind) { continue }
    if best is some(found)
        and reluctance(terms, terms[found], cleared) <= reluctance(terms, term, cleared) {
      continue
    }

    best = index
  }

  best
}

// The players who are to be cleared go first. What's left over stays with one player if it can.
fn reluctance(terms: [Term], term: Term, cleared: [Player]) -> (Bool, Bool) {
  player = (term.side, term.player)
  (not cleared.has(player), terms_of(terms, player).all(it => it.effect != :cancelled))
}

fn terms_of(terms: [Term], player: Player) -> List<Term> {
  terms.filter(term => (term.side, term.player) == player)
}

// Some teammates, by the order in which they were entered, and their penalties between them.
data Group { places: List<Size> = [], majors: Int = 0, minors: Int = 0 }

// Referees cancel so as to leave a team as few players short as they can, and then so that no
// teammate has to join the box. So this finds the most players whose penalties can all be
// cancelled, and prefers a group that leaves none to be taken from another player.
fn players_to_clear(terms: [Term], side: Side) -> List<Player> {
  on_the_board = terms.filter(term => term.side == side and term.costs_a_skater())
  players = Set.of(on_the_board.map(term => (side, term.player))).keys()
  majors = min(standing(terms, :home, :major), standing(terms, :visitor, :major))
  minors = min(standing(terms, :home, :minor), standing(terms, :visitor, :minor))

  var groups: List<Group> = [Group {}]
  for place, player in players {
    own = terms_of(terms, player)
    joined = groups.map(group => Group {
      places: group.places + [place],
      majors: group.majors + standing(own, side, :major),
      minors: group.minors + standing(own, side, :minor),
    })

    groups.append(joined.filter(group => group.majors <= majors and group.minors <= minors))
    groups.sort_by(
      it => (-it.places.size, (it.majors, it.minors) != (majors, minors), it.places[..])
    )

    // Keeping only the best group for each count of penalties makes even a brawl quick.
    var counts = Set<(Int, Int)>()
    groups.retain(group => counts.add((group.majors, group.minors)))
  }

  groups[0].places.map(place => players[place])
}
