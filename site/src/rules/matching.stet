// Matching penalties: those of one kind that both teams take at the same stoppage.
import ./league { Matching }
import ./penalty { Effect, Kind, Number, Player, Side, Term }

// Sets the effect of each term that was called at one stoppage. `sent_off` has those who were sent
// off at it.
pub fn apply(edit terms: List<Term>, sent_off: [Player], rule: Matching, is_five_on_five: Bool) {
  spec is_four_on_four = rule == :four_on_four and is_five_on_five and are_lone_minors(old terms)
  claim terms.size == old terms.size
  claim every index, term in old terms { is_same_or_matched(term, terms[index]) }
  claim if rule == :both_serve { terms == old terms }
  claim if is_four_on_four {
    every index, term in old terms {
      terms[index].effect == if term.kind == :minor { :four_on_four } else { term.effect }
    }
  }

  claim if rule != :both_serve and not is_four_on_four {
    every index, term in old terms { terms[index] == term or terms[index].effect == :cancelled }
  }

  claim if rule != :both_serve and not is_four_on_four {
    every side: Side {
      standing(terms, side, :minor) == max(0, surplus(old terms, side, :minor))
        and standing(terms, side, :major) == max(0, surplus(old terms, side, :major))
    }
  }

  if rule == :both_serve { return }
  if rule == :four_on_four and is_five_on_five and is_one_minor_each(terms) {
    for edit term in terms {
      if term.kind == :minor { term.effect = :four_on_four }
    }
  } else {
    chosen = terms_to_cancel(terms, sent_off, :home) + terms_to_cancel(terms, sent_off, :visitor)
    cancel_pairs(edit terms, :major, chosen)
    cancel_pairs(edit terms, :minor, chosen)
  }
}

// Matching changes nothing but a term's effect, and never a misconduct's.
spec fn is_same_or_matched(before: Term, after: Term) -> Bool {
  after == before
    or (before.kind != :misconduct
      and after.effect is :cancelled | :four_on_four
      and after == Term { ..before, effect: after.effect })
}

// Whether `settled` has the effects that the league's rule gives to one stoppage's calls.
pub spec fn is_settled(
  settled: [Term],
  called: [Term],
  rule: Matching,
  is_five_on_five: Bool,
) -> Bool {
  if rule == :both_serve {
    every term in settled { term.effect == usual_effect(term, :short_handed) }
  } else if rule == :four_on_four and is_five_on_five and are_lone_minors(called) {
    every term in settled { term.effect == usual_effect(term, :four_on_four) }
  } else {
    (every term in settled {
      term.effect == usual_effect(term, :short_handed)
        or term.effect == usual_effect(term, :cancelled)
    })
      and every side: Side {
        standing(settled, side, :minor) == max(0, surplus(called, side, :minor))
          and standing(settled, side, :major) == max(0, surplus(called, side, :major))
      }
  }
}

spec fn usual_effect(term: Term, unless_misconduct: Effect) -> Effect {
  if term.kind == :misconduct { :personal } else { unless_misconduct }
}

spec fn are_lone_minors(terms: [Term]) -> Bool {
  standing(terms, :home, :minor) == 1
    and standing(terms, :visitor, :minor) == 1
    and standing(terms, :home, :major) == 0
    and standing(terms, :visitor, :major) == 0
}

fn is_one_minor_each(terms: [Term]) -> Bool {
  Side.all.all(side => standing(terms, side, :minor) == 1 and standing(terms, side, :major) == 0)
}

// Whether this is one of a team's terms of this kind, and hasn't been matched.
fn stands(term: Term, side: Side, kind: Kind) -> Bool {
  term.side == side and term.kind == kind and term.effect == :short_handed
}

pub fn standing(terms: [Term], side: Side, kind: Kind) -> Int {
  terms.count(term => stands(term, side, kind))
}

fn cancel_pairs(edit terms: List<Term>, kind: Kind, chosen: [Size]) {
  // Each team is left short only for those that it took more of than the other.
  claim every side: Side {
    standing(terms, side, kind) == max(0, surplus(old terms, side, kind))
  }

  // Nothing else changes.
  claim terms.size == old terms.size
  claim every index, term in old terms {
    terms[index] == term
      or (stands(term, term.side, kind) and terms[index] == Term { ..term, effect: :cancelled })
  }

  loop {
    invariant surplus(terms, :home, kind) == surplus(old terms, :home, kind)

    home = best_to_cancel(terms, :home, kind, chosen) else return
    visitor = best_to_cancel(terms, :visitor, kind, chosen) else return
    terms[home].effect = :cancelled
    terms[visitor].effect = :cancelled
  }
}

spec fn surplus(terms: [Term], side: Side, kind: Kind) -> Int {
  standing(terms, side, kind) - standing(terms, side.other(), kind)
}

fn best_to_cancel(terms: [Term], side: Side, kind: Kind, chosen: [Size]) -> Size? {
  claim (result is none) == (standing(terms, side, kind) == 0)
  claim if result is some(found) { found < terms.size and stands(terms[found], side, kind) }

  chosen.first_where(index => stands(terms[index], side, kind))
    else terms.find_where(term => stands(term, side, kind))
}

// Where a term comes in the line for cancelling. A player's terms stay together, in the order that
// they were entered, and the minors of those who have had a major cancelled go first.
data Turn { is_untouched: Bool, behind: Size, index: Size }
Turn is Ordered

// A way of cancelling some teammates' penalties. The least is the best, going by the fields in
// order. `cleared` has the players who have nothing left, by the order in which they were entered.
data Choice {
  players_short: Int = 0,
  subs: Int = 0,
  splits_a_player: Bool = false,
  cleared: List<Size> = [],
  majors: List<Turn> = [],
  minors: List<Turn> = [],
}

Choice is Ordered

fn Choice.joined_with(self, other: Choice) -> Choice {
  Choice {
    players_short: @players_short + other.players_short,
    subs: @subs + other.subs,
    splits_a_player: @splits_a_player or other.splits_a_player,
    cleared: @cleared + other.cleared,
    majors: (@majors + other.majors).sorted(),
    minors: (@minors + other.minors).sorted(),
  }
}

// Referees cancel so as to leave a team as few players short as they can, and then so that the
// fewest teammates have to join the box.
fn terms_to_cancel(terms: [Term], sent_off: [Player], side: Side) -> List<Size> {
  on_the_board = terms.filter(term => term.side == side and term.costs_a_skater())
  players = Set.of(on_the_board.map(term => (side, term.player))).keys()
  majors = min(standing(terms, :home, :major), standing(terms, :visitor, :major))
  minors = min(standing(terms, :home, :minor), standing(terms, :visitor, :minor))

  var choices: List<Choice> = [Choice {}]
  for place, player in players {
    to_come = on_the_board.filter(term => not players[..place + 1].has((side, term.player)))
    fewest_majors = majors - standing(to_come, side, :major)
    fewest_minors = minors - standing(to_come, side, :minor)

    // Keeping only the best choice for each count of penalties makes even a brawl quick.
    var best = Map<(Int, Int, Bool), Choice>()
    for own in choices_for(player, place, terms, sent_off.has(player)) {
      for choice in choices {
        major_count = choice.majors.size + own.majors.size
        minor_count = choice.minors.size + own.minors.size
        if not (fewest_majors <= major_count <= majors and fewest_minors <= minor_count <= minors) {
          continue
        }

        joined = choice.joined_with(own)
        counts = (major_count, minor_count, joined.splits_a_player)
        if best.get(counts) is some(rival) and rival <= joined { continue }
        best[counts] = joined
      }
    }

    choices = best.values()
  }

  choice = choices.min() else panic("a team has enough penalties for those that match")
  (choice.majors + choice.minors).map(turn => turn.index)
}

// Each way of cancelling one player's penalties, from none of them to all.
fn choices_for(player: Player, place: Size, terms: [Term], is_sent_off: Bool) -> List<Choice> {
  (majors, minors) = (positions(terms, player, :major), positions(terms, player, :minor))
  is_staying_off = is_sent_off or not positions(terms, player, :misconduct).is_empty()
  var choices = List<Choice>()
  for major_count in 0..=majors.size {
    for minor_count in 0..=minors.size {
      is_cleared = major_count == majors.size and minor_count == minors.size
      is_split = not is_cleared and major_count + minor_count > 0
      choices.push(Choice {
        players_short: Int(not is_cleared),
        subs: Int(is_split or (is_staying_off and not is_cleared)),
        splits_a_player: is_split,
        cleared: if is_cleared { [place] } else { [] },
        majors: majors[..major_count].map(index => Turn {
          is_untouched: true,
          behind: majors[0],
          index,
        }),
        minors: minors[..minor_count].map(index => Turn {
          is_untouched: major_count == 0,
          behind: if major_count == 0 { minors[0] } else { index },
          index,
        }),
      })
    }
  }

  choices
}

fn positions(terms: [Term], player: Player, kind: Kind) -> List<Size> {
  var found = List<Size>()
  for index, term in terms {
    if (term.side, term.player) == player and term.kind == kind { found.push(index) }
  }

  found
}
