// Which penalties have to wait, and when they start.
import ./league { League }
import ./penalty { Side, Term }

const clocks_per_team = 2

// A penalty lasts for exactly its length in playing time. Only a minor is ever cut short.
pub spec fn is_timed_fairly(term: Term, now: Int) -> Bool {
  match term.stage {
    :waiting => true
    :running(start) => start <= now < start + term.length
    :served(start, end) => end == start + term.length and end <= now
    :ended_by_goal(start, end) => term.kind == :minor and start <= end < start + term.length
  }
}

pub spec fn respects_turns(terms: [Term], league: League) -> Bool {
  not league.third_waits
    or (clocks_in_use(terms, :home) <= 2 and clocks_in_use(terms, :visitor) <= 2)
}

pub fn clocks_in_use(terms: [Term], side: Side) -> Size {
  terms.count(term => term.side == side and term.costs_a_skater() and term.is_running())
}

pub fn start_those_due(edit terms: List<Term>, league: League, now: Int) {
  proved require respects_turns(terms, league)
  proved require every term in terms { is_timed_fairly(term, now) }
  claim respects_turns(terms, league)
  claim every term in terms { is_timed_fairly(term, now) }
  claim terms.size == old terms.size
  claim every index, term in old terms {
    terms[index] == term
      or (term.stage == :waiting and terms[index] == Term { ..term, stage: :running(now) })
  }

  for index in 0..terms.size {
    if terms[index].stage != :waiting or waits_for_own_penalty(terms, index) { continue }
    is_full = league.third_waits and clocks_in_use(terms, terms[index].side) >= clocks_per_team
    if is_full and terms[index].costs_a_skater() { continue }
    terms[index].stage = :running(now)
  }
}

// Nobody serves two penalties at once, and those that cost the team a skater come first.
pub fn waits_for_own_penalty(terms: [Term], index: Size) -> Bool {
  term = terms[index]
  for other_index, other in terms {
    is_own =
      other.side == term.side and (other.player == term.player or other.sitter == term.sitter)
    is_alike = other.costs_a_skater() == term.costs_a_skater()
    goes_first = if is_alike { other_index < index } else { other.costs_a_skater() }
    if is_own and goes_first and not other.is_over() { return true }
  }

  false
}
