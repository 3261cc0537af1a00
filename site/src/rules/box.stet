// The penalty clocks of both teams: which run, which wait, and how many skaters that leaves.
import ./league { League, Skaters, fewest_skaters, most_skaters }
import ./matching
import ./penalty { Number, Side, Term }
import ./turns { clocks_in_use, is_timed_fairly, respects_turns, start_those_due }

// `now` is in seconds of play, so it stands still at a stoppage. Terms stay in the list when
// they're over, in the order that they have their turns.
pub type PenaltyBox {
  league: League,
  full_strength: Skaters = most_skaters,
  pub readonly now: Int = 0,
  pub readonly terms: List<Term> = [],
}
  claim every term in @terms { is_timed_fairly(term, @now) }
  claim respects_turns(@terms, @league)

pub fn PenaltyBox.new(league: League) -> PenaltyBox { PenaltyBox { league } }

pub fn PenaltyBox.skaters(self, side: Side) -> Skaters {
  // The type allows only 3 to 5, so this says that there always is such an answer.
  claim never panics
  spec short = @terms.count(
    it => it.side == side and it.effect is :short_handed | :four_on_four and it.stage is :running(_)
  )
  claim if @full_strength == 5 { result == 5 - min(short, 2) }

  max(fewest_skaters, @full_strength - clocks_in_use(@terms, side))
}

// Plays on until `time`, or until a penalty runs out if that comes first.
pub fn PenaltyBox.play_toward(edit self, time: Int) {
  require time >= @now
  claim old @now <= @now <= time
  claim if time > old @now { @now > old @now }

  // A running term loses just the time that was played, and any other loses none.
  claim @terms.size == old @terms.size
  claim every index, term in old @terms {
    played = if term.is_running() { @now - old @now } else { 0 }
    @terms[index].time_left(@now) == term.time_left(old @now) - played
  }

  var until = time
  for term in @terms {
    if term.stage is :running(start) { until = min(until, start + term.length) }
  }

  @now = until
  @terms = @terms.map(term => run_down(term, until))
  start_those_due(edit @terms, @league, until)
}

fn run_down(term: Term, now: Int) -> Term {
  match term.stage {
    :running(start) if start + term.length == now => Term { ..term, stage: :served(start, now) }
    else => term
  }
}

// Takes the terms that were called at a stoppage, if any, and sets the teams up for the faceoff.
// `skaters` is how many a side has in this period when nobody is penalized.
pub fn PenaltyBox.stop_play(edit self, take called: List<Term>, skaters: Skaters) {
  claim @now == old @now
  claim if skaters == 5 { @full_strength == 5 }

  is_five_on_five =
    skaters == most_skaters and Side.all.all(side => clocks_in_use(@terms, side) == 0)
  matching.apply(edit called, @league.matching, is_five_on_five)
  for term in in_serving_order(called) {
    @terms.push(Term { ..term, sitter: sitter_for(term, @terms), stage: :waiting })
  }

  start_those_due(edit @terms, @league, @now)

  // In 3 on 3 overtime a team has no skater to lose, so the other team adds one.
  most_short = max(clocks_in_use(@terms, :home), clocks_in_use(@terms, :visitor))
  @full_strength = min(most_skaters, max(skaters, fewest_skaters + most_short))
}

// Players who have only minors go first. One player's terms stay together, with the major first.
fn in_serving_order(called: [Term]) -> List<Term> {
  called.sorted_by(
    term => (
      called.any(it => is_same_player(it, term) and it.kind == :major and it.costs_a_skater()),
      called.find_where(it => is_same_player(it, term)) else 0,
      term.kind != :major,
    )
  )
}

// One person sits through all of a player's back-to-back terms. Otherwise the team could be owed a
// skater while everyone in its box still had time to serve.
fn sitter_for(term: Term, earlier: [Term]) -> Number {
  if not term.costs_a_skater() { return term.sitter }
  before =
    earlier.first_where(it => is_same_player(it, term) and it.costs_a_skater() and not it.is_over())
  before?.sitter else term.sitter
}

fn is_same_player(a: Term, b: Term) -> Bool { a.side == b.side and a.player == b.player }

pub data Goal { side: Side, is_penalty_shot: Bool = false }

// What a goal did to the other team's penalties, or why it did nothing.
pub type Relief = ended(index: Size) | not_short_handed | no_minor | penalty_shot | rule_is_off

// A goal is also a stoppage, so `stop_play` comes next, and starts any term that was waiting.
pub fn PenaltyBox.score(edit self, goal: Goal) -> Relief {
  spec was = old self
  spec scored_on = goal.side.other()
  claim @now == was.now and @terms.size == was.terms.size

  // At most one term changes. It's a running minor of the team that was scored on.
  claim every index, term in was.terms {
    if result == :ended(index) {
      term.kind == :minor
        and term.side == scored_on
        and term.is_running()
        and @terms[index].end() == @now
    } else {
      @terms[index] == term
    }
  }

  claim (result is :ended(_))
    == (@league.goal_ends_minor
      and not goal.is_penalty_shot
      and was.skaters(scored_on) < was.skaters(goal.side)
      and was.terms.any(term => can_end_early(term, scored_on)))

  claim if result is :ended(ended) {
    every term in was.terms {
      not can_end_early(term, scored_on) or was.terms[ended].time_left(@now) <= term.time_left(@now)
    }
  }

  // Scoring never costs a team a skater, and never gives the other team more than one back.
  claim @skaters(goal.side) >= was.skaters(goal.side)
  claim @skaters(scored_on) <= was.skaters(scored_on) + 1

  side = goal.side.other()
  if @skaters(side) >= @skaters(goal.side) { return :not_short_handed }
  if goal.is_penalty_shot { return :penalty_shot }
  if not @league.goal_ends_minor { return :rule_is_off }
  index = @minor_with_least_left(side) else return :no_minor
  :running(start) = @terms[index].stage else panic("only a running minor is chosen")
  @terms[index].stage = :ended_by_goal(start, @now)
  :ended(index)
}

fn can_end_early(term: Term, side: Side) -> Bool {
  term.side == side and term.kind == :minor and term.effect == :short_handed and term.is_running()
}

fn PenaltyBox.minor_with_least_left(self, side: Side) -> Size? {
  claim (result is none) == not @terms.any(term => can_end_early(term, side))
  claim if result is some(found) { found < @terms.size and can_end_early(@terms[found], side) }
  claim if result is some(found) {
    every term in @terms {
      not can_end_early(term, side) or @terms[found].time_left(@now) <= term.time_left(@now)
    }
  }

  var best: Size? = none
  for index, term in @terms {
    if not can_end_early(term, side) { continue }
    if best is some(found) and @terms[found].time_left(@now) <= term.time_left(@now) { continue }
    best = index
  }

  best
}
